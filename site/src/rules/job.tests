import ./helpers { random_tube, tube_of }
import ./hint
import ./marks { Marks }
import ./puzzle { Puzzle }
import ./setter

fn new_job(pins: [Int]) -> Job { Job(Bench(Puzzle(tube_of("5x4 0,1 R3 D2 L1 B U3 F"), pins))) }

test "a tube can be bent from both ends until they meet" {
  var job = new_job([])
  job.bend(:right)
  job.bend(:down)
  job.next_tip()
  expect job.tip() == Tip { index: 5, at: Spot { x: 2, y: 0 }, is_forward: false }
  for heading in [Heading.dip, :down, :rise, :right] { job.bend(heading) }
  expect job.bench.is_lit() and job.hand == :holding(2)
}

test "a run can be started in the middle, and grown both ways" {
  var job = new_job([])
  job.pick(2)
  job.aim(:right)
  job.aim(:down)
  job.aim(:down)
  expect job.hand == :placing(2, Spot { x: 3, y: 3 })
  job.set_down(Spot { x: 3, y: 3 })
  for heading in [Heading.left, :dip, :up, :rise] { job.bend(heading) }
  job.pick(1)
  for heading in [Heading.up, :left] { job.bend(heading) }
  expect job.bench.is_lit()
}

test "a pin has a loose end on each side" {
  expect new_job([3]).tips().map(tip => (tip.index, tip.is_forward))
    == [(0, true), (2, false), (3, true), (5, false)]
}

test "only lawful headings are open, and a refused bend changes nothing" {
  var job = new_job([])
  job.bend(:right)
  expect job.open_headings() == [:down]
  before = job
  expect job.bend(:up) fails Refusal.off_the_grid
  expect job == before
}

test "taking back a run that was picked leaves the hand on the end that's still attached" {
  var job = new_job([])
  job.next_tip()
  job.bend(:dip)
  job.pick(5)
  job.take_back()
  expect job.tip() == Tip { index: 5, at: Spot { x: 2, y: 0 }, is_forward: false }
}

test "taking back a run that hangs from a pin leaves the hand on the pin" {
  var job = new_job([1])
  job.pick(1)
  job.bend(:down)
  job.pick(0)
  job.pick(0)
  job.take_back()
  expect job.tip() == Tip { index: 1, at: Spot { x: 3, y: 1 }, is_forward: true }
}

type Step = bend(Heading) | take_back | next_tip | pick(u8) | set_down(u8, u8) | hint

test "after any muddle the hand makes sense, and hints light the sign" (
  seed: Int,
  steps: List<Step>,
) {
  answer = random_tube(seed, 10)
  var job = Job(Bench(setter.set(answer))), marks = Marks(answer.grid)
  for step in steps {
    match step {
      :bend(heading) => job.bend(heading) catch _ { continue }
      :take_back => job.take_back()
      :next_tip => job.next_tip()
      :pick(index) => job.pick(Int(index) % answer.runs.size)
      :set_down(x, y) => job.set_down(Spot { x: x % 6, y: y % 6 })
      :hint => _ = hint.give(edit job, edit marks, answer)
    }

    match job.hand {
      :bending(tip) => expect job.tips().has(tip) or job.is_adrift()
      :holding(index) => expect job.bench.run(index) is not none
      :placing(_, _) => expect job.is_adrift()
    }
  }

  for _ in 0..=answer.runs.size { _ = hint.give(edit job, edit marks, answer) }
  expect job.bench.is_lit() and hint.give(edit job, edit marks, answer) is none
}
