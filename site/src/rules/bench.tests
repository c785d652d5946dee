import random
import ./helpers { random_tube, tube_of }
import ./space { Heading }

// This tube crosses behind itself at 2,1.
const loop_route = "5x4 0,1 R3 D2 L1 B U3 F"

fn run(x: Int, y: Int, heading: Heading, length: Int) -> Run {
  Run { from: Spot { x, y }, to: Spot { x, y }.moved(heading, length) }
}

test "a tube lights its own puzzle, whatever order its runs are laid in" (seed: Int) {
  shape = random_tube(seed, 12)
  var order = List.filled_by(shape.runs.size, index => index), rng = random.new(seed)
  rng.shuffle(edit order)
  var bench = Bench(Puzzle(shape, order[..order.size / 2]))
  for index in order {
    expect not bench.is_lit()
    bench.lay(index, shape.runs[index])
  }

  expect bench.is_lit()
}

test "each refusal names its reason" {
  var bench = Bench(Puzzle(tube_of(loop_route), [3]))
  expect bench.lay(0, run(0, 1, :right, 2)) fails Refusal.wrong_length
  expect bench.lay(0, run(0, 1, :left, 3)) fails Refusal.off_the_grid
  expect bench.lay(0, run(0, 2, :right, 3)) fails Refusal.misses_its_pin
  expect bench.lay(1, run(1, 3, :right, 2)) fails Refusal.blocks_a_pin

  bench.lay(0, run(0, 1, :right, 3))
  expect bench.lay(1, run(3, 1, :left, 2)) fails Refusal.not_square
  expect bench.lay(1, run(4, 1, :down, 2)) fails Refusal.misses_its_neighbor
  expect bench.lay(4, run(1, 3, :up, 3)) fails Refusal.occupied
}

test "a whole tube with the wrong counts stays dark" {
  var bench = Bench(Puzzle(tube_of("3x3 0,0 R2 D2"), []))
  bench.lay(0, run(0, 0, :down, 2))
  bench.lay(1, run(0, 2, :right, 2))
  expect bench.is_whole() and not bench.is_lit()
}

test "a joint is known from its pin, or from a run on either side of it" {
  var bench = Bench(Puzzle(tube_of(loop_route), [3]))
  expect bench.joint(3) == Spot { x: 2, y: 3 } and bench.joint(1) is none
  bench.lay(1, run(3, 1, :down, 2))
  expect bench.joint(1) == Spot { x: 3, y: 1 } and bench.joint(2) == Spot { x: 3, y: 3 }
  bench.lift(1)
  expect bench.joint(1) is none and bench.joint(2) is none
}

test "whatever was saved, only its lawful runs are restored" (junk: List<Run?>) {
  puzzle = Puzzle(tube_of(loop_route), [])
  restored = Bench.restore(puzzle, [some(run(0, 1, :right, 3)), some(run(3, 1, :left, 2))] + junk)
  expect restored.runs[0] == run(0, 1, :right, 3) and restored.runs[1] is none
}

test "the lawful runs after an unlawful one, or after a gap, are restored too" {
  shape = tube_of(loop_route)
  var saved = shape.runs.map(it => some(it))
  saved[1] = run(3, 1, :left, 2)
  saved[3] = none
  expect Bench.restore(Puzzle(shape, []), saved).runs
      .map(it => it?.heading()?.letter else "-")
      .join("")
    == "R-L-UF"
}
