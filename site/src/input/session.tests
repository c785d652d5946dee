import random
import ../paint/frame { point_of }
import ../rules/helpers { drawing, random_tube, tube_of }
import ../rules/job { Tip }
import ../rules/puzzle { Puzzle }
import ../rules/space { Spot }

// A is at 0,1 and Z is at 2,0. The tube passes behind itself at 2,1.
fn sit_down(pins: [Int] = []) -> Session {
  answer = tube_of("5x4 0,1 R3 D2 L1 B U3 F")
  Session(Bench(Puzzle(answer, pins)), answer)
}

fn Session.hold(edit self, path: [(F64, F64)]) {
  for step, (x, y) in path {
    @apply(if step == 0 { :press(Point { x, y }) } else { :drag(Point { x, y }) })
  }
}

fn Session.stroke(edit self, path: [(F64, F64)]) {
  @hold(path)
  (x, y) = path[path.size - 1]
  @apply(:release(Point { x, y }))
}

fn Session.tap(edit self, x: F64, y: F64) { @stroke([(x, y)]) }

fn Session.letters(self) -> Text {
  @job.bench.runs.map(run => run?.heading()?.letter else "-").join("")
}

test "a drag lays each run that it reaches, and takes them back as it retreats" {
  var session = sit_down()
  session.hold([(0.0, 1.0), (2.5, 1.1)])
  expect session.letters() == "------" and session.pulled_to() == Point { x: 2.5, y: 1.0 }
  session.apply(:drag(Point { x: 3.0, y: 2.9 }))
  expect session.letters() == "RD----"
  session.apply(:drag(Point { x: 3.0, y: 1.3 }))
  expect session.letters() == "R-----"
  session.apply(:drag(Point { x: 0.2, y: 1.0 }))
  expect session.letters() == "------"
}

test "letting go finishes a run that's half out, but an interrupted drag doesn't" {
  var session = sit_down()
  session.stroke([(0.0, 1.0), (1.4, 1.0)])
  session.hold([(0.0, 1.0), (1.6, 1.0)])
  session.apply(:release(none))
  session.apply(:drag(Point { x: 3.0, y: 1.0 }))
  expect session.letters() == "------" and session.pulled_to() is none
  session.stroke([(0.0, 1.0), (1.6, 1.0)])
  expect session.letters() == "R-----"
}

test "a drag the wrong way is explained when it's let go" {
  var session = sit_down()
  session.stroke([(0.0, 1.0), (0.0, 3.0)])
  expect session.remark == "That would run off the board." and session.letters() == "------"
}

test "a key ends the drag that it interrupts" {
  var session = sit_down()
  session.hold([(0.0, 1.0)])
  session.apply(:go(:right))
  session.apply(:drag(Point { x: 0.1, y: 1.0 }))
  expect session.letters() == "R-----"
}

test "taps on the dotted lines and the corner handles can bend a whole sign" {
  var session = sit_down()
  for (x, y) in [(1.0, 1.0), (3.0, 3.0), (2.0, 3.0), (2.54, 3.54), (2.2, 2.2), (1.64, -0.36)] {
    session.tap(x, y)
  }

  expect session.letters() == "RDLBUF" and session.job.bench.is_lit()
}

test "a tap takes up another end, and a second tap on a pin turns round" {
  var session = sit_down(pins: [2])
  session.tap(3.0, 3.0)
  expect session.job.tip() == Tip { index: 1, at: Spot { x: 3, y: 3 }, is_forward: false }
  session.tap(3.0, 3.0)
  expect session.job.tip() == Tip { index: 2, at: Spot { x: 3, y: 3 }, is_forward: true }
  session.stroke([(3.0, 3.0), (2.4, 3.0), (3.0, 3.0)])
  expect session.job.index() == 2
}

test "a run from the middle starts where it's pressed, and can be moved until it's laid" {
  var session = sit_down()
  session.apply(:pick(1))
  session.tap(4.0, 0.0)
  session.stroke([(3.0, 1.0), (3.0, 3.0)])
  expect session.letters() == "-D----" and session.job.bench.joint(1) == Spot { x: 3, y: 1 }
}

test "a tap picks a run that's laid, and a tap on nothing says what to do" {
  var session = sit_down()
  session.stroke([(0.0, 1.0), (3.0, 1.0), (3.0, 3.0)])
  session.tap(1.0, 1.1)
  session.apply(:take_back)
  expect session.letters() == "-D----"
  session.tap(0.0, 3.0)
  expect session.remark == words.nothing_there
}

test "undo steps over moves of the hand, and can bring back a tube that was cleared" {
  var session = sit_down()
  for action in [Action.go(:right), :go(:down), :next_end, :go(:up), :undo] {
    session.apply(action)
  }

  expect session.letters() == "R-----" and session.job.index() == 1
  for action in [Action.redo, :start_over] { session.apply(action) }
  expect session.letters() == "------"
  session.apply(:undo)
  expect session.letters() == "RD----"
}

test "no string of actions panics, or changes a sign once it's lit" (actions: List<Action>) {
  var session = sit_down(pins: [2])
  for action in actions {
    // The note has a button only for each of its runs.
    session.apply(if action is :pick(index) { :pick(index.floor_mod(6)) } else { action })
  }

  while not session.job.bench.is_lit() { session.apply(:hint) }
  for action in actions { session.apply(action) }
  expect session.letters() == "RDLBUF"
}

test "a run from the middle can start behind a loose end, which a second tap takes up" {
  var session = sit_down()
  for action in [Action.pick(2), :change_layer] { session.apply(action) }
  session.tap(0.22, 1.22)
  expect session.job.tip() == Tip { index: 2, at: Spot { x: 0, y: 1, layer: 1 }, is_forward: true }
  session.tap(0.0, 1.0)
  expect session.job.index() == 0
}

test "a tap anywhere in a cell starts a run from the middle there, on the layer that was chosen" {
  var session = sit_down(pins: [4])
  start = Spot { x: each(0..5), y: each(0..4), layer: each(0, 1) }
  session.apply(:pick(1))
  if start.layer == 1 { session.apply(:change_layer) }
  is_loose_end = session.job.tips().any(tip => tip.at == start)
  off_center = each(-0.48, 0.0, 0.48)
  session.tap(point_of(start).x + off_center, point_of(start).y + off_center)
  expect session.job.spot() == start and (session.job.index() != 1) == is_loose_end
}

// Generated points are seldom on the board, so this makes its own.
test "scribbling on any board never hangs or panics, and can all be undone" (seed: Int) {
  answer = random_tube(seed, 12)
  var rng = random.new(seed)
  var session = Session(Bench(Puzzle(answer, [rng.below(12), rng.below(12)])), answer)
  for _ in 0..60 {
    pointer = Point { x: rng.float() * 6.0 - 1.0, y: rng.float() * 6.0 - 1.0 }
    session.apply(match rng.below(11) {
      0 => :pick(rng.below(answer.runs.size))
      1 => :change_layer
      2 | 3 => :press(pointer)
      4 => :press(session.job.spot().map(spot => point_of(spot)) else pointer)
      5 => :release(pointer)
      6 => :pencil
      else => :drag(pointer)
    })
  }

  if session.job.bench.is_lit() { return }
  while session.history.can_undo() { session.apply(:undo) }
  expect session.job.bench.laid().is_empty() and session.marks.is_blank()
}

fn Session.apply_all(edit self, actions: [Action]) {
  for action in actions { @apply(action) }
}

// The runs, and the marks in the second row.
fn Session.state(self) -> Text { "{@letters()} {drawing(@marks)[1]}" }

test "a tap or a drag of the pencil is one step of Undo, in order with the bends" {
  var session = sit_down()
  session.apply_all([:go(:right), :pencil])
  session.stroke([(-1.0, 1.0), (-0.8, 1.0), (1.0, 1.0), (2.0, 1.0)])
  session.tap(1.0, 1.0)
  session.tap(-1.0, 1.0)
  session.apply_all([:sweep(:right), :sweep(:right), :pencil, :go(:down), :start_over])
  states = [
    "------ .....",
    "RD---- o....",
    "R----- o....",
    "R----- oxo..",
    "R----- ooo..",
    "R----- .....",
    "------ .....",
  ]

  for state in states {
    expect session.state() == state
    session.apply(:undo)
  }

  for state in states.reversed() {
    expect session.state() == state
    session.apply(:redo)
  }
}

test "the pencil bends nothing, until a run is picked on the note" {
  var session = sit_down()
  session.apply_all([:go(:right), :pencil])
  before = session.job
  session.apply_all([:go(:down), :change_layer, :take_back, :next_end])
  session.stroke([(3.0, 1.0), (3.0, 3.0)])
  expect session.job == before
  session.apply_all([:pick(1), :go(:down), :sweep(:left)])
  expect session.state() == "RD---- ...o."
}

test "whatever is marked, the same moves lay the same runs and light the sign" (
  scribbles: List<Heading>,
  moves: List<Heading>,
) {
  var plain = sit_down(), marked = sit_down()
  marked.apply(:pencil)
  for heading in scribbles { marked.apply_all([:set_down, :sweep(heading)]) }
  marked.apply(:pencil)
  for heading in moves {
    plain.apply(:go(heading))
    marked.apply(:go(heading))
    expect marked.job == plain.job and marked.remark == plain.remark
  }

  if not marked.job.bench.is_lit() {
    for index in reverse 0..6 { marked.apply_all([:pick(index), :take_back]) }
    marked.apply(:pick(0))
    for heading in [Heading.right, :down, :left, :dip, :up, :rise] { marked.apply(:go(heading)) }
  }

  expect marked.job.bench.is_lit()
}

test "a nudge counts at once, and stays until a run or a mark changes" {
  var session = sit_down()
  session.apply(:nudge)
  given = session.nudge
  expect given is not none and session.hints == 1 and session.state() == "------ ....."
  expect not session.history.can_undo()
  session.apply_all([:go(:up), :undo, :start_over, :next_end, :pencil, :go(:down), :pick(0)])
  expect session.nudge == given
  session.apply_all(
    each([Action.go(:right), :undo], [Action.pencil, :set_down], [Action.hint, :undo])
  )
  expect session.nudge is none
}

test "carrying out a nudge is free, and is one step of Undo, which doesn't refund it" {
  var session = sit_down()
  if each(false, true) { session.apply(:pencil) }
  session.apply_all([:nudge, :nudge])
  expect session.letters() == "R-----" and session.hints == 1 and session.nudge is none
  expect session.job.index() == 1
  session.apply(:undo)
  expect session.letters() == "------" and session.hints == 1 and not session.history.can_undo()
  session.apply(:nudge)
  expect session.letters() == "------" and session.hints == 2
}
