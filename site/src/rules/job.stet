// The player's work on a puzzle: the bench, and what they're doing at it.
import ./bench { Bench }
import ./space { Heading, Run, Spot }
import ./tube { Refusal }

// A place where run number `index` can be laid from. A forward tip is at the run's start, and a
// backward one is at its end, so that the note is followed in reverse.
pub data Tip { index: Int, at: Spot, is_forward: Bool }

// The run that a bend from this tip makes.
pub fn Tip.run(self, heading: Heading, length: Int) -> Run {
  run = Run { from: @at, to: @at.moved(heading, length) }
  if @is_forward { run } else { run.reversed() }
}

pub type Hand =
  | bending(tip: Tip)
  | holding(index: Int)            // A run that's already laid has been picked.
  | placing(index: Int, at: Spot)  // A run from the middle is waiting for a spot to start from.

pub type Job { pub readonly bench: Bench, pub readonly hand: Hand }
  // No move changes the puzzle, so its lengths, pins and counts stay as they were set.
  claim every method { @bench.puzzle == (old self).bench.puzzle }

// Takes up a bench at its first loose end.
pub fn Job.new(bench: Bench) -> Job {
  claim result.bench == bench

  var job = Job { bench, hand: :holding(0) }
  job.next_tip()
  job
}

pub fn Job.tip(self) -> Tip? {
  if @hand is :bending(tip) { tip } else { none }
}

// The run on the note that the hand is concerned with.
pub fn Job.index(self) -> Int {
  match @hand {
    :bending(tip) => tip.index
    :holding(index) | :placing(index, _) => index
  }
}

// Where the hand is, unless it's holding a whole run.
pub fn Job.spot(self) -> Spot? {
  if @hand is :placing(_, at) { at } else { @tip()?.at }
}

// Every loose end of the tube, in the note's order.
pub fn Job.tips(self) -> List<Tip> {
  claim every tip in result {
    0 <= tip.index < @bench.runs.size
      and @bench.runs[tip.index] is none
      and @bench.joint(if tip.is_forward { tip.index } else { tip.index + 1 }) == tip.at
  }

  // A tube with a gap in it always has a loose end to go on from.
  claim result.is_empty() == @bench.is_whole()

  claim every gap in 0..@bench.runs.size {
    result.count(tip => tip.index == gap) == @loose_ends(gap)
  }

  var tips = List<Tip>()
  for index, run in @bench.runs {
    invariant every gap in 0..@bench.runs.size {
      tips.count(tip => tip.index == gap) == if gap < index { @loose_ends(gap) } else { 0 }
    }

    if run is not none { continue }
    if @bench.joint(index) is some(at) { tips.push(Tip { index, at, is_forward: true }) }
    if @bench.joint(index + 1) is some(at) { tips.push(Tip { index, at, is_forward: false }) }
  }

  tips
}

// A run that isn't laid has a loose end at each of its joints that's settled.
spec fn Job.loose_ends(self, index: Int) -> Int {
  if @bench.runs[index] is not none { return 0 }
  [index, index + 1].count(joint => @bench.joint(joint) is not none)
}

fn Job.run_from(self, tip: Tip, heading: Heading) -> Run {
  spec outward = if tip.is_forward { result } else { result.reversed() }
  claim outward.from == tip.at and outward.heading() == heading
  claim result.length() == @bench.puzzle.lengths[tip.index]

  tip.run(heading, @bench.puzzle.lengths[tip.index])
}

// The ways that the next run could go without breaking a rule.
pub fn Job.open_headings(self) -> List<Heading> {
  tip = @tip() else return []
  Heading.all.filter(heading => @bench.refusal(tip.index, @run_from(tip, heading)) is none)
}

// Lays the next run from the tip, and moves on to that run's far end.
pub fn Job.bend(edit self, heading: Heading) {
  // A bend is refused only if the bench would refuse its run.
  claim if (old self).tip() is some(tip) {
    succeeds == ((old @bench).refusal(tip.index, (old self).run_from(tip, heading)) is none)
  }

  claim if fails or (old self).tip() is none { identical(self, old self) }
  claim if succeeds and (old self).tip() is some(tip) {
    @bench.runs == (old @bench).runs.with_item_at(tip.index, (old self).run_from(tip, heading))
  }

  tip = @tip() else return
  run = @run_from(tip, heading)
  if heading.axis == :deep and run.length() != 1 { fail Refusal.wrong_length }
  @lay(tip.index, run, tip.is_forward)
}

// Lays any run, wherever the hand was, and goes on from it up or down the note.
pub fn Job.lay(edit self, index: Int, run: Run, is_forward: Bool) {
  require 0 <= index < @bench.runs.size
  claim succeeds == ((old @bench).refusal(index, run) is none)
  claim if fails {
    identical(self, old self)
  } else {
    @bench.runs == (old @bench).runs.with_item_at(index, run)
  }

  @bench.lay(index, run)
  next = if is_forward {
    Tip { index: index + 1, at: run.to, is_forward: true }
  } else {
    Tip { index: index - 1, at: run.from, is_forward: false }
  }

  @hand = if @tips().has(next) { :bending(next) } else { :holding(index) }
}

// The run that `take_back` would lift: the one that's been picked, or the one that leads to the
// tip.
pub fn Job.run_behind(self) -> Run? { @bench.run(try @index_behind()) }

fn Job.index_behind(self) -> Int? {
  match @hand {
    :bending(tip) => if tip.is_forward { tip.index - 1 } else { tip.index + 1 }
    :holding(index) => index
    :placing(_, _) => none
  }
}

// The hand goes on the same way as before, unless only the run's other end is joined to anything.
pub fn Job.take_back(edit self) {
  claim every index, was in (old @bench).runs {
    @bench.runs[index] == if (old self).index_behind() == index { none } else { was }
  }

  claim if (old self).index_behind() is some(index) and (old @bench).run(index) is some(run) {
    at_start = Tip { index, at: run.from, is_forward: true }
    at_end = Tip { index, at: run.to, is_forward: false }
    is_start_joined = @bench.joint(index) is not none
    is_end_joined = @bench.joint(index + 1) is not none
    goes_backward = if is_start_joined == is_end_joined {
      (old self).tip()?.is_forward == false
    } else {
      is_end_joined
    }

    @tip() == if goes_backward { at_end } else { at_start }
  }

  index = @index_behind() else return
  run = @bench.run(index) else return
  was_forward = @tip()?.is_forward else true
  @bench.lift(index)

  tips = @tips().filter(tip => tip.index == index)
  retraced = Tip { index, at: if was_forward { run.from } else { run.to }, is_forward: was_forward }
  @hand = :bending(if tips.size == 1 { tips[0] } else { retraced })
}

// Moves to the next of `tips` after the one in hand, and from the last to the first.
pub fn Job.cycle(edit self, tips: [Tip]) {
  claim @bench == old @bench

  current = tips.find_where(tip => @tip() == tip) else -1
  if not tips.is_empty() { @hand = :bending(tips[(current + 1) % tips.size]) }
}

pub fn Job.next_tip(edit self) {
  claim @bench == old @bench

  @cycle(@tips())
}

// Picks a run on the note. If both of its ends are known, picking it again changes ends.
pub fn Job.pick(edit self, index: Int) {
  claim @bench == old @bench

  tips = @tips().filter(tip => tip.index == index)
  grid = @bench.puzzle.grid
  if @bench.run(index) is not none {
    @hand = :holding(index)
  } else if tips.is_empty() {
    @hand = :placing(index, Spot { x: grid.width / 2, y: grid.height / 2 })
  } else {
    @cycle(tips)
  }
}

// Whether the run in hand is joined to nothing, so that it could start anywhere.
pub fn Job.is_adrift(self) -> Bool {
  @bench.joint(@index()) is none and @bench.joint(@index() + 1) is none
}

// Moves the spot where a run from the middle will start.
pub fn Job.aim(edit self, heading: Heading) {
  claim @bench == old @bench

  :placing(index, at) = @hand else return
  next = at.moved(heading, 1)
  if @bench.puzzle.grid.has(next) { @hand = :placing(index, next) }
}

pub fn Job.set_down(edit self, at: Spot) {
  claim @bench == old @bench

  if @is_adrift() and @bench.puzzle.grid.has(at) {
    @hand = :bending(Tip { index: @index(), at, is_forward: true })
  }
}

// Keeps the loose end that's in hand. From anywhere else, the hand goes to the first one.
pub fn Job.find_tip(edit self) {
  if not @tips().any(tip => @tip() == tip) { @next_tip() }
}

pub fn Job.lift_wrong(edit self, answer: [Run]) {
  @bench.lift_wrong(answer)
  @find_tip()
}
