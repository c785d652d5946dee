// A puzzle that's being solved. Its runs can be laid in any order, so there may be several pieces.
import ./puzzle { Puzzle }
import ./space { Run, Spot }
import ./tube { Counts, Refusal, go_together, refusal_between }

// Other files can't write `runs`, so nothing that a player does can break these claims.
pub type Bench { pub readonly puzzle: Puzzle, pub readonly runs: List<Run?> }
  claim @runs.size == @puzzle.lengths.size
  claim every index in 0..@runs.size {
    if @runs[index] is some(run) { @puzzle.allows(index, run) }
  }
  claim every later in 0..@runs.size {
    every earlier in 0..later {
      if @runs[earlier] is some(a) and @runs[later] is some(b) {
        go_together(a, b, later - earlier)
      }
    }
  }

pub fn Bench.new(take puzzle: Puzzle) -> Bench {
  claim result.puzzle == puzzle and result.runs.all(run => run is none)

  Bench { puzzle, runs: List.filled(puzzle.lengths.size, none) }
}

// Lays runs that were saved. They may have been edited, or saved for an earlier version of the
// puzzle, so any that break a rule are left out.
pub fn Bench.restore(puzzle: Puzzle, saved: [Run?]) -> Bench {
  claim result.puzzle == puzzle
  claim every index, laid in result.runs { laid is none or saved.get(index) == some(laid) }

  // A saved run is left out only if it couldn't be laid beside those that were kept.
  claim every index, laid in result.runs {
    if laid is none and saved.get(index) is some(some(run)) { not result.has_room_for(index, run) }
  }

  var bench = Bench(puzzle)
  for index in 0..puzzle.lengths.size {
    if saved.get(index) is some(some(run)) {
      bench.lay(index, run) catch _ { continue }
    }
  }

  bench
}

spec fn Bench.has_room_for(self, index: Int, run: Run) -> Bool {
  @puzzle.allows(index, run) and every other in 0..@runs.size {
    if @runs[other] is some(laid) {
      (if other < index { go_together(laid, run, index - other) })
        and (if other > index { go_together(run, laid, other - index) })
    }
  }
}

pub fn Bench.refusal(self, index: Int, run: Run) -> Refusal? {
  require 0 <= index < @runs.size
  claim (result is none) == @has_room_for(index, run)

  // A fault in the bend itself is the most useful one to hear of, so the neighbors come first.
  if @refusal_by(index - 1, index, run) is some(refusal) { return refusal }
  if @refusal_by(index + 1, index, run) is some(refusal) { return refusal }
  for other in 0..@runs.size {
    if @refusal_by(other, index, run) is some(refusal) { return refusal }
  }

  @puzzle.refusal(index, run)
}

fn Bench.refusal_by(self, other: Int, index: Int, run: Run) -> Refusal? {
  laid = try @run(other)
  if other == index { return none }
  if other < index {
    refusal_between(laid, run, index - other)
  } else {
    refusal_between(run, laid, other - index)
  }
}

// A run is refused only if it breaks a rule. The counts are no reason to refuse one, since it's for
// the player to notice those.
pub fn Bench.lay(edit self, index: Int, run: Run) {
  require 0 <= index < @runs.size
  claim succeeds == (old self).has_room_for(index, run)
  claim if fails { identical(self, old self) } else { @runs[index] == run }
  claim @puzzle == old @puzzle
  claim every other in 0..@runs.size { other == index or @runs[other] == old @runs[other] }

  if @refusal(index, run) is some(refusal) { fail refusal }
  @runs[index] = run
}

pub fn Bench.lift(edit self, index: Int) {
  require 0 <= index < @runs.size
  claim @runs[index] is none and @puzzle == old @puzzle
  claim every other in 0..@runs.size { other == index or @runs[other] == old @runs[other] }

  @runs[index] = none
}

// This is none if the run isn't laid, or if the note has no such run.
pub fn Bench.run(self, index: Int) -> Run? { try @runs.get(index) }

// Where a joint is, if a pin or a run has settled that.
pub fn Bench.joint(self, joint: Int) -> Spot? {
  if @puzzle.pins[joint] is some(pin) { return pin }
  if @run(joint) is some(run) { return run.from }
  @run(joint - 1)?.to
}

// Whether a spot has tube or a pin.
pub fn Bench.fills(self, spot: Spot) -> Bool {
  @puzzle.pins.has(spot) or @runs.any(laid => laid is some(run) and run.covers(spot))
}

pub fn Bench.laid(self) -> List<Run> {
  claim every run: Run { result.has(run) == @runs.has(run) }
  claim if @is_whole() {
    result.size == @runs.size and every index, run in result { @runs[index] == run }
  }

  @runs.filter_map(run => run)
}

// Every run that's laid is where this answer has it.
pub spec fn Bench.leads_to(self, answer: [Run]) -> Bool {
  @puzzle.is_answer(answer) and every index, laid in @runs { laid is none or laid == answer[index] }
}

// Whether a run is laid somewhere other than where this answer has it.
pub fn Bench.is_wrong(self, index: Int, answer: [Run]) -> Bool {
  @run(index) is some(laid) and answer.get(index) is some(run) and laid != run
}

pub fn Bench.lift_wrong(edit self, answer: [Run]) {
  @runs =
    List.filled_by(@runs.size, index => if @is_wrong(index, answer) { none } else { @runs[index] })
}

pub fn Bench.counts(self) -> Counts {
  claim result.are_met_by(@puzzle.grid, @laid())

  tube.count_glowing(@puzzle.grid, @laid())
}

pub fn Bench.is_whole(self) -> Bool {
  claim result == not @runs.has(none)

  @runs.all(run => run is not none)
}

// A sign lights exactly when its tube is whole and every count is met.
pub fn Bench.is_lit(self) -> Bool {
  claim result == (@is_whole() and @puzzle.counts.are_met_by(@puzzle.grid, @laid()))

  @is_whole() and @counts() == @puzzle.counts
}

// The only spot that two runs ever share is the bend between them.
pub proof fn no_spot_is_used_twice(bench: Bench, earlier: Int, later: Int, spot: Spot) {
  require 0 <= earlier < later < bench.runs.size
  claim if bench.runs[earlier] is some(a) and bench.runs[later] is some(b) {
    if a.covers(spot) and b.covers(spot) { later == earlier + 1 and spot == a.to }
  }
}

// A sign never lights with a gap in its tube, or with an end or a bend off its pin.
pub proof fn a_lit_tube_is_unbroken(bench: Bench, index: Int) {
  require bench.is_lit() and 0 <= index < bench.runs.size
  claim bench.runs[index] is some(run)
    and run.length() == bench.puzzle.lengths[index]
    and (if index > 0 { bench.runs[index - 1]?.to == run.from })
    and (if bench.puzzle.pins[index] is some(pin) { run.from == pin })
    and (if bench.puzzle.pins[index + 1] is some(pin) { run.to == pin })
}

// A player who comes back finds every run where they left it.
pub proof fn no_work_is_lost(bench: Bench) {
  claim Bench.restore(bench.puzzle, bench.runs) == bench
}

// The tubes that light a sign are just the puzzle's answers.
pub proof fn only_an_answer_lights(bench: Bench) {
  require bench.is_whole()
  claim bench.is_lit() == bench.puzzle.is_answer(bench.laid())
}

// The bench never stands in the way of an answer, whatever order its runs are laid in.
pub proof fn an_answer_can_be_laid(bench: Bench, answer: [Run], index: Int) {
  require bench.puzzle.is_answer(answer) and 0 <= index < answer.size
  require every other, laid in bench.runs { laid is none or laid == answer[other] }
  claim bench.has_room_for(index, answer[index])
}
