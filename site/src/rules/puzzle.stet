// What the player is told about a tube, which never includes the direction of a bend.
import ./design
import ./space { Grid, Run, Spot, is_straight }
import ./tube { Counts, Refusal, Tube, go_together }

// Run number i, counting from 0, goes from joint i to joint i + 1. So the first and last joints are
// the tube's ends, and the others are its bends.
pub type Puzzle {
  pub readonly grid: Grid,
  pub readonly lengths: List<Int>,
  pub readonly counts: Counts,

  // The spot that each joint is fixed to, if any.
  pub readonly pins: List<Spot?>,
}
  claim @pins.size == @lengths.size + 1
  claim @counts.rows.size == @grid.height and @counts.columns.size == @grid.width
  claim every length in @lengths { 1 <= length <= max(@grid.width, @grid.height) }
  claim @pins[0] is not none and @pins[@lengths.size] is not none

// Makes the puzzle that has the tube's two ends fixed, and also the bends that are listed. The tube
// always fits it.
pub fn Puzzle.new(shape: Tube, pinned_bends: [Int]) -> Puzzle {
  claim result.is_made_from(shape)
  claim every index in 0..shape.runs.size { result.allows(index, shape.runs[index]) }
  claim every bend in 1..shape.runs.size {
    (result.pins[bend] is not none) == pinned_bends.has(bend)
  }

  joints = shape.joints()
  prove every index, run in shape.runs {
    every later in index + 1..shape.runs.size { not run.covers(joints[later + 1]) }
  } by {
    prove shape.runs[later].covers(joints[later + 1])
      and go_together(run, shape.runs[later], later - index)
  }

  Puzzle {
    grid: shape.grid,
    lengths: shape.runs.map(run => run.length()),
    counts: tube.count_glowing(shape.grid, shape.runs),
    pins: List.filled_by(joints.size, joint => {
      is_end = joint == 0 or joint == shape.runs.size
      if is_end or pinned_bends.has(joint) { some(joints[joint]) } else { none }
    }),
  }
}

pub fn Puzzle.pinned_bends(self) -> List<Int> {
  claim every joint: Int {
    result.has(joint) == (0 < joint < @lengths.size and @pins[joint] is not none)
  }

  claim every index, joint in result { index < joint }

  var bends = List<Int>()
  for joint in 1..@lengths.size {
    if @pins[joint] is not none { bends.push(joint) }
  }

  bends
}

// The puzzle has the tube's grid, and its lengths, counts and pins are all the tube's own.
pub spec fn Puzzle.is_made_from(self, shape: Tube) -> Bool {
  @grid == shape.grid and @is_answer(shape.runs)
}

// An answer is a whole tube that keeps rules 1 to 4, and meets every count.
pub spec fn Puzzle.is_answer(self, runs: [Run]) -> Bool { @is_answer_with(@pins, runs) }

// The same, if the puzzle had these pins in place of its own.
pub spec fn Puzzle.is_answer_with(self, pins: [Spot?], runs: [Run]) -> Bool {
  runs.size == @lengths.size
    and @follows_the_note(runs)
    and meets_pins(runs, pins)
    and @counts.are_met_by(@grid, runs)
}

// These could be the tube's first runs, if it weren't for the pins and the counts.
pub spec fn Puzzle.follows_the_note(self, runs: [Run]) -> Bool {
  runs.size <= @lengths.size
    and (every index, run in runs {
      @grid.has(run.from)
        and @grid.has(run.to)
        and is_straight(run)
        and run.length() == @lengths[index]
    })
    and every later in 0..runs.size {
      every earlier in 0..later { go_together(runs[earlier], runs[later], later - earlier) }
    }
}

pub spec fn meets_pins(runs: [Run], pins: [Spot?]) -> Bool {
  runs.size < pins.size and every index, run in runs {
    (if pins[index] is some(pin) { run.from == pin })
      and (if pins[index + 1] is some(pin) { run.to == pin })
  }
}

// The rules for one run, whatever other runs are in place.
pub spec fn Puzzle.allows(self, index: Int, run: Run) -> Bool {
  @grid.has(run.from)
    and @grid.has(run.to)
    and is_straight(run)
    and run.length() == @lengths[index]
    and every joint in 0..@pins.size { respects_pin(index, run, joint, @pins[joint]) }
}

// A pin is met by the two runs on either side of its joint, and no other run may take its spot.
spec fn respects_pin(index: Int, run: Run, joint: Int, pin: Spot?) -> Bool {
  spot = pin else return true
  if joint == index {
    run.from == spot
  } else if joint == index + 1 {
    run.to == spot
  } else {
    not run.covers(spot)
  }
}

pub fn Puzzle.refusal(self, index: Int, run: Run) -> Refusal? {
  require 0 <= index < @lengths.size
  claim (result is none) == @allows(index, run)

  if not @grid.has(run.from) or not @grid.has(run.to) { return :off_the_grid }
  if run.heading() is none or run.length() != @lengths[index] { return :wrong_length }
  for joint, pin in @pins {
    spot = pin else continue
    if joint == index and run.from != spot { return :misses_its_pin }
    if joint == index + 1 and run.to != spot { return :misses_its_pin }
    if joint != index and joint != index + 1 and run.covers(spot) { return :blocks_a_pin }
  }

  none
}

// How many spots the tube takes on the back layer. A player could add this up from the note.
pub fn Puzzle.black_spots(self) -> Int { @lengths.sum() + 1 - @counts.rows.sum() }

const pin_letters = "BCDEFGHIJKLMNOPQRSTUVWXYbcdefghijklmnopqrstuvwxy"

// The ends are A and Z, and the pinned bends take the letters between. Other joints have none.
pub fn Puzzle.letter(self, joint: Int) -> Text? {
  claim (result is not none) == (@pins.get(joint) is some(some(_)))

  if joint == 0 { return "A" }
  if joint == @lengths.size { return "Z" }
  number = try @pinned_bends().find(joint)
  "{Char(pin_letters[number % pin_letters.size])}"
}

// The note and the board name a pin by its letter, so two pins mustn't share one. There are enough
// for the studio's longest sign.
pub proof fn no_letter_is_used_twice(puzzle: Puzzle, earlier: Int, later: Int) {
  require 0 <= earlier < later <= puzzle.lengths.size <= design.most_runs
  claim if puzzle.letter(earlier) is some(letter) { puzzle.letter(later) != letter }

  prove every second in 0..pin_letters.size {
    every first in 0..second { pin_letters[first] != pin_letters[second] }
  }

  prove every letter in pin_letters.bytes { 'A' < letter < 128 and letter != 'Z' }
}
