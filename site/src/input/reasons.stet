// A nudge, in plain sentences.
import ../rules/hint { Mistakes }
import ../rules/job { Tip }
import ../rules/line { Line }
import ../rules/marks { Marks }
import ../rules/nudge { Nudge }
import ../rules/puzzle { Puzzle }
import ../rules/reason { DeadEnd, Filling, Placing }
import ../rules/space { Heading, Run, Spot }
import ../rules/survey { Objection }
import ../rules/tube { Refusal }
import ./words { listed, numbered, place }

pub fn explain(given: Nudge, puzzle: Puzzle, marks: Marks) -> Text {
  match given {
    :mistakes(wrong) => mistakes(wrong)
    :reason(:place(found)) => placing(found, puzzle)
    :reason(:line(found)) => filling(found, puzzle, marks)
    :no_reason => "Nothing is wrong, but I have no short reason for the next step."
  }
}

pub fn offer(given: Nudge) -> Text {
  deed = match given {
    :mistakes(_) => "take off what's wrong"
    :reason(:place(_)) => "lay it"
    :reason(:line(found)) => if found.glowing.size == 1 { "mark it" } else { "mark them" }
    :no_reason => "have one run laid"
  }

  "Press Nudge again to {deed}, at no extra cost."
}

fn mistakes(wrong: Mistakes) -> Text {
  var kinds = List<Text>()
  if wrong.runs > 0 { kinds.push(wrong.runs.with_noun("run", "runs")) }
  if wrong.marks > 0 { kinds.push(wrong.marks.with_noun("mark", "marks")) }
  "{listed(kinds)} {if wrong.runs + wrong.marks == 1 { "is" } else { "are" }} wrong."
}

fn placing(found: Placing, puzzle: Puzzle) -> Text {
  places = match found.dead_ends.size {
    0 => "only one place"
    1 => "two places, and one is a dead end"
    else => "{["three", "four", "five", "six"][found.dead_ends.size - 2]} places, and all but one are dead ends"
  }

  var sentences: List<Text> = [
    "Run {found.index + 1} has {places}.",
    "It can only {course(found.run)}.",
  ]

  // The other turns are named as the player would make them.
  if found.loose_end is some(tip) and not tip.is_forward {
    sentences.push("Bent from its loose end at {place(tip.at)}, that's {turn_to(found.run, tip)}.")
  }

  var dead_ends = Map<Text, List<Text>>()
  for end in found.dead_ends {
    name = if found.loose_end is some(tip) { turn_to(end.run, tip) } else { start_of(end.run) }
    dead_ends.get_or_insert(trouble(end), []).push(name)
  }

  for why, names in dead_ends {
    sentences.push(
      if names.size == 1 {
        "{subject(names, found)} is a dead end, since {why}."
      } else if found.loose_end is none {
        "These are dead ends, since {why}: {names.join("; ")}."
      } else {
        "{subject(names, found)} are dead ends, since {why}."
      }
    )
  }

  var failures = Map<Text, List<Text>>()
  for failure in found.failures {
    why = objection(failure.objection, found.index, puzzle)
    failures.get_or_insert(why, []).push(turn(failure.heading))
  }

  if found.loose_end is none {
    sentences.push(
      "Anywhere else, it wouldn't fit, would go against a count or a mark, or would be out of reach."
    )
  }

  for why, names in failures { sentences.push("{subject(names, found)} {why}.") }
  sentences.join(" ")
}

// From a run's far end, a turn has the opposite name to the way that the run goes on the note. So
// those turns always say where they're from.
fn subject(names: [Text], found: Placing) -> Text {
  if found.loose_end?.is_forward == false {
    "From there, {listed(names)}"
  } else {
    capitalized(listed(names))
  }
}

fn heading_of(run: Run) -> Heading { run.heading() else panic("a place is straight") }

fn cell(spot: Spot) -> Text { place(Spot { x: spot.x, y: spot.y }) }

fn course(run: Run) -> Text {
  heading = heading_of(run)
  if heading.axis == :deep { return "{heading.name} at {cell(run.from)}" }
  "go {heading.name} from {cell(run.from)} to {place(run.to)}"
}

fn start_of(run: Run) -> Text {
  heading = heading_of(run)
  if heading.axis == :deep { return "{turn(heading)} at {cell(run.from)}" }
  "{heading.name} from {place(run.from)}"
}

fn turn(heading: Heading) -> Text {
  if heading.axis == :deep { "a {heading.name}" } else { heading.name }
}

fn turn_to(run: Run, tip: Tip) -> Text {
  turn(heading_of(if tip.is_forward { run } else { run.reversed() }))
}

fn trouble(end: DeadEnd) -> Text {
  (first, last) = (end.first + 1, end.last + 1)
  match last - first {
    0 => "run {first} would then have no place"
    1 => "runs {first} and {last} couldn't then both be placed"
    else => "runs {first} to {last} couldn't then all be placed"
  }
}

fn objection(why: Objection, index: Int, puzzle: Puzzle) -> Text {
  match why {
    :refused(reason) => refusal(reason)
    :lights_a_dark_mark(at) => "would light a cell that's marked dark, at {place(at)}"
    :passes_a_count(along) =>
      "would take {name_of(along)} past its count of {along.count(puzzle.counts)}"
    :too_much_black => "would take more black paint than the note allows"
    :out_of_reach(joint) => {
      goal = puzzle.letter(joint) else "run {if joint > index { joint + 1 } else { joint }}"
      "would leave {goal} out of reach"
    }
  }
}

table refusal(reason: Refusal) -> Str {
  :off_the_grid        => "would run off the board"
  :wrong_length        => "won't do, since only a run of 1 can change layers"
  :not_square          => "wouldn't make a right angle"
  :occupied            => "would run into the tube"
  :misses_its_neighbor => "wouldn't meet the next run"
  :misses_its_pin      => "would miss this run's pin"
  :blocks_a_pin        => "would run into a pin for another part of the tube"
}

fn name_of(along: Line) -> Text {
  match along {
    :row(y) => "row {y + 1}"
    :column(x) => "column {x + 1}"
  }
}

fn filling(found: Filling, puzzle: Puzzle, marks: Marks) -> Text {
  (along, count) = (found.along, found.along.count(puzzle.counts))
  needs = "{capitalized(name_of(along))} needs {count.with_noun("glowing cell", "glowing cells")}"
  var sentences: List<Text> = if found.out.is_empty() {
    ["{needs}, and is only {count.with_noun("cell", "cells")} long."]
  } else {
    ["{needs}, and has just {count} that can glow."]
  }

  dark = found.out.filter(at => marks.at(at.x, at.y) == :dark)
  if not dark.is_empty() {
    sentences.push(
      "Its {cells_in(along, dark)} {if dark.size == 1 { "is" } else { "are" }} marked dark."
    )
  }

  // The line itself is short of its count, so any other cell is out by the line that crosses it.
  crossed = found.out.filter(at => not dark.has(at))
  if not crossed.is_empty() {
    why = if crossed.size == 1 {
      "is out, since that {crossing(along)} has its"
    } else {
      "are out, since those {crossing(along)}s have their"
    }

    sentences.push("Its {cells_in(along, crossed)} {why} count in tube, pins and marks.")
  }

  sentences.push("So its {cells_in(along, found.glowing)} must glow.")
  sentences.join(" ")
}

fn crossing(along: Line) -> Str {
  if along is :row(_) { "column" } else { "row" }
}

// Such as "cells in rows 1 and 2", for two cells of a column.
fn cells_in(along: Line, cells: [Spot]) -> Text {
  indexes = cells.map(at => if along is :row(_) { at.x } else { at.y })
  "{if cells.size == 1 { "cell" } else { "cells" }} in {numbered(crossing(along), indexes)}"
}

fn capitalized(text: Str) -> Text { text[..1].upper_ascii() + text[1..] }
