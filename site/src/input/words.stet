// The sentences that tell the player what's going on. They also stand in for the picture, for
// someone who can't see it.
import ../rules/bench { Bench }
import ../rules/design
import ../rules/hint { Hint }
import ../rules/job { Job }
import ../rules/marks { Marks }
import ../rules/space { Heading, Spot }
import ../rules/tube { MirrorRefusal, Refusal }
import ./sketch { Sketch }

pub table refusal(reason: Refusal) -> Str {
  :off_the_grid        => "That would run off the board."
  :wrong_length        => "Only a run of 1 can change layers."
  :not_square          => "Every bend is a right angle, so the tube has to turn."
  :occupied            => "The tube is already there, on that layer."
  :misses_its_neighbor => "That wouldn't meet the next piece of tube."
  :misses_its_pin      => "This run has to end on its pin."
  :blocks_a_pin        => "A pin for another part of the tube is in the way."
}

pub table mirror_refusal(reason: MirrorRefusal) -> Str {
  :off_the_grid  => "The reflection would run off the board."
  :on_the_mirror => "The reflection would run into the tube. Only the tube's end can be in the flame's column."
}

pub const nothing_there =
  "Start from a loose end, or pick a run on the note to start in the middle."

pub table arrow(heading: Heading) -> Str {
  :left  => "←"
  :right => "→"
  :up    => "↑"
  :down  => "↓"
  :dip   => "dip"
  :rise  => "rise"
}

pub fn place(spot: Spot) -> Text {
  layer = if spot.layer == space.back { ", on the back layer" } else { "" }
  "row {spot.y + 1}, column {spot.x + 1}{layer}"
}

// Such as "1, 2 and 4".
pub fn listed(items: [Text]) -> Text {
  if items.size < 2 { return items.join("") }
  "{items[..items.size - 1].join(", ")} and {items[items.size - 1]}"
}

// Such as "columns 1, 2 and 4", from numbers that count from 0.
pub fn numbered(noun: Str, indexes: [Int]) -> Text {
  "{noun}{if indexes.size == 1 { "" } else { "s" }} {listed(indexes.map(index => "{index + 1}"))}"
}

pub fn hint_given(given: Hint) -> Text {
  match given {
    :mended(wrong) => {
      var deeds = List<Text>()
      if wrong.runs > 0 {
        deeds.push("took back {wrong.runs.with_noun("run", "runs")}")
      }

      if wrong.marks > 0 {
        deeds.push("rubbed out {wrong.marks.with_noun("mark", "marks")}")
      }

      "The hint {listed(deeds)} that didn't belong."
    }
    :laid(index) => "Nothing was out of place, so the hint laid run {index + 1}."
  }
}

pub fn hints(count: Int) -> Text {
  if count == 0 { "no hints" } else { count.with_noun("hint", "hints") }
}

pub fn status(job: Job) -> Text {
  run = "Run {job.index() + 1}"
  if job.bench.is_whole() {
    return "The tube is whole, but the counts don't match. Pick a run to take it back."
  }

  match job.hand {
    :holding(_) => "{run} is in place. Take it back, or pick a loose end."
    :placing(_, at) => "{run} can start in any cell. Pick one, or press Enter for {place(at)}."
    :bending(tip) => {
      if job.open_headings().is_empty() {
        return "{run} has nowhere to go from here. Take back a run."
      }

      length = job.bench.puzzle.lengths[tip.index]
      verb = if tip.is_forward { "starts" } else { "ends" }
      "{run} is {length} long, and {verb} at {place(tip.at)}. Bend it from there."
    }
  }
}

pub fn pencil_status(at: Spot, marks: Marks, bench: Bench) -> Text {
  mark = marks.at(at.x, at.y)
  state = if mark == :blank { "blank" } else { "marked \"{mark.name}\"" }
  clash = if marks.clashes(bench).has(at) { " That's a clash." } else { "" }
  "Row {at.y + 1}, column {at.x + 1} is {state}.{clash} Tap or drag to mark cells, or press Enter."
}

pub fn sketch_status(sketch: Sketch) -> Text {
  runs = sketch.tube.runs.size
  end = place(sketch.tube.end())
  if sketch.is_placing {
    return "Pick a cell to start from, or press Enter for {end}."
  }

  if runs < design.fewest_runs {
    return "The flame is at {end}. A sign needs {design.fewest_runs} runs or more."
  }

  if runs > design.most_runs {
    return "That's {runs} runs, and a note has room for only {design.most_runs}."
  }

  "The flame is at {end}. That's {runs} runs so far."
}

pub fn board(bench: Bench, marks: Marks) -> Text {
  cells = marks.grid.spots(space.front)
  "The board. {counts(bench)}"
    + by_row(`Marked "glows"`, cells.filter(cell => marks.at(cell.x, cell.y) == :glows))
    + by_row(`Marked "dark"`, cells.filter(cell => marks.at(cell.x, cell.y) == :dark))
    + by_row("Clashes", marks.clashes(bench))
}

fn by_row(title: Str, cells: [Spot]) -> Text {
  if cells.is_empty() { return "" }
  var columns = Map<Int, List<Int>>()
  for cell in cells { columns.get_or_insert(cell.y, []).push(cell.x) }
  " {title}: {columns.map((y, xs) => "row {y + 1}, {numbered("column", xs)}").join("; ")}."
}

fn counts(bench: Bench) -> Text {
  (now, wanted) = (bench.counts(), bench.puzzle.counts)
  "Rows: {progress(now.rows, wanted.rows)}. Columns: {progress(now.columns, wanted.columns)}."
}

fn progress(now: [Int], wanted: [Int]) -> Text {
  List.filled_by(now.size, line => "{now[line]} of {wanted[line]}").join(", ")
}
