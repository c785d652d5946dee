// The short reasons that a nudge can give. They come from a survey, so none can use the answer.
import ./job { Tip }
import ./line { Line }
import ./space { Heading, Run, Spot, front }
import ./survey { Objection, Survey }
import ./tube { has_glass }

pub type Reason = place(Placing) | line(Filling)

// Run number `index` goes there, since any other places that it has are dead ends.
pub data Placing {
  index: Int,
  run: Run,
  dead_ends: List<DeadEnd>,
  loose_end: Tip?,

  // The turns from the loose end that aren't places at all.
  failures: List<Failure>,
}

// With a run laid here, those from `first` to `last` on the note can't all be given places.
pub data DeadEnd { run: Run, first: Int, last: Int }

pub data Failure { heading: Heading, objection: Objection }

// The cells of a line that aren't `out` are just its count. Those that weren't known are `glowing`.
pub data Filling { along: Line, out: List<Spot>, glowing: List<Spot> }

// How many runs on either side of a place are tried, to see if it's a dead end.
const foresight = 3

data Choice { index: Int, places: List<Run> }

spec fn Choice.is_complete(self, survey: Survey) -> Bool {
  survey.bench.runs.get(@index) == some(none) and every answer: List<Run> {
    if survey.allows(answer) { @places.has(answer[@index]) }
  }
}

// What a reason says about the sign, apart from why.
pub spec fn Reason.is_true_of(self, answer: [Run]) -> Bool {
  match self {
    :place(found) => found.is_true_of(answer)
    :line(found) => found.is_true_of(answer)
  }
}

spec fn Placing.is_true_of(self, answer: [Run]) -> Bool {
  answer.get(@index) == @run and every end in @dead_ends { end.run != @run }
}

spec fn Filling.is_true_of(self, answer: [Run]) -> Bool {
  (every cell in @glowing { has_glass(answer, cell.x, cell.y, front) })
    and (every cell in @out { not has_glass(answer, cell.x, cell.y, front) })
}

pub fn find(survey: Survey) -> Reason? {
  // A reason holds for every answer that the puzzle, the runs and the marks allow.
  claim every answer: List<Run> {
    if result is some(found) and survey.allows(answer) { found.is_true_of(answer) }
  }

  var choices = List<Choice>()
  for index, laid in survey.bench.runs {
    invariant every choice in choices { choice.is_complete(survey) }

    if laid is not none { continue }
    places = survey.places(index) else continue
    if places.size == 1 { return :place(placing(survey, index, places[0], [])) }
    choices.push(Choice { index, places })
  }

  for along in line.all(survey.grid()) {
    if filling(survey, along) is some(found) { return :line(found) }
  }

  for choice in choices.sorted_by(it => it.places.size) {
    if last_place(survey, choice) is some(found) { return :place(found) }
  }

  none
}

fn filling(survey: Survey, along: Line) -> Filling? {
  proved require along.is_on(survey.grid())
  claim every answer: List<Run> {
    if result is some(found) and survey.allows(answer) { found.is_true_of(answer) }
  }

  cells = along.spots(survey.grid(), front)
  if cells.count(cell => not survey.is_out(cell)) != along.count(survey.bench.puzzle.counts) {
    return none
  }

  prove every answer: List<Run> {
    if survey.allows(answer) {
      every cell in cells {
        survey.is_out(cell) != has_glass(answer, cell.x, cell.y, front)
      }
    }
  } by {
    if survey.allows(answer) { the_rest_of_a_line_glows(survey, answer, along) }
  }

  glowing = cells.filter(cell => not survey.is_out(cell) and not survey.is_known(cell))
  if glowing.is_empty() { return none }
  Filling { along, out: cells.filter(cell => survey.is_out(cell)), glowing }
}

proof fn the_rest_of_a_line_glows(survey: Survey, answer: [Run], along: Line) {
  require survey.allows(answer) and along.is_on(survey.grid())
  require along.spots(survey.grid(), front).count(cell => not survey.is_out(cell))
    == along.count(survey.bench.puzzle.counts)
  claim every cell in along.spots(survey.grid(), front) {
    survey.is_out(cell) != has_glass(answer, cell.x, cell.y, front)
  }

  cells = along.spots(survey.grid(), front)
  prove every cell in cells {
    if has_glass(answer, cell.x, cell.y, front) { not survey.is_out(cell) }
  } by {
    if survey.is_out(cell) { survey.a_cell_that_is_out_is_dark(answer, cell) }
  }

  survey.a_line_has_its_count(answer, along)
}

fn last_place(survey: Survey, choice: Choice) -> Placing? {
  proved require choice.is_complete(survey)
  claim every answer: List<Run> {
    if result is some(found) and survey.allows(answer) { found.is_true_of(answer) }
  }

  var left: Run? = none, dead_ends = List<DeadEnd>()
  for at, run in choice.places {
    invariant every answer: List<Run> {
      if survey.allows(answer) {
        (every end in dead_ends { end.run != answer[choice.index] })
          and (if choice.places[..at].has(answer[choice.index]) { left == answer[choice.index] })
      }
    }

    if dead_end(survey, choice.index, run) is some(found) {
      dead_ends.push(found)
    } else if left is none {
      left = run
    } else {
      return none
    }
  }

  placing(survey, choice.index, try left, dead_ends)
}

fn dead_end(survey: Survey, index: Int, run: Run) -> DeadEnd? {
  require survey.bench.runs.get(index) == some(none)
  claim if result is some(end) {
    end.run == run and every answer: List<Run> {
      if survey.allows(answer) { answer[index] != run }
    }
  }

  supposed = survey.supposing(index, run)
  for step in [1, -1] {
    last = furthest(supposed, index, step)
    if last != index and not can_place(supposed, index + step, last) {
      return DeadEnd { run, first: min(index + step, last), last: max(index + step, last) }
    }
  }

  none
}

// The last run to try on one side, short of any that's laid and of the note's end.
fn furthest(survey: Survey, index: Int, step: Int) -> Int {
  require step == 1 or step == -1
  claim result == index
    or ((result > index) == (step > 0) and are_unlaid(survey, index + step, result))

  var last = index
  while (last - index).abs() < foresight and survey.bench.runs.get(last + step) is some(none) {
    last += step
  }

  last
}

spec fn are_unlaid(survey: Survey, one: Int, other: Int) -> Bool {
  every index in min(one, other)..=max(one, other) { survey.bench.runs.get(index) == some(none) }
}

// Whether the runs from `next` to `last`, up or down the note, can be given places one after
// another.
fn can_place(survey: Survey, next: Int, last: Int) -> Bool {
  proved require are_unlaid(survey, next, last)
  claim every answer: List<Run> {
    if survey.allows(answer) { result }
  }

  decreases (last - next).abs()

  places = survey.places(next) else panic("a loose end has only five turns")
  if next == last { return not places.is_empty() }
  following = if last > next { next + 1 } else { next - 1 }
  for at, run in places {
    invariant every answer: List<Run> {
      if survey.allows(answer) { not places[..at].has(answer[next]) }
    }

    if can_place(survey.supposing(next, run), following, last) { return true }
  }

  false
}

fn placing(survey: Survey, index: Int, run: Run, take dead_ends: List<DeadEnd>) -> Placing {
  claim result.index == index and result.run == run and result.dead_ends == dead_ends

  loose_end = if survey.bench.joint(index) is some(at) {
    some(Tip { index, at, is_forward: true })
  } else {
    survey.bench.joint(index + 1).map(at => Tip { index, at, is_forward: false })
  }

  failures = if loose_end is some(tip) { failures_at(survey, tip) } else { List<Failure>() }
  Placing { index, run, dead_ends, loose_end, failures }
}

fn failures_at(survey: Survey, tip: Tip) -> List<Failure> {
  length = survey.bench.puzzle.lengths[tip.index]
  var failures = List<Failure>()
  for heading in [Heading.left, :right, :up, :down, tip.at.through()] {
    objection = if heading.axis == :deep and length != 1 {
      Objection.refused(:wrong_length)
    } else {
      survey.objection(tip.index, tip.run(heading, length)) else continue
    }

    failures.push(Failure { heading, objection })
  }

  failures
}
