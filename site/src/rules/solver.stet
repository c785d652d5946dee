// Searches for a second answer to a puzzle, by trying every way to bend each run in turn.
import ./puzzle { Puzzle, meets_pins }
import ./proofs/steps { glass_on, the_rest_lights_few_cells }
import ./space { Axis, Grid, Heading, Run, Spot, passes_through }
import ./tube { Counts, glowing_in_column, glowing_in_row, go_together, has_glass }

part proofs/search
part proofs/tally

// The search has used up the tries that it was allowed.
pub data TooHard {}

// Finds an answer other than `known`, or returns none if there isn't one. Each run that's tried is
// taken out of `budget`.
pub fn find_rival(puzzle: Puzzle, known: [Run], edit budget: Int) -> List<Run>? {
  proved require puzzle.is_answer(known) and known.size > 0
  claim if succeeds and result is some(rival) { puzzle.is_answer(rival) and rival != known }
  claim if succeeds and result is none {
    every answer: List<Run> {
      if puzzle.is_answer(answer) { answer == known }
    }
  }

  start = puzzle.pins[0] else panic("a puzzle's ends are pinned")
  var search = Search(puzzle, known, budget)
  search.count(start, 1)
  prove search.has_counted_its_path()
  proof search.an_answer_passes_no_count(known)
  is_found = search.extend(start, none)
  budget = search.budget
  if is_found { search.path } else { none }
}

// The next pin along the tube from some joint, and how much tube there is to reach it with.
data Goal { spot: Spot, reach: Int }

type Search {
  puzzle: Puzzle,
  known: List<Run>,
  goals: List<Goal>,
  budget: Int,
  path: List<Run> = [],

  // Whether the path has taken each spot, at the index that `place` gives.
  taken: List<Bool>,

  // How many more spots the tube has to take in each row and column, and on the back layer.
  rows_left: List<Int>,
  columns_left: List<Int>,
  black_left: Int,
}
  claim is_tally(@puzzle, @taken, @rows_left, @columns_left)
  claim are_goals(@puzzle, @goals)

fn Search.new(puzzle: Puzzle, known: [Run], budget: Int) -> Search {
  proved require puzzle.is_answer(known)
  claim result.puzzle == puzzle and result.known == known and result.path.is_empty()
  claim every flag in result.taken { not flag }
  claim result.spots_left() == puzzle.lengths.sum() + 1
  claim result.rows_left == puzzle.counts.rows and result.columns_left == puzzle.counts.columns

  proof rows_and_columns_agree(puzzle.counts, puzzle.grid, known)
  Search {
    puzzle,
    known,
    goals: goals_of(puzzle),
    budget,
    taken: List.filled(puzzle.grid.width * puzzle.grid.height * 2, false),
    rows_left: puzzle.counts.rows,
    columns_left: puzzle.counts.columns,
    black_left: puzzle.black_spots(),
  }
}

fn goals_of(puzzle: Puzzle) -> List<Goal> {
  claim are_goals(puzzle, result)

  var goals = List<Goal>()
  for joint, pin in reverse puzzle.pins {
    invariant goals.size == puzzle.pins.size - joint
    invariant every later in joint..puzzle.pins.size {
      at = puzzle.pins.size - 1 - later
      is_goal(puzzle, later, goals[at], goals.get(at - 1))
    }

    if pin is some(spot) {
      goals.push(Goal { spot, reach: 0 })
    } else {
      next = goals[goals.size - 1]
      goals.push(Goal { spot: next.spot, reach: next.reach + puzzle.lengths[joint] })
    }
  }

  goals.reversed()
}

// Returns true, and leaves the rival in `path`, if there's one that begins as `path` does.
fn Search.extend(edit self, from: Spot, last_axis: Axis?) -> Bool {
  proved require @has_counted_its_path() and @has_passed_no_count() and @puzzle.lengths.size > 0
  proved require ends_at(@puzzle, @path, from, last_axis)
  claim @has_the_task_of(old self)
  claim if succeeds and result { @puzzle.is_answer(@path) and @path != @known }
  claim if succeeds and not result {
    @path == old @path
      and @has_counted_its_path()
      and every answer: List<Run> { not is_rival(@puzzle, @known, @path, answer) }
  }

  if @path.size == @puzzle.lengths.size {
    proof @a_whole_path_is_an_answer()
    return @path != @known
  }

  length = @puzzle.lengths[@path.size]
  goal = @goals[@path.size + 1]
  for tried, heading in Heading.all {
    invariant every answer: List<Run> {
      if is_rival(@puzzle, @known, @path, answer) {
        not takes_one_of(Heading.all[..tried], answer, @path.size)
      }
    }

    proof @one_path_has_one_tally(old self)
    proof @no_rival_is_cut_off(from, last_axis, heading)
    if heading.axis == last_axis { continue }
    to = from.moved(heading, length)
    if not @puzzle.grid.has(to) or Run { from: to, to: goal.spot }.length() > goal.reach {
      continue
    }

    if not @has_room(from, heading, length) { continue }
    proof @a_free_run_is_lawful(Run { from, to }, heading, last_axis)
    if @budget == 0 { fail TooHard {} }
    @budget -= 1

    @lay(from, heading, length)
    prove every answer: List<Run> {
      if is_rival(@puzzle, @known, @path, answer) { @has_passed_no_count() }
    } by {
      @an_answer_passes_no_count(answer)
    }

    if @is_within_counts(to) and @extend(to, heading.axis) { return true }
    prove every answer: List<Run> {
      not is_rival(@puzzle, @known, old @path + [Run { from, to }], answer)
    }

    @lift(from, heading, length)
  }

  proof every_rival_takes_a_heading(@puzzle, @known, @path)
  false
}

fn Search.has_room(self, from: Spot, heading: Heading, length: Int) -> Bool {
  spec run = Run { from, to: from.moved(heading, length) }
  proved require @fits(from, heading, length)
  claim result == (are_steps_taken(@taken, @puzzle.grid, run, false) and @has_cells_for(run))

  for step in 1..=length {
    invariant are_steps_taken(
      @taken,
      @puzzle.grid,
      Run { from, to: from.moved(heading, step - 1) },
      false,
    )

    spot = from.moved(heading, step)
    prove @puzzle.grid.has(spot) and steps_on(run, spot.x, spot.y, spot.layer)

    if @taken[@place(spot)] { return false }
    if spot.layer == space.front and (@rows_left[spot.y] == 0 or @columns_left[spot.x] == 0) {
      return false
    }
  }

  true
}

fn Search.lay(edit self, from: Spot, heading: Heading, length: Int) {
  spec run = Run { from, to: from.moved(heading, length) }
  proved require @fits(from, heading, length) and @has_counted_its_path() and @has_passed_no_count()
  proved require are_steps_taken(@taken, @puzzle.grid, run, false) and @has_cells_for(run)
  proved require @puzzle.follows_the_note(@path + [run]) and meets_pins(@path + [run], @puzzle.pins)
  claim @has_the_task_of(old self) and @path == old @path + [run] and @has_counted_its_path()
  claim @has_passed_no_count() == @is_within_counts(run.to)

  @count_run(from, heading, length, 1)
  @path.push(Run { from, to: from.moved(heading, length) })
  proof a_run_adds_its_steps(@puzzle, old @path, run)
}

fn Search.lift(edit self, from: Spot, heading: Heading, length: Int) {
  spec run = Run { from, to: from.moved(heading, length) }
  proved require @fits(from, heading, length) and @has_counted_its_path() and @path.last() == run
  claim @has_the_task_of(old self) and @path + [run] == old @path and @has_counted_its_path()

  _ = @path.pop()
  prove @path + [run] == old @path
  proof a_run_adds_its_steps(@puzzle, @path, run)
  @count_run(from, heading, length, -1)
}

// Counts every spot of a run but the first, which belongs to the run before it.
fn Search.count_run(edit self, from: Spot, heading: Heading, length: Int, change: Int) {
  spec run = Run { from, to: from.moved(heading, length) }
  proved require @fits(from, heading, length) and (change == 1 or change == -1)
  proved require are_steps_taken(@taken, @puzzle.grid, run, change < 0)
  claim @has_the_task_of(old self) and @path == old @path and @has_counted(old self, run, change)
  claim @spots_left() == (old self).spots_left() - change * length

  for step in 1..=length {
    invariant @has_counted(old self, Run { from, to: from.moved(heading, step - 1) }, change)

    spec spot = from.moved(heading, step)
    prove @puzzle.grid.has(spot) and steps_on(run, spot.x, spot.y, spot.layer)
    @count(from.moved(heading, step), change)
  }
}

fn Search.is_within_counts(self, end: Spot) -> Bool {
  @black_left >= 0 and @rows_left[end.y] >= 0 and @columns_left[end.x] >= 0
}

// Takes a spot if `change` is 1, and gives it back if it's -1.
fn Search.count(edit self, spot: Spot, change: Int) {
  proved require @puzzle.grid.has(spot)
  proved require change
    == if is_taken(@taken, @puzzle.grid, spot.x, spot.y, spot.layer) { -1 } else { 1 }
  claim changes_one_spot(old @taken, @taken, @puzzle.grid, spot, change > 0)
  claim @spots_left() == (old self).spots_left() - change
  claim every y, left in @rows_left {
    left == (old @rows_left)[y] - if is_at(spot, spot.x, y, space.front) { change } else { 0 }
  }

  claim every x, left in @columns_left {
    left == (old @columns_left)[x] - if is_at(spot, x, spot.y, space.front) { change } else { 0 }
  }

  claim @has_the_task_of(old self) and @path == old @path

  @taken[@place(spot)] = change > 0
  proof one_spot_is_counted_once(old @taken, @taken, @puzzle.grid, spot, change)
  if spot.layer == space.back {
    @black_left -= change
  } else {
    @rows_left[spot.y] -= change
    @columns_left[spot.x] -= change
  }
}

fn Search.place(self, spot: Spot) -> Int { (spot.y * @puzzle.grid.width + spot.x) * 2 + spot.layer }
