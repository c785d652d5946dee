// Searches for a second answer to a puzzle, by trying every way to bend each run in turn.
import ./puzzle { Puzzle }
import ./space { Axis, Heading, Run, Spot }

// The search has used up the tries that it was allowed.
pub data TooHard {}

// Finds an answer other than `known`, or returns none if there isn't one. Each run that's tried is
// taken out of `budget`.
pub fn find_rival(puzzle: Puzzle, known: [Run], edit budget: Int) -> List<Run>? {
  start = puzzle.pins[0] else panic("a puzzle's ends are pinned")
  var search = Search(puzzle, known, budget)
  search.count(start, 1)
  is_found = search.extend(start, none)
  budget = search.budget
  if is_found { search.path } else { none }
}

// The next pin along the tube from some joint, and how much tube there is to reach it with.
data Goal { spot: Spot, reach: Int }

type Search {
  puzzle: Puzzle,
  known: List<Run>,
  goals: List<Goal>,
  budget: Int,
  path: List<Run> = [],
  is_taken: List<Bool>,

  // How many more spots the tube has to take in each row and column, and on the back layer.
  rows_left: List<Int>,
  columns_left: List<Int>,
  dark_left: Int,
}

fn Search.new(puzzle: Puzzle, known: [Run], budget: Int) -> Search {
  Search {
    puzzle,
    known,
    goals: goals_of(puzzle),
    budget,
    is_taken: List.filled(puzzle.grid.width * puzzle.grid.height * 2, false),
    rows_left: puzzle.counts.rows,
    columns_left: puzzle.counts.columns,
    dark_left: puzzle.dark_spots(),
  }
}

fn goals_of(puzzle: Puzzle) -> List<Goal> {
  var goals = List<Goal>()
  for joint, pin in reverse puzzle.pins {
    if pin is some(spot) {
      goals.push(Goal { spot, reach: 0 })
    } else {
      next = goals[goals.size - 1]
      goals.push(Goal { spot: next.spot, reach: next.reach + puzzle.lengths[joint] })
    }
  }

  goals.reversed()
}

// Returns true, and leaves the rival in `path`, if there's one that begins as `path` does.
fn Search.extend(edit self, from: Spot, last_axis: Axis?) -> Bool {
  // No count has been passed, and together they allow just as many spots as the tube has. So each
  // of them has been met.
  if @path.size == @puzzle.lengths.size { return @path != @known }

  length = @puzzle.lengths[@path.size]
  goal = @goals[@path.size + 1]
  for heading in Heading.all {
    if heading.axis == last_axis { continue }
    to = from.moved(heading, length)
    if not @puzzle.grid.has(to) or Run { from: to, to: goal.spot }.length() > goal.reach {
      continue
    }

    if not @has_room(from, heading, length) { continue }
    if @budget == 0 { fail TooHard {} }
    @budget -= 1

    for step in 1..=length { @count(from.moved(heading, step), 1) }
    @path.push(Run { from, to })
    if @is_within_counts(to) and @extend(to, heading.axis) { return true }
    _ = @path.pop()
    for step in 1..=length { @count(from.moved(heading, step), -1) }
  }

  false
}

fn Search.has_room(self, from: Spot, heading: Heading, length: Int) -> Bool {
  for step in 1..=length {
    spot = from.moved(heading, step)
    if @is_taken[@place(spot)] { return false }
    if spot.layer == space.front and (@rows_left[spot.y] == 0 or @columns_left[spot.x] == 0) {
      return false
    }
  }

  true
}

fn Search.is_within_counts(self, end: Spot) -> Bool {
  @dark_left >= 0 and @rows_left[end.y] >= 0 and @columns_left[end.x] >= 0
}

// Takes a spot if `change` is 1, and gives it back if it's -1.
fn Search.count(edit self, spot: Spot, change: Int) {
  @is_taken[@place(spot)] = change > 0
  if spot.layer == space.back {
    @dark_left -= change
  } else {
    @rows_left[spot.y] -= change
    @columns_left[spot.x] -= change
  }
}

fn Search.place(self, spot: Spot) -> Int { (spot.y * @puzzle.grid.width + spot.x) * 2 + spot.layer }
