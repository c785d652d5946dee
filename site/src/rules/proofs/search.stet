// Why the search finds only answers, and why none of its shortcuts can pass one by.
part of solver

// This answer isn't the known one, and begins as `path` does.
spec fn is_rival(puzzle: Puzzle, known: [Run], path: [Run], answer: [Run]) -> Bool {
  opaque
  puzzle.is_answer(answer) and answer != known and path.is_prefix_of(answer)
}

spec fn distance(a: Spot, b: Spot) -> Int {
  (a.x - b.x).abs() + (a.y - b.y).abs() + (a.layer - b.layer).abs()
}

spec fn are_goals(puzzle: Puzzle, goals: [Goal]) -> Bool {
  goals.size == puzzle.pins.size
    and every joint, goal in goals { is_goal(puzzle, joint, goal, goals.get(joint + 1)) }
}

spec fn is_goal(puzzle: Puzzle, joint: Int, goal: Goal, next_goal: Goal?) -> Bool {
  if puzzle.pins.get(joint) is some(some(pin)) { return goal.spot == pin and goal.reach == 0 }
  next_goal is some(next)
    and goal.spot == next.spot
    and puzzle.lengths.get(joint) == goal.reach - next.reach
}

// The spots of a run, but for the one that it starts from.
spec fn steps_on(run: Run, x: Int, y: Int, layer: Int) -> Bool {
  passes_through(run, x, y, layer) and not is_at(run.from, x, y, layer)
}

spec fn is_at(spot: Spot, x: Int, y: Int, layer: Int) -> Bool {
  spot.x == x and spot.y == y and spot.layer == layer
}

spec fn takes_path(taken: [Bool], grid: Grid, start: Spot, path: [Run]) -> Bool {
  every x in 0..grid.width {
    every y in 0..grid.height {
      every layer in 0..2 {
        is_taken(taken, grid, x, y, layer)
          == (is_at(start, x, y, layer) or has_glass(path, x, y, layer))
      }
    }
  }
}

// The run's steps are all taken, or else none of them is.
spec fn are_steps_taken(taken: [Bool], grid: Grid, run: Run, expected: Bool) -> Bool {
  every x in 0..grid.width {
    every y in 0..grid.height {
      every layer in 0..2 {
        if steps_on(run, x, y, layer) { is_taken(taken, grid, x, y, layer) == expected }
      }
    }
  }
}

spec fn differ_only_on(before: [Bool], after: [Bool], grid: Grid, run: Run) -> Bool {
  every x in 0..grid.width {
    every y in 0..grid.height {
      every layer in 0..2 {
        steps_on(run, x, y, layer)
          or is_taken(after, grid, x, y, layer) == is_taken(before, grid, x, y, layer)
      }
    }
  }
}

// Every row and column that the run steps on in front has a cell left.
spec fn Search.has_cells_for(self, run: Run) -> Bool {
  every x in 0..@columns_left.size {
    every y in 0..@rows_left.size {
      if steps_on(run, x, y, space.front) { @rows_left[y] != 0 and @columns_left[x] != 0 }
    }
  }
}

// The path is lawful so far, and it's what has been counted.
spec fn Search.has_counted_its_path(self) -> Bool {
  @puzzle.pins[0] is some(start)
    and @puzzle.follows_the_note(@path)
    and meets_pins(@path, @puzzle.pins)
    and takes_path(@taken, @puzzle.grid, start, @path)
    and @spots_left() == @puzzle.lengths[@path.size..].sum()
}

spec fn Search.has_passed_no_count(self) -> Bool {
  (@path.is_empty() or @black_left >= 0)
    and (every left in @rows_left { left >= 0 })
    and every left in @columns_left { left >= 0 }
}

spec fn ends_at(puzzle: Puzzle, path: [Run], end: Spot, last_axis: Axis?) -> Bool {
  puzzle.grid.has(end) and match path.last() {
    some(last) => end == last.to and last_axis == last.heading()?.axis
    none => puzzle.pins[0] == end and last_axis is none
  }
}

spec fn Search.fits(self, from: Spot, heading: Heading, length: Int) -> Bool {
  @puzzle.grid.has(from)
    and 1 <= length <= max(@puzzle.grid.width, @puzzle.grid.height)
    and @puzzle.grid.has(from.moved(heading, length))
}

// A run can take several cells only from the row or the column that it ends in.
spec fn Search.has_counted(self, before: Search, run: Run, change: Int) -> Bool {
  are_steps_taken(@taken, @puzzle.grid, run, change > 0)
    and differ_only_on(before.taken, @taken, @puzzle.grid, run)
    and (every y, left in @rows_left {
      (y == run.from.y == run.to.y)
        or before.rows_left.get(y)
          == left + if steps_on(run, run.to.x, y, space.front) { change } else { 0 }
    })
    and every x, left in @columns_left {
      (x == run.from.x == run.to.x)
        or before.columns_left.get(x)
          == left + if steps_on(run, x, run.to.y, space.front) { change } else { 0 }
    }
}

// What's found is an answer.

// A lawful run's steps are all new spots, and they're all that it adds.
proof fn a_run_adds_its_steps(puzzle: Puzzle, path: [Run], run: Run) {
  require puzzle.follows_the_note(path + [run]) and meets_pins(path + [run], puzzle.pins)
  claim puzzle.follows_the_note(path) and meets_pins(path, puzzle.pins)
  claim puzzle.pins[0] is some(start) and every x in 0..puzzle.grid.width {
    every y in 0..puzzle.grid.height {
      every layer in 0..2 {
        was_taken = is_at(start, x, y, layer) or has_glass(path, x, y, layer)
        if steps_on(run, x, y, layer) {
          not was_taken and has_glass(path + [run], x, y, layer)
        } else {
          was_taken == (is_at(start, x, y, layer) or has_glass(path + [run], x, y, layer))
        }
      }
    }
  }

  prove every x in 0..puzzle.grid.width {
    every y in 0..puzzle.grid.height {
      every layer in 0..2 {
        if steps_on(run, x, y, layer) { not has_glass(path, x, y, layer) }
      }
    }
  }

  if path.size > 0 {
    prove has_glass(path, run.from.x, run.from.y, run.from.layer)
  }
}

proof fn Search.a_free_run_is_lawful(self, run: Run, heading: Heading, last_axis: Axis?) {
  require @has_counted_its_path() and ends_at(@puzzle, @path, run.from, last_axis)
  require @path.size < @puzzle.lengths.size and heading.axis != last_axis
  require @puzzle.grid.has(run.to)
    and run.heading() == heading
    and run.length() == @puzzle.lengths[@path.size]
  require distance(run.to, @goals[@path.size + 1].spot) <= @goals[@path.size + 1].reach
  require are_steps_taken(@taken, @puzzle.grid, run, false)
  claim @puzzle.follows_the_note(@path + [run]) and meets_pins(@path + [run], @puzzle.pins)

  prove every index, earlier in @path { go_together(earlier, run, @path.size - index) } by {
    if index + 1 < @path.size {
      prove not earlier.covers(run.from)
      prove every spot: Spot { not (earlier.covers(spot) and run.covers(spot)) } by {
        if earlier.covers(spot) {
          prove @puzzle.grid.has(spot) and has_glass(@path, spot.x, spot.y, spot.layer)
          prove is_taken(@taken, @puzzle.grid, spot.x, spot.y, spot.layer)
        }
      }
    }
  }
}

// No count has been passed, and together they allow just as many spots as the tube has. So each of
// them has been met.
proof fn Search.a_whole_path_is_an_answer(self) {
  require @has_counted_its_path()
    and @has_passed_no_count()
    and 0 < @path.size == @puzzle.lengths.size
  claim @puzzle.is_answer(@path)

  @taken_spots_are_glass()
}

proof fn Search.taken_spots_are_glass(self) {
  require @has_counted_its_path() and @path.size > 0
  claim every y in 0..@puzzle.grid.height {
    taken_in_row(@taken, @puzzle.grid, y) == glowing_in_row(@puzzle.grid, @path, y)
  }

  claim every x in 0..@puzzle.grid.width {
    taken_in_column(@taken, @puzzle.grid, x) == glowing_in_column(@puzzle.grid, @path, x)
  }

  prove @puzzle.pins[0] is some(start) and passes_through(@path[0], start.x, start.y, start.layer)
}

// Laying a run and lifting it again leaves every count as it was.
proof fn Search.one_path_has_one_tally(self, other: Search) {
  require @has_counted_its_path() and other.has_counted_its_path()
  require @puzzle == other.puzzle and @path == other.path
  claim @rows_left == other.rows_left
    and @columns_left == other.columns_left
    and @black_left == other.black_left

  prove every y in 0..@puzzle.grid.height {
    taken_in_row(@taken, @puzzle.grid, y) == taken_in_row(other.taken, @puzzle.grid, y)
  }

  prove every x in 0..@puzzle.grid.width {
    taken_in_column(@taken, @puzzle.grid, x) == taken_in_column(other.taken, @puzzle.grid, x)
  }
}

// No answer is passed by.

proof fn an_answer_is_within_reach(puzzle: Puzzle, goals: [Goal], answer: [Run], index: Int) {
  require puzzle.is_answer(answer) and are_goals(puzzle, goals) and 0 <= index < answer.size
  claim distance(answer[index].to, goals[index + 1].spot) <= goals[index + 1].reach
  decreases answer.size - index

  if index + 1 < answer.size { an_answer_is_within_reach(puzzle, goals, answer, index + 1) }
}

// The spots that the search has taken are all on this answer, so it has passed no count. And where
// the answer lights a cell that isn't taken, that cell's row and column have room for it.
proof fn Search.an_answer_has_its_cells(self, answer: [Run], x: Int, y: Int) {
  require @has_counted_its_path()
    and @puzzle.is_answer(answer)
    and @path.is_prefix_of(answer)
    and answer.size > 0
  require 0 <= x < @puzzle.grid.width and 0 <= y < @puzzle.grid.height
  claim @rows_left[y] >= 0 and @columns_left[x] >= 0
  claim if has_glass(answer, x, y, space.front)
      and not is_taken(@taken, @puzzle.grid, x, y, space.front) {
    @rows_left[y] > 0 and @columns_left[x] > 0
  }

  grid = @puzzle.grid
  prove every a in 0..grid.width {
    every b in 0..grid.height {
      if is_taken(@taken, grid, a, b, space.front) { has_glass(answer, a, b, space.front) }
    }
  }

  fewer_are_counted(
    grid.width,
    x,
    a => is_taken(@taken, grid, a, y, space.front),
    a => has_glass(answer, a, y, space.front),
  )
  fewer_are_counted(
    grid.height,
    y,
    b => is_taken(@taken, grid, x, b, space.front),
    b => has_glass(answer, x, b, space.front),
  )
}

proof fn fewer_are_counted(size: Int, at: Int, narrow: fn(Int) -> Bool, wide: fn(Int) -> Bool) {
  require 0 <= at < size and every index in 0..size {
    if narrow(index) { wide(index) }
  }

  claim range_list(0, size).count(narrow) + Int(wide(at) and not narrow(at))
    <= range_list(0, size).count(wide)
}

// An answer's next run passes each test that the search makes before it lays one.
proof fn Search.an_answer_goes_on(
  self,
  answer: [Run],
  from: Spot,
  last_axis: Axis?,
  heading: Heading,
) {
  require @has_counted_its_path() and ends_at(@puzzle, @path, from, last_axis)
  require @puzzle.is_answer(answer) and @path.is_prefix_of(answer) and @path.size < answer.size
  require answer[@path.size].heading() == heading

  spec run = answer[@path.size]
  claim heading.axis != last_axis and @puzzle.grid.has(run.to)
  claim run.from == from and run.to == from.moved(heading, @puzzle.lengths[@path.size])
  claim distance(run.to, @goals[@path.size + 1].spot) <= @goals[@path.size + 1].reach
  claim are_steps_taken(@taken, @puzzle.grid, run, false) and @has_cells_for(run)

  an_answer_is_within_reach(@puzzle, @goals, answer, @path.size)
  prove every index, earlier in @path { go_together(earlier, run, @path.size - index) }
  prove every spot: Spot {
    if steps_on(run, spot.x, spot.y, spot.layer) {
      every earlier in @path { not earlier.covers(spot) }
    }
  }

  prove every x in 0..@puzzle.grid.width {
    every y in 0..@puzzle.grid.height {
      every layer in 0..2 {
        if steps_on(run, x, y, layer) { not is_taken(@taken, @puzzle.grid, x, y, layer) }
      }
    }
  } by {
    spot = Spot { x, y, layer }
    prove run.covers(spot)
    prove every earlier in @path { not earlier.covers(spot) }
  }

  prove every x in 0..@puzzle.grid.width {
    every y in 0..@puzzle.grid.height {
      if steps_on(run, x, y, space.front) { @rows_left[y] > 0 and @columns_left[x] > 0 }
    }
  } by {
    @an_answer_has_its_cells(answer, x, y)
  }
}

// The rest of an answer can't light more cells than it has steps. So the rows leave it enough
// spots, and the path can't have used too many on the back layer.
proof fn Search.an_answer_passes_no_count(self, answer: [Run]) {
  require @has_counted_its_path()
    and @puzzle.is_answer(answer)
    and @path.is_prefix_of(answer)
    and answer.size > 0
  claim @has_passed_no_count()

  grid = @puzzle.grid
  prove every y in 0..grid.height { @rows_left[y] >= 0 } by {
    @an_answer_has_its_cells(answer, 0, y)
  }

  prove every x in 0..grid.width { @columns_left[x] >= 0 } by {
    @an_answer_has_its_cells(answer, x, 0)
  }

  if @path.size > 0 {
    @taken_spots_are_glass()
    the_rest_lights_few_cells(@puzzle, answer, @path.size)
    prove @rows_left == range_list(0, grid.height)
      .map(y => glowing_in_row(grid, answer, y) - glowing_in_row(grid, @path, y))
    prove @rows_left.sum()
      == glass_on(grid, answer, space.front) - glass_on(grid, @path, space.front)
  }
}

spec fn takes_one_of(headings: [Heading], answer: [Run], index: Int) -> Bool {
  answer.get(index)?.heading() is some(heading) and headings.has(heading)
}

proof fn every_rival_takes_a_heading(puzzle: Puzzle, known: [Run], path: [Run]) {
  require path.size < puzzle.lengths.size
  claim every answer: List<Run> {
    if is_rival(puzzle, known, path, answer) { takes_one_of(Heading.all, answer, path.size) }
  }
}

proof fn Search.no_rival_is_cut_off(self, from: Spot, last_axis: Axis?, heading: Heading) {
  require @has_counted_its_path()
    and ends_at(@puzzle, @path, from, last_axis)
    and @path.size < @puzzle.lengths.size

  spec run = Run { from, to: from.moved(heading, @puzzle.lengths[@path.size]) }
  claim every answer: List<Run> {
    if is_rival(@puzzle, @known, @path, answer) and answer.get(@path.size)?.heading() == heading {
      heading.axis != last_axis
        and @puzzle.grid.has(run.to)
        and distance(run.to, @goals[@path.size + 1].spot) <= @goals[@path.size + 1].reach
        and are_steps_taken(@taken, @puzzle.grid, run, false)
        and @has_cells_for(run)
        and is_rival(@puzzle, @known, @path + [run], answer)
    }
  } by {
    @an_answer_goes_on(answer, from, last_axis, heading)
  }
}
