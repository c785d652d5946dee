// What a survey finds is true of any answer that the runs and the marks allow.
part of survey

proof fn Survey.a_known_spot_has_glass(self, answer: [Run], spot: Spot) {
  require @allows(answer) and @is_known(spot)
  claim has_glass(answer, spot.x, spot.y, spot.layer)
}

pub proof fn Survey.a_line_has_its_count(self, answer: [Run], along: Line) {
  require @allows(answer) and along.is_on(@grid())
  claim if along.spots(@grid(), front) returns cells {
    cells.count(cell => has_glass(answer, cell.x, cell.y, front))
      == along.count(@bench.puzzle.counts)
  }
}

proof fn Survey.a_full_line_has_no_more(self, answer: [Run], along: Line) {
  require @allows(answer) and along.is_on(@grid()) and @has_its_count(along)
  claim every cell in along.spots(@grid(), front) {
    @is_known(cell) == has_glass(answer, cell.x, cell.y, front)
  }

  cells = along.spots(@grid(), front)
  prove every cell in cells {
    if @is_known(cell) { has_glass(answer, cell.x, cell.y, front) }
  } by {
    if @is_known(cell) { @a_known_spot_has_glass(answer, cell) }
  }

  @a_line_has_its_count(answer, along)
}

pub proof fn Survey.a_cell_that_is_out_is_dark(self, answer: [Run], cell: Spot) {
  require @allows(answer) and @grid().has(cell) and cell.layer == front and @is_out(cell)
  claim not has_glass(answer, cell.x, cell.y, front)

  // A dark mark is true already. Otherwise the cell's row or its column is full.
  if @has_its_count(:row(cell.y)) {
    @a_full_line_has_no_more(answer, :row(cell.y))
    prove Line.row(cell.y).spots(@grid(), front)[cell.x] == cell
  } else if @has_its_count(:column(cell.x)) {
    @a_full_line_has_no_more(answer, :column(cell.x))
    prove Line.column(cell.x).spots(@grid(), front)[cell.y] == cell
  }
}

proof fn Survey.an_answer_has_all_that_is_known(
  self,
  answer: [Run],
  index: Int,
  along: Line,
  layer: Int,
) {
  require @allows(answer) and 0 <= index < answer.size
  claim @known_with(answer[index], along, layer)
    <= along.spots(@grid(), layer).count(spot => has_glass(answer, spot.x, spot.y, layer))

  (spots, run) = (along.spots(@grid(), layer), answer[index])
  prove every spot in spots {
    if run.covers(spot) or @is_known(spot) { has_glass(answer, spot.x, spot.y, layer) }
  } by {
    if @is_known(spot) { @a_known_spot_has_glass(answer, spot) }
  }
}

proof fn Survey.an_answer_is_not_too_black(self, answer: [Run], index: Int) {
  require @allows(answer) and 0 <= index < answer.size
  claim @black_with(answer[index]) <= @bench.puzzle.black_spots()

  (grid, run) = (@grid(), answer[index])
  ys = range_list(0, grid.height)
  prove every y in ys {
    @known_with(run, :row(y), back) <= glass_in(grid, answer, y, back)
  } by {
    @an_answer_has_all_that_is_known(answer, index, :row(y), back)
  }

  an_answer_has_no_more_black(@bench.puzzle, answer)
}

// The tests for a place never rule out where a run really goes.
proof fn Survey.an_answer_has_its_places(self, answer: [Run], index: Int) {
  require @allows(answer) and 0 <= index < answer.size
  claim @bench.refusal(index, answer[index]) is none
  claim every cell: Spot {
    if cell.layer == front and @is_marked_dark(cell) { not answer[index].covers(cell) }
  }

  claim every along in line.all(@grid()) {
    @known_with(answer[index], along, front) <= along.count(@bench.puzzle.counts)
  } by {
    @an_answer_has_all_that_is_known(answer, index, along, front)
  }

  claim @black_with(answer[index]) <= @bench.puzzle.black_spots()
  claim joint_of(answer, index) == answer[index].from
  claim joint_of(answer, index + 1) == answer[index].to

  bench.an_answer_can_be_laid(@bench, answer, index)
  @an_answer_is_not_too_black(answer, index)
}

spec fn joint_of(answer: [Run], joint: Int) -> Spot {
  if joint < answer.size { answer[joint].from } else { answer[joint - 1].to }
}

spec fn Tether.holds(self, spot: Spot) -> Bool {
  (spot.x - @at.x).abs() + (spot.y - @at.y).abs() + (spot.layer - @at.layer).abs() <= @length
}

spec fn Survey.could_be(self, run: Run, length: Int, after: Tether) -> Bool {
  @grid().has(run.from)
    and @grid().has(run.to)
    and space.is_straight(run)
    and run.length() == length
    and after.holds(run.to)
}
