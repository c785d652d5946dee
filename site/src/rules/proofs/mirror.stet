// A half that keeps off the mirror stays on one side of it, so it can't meet its reflection.
part of tube

proof fn an_earlier_run_meets_the_mirror_elsewhere(half: Tube, index: Int) {
  require 0 <= index < half.runs.size - 1 and reaches_column(half.runs[index], half.end().x)
  claim any spot: Spot {
    has_glass(half.runs, spot.x, spot.y, spot.layer)
      and spot.x == half.end().x
      and spot != half.end()
  }

  (run, last) = (half.runs[index], half.runs[half.runs.size - 1])
  crossing = Spot { ..run.from, x: half.end().x }
  prove run.covers(crossing) and last.covers(half.end())
  prove go_together(run, last, half.runs.size - 1 - index)
  prove has_glass(half.runs, crossing.x, crossing.y, crossing.layer) and crossing != half.end()
}

proof fn a_half_stays_on_one_side(half: Tube, column: Int, count: Int) {
  require 0 <= count < half.runs.size
  require every index in 0..count { not reaches_column(half.runs[index], column) }
  claim every index in 0..=count {
    (half.runs[index].from.x < column) == (half.start.x < column)
  }

  decreases count

  if count > 0 { a_half_stays_on_one_side(half, column, count - 1) }
}
