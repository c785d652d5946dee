// Carries a tube on through its own reflection, in a mirror that stands in the column of its end.
part of tube

// Why a tube can't be mirrored. A spot that's on the mirror is its own reflection, so the tube
// would be there twice.
pub type MirrorRefusal = off_the_grid | on_the_mirror

pub fn Tube.mirror(edit self) {
  last = @runs.last() else return
  column = last.to.x
  if @joints().any(joint => not @grid.has(joint.reflected(column))) {
    fail MirrorRefusal.off_the_grid
  }

  kept = @runs[..@runs.size - 1]
  if last.from.x == column or kept.any(run => reaches_column(run, column)) {
    fail MirrorRefusal.on_the_mirror
  }

  // So the last run meets the mirror head-on, and goes straight through it.
  through = Run { from: last.from, to: last.from.reflected(column) }
  @runs = kept + [through] + kept.reversed().map(run => way_back(run, column))
}

fn reaches_column(run: Run, column: Int) -> Bool {
  min(run.from.x, run.to.x) <= column <= max(run.from.x, run.to.x)
}

// A run's reflection, which the tube goes through from its last cell to its first.
fn way_back(run: Run, column: Int) -> Run {
  Run { from: run.to.reflected(column), to: run.from.reflected(column) }
}
