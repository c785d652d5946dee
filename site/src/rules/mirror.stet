// Carries a tube on through its own reflection, in a mirror that stands in the column of its end.
part of tube

// Why a tube can't be mirrored. A spot that's on the mirror is its own reflection, so the tube
// would be there twice.
pub type MirrorRefusal = off_the_grid | on_the_mirror

pub fn Tube.mirror(edit self) {
  spec half = old @runs
  spec flame = (old self).end()
  claim @grid == old @grid and @start == old @start
  claim if fails or half.is_empty() { identical(self, old self) }

  // It only adds. The cells are those that were drawn and their reflections, and no others.
  claim if succeeds {
    every spot: Spot {
      has_glass(@runs, spot.x, spot.y, spot.layer)
        == (has_glass(half, spot.x, spot.y, spot.layer)
          or has_glass(half, 2 * flame.x - spot.x, spot.y, spot.layer))
    }
  }

  // The runs begin where they did, and then end at the reflections of those spots, last first.
  claim if succeeds and not half.is_empty() {
    @runs.size == 2 * half.size - 1 and every index, run in half {
      @runs[index].from == run.from
        and is_reflection(@runs[@runs.size - 1 - index].to, run.from, flame.x)
    }
  }

  claim if succeeds { is_reflection(@end(), @start, flame.x) }

  // It's refused only if the reflection would leave the grid, or else be where the tube is.
  spec leaves_the_grid = any spot: Spot {
    has_glass(half, spot.x, spot.y, spot.layer)
      and not 0 <= 2 * flame.x - spot.x < (old @grid).width
  }

  spec is_on_the_mirror = any spot: Spot {
    has_glass(half, spot.x, spot.y, spot.layer) and spot.x == flame.x and spot != flame
  }

  claim fails == (leaves_the_grid or is_on_the_mirror)
  claim if leaves_the_grid { fails :off_the_grid } else if is_on_the_mirror { fails :on_the_mirror }

  last = @runs.last() else return
  column = last.to.x
  if @joints().any(joint => not @grid.has(joint.reflected(column))) {
    fail MirrorRefusal.off_the_grid
  }

  kept = @runs[..@runs.size - 1]
  prove every index, run in kept {
    if reaches_column(run, column) { is_on_the_mirror }
  } by {
    if reaches_column(run, column) { an_earlier_run_meets_the_mirror_elsewhere(self, index) }
  }

  if last.from.x == column or kept.any(run => reaches_column(run, column)) {
    fail MirrorRefusal.on_the_mirror
  }

  proof a_half_stays_on_one_side(self, column, kept.size)

  // So the last run meets the mirror head-on, and goes straight through it.
  through = Run { from: last.from, to: last.from.reflected(column) }
  @runs = kept + [through] + kept.reversed().map(run => way_back(run, column))
}

spec fn is_reflection(image: Spot, spot: Spot, column: Int) -> Bool {
  image.x - column == column - spot.x and image.y == spot.y and image.layer == spot.layer
}

fn reaches_column(run: Run, column: Int) -> Bool {
  min(run.from.x, run.to.x) <= column <= max(run.from.x, run.to.x)
}

// A run's reflection, which the tube goes through from its last cell to its first.
fn way_back(run: Run, column: Int) -> Run {
  Run { from: run.to.reflected(column), to: run.from.reflected(column) }
}
