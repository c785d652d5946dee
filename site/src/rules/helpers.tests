import random
import ./route
import ./space { Grid, Heading, Spot }
import ./tube { Tube }

pub fn tube_of(text: Str) -> Tube { route.parse(text) else panic("{text} isn't a route") }

// A tube that wanders about a small grid, with at least one run and at most `most_runs`.
pub fn random_tube(seed: Int, most_runs: Int) -> Tube {
  var rng = random.new(seed)
  grid = Grid { width: rng.between(2, 5), height: rng.between(2, 5) }
  start = Spot { x: rng.below(grid.width), y: rng.below(grid.height), layer: rng.below(2) }
  var shape = Tube(grid, start) catch _ { panic("the start is on the grid") }
  var tries = 0
  while shape.runs.is_empty() or (shape.runs.size < most_runs and tries < 100) {
    tries += 1
    shape.add(Heading.all[rng.below(6)], rng.between(1, 3)) catch _ { continue }
  }

  shape
}
