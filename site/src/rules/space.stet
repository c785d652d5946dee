// The space that a tube is bent in: a grid with a front layer, which glows, and a back layer.
import json { Json }

pub const front = 0
pub const back = 1

// One cell on one layer. x counts to the right and y counts down, both from 0.
pub data Spot { x: Int, y: Int, layer: Int = front }
Spot is Json

pub data Grid { width: Size, height: Size }

pub fn Grid.has(self, spot: Spot) -> Bool {
  0 <= spot.x < @width and 0 <= spot.y < @height and front <= spot.layer <= back
}

// Every spot on one layer, a row at a time.
pub fn Grid.spots(self, layer: Int) -> List<Spot> {
  claim every spot: Spot {
    result.has(spot) == (0 <= spot.x < @width and 0 <= spot.y < @height and spot.layer == layer)
  }

  var spots = List<Spot>()
  for y in 0..@height {
    for x in 0..@width { spots.push(Spot { x, y, layer }) }
  }

  spots
}

pub type Axis = across | upright | deep

// A dip to the back layer is a run like any other, and so is the rise from it.
pub table Heading | axis: Axis | letter: Str {
  left            | :across    | "L"
  right           | :across    | "R"
  up              | :upright   | "U"
  down            | :upright   | "D"
  dip             | :deep      | "B"
  rise            | :deep      | "F"
}

pub fn Spot.moved(self, heading: Heading, steps: Int) -> Spot {
  match heading {
    :left => Spot { ..self, x: @x - steps }
    :right => Spot { ..self, x: @x + steps }
    :up => Spot { ..self, y: @y - steps }
    :down => Spot { ..self, y: @y + steps }
    :dip => Spot { ..self, layer: @layer + steps }
    :rise => Spot { ..self, layer: @layer - steps }
  }
}

// The heading that leads to this cell's other layer.
pub fn Spot.through(self) -> Heading {
  if @layer == front { :dip } else { :rise }
}

// Where this is seen in an upright mirror, which stands through the middle of a column.
pub fn Spot.reflected(self, column: Int) -> Spot { Spot { ..self, x: 2 * column - @x } }

// A piece of tube between two bends. `from` is the end that comes first on the note.
pub data Run { from: Spot, to: Spot }
Run is Json

// A run's length counts its steps, so it's one less than the spots that it covers.
pub fn Run.length(self) -> Int {
  (@to.x - @from.x).abs() + (@to.y - @from.y).abs() + (@to.layer - @from.layer).abs()
}

// This is none unless the run is straight.
pub fn Run.heading(self) -> Heading? {
  claim (result is not none) == is_straight(self)
  claim if result is some(heading) { @from.moved(heading, @length()) == @to }

  match (@from.x != @to.x, @from.y != @to.y, @from.layer != @to.layer) {
    (true, false, false) => if @to.x < @from.x { :left } else { :right }
    (false, true, false) => if @to.y < @from.y { :up } else { :down }
    (false, false, true) => if @to.layer < @from.layer { :rise } else { :dip }
    else => none
  }
}

pub fn Run.reversed(self) -> Run { Run { from: @to, to: @from } }

// A dip or a rise is painted black, like the rest of the back layer.
pub fn Run.is_glowing(self) -> Bool { @from.layer == front and @to.layer == front }

pub fn Run.covers(self, spot: Spot) -> Bool {
  claim result == passes_through(self, spot.x, spot.y, spot.layer)

  is_between(spot.x, @from.x, @to.x)
    and is_between(spot.y, @from.y, @to.y)
    and is_between(spot.layer, @from.layer, @to.layer)
}

fn is_between(value: Int, a: Int, b: Int) -> Bool { a <= value <= b or b <= value <= a }

// Whether the two runs have a spot in common.
pub fn Run.touches(self, other: Run) -> Bool {
  claim result == any spot: Spot { @covers(spot) and other.covers(spot) }

  // If they share any spot, then they share the one with the lowest coordinates that both reach.
  corner = Spot {
    x: max(min(@from.x, @to.x), min(other.from.x, other.to.x)),
    y: max(min(@from.y, @to.y), min(other.from.y, other.to.y)),
    layer: max(min(@from.layer, @to.layer), min(other.from.layer, other.to.layer)),
  }

  @covers(corner) and other.covers(corner)
}

// Whether both runs are straight, and one is at a right angle to the other.
pub fn Run.is_square_to(self, other: Run) -> Bool {
  claim result == (is_straight(self) and is_straight(other) and dot_product(self, other) == 0)

  mine = @heading() else return false
  theirs = other.heading() else return false
  mine.axis != theirs.axis
}

// A straight run changes exactly one of its three coordinates.
pub spec fn is_straight(run: Run) -> Bool {
  (dx, dy, dz) = (run.to.x - run.from.x, run.to.y - run.from.y, run.to.layer - run.from.layer)
  (dx != 0 and dy == 0 and dz == 0)
    or (dx == 0 and dy != 0 and dz == 0)
    or (dx == 0 and dy == 0 and dz != 0)
}

pub spec fn passes_through(run: Run, x: Int, y: Int, layer: Int) -> Bool {
  min(run.from.x, run.to.x) <= x <= max(run.from.x, run.to.x)
    and min(run.from.y, run.to.y) <= y <= max(run.from.y, run.to.y)
    and min(run.from.layer, run.to.layer) <= layer <= max(run.from.layer, run.to.layer)
}

spec fn dot_product(a: Run, b: Run) -> Int {
  (a.to.x - a.from.x) * (b.to.x - b.from.x)
    + (a.to.y - a.from.y) * (b.to.y - b.from.y)
    + (a.to.layer - a.from.layer) * (b.to.layer - b.from.layer)
}

// Two runs that make a bend share the spot of that bend, and no other.
pub proof fn a_bend_shares_one_spot(first: Run, second: Run, spot: Spot) {
  require first.to == second.from and first.is_square_to(second)
  claim (first.covers(spot) and second.covers(spot)) == (spot == first.to)
}
