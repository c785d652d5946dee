import ./helpers { tube_of }
import ./marks { Mark }
import ./puzzle { Puzzle }
import ./slow_nudge { random_position }

// The rows' counts are 1, 4, 1 and 2, and the columns' are 1, 1, 3, 3 and 0. Four spots are black.
fn objection(
  index: Int,
  from: Spot,
  heading: Heading,
  marked: [List<Mark>] = [],
  pins: [Int] = [],
) -> Objection? {
  shape = tube_of("5x4 0,1 R3 D2 L1 B U3 F")
  survey = Survey(Bench(Puzzle(shape, pins)), Marks(shape.grid, saved: marked))
  survey.objection(index, Run { from, to: from.moved(heading, shape.runs[index].length()) })
}

test "each test of a place has its own objection" {
  a = Spot { x: 0, y: 1 }
  expect objection(0, a, :right) is none
  expect objection(0, a, :up) == Objection.refused(:off_the_grid)
  expect objection(0, a, :right, marked: [[], [:blank, :dark]])
    == Objection.lights_a_dark_mark(Spot { x: 1, y: 1 })
  expect objection(0, a, :right, marked: [[], [], [:blank, :glows]])
    == Objection.passes_a_count(:column(1))
  expect objection(4, Spot { x: 3, y: 3, layer: back }, :up) == Objection.out_of_reach(6)
  expect objection(1, Spot { x: 3, y: 1, layer: back }, :down) == Objection.out_of_reach(0)
}

test "a back pin counts as black before the tube reaches it" {
  behind_a = Spot { x: 0, y: 1, layer: back }
  expect objection(1, behind_a, :right, pins: [4]) is none
  expect objection(1, behind_a, :right, pins: [4, 5]) == Objection.too_much_black
}

test "known cells, cells that are out and places are those of the slow model" (seed: Int) {
  (position, answer) = random_position(seed)
  survey = Survey(position.bench, position.marks)
  expect answer.grid.spots(front).filter(cell => survey.is_known(cell)) == position.known(front)
  expect answer.grid.spots(front).filter(cell => survey.is_out(cell)) == position.out()
  for index in position.unlaid() {
    places = position.places(index)
    expect places.has(answer.runs[index])
    expect survey.places(index) == if places.size > 6 { none } else { some(places) }
  }
}
