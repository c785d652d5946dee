import ../rules/bench { Bench }
import ../rules/catalog
import ./commands { Action }
import ./session { Session }

// What the nudge says on an order, once some nudges have been carried out and some actions taken.
fn said(id: Str, carried_out: Int, actions: [Action] = []) -> Text {
  order = catalog.find(id) else panic("there's no order {id}")
  var sitting = Session(Bench(order.puzzle), order.answer)
  for action in List.filled(carried_out * 2, Action.nudge) + actions + [Action.nudge] {
    sitting.apply(action)
  }

  explain(sitting.nudge else panic("a nudge was asked for"), order.puzzle, sitting.marks)
}

test mistakes {
  Mistakes { runs: 1, marks: 0 } => "1 run is wrong."
  Mistakes { runs: 2, marks: 0 } => "2 runs are wrong."
  Mistakes { runs: 0, marks: 1 } => "1 mark is wrong."
  Mistakes { runs: 0, marks: 3 } => "3 marks are wrong."
  Mistakes { runs: 1, marks: 1 } => "1 run and 1 mark are wrong."
  Mistakes { runs: 2, marks: 3 } => "2 runs and 3 marks are wrong."
}

test "turns from the far end of a run are named as they'd be bent" {
  expect said("diner", 2)
    == "Run 21 has only one place. It can only go up from row 7, column 1 to row 4, column 1. "
      + "Bent from its loose end at row 4, column 1, that's down. "
      + "From there, left would run off the board. From there, right would run into the tube. "
      + "From there, up would take row 1 past its count of 1. "
      + "From there, a dip won't do, since only a run of 1 can change layers."
  expect said("motel", 8).contains("that's up. From there, down is a dead end, since runs 19 to 21")
}

test "each way that a turn can fail has its own words" {
  expect said("locksmith", 11)
    == "Run 10 has only one place. It can only rise at row 4, column 6. "
      + "Left and right wouldn't make a right angle. "
      + "Up would take more black paint than the note allows. Down would run off the board."
  expect said("diner", 1).contains("Up would leave B out of reach.")
  expect said("locksmith", 12).contains("Left and right would miss this run's pin.")
  expect said("books", 1).ends_with("Left, up, down and a dip wouldn't meet the next run.")
}

test "a run that's out of reach is named by its number on the note" {
  puzzle = catalog.orders[0].puzzle
  expect objection(:out_of_reach(5), 2, puzzle) == "would leave run 6 out of reach"
  expect objection(:out_of_reach(1), 2, puzzle) == "would leave run 1 out of reach"
}

test "away from any loose end, dead ends are named by where they start" {
  expect said("jazz", 3).starts_with(
    "Run 4 has six places, and all but one are dead ends. "
      + "It can only go up from row 3, column 8 to row 2, column 8. "
      + "Left from row 3, column 8 is a dead end, since run 3 would then have no place. "
      + "These are dead ends, since runs 5 to 7 couldn't then all be placed: a dip at row 3, "
      + "column 8; left from row 3, column 9, on the back layer; up from"
  )
}

test "a line says why each of its cells is out" {
  expect said("car-wash", 7)
    == "Column 10 needs 7 glowing cells, and has just 7 that can glow. "
      + "Its cell in row 1 is out, since that row has its count in tube, pins and marks. "
      + "So its cells in rows 2, 3, 4, 5, 6, 7 and 8 must glow."

  // This marks the second cell of the locksmith's second row.
  marking: List<Action> = [:pencil, :go(:up), :go(:left), :set_down, :set_down]
  expect said("locksmith", 0, actions: marking)
    == "Row 2 needs 7 glowing cells, and has just 7 that can glow. Its cell in column 2 is marked dark. "
      + "So its cells in columns 1, 3, 4, 5, 6, 7 and 8 must glow."
}
