import test_tabs { css }
import ./seat { Seat, board, open_order }

with test_tabs

test "marks are drawn, clash with the tube, are undone in order, and don't keep the sign dark" {
  seat = open_order("bistro")
  tab = seat.tab
  seat.bend("D")
  counts = tab.name_of(board())
  tab.click("Pencil")
  seat.drag([(0, 4), (6, 4)])
  expect seat.marks() == [".......", ".......", ".......", ".......", "ooooooo"]
  expect tab.name_of(board()) == counts + ` Marked "glows": row 5, columns 1, 2, 3, 4, 5, 6 and 7.`
  expect seat.color(-1.32, 4.0).g < 40
  seat.tap(1.0, 4.0)
  expect seat.marks_in(4) == "oxooooo"
  expect seat.message().starts_with(`Row 5, column 2 is marked "dark".`)

  tab.click("Pencil")
  seat.bend("R")
  expect seat.laid() == "↓ →" and seat.marks_in(4) == "o!ooooo"
  expect tab.name_of(board()).ends_with(`Marked "dark": row 5, column 2. Clashes: row 5, column 2.`)
  for row in ["oxooooo", "ooooooo", "......."] {
    tab.click("Undo")
    expect seat.laid() == "↓" and seat.marks_in(4) == row
  }

  for _ in 0..3 { tab.click("Redo") }
  tab.reload()
  expect seat.laid() == "↓ →" and seat.marks_in(4) == "o!ooooo"
  seat.bend("ULDRUL")
  expect tab.is_visible("8 runs of one glass tube, bent with no hints.")
  seat.bend_again()
  expect seat.marks() == List.filled(5, ".......")
  tab.reload()
  expect seat.marks() == List.filled(5, ".......")
}

test "a front pin on a dark mark clashes, and a back pin doesn't" {
  seat = open_order("diner")
  seat.mark_dark([(0, 3), (5, 5)])
  expect seat.marks_in(3) == "!......." and seat.marks_in(5) == ".....x.."
}

test "the keys can mark, even after a button has taken the focus" {
  seat = open_order("bistro")
  for key in ["p", "right", "enter", "shift+down", "shift+right", "enter"] { seat.tab.press(key) }
  expect seat.marks()[1..3] == [".o.....", ".ox...."] and seat.laid() == ""
  seat.tab.click("Undo")
  for key in ["up", "enter", "p", "down"] { seat.tab.press(key) }
  expect seat.marks()[1..3] == [".oo....", ".oo...."] and seat.laid() == "↓"
}

test "the Pencil button shows that it's on, and turns off the tools that bend" {
  seat = open_order("locksmith")
  seat.bend("DLURDRD")
  for is_marking in [false, true, false] {
    expect seat.tab.attribute("Pencil", "aria-pressed") == "{is_marking}"
    for tool in ["Dip", "Take back", "Next end"] { expect seat.tab.is_disabled(tool) == is_marking }
    seat.tab.click("Pencil")
  }
}

test "on a phone, a finger marks what it's dragged across, and every tool fits" {
  seat = open_order("bistro")
  tab = seat.tab
  tab.resize(each(320, 390), 760)
  tab.tap("Pencil")
  (start, end) = (seat.pixel(5.0, 0.0), seat.pixel(5.0, 2.0))
  tab.finger_down(board(), start.x, start.y)
  tab.finger_move(board(), end.x, end.y)
  tab.finger_up()
  expect seat.marks() == [".....o.", ".....o.", ".....o.", ".......", "......."]
  expect not tab.overflows_horizontally(css("html"))
  expect tab.bounding_box(board()).height == 380.0
}

test "Start over clears the marks, even if no run is laid, and can be undone" {
  seat = open_order("bistro")
  seat.mark([(2, 0)])
  seat.tab.click("Start over")
  expect seat.marks_in(0) == "......." and seat.tab.is_disabled("Start over")
  seat.tab.click("Undo")
  expect seat.marks_in(0) == "..o...."
}

test "tabs follow each other's marks, keep their own pencils, and don't undo each other's" {
  (first, second) = (open_order("bistro"), open_order("bistro"))
  first.tab.click("Pencil")
  first.tap(1.0, 0.0)
  second.mark([(2, 0)])
  expect first.tab.is_disabled("Undo")
  first.tap(2.0, 0.0)
  expect first.marks_in(0) == ".ox...." and second.marks_in(0) == ".ox...."
}

test "a save whose marks don't fit the grid keeps those that do" {
  seat = open_order("bistro")
  long = List.filled(9, `"dark"`).join(",")
  saved = `{"orders":{"bistro":{"marks":[["blank","glows"],[],[` + long + `]]}}}`
  seat.tab.store(:unsent, "progress", saved)
  expect seat.marks() == [".o.....", ".......", "xxxxxxx", ".......", "......."]
}

test "a hint rubs out wrong marks, is counted for it, and lays a run only once nothing is wrong" {
  // The top row's first two cells don't glow, and the rest do.
  seat = open_order("bistro")
  seat.mark([(0, 0), (3, 0)])
  seat.mark_dark([(1, 0), (4, 0)])
  seat.tab.click("Hint")
  expect seat.marks_in(0) == ".x.o..." and seat.laid() == ""
  expect seat.message() == "The hint rubbed out 2 marks that didn't belong."
  seat.tab.click("Undo")
  expect seat.marks_in(0) == "ox.ox.."
  seat.tab.click("Redo")
  seat.tab.reload()
  seat.tab.click("Hint")
  expect seat.marks_in(0) == ".x.o..." and seat.laid() == "↓"
  seat.bend("RULDRUL")
  expect seat.tab.is_visible("8 runs of one glass tube, bent with 2 hints.")
}

test "a hint takes off wrong runs and wrong marks together" {
  seat = open_order("locksmith")
  seat.bend("DRU")
  seat.mark([(7, 0)])
  seat.tab.click("Hint")
  expect seat.laid() == "↓" and seat.marks_in(0) == "........"
  expect seat.message() == "The hint took back 2 runs and rubbed out 1 mark that didn't belong."
}
