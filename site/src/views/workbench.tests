import test_tabs { css, wait }
import ./seat { Seat, board, open_order }

with test_tabs

test "the note lists the runs in order, with the pins between them" {
  tab = open_order("cantina").tab
  expect tab.texts(css(".note li")).join(" ") == "A 2 3 3 1 2 2 4 2 3 2 2 1 3 3 3 1 1 B 1 1 4 Z"
  expect tab.texts(css(".note .pin.behind")) == ["B"]
  expect tab.texts(css(".note p")) == ["42 cells glow. 3 painted black."]
}

test "each pin on the note has its own letter" {
  expect open_order("motel").tab.texts(css(".note .pin")) == ["A", "B", "C", "Z"]
}

test "every cell starts open" {
  seat = open_order("bistro")
  expect seat.cells() == List.filled(5, "ooooooo")
}

test "the message says which end of its run is in hand, and suggests no direction" {
  seat = open_order("bistro")
  expect seat.message() == "Run 1 is 3 long, and starts at row 2, column 1. Bend it from there."
  seat.tab.click("Next end")
  expect seat.message() == "Run 8 is 2 long, and ends at row 2, column 4. Bend it from there."
}

test "bending the snail with the keys lights it, and leads on to the next order" {
  seat = open_order("bistro")
  seat.bend("DRULDRU")
  expect not seat.tab.is_visible("The Snail")
  seat.bend("L")
  expect seat.tab.is_visible("The Snail")

  // The tube is dark at first, and then amber. There's none at 1,1.
  expect seat.color(3.0, 4.0).r < 150
  wait(3s)
  expect seat.color(3.0, 4.0).r > 240 and seat.color(1.0, 1.0).r < 150
  expect seat.color(3.0, 4.2).r > seat.color(3.0, 4.2).b + 50

  seat.tab.press("backspace")
  expect seat.tab.is_visible("The Snail")
  seat.tab.click("Next order")
  expect seat.tab.texts(css("h1")) == ["Nine Lives Books"] and seat.laid() == ""
}

test "a whole tube with the wrong counts stays dark, here and on the street, and can be put right" {
  // This rises a cell too late, so it ends on Z with one cell too few in front.
  seat = open_order("locksmith")
  seat.bend("DLURDRDBLUF")
  expect seat.message()
    == "The tube is whole, but the counts don't match. Pick a run to take it back."
  expect not seat.tab.is_visible("The Key")
  seat.tab.click("All orders")
  expect seat.tab.texts(css(".tally")) == ["0 of 15 lit"]

  seat.tab.click(css("a.order", showing: "11 of 11 runs laid"))
  seat.tab.click("Run 11, length 1, rise")
  for _ in 0..2 { seat.tab.press("backspace") }
  seat.bend("FU")
  expect seat.tab.is_visible("The Key")
}

test "the board, the note and the counts follow the tube, and leave out its back layer" {
  seat = open_order("locksmith")
  seat.bend("DLUR")
  seat.tab.click("Next end")
  seat.bend("DBR")
  expect seat.laid() == "↓ ← ↑ → ← rise ↑"
  expect seat.cells() == ["###.....", "#.oooooo", "#.#oo#oo", "###oo#oo"]
  expect seat.tab.name_of(board())
    == "The board. Rows: 3 of 3, 1 of 7, 3 of 4, 4 of 5. "
      + "Columns: 4 of 4, 2 of 2, 3 of 4, 0 of 1, 0 of 1, 2 of 3, 0 of 1, 0 of 3."
  expect seat.message()
    == "Run 8 is 1 long, and ends at row 4, column 8, on the back layer. Bend it from there."
}

test "a bend that breaks a rule is explained, and lays nothing" {
  seat = open_order("bistro")
  seat.bend("U")
  expect seat.message() == "That would run off the board."
  seat.bend("B")
  expect seat.message() == "Only a run of 1 can change layers." and seat.tab.is_disabled("Dip")
  seat.bend("DRULDRD")
  expect seat.message() == "The tube is already there, on that layer."
  seat.bend("R")
  expect seat.message() == "Every bend is a right angle, so the tube has to turn."
  expect seat.laid() == "↓ → ↑ ← ↓ →"
}

test "a count is ringed in green when it's met, and turns red when it's passed" {
  seat = open_order("locksmith")
  seat.bend("DR")
  expect seat.color(4.32, -1.0).g > 80 and seat.color(5.32, -1.0).g < 40
  expect seat.color(4.25, -1.0).r < 40
  seat.bend("U")
  expect seat.color(4.25, -1.0).r > 200
}

test "a run from the middle can be placed with the keys, and a dead end is pointed out" {
  seat = open_order("bistro")
  seat.tab.click("Run 2, length 6")
  seat.tab.press("enter")
  expect seat.message() == "Run 2 has nowhere to go from here. Take back a run."
  seat.tab.click("Run 2, length 6")
  seat.bend("LLLDD")
  seat.tab.press("enter")
  seat.bend("RULDRUL")
  seat.tab.click("Run 1, length 3")
  seat.bend("D")
  expect seat.tab.is_visible("The Snail")
}

test "the snail can be dragged from both ends" {
  seat = open_order("bistro")
  seat.drag([(4, 1), (6, 1)])
  expect seat.laid() == ""
  seat.drag([(3, 1), (5, 1), (5, 3), (2, 3)])
  expect seat.laid() == "→ ↑ ←"
  seat.drag([(0, 1), (0, 4), (6, 4), (6, 0), (2, 0), (2, 3)])
  expect seat.tab.is_visible("The Snail")
}

test "on a phone, a second finger is ignored, and an interrupted touch lays nothing" {
  seat = open_order("bistro")
  tab = seat.tab
  tab.resize(390, 760)
  (start, partway, corner) = (seat.pixel(0.0, 1.0), seat.pixel(0.0, 3.0), seat.pixel(6.0, 4.0))
  tab.finger_down(board(), start.x, start.y)
  tab.finger_move(board(), partway.x, partway.y)
  tab.finger_down(board(), corner.x, corner.y, finger: 2)
  tab.finger_up(finger: 2)
  tab.cancel_touch()
  expect seat.laid() == ""

  tab.finger_down(board(), start.x, start.y)
  tab.finger_move(board(), partway.x, partway.y)
  tab.finger_up()
  expect seat.laid() == "↓" and not tab.overflows_horizontally(css("html"))
}

test "a hint takes back what's wrong before it lays anything, and is counted" {
  seat = open_order("locksmith")
  seat.bend("DRU")
  seat.tab.click("Hint")
  expect seat.laid() == "↓" and seat.message() == "The hint took back 2 runs that didn't belong."
  seat.tab.click("Hint")
  expect seat.laid() == "↓ ←"
  expect seat.message() == "Nothing was out of place, so the hint laid run 2."
  seat.bend("URDRDBLFU")
  expect seat.tab.is_visible("11 runs of one glass tube, bent with 2 hints.")

  seat.bend_again()
  expect seat.laid() == "" and seat.tab.is_disabled("Undo")
  seat.bend("DLURDRDBLFU")
  expect seat.tab.is_visible("11 runs of one glass tube, bent with no hints.")
}

test "hints still count after Start over" {
  seat = open_order("bistro")
  for button in ["Hint", "Hint", "Start over"] { seat.tab.click(button) }
  if each(false, true) { seat.tab.reload() }
  seat.bend("DRULDRUL")
  expect seat.tab.is_visible("8 runs of one glass tube, bent with 2 hints.")
}

test "Undo doesn't refund a hint" {
  seat = open_order("bistro")
  for button in ["Hint", "Undo"] { seat.tab.click(button) }
  if each(false, true) { seat.tab.reload() }
  seat.bend("DRULDRUL")
  expect seat.tab.is_visible("8 runs of one glass tube, bent with 1 hint.")
}

test "starting over can be undone" {
  seat = open_order("bistro")
  expect seat.tab.is_disabled("Start over") and seat.tab.is_disabled("Undo")
  seat.bend("DRU")
  seat.tab.click("Start over")
  expect seat.laid() == ""
  seat.tab.press("ctrl+z")
  seat.tab.click("Undo")
  expect seat.laid() == "↓ →"
  seat.tab.click("Redo")
  expect seat.laid() == "↓ → ↑"
}

test "keys don't bend the tube while the help is open" {
  seat = open_order("bistro")
  seat.tab.click("How to play")
  seat.bend("D")
  seat.tab.click("Back to the bench")
  expect seat.laid() == ""
  seat.bend("D")
  expect seat.laid() == "↓"
}

test "the sound stays off after a reload" {
  tab = open_order("bistro").tab
  tab.click("Turn sound off")
  tab.reload()
  expect tab.is_visible("Turn sound on")
}

// A coarse print of the digit at a place, which is the same wherever the same digit is drawn.
fn digit(seat: Seat, x: F64, y: F64) -> List<Bool> {
  List.filled_by(25, n => seat.color(x + F64(n % 5 - 2) * 0.04, y + F64(n / 5 - 2) * 0.06).g > 128)
}

test "the counts that are painted are the puzzle's" {
  // The columns begin 4, 1, 5, and the rows begin 5, 6, 4.
  seat = open_order("bistro")
  (four, five) = (digit(seat, 0.0, -1.0), digit(seat, 2.0, -1.0))
  expect four != five and digit(seat, 1.0, -1.0) != four
  expect digit(seat, -1.0, 0.0) == five and digit(seat, -1.0, 2.0) == four
}

test "pins and glass are painted dark on the back layer, and pale on the front" {
  seat = open_order("diner")
  expect seat.color(0.0, 3.2).r > 200 and seat.color(5.22, 5.42).r < 15
  seat.bend("DRDBLD")
  expect seat.color(2.0, 0.5).g > 180 and seat.color(2.0, 2.25).g < 15

  // The first row's count is met, and the fourth's isn't.
  expect seat.color(-1.32, 0.0).g > 80 and seat.color(-1.32, 3.0).g < 40
}

test "a tab that was left open doesn't erase another's runs, or forget its hints" {
  (forgotten, busy) = (open_order("bistro"), open_order("bistro"))
  for _ in 0..4 { busy.tab.press("h") }
  forgotten.bend("D")
  busy.tab.reload()
  expect busy.laid() == "↓ → ↑ ← ↓"
  forgotten.bend("RUL")
  expect forgotten.tab.is_visible("8 runs of one glass tube, bent with 4 hints.")
}

test "a sign can be bent, undone and lit while the browser's storage is full" {
  seat = open_order("bistro")
  seat.tab.set_storage_full(true)
  seat.bend("DRU")
  seat.tab.press("ctrl+z")
  seat.bend("ULDRUL")
  expect seat.tab.is_visible("The Snail")
}

test "a bench that was frozen catches up when it's shown again" {
  seat = open_order("bistro")
  seat.bend("DRU")
  further = seat.tab.stored(:unsent, "progress")
  seat.tab.click("Start over")
  seat.tab.hide()
  seat.tab.store(:unsent, "progress", further, is_heard: false)
  seat.tab.show()
  seat.bend("L")
  expect seat.laid() == "↓ → ↑ ←"
}

test "a hint goes on from the loose end in hand, or else from the first on the note" {
  seat = open_order("bistro")
  for button in ["Next end", "Hint"] { seat.tab.click(button) }
  expect seat.message() == "Nothing was out of place, so the hint laid run 8."
  seat.tab.click("Hint")
  expect seat.message() == "Nothing was out of place, so the hint laid run 7."
  expect seat.in_hand() == "Run 6, length 3"
  for button in ["Run 4, length 4", "Hint"] { seat.tab.click(button) }
  expect seat.message() == "Nothing was out of place, so the hint laid run 1."
  expect seat.in_hand() == "Run 2, length 6" and seat.laid() == "↓ ↑ ←"
}

test "a hint that only rubs out marks leaves the hand where it was" {
  seat = open_order("bistro")
  seat.mark([(0, 0)])
  for button in ["Run 4, length 4", "Hint"] { seat.tab.click(button) }
  expect seat.message() == "The hint rubbed out 1 mark that didn't belong."
  expect seat.laid() == "" and seat.in_hand() == "Run 4, length 4"
}

test "a hint on a whole tube that isn't lit leaves the hand at the gap that it makes" {
  seat = open_order("locksmith")
  seat.bend("DLURDRDBLUF")
  expect seat.message().starts_with("The tube is whole, but the counts don't match.")
  seat.tab.click("Hint")
  expect seat.message() == "The hint took back 2 runs that didn't belong."
  expect seat.in_hand() == "Run 10, length 1"
  seat.bend("FU")
  expect seat.tab.is_visible("The Key")
  expect seat.tab.is_visible("11 runs of one glass tube, bent with 1 hint.")
}
