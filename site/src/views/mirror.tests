import test_tabs { css }
import ../rules/design { Design }
import ../rules/helpers { tube_of }
import ../rules/space { Grid }
import ./seat { Seat, board, open_gift, open_order, open_studio, saved_signs, try_it_yourself }

with test_tabs

// Rows and columns count from 1 here, as they do on the page.
fn draw(row: Int, column: Int, letters: Str) -> Seat {
  seat = open_studio()
  seat.tap(F64(column - 1), F64(row - 1))
  seat.bend(letters)
  seat
}

fn Seat.has_saved(self, path: Str) -> Bool {
  Design.from_code(saved_signs(@tab).board)?.tube == tube_of("10x10 {path}")
}

test "Mirror is one step of Undo, and leaves a sign to take back, bend on and shelve" {
  seat = draw(2, 2, "DDDRR")
  seat.tab.click("Mirror")
  expect seat.has_saved("1,1 D3 R4 U3")
  expect seat.message() == "The flame is at row 2, column 6. That's 3 runs so far."
  seat.tab.click("Undo")
  expect seat.has_saved("1,1 D3 R2")
  seat.tab.click("Redo")
  seat.tab.click("Take back")
  expect seat.message() == "The flame is at row 3, column 6. That's 3 runs so far."
  seat.bend("R")
  expect seat.has_saved("1,1 D3 R4 U2 R1")
  seat.tab.click("Start over")
  expect seat.shelved() == ["Untitled 4 runs"]
}

test "M makes half a heart whole, and a friend is set the whole heart" {
  seat = draw(3, 4, "ULLDDDRDRDR")
  tab = seat.tab
  tab.press("m")
  expect seat.message() == "The flame is at row 3, column 6. That's 15 runs so far."
  tab.click("Switch it on")
  try_it_yourself(tab, Grid { width: 7, height: 6 })
  expect tab.texts(css(".note .run")).join(" ") == "1 2 3 1 1 1 1 2 1 1 1 1 3 2 1"
  expect tab.name_of(board())
    .ends_with("Columns: 0 of 4, 0 of 3, 0 of 4, 0 of 1, 0 of 4, 0 of 3, 0 of 4.")
}

test "a half on the right is mirrored to the left, with its dips and rises" {
  seat = draw(2, 9, "DDBLFDLL")
  seat.tab.click("Mirror")
  expect seat.has_saved("8,1 D2 B L1 F D1 L4 U1 B L1 F U2")
  expect seat.message() == "The flame is at row 2, column 3. That's 11 runs so far."
}

test "black tube stays black, and a mirrored sign follows tabs and outlasts a reload" {
  (seat, second) = (draw(4, 3, "UUBRR"), open_studio())
  seat.tab.click("Mirror")
  expect seat.has_saved("2,3 U2 B R4 F D2")
  whole = "The flame is at row 4, column 7. That's 5 runs so far."
  expect seat.message() == whole and second.message() == whole
  expect second.cells()[..3] == ["oooooooooo", "oo#ooo#ooo", "oo#ooo#ooo"]
  seat.tab.reload()
  expect seat.message() == whole
  expect seat.tab.count(css(".shelf li")) == 0 and second.tab.count(css(".shelf li")) == 0
}

test "a reflection may just fit" {
  seat = draw(1, 2, "DRRRR")
  seat.tab.click("Mirror")
  expect seat.message() == "The flame is at row 1, column 10. That's 3 runs so far."
}

test "a reflection that would leave the board changes nothing, and is no step of Undo" {
  seat = draw(1, 1, "DRRRRR")
  seat.tab.click("Mirror")
  expect seat.message() == "The reflection would run off the board."
  expect seat.has_saved("0,0 D1 R5")
  seat.tab.click("Undo")
  expect seat.message() == "The flame is at row 2, column 5. A sign needs 3 runs or more."
}

test "a half that starts on the mirror is refused, and can be mirrored once its end is moved" {
  seat = draw(2, 4, "LLDDRR")
  seat.tab.press("m")
  expect seat.message().starts_with("The reflection would run into the tube.")
  expect seat.has_saved("3,1 L2 D2 R2")
  seat.bend("R")
  seat.tab.press("m")
  expect seat.has_saved("3,1 L2 D2 R6 U2 L2")
}

test "Mirror is off until there's a run, and while the sign is switched on" {
  seat = open_studio()
  tab = seat.tab
  tab.focus("All orders")
  before = tab.screen()
  tab.press("m")
  expect tab.is_disabled("Mirror") and tab.screen() == before and tab.is_focused("All orders")
  seat.tap(1.0, 1.0)
  expect tab.is_disabled("Mirror")
  seat.bend("R")
  expect tab.is_enabled("Mirror")

  seat.bend("DDRR")
  tab.click("Switch it on")
  tab.press_in(board(), "m")
  expect not tab.is_visible("Mirror") and seat.has_saved("1,1 R1 D2 R2")
  tab.click("Keep bending")
  tab.press("m")
  expect seat.has_saved("1,1 R1 D2 R4 U2 R1")
}

test "orders and friends' signs have no Mirror" {
  seat = if each(true, false) { open_order("books") } else { open_gift("10x10 0,0 R1 D2 R4") }

  seat.bend("R")
  before = seat.tab.screen()
  seat.tab.press("m")
  expect seat.laid() == "→" and seat.tab.screen() == before and not seat.tab.is_visible("Mirror")
}

test "a sign that's mirrored past 48 runs is kept, and can be switched on once it's shortened" {
  seat = draw(1, 1, "RDLD".repeat(4) + "BRULURULURRR")
  seat.tab.press("m")
  expect seat.message() == "That's 51 runs, and a note has room for only 48."
  expect seat.tab.is_disabled("Switch it on")
  for _ in 0..3 { seat.tab.press("backspace") }
  expect seat.tab.is_enabled("Switch it on")
}
