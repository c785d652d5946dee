import test_tabs { css, open_tab }
import ../rules/catalog
import ../rules/helpers { longest_sign }
import ../rules/space { Grid }
import ./phone { Phone, any_size, holds, link_to, open_phone }
import ./seat { Seat, board, open_order, open_studio, try_it_yourself, wait_for_gift }

with test_tabs

fn Seat.reason(self) -> Text { @tab.texts(css(".nudge .reason")).join("") }

// Presses Nudge, and returns what it says.
fn Seat.nudge(self) -> Text {
  @tab.click("Nudge")
  @reason()
}

fn Seat.is_blue(self, x: F64, y: F64) -> Bool {
  color = @color(x, y)
  color.b > 130 and color.r < 70
}

fn Seat.is_red(self, x: F64, y: F64) -> Bool {
  color = @color(x, y)
  color.r > 220 and color.g < 110
}

// The cells that a nudge has drawn blue in.
fn Seat.shown(self) -> List<(Int, Int)> {
  cells = @grid.spots(0).filter(cell => @is_blue(F64(cell.x) - 0.17, F64(cell.y) + 0.05))
  cells.map(cell => (cell.x, cell.y))
}

test "a nudge says why each other turn fails, lays nothing, and still counts after a reload" {
  seat = open_order("bistro")
  said = seat.nudge()
  expect said
    == "Run 1 has only one place. It can only go down from row 2, column 1 to row 5, column 1. "
      + "Left and up would run off the board. Right would run into a pin for another part of the tube. "
      + "A dip won't do, since only a run of 1 can change layers."
  expect seat.laid() == "" and seat.shown() == [(0, 2), (0, 3)]
  seat.tab.reload()
  expect seat.reason() == said
  seat.bend("D")
  expect seat.reason() == "" and seat.shown() == []
  seat.bend("RULDRUL")
  expect seat.tab.is_visible("8 runs of one glass tube, bent with 1 hint.")
}

test "a nudge can lay a run in the middle, and only that one" {
  seat = open_order("diner")
  expect seat.nudge().starts_with(
    "Run 8 has only one place. It can only go right from row 4, column 2 to row 4, column 8."
  )
  expect seat.shown() == List.filled_by(7, x => (x + 1, 3))
  expect seat.tab.name_of(css(".note .nudged")) == "Run 8, length 6"
  expect seat.nudge() == "" and seat.laid() == "→" and seat.tab.is_visible("Run 8, length 6, right")
  expect seat.nudge().contains("It can only go down from row 4, column 8 to row 6, column 8.")
  expect seat.nudge() == "" and seat.tab.is_visible("Run 9, length 2, down")
  expect seat.nudge().contains("It can only go up from row 7, column 1 to row 4, column 1.")
  expect seat.nudge() == "" and seat.tab.is_visible("Run 21, length 3, up")
  expect seat.laid() == "→ ↓ ↑"
}

test "nudges mark lines and rule out dead ends, until the locksmith's sign is lit" {
  seat = open_order("locksmith")
  expect seat.nudge()
    == "Column 1 needs 4 glowing cells, and is only 4 cells long. "
      + "So its cells in rows 1, 2, 3 and 4 must glow."
  expect seat.shown() == [(0, 0), (0, 1), (0, 2), (0, 3)] and seat.is_blue(0.5, 1.0)
  expect seat.marks() == List.filled(4, "........")
  expect seat.nudge() == "" and seat.marks() == List.filled(4, "o.......")
  expect seat.nudge().starts_with("Column 3 needs 4")
  expect seat.nudge() == "" and seat.marks() == ["o.o.....", "o.o.....", "o.......", "o.o....."]
  expect seat.nudge()
    == "Run 1 has five places, and all but one are dead ends. "
      + "It can only go down from row 3, column 3 to row 4, column 3. "
      + "Left, right, up and a dip are dead ends, since runs 2 to 4 couldn't then all be placed."
  for (x, y) in [(1.0, 2.0), (3.0, 2.0), (2.0, 1.0), (2.56, 2.56)] { expect seat.is_red(x, y) }
  expect seat.is_blue(1.83, 2.6) and not seat.is_red(2.0, 3.0)
  expect seat.nudge() == "" and seat.laid() == "↓"
  for _ in 6..26 { seat.tab.press("g") }
  expect seat.tab.is_visible("11 runs of one glass tube, bent with 13 hints.")
}

test "a line's cells that are out are crossed on the board" {
  seat = open_order("locksmith")
  seat.mark_dark([(1, 1)])
  expect seat.nudge().starts_with("Row 2 needs 7")
  expect seat.is_red(1.2, 1.2) and seat.is_blue(4.0, 1.5) and not seat.is_red(4.2, 1.2)
}

test "dead ends are crossed at their far ends, even when the note is followed backward" {
  // Run 22 comes down to B, which is at 6,8 on the back layer. Up from 6,11 is a dead end.
  seat = open_order("motel")
  for _ in 0..17 { seat.tab.press("g") }
  expect seat.reason().starts_with("Run 22 has two places")
  expect seat.is_red(6.22, 11.22) and seat.is_blue(6.47, 6.6)
}

test "a mark ends a nudge, and the next one reasons from that mark" {
  seat = open_order("books")
  seat.bend("RDLULURDR")
  expect seat.nudge().starts_with(
    "Run 10 has two places, and one is a dead end. "
      + "It can only go up from row 2, column 4 to row 1, column 4. Down is a dead end"
  )
  seat.mark_dark([(3, 2)])
  expect seat.reason() == ""
  said = seat.nudge()
  expect said.starts_with("Run 10 has only one place.")
  expect said.contains("Down would light a cell that's marked dark, at row 3, column 4.")
  seat.bend("URDRDRDL")
  expect seat.tab.is_visible("17 runs of one glass tube, bent with 2 hints.")
}

test "a nudge counts mistakes without showing them, and then takes them off as a hint would" {
  set_time_limit(2m)
  seat = open_order("books")
  seat.bend("L")
  seat.mark([(0, 8)])
  seat.mark_dark([(6, 3)])
  marks = ("......!..", "o........")
  cells = seat.cells()
  expect seat.nudge() == "1 run and 1 mark are wrong."
  expect seat.cells() == cells and seat.shown() == []
  expect seat.tab.count(css(".note .nudged")) == 0
  for button in ["Nudge", "Hint"] {
    expect seat.laid() == "←" and (seat.marks_in(3), seat.marks_in(8)) == marks
    seat.tab.click(button)
    expect seat.laid() == "" and seat.marks_in(3) == "......x.." and seat.marks_in(8) == "........."
    if button == "Nudge" { seat.tab.click("Undo") }
  }

  seat.bend("RDLULURDRURDRDRDL")
  expect seat.tab.is_visible("17 runs of one glass tube, bent with 2 hints.")
}

test "a nudge leaves out a kind of mistake that there's none of" {
  seat = open_order("books")
  seat.bend("L")
  expect seat.nudge() == "1 run is wrong."
  seat.tab.click("Undo")
  seat.mark([(0, 8)])
  expect seat.nudge() == "1 mark is wrong."
}

test "a nudge that has no short reason says so, and then lays a run as a hint would" {
  seat = open_order("chapel")
  expect seat.nudge() == "Nothing is wrong, but I have no short reason for the next step."
  expect seat.nudge() == "" and seat.laid() == "↑"
  seat.bend("LDLDRDRDRDRURURURULULD")
  expect seat.tab.is_visible("23 runs of one glass tube, bent with 1 hint.")
}

test "each kind of nudge says what a second press will do" {
  (id, bends, deed) = each(
    ("bistro", "", "lay it"),
    ("locksmith", "", "mark them"),
    ("chapel", "", "have one run laid"),
    ("books", "L", "take off what's wrong"),
  )
  seat = open_order(id)
  seat.bend(bends)
  seat.tab.click("Nudge")
  expect seat.tab.texts(css(".nudge p")).last() == "Press Nudge again to {deed}, at no extra cost."
}

test "on a friend's sign, marks follow tabs, and black tube behind them is no mistake" {
  studio = open_studio()
  studio.tap(0.0, 0.0)
  studio.bend("RRDDBLLUU")
  studio.tab.click("Switch it on")
  seat = try_it_yourself(studio.tab, Grid { width: 3, height: 3 })
  second = wait_for_gift(open_tab(seat.tab.address()), seat.grid)
  seat.mark_dark([(0, 1), (0, 2)])
  expect second.marks() == ["...", "x..", "x.."]
  seat.bend("RDBL")
  expect not seat.tab.name_of(board()).contains("Clashes") and not seat.marks().join("").has('!')
  expect seat.nudge().starts_with("Run 5 has only one place.")

  // The other tab has the same nudge, and carries it out for nothing.
  expect second.reason() == seat.reason()
  second.tab.click("Nudge")
  expect seat.tab.is_visible("5 runs of one glass tube, bent with 1 hint.")
}

test "the Nudge button keeps the focus, even while a run is waiting for a cell" {
  seat = open_order("bistro")
  seat.tab.click("Run 3, length 4")
  seat.tab.focus("Nudge")
  for _ in 0..2 { seat.tab.press("enter") }
  expect seat.laid() == "↓"
}

test "on a phone, a nudge doesn't move the board or the tools, or lengthen the page" {
  seat = open_order("jazz")
  tab = seat.tab
  tab.resize(each(320, 390), 760)
  boxes = [board(), css(".tools"), css("main")].map(it => tab.bounding_box(it))
  for _ in 0..7 { tab.tap("Nudge") }
  expect seat.reason().starts_with("Run 4 has six places")
  expect [board(), css(".tools"), css("main")].map(it => tab.bounding_box(it)) == boxes
  expect not tab.overflows_horizontally(css("html"))
}

fn expect_to_see_the_nudge(phone: Phone) {
  expect phone.sees_two_lines_of(".nudge .reason")
  expect phone.sees_the_board() and phone.sees("button", showing: "Nudge")
}

test "on a small phone, a nudge is in view with the board and its button, and a second tap carries it out" {
  set_time_limit(2m)
  phone = open_phone(each((360, 640), (360, 560), (640, 280)), "/?order=motel")
  seat = phone.seat("motel")
  place = phone.tab.bounding_box("Nudge")
  phone.tab.tap("Nudge")
  expect seat.reason().starts_with("Run 32 has only one place.")
  expect_to_see_the_nudge(phone)
  phone.tap(place)
  expect seat.laid() == "↑" and phone.tab.is_visible("Run 32, length 2, up")
  expect phone.tab.stored(:unsent, "progress")?.contains(`"hints":1,`) == true
}

test "on any screen, wherever the desk was swiped to, a nudge comes into view and its button stays put" {
  set_time_limit(5m)
  phone = open_phone(any_size(), link_to(longest_sign))
  for swiped_to in [".note li:first-child", ".advice"] {
    expect phone.can_reach(swiped_to)
    place = phone.press("Nudge")
    expect_to_see_the_nudge(phone)
    expect holds(place, phone.tab.bounding_box("Nudge"))

    expect phone.can_reach(".nudge .offer")
    phone.tap(place)
    expect phone.seat().reason() == "" and phone.sees(".note li:first-child")
    expect holds(place, phone.tab.bounding_box("Nudge"))
  }
}

test "on the smallest screens, every order's nudge is in view, from its key and after a reload" {
  set_time_limit(5m)
  phone = open_phone(each((360, 560), (568, 260)), "/")
  for order in catalog.orders {
    phone.visit("/?order={order.id}")
    phone.tab.press("g")
    expect_to_see_the_nudge(phone)
  }

  phone.visit(phone.tab.address())
  expect_to_see_the_nudge(phone)
}
