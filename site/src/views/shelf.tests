import json
import test_tabs { becomes_true, css, open_tab, role, wait }
import ../rules/design
import ../rules/helpers { tube_of }
import ../rules/signs { Signs }
import ./seat { Seat, board }

with test_tabs

fn open_studio() -> Seat {
  tab = open_tab("/?room=studio")
  wait(100ms)
  Seat { tab, grid: design.grid }
}

fn name(seat: Seat, title: Str, color: Str) {
  seat.tab.click("Switch it on")
  seat.tab.type(css("input[maxlength]"), title)
  seat.tab.click(color)
}

fn draw_hook() -> Seat {
  seat = open_studio()
  seat.drag([(1, 1), (4, 1), (4, 3), (2, 3)])
  name(seat, "Hook", "Green")
  seat.tab.click("Keep bending")
  seat
}

fn shelved(seat: Seat) -> List<Text> { seat.tab.texts(css(".shelf li")) }

// Which of red, green and blue the first picture on the shelf has most of, across its middle.
fn hue(seat: Seat) -> Str {
  picture = css(".shelf canvas")
  box = seat.tab.bounding_box(picture)
  colors = List.filled_by(
    9,
    n => seat.tab.color_at(picture, box.width * F64(n + 1) / 10.0, box.height / 2.0),
  )
  (r, g, b) = (colors.sum(it => it.r), colors.sum(it => it.g), colors.sum(it => it.b))
  if r > max(g, b) { "red" } else if g > b { "green" } else { "blue" }
}

const empty_board = "Pick a cell to start from, or press Enter for row 2, column 2."

test "Start over shelves a sign with its title and color, in every tab" {
  (open_before, seat) = (open_studio(), draw_hook())
  expect seat.tab.is_visible("Start over puts your sign here.")
  seat.tab.click("Start over")
  seat.tab.reload()
  for it in [seat, open_before, open_studio()] {
    wait(100ms)
    expect it.message() == empty_board and shelved(it) == ["Hook 3 runs"] and hue(it) == "green"
    expect it.tab.is_visible(role(:img, "Green"))
    expect not it.tab.is_visible("Start over puts your sign here.")
  }
}

test "the title and color stay for the next sign, and the shelf keeps its copy after Undo" {
  seat = draw_hook()
  seat.tab.click("Start over")
  seat.tab.click("Undo")
  expect seat.message() == "The flame is at row 4, column 3. That's 3 runs so far."
  expect shelved(seat) == ["Hook 3 runs"]
  seat.tab.click("Start over")
  seat.drag([(1, 1), (1, 2)])
  seat.tab.click("Start over")
  expect shelved(seat) == ["Hook 1 run", "Hook 3 runs"] and seat.tab.count(role(:img, "Green")) == 2
}

test "a tube that's taken back to nothing isn't shelved" {
  seat = open_studio()
  seat.drag([(1, 1), (2, 1)])
  for button in ["Take back", "Undo", "Redo"] { seat.tab.click(button) }
  expect shelved(seat).is_empty()
}

test "a sign that's shelved while the storage is full isn't lost, whether or not room comes back" {
  seat = draw_hook()
  seat.tab.set_storage_full(true)
  seat.tab.click("Start over")
  expect shelved(seat) == ["Hook 3 runs"]
  seat.tab.set_storage_full(false)
  if each(true, false) {
    seat.drag([(1, 1), (1, 2)])
    seat.tab.reload()
    expect shelved(seat) == ["Hook 3 runs"]
  } else {
    seat.tab.reload()
    expect seat.message() == "The flame is at row 4, column 3. That's 3 runs so far."
  }
}

test "a tab that hasn't heard of the sign on the board shelves it, and doesn't save over it" {
  seat = draw_hook()
  cup = Design { tube: tube_of("10x10 1,1 D3 R2 U1"), title: "Cup" }
  seat.tab.store(:unsent, "studio", json.encode(Signs(cup)), is_heard: false)
  if each(true, false) { seat.bend("D") } else { seat.tab.click("Start over") }
  expect shelved(seat) == ["Cup 3 runs"]
}

fn link(seat: Seat) -> Text {
  expect becomes_true(5s, () => seat.tab.is_visible("Copy the link"))
  seat.tab.value("Link to the puzzle")
}

fn on_shelf(title: Str) -> Text { css(".shelf .sign", showing: title) }

// Leaves Hook on the shelf and Cup on the board, switched on.
fn draw_cup(seat: Seat) {
  seat.tab.click("Start over")
  seat.tab.reload()
  wait(100ms)
  seat.drag([(1, 1), (1, 4), (3, 4), (3, 3)])
  name(seat, "Cup", "Blue")
}

test "choosing a sign swaps it with the one on the board, and Undo stops there" {
  seat = draw_hook()
  seat.tab.click("Switch it on")
  hook_link = link(seat)
  seat.tab.click("Keep bending")
  draw_cup(seat)
  if each(true, false) { seat.tab.click("Keep bending") }
  seat.tab.click(on_shelf("Hook"))
  wait(100ms)
  expect seat.message() == "The flame is at row 4, column 3. That's 3 runs so far."
  expect seat.tab.is_disabled("Undo") and seat.tab.is_disabled("Redo")
  expect shelved(seat) == ["Cup 3 runs"] and hue(seat) == "blue"
  seat.tab.click("Switch it on")
  expect link(seat) == hook_link
}

test "choosing the sign that's already on the board keeps its copy, and still ends Undo" {
  seat = draw_hook()
  for button in ["Start over", "Undo"] { seat.tab.click(button) }
  expect seat.tab.is_enabled("Undo")
  seat.tab.click(on_shelf("Hook"))
  expect shelved(seat) == ["Hook 3 runs"]
  expect seat.tab.is_disabled("Undo") and seat.tab.is_disabled("Redo")
}

test "a sign can be chosen by keyboard and bent at once, and another tab follows" {
  (other, seat) = (open_studio(), draw_hook())
  seat.tab.click("Start over")
  seat.tab.press_in(on_shelf("Hook"), each("enter", "space"))
  expect seat.tab.is_focused(board())
  seat.bend("D")
  for it in [seat, other] {
    expect it.message() == "The flame is at row 5, column 3. That's 4 runs so far."
    expect shelved(it).is_empty()
  }
}
