import test_tabs { becomes_true, css, role, wait }
import ../rules/helpers { tube_of }
import ../rules/signs { Signs }
import ./seat { Seat, board, open_studio, saved_signs, store_signs }

with test_tabs

fn name(seat: Seat, title: Str, color: Str) {
  seat.tab.click("Switch it on")
  seat.tab.type(css("input[maxlength]"), title)
  seat.tab.click(color)
}

fn draw_hook() -> Seat {
  seat = open_studio()
  seat.drag([(1, 1), (4, 1), (4, 3), (2, 3)])
  name(seat, "Hook", "Green")
  seat.tab.click("Keep bending")
  seat
}

// Which of red, green and blue the first picture on the shelf has most of, across its middle.
fn hue(seat: Seat) -> Str {
  picture = css(".shelf canvas")
  box = seat.tab.bounding_box(picture)
  colors = List.filled_by(
    9,
    n => seat.tab.color_at(picture, box.width * F64(n + 1) / 10.0, box.height / 2.0),
  )
  (r, g, b) = (colors.sum(it => it.r), colors.sum(it => it.g), colors.sum(it => it.b))
  if r > max(g, b) { "red" } else if g > b { "green" } else { "blue" }
}

const empty_board = "Pick a cell to start from, or press Enter for row 2, column 2."

test "Start over shelves a sign with its title and color, in every tab" {
  (open_before, seat) = (open_studio(), draw_hook())
  expect seat.tab.is_visible("Start over puts your sign here.")
  seat.tab.click("Start over")
  seat.tab.reload()
  for it in [seat, open_before, open_studio()] {
    wait(100ms)
    expect it.message() == empty_board and it.shelved() == ["Hook 3 runs"] and hue(it) == "green"
    expect it.tab.is_visible(role(:img, "Green"))
    expect not it.tab.is_visible("Start over puts your sign here.")
  }
}

test "the title and color stay for the next sign, and the shelf keeps its copy after Undo" {
  seat = draw_hook()
  seat.tab.click("Start over")
  seat.tab.click("Undo")
  expect seat.message() == "The flame is at row 4, column 3. That's 3 runs so far."
  expect seat.shelved() == ["Hook 3 runs"]
  seat.tab.click("Start over")
  seat.drag([(1, 1), (1, 2)])
  seat.tab.click("Start over")
  expect seat.shelved() == ["Hook 1 run", "Hook 3 runs"]
    and seat.tab.count(role(:img, "Green")) == 2
}

test "a tube that's taken back to nothing isn't shelved" {
  seat = open_studio()
  seat.drag([(1, 1), (2, 1)])
  for button in ["Take back", "Undo", "Redo"] { seat.tab.click(button) }
  expect seat.shelved().is_empty()
}

test "a sign that's shelved while the storage is full isn't lost, whether or not room comes back" {
  seat = draw_hook()
  seat.tab.set_storage_full(true)
  seat.tab.click("Start over")
  expect seat.shelved() == ["Hook 3 runs"]
  seat.tab.set_storage_full(false)
  if each(true, false) {
    seat.drag([(1, 1), (1, 2)])
    seat.tab.reload()
    expect seat.shelved() == ["Hook 3 runs"]
  } else {
    seat.tab.reload()
    expect seat.message() == "The flame is at row 4, column 3. That's 3 runs so far."
  }
}

test "a tab that hasn't heard of the sign on the board shelves it, and doesn't save over it" {
  seat = draw_hook()
  cup = Design { tube: tube_of("10x10 1,1 D3 R2 U1"), title: "Cup" }
  store_signs(seat.tab, Signs(cup), is_heard: false)
  if each(true, false) { seat.bend("D") } else { seat.tab.click("Start over") }
  expect seat.shelved() == ["Cup 3 runs"]
}

fn link(seat: Seat) -> Text {
  expect becomes_true(5s, () => seat.tab.is_visible("Copy the link"))
  seat.tab.value("Link to the puzzle")
}

fn on_shelf(title: Str) -> Text { css(".shelf .sign", showing: title) }

// Leaves Hook on the shelf and Cup on the board, switched on.
fn draw_cup(seat: Seat) {
  seat.tab.click("Start over")
  seat.tab.reload()
  wait(100ms)
  seat.drag([(1, 1), (1, 4), (3, 4), (3, 3)])
  name(seat, "Cup", "Blue")
}

test "choosing a sign swaps it with the one on the board, and Undo stops there" {
  seat = draw_hook()
  seat.tab.click("Switch it on")
  hook_link = link(seat)
  seat.tab.click("Keep bending")
  draw_cup(seat)
  if each(true, false) { seat.tab.click("Keep bending") }
  seat.tab.click(on_shelf("Hook"))
  wait(100ms)
  expect seat.message() == "The flame is at row 4, column 3. That's 3 runs so far."
  expect seat.tab.is_disabled("Undo") and seat.tab.is_disabled("Redo")
  expect seat.shelved() == ["Cup 3 runs"] and hue(seat) == "blue"
  seat.tab.click("Switch it on")
  expect link(seat) == hook_link
}

test "choosing the sign that's already on the board keeps its copy, and still ends Undo" {
  seat = draw_hook()
  for button in ["Start over", "Undo"] { seat.tab.click(button) }
  expect seat.tab.is_enabled("Undo")
  seat.tab.click(on_shelf("Hook"))
  expect seat.shelved() == ["Hook 3 runs"]
  expect seat.tab.is_disabled("Undo") and seat.tab.is_disabled("Redo")
}

test "a sign can be chosen by keyboard and bent at once, and another tab follows" {
  (other, seat) = (open_studio(), draw_hook())
  seat.tab.click("Start over")
  seat.tab.press_in(on_shelf("Hook"), each("enter", "space"))
  expect seat.tab.is_focused(board())
  seat.bend("D")
  for it in [seat, other] {
    expect it.message() == "The flame is at row 5, column 3. That's 4 runs so far."
    expect it.shelved().is_empty()
  }
}

test "Undo doesn't cut back a sign that another tab chose, though only its color or title differs" {
  seat = open_studio()
  seat.tab.press("enter")
  seat.bend("DDDRR")
  for button in ["Mirror", "Start over", "Undo"] { seat.tab.click(button) }
  pink = Design { tube: tube_of("10x10 1,1 D3 R4 U3") }
  changed = each(Design { ..pink, glow: :green }, Design { ..pink, title: "Cup" })
  name(seat, changed.title, changed.glow.label)
  seat.tab.click("Keep bending")

  other = open_studio()
  other.tab.click(on_shelf("Untitled"))
  expect seat.tab.is_disabled("Undo")
  seat.tab.press_in(board(), "ctrl+z")
  expect saved_signs(seat.tab).board == pink.code()
    and saved_signs(seat.tab).shelf == [changed.code()]
  for it in [seat, other] {
    expect it.message() == "The flame is at row 2, column 6. That's 3 runs so far."
    expect it.shelved() == ["{changed.shown_title()} 3 runs"]
    it.tab.click("Switch it on")
    expect link(it).ends_with("={pink.code()}")
  }
}

test "whichever sign is chosen, in whichever tab, no tab can undo or redo past it" {
  set_time_limit(2m)
  drawn = Design { tube: tube_of("10x10 1,1 D2 R1") }
  chosen = each(
    drawn,
    Design { ..drawn, glow: :blue },
    Design { ..drawn, title: "Cup" },
    Design { tube: tube_of("10x10 2,1 D2 R1") },
    Design { tube: tube_of("10x10 1,1 D2 R2") },
  )

  // The first tab has something to undo and something to redo, and the sign is on its shelf.
  (seat, other) = (open_studio(), open_studio())
  for key in ["enter", "down", "down", "right", "right", "ctrl+z"] { seat.tab.press(key) }
  var signs = Signs(chosen)
  signs.put_up(drawn)
  store_signs(seat.tab, signs)
  expect seat.tab.is_enabled("Undo") and seat.tab.is_enabled("Redo")

  each(seat, other).tab.click(on_shelf(chosen.shown_title()))
  saved = saved_signs(seat.tab)
  expect saved.board == chosen.code()
  for it in [seat, other] {
    expect it.tab.is_disabled("Undo") and it.tab.is_disabled("Redo")
    for key in ["ctrl+z", "ctrl+shift+z"] {
      it.tab.press_in(board(), key)
      expect saved_signs(it.tab) == saved
    }
  }
}

// Leaves Hook and then Cup on the shelf.
fn shelve_both() -> Seat {
  seat = draw_hook()
  draw_cup(seat)
  seat.tab.click("Keep bending")
  seat.tab.click(on_shelf("Hook"))
  for button in ["Start over", "Undo", "Start over"] { seat.tab.click(button) }
  seat
}

test "a sign is shelved only once, and is removed only if that's confirmed" {
  seat = shelve_both()
  expect seat.shelved() == ["Hook 3 runs", "Cup 3 runs"]
  seat.tab.click("Remove Cup")
  expect seat.tab.is_visible("Remove “Cup” from the shelf?")
  seat.tab.click("Keep it")
  expect seat.shelved() == ["Hook 3 runs", "Cup 3 runs"]
  seat.tab.click("Remove Cup")
  seat.tab.click("Remove")
  expect seat.shelved() == ["Hook 3 runs"]
  seat.tab.reload()
  expect seat.shelved() == ["Hook 3 runs"]
}

test "a sign can be removed by keyboard, and the question's keys don't reach the board" {
  seat = shelve_both()
  seat.tab.press_in(on_shelf("Hook"), "tab")
  for key in ["enter", "right", "ctrl+z", "escape"] { seat.tab.press(key) }
  expect seat.message() == empty_board and seat.tab.is_focused("Remove Hook")

  // An Enter too many only keeps it.
  for key in ["enter", "enter"] { seat.tab.press(key) }
  expect seat.shelved() == ["Hook 3 runs", "Cup 3 runs"]
  for key in ["enter", "tab", "enter"] { seat.tab.press(key) }
  expect seat.shelved() == ["Cup 3 runs"] and seat.tab.is_focused(css(".shelf"))
}

test "the sign that was asked about is the one removed, though another tab has changed the shelf" {
  (seat, other) = (shelve_both(), open_studio())
  seat.tab.click("Remove Cup")
  other.drag([(1, 1), (1, 2)])
  other.tab.click("Start over")
  seat.tab.click("Remove")
  for it in [seat, other] { expect it.shelved() == ["Hook 1 run", "Hook 3 runs"] }
}

test "a long shelf leaves the board as it was, and its last sign can be reached" {
  set_time_limit(2m)
  (width, height) = each((1280, 800), (390, 760))
  seat = open_studio()
  seat.tab.resize(width, height)
  board_box = seat.tab.bounding_box(board())
  shape = tube_of("10x10 1,1 R3")
  var signs = Signs(Design { tube: shape, title: "First" })
  for number in 1..=60 {
    signs.put_up(Design { tube: shape, title: "{number}".pad_end(40, 'W') })
  }

  store_signs(seat.tab, signs)
  expect seat.tab.bounding_box(board()) == board_box
  expect not seat.tab.overflows_horizontally(css("html, .desk"))

  seat.tab.focus(on_shelf("59W"))
  for _ in 0..59 * 2 {
    seat.tab.press("tab")
    wait(20ms)
  }

  expect seat.tab.is_focused(on_shelf("First"))
  seat.tab.tap(on_shelf("First"))
  wait(1s)
  expect seat.tab.bounding_box(board()).y >= 0.0
  seat.tab.click("Start over")
  wait(1s)
  expect saved_signs(seat.tab).shelf.size == 61
}
