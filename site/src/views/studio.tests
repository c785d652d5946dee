import codec
import random
import test_tabs { becomes_true, css, open_tab, wait }
import ../rules/helpers { tube_of }
import ../rules/signs { Signs }
import ./seat { Seat, board, open_studio, saved_signs, store_signs }

with test_tabs

test "a sign can be drawn, switched on and colored, and it outlasts a reload" {
  seat = open_studio()
  seat.drag([(2, 2), (6, 2), (6, 5)])
  expect seat.tab.is_disabled("Switch it on")
  expect seat.message() == "The flame is at row 6, column 7. A sign needs 3 runs or more."
  seat.bend("LL")
  seat.tab.click("Switch it on")
  seat.tab.type("Title, which is shown once it's solved", "Odd hook")
  seat.tab.click("Green")
  wait(3s)
  expect seat.color(4.0, 2.2).g > seat.color(4.0, 2.2).r + 50

  seat.tab.reload()
  expect seat.message() == "The flame is at row 6, column 5. That's 3 runs so far."
  seat.tab.click("Switch it on")
  expect seat.tab.value(css("input[maxlength]")) == "Odd hook"
  expect seat.tab.attribute("Green", "aria-pressed") == "true"
}

test "Enter sets the start down, both on arriving and after starting over" {
  // This comes in by the street's card, which has the focus until then.
  seat = Seat { tab: open_tab("/"), grid: design.grid }
  seat.tab.click(css("a.own"))
  wait(100ms)
  seat.tab.press("enter")
  seat.bend("RRD")
  expect seat.message() == "The flame is at row 3, column 4. A sign needs 3 runs or more."
  seat.tab.click("Start over")
  seat.bend("D")
  seat.tab.press("enter")
  seat.bend("B")
  expect seat.tab.is_visible("Rise")
}

test "Take back on a bare start picks it up again, and an order's keys do nothing here" {
  seat = open_studio()
  seat.tab.press("enter")
  seat.bend("R")
  for _ in 0..2 { seat.tab.click("Take back") }
  expect seat.message() == "Pick a cell to start from, or press Enter for row 2, column 2."
  expect seat.tab.is_disabled("Take back")
  for key in ["down", "enter"] { seat.tab.press(key) }
  seat.bend("RRDDL")
  expect seat.message() == "The flame is at row 5, column 3. That's 3 runs so far."
  before = (seat.tab.screen(), seat.tab.stored(:unsent, "studio"))
  for key in ["h", "g", "p", "n"] {
    seat.tab.press(key)
    expect (seat.tab.screen(), seat.tab.stored(:unsent, "studio")) == before
  }
}

test "a sign that needs no pin says so, and one whose title is only spaces is Untitled" {
  seat = open_studio()
  for key in ["down", "enter"] { seat.tab.press(key) }
  seat.bend("RRDDL")
  seat.tab.click("Switch it on")
  expect becomes_true(5s, () => seat.message() == "It has just one answer, with no bends pinned.")
  seat.tab.type(css("input[maxlength]"), "   ")
  for button in ["Keep bending", "Start over"] { seat.tab.click(button) }
  expect seat.shelved() == ["Untitled 3 runs"]
}

test "a sign that's started over is still on the shelf after a reload" {
  seat = open_studio()
  seat.drag([(1, 1), (4, 1), (4, 3), (2, 3)])
  seat.tab.click("Start over")
  seat.tab.reload()
  expect seat.shelved() == ["Untitled 3 runs"]
}

// Each sign gets a title of its own, and stairs of 3 runs or more.
test "no sign that's cleared from the board is lost, whatever is done afterward" {
  set_time_limit(2m)
  var rng = random.new(each(1, 2, 3))
  var seat = open_studio(), cleared = List<Text>()
  for number in 0..4 {
    runs = rng.between(3, 6)
    seat.tab.press_in(board(), "enter")
    seat.bend("RDRDRD"[..runs])

    // Redo is another way to start over.
    is_redone = number % 2 == 1
    if is_redone {
      seat.tab.click("Start over")
      seat.tab.click("Undo")
      cleared.insert(0, "Sign {number - 1} {runs} runs")
    }

    seat.tab.click("Switch it on")
    seat.tab.type(css("input[maxlength]"), "Sign {number}")
    seat.tab.click("Keep bending")
    seat.tab.click(if is_redone { "Redo" } else { "Start over" })
    cleared.insert(0, "Sign {number} {runs} runs")
    if rng.below(2) == 0 { seat.tab.reload() } else { seat = open_studio() }
    expect cleared.all(sign => seat.shelved().has(sign))
  }
}

test "a draft that can't be read is set aside, and not erased" {
  text = each("10x10 2,3 R3 D2 L1|teal|", "10x10 2,3 R3 D2 L1|pink|{"x".repeat(41)}")
  (code, hook) = (codec.base64_url(text.bytes), Design { tube: tube_of("10x10 1,1 R3") }.code())
  tab = open_tab("/")
  tab.store(:unsent, "studio", "\{\"board\":\"{code}\",\"shelf\":[\"{hook}\"]}")
  tab.visit("/?room=studio")
  tab.press("right")
  expect saved_signs(tab).shelf == [code, hook]
  expect tab.texts(css(".shelf li")) == ["Untitled 1 run"]
}

test "a key in a studio that was left open doesn't erase what another tab has drawn" {
  (forgotten, busy) = (open_studio(), open_studio())
  busy.drag([(2, 2), (6, 2), (6, 5), (4, 5)])
  forgotten.bend("D")
  busy.tab.reload()
  expect busy.message() == "The flame is at row 7, column 5. That's 4 runs so far."
}

test "a sign can be drawn, named and sent while the browser's storage is full" {
  seat = open_studio()
  seat.tab.set_storage_full(true)
  seat.drag([(2, 2), (6, 2), (6, 5), (4, 5)])
  seat.tab.click("Switch it on")
  seat.tab.type(css("input[maxlength]"), "Hook")
  seat.tab.click("Green")
  sign = Design { tube: tube_of("10x10 2,2 R4 D3 L2"), glow: :green, title: "Hook" }
  expect becomes_true(5s, () => seat.tab.value("Link to the puzzle").ends_with("={sign.code()}"))
}

test "a sign goes dark if another tab bends it, and neither tab loses its part" {
  (naming, bending) = (open_studio(), open_studio())
  bending.drag([(2, 2), (6, 2), (6, 5), (4, 5)])
  naming.tab.click("Switch it on")
  naming.tab.type(css("input[maxlength]"), "Hook")
  naming.tab.click("Green")
  expect bending.tab.is_enabled("Undo")
  bending.bend("D")
  naming.tab.click("Switch it on")
  sign = Design { tube: tube_of("10x10 2,2 R4 D3 L2 D1"), glow: :green, title: "Hook" }
  expect becomes_true(5s, () => naming.tab.value("Link to the puzzle").ends_with("={sign.code()}"))
}

test "a studio that was frozen catches up when it's shown again" {
  seat = open_studio()
  seat.tab.hide()
  sign = Design { tube: tube_of("10x10 2,2 R4 D3 L2") }
  store_signs(seat.tab, Signs(sign), is_heard: false)
  seat.tab.show()
  seat.bend("D")
  expect seat.message() == "The flame is at row 7, column 5. That's 4 runs so far."
}
