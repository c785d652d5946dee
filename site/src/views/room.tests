import test_tabs { becomes_true, css }
import ../rules/helpers { longest_sign, shortest_sign }
import ./phone { Phone, any_size, link_to, open_phone }

with test_tabs

const first_run = ".note li:nth-child(-n + 2)"

test "held sideways, a small phone can light the first sign by touch, and go back to the street" {
  phone = open_phone((640, 280), "/")
  phone.press("Light your first sign")
  expect phone.sees_the_board() and phone.sees(first_run)
  phone.drag(phone.seat("bistro"), [
    (0, 1), (0, 4), (6, 4), (6, 0), (2, 0), (2, 3), (5, 3), (5, 1), (3, 1),
  ])
  expect phone.tab.is_visible("The Snail")
  phone.press("All orders")
  expect phone.tab.texts(css(".tally")) == ["1 of 15 lit"]
}

test "on the smallest sideways screen, the tallest board fits, and swipes reach the rest and change nothing" {
  phone = open_phone((568, 260), "/?order=motel")
  expect phone.sees_the_board()
  expect phone.can_reach(".note .pin", showing: "Z")
  expect phone.can_reach("button", showing: "Hint")
  expect phone.can_reach("[aria-label='All orders']")
  expect phone.tab.stored(:unsent, "progress") is none
}

test "on the smallest sideways screen, a sign can be drawn, mirrored and sent by touch" {
  phone = open_phone((568, 260), "/?room=studio")
  expect phone.sees_the_board()
  phone.drag(phone.seat(), [(1, 1), (1, 4), (3, 4)])
  phone.press("Mirror")
  expect phone.seat().message() == "The flame is at row 2, column 6. That's 3 runs so far."
  phone.press("Switch it on")
  expect becomes_true(5s, () => phone.tab.is_visible("Copy the link"))
  phone.press("Copy the link")
  expect phone.tab.is_visible("Copied") and phone.can_reach(".shelf")
}

// The board stays whole while everything else is swiped to, and the bar can be reached afterward.
fn expect_to_reach(phone: Phone, selectors: [Str]) {
  for selector in selectors {
    expect phone.sees_the_board()
    expect phone.can_reach(selector)
  }

  expect phone.can_reach("header :is(a, button)")
  expect not phone.tab.overflows_horizontally(css("html, .desk"))
}

test "on any screen, a sign's board stays in view, and its note, words and buttons can be reached" {
  set_time_limit(5m)
  phone = open_phone(any_size(), link_to(longest_sign))
  expect phone.sees(first_run)
  expect_to_reach(phone, [".note li", ".note p", ".tools button", ".message"])
  phone.visit(link_to(shortest_sign))
  phone.seat().bend("RDL")
  expect_to_reach(phone, [".finished p", ".finished :is(a, button)"])
}

test "on any screen, the studio's board stays in view, and its words, buttons and shelf can be reached" {
  set_time_limit(5m)
  phone = open_phone(any_size(), "/?room=studio")
  phone.drag(phone.seat(), [(1, 1), (1, 4), (3, 4), (3, 2)])
  for button in ["Start over", "Undo"] { phone.press(button) }
  expect_to_reach(phone, [".tools button", ".message", ".desk > button", ".shelf button"])
  phone.press("Switch it on")
  expect becomes_true(5s, () => phone.tab.is_visible("Copy the link"))
  expect_to_reach(phone, [
    "input", ".swatch", ".message", ".tools > *", ".desk > button", ".shelf button",
  ])
}
