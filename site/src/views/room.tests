import test_tabs { becomes_true, css }
import ./phone { Phone, open_phone }

with test_tabs

const first_run = ".note li:nth-child(-n + 2)"

test "held sideways, a small phone can light the first sign by touch, and go back to the street" {
  phone = open_phone((640, 280), "/")
  phone.press("Light your first sign")
  expect phone.sees_the_board() and phone.sees(first_run)
  phone.drag(phone.seat("bistro"), [
    (0, 1), (0, 4), (6, 4), (6, 0), (2, 0), (2, 3), (5, 3), (5, 1), (3, 1),
  ])
  expect phone.tab.is_visible("The Snail")
  phone.press("All orders")
  expect phone.tab.texts(css(".tally")) == ["1 of 15 lit"]
}

test "on the smallest sideways screen, the tallest board fits, and swipes reach the rest and change nothing" {
  phone = open_phone((568, 260), "/?order=motel")
  expect phone.sees_the_board()
  expect phone.can_reach(".note .pin", showing: "Z")
  expect phone.can_reach("button", showing: "Hint")
  expect phone.can_reach("[aria-label='All orders']")
  expect phone.tab.stored(:unsent, "progress") is none
}

test "on the smallest sideways screen, a sign can be drawn, mirrored and sent by touch" {
  phone = open_phone((568, 260), "/?room=studio")
  expect phone.sees_the_board()
  phone.drag(phone.seat(), [(1, 1), (1, 4), (3, 4)])
  phone.press("Mirror")
  expect phone.seat().message() == "The flame is at row 2, column 6. That's 3 runs so far."
  phone.press("Switch it on")
  expect becomes_true(5s, () => phone.tab.is_visible("Copy the link"))
  phone.press("Copy the link")
  expect phone.tab.is_visible("Copied") and phone.can_reach(".shelf")
}
