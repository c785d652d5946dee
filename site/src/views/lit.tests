import test_tabs { BoundingBox, css }
import ./phone { Phone, open_phone }

with test_tabs

const lit_cat = "17 runs of one glass tube, bent with 1 hint."

// Lays the last run by two taps on Nudge, and returns where that was.
fn light_the_cat(phone: Phone) -> ignorable BoundingBox {
  phone.seat("books").bend("RDLULURDRURDRDRD")
  place = phone.press("Nudge")
  phone.tap(place)
  expect phone.tab.is_visible(lit_cat)
  place
}

test "taps too many on Nudge leave the sign lit" {
  phone = open_phone((360, 640), "/?order=books")
  place = light_the_cat(phone)
  for _ in 0..3 { phone.tap(place) }
  phone.visit("/?order=books")
  expect phone.tab.is_visible(lit_cat)
}

test "a lit sign is cleared only if that's confirmed, and the street keeps its score" {
  set_time_limit(2m)
  phone = open_phone((360, 640), "/?order=books")
  (tab, seat) = (phone.tab, phone.seat("books"))
  light_the_cat(phone)
  for button in ["Bend it again", "Start over"] {
    phone.press(button)
    expect tab.is_visible("Clear this sign?")
    tab.tap("Keep it")
    expect tab.is_visible(lit_cat)
  }

  phone.press("Bend it again")
  phone.visit("/?order=books")
  expect tab.is_visible(lit_cat)

  phone.press(each("Bend it again", "Start over"))
  tab.tap("Clear it")
  expect tab.is_visible("Run 1, length 1") and seat.laid() == "" and tab.is_disabled("Undo")
  phone.press("All orders")
  expect tab.texts(css(".order small"))[1] == "The Cat, with 1 hint"
  phone.visit("/?order=books")
  seat.bend("RDLULURDRURDRDRDL")
  expect tab.is_visible("17 runs of one glass tube, bent with no hints.")
}
