import test_tabs { BoundingBox, css }
import ../rules/helpers { shortest_sign }
import ./phone { Phone, any_size, link_to, open_phone }
import ./seat { captions, open_order }

with test_tabs

const lit_cat = "17 runs of one glass tube, bent with 1 hint."

// Lays the last run by two taps on Nudge, and returns where that was.
fn light_the_cat(phone: Phone) -> ignorable BoundingBox {
  phone.seat("books").bend("RDLULURDRURDRDRD")
  place = phone.press("Nudge")
  phone.tap(place)
  expect phone.tab.is_visible(lit_cat)
  place
}

test "taps too many on Nudge leave the sign lit" {
  phone = open_phone((360, 640), "/?order=books")
  place = light_the_cat(phone)
  for _ in 0..3 { phone.tap(place) }
  phone.visit("/?order=books")
  expect phone.tab.is_visible(lit_cat)
}

test "a lit sign is cleared only if that's confirmed, and the street keeps its score" {
  set_time_limit(2m)
  phone = open_phone((360, 640), "/?order=books")
  (tab, seat) = (phone.tab, phone.seat("books"))
  light_the_cat(phone)
  for button in ["Bend it again", "Start over"] {
    phone.press(button)
    expect tab.is_visible("Clear this sign?")
    tab.tap("Keep it")
    expect tab.is_visible(lit_cat)
  }

  phone.press("Bend it again")
  phone.visit("/?order=books")
  expect tab.is_visible(lit_cat)

  phone.press(each("Bend it again", "Start over"))
  tab.tap("Clear it")
  expect tab.is_visible("Run 1, length 1") and seat.laid() == "" and tab.is_disabled("Undo")
  phone.press("All orders")
  expect captions(tab)[1] == "The Cat, with 1 hint"
  phone.visit("/?order=books")
  seat.bend("RDLULURDRURDRDRDL")
  expect tab.is_visible("17 runs of one glass tube, bent with no hints.")
}

test "an Enter too many keeps a lit sign" {
  seat = open_order("bistro")
  seat.bend("DRULDRUL")
  seat.tab.press_in("Bend it again", "enter")
  expect seat.tab.is_visible("Clear this sign?")
  seat.tab.press(each("enter", "escape"))
  expect seat.tab.is_visible("The Snail") and not seat.tab.is_visible("Clear this sign?")
}

test "the question goes if another tab bends the sign again, so that a yes can't clear newer work" {
  (asked, other) = (open_order("bistro"), open_order("bistro"))
  asked.bend("DRULDRUL")
  asked.tab.click("Bend it again")
  expect asked.tab.is_visible("Clear this sign?")
  other.bend_again()
  other.bend("DR")
  expect not asked.tab.is_visible("Clear this sign?") and asked.laid() == "↓ →"
}

// The button that confirms is clear of everywhere that a button can be tapped or swiped to.
fn expect_to_be_asked(phone: Phone, button: Str) {
  saved = ["progress", "studio"].map(slot => phone.tab.stored(:unsent, slot))
  place = phone.press(button)
  for _ in 0..2 { phone.tap(place) }
  expect ["progress", "studio"].map(slot => phone.tab.stored(:unsent, slot)) == saved
  expect phone.sees("dialog button")
  accept = phone.tab.bounding_box(css("dialog .danger"))
  expect not phone.tab.bounding_boxes(css(".desk, header button")).any(it => it.overlaps(accept))
  phone.tab.tap("Keep it")
}

test "on any screen, whatever can't be undone asks first, and more taps on the same place don't confirm it" {
  set_time_limit(5m)
  phone = open_phone(any_size(), link_to(shortest_sign))
  phone.seat().bend("RDL")
  for button in ["Bend it again", "Start over"] { expect_to_be_asked(phone, button) }

  phone.visit("/?room=studio")
  phone.drag(phone.seat(), [(1, 1), (1, 4)])
  phone.press("Start over")
  expect_to_be_asked(phone, "Remove Untitled")
}

test "on a phone, more taps on the tool that lit a sign press nothing" {
  set_time_limit(5m)
  phone = open_phone(each((360, 560), (360, 640), (390, 844), (568, 260), (844, 390)), "/")
  for (address, bends, tool) in [
    ("/?order=bistro", "DRULDRU", "Nudge"),
    (link_to(shortest_sign), "RD", "Hint"),
  ] {
    phone.visit(address)
    phone.seat().bend(bends)
    place = phone.press(tool)
    for _ in 0..3 { phone.tap(place) }
    expect phone.tab.is_visible("It's lit!") and phone.tab.count(css("dialog")) == 0
    expect phone.tab.address() == address
  }
}
