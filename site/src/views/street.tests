import test_tabs { BrowserTab, css, open_blank_tab, wait }
import ../rules/catalog
import ./seat { captions, open_order }

with test_tabs

fn middle_red(tab: BrowserTab, id: Str) -> Int {
  thumbnail = css("a[href$={id}] canvas")
  box = tab.bounding_box(thumbnail)
  tab.color_at(thumbnail, box.width / 2.0, box.height / 2.0).r
}

test "work outlasts a reload, and the street shows how far each order has got" {
  seat = open_order("bistro")
  seat.tab.click("Hint")
  seat.bend("RU")
  seat.tab.reload()
  expect seat.laid() == "↓ → ↑"
  seat.bend("LDRUL")
  seat.tab.click("Next order")
  seat.bend("RD")
  seat.tab.click("All orders")
  expect captions(seat.tab) == ["The Snail, with 1 hint", "2 of 17 runs laid", "11 runs"]
  expect seat.tab.texts(css(".tally")) == ["1 of 15 lit"]
  expect middle_red(seat.tab, "bistro") > 90 and middle_red(seat.tab, "locksmith") < 60
  seat.tab.click("Take the next order")
  expect seat.laid() == "→ ↓"
}

test "a sign stays lit on the street while it's bent again, and keeps its best score" {
  seat = open_order("bistro")
  seat.bend("DRULDRUL")
  seat.bend_again()
  for _ in 0..8 { seat.tab.press("h") }
  expect seat.tab.is_visible("8 runs of one glass tube, bent with 8 hints.")
  seat.bend_again()
  seat.tab.click("All orders")
  expect captions(seat.tab)[0] == "The Snail, with no hints"
}

test "a better score replaces the one on the street" {
  seat = open_order("bistro")
  for _ in 0..8 { seat.tab.press("h") }
  seat.bend_again()
  seat.tab.click("Hint")
  seat.bend("RULDRUL")
  seat.tab.click("All orders")
  expect captions(seat.tab)[0] == "The Snail, with 1 hint"
}

test "two tabs on different orders don't lose each other's work" {
  (first, second) = (open_order("bistro"), open_order("books"))
  first.bend("D")
  second.bend("RD")
  first.bend("RU")
  second.tab.click("All orders")
  wait(100ms)
  expect captions(second.tab) == ["3 of 8 runs laid", "2 of 17 runs laid", "11 runs"]
}

test "a save that can't be read, or an order that doesn't exist, leaves a fresh street" {
  tab = open_blank_tab()
  tab.visit("/")
  tab.store(each(:local, :unsent), "progress", "not json")
  tab.visit("/?order=nowhere")
  expect captions(tab) == ["8 runs", "17 runs", "11 runs"]
  expect tab.is_visible("Light your first sign")
}

test "the last order leads back to the street, which has no more to take once all are lit" {
  set_time_limit(5m)
  seat = open_order("bistro")
  tab = seat.tab
  tab.set_reduced_motion(true)
  for number, order in catalog.orders {
    if number > 0 { tab.click("Next order") }
    seat.bend(order.answer.runs.map(run => run.heading()?.letter else "").join(""))
    expect tab.is_visible(order.title)
  }

  expect tab.texts(css("h1")) == ["The Paradise Motel"] and not tab.is_visible("Next order")
  tab.click("Back to the street")
  expect tab.is_visible("The whole street is lit.") and tab.texts(css(".tally")) == ["15 of 15 lit"]
  expect not tab.is_visible("Take the next order")
}
