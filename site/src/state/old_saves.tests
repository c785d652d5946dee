// What the page saved in :local, before it kept its saves where they outlast a crash.
import codec
import test_tabs { BrowserTab, open_blank_tab, wait }
import ../rules/design { Design }
import ../rules/helpers { tube_of }
import ../views/seat { captions, open_studio, saved_signs, visit_order, visit_studio }

with test_tabs

// The Snail lit with 2 hints, and 5 runs of Nine Lives Books, just as that page wrote them.
const old_progress = `{"orders":{"bistro":{"runs":[`
  + `{"from":{"x":0,"y":1,"layer":0},"to":{"x":0,"y":4,"layer":0}},`
  + `{"from":{"x":0,"y":4,"layer":0},"to":{"x":6,"y":4,"layer":0}},`
  + `{"from":{"x":6,"y":4,"layer":0},"to":{"x":6,"y":0,"layer":0}},`
  + `{"from":{"x":6,"y":0,"layer":0},"to":{"x":2,"y":0,"layer":0}},`
  + `{"from":{"x":2,"y":0,"layer":0},"to":{"x":2,"y":3,"layer":0}},`
  + `{"from":{"x":2,"y":3,"layer":0},"to":{"x":5,"y":3,"layer":0}},`
  + `{"from":{"x":5,"y":3,"layer":0},"to":{"x":5,"y":1,"layer":0}},`
  + `{"from":{"x":5,"y":1,"layer":0},"to":{"x":3,"y":1,"layer":0}}`
  + `],"hints":2,"fewest_hints":2},"books":{"runs":[`
  + `{"from":{"x":7,"y":3,"layer":0},"to":{"x":8,"y":3,"layer":0}},`
  + `{"from":{"x":8,"y":3,"layer":0},"to":{"x":8,"y":8,"layer":0}},`
  + `{"from":{"x":8,"y":8,"layer":0},"to":{"x":1,"y":8,"layer":0}},`
  + `{"from":{"x":1,"y":8,"layer":0},"to":{"x":1,"y":4,"layer":0}},`
  + `{"from":{"x":1,"y":4,"layer":0},"to":{"x":0,"y":4,"layer":0}},`
  + `null,null,null,null,null,null,null,null,null,null,null,null],"hints":0}}}`

// This is the code of "10x10 1,1 R3 D2 L2|pink|".
const old_draft = `"MTB4MTAgMSwxIFIzIEQyIEwyfHBpbmt8"`

fn come_back() -> BrowserTab {
  tab = open_blank_tab()
  tab.store(:local, "progress", old_progress)
  tab.store(:local, "draft", old_draft)
  tab.store(:local, "is_muted", "true")
  tab.visit("/")
  tab
}

fn street(tab: BrowserTab) -> BrowserTab {
  tab.visit("/")
  wait(1s)
  tab
}

test "old saves carry over, and don't come back over newer work" {
  tab = come_back()
  expect captions(street(tab)) == ["The Snail, with 2 hints", "5 of 17 runs laid", "11 runs"]
  expect visit_studio(tab).message() == "The flame is at row 4, column 3. That's 3 runs so far."
  tab.press("down")
  tab.click("Turn sound on")
  tab.visit("/?order=books")
  tab.click("Take back")
  expect captions(street(tab)) == ["The Snail, with 2 hints", "4 of 17 runs laid", "11 runs"]
  expect visit_studio(tab).message() == "The flame is at row 5, column 3. That's 4 runs so far."
  expect tab.is_visible("Turn sound off")
}

test "an old save doesn't come back on a board that has been cleared" {
  tab = come_back()
  for address in ["/?order=books", "/?room=studio"] {
    tab.visit(address)
    tab.click("Start over")
  }

  expect captions(street(tab))[1] == "17 runs"
  expect visit_studio(tab).message()
    == "Pick a cell to start from, or press Enter for row 2, column 2."
}

test "an old save's hints still count, and its score stands until it's beaten" {
  seat = visit_order(come_back(), "bistro")
  expect seat.tab.is_visible("8 runs of one glass tube, bent with 2 hints.")
  for (hints, best) in [(3, "2 hints"), (1, "1 hint")] {
    seat.tab.visit("/?order=bistro")
    seat.bend_again()
    for _ in 0..hints { seat.tab.press("h") }
    seat.bend("DRULDRUL"[hints..])
    expect captions(street(seat.tab))[0] == "The Snail, with {best}"
  }
}

test "a tab that still runs the old page can add a lit sign, but can't change newer work" {
  tab = open_blank_tab()
  tab.visit("/?order=bistro")
  tab.press("down")
  visit_studio(tab).tab.press("right")
  tab.store(:local, "progress", old_progress)
  tab.store(:local, "draft", old_draft)
  expect captions(street(tab)) == ["The Snail, with 2 hints", "5 of 17 runs laid", "11 runs"]
  expect visit_studio(tab).message()
    == "Pick a cell to start from, or press Enter for row 2, column 3."
  expect visit_order(tab, "bistro").laid() == "↓"
}

test "an old draft carries over with its color and title, and two tabs then share it" {
  sign = Design { tube: tube_of("10x10 2,3 R1 B R2 D2 F D1"), glow: :green, title: "Two sparks" }
  tab = open_blank_tab()
  tab.store(:local, "draft", "\"{sign.code()}\"")
  (first, second) = (visit_studio(tab), open_studio())
  expect saved_signs(tab).board == sign.code()
  second.bend("D")
  expect first.message() == "The flame is at row 8, column 6. That's 6 runs so far."
}

test "an old draft that can't be read is left where it is" {
  saved = "\"{codec.base64_url("10x10 2,3 R3 D2 L1|teal|".bytes)}\""
  tab = open_blank_tab()
  tab.store(:local, "draft", saved)
  tab.visit("/?room=studio")
  tab.press("right")
  expect tab.stored(:local, "draft") == saved
}
