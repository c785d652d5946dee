// What the page saved in :local, before it kept its saves where they outlast a crash.
import test_tabs { BrowserTab, css, open_blank_tab, wait }
import ../rules/design
import ../views/seat { Seat }

with test_tabs

// The Snail lit with 2 hints, and 5 runs of Nine Lives Books, just as that page wrote them.
const old_progress = `{"orders":{"bistro":{"runs":[`
  + `{"from":{"x":0,"y":1,"layer":0},"to":{"x":0,"y":4,"layer":0}},`
  + `{"from":{"x":0,"y":4,"layer":0},"to":{"x":6,"y":4,"layer":0}},`
  + `{"from":{"x":6,"y":4,"layer":0},"to":{"x":6,"y":0,"layer":0}},`
  + `{"from":{"x":6,"y":0,"layer":0},"to":{"x":2,"y":0,"layer":0}},`
  + `{"from":{"x":2,"y":0,"layer":0},"to":{"x":2,"y":3,"layer":0}},`
  + `{"from":{"x":2,"y":3,"layer":0},"to":{"x":5,"y":3,"layer":0}},`
  + `{"from":{"x":5,"y":3,"layer":0},"to":{"x":5,"y":1,"layer":0}},`
  + `{"from":{"x":5,"y":1,"layer":0},"to":{"x":3,"y":1,"layer":0}}`
  + `],"hints":2,"fewest_hints":2},"books":{"runs":[`
  + `{"from":{"x":7,"y":3,"layer":0},"to":{"x":8,"y":3,"layer":0}},`
  + `{"from":{"x":8,"y":3,"layer":0},"to":{"x":8,"y":8,"layer":0}},`
  + `{"from":{"x":8,"y":8,"layer":0},"to":{"x":1,"y":8,"layer":0}},`
  + `{"from":{"x":1,"y":8,"layer":0},"to":{"x":1,"y":4,"layer":0}},`
  + `{"from":{"x":1,"y":4,"layer":0},"to":{"x":0,"y":4,"layer":0}},`
  + `null,null,null,null,null,null,null,null,null,null,null,null],"hints":0}}}`

// This is the code of "10x10 1,1 R3 D2 L2|pink|".
const old_draft = `"MTB4MTAgMSwxIFIzIEQyIEwyfHBpbmt8"`

fn come_back() -> BrowserTab {
  tab = open_blank_tab()
  tab.store(:local, "progress", old_progress)
  tab.store(:local, "draft", old_draft)
  tab.store(:local, "is_muted", "true")
  tab.visit("/")
  tab
}

fn captions(tab: BrowserTab) -> List<Text> {
  tab.visit("/")
  wait(1s)
  tab.texts(css(".order small"))[..3]
}

fn studio(tab: BrowserTab) -> Seat {
  tab.visit("/?room=studio")
  wait(1s)
  Seat { tab, grid: design.grid }
}

test "old saves carry over, and don't come back over newer work" {
  tab = come_back()
  expect captions(tab) == ["The Snail, with 2 hints", "5 of 17 runs laid", "11 runs"]
  expect studio(tab).message() == "The flame is at row 4, column 3. That's 3 runs so far."
  tab.press("down")
  tab.click("Turn sound on")
  tab.visit("/?order=books")
  tab.click("Take back")
  expect captions(tab) == ["The Snail, with 2 hints", "4 of 17 runs laid", "11 runs"]
  expect studio(tab).message() == "The flame is at row 5, column 3. That's 4 runs so far."
  expect tab.is_visible("Turn sound off")
}

test "an old save doesn't come back on a board that has been cleared" {
  tab = come_back()
  for address in ["/?order=books", "/?room=studio"] {
    tab.visit(address)
    tab.click("Start over")
  }

  expect captions(tab)[1] == "17 runs"
  expect studio(tab).message() == "Pick a cell to start from, or press Enter for row 2, column 2."
}

test "an old save's hints still count, and its score stands until it's beaten" {
  seat = Seat { tab: come_back(), grid: design.grid }
  seat.tab.visit("/?order=bistro")
  expect seat.tab.is_visible("8 runs of one glass tube, bent with 2 hints.")
  for (hints, best) in [(3, "2 hints"), (1, "1 hint")] {
    seat.tab.visit("/?order=bistro")
    seat.bend_again()
    for _ in 0..hints { seat.tab.press("h") }
    seat.bend("DRULDRUL"[hints..])
    expect captions(seat.tab)[0] == "The Snail, with {best}"
  }
}

test "a tab that still runs the old page can add a lit sign, but can't change newer work" {
  tab = open_blank_tab()
  tab.visit("/?order=bistro")
  tab.press("down")
  studio(tab).tab.press("right")
  tab.store(:local, "progress", old_progress)
  tab.store(:local, "draft", old_draft)
  expect captions(tab) == ["The Snail, with 2 hints", "5 of 17 runs laid", "11 runs"]
  expect studio(tab).message() == "Pick a cell to start from, or press Enter for row 2, column 3."
  tab.visit("/?order=bistro")
  expect Seat { tab, grid: design.grid }.laid() == "↓"
}
