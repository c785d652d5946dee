import test_tabs { BrowserTab, becomes_true, css, open_blank_tab, open_tab, wait }
import ../rules/helpers { tube_of }
import ../rules/signs { Signs }
import ../rules/space { Grid }
import ./seat { open_gift, open_studio, store_signs, try_it_yourself, visit_gift, wait_for_gift }

with test_tabs

fn switch_on(path: Str) -> BrowserTab {
  tab = open_studio().tab
  store_signs(tab, Signs(Design { tube: tube_of(path) }))
  tab.click("Switch it on")
  tab
}

test "a friend who opens the link gets the puzzle with its pin, and sees the title once it's lit" {
  tab = switch_on("10x10 2,3 R1 B R2 D2 F D1")
  expect becomes_true(
    5s,
    () => tab.is_visible("The setter pinned 1 bend, so that it has just one answer."),
  )
  tab.click("Copy the link")
  tab.type(css("input[maxlength]"), "Two sparks")
  tab.click("Copy the link")
  expect tab.is_visible("Copied") and tab.copied() == tab.value("Link to the puzzle")

  (_, query) = tab.value("Link to the puzzle").cut('?')
  friend =
    wait_for_gift(open_tab("/?{query else ""}", browser: "friend"), Grid { width: 4, height: 4 })
  expect friend.tab.texts(css(".note li")).join(" ") == "A 1 1 2 B 2 1 1 Z"
  friend.bend("RBRDF")
  expect not friend.tab.is_visible("Two sparks")
  friend.bend("D")
  expect friend.tab.is_visible("Two sparks")
}

test "a link keeps its color, and a sign with no title is called Untitled" {
  tab = switch_on("10x10 2,3 R3 D2 L1")
  expect becomes_true(5s, () => tab.is_visible("Try it yourself"))
  tab.click("Green")
  link = tab.value("Link to the puzzle")
  seat = try_it_yourself(tab, Grid { width: 4, height: 3 })
  expect tab.address().cut('?').1 == link.cut('?').1

  seat.bend("RDL")
  expect tab.is_visible("Untitled")
  wait(3s)
  expect seat.color(1.5, 0.2).g > seat.color(1.5, 0.2).r + 50
}

test "a title that's typed past the limit still makes a link that opens" {
  tab = switch_on("10x10 2,3 R3 D2 L1")
  expect becomes_true(5s, () => tab.is_visible("Try it yourself"))
  tab.type(css("input[maxlength]"), "é".repeat(45))
  try_it_yourself(tab, Grid { width: 4, height: 3 }).bend("RDL")
  expect tab.texts(css(".finished h2")) == ["é".repeat(40)]
}

test "two friends' signs each keep their own work" {
  // Both begin with the same run, so either would take the other's save.
  (hook, step) = ("10x10 0,0 R2 D2 L1", "10x10 0,0 R2 D1 R1")
  tab = open_blank_tab()
  visit_gift(tab, hook).bend("RD")
  second = visit_gift(tab, step)
  expect second.laid() == ""
  second.bend("R")
  expect visit_gift(tab, hook).laid() == "→ ↓"
  expect visit_gift(tab, step).laid() == "→"
}

test "a run that's bent backward and taken back leaves the hand where it was bent from" {
  seat = open_gift("10x10 0,0 R2 D2 B L2 U2")
  expect seat.tab.texts(css(".note li")).join(" ") == "A 2 2 1 2 B 2 Z"
  for _ in 0..2 { seat.tab.click("Run 5, length 2") }
  seat.bend("D")
  expect seat.laid() == "↑"
  seat.tab.click("Take back")
  expect seat.message()
    == "Run 5 is 2 long, and ends at row 1, column 1, on the back layer. Bend it from there."
}

test "a sign that's too tangled to check gets no link" {
  set_time_limit(2m)
  tab = switch_on("10x10 0,0" + " R1 D1".repeat(9) + " B" + " L1 U1".repeat(9))
  expect becomes_true(60s, () => tab.has_text(css(".message"), "too tangled"))
  expect not tab.is_visible("Copy the link")
}

test "a draft that's all on the back layer, which only a save made by hand can be, gets no link" {
  tab = switch_on("10x10 0,0B R2 D2 R2")
  expect becomes_true(5s, () => tab.is_visible("This can't be a puzzle, since none of it glows."))
  expect not tab.is_visible("Copy the link")
}

test "a broken link says so, and leads to the street" {
  tab = open_tab("/?gift=MTB4MTAg")
  expect becomes_true(5s, () => tab.is_visible("Broken glass"))
  tab.click("See the other orders")
  expect tab.is_visible("Tonight's orders")
}

fn refusal(code: Str) -> Text {
  tab = open_tab("/?gift={code}")
  expect becomes_true(60s, () => tab.is_visible("See the other orders"))
  expect tab.count(css("canvas")) == 0
  said = tab.texts(css("h1, p")).join(": ")
  tab.click("See the other orders")
  expect tab.is_visible("Tonight's orders")
  said
}

test "a link whose tube is all on the back layer is refused, and one glowing cell is enough" {
  expect refusal("MTB4MTAgMCwwQiBSMiBEMiBSMnxwaW5rfA")
    == "Broken glass: This link doesn't hold a puzzle."

  tab = open_tab("/?gift=MTB4MTAgMCwwQiBSMiBEMiBGfHBpbmt8")
  wait_for_gift(tab, Grid { width: 3, height: 3 }).bend("RDF")
  expect tab.is_visible("It's lit!")
}

test "a link that's too tangled says so, and one that's cut short says that" {
  set_time_limit(2m)
  tangled =
    "MTB4MTAgMSwzIEwxIFUxIEIgVTEgUjEgVTEgTDEgRiBSMiBEMiBMMSBCIFIxIEQzIFIxIEYgUjIgQiBSMSBVMyBSMSBG"
      + "IEwxIFUyIFIyIEIgTDEgRDEgUjEgRDEgRiBEMSBMMXxwaW5rfA"
  expect refusal(tangled) == "Tangled glass: This sign is too tangled to be a puzzle."
  expect refusal("MTB4MTAgMSwxIEQzIFI0")
    == "Broken glass: This link doesn't hold a puzzle. It may have been cut short, so ask for it again."
}

test "a whole link is never said to be cut short, or to be tangled if it isn't" {
  set_time_limit(2m)
  zigzag = " D1 R1 U1 R1".repeat(4) + " D2 L1" + " D1 L1 U1 L1".repeat(4)
  path = each(
    "10x10 2,3",
    "10x10 2,3 R1 D1",
    "10x10 1,0" + zigzag + " D2 R1" + " D1 R1 U1 R1".repeat(4),
    "10x10 0,0B" + " R1 D1".repeat(9),
  )
  expect refusal(Design { tube: tube_of(path) }.code())
    == "Broken glass: This link doesn't hold a puzzle."
}

test "the note says so if just one cell glows" {
  tab = open_gift("10x10 1,1 B R1 D1").tab
  expect tab.texts(css(".note p")) == ["1 cell glows. 3 painted black."]
}

// A is in front of Z, and the arrow that leads down from it is in front of B.
const crowded = "10x10 0,0 R2 D2 B L2 U2"

test "a pin on the back layer hides neither a pin nor an arrow in its cell" {
  seat = open_gift(crowded)

  // Each pin's face shows on the side that's nearest to the other.
  expect seat.color(0.05, 0.03).r > 200 and seat.color(0.18, 0.2).r < 40

  // The arrow's point and its right barb both show, and so does B's face.
  expect seat.color(0.0, 2.1).r > 200 and seat.color(0.07, 2.02).r > 200
  expect seat.color(0.11, 2.11).r < 40 and seat.color(0.44, 2.3).r < 15
}

test "an arrow and a pin that share a cell can each be tapped" {
  seat = open_gift(crowded)
  seat.tap(0.3, 2.3)
  expect seat.laid() == "" and seat.message().starts_with("Run 4 is 2 long, and ends at row 3")
  seat.tap(-0.08, -0.08)
  seat.tap(0.0, 2.0)
  expect seat.laid() == "↓"
}
