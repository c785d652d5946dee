// What the page tests share: ways to reach each screen, to play on it, and to read it back.
import json
import test_tabs { BrowserTab, TestColor, becomes_true, css, open_blank_tab, wait }
import ../paint/frame { Frame, Point }
import ../rules/catalog
import ../rules/design { Design }
import ../rules/helpers { tube_of }
import ../rules/signs { Signs }
import ../rules/space { Grid }

// A tab that shows a board, addressed by the board's cells.
pub data Seat { tab: BrowserTab, grid: Grid }

// These open a new tab, and the three after them use one that's open.
pub fn open_order(id: Str) -> Seat { visit_order(open_blank_tab(), id) }

pub fn open_studio() -> Seat { visit_studio(open_blank_tab()) }

pub fn open_gift(path: Str) -> Seat { visit_gift(open_blank_tab(), path) }

pub fn visit_order(tab: BrowserTab, id: Str) -> Seat {
  found = catalog.find(id) else panic("there's no order {id}")
  tab.visit("/?order={id}")
  wait(100ms)
  Seat { tab, grid: found.puzzle.grid }
}

pub fn visit_studio(tab: BrowserTab) -> ignorable Seat {
  tab.visit("/?room=studio")
  wait(1s)
  Seat { tab, grid: design.grid }
}

pub fn visit_gift(tab: BrowserTab, path: Str) -> Seat {
  sign = Design { tube: tube_of(path) }
  tab.visit("/?gift={sign.code()}")
  wait_for_gift(tab, sign.tube.cropped().grid)
}

// A friend's sign has no note until the setter has checked it.
pub fn wait_for_gift(tab: BrowserTab, grid: Grid) -> ignorable Seat {
  expect becomes_true(5s, () => tab.count(css(".note")) == 1)
  Seat { tab, grid }
}

// Follows the link of a sign that's switched on. Its puzzle is cropped to this grid.
pub fn try_it_yourself(tab: BrowserTab, grid: Grid) -> ignorable Seat {
  expect becomes_true(5s, () => tab.is_visible("Try it yourself"))
  tab.click("Try it yourself")
  wait_for_gift(tab, grid)
}

// What the street says under its first three orders.
pub fn captions(tab: BrowserTab) -> List<Text> { tab.texts(css(".order small"))[..3] }

pub fn saved_signs(tab: BrowserTab) -> Signs {
  json.decode<Signs>(tab.stored(:unsent, "studio") else "")
}

// Saves the studio's signs as another tab would. The tab has to have the page open already.
pub fn store_signs(tab: BrowserTab, saved: Signs, is_heard: Bool = true) {
  tab.store(:unsent, "studio", json.encode(saved), is_heard: is_heard)
}

pub fn board() -> Text { css(".stage canvas") }

pub fn Seat.pixel(self, x: F64, y: F64) -> Point {
  box = @tab.bounding_box(board())
  Frame(@grid, box.width, box.height).to_pixels(Point { x, y })
}

pub fn Seat.color(self, x: F64, y: F64) -> TestColor {
  pixel = @pixel(x, y)
  @tab.color_at(board(), pixel.x, pixel.y)
}

// Presses on the first cell, drags through the others, and lets go.
pub fn Seat.drag(self, cells: [(Int, Int)]) {
  for step, (x, y) in cells {
    pixel = @pixel(F64(x), F64(y))
    @tab.point_at(board(), pixel.x, pixel.y)
    if step == 0 { @tab.pointer_down() }
  }

  @tab.pointer_up()
}

pub fn Seat.tap(self, x: F64, y: F64) {
  pixel = @pixel(x, y)
  @tab.point_at(board(), pixel.x, pixel.y)
  @tab.pointer_down()
  @tab.pointer_up()
}

// Presses the key for each letter of a route. B and F both change layers.
pub fn Seat.bend(self, letters: Str) {
  for letter in letters.bytes {
    @tab.press(match letter {
      'L' => "left"
      'R' => "right"
      'U' => "up"
      'D' => "down"
      else => "d"
    })
  }
}

pub fn Seat.bend_again(self) {
  for button in ["Bend it again", "Clear it"] { @tab.click(button) }
}

pub fn Seat.message(self) -> Text { @tab.texts(css(".message")).join("") }

// The directions that are penciled in on the note.
pub fn Seat.laid(self) -> Text { @tab.texts(css(".note .run small")).join(" ") }

pub fn Seat.shelved(self) -> List<Text> { @tab.texts(css(".shelf li")) }

// The name of the run that's ringed on the note.
pub fn Seat.in_hand(self) -> Text { @tab.name_of(css(".note [aria-current=true]")) }

// The cells as they're painted, a row at a time: # glows, o is still open, and . is ruled out. It
// looks in each cell's top right corner, where no tube reaches.
pub fn Seat.cells(self) -> List<Text> {
  List.filled_by(
    @grid.height,
    y => List
      .filled_by(@grid.width, x => {
        red = @color(F64(x) + 0.38, F64(y) - 0.38).r
        if red > 95 { "#" } else if red > 40 { "o" } else { "." }
      })
      .join(""),
  )
}

// The marks as they're painted: o glows, x is dark, and ! is a clash. It looks toward each cell's
// top right corner too.
pub fn Seat.marks(self) -> List<Text> { List.filled_by(@grid.height, y => @marks_in(y)) }

pub fn Seat.marks_in(self, row: Int) -> Text {
  List.filled_by(@grid.width, x => @mark_at(F64(x), F64(row))).join("")
}

fn Seat.mark_at(self, x: F64, y: F64) -> Text {
  (edge, cross) = (@color(x + 0.26, y - 0.38), @color(x + 0.27, y - 0.27))
  if edge.r > 190 and edge.b > 130 { return "o" }
  if @color(x + 0.39, y - 0.39).g > 220 { return "!" }
  if 100 < cross.g < 150 and cross.b > 130 { "x" } else { "." }
}

// Takes up the pencil, taps each cell, and goes back to bending.
pub fn Seat.mark(self, cells: [(Int, Int)]) {
  @tab.click("Pencil")
  for (x, y) in cells { @tap(F64(x), F64(y)) }
  @tab.click("Pencil")
}

pub fn Seat.mark_dark(self, cells: [(Int, Int)]) { @mark(cells + cells) }
