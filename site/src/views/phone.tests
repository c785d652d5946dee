import random
import test_tabs { BoundingBox, BrowserTab, becomes_true, css, open_blank_tab, wait }
import ../rules/catalog
import ../rules/design { Design }
import ../rules/helpers { tube_of }
import ./seat { Seat, board }

// A touch screen. A tab's own steps scroll to their target, and these do only what a finger can.
pub data Phone { tab: BrowserTab, window: BoundingBox }

// The smallest screens, some common ones, and those on each side of a change in the layout.
const sizes: List<(Int, Int)> = [
  (568, 260), (640, 304), (640, 360), (740, 280), (704, 600), (705, 544), (705, 545), (1024, 600),
  (360, 560), (360, 640), (704, 705), (768, 1024),
]

// Each of those in turn, and then two sideways and two upright that are drawn at random.
pub fn any_size() -> (Int, Int) {
  var rng = random.new(1), all = sizes
  for _ in 0..2 {
    all.push((rng.between(568, 950), rng.between(260, 567)))
    all.push((rng.between(360, 559), rng.between(560, 950)))
  }

  all[each(0..all.size)]
}

// The link to a friend's sign, with the widest title that one can have.
pub fn link_to(path: Str) -> Text {
  "/?gift={Design { tube: tube_of(path), title: "W".repeat(design.longest_title) }.code()}"
}

pub fn open_phone(size: (Int, Int), address: Str) -> Phone {
  tab = open_blank_tab()
  tab.add_touch_screen()
  tab.resize(size.0, size.1)
  tab.set_frame_rate(4)
  tab.set_reduced_motion(true)
  phone = Phone {
    tab,
    window: BoundingBox { x: 0.0, y: 0.0, width: F64(size.0), height: F64(size.1) },
  }

  phone.visit(address)
  phone
}

pub fn Phone.visit(self, address: Str) {
  @tab.visit(address)
  expect becomes_true(5s, () => @tab.count(css("h1")) == 1)
  wait(500ms)
}

// The board of an order, or else the studio's.
pub fn Phone.seat(self, id: Str = "") -> Seat {
  Seat { tab: @tab, grid: catalog.find(id)?.puzzle.grid else design.grid }
}

fn bottom(box: BoundingBox) -> F64 { box.y + box.height }

// Edges are rounded to whole pixels when they're drawn.
pub fn holds(outer: BoundingBox, inner: BoundingBox) -> Bool {
  outer.x - 1.0 <= inner.x
    and inner.x + inner.width <= outer.x + outer.width + 1.0
    and outer.y - 1.0 <= inner.y
    and bottom(inner) <= bottom(outer) + 1.0
}

// Where some elements can be seen: inside the window and all that scrolls them, and clear of the
// tools. A swipe starts in the innermost of those that has room for a finger.
data Opening { frame: BoundingBox, cover: BoundingBox?, swiped: BoundingBox }

fn Opening.shows(self, box: BoundingBox) -> Bool {
  holds(@frame, box) and @cover?.overlaps(box) != true
}

fn Phone.opening(self, selector: Str, showing: Str) -> Opening {
  var frame = @window, swiped = @window
  for scroller in [".desk", ".note ol", ".sayings", ".finished"] {
    if @tab.count(css("{scroller} :is({selector})", showing: showing)) == 0 { continue }
    box = @tab.bounding_box(css(scroller))
    top = max(frame.y, box.y)
    frame = BoundingBox { ..box, y: top, height: min(bottom(frame), bottom(box)) - top }
    if frame.height >= 40.0 { swiped = frame }
  }

  is_beside_tools =
    @tab.count(css(".desk:has(.tools) :is({selector}):not(.tools *)", showing: showing)) > 0
  Opening {
    frame,
    swiped,
    cover: if is_beside_tools { @tab.bounding_box(css(".tools")) } else { none },
  }
}

// Whether the whole of every match is in view.
pub fn Phone.sees(self, selector: Str, showing: Str = "") -> Bool {
  opening = @opening(selector, showing)
  @tab.bounding_boxes(css(selector, showing: showing)).all(box => opening.shows(box))
}

// The counts are painted inside the canvas, with the rest of the board.
pub fn Phone.sees_the_board(self) -> Bool { @sees(".stage canvas") }

pub fn Phone.sees_two_lines_of(self, selector: Str) -> Bool {
  box = @tab.bounding_box(css(selector))
  @opening(selector, "").shows(BoundingBox { ..box, height: min(box.height, 45.0) })
}

// Swipes until each match in turn is in view. It returns false if one never is.
pub fn Phone.can_reach(self, selector: Str, showing: Str = "") -> Bool {
  var next = 0
  for _ in 0..30 {
    boxes = @tab.bounding_boxes(css(selector, showing: showing))
    opening = @opening(selector, showing)
    while next < boxes.size and opening.shows(boxes[next]) { next += 1 }
    if next == boxes.size { return true }
    @swipe(opening.swiped, boxes[next].y - opening.swiped.y)
  }

  false
}

// Scrolls down by about this distance, or up if it's negative. A swipe's first pixels move nothing.
fn Phone.swipe(self, frame: BoundingBox, distance: F64) {
  (from, length) = if distance < -1.0 {
    (frame.y + 20.0, distance - 20.0)
  } else {
    (bottom(frame) - 20.0, max(distance, 40.0))
  }

  (x, top) = (frame.x + frame.width / 2.0, @tab.bounding_box(css("html")).y)
  @tab.finger_down(css("html"), x, from - top)
  @tab.finger_move(css("html"), x, (from - length).clamp(1.0, @window.height - 1.0) - top)
  @tab.finger_up()
}

// Swipes to a button or a link, taps it, and returns where it was.
pub fn Phone.press(self, label: Str) -> ignorable BoundingBox {
  selector = "[aria-label='{label}']"
  expect if @tab.count(css(selector)) > 0 {
    @can_reach(selector)
  } else {
    @can_reach("a, button", showing: label)
  }

  place = @tab.bounding_box(label)
  @tap(place)
  place
}

// Taps the middle of a place on the screen, whatever is there now, and lets a second pass.
pub fn Phone.tap(self, place: BoundingBox) {
  layer = css(if @tab.count(css("dialog")) > 0 { "dialog" } else { "html" })
  origin = @tab.bounding_box(layer)
  @tab.finger_down(
    layer,
    place.x + place.width / 2.0 - origin.x,
    place.y + place.height / 2.0 - origin.y,
  )
  @tab.finger_up()
  wait(1s)
}

// Drags a finger through some cells, and checks that nothing scrolls meanwhile.
pub fn Phone.drag(self, seat: Seat, cells: [(Int, Int)]) {
  parts = css(".stage, .desk > :first-child")
  before = @tab.bounding_boxes(parts)
  for step, (x, y) in cells {
    pixel = seat.pixel(F64(x), F64(y))
    if step == 0 {
      @tab.finger_down(board(), pixel.x, pixel.y)
    } else {
      @tab.finger_move(board(), pixel.x, pixel.y)
    }

    if step < cells.size - 1 { expect @tab.bounding_boxes(parts) == before }
  }

  @tab.finger_up()
  expect @tab.bounding_box(css(".stage")) == before[0]
}
