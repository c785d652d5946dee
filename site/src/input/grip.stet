// The end of the tube that's in hand, and where the pointer is in relation to it.
import ../paint/frame { Point, point_of }
import ../rules/space { Heading, Run, Spot }

// The next run starts `at`, is `length` long, and may take any heading that's `open`. `behind` is
// the run that led here, turned so that it points back the way it came.
pub data Grip { at: Spot, length: Int, open: List<Heading>, behind: Run? }

// Where to press to take a heading.
pub fn Grip.handle(self, heading: Heading) -> Point {
  if heading.axis == :deep { layer_handle(@at) } else { point_of(@at.moved(heading, @length)) }
}

// A cell's two layers are too close together for a finger, so the handle that dips or rises from a
// spot is out at the cell's corner.
pub fn layer_handle(at: Spot) -> Point {
  offset = if at.layer == space.front { 0.54 } else { -0.36 }
  Point { x: F64(at.x) + offset, y: F64(at.y) + offset }
}

pub fn Grip.is_under(self, pointer: Point) -> Bool { pointer.spot(@at.layer) == @at }

// The heading whose dotted line or handle is under the pointer.
pub fn Grip.option_under(self, pointer: Point) -> Heading? {
  through = @at.through()
  if @open.has(through) and pointer.distance_to(@handle(through)) < 0.33 { return through }
  if @is_under(pointer) { return none }
  @open.first_where(heading => {
    Run { from: @at, to: @at.moved(heading, @length) }.covers(pointer.spot(@at.layer))
  })
}

// Which way the pointer mostly lies from the grip, and how many cells off.
pub fn Grip.lean(self, pointer: Point) -> (Heading, F64) {
  (dx, dy) = (pointer.x - point_of(@at).x, pointer.y - point_of(@at).y)
  if dx.abs() >= dy.abs() {
    (if dx < 0.0 { :left } else { :right }, dx.abs())
  } else {
    (if dy < 0.0 { :up } else { :down }, dy.abs())
  }
}

// The end of the soft glass that's being pulled out, before it's long enough to be a run.
pub fn Grip.pulled_to(self, pointer: Point) -> Point? {
  (heading, distance) = @lean(pointer)
  if @open.has(heading) { point_of(@at).toward(@handle(heading), distance) } else { none }
}
