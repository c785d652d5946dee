// A tube written as a line of text, such as "5x4 0,1 R3 B D2 F L2". That's the size of its grid,
// the spot where it starts, and its runs. B dips to the back layer and F rises to the front.
import ./space { Grid, Heading, Spot }
import ./tube { Tube }

// A route can come from a link, so it mustn't be able to ask for a huge grid.
pub const largest_side = 20

// This is none if the text isn't a route, or if its tube would break a rule.
pub fn parse(text: Str) -> Tube? {
  [size, start, ..] = text.words().list() else return none
  (width, height) = try parse_pair(size, 'x')
  if not (1 <= width <= largest_side and 1 <= height <= largest_side) { return none }
  var shape = Tube(Grid { width, height }, try parse_start(start)) catch _ { return none }
  for word in text.words().list()[2..] {
    (heading, length) = try parse_run(word)
    shape.add(heading, length) catch _ { return none }
  }

  shape
}

// A start on the back layer has a B after it.
fn parse_start(word: Str) -> Spot? {
  (x, y) = try parse_pair(word.strip_suffix("B") else word, ',')
  Spot { x, y, layer: if word.ends_with("B") { space.back } else { space.front } }
}

fn parse_pair(word: Str, separator: u8) -> (Int, Int)? {
  (first, some(second)) = word.cut(separator) else return none
  (try first.to_int(), try second.to_int())
}

fn parse_run(word: Str) -> (Heading, Int)? {
  heading = try Heading.all.first_where(it => word.starts_with(it.letter))
  digits = try word.strip_prefix(heading.letter)
  length = if digits.is_empty() { 1 } else { try digits.to_int() }
  if length > largest_side { none } else { (heading, length) }
}

pub fn write(shape: Tube) -> Text {
  var text = "{shape.grid.width}x{shape.grid.height} {shape.start.x},{shape.start.y}"
  if shape.start.layer == space.back { text.add("B") }
  for run in shape.runs {
    heading = run.heading() else panic("a tube's runs are straight")
    text.add(" {heading.letter}")
    if heading.axis != :deep { text.add("{run.length()}") }
  }

  text
}
