// A tube written as a line of text, such as "5x4 0,1 R3 B D2 F L2". That's the size of its grid,
// the spot where it starts, and its runs. B dips to the back layer and F rises to the front.
import ./space { Grid, Heading, Run, Spot }
import ./tube { Tube }

part proofs/route

// A route can come from a link, so it mustn't be able to ask for a huge grid.
pub const largest_side = 20

// This is none if the text isn't a route, or if its tube would break a rule.
pub fn parse(text: Str) -> Tube? {
  claim every written: Tube {
    if is_route_of(text, written) and fits(written.grid) { result == written }
  }

  claim if result is some(shape) { fits(shape.grid) }

  [size, start, ..] = text.words().list() else return none
  (width, height) = try parse_pair(size, 'x')
  if not (1 <= width <= largest_side and 1 <= height <= largest_side) { return none }
  var shape = Tube(Grid { width, height }, try parse_start(start)) catch _ { return none }
  for at, word in text.words().list()[2..] {
    invariant shape.grid == Grid { width, height }
    invariant every written: Tube {
      if is_route_of(text, written) and fits(written.grid) {
        shape.grid == written.grid
          and shape.start == written.start
          and shape.runs == written.runs[..at]
      }
    }

    (heading, length) = try parse_run(word)
    shape.add(heading, length) catch _ { return none }
  }

  shape
}

// A start on the back layer has a B after it.
fn parse_start(word: Str) -> Spot? {
  claim every start: Spot {
    if word == start_word(start) and space.front <= start.layer <= space.back { result == start }
  }

  (x, y) = try parse_pair(word.strip_suffix("B") else word, ',')
  Spot { x, y, layer: if word.ends_with("B") { space.back } else { space.front } }
}

fn parse_pair(word: Str, separator: u8) -> (Int, Int)? {
  proved require separator == 'x' or separator == ','
  claim every a: Int {
    every b: Int {
      if word == pair_word(a, separator, b) { result == (a, b) }
    }
  }

  (first, some(second)) = word.cut(separator) else return none
  (try first.to_int(), try second.to_int())
}

fn parse_run(word: Str) -> (Heading, Int)? {
  claim every way: Heading {
    every steps: Int {
      if word == step_word(way, steps)
          and 1 <= steps <= largest_side
          and (way.axis != :deep or steps == 1) {
        result == (way, steps)
      }
    }
  }

  heading = try Heading.all.first_where(it => word.starts_with(it.letter))
  digits = try word.strip_prefix(heading.letter)
  length = if digits.is_empty() { 1 } else { try digits.to_int() }
  if length > largest_side { none } else { (heading, length) }
}

pub fn write(shape: Tube) -> Text {
  claim is_route_of(result, shape)
  claim not result.has('|')

  var text = "{shape.grid.width}x{shape.grid.height} {shape.start.x},{shape.start.y}"
  if shape.start.layer == space.back { text.add("B") }
  prove text == size_word(shape.grid) + " " + start_word(shape.start)
  proof is_one_word(size_word(shape.grid))
  proof a_word_is_added(size_word(shape.grid), start_word(shape.start))
  for at, run in shape.runs {
    invariant text.bytes.word_list()
      == [size_word(shape.grid), start_word(shape.start)] + shape.runs[..at].map(run_word)
    invariant not text.has('|')

    spec before = text
    heading = run.heading() else panic("a tube's runs are straight")
    text.add(" {heading.letter}")
    if heading.axis != :deep { text.add("{run.length()}") }
    prove text == before + " " + run_word(run)
    proof a_word_is_added(before, run_word(run))
  }

  text
}

spec fn fits(grid: Grid) -> Bool { grid.width <= largest_side and grid.height <= largest_side }

spec fn is_route_of(text: [u8], shape: Tube) -> Bool {
  text.word_list() == [size_word(shape.grid), start_word(shape.start)] + shape.runs.map(run_word)
}

spec fn size_word(grid: Grid) -> [u8] { pair_word(grid.width, 'x', grid.height) }

spec fn start_word(start: Spot) -> [u8] {
  pair_word(start.x, ',', start.y) + if start.layer == space.back { "B" } else { "" }
}

spec fn pair_word(a: Int, separator: u8, b: Int) -> [u8] {
  signed_decimal(a) + [separator] + signed_decimal(b)
}

spec fn run_word(run: Run) -> [u8] {
  heading = run.heading() else return []
  step_word(heading, run.length())
}

spec fn step_word(heading: Heading, length: Int) -> [u8] {
  heading.letter.bytes + if heading.axis == :deep { [] } else { signed_decimal(length) }
}

pub proof fn a_route_reads_back(shape: Tube) {
  require fits(shape.grid)
  claim parse(write(shape)) == shape
}
