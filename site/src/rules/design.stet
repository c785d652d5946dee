// A sign that a player has made, and the code that carries it in a link.
import codec
import ./bench { Bench, only_an_answer_lights }
import ./order { Glow, Order }
import ./route
import ./setter
import ./space { Grid, Spot }
import ./tube { Tube }

pub const grid = Grid { width: 10, height: 10 }
pub const fewest_runs = 3
pub const most_runs = 48
pub const longest_title = 40

pub type Title = Text where it.char_count() <= longest_title, "That title is too long."

// A draft and a link both hold a design as its code, so there's no design that a code can't carry.
pub data Design { tube: Tube, glow: Glow = :pink, title: Title = "" } where tube.grid == grid

// The code is only meant to keep the answer from being read at a glance.
pub fn Design.code(self) -> Text {
  codec.base64_url("{route.write(@tube)}|{@glow.name}|{@title}".bytes)
}

pub fn Design.from_code(code: Str) -> Design? {
  bytes = try codec.from_base64(code)
  (path, some(rest)) = (try bytes.utf8()).cut('|') else return none
  (glow, some(title)) = rest.cut('|') else return none
  shape = try route.parse(path)
  if shape.grid != grid or title.char_count() > longest_title { return none }
  Design { tube: shape, glow: try Glow.from_name(glow), title }
}

pub fn Design.shown_title(self) -> Text {
  if @title.is_blank() { "Untitled" } else { @title.trim() }
}

pub fn Design.has_fair_length(self) -> Bool { fewest_runs <= @tube.runs.size <= most_runs }

// Whether the sign is fit to be given to the setter, which may still find it too tangled.
pub fn Design.holds_a_puzzle(self) -> Bool {
  claim result == (@has_fair_length() and has_a_glowing_cell(@tube))

  // The studio starts every tube on the front layer, so only the length matters for its signs.
  claim if @tube.start.layer == space.front { result == @has_fair_length() }

  @has_fair_length() and reaches_the_front(@tube)
}

fn reaches_the_front(shape: Tube) -> Bool {
  claim result == has_a_glowing_cell(shape)

  shape.runs.any(run => run.from.layer == space.front or run.to.layer == space.front)
}

spec fn has_a_glowing_cell(shape: Tube) -> Bool {
  any cell: Spot { tube.has_glass(shape.runs, cell.x, cell.y, space.front) }
}

// Runs the setter, which may take seconds. This is none if the sign holds no puzzle, or is too
// tangled. A link has no pins in it, so it can't bring a puzzle that has two answers.
pub fn Design.order(self) -> Order? {
  claim if result is some(made) {
    made.answer == @tube.cropped()
      and made.puzzle == setter.set(made.answer)
      and made.glows == [@glow]
      and made.title == @shown_title()
  }

  claim (result is not none) == (@holds_a_puzzle() and setter.set(@tube.cropped()) succeeds)
  claim if result is some(made) { made.id == "gift {route.write(made.answer)}" }

  // A sign that's lit has something that glows.
  claim if result is some(made) { has_a_glowing_cell(made.answer) }

  if not @holds_a_puzzle() { return none }
  answer = @tube.cropped()
  prove reaches_the_front(answer)
  puzzle = setter.set(answer) catch _ { return none }
  Order {
    id: "gift {route.write(answer)}",
    customer: "A sign from a friend",
    title: @shown_title(),
    advice: "Someone bent this one by hand, and the setter has checked that it has just one answer.",
    glows: [@glow],
    answer,
    puzzle,
  }
}

// A link carries the tube, the color and the title of any sign that the studio can make.
pub proof fn a_code_reads_back(sign: Design) {
  claim Design.from_code(sign.code()) == sign

  route.a_route_reads_back(sign.tube)
}

// Progress is saved under an order's id, so only signs of the same shape may share one.
pub proof fn different_signs_have_different_ids(one: Design, other: Design) {
  claim if one.order() is some(a) and other.order() is some(b) and a.id == b.id {
    one.tube.has_the_shape_of(other.tube)
  }

  route.a_route_reads_back(one.tube.cropped())
  route.a_route_reads_back(other.tube.cropped())
}

// A friend is set the shape that was drawn, and no other shape will light it.
pub proof fn only_the_drawn_shape_lights(sign: Design, bench: Bench) {
  require bench.is_whole()
  claim if Design.from_code(sign.code())?.order() is some(made) and bench.puzzle == made.puzzle {
    made.answer.has_the_shape_of(sign.tube) and bench.is_lit() == (bench.laid() == made.answer.runs)
  }

  a_code_reads_back(sign)
  only_an_answer_lights(bench)
}
