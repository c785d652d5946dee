// A customer's order: a puzzle, its answer, and the words and colors that go with them.
import ./puzzle { Puzzle }
import ./tube { Tube }

pub table Glow | label: Str | rgb: (Int, Int, Int) {
  pink         | "Pink"     | (255, 62, 150)
  red          | "Red"      | (255, 58, 48)
  amber        | "Amber"    | (255, 170, 40)
  green        | "Green"    | (60, 240, 110)
  blue         | "Blue"     | (50, 180, 255)
  violet       | "Violet"   | (170, 100, 255)
  white        | "White"    | (210, 225, 255)
}

// A sign's glowing stretches take these colors in turn, and start over if there are too few.
pub type Glows = List<Glow> where it.size > 0

pub data Order {
  id: Text,
  customer: Text,

  // What the sign shows, which is kept from the player until it's lit.
  title: Text,
  advice: Text,
  glows: Glows,
  answer: Tube,
  puzzle: Puzzle,
}
