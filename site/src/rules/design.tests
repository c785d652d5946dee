import ./catalog
import ./helpers { longest_sign, every_answer, tube_of }

test "a design comes back from its code" (glow: Glow) {
  title = each("", "Café | 🦩 & co?", "x".repeat(longest_title))
  design = Design { tube: tube_of("10x10 2,3 R3 D2 L1 B U3 F"), glow, title }
  expect Design.from_code(design.code()) == design
}

fn code_of(text: Str) -> Text { codec.base64_url(text.bytes) }

test "a code that's cut short or isn't the studio's is refused" {
  expect Design.from_code("") is none and Design.from_code("!!") is none
  expect Design.from_code(Design { tube: tube_of("10x10 2,3 R3 D2") }.code()[..16]) is none
  expect Design.from_code(code_of("20x20 2,3 R3 D2|pink|")) is none
  expect Design.from_code(code_of("10x10 2,3 R3 D2|pink|" + "x".repeat(41))) is none
  expect Design.from_code(code_of("10x10 2,3 R3 D2|pink|" + "x".repeat(40))) is not none
}

test "a design's puzzle is cropped to the tube, and has one answer" {
  made =
    Design { tube: tube_of("10x10 2,3 R1 B R2 D2 F D1") }.order() else panic("it's a fair sign")
  expect made.answer == tube_of("4x4 0,0 R1 B R2 D2 F D1")
  expect every_answer(made.puzzle) == [made.answer.runs]
}

test "no order of the shop's could share a save with a friend's sign" {
  expect not catalog.orders.any(listed => listed.id.starts_with("gift "))
}

test "signs of 3 and of 48 runs make puzzles, and one of 49 is too long" {
  var longest = tube_of(longest_sign)
  expect Design { tube: longest }.order()?.puzzle.lengths.size == 48
  longest.grow(:dip)
  expect longest.runs.size == 49 and not Design { tube: longest }.has_fair_length()
  expect Design { tube: tube_of("10x10 2,3 R1 D1 R1") }.order()?.puzzle.lengths.size == 3
}

test "a tube that's too short or too long makes no puzzle" {
  expect Design { tube: tube_of("10x10 2,3 R1 D1") }.order() is none
  zigzag = " D1 R1 U1 R1".repeat(4) + " D2 L1" + " D1 L1 U1 L1".repeat(4)
  expect Design {
    tube: tube_of("10x10 1,0" + zigzag + " D2 R1" + " D1 R1 U1 R1".repeat(4)),
  }.order() is none
}

test "a code that's cut anywhere is refused, or else has lost only the end of its title" {
  whole = Design { tube: tube_of("10x10 2,3 R3 D2 L1"), glow: :green, title: "Happy birthday" }
  code = whole.code()
  opened = List.filled_by(code.size, size => Design.from_code(code[..size])).filter_map(it => it)
  expect opened.any(it => it.title == "Happy b")
  expect opened.all(
    it => it == Design { ..whole, title: it.title } and whole.title.starts_with(it.title)
  )
}
