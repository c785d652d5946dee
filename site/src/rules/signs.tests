import ./helpers { tube_of }

fn hook() -> Design {
  Design { tube: tube_of("10x10 1,1 R3 D2 L2"), title: "Hook" }
}

fn bare() -> Design { Design { tube: tube_of("10x10 1,1") } }

fn shelf_after(boards: [Design]) -> List<Design?> {
  var signs = Signs(bare())
  for board in boards {
    signs.revise(bare(), board)
    signs.put_up(bare())
  }

  signs.shelf.map(code => Design.from_code(code))
}

test "signs that differ in tube, place, title or color are both kept, and equal ones only once" {
  other = each(
    Design { ..hook(), tube: tube_of("10x10 1,1 R3 D2 L1") },
    Design { ..hook(), tube: tube_of("10x10 2,1 R3 D2 L2") },
    Design { ..hook(), title: "hook" },
    Design { ..hook(), glow: :blue },
  )
  expect shelf_after([hook(), other]) == [some(other), some(hook())]
  expect shelf_after([hook(), other, hook()]) == [some(hook()), some(other)]
}

test "a sign of one run is shelved, and a board with none isn't" {
  dip = Design { tube: tube_of("10x10 1,1 B") }
  expect shelf_after([Design { ..bare(), title: "Nothing" }, dip]) == [some(dip)]
}
