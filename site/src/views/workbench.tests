import test_tabs { css, open_tab, wait }
import ./helpers { Seat }
import ../rules/catalog

with test_tabs

fn open_order(id: Str) -> Seat {
  found = catalog.find(id) else panic("there's no order {id}")
  tab = open_tab("/?order={id}")
  wait(100ms)
  Seat { tab, grid: found.puzzle.grid }
}

test "the note lists the runs in order, with the pins between them" {
  tab = open_order("cantina").tab
  expect tab.texts(css(".note li")).join(" ") == "A 2 3 3 1 2 2 4 2 3 2 2 1 3 3 3 1 1 B 1 1 4 Z"
  expect tab.texts(css(".note .pin.behind")) == ["B"]
  expect tab.texts(css(".note p")) == ["42 cells glow. 3 painted black."]
}

test "every cell starts open" {
  seat = open_order("bistro")
  expect seat.cells() == List.filled(5, "ooooooo")
}
