import random
import test_tabs { becomes_true, css, open_blank_tab, open_tab, role, wait }
import ./rules/design { Design }
import ./rules/helpers { tube_of }
import ./rules/signs { Signs }
import ./views/seat { board, store_signs }

with test_tabs

test "the shop's sign starts dark, and flickers on" {
  tab = open_tab("/")
  sign = role(:img, "A neon flamingo")
  box = tab.bounding_box(sign)
  expect tab.color_at(sign, box.width / 2.0, box.height / 2.0).r < 80
  wait(3s)
  expect tab.color_at(sign, box.width / 2.0, box.height / 2.0).r > 80
}

test "the README's first sign works as it's shown" {
  tab = open_tab("/")
  tab.click("Light your first sign")
  expect tab.texts(css("h1")) == ["Bistro Lentement"]
  expect tab.texts(css(".note li")).join(" ") == "A 3 6 4 4 3 3 2 2 Z"
  expect tab.texts(css(".note p")) == ["28 cells glow. No black paint."]
  expect tab.name_of(board())
    == "The board. Rows: 0 of 5, 0 of 6, 0 of 4, 0 of 6, 0 of 7. "
      + "Columns: 0 of 4, 0 of 1, 0 of 5, 0 of 4, 0 of 4, 0 of 5, 0 of 5."
  for key in ["down", "right", "up", "left", "down", "right", "up", "left"] { tab.press(key) }
  expect tab.is_visible("The Snail")
  expect tab.is_visible("8 runs of one glass tube, bent with no hints.")
}

test "an order opens from its card, and the way back leads to all of them" {
  tab = open_tab("/")
  expect tab.count(css("a.order")) == 16
  tab.click(css("a.order", showing: "Nine Lives Books"))
  expect tab.texts(css("h1")) == ["Nine Lives Books"]
  tab.click("All orders")
  expect tab.is_visible("Tonight's orders")
}

test "clicking and typing at random breaks nothing" {
  set_time_limit(2m)
  tab = open_tab(each("/?order=diner", "/?room=studio"))
  tab.run_random_steps(60)
  expect tab.count(css("main")) == 1
}

// Stet's other areas can lose a minute of saves. test/crash.py shows that :unsent doesn't.
test "whatever is done on any screen is saved only where it outlasts a crash" {
  set_time_limit(2m)
  gift = Design { tube: tube_of("10x10 2,3 R3 D2 L1") }
  tab = open_tab(each("/?order=diner", "/?room=studio", "/?gift={gift.code()}"))
  expect becomes_true(5s, () => tab.is_visible("Turn sound off"))
  for key in ["h", "enter", "right"] { tab.press(key) }
  tab.click("Turn sound off")
  tab.run_random_steps(20)
  expect tab.stored_keys(:local).is_empty() and tab.stored_keys(:session).is_empty()
  expect not tab.stored_keys(:unsent).is_empty()
}

test "two tabs that take turns save just what one tab would, if it were reloaded for each turn" {
  set_time_limit(2m)

  // A turn ends with a key that's sure to change the tube.
  (address, slot, last_key) =
    each(("/?order=motel", "progress", "h"), ("/?room=studio", "studio", "backspace"))
  var rng = random.new(each(1, 2, 3))
  keys = ["left", "right", "up", "down", "d", "n", "h", "backspace", "ctrl+z", "ctrl+shift+z"]
  spiral = Design { tube: tube_of("10x10 0,0 R9 D9 L9 U7 R7 D5 L5 U3") }
  (first, second, alone) = (open_blank_tab(), open_blank_tab(), open_blank_tab(browser: "other"))
  for tab in [first, second, alone] {
    tab.visit(address)
    store_signs(tab, Signs(spiral))
  }

  for turn in 0..8 {
    tab = if turn % 2 == 0 { first } else { second }
    alone.reload()
    for step in 0..4 {
      key = if step == 3 { last_key } else { keys[rng.below(keys.size)] }
      tab.press(key)
      alone.press(key)
    }

    expect tab.stored(:unsent, slot) == alone.stored(:unsent, slot)
    expect tab.screen() == alone.screen()
  }
}

test "the help lists the keys for hints, nudges, the pencil, loose ends and the mirror only where they work" {
  (address, is_solving) = each(("/?order=bistro", true), ("/?room=studio", false))
  tab = open_tab(address)
  tab.click("How to play")
  expect tab.is_visible("Dip or rise")
  expect tab.is_visible("Take a hint") == is_solving
  expect tab.is_visible("Take a nudge, or carry it out") == is_solving
  expect tab.is_visible("Switch between bending and marking") == is_solving
  expect tab.is_visible("Go to the next loose end") == is_solving
  expect tab.is_visible("Mirror the tube") == not is_solving
  expect tab.is_visible("The mirror")
}
