import test_tabs { css, open_tab, role, wait }

with test_tabs

test "the shop's sign starts dark, and flickers on" {
  tab = open_tab("/")
  sign = role(:img, "A neon flamingo")
  box = tab.bounding_box(sign)
  expect tab.color_at(sign, box.width / 2.0, box.height / 2.0).r < 80
  wait(3s)
  expect tab.color_at(sign, box.width / 2.0, box.height / 2.0).r > 80
}

test "an order opens from its card, and the way back leads to all of them" {
  tab = open_tab("/")
  expect tab.count(css("a.order")) == 16
  tab.click(css("a.order", showing: "Nine Lives Books"))
  expect tab.texts(css("h1")) == ["Nine Lives Books"]
  tab.click("All orders")
  expect tab.is_visible("Tonight's orders")
}

test "clicking and typing at random breaks nothing" {
  set_time_limit(2m)
  tab = open_tab(each("/?order=diner", "/?room=studio"))
  tab.run_random_steps(60)
  expect tab.count(css("main")) == 1
}
