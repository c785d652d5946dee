import test_tabs { open_tab, role, wait }

with test_tabs

test "the shop's sign starts dark, and flickers on" {
  tab = open_tab("/")
  sign = role(:img, "A neon flamingo")
  box = tab.bounding_box(sign)
  expect tab.color_at(sign, box.width / 2.0, box.height / 2.0).r < 80
  wait(3s)
  expect tab.color_at(sign, box.width / 2.0, box.height / 2.0).r > 80
}
