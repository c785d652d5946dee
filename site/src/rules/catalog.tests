import ./bench { Bench }
import ./model
import ./setter

test "an order has the setter's pins, and its answer lights it" {
  set_time_limit(2m)
  listed = orders[each(0..orders.size)]
  expect listed.puzzle == setter.set(listed.answer)

  var bench = Bench(listed.puzzle)
  for index, run in listed.answer.runs { bench.lay(index, run) }
  expect bench.is_lit()
}

test "a search that shares no code with the setter finds one answer to an order, and no spare pin" {
  set_time_limit(2m)
  listed = orders[each(0..orders.size)]
  model.expect_one_answer_and_no_spare_pin(listed.answer, listed.puzzle.pinned_bends())
}

test "each order is found by its own id" {
  for listed in orders { expect find(listed.id) == listed }
  expect find("nowhere") is none
}
