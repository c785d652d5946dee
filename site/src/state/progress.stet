// What the player has done on each order, which the browser keeps between visits.
import json { Json }
import storage
import ../rules/bench { Bench }
import ../rules/order { Order }
import ../rules/space { Run }

// `fewest_hints` is none until the sign has been lit. It stays if the sign is bent again.
data Record { runs: List<Run?> = [], hints: Int = 0, fewest_hints: Int? = none }
Record is Json

data Records { orders: Map<Text, Record> = Map() }
Records is Json

live saved = storage.slot("progress", Records {})

// A tab that's frozen, or in the back/forward cache, doesn't hear what other tabs save.
task catch_up {
  loop {
    await Window.wait_for(["visibilitychange"])
    @saved.read_again()
  }
}

fn record(order: Order) -> Record { @saved.value.orders.get(order.id) else Record {} }

pub fn bench(order: Order) -> Bench { Bench.restore(order.puzzle, record(order).runs) }

pub fn hints(order: Order) -> Int { record(order).hints }

pub fn fewest_hints(order: Order) -> Int? { record(order).fewest_hints }

pub fn has_lit(order: Order) -> Bool { fewest_hints(order) is not none }

pub fn save(id: Str, work: Bench, hints_taken: Int) {
  @saved.change(records => {
    edit entry = records.orders.get_or_insert(id, Record {})
    entry.runs = work.runs
    entry.hints = hints_taken
    if work.is_lit() {
      entry.fewest_hints = min(hints_taken, entry.fewest_hints else hints_taken)
    }
  })
}
