// What the player has done on each order, which the browser keeps between visits.
import json { Json }
import storage
import ../rules/bench { Bench }
import ../rules/marks { Mark, Marks }
import ../rules/order { Order }
import ../rules/space { Run }
import ../rules/work { Work }
import ./crash
import ./frozen

// `fewest_hints` is none until the sign has been lit. It stays if the sign is bent again.
data Record {
  runs: List<Run?> = [],
  marks: List<List<Mark>> = [],
  hints: Int = 0,
  has_nudge: Bool = false,
  fewest_hints: Int? = none,
}

Record is Json

fn Record.score(edit self, hints: Int) { @fewest_hints = min(hints, @fewest_hints else hints) }

data Records { orders: Map<Text, Record> = Map() }
Records is Json

// Adds the orders that only `older` has. Of the others it takes nothing but a better score.
fn Records.over(take self, older: Records) -> Records {
  var merged = self
  for id, was in older.orders {
    edit entry = merged.orders.get_or_insert(id, was)
    if was.fewest_hints is some(hints) { entry.score(hints) }
  }

  merged
}

live saved = storage.slot("progress", Records {}, area: :unsent)
live catching_up = frozen.catch_up(@saved)

// Where the page used to save. It's only read.
live earlier = storage.slot("progress", Records {})
live current = @saved.value.over(@earlier.value)

task carry_over {
  run while crash.has_recovered

  older = @earlier.value
  if @current != @saved.value { @saved.change(records => records = records.over(older)) }
}

fn record(order: Order) -> Record { @current.orders.get(order.id) else Record {} }

pub fn bench(order: Order) -> Bench { Bench.restore(order.puzzle, record(order).runs) }

pub fn work(order: Order) -> Work {
  entry = record(order)
  Work {
    bench: bench(order),
    marks: Marks(order.puzzle.grid, saved: entry.marks),
    hints: entry.hints,
    has_nudge: entry.has_nudge,
  }
}

pub fn fewest_hints(order: Order) -> Int? { record(order).fewest_hints }

pub fn has_lit(order: Order) -> Bool { fewest_hints(order) is not none }

pub fn save(id: Str, latest: Work) {
  @saved.change(records => {
    edit entry = records.orders.get_or_insert(id, Record {})
    entry.runs = latest.bench.runs
    entry.marks = if latest.marks.is_blank() { [] } else { latest.marks.rows }
    entry.hints = latest.hints
    entry.has_nudge = latest.has_nudge
    if latest.bench.is_lit() { entry.score(latest.hints) }
  })
}
