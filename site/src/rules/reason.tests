import ./bench { Bench }
import ./catalog
import ./helpers { random_sign }
import ./marks { Marks }
import ./puzzle { Puzzle }
import ./slow_nudge { Position, Step, random_position }
import ./tube { Tube }

fn step_of(found: Reason?) -> Step? {
  match try found {
    :place(it) => :lay(it.index, it.run, it.dead_ends.map(end => end.run))
    :line(it) => :mark(it.glowing, it.out)
  }
}

// Takes each step that has a reason, and lays a run of the answer when none has.
fn follow_reasons(take start: Position, answer: Tube) {
  var position = start
  while position.unlaid().first() is some(first) {
    found = find(Survey(position.bench, position.marks))
    expect step_of(found) == position.step()
    if found is some(:line(it)) {
      for cell in it.glowing {
        expect tube.glows(answer.runs, cell.x, cell.y)
        position.marks.set(cell, :glows)
      }

      continue
    }

    index = if found is some(:place(it)) { it.index } else { first }
    if found is some(:place(it)) {
      expect it.run == answer.runs[index]
      expect it.loose_end is none or it.failures.size + it.dead_ends.size == 4
    }

    position = position.with_run(index, answer.runs[index])
  }
}

test "from any position, each reason is the slow model's, and is true" (seed: Int) {
  (position, answer) = random_position(seed)
  follow_reasons(position, answer)
}

test "on each order, each reason is the slow model's, and is true" {
  set_time_limit(2m)
  order = catalog.orders[each(0..15)]
  follow_reasons(
    Position { bench: Bench(order.puzzle), marks: Marks(order.puzzle.grid) },
    order.answer,
  )
}

test "on the studio's longest signs, each reason is true" {
  set_time_limit(2m)
  answer = random_sign(each(0..4))
  var bench = Bench(Puzzle(answer, [])), marks = Marks(answer.grid)
  while bench.runs.find(none) is some(first) {
    match find(Survey(bench, marks)) {
      some(:line(it)) => for cell in it.glowing {
        expect tube.glows(answer.runs, cell.x, cell.y)
        marks.set(cell, :glows)
      }
      some(:place(it)) => {
        expect it.run == answer.runs[it.index]
        bench.lay(it.index, it.run)
      }
      none => bench.lay(first, answer.runs[first])
    }
  }
}
