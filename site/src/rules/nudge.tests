import random
import ./helpers { random_tube }
import ./setter
import ./slow_nudge { spots_of }
import ./space { Heading }

test "after any muddle, nudges count the mistakes, make none, and light the sign" (
  seed: Int,
  bends: List<Heading>,
) {
  answer = random_tube(seed, 12)
  var job = Job(Bench(setter.set(answer))), marks = Marks(answer.grid), rng = random.new(seed)
  for heading in bends {
    job.bend(heading) catch _ { continue }
  }

  glass = answer.runs.flat_map(run => spots_of(run))
  var wrong_marks = 0
  for cell in answer.grid.spots(space.front) {
    if rng.below(10) > 0 { continue }
    is_right = rng.below(2) == 0
    marks.set(cell, if glass.has(cell) == is_right { :glows } else { :dark })
    wrong_marks += Int(not is_right)
  }

  wrong_runs = List.filled_by(answer.runs.size, index => index).count(index => {
    job.bench.runs[index] is not none and job.bench.runs[index] != answer.runs[index]
  })

  for press in 0..=answer.runs.size + glass.size {
    if job.bench.is_lit() { break }
    given = Nudge(job.bench, marks, answer)
    if press == 0 and wrong_runs + wrong_marks > 0 {
      expect given == :mistakes(Mistakes { runs: wrong_runs, marks: wrong_marks })
    } else {
      expect given is not :mistakes(_)
    }

    _ = given.carry_out(edit job, edit marks, answer)
  }

  expect job.bench.is_lit()
}
