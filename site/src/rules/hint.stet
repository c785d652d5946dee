// The help that looks at the answer: finding a player's mistakes, and mending them.
import ./bench { Bench }
import ./job { Job }
import ./marks { Marks }
import ./tube { Tube }
import ./space { Spot }

// How many of each are wrong.
pub data Mistakes { runs: Int, marks: Int }

pub fn Mistakes.new(bench: Bench, marks: Marks, answer: Tube) -> Mistakes {
  claim result.runs >= 0 and result.marks >= 0
  claim if bench.puzzle.is_made_from(answer) { (result.runs == 0) == bench.leads_to(answer.runs) }
  claim (result.marks == 0) == marks.are_true_of(answer.runs)

  wrong = marks.grid.spots(space.front).filter(cell => marks.is_wrong(cell.x, cell.y, answer.runs))
  prove every y in 0..marks.grid.height {
    every x in 0..marks.grid.width {
      wrong.has(Spot { x, y }) == not marks.is_true(x, y, answer.runs)
    }
  }

  indexes = List.filled_by(answer.runs.size, index => index)
  Mistakes {
    runs: indexes.count(index => bench.run(index) is some(run) and run != answer.runs[index]),
    marks: wrong.size,
  }
}

pub fn Mistakes.are_none(self) -> Bool { @runs == 0 and @marks == 0 }

pub type Hint = mended(Mistakes) | laid(index: Int)

// Takes off every wrong run and mark. If there's none, this lays one more run.
pub fn give(edit job: Job, edit marks: Marks, answer: Tube) -> Hint? {
  spec is_its_answer = (old job).bench.puzzle.is_made_from(answer)

  // A hint leaves nothing wrong, and takes off no run or mark that was right.
  claim if is_its_answer {
    job.bench.leads_to(answer.runs) and marks.are_true_of(answer.runs)
  }

  claim if is_its_answer {
    every index, was in (old job).bench.runs {
      if was == answer.runs[index] { job.bench.runs[index] == was }
    }
  }

  claim every y in 0..marks.grid.height {
    every x in 0..marks.grid.width {
      if (old marks).is_true(x, y, answer.runs) { marks.at(x, y) == (old marks).at(x, y) }
    }
  }

  // It lays a run only if nothing was wrong.
  claim every index, laid in job.bench.runs {
    laid is none or laid == (old job).bench.runs[index] or result == Hint.laid(index)
  }

  claim if is_its_answer and result is some(:laid(_)) {
    (old job).bench.leads_to(answer.runs) and (old marks).are_true_of(answer.runs)
  }

  claim if result is none { job.bench == (old job).bench and marks == old marks }

  mistakes = Mistakes(job.bench, marks, answer)
  marks.rub_out_wrong(answer.runs)
  if mistakes.runs == 0 and mistakes.marks > 0 { return :mended(mistakes) }
  match try job.hint(answer) {
    :lifted(_) => :mended(mistakes)
    :laid(index) => :laid(index)
  }
}
