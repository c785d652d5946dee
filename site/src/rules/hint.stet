// The help that looks at the answer: finding a player's mistakes, and mending them.
import ./bench { Bench }
import ./job { Job }
import ./marks { Marks }
import ./tube { Tube }
import ./space { Spot }

// How many of each are wrong.
pub data Mistakes { runs: Int, marks: Int }

pub fn Mistakes.new(bench: Bench, marks: Marks, answer: Tube) -> Mistakes {
  claim result.runs >= 0 and result.marks >= 0
  claim if bench.puzzle.is_made_from(answer) { (result.runs == 0) == bench.leads_to(answer.runs) }
  claim (result.marks == 0) == marks.are_true_of(answer.runs)

  wrong = marks.grid.spots(space.front).filter(cell => marks.is_wrong(cell.x, cell.y, answer.runs))
  prove every y in 0..marks.grid.height {
    every x in 0..marks.grid.width {
      wrong.has(Spot { x, y }) == not marks.is_true(x, y, answer.runs)
    }
  }

  indexes = List.filled_by(answer.runs.size, index => index)
  Mistakes { runs: indexes.count(index => bench.is_wrong(index, answer.runs)), marks: wrong.size }
}

pub fn Mistakes.are_none(self) -> Bool { @runs == 0 and @marks == 0 }

pub type Hint = mended(Mistakes) | laid(index: Int)

// Takes off every wrong run and mark. If there's none, this lays one more run. All that a hint
// promises is claimed here.
pub fn give(edit job: Job, edit marks: Marks, answer: Tube) -> Hint? {
  spec is_its_answer = (old job).bench.puzzle.is_made_from(answer)

  claim job.bench.puzzle == (old job).bench.puzzle

  // A hint leaves nothing wrong, and takes off no run or mark that was right.
  claim if is_its_answer {
    job.bench.leads_to(answer.runs) and marks.are_true_of(answer.runs)
  }

  claim if is_its_answer {
    every index, was in (old job).bench.runs {
      if was == answer.runs[index] { job.bench.runs[index] == was }
    }
  }

  claim every y in 0..marks.grid.height {
    every x in 0..marks.grid.width {
      if (old marks).is_true(x, y, answer.runs) { marks.at(x, y) == (old marks).at(x, y) }
    }
  }

  // It reports the mistakes that there were, and lays a run only if there were none.
  claim if result is some(:mended(wrong)) {
    wrong == Mistakes((old job).bench, old marks, answer) and not wrong.are_none()
  } else {
    (old marks).are_true_of(answer.runs) and every index, run in answer.runs {
      (old job).bench.run(index) is none or (old job).bench.run(index) == run
    }
  }

  // It gives away no run but the one that it reports, and does nothing if it reports nothing.
  claim every index, laid in job.bench.runs {
    laid is none or laid == (old job).bench.runs[index] or result == Hint.laid(index)
  }

  claim if result is none { job.bench == (old job).bench and marks == old marks }

  // It always helps with an unfinished tube, and changes that unless it has marks to rub out.
  claim if is_its_answer and not (old job).bench.is_whole() {
    result is not none
      and (if (old marks).are_true_of(answer.runs) { job.bench.runs != (old job).bench.runs })
  }

  mistakes = Mistakes(job.bench, marks, answer)
  if mistakes.marks > 0 { marks.rub_out_wrong(answer.runs) }
  if mistakes.runs > 0 { job.lift_wrong(answer.runs) }
  if not mistakes.are_none() { return :mended(mistakes) }

  job.find_tip()
  tip = try job.tip()
  job.lay(tip.index, answer.runs[tip.index], tip.is_forward) catch _ {
    panic("a run of the answer fits with the rest of the answer")
  }

  :laid(tip.index)
}
