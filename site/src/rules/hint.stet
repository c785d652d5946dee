// The help that looks at the answer: finding a player's mistakes, and mending them.
import ./bench { Bench }
import ./job { Job }
import ./marks { Marks }
import ./tube { Tube }
import ./space

// How many of each are wrong.
pub data Mistakes { runs: Int, marks: Int }

pub fn Mistakes.new(bench: Bench, marks: Marks, answer: Tube) -> Mistakes {
  indexes = List.filled_by(answer.runs.size, index => index)
  Mistakes {
    runs: indexes.count(index => bench.run(index) is some(run) and run != answer.runs[index]),
    marks: marks.grid.spots(space.front).count(cell => marks.is_wrong(cell.x, cell.y, answer.runs)),
  }
}

pub fn Mistakes.are_none(self) -> Bool { @runs == 0 and @marks == 0 }

pub type Hint = mended(Mistakes) | laid(index: Int)

// Takes off every wrong run and mark. If there's none, this lays one more run.
pub fn give(edit job: Job, edit marks: Marks, answer: Tube) -> Hint? {
  mistakes = Mistakes(job.bench, marks, answer)
  marks.rub_out_wrong(answer.runs)
  if mistakes.runs == 0 and mistakes.marks > 0 { return :mended(mistakes) }
  match try job.hint(answer) {
    :lifted(_) => :mended(mistakes)
    :laid(index) => :laid(index)
  }
}
