// What Nudge has to say, and what pressing it again does.
import ./bench { Bench }
import ./hint { Hint, Mistakes }
import ./job { Job }
import ./marks { Marks }
import ./reason { Reason }
import ./survey { Survey }
import ./tube { Tube }

pub type Nudge = mistakes(Mistakes) | reason(Reason) | no_reason

// The answer is used only to count mistakes.
pub fn Nudge.new(bench: Bench, marks: Marks, answer: Tube) -> Nudge {
  spec is_its_answer = bench.puzzle.is_made_from(answer) and not answer.runs.is_empty()

  // It says that something is wrong just when something is.
  claim if is_its_answer {
    (result is :mistakes(_)) == not (bench.leads_to(answer.runs) and marks.are_true_of(answer.runs))
  }

  // A reason is true, and is the one that's found without the answer.
  claim if result is :reason(found) {
    reason.find(Survey(bench, marks)) == found
      and (if is_its_answer { found.is_true_of(answer.runs) })
  }

  mistakes = Mistakes(bench, marks, answer)
  if not mistakes.are_none() { return :mistakes(mistakes) }
  if reason.find(Survey(bench, marks)) is some(found) { :reason(found) } else { :no_reason }
}

// If the nudge has no reason to follow, this gives a hint, and returns it.
pub fn Nudge.carry_out(self, edit job: Job, edit marks: Marks, answer: Tube) -> Hint? {
  // Following a reason lays just its run, or marks just its cells.
  claim if self is :reason(:place(found)) {
    job.bench.runs == (old job).bench.runs.with_item_at(found.index, found.run)
      and marks == old marks
  }

  claim if self is :reason(:line(found)) {
    job == old job and every y in 0..marks.grid.height {
      every x in 0..marks.grid.width {
        is_named = any cell in found.glowing { cell.x == x and cell.y == y }
        marks.at(x, y) == if is_named { :glows } else { (old marks).at(x, y) }
      }
    }
  }

  match self {
    :reason(:place(found)) => {
      is_forward = found.loose_end?.is_forward else true
      job.lay(found.index, found.run, is_forward) catch _ { panic("the bench takes any place") }
    }
    :reason(:line(found)) => for cell in found.glowing { marks.set(cell, :glows) }
    :mistakes(_) | :no_reason => return hint.give(edit job, edit marks, answer)
  }

  none
}
