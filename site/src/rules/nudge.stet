// What Nudge has to say, and what pressing it again does.
import ./bench { Bench }
import ./hint { Hint, Mistakes }
import ./job { Job }
import ./marks { Marks }
import ./reason { Reason }
import ./survey { Survey }
import ./tube { Tube }

pub type Nudge = mistakes(Mistakes) | reason(Reason) | no_reason

// The answer is used only to count mistakes.
pub fn Nudge.new(bench: Bench, marks: Marks, answer: Tube) -> Nudge {
  mistakes = Mistakes(bench, marks, answer)
  if not mistakes.are_none() { return :mistakes(mistakes) }
  if reason.find(Survey(bench, marks)) is some(found) { :reason(found) } else { :no_reason }
}

// If the nudge has no reason to follow, this gives a hint, and returns it.
pub fn Nudge.carry_out(self, edit job: Job, edit marks: Marks, answer: Tube) -> Hint? {
  match self {
    :reason(:place(found)) => {
      is_forward = found.loose_end?.is_forward else true
      job.lay(found.index, found.run, is_forward) catch _ { panic("the bench takes any place") }
    }
    :reason(:line(found)) => for cell in found.glowing { marks.set(cell, :glows) }
    :mistakes(_) | :no_reason => return hint.give(edit job, edit marks, answer)
  }

  none
}
