// Asking before a step that can't be undone. A Room draws the question, over its board.
import widgets/dialog

pub fn is_sure(question: Str, accept: Str) -> Bool {
  await dialog.confirm(
    question,
    detail: "This can't be undone.",
    accept: accept,
    decline: "Keep it",
    is_destructive: true,
  )
}
