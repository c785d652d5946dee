// The sign that's being made in the studio, and the shelf, which the browser keeps between visits.
import storage
import widgets/dialog
import ../rules/design { Design }
import ../rules/signs { Signs }
import ../rules/space { Spot }
import ../rules/tube { Tube }
import ./crash

const blank = Design {
  tube: Tube(design.grid, Spot { x: 1, y: 1 }) catch _ { panic("that spot is on the grid") },
}

// Where the page used to save its one draft. It's only read, and only until there's newer work.
live earlier = storage.slot("draft", "")
live old_draft = Design.from_code(@earlier.value)
live saved = storage.slot("studio", Signs(@old_draft else blank), area: :unsent)

pub live sign = Design.from_code(@saved.value.board) else blank
pub live shelf = @saved.value.shelf
pub live choices = @saved.value.choices

task carry_over {
  run while crash.has_recovered

  if @saved.found is none and not @saved.is_unreadable and @old_draft is some(draft) {
    @saved.set(Signs(draft))
  }
}

// A tab that's frozen, or in the back/forward cache, doesn't hear what other tabs save.
task catch_up {
  loop {
    await Window.wait_for(["visibilitychange"])
    @saved.read_again()
  }
}

pub fn save(draft: Design) {
  seen = @sign
  @saved.change(it => it.revise(seen, draft))
}

pub fn put_up(next: Design) { @saved.change(it => it.put_up(next)) }

pub fn choose(next: Design) { @saved.change(it => it.choose(next)) }

// This is the only way to remove a sign. The screen has to draw a <dialog.ConfirmDialog/>.
pub action ask_to_remove(shelved: Design) {
  skip if running

  is_sure = await dialog.confirm(
    "Remove “{shelved.shown_title()}” from the shelf?",
    detail: "This can't be undone.",
    accept: "Remove",
    decline: "Keep it",
    is_destructive: true,
  )
  if is_sure { @saved.change(it => it.remove(shelved)) }
}
