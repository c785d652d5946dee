// The player's own signs, which the browser keeps between visits: the draft that's on the studio's
// board, and those on its shelf.
import storage
import ../rules/design { Design }
import ../rules/signs { Signs }
import ../rules/space { Spot }
import ../rules/tube { Tube }
import ./crash
import ./frozen

const blank = Design {
  tube: Tube(design.grid, Spot { x: 1, y: 1 }) catch _ { panic("that spot is on the grid") },
}

// Where the page used to save its one draft. It's only read, and only until there's newer work.
live earlier = storage.slot("draft", "")
live old_draft = Design.from_code(@earlier.value)
live saved = storage.slot("studio", Signs(@old_draft else blank), area: :unsent)
live catching_up = frozen.catch_up(@saved)

pub live draft = Design.from_code(@saved.value.board) else blank
pub live shelf = @saved.value.shelf
pub live choices = @saved.value.choices

task carry_over {
  run while crash.has_recovered

  if @saved.found is none and not @saved.is_unreadable and @old_draft is some(sign) {
    @saved.set(Signs(sign))
  }
}

pub fn revise(revised: Design) {
  seen = @draft
  @saved.change(it => it.revise(seen, revised))
}

pub fn put_up(next: Design) { @saved.change(it => it.put_up(next)) }

pub fn choose(next: Design) { @saved.change(it => it.choose(next)) }

// This can't be undone, so the caller has to ask first.
pub fn remove(shelved: Design) { @saved.change(it => it.remove(shelved)) }
