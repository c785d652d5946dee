// The sign that's being made in the studio, which the browser keeps between visits.
import json
import storage
import ../rules/design { Design }
import ../rules/space { Spot }
import ../rules/tube { Tube }
import ./crash

// Where the page used to save. It's only read, and only counts until there's a newer draft.
live earlier = storage.slot("draft", "", from_text: read_code)
live code = storage.slot("draft", @earlier.value, from_text: read_code, area: :unsent)

task carry_over {
  run while crash.has_recovered

  if @code.found is none and not @code.is_unreadable and @earlier.found is some(older) {
    @code.set(older)
  }
}

// The slot sets aside whatever this refuses, before it saves over it.
fn read_code(saved: Str) -> Text? {
  text = try json.try_decode<Text>(saved)
  if Design.from_code(text) is none { none } else { text }
}

const blank = Design {
  tube: Tube(design.grid, Spot { x: 1, y: 1 }) catch _ { panic("that spot is on the grid") },
}

pub live sign = Design.from_code(@code.value) else blank

// A tab that's frozen, or in the back/forward cache, doesn't hear what other tabs save.
task catch_up {
  loop {
    await Window.wait_for(["visibilitychange"])
    @code.read_again()
  }
}

pub fn save(draft: Design) { @code.set(draft.code()) }
