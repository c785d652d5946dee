// The sign that's being made in the studio, which the browser keeps between visits.
import json
import storage
import ../rules/design { Design }
import ../rules/space { Spot }
import ../rules/tube { Tube }

live code = storage.slot("draft", "", from_text: read_code)

// The slot sets aside whatever this refuses, before it saves over it.
fn read_code(saved: Str) -> Text? {
  text = try json.try_decode<Text>(saved)
  if Design.from_code(text) is none { none } else { text }
}

const blank = Design {
  tube: Tube(design.grid, Spot { x: 1, y: 1 }) catch _ { panic("that spot is on the grid") },
}

pub live sign = Design.from_code(@code.value) else blank

// A tab that's frozen, or in the back/forward cache, doesn't hear what other tabs save.
task catch_up {
  loop {
    await Window.wait_for(["visibilitychange"])
    @code.read_again()
  }
}

pub fn save(draft: Design) { @code.set(draft.code()) }
