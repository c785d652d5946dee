// The sign that's being made in the studio, which the browser keeps between visits.
import storage
import ../rules/design { Design }
import ../rules/space { Spot }
import ../rules/tube { Tube }

live code = storage.slot("draft", "")

pub fn load() -> Design {
  Design.from_code(@code.value) else Design {
    tube: Tube(design.grid, Spot { x: 1, y: 1 }) catch _ { panic("that spot is on the grid") },
  }
}

pub fn save(draft: Design) { @code.set(draft.code()) }
