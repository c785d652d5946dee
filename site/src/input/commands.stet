// What a person can do at a board, and the keys that do it.
import widgets/shortcuts { Command }
import ../paint/frame { Point }
import ../rules/space { Heading }

pub type Action =
  | go(Heading)
  | change_layer
  | take_back
  | next_end
  | undo
  | redo
  | hint
  | nudge
  | pencil
  | sweep(Heading)  // Drags the pencil one cell on.
  | mirror
  | start_over
  | pick(index: Int)
  | set_down
  | press(Point)
  | drag(Point)
  | release(Point?)  // There's no point if the browser or the system took the pointer away.

pub const bending: List<Command<Action>> = [
  Command { id: :go(:left), label: "Bend left", keys: "left" },
  Command { id: :go(:right), label: "Bend right", keys: "right" },
  Command { id: :go(:up), label: "Bend up", keys: "up" },
  Command { id: :go(:down), label: "Bend down", keys: "down" },
  Command { id: :change_layer, label: "Dip or rise", keys: "d" },
  Command { id: :take_back, label: "Take back a run", keys: "backspace" },
  Command { id: :undo, label: "Undo", keys: "mod+z" },
  Command { id: :redo, label: "Redo", keys: "mod+shift+z" },
]

pub const designing: List<Command<Action>> =
  bending + [Command { id: :mirror, label: "Mirror the tube", keys: "m" }]

pub const solving: List<Command<Action>> = bending + [
  Command { id: :next_end, label: "Go to the next loose end", keys: "n" },
  Command { id: :pencil, label: "Switch between bending and marking", keys: "p" },
  Command { id: :sweep(:left), label: "Drag the pencil left", keys: "shift+left" },
  Command { id: :sweep(:right), label: "Drag the pencil right", keys: "shift+right" },
  Command { id: :sweep(:up), label: "Drag the pencil up", keys: "shift+up" },
  Command { id: :sweep(:down), label: "Drag the pencil down", keys: "shift+down" },
  Command { id: :nudge, label: "Take a nudge, or carry it out", keys: "g" },
  Command { id: :hint, label: "Take a hint", keys: "h" },
]
