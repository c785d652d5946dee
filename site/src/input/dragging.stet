// Makes a tube follow the pointer.
import ../paint/frame { Point }
import ../rules/job { Job }
import ../rules/space { Heading, Run }
import ../rules/tube { Refusal, Tube }
import ./grip { Grip }

// Glass that can be dragged.
pub trait Bendable {
  grip(self) -> Grip?
  try_bend(edit self, heading: Heading) -> Refusal?
  retreat(edit self)
}

Job is Bendable {
  fn grip(self) -> Grip? {
    tip = try @tip()
    Grip {
      at: tip.at,
      length: @bench.puzzle.lengths[tip.index],
      open: @open_headings(),
      behind: @run_behind().map(run => if tip.is_forward { run.reversed() } else { run }),
    }
  }

  fn try_bend(edit self, heading: Heading) -> Refusal? {
    @bend(heading) catch reason { return reason }
    none
  }

  fn retreat(edit self) { @take_back() }
}

// In the studio, a tube is drawn out one cell at a time.
Tube is Bendable {
  fn grip(self) -> Grip? {
    came_from = @runs.last()?.reversed().heading()
    Grip {
      at: @end(),
      length: 1,
      open: Heading.all.filter(heading => can_grow(copy self, heading)),
      behind: came_from.map(heading => Run { from: @end(), to: @end().moved(heading, 1) }),
    }
  }

  fn try_bend(edit self, heading: Heading) -> Refusal? {
    @grow(heading) catch reason { return reason }
    none
  }

  fn retreat(edit self) { @shrink() }
}

fn can_grow(take trial: Tube, heading: Heading) -> Bool { trial.try_bend(heading) is none }

// A drag has reached a cell once it's this near the middle. That's under a half, so a pointer that
// trembles on the line between two cells doesn't keep laying a run and taking it back.
const near_enough = 0.4

// Lays or takes back runs until the tube has caught up with the pointer. This ends, since laying a
// run always brings the grip nearer to the pointer, and taking one back never moves it away.
pub fn follow<T: Bendable>(edit glass: T, pointer: Point) {
  loop {
    grip = glass.grip() else return
    (heading, distance) = grip.lean(pointer)
    if grip.behind is some(run) and run.heading() == heading {
      if distance < F64(run.length()) - near_enough { return }
      glass.retreat()
    } else if distance < F64(grip.length) - near_enough or glass.try_bend(heading) is not none {
      return
    }
  }
}

// A run that has been pulled halfway out is finished for the player, or else refused.
pub fn let_go<T: Bendable>(edit glass: T, pointer: Point) -> Refusal? {
  grip = try glass.grip()
  (heading, distance) = grip.lean(pointer)
  is_retreating = grip.behind?.heading() == heading
  if is_retreating or distance < max(F64(grip.length) / 2.0, 1.0 - near_enough) { return none }
  glass.try_bend(heading)
}
