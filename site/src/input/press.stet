// What a press on the board means to someone who is solving a puzzle.
import ../paint/frame { Point, point_of }
import ../rules/job { Job, Tip }
import ../rules/space { Heading }
import ./dragging { Bendable }
import ./grip { Grip }

// The loose ends under the pointer. A cell may have some on each layer, and a pin may have two.
pub fn tips_under(job: Job, pointer: Point) -> List<Tip> {
  near = job.tips().filter(tip => pointer.spot(tip.at.layer) == tip.at)
  nearest = near.min_by(tip => pointer.distance_to(point_of(tip.at)))?.at
  near.filter(tip => tip.at == nearest)
}

// Returns false if there was nothing there to press.
pub fn press(edit job: Job, pointer: Point) -> Bool {
  // A run can start in front of a loose end or behind one, so only those on its layer count here.
  if job.hand is :placing(_, at) {
    ends = job.tips().filter(tip => tip.at == pointer.spot(at.layer))
    if ends.is_empty() { return set_down(edit job, pointer, at.layer) }
    job.cycle(ends)
    return true
  }

  tips = tips_under(job, pointer)
  if job.grip() is some(grip) {
    if grip.option_under(pointer) is some(heading) and not is_hidden(grip, heading, tips, pointer) {
      return job.try_bend(heading) is none
    }

    if grip.is_under(pointer) and (tips.is_empty() or tips[0].at == grip.at) { return true }
  }

  if not tips.is_empty() {
    job.cycle(tips)
  } else if run_under(job, pointer) is some(index) {
    job.pick(index)
  } else {
    return job.is_adrift() and set_down(edit job, pointer, job.spot()?.layer else space.front)
  }

  true
}

// A loose end comes before a dotted line that only passes over or under it. If it shares a cell
// with the line's arrow, the press goes to the nearer of the two.
fn is_hidden(grip: Grip, heading: Heading, tips: [Tip], pointer: Point) -> Bool {
  to_arrow = pointer.distance_to(grip.handle(heading))
  heading.axis != :deep and tips.any(tip => pointer.distance_to(point_of(tip.at)) < to_arrow)
}

fn set_down(edit job: Job, pointer: Point, layer: Int) -> Bool {
  job.set_down(pointer.spot(layer))
  job.tip()?.at == pointer.spot(layer)
}

fn run_under(job: Job, pointer: Point) -> Int? {
  var nearest: Int? = none, least = 0.4
  for index, slot in job.bench.runs {
    run = slot else continue
    (from, to) = (point_of(run.from), point_of(run.to))
    closest = Point {
      x: pointer.x.clamp(min(from.x, to.x), max(from.x, to.x)),
      y: pointer.y.clamp(min(from.y, to.y), max(from.y, to.y)),
    }

    if pointer.distance_to(closest) < least {
      nearest = index
      least = pointer.distance_to(closest)
    }
  }

  nearest
}
