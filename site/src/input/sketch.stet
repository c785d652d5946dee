// One sitting in the studio, where a tube is bent freely, a cell at a time.
import extra/undo { History }
import ../paint/frame { Point, point_of }
import ../rules/space { Heading, Spot }
import ../rules/tube { Tube }
import ./commands { Action }
import ./dragging { Bendable }
import ./grip { Grip }
import ./words

// What an action did to the sign on the board. One that's started over, by Start over or by a Redo
// of that, belongs on the shelf. Any other action goes on with the same sign, even if it takes back
// the last run.
pub type Outcome = same_sign | started_over

// What Undo goes back to, and the outcome of the step that led there, which a Redo has again.
pub data Version { tube: Tube, outcome: Outcome }

pub type Sketch {
  pub readonly tube: Tube,

  // The tube's start is still being chosen, so the arrow keys move it.
  pub readonly is_placing: Bool,
  pub readonly remark: Text? = none,
  pub readonly history: History<Version> = History(),
  outcome: Outcome = :same_sign,
  is_dragging: Bool = false,
}
  claim @history.max_steps > 0

pub fn Sketch.new(tube: Tube) -> Sketch { Sketch { tube, is_placing: tube.runs.is_empty() } }

pub fn Sketch.grip(self) -> Grip? {
  if @is_placing { none } else { @tube.grip() }
}

pub fn Sketch.apply(edit self, action: Action) -> ignorable Outcome {
  before = Version { tube: @tube, outcome: @outcome }
  was_dragging = replace(edit @is_dragging, false)
  if action is not (:drag(_) | :release(_)) { @remark = none }
  match action {
    :go(heading) => @go(heading)
    :change_layer => if not @is_placing { @go(@tube.end().through()) }
    :take_back => if @tube.runs.is_empty() { @is_placing = true } else { @tube.shrink() }
    :undo | :redo => {
      var version = copy before
      if action == :undo { @history.undo(edit version) } else { @history.redo(edit version) }
      @tube = version.tube
      @outcome = version.outcome
    }
    :mirror => @mirror()
    :start_over => @start_at(@tube.start, is_placing: true)
    :set_down => @is_placing = false
    :press(pointer) => @press(pointer)
    :drag(pointer) => if was_dragging { @drag(pointer) }
    :release(_) | :next_end | :hint | :nudge | :pencil | :sweep(_) | :pick(_) => return :same_sign
  }

  if not @tube.runs.is_empty() { @is_placing = false }
  if @tube.runs == before.tube.runs { return :same_sign }
  if action is not (:undo | :redo) {
    @history.record(before)
    @outcome = if action == :start_over { :started_over } else { :same_sign }
  }

  if action == :undo { :same_sign } else { @outcome }
}

fn Sketch.start_at(edit self, start: Spot, is_placing: Bool) {
  @tube = Tube(@tube.grid, start) catch _ { return }
  @is_placing = is_placing
}

// Going back the way that the tube came shortens it.
fn Sketch.go(edit self, heading: Heading) {
  if @is_placing {
    @start_at(@tube.start.moved(heading, 1), is_placing: true)
  } else if @grip()?.behind?.heading() == heading {
    @tube.shrink()
  } else {
    @remark = @tube.try_bend(heading).map(reason => words.refusal(reason))
  }
}

fn Sketch.mirror(edit self) {
  @tube.mirror() catch reason { @remark = words.mirror_refusal(reason) }
}

// A press in line with the tube's end draws the tube out to there.
fn Sketch.press(edit self, pointer: Point) {
  if @grip()?.option_under(pointer) is some(heading) {
    @go(heading)
    @is_dragging = heading.axis != :deep
    return
  }

  if @tube.runs.is_empty() { @start_at(pointer.spot(space.front), is_placing: false) }
  end = @tube.end()
  target = pointer.spot(end.layer)
  if not @is_placing and (target.x == end.x or target.y == end.y) {
    @drag(point_of(target))
  } else if not @is_placing {
    @remark = "Drag from the flame, or tap a cell that's in line with it."
  }
}

fn Sketch.drag(edit self, pointer: Point) {
  dragging.follow(edit @tube, pointer)
  @is_dragging = true
}

// One Undo after Mirror gives back exactly the half that was drawn.
pub proof fn one_undo_takes_a_mirror_back(sketch: Sketch) {
  claim if sketch.after(:mirror).tube != sketch.tube {
    sketch.after(:mirror).after(:undo).tube == sketch.tube
  }
}

fn Sketch.after(self, action: Action) -> Sketch {
  var next = self
  next.apply(action)
  next
}
