// One sitting at a puzzle. Every key, button and touch arrives here as an Action.
import extra/undo { History }
import ../paint/frame { Point }
import ../rules/bench { Bench }
import ../rules/job { Job }
import ../rules/space { Heading }
import ../rules/tube { Tube }
import ./commands { Action }
import ./dragging { Bendable }
import ./press
import ./words

// `is_second_tap` holds while the pointer has only come down on the end that was already in hand.
data Drag { pointer: Point, is_second_tap: Bool }

pub type Session {
  pub readonly job: Job,

  // A remark on the last action, which is shown in place of the usual status.
  pub readonly remark: Text? = none,
  pub readonly hints: Int = 0,
  pub readonly history: History<Job> = History(),
  answer: Tube,
  drag: Drag? = none,
}

pub fn Session.new(take bench: Bench, take answer: Tube, hints: Int = 0) -> Session {
  Session { job: Job(bench), answer, hints }
}

pub fn Session.pulled_to(self) -> Point? { (try @job.grip()).pulled_to(try @drag?.pointer) }

pub fn Session.apply(edit self, action: Action) {
  // Hints count until the sign is lit, and nothing refunds one.
  spec is_bent_again = (old @job).bench.is_lit() and action == :start_over
  claim if is_bent_again {
    @hints == 0 and @job.bench.laid().is_empty()
  } else {
    @hints >= old @hints
  }

  // A hint that changes the tube is counted, and nothing but a hint is.
  claim if action == :hint and @job.bench != (old @job).bench { @hints == old @hints + 1 }
  claim if action != :hint { @hints <= max(old @hints, 0) }

  if @job.bench.is_lit() {
    if action == :start_over { self = Session(Bench(@job.bench.puzzle), @answer) }
    return
  }

  // Only a change to the tube is a step to undo. A move of the hand isn't.
  before = @job
  @perform(action)
  if @job.bench != before.bench and action is not (:undo | :redo) { @history.record(before) }
}

fn Session.perform(edit self, action: Action) {
  // Any action but a move ends a drag, so a key that's pressed midway isn't undone by the pointer.
  drag = @drag.take()
  if action is not (:drag(_) | :release(_)) { @remark = none }
  match action {
    :go(heading) => @go(heading)
    :change_layer => if @job.spot() is some(spot) { @go(spot.through()) }
    :take_back => @job.take_back()
    :next_end => @job.next_tip()
    :undo => @history.undo(edit @job)
    :redo => @history.redo(edit @job)
    :hint => @hint()
    :start_over => @job = Job(Bench(@job.bench.puzzle))
    :pick(index) => @job.pick(index)
    :set_down => if @job.hand is :placing(_, at) { @job.set_down(at) }
    :press(pointer) => @press(pointer)
    :drag(pointer) => if drag is some(held) { @move(held, pointer) }
    :release(at) => if drag is some(held) and at is some(pointer) { @release(held, pointer) }
  }
}

fn Session.go(edit self, heading: Heading) {
  @job.aim(heading)
  @remark = @job.try_bend(heading).map(reason => words.refusal(reason))
}

fn Session.hint(edit self) {
  help = @job.hint(@answer) else return
  @hints += 1
  @remark = words.help(help)
}

fn Session.press(edit self, pointer: Point) {
  hand = @job.hand
  if not press.press(edit @job, pointer) { @remark = words.nothing_there }
  if @job.grip() is some(held) and held.is_under(pointer) {
    @drag = Drag { pointer, is_second_tap: @job.hand == hand }
  }
}

fn Session.move(edit self, drag: Drag, pointer: Point) {
  is_second_tap = drag.is_second_tap and @job.grip()?.is_under(pointer) == true
  dragging.follow(edit @job, pointer)
  @drag = Drag { pointer, is_second_tap }
}

// A second tap on a pin turns the hand to the run on its other side.
fn Session.release(edit self, drag: Drag, pointer: Point) {
  @remark = dragging.let_go(edit @job, pointer).map(reason => words.refusal(reason))
  if drag.is_second_tap { @job.cycle(press.tips_under(@job, pointer)) }
}
