// One sitting at a puzzle. Every key, button and touch arrives here as an Action.
import extra/undo { History }
import ../paint/frame { Point }
import ../rules/bench { Bench }
import ../rules/hint
import ../rules/job { Job }
import ../rules/marks { Marks }
import ../rules/nudge { Nudge }
import ../rules/space { Heading, Spot }
import ../rules/tube { Tube }
import ../rules/work { Work }
import ./commands { Action }
import ./dragging { Bendable }
import ./pencil { Pencil }
import ./press
import ./words

// `is_second_tap` holds while the pointer has only come down on the end that was already in hand.
data Drag { pointer: Point, is_second_tap: Bool }

// What Undo goes back to.
pub data Version { job: Job, marks: Marks }

pub type Session {
  pub readonly job: Job,
  pub readonly marks: Marks,

  // There's none while the player is bending.
  pub readonly pencil: Pencil? = none,

  // A remark on the last action, which is shown in place of the usual status.
  pub readonly remark: Text? = none,
  pub readonly nudge: Nudge? = none,
  pub readonly hints: Int = 0,
  pub readonly history: History<Version> = History(),
  answer: Tube,
  drag: Drag? = none,
}

pub fn Session.new(take bench: Bench, take answer: Tube) -> Session {
  Session.resume(Work { bench, marks: Marks(bench.puzzle.grid) }, answer)
}

pub fn Session.resume(work: Work, take answer: Tube) -> Session {
  claim result.work() == work

  nudge = if work.has_nudge { some(Nudge(work.bench, work.marks, answer)) } else { none }
  Session { job: Job(work.bench), marks: work.marks, nudge, hints: work.hints, answer }
}

pub fn Session.work(self) -> Work {
  Work { bench: @job.bench, marks: @marks, hints: @hints, has_nudge: @nudge is not none }
}

// Takes up another tab's work. A new session has no history, so Undo can't erase that.
pub fn Session.follow(edit self, work: Work) {
  claim @work() == work

  if work == @work() { return }
  held = if @job.bench.is_lit() { none } else { @pencil.map(it => Pencil(it.at)) }
  self = Session { ..Session.resume(work, @answer), pencil: held }
}

pub fn Session.pulled_to(self) -> Point? { (try @job.grip()).pulled_to(try @drag?.pointer) }

// Whether the action that was just applied leaves Enter with a run to set down, or a cell to mark.
pub fn Session.awaits_enter(self, action: Action) -> Bool {
  if @pencil is none {
    action is :pick(_) or (@job.hand is :placing(_, _) and action != :nudge)
  } else {
    action is :pencil | :go(_) | :sweep(_)
  }
}

pub fn Session.apply(edit self, action: Action) {
  // No key, button or touch that arrives here can change a sign that's lit.
  claim if (old @job).bench.is_lit() { @work() == (old self).work() }

  // Hints count until the sign is lit, and nothing refunds one.
  claim @hints >= old @hints

  // A hint that changes the tube or the marks is counted, and nothing but a hint or a nudge is.
  claim if action == :hint and @has_changed_from(old self) { @hints == old @hints + 1 }
  claim if action is not (:hint | :nudge) { @hints <= max(old @hints, 0) }

  // A nudge is counted at once and changes nothing. Carrying it out is free.
  claim if action == :nudge and not (old @job).bench.is_lit() {
    if old @nudge is none {
      @hints == old @hints + 1
        and not @has_changed_from(old self)
        and @nudge == Nudge(@job.bench, @marks, @answer)
    } else {
      @hints == old @hints
    }
  }

  // No nudge shows unless it was asked for, and one stays just until a run or a mark changes.
  claim if action != :nudge or old @nudge is not none {
    @nudge == if @has_changed_from(old self) { none } else { old @nudge }
  }

  // The pencil changes no run, and whatever is marked, a bend does just what it would on the job.
  claim if old @pencil is not none
      and action is :go(_) | :sweep(_) | :set_down | :press(_) | :drag(_) | :release(_) {
    @job == old @job
  }

  claim if action is :go(heading)
      and old @pencil is none
      and (old @job).tip() is some(tip)
      and not (old @job).bench.is_lit() {
    run = tip.run(heading, @job.bench.puzzle.lengths[tip.index])
    was = (old @job).bench
    @job.bench.runs
      == if was.refusal(tip.index, run) is none {
        was.runs.with_item_at(tip.index, run)
      } else {
        was.runs
      }
  }

  if @job.bench.is_lit() { return }

  // Only a change to the tube or the marks is a step to undo, and a stroke of the pencil is just
  // one.
  before = Version { job: @job, marks: @marks }
  is_new_step = action is not (:undo | :redo) and @pencil?.goes_on(action) != true
  @perform(action)
  if @job.bench == before.job.bench and @marks == before.marks { return }
  @nudge = none
  if is_new_step { @history.record(before) }
}

// Clears a lit sign, and its count of hints. This can't be undone, so it isn't an Action.
pub fn Session.bend_again(edit self) {
  claim if (old @job).bench.is_lit() {
    @hints == 0 and @job.bench.laid().is_empty() and @marks.is_blank() and @nudge is none
  } else {
    @work() == (old self).work()
  }

  if @job.bench.is_lit() { self = Session(Bench(@job.bench.puzzle), @answer) }
}

spec fn Session.has_changed_from(self, earlier: Session) -> Bool {
  @job.bench != earlier.job.bench or @marks != earlier.marks
}

fn Session.perform(edit self, action: Action) {
  // Any action but a move ends a drag, so a key that's pressed midway isn't undone by the pointer.
  drag = @drag.take()
  if action is not (:drag(_) | :release(_)) { @remark = none }
  if edit @pencil is some(held) { held.apply(action, edit @marks) }
  match action {
    :undo | :redo => @retrace(action)
    :hint => @hint()
    :nudge => @press_nudge()
    :pencil => @switch_tools()
    :start_over => {
      @job = Job(Bench(@job.bench.puzzle))
      @marks = Marks(@marks.grid)
    }
    :pick(index) => {
      @pencil = none
      @job.pick(index)
    }
    else => if @pencil is none { @bend(action, drag) }
  }
}

fn Session.retrace(edit self, action: Action) {
  var version = Version { job: @job, marks: @marks }
  if action == :undo { @history.undo(edit version) } else { @history.redo(edit version) }
  @job = version.job
  @marks = version.marks
}

// The pencil starts where the hand is.
fn Session.switch_tools(edit self) {
  @pencil = if @pencil is none { Pencil(@job.spot() else Spot { x: 0, y: 0 }) } else { none }
}

fn Session.bend(edit self, action: Action, drag: Drag?) {
  match action {
    :go(heading) => @go(heading)
    :change_layer => if @job.spot() is some(spot) { @go(spot.through()) }
    :take_back => @job.take_back()
    :next_end => @job.next_tip()
    :set_down => if @job.hand is :placing(_, at) { @job.set_down(at) }
    :press(pointer) => @press(pointer)
    :drag(pointer) => if drag is some(held) { @move(held, pointer) }
    :release(at) => if drag is some(held) and at is some(pointer) { @release(held, pointer) }
    else => return
  }
}

fn Session.go(edit self, heading: Heading) {
  @job.aim(heading)
  @remark = @job.try_bend(heading).map(reason => words.refusal(reason))
}

fn Session.hint(edit self) {
  given = hint.give(edit @job, edit @marks, @answer) else return
  @hints += 1
  @remark = words.hint_given(given)
}

fn Session.press_nudge(edit self) {
  if @nudge is some(given) {
    @remark = given.carry_out(edit @job, edit @marks, @answer).map(it => words.hint_given(it))
  } else {
    @nudge = Nudge(@job.bench, @marks, @answer)
    @hints += 1
  }
}

fn Session.press(edit self, pointer: Point) {
  hand = @job.hand
  if not press.press(edit @job, pointer) { @remark = words.nothing_there }
  if @job.grip() is some(held) and held.is_under(pointer) {
    @drag = Drag { pointer, is_second_tap: @job.hand == hand }
  }
}

fn Session.move(edit self, drag: Drag, pointer: Point) {
  is_second_tap = drag.is_second_tap and @job.grip()?.is_under(pointer) == true
  dragging.follow(edit @job, pointer)
  @drag = Drag { pointer, is_second_tap }
}

// A second tap on a pin turns the hand to the run on its other side.
fn Session.release(edit self, drag: Drag, pointer: Point) {
  @remark = dragging.let_go(edit @job, pointer).map(reason => words.refusal(reason))
  if drag.is_second_tap { @job.cycle(press.tips_under(@job, pointer)) }
}
