// A sitting at a board, kept in step with the browser's saves: each move is saved, and another
// tab's is taken up.
import ../input/commands { Action }
import ../input/session { Session }
import ../input/sketch { Sketch }
import ../rules/design { Design }
import ../rules/order { Order }
import ./own_signs
import ./progress

pub helper solving(order: Order) {
  pub var session = Session.resume(progress.work(order), order.answer)
  pub live is_lit = @session.job.bench.is_lit()

  task follow_other_tabs {
    restart on progress.work(order)

    @session.follow(progress.work(order))
  }

  pub fn apply(action: Action) {
    before = @session.work()
    @session.apply(action)
    if @session.work() != before { progress.save(order.id, @session.work()) }
  }

  pub fn bend_again() {
    @session.bend_again()
    progress.save(order.id, @session.work())
  }
}

pub helper designing() {
  pub var sketch = Sketch(own_signs.draft.tube)
  pub var is_lit = false

  // A new sketch has no history, so Undo can't erase another tab's work, or cut back a chosen sign.
  fn start_afresh() {
    @sketch = Sketch(own_signs.draft.tube)
    @is_lit = false
  }

  task follow_other_tabs {
    restart on own_signs.draft.tube

    if own_signs.draft.tube != @sketch.tube { start_afresh() }
  }

  task follow_choices {
    restart on own_signs.choices

    start_afresh()
  }

  pub fn apply(action: Action) {
    outcome = @sketch.apply(action)
    sign = Design { ..own_signs.draft, tube: @sketch.tube }
    match outcome {
      :started_over => own_signs.put_up(sign)
      :same_sign => if sign != own_signs.draft { own_signs.revise(sign) }
    }
  }

  pub fn switch_on() { @is_lit = true }

  pub fn switch_off() { @is_lit = false }
}
