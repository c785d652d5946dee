// The screen where an order is solved.
import icons
import widgets/shortcuts
import ../input/commands { Action }
import ../input/reasons
import ../input/words
import ../paint/scene { Board }
import ../rules/catalog
import ../rules/order { Order }
import ../state/sitting
import ../state/sounds
import ./note { Note }
import ./question
import ./room { BarButton, Room }
import ./stage { Stage }
import ./tools { Tools }

pub view Workbench(order: Order) {
  live solving = sitting.solving(order)
  live session = @solving.session
  var keys = shortcuts.Listener()
  live job = @session.job
  live is_lit = @solving.is_lit
  live nudged = if @session.nudge is some(:reason(:place(found))) {
    some(found.index)
  } else {
    none
  }

  live status = if @session.pencil is some(pencil) {
    words.pencil_status(pencil.at, @session.marks, @job.bench)
  } else {
    words.status(@job)
  }

  // If another tab has bent the sign again, a yes would be about a sign that's gone.
  task withdraw_question {
    run while not @is_lit

    ask_to_bend_again.stop()
  }

  // A small desk hasn't room for both the note and a nudge.
  task show_nudge {
    restart on @session.nudge

    if @session.nudge is none { Window.scroll("desk", 0, 0) } else { Window.scroll_to("nudge") }
  }

  fn run(action: Action) {
    before = @job.bench
    @solving.apply(action)
    if @job.bench != before { sounds.play_move(before, @job.bench) }
    if @session.awaits_enter(action) { stage.focus() }
  }

  action ask_to_bend_again() {
    skip if running

    if await question.is_sure("Clear this sign?", "Clear it") { @solving.bend_again() }
  }

  <Room
    heading={order.customer}
    keys={commands.solving}
    on.keydown={if @keys.press(event, commands.solving) is some(action) { run(action) }}
  >
    view buttons() {
      <BarButton
        label="Start over"
        icon={icons.rotate_ccw}
        disabled={@job.bench.laid().is_empty() and @session.marks.is_blank()}
        on.click={if @is_lit { ask_to_bend_again() } else { run(:start_over) }}
      />
    }
    view board() {
      <Stage
        scene={
          if @is_lit {
            :sign(copy order.answer, copy order.glows)
          } else {
            :board(Board.of_session(@session))
          }
        }
        label={
          if @is_lit { "{order.title}, in neon" } else { words.board(@job.bench, @session.marks) }
        }
        on.run={run(value)}
      />
    }
    if @is_lit {
      <Finished order={order} hints={@session.hints} on.again={ask_to_bend_again()}/>
    } else {
      <Note job={@job} nudged={@nudged} on.pick={run(:pick(value))}/>
      <Tools class="dock" session={@session} on.run={run(value)}/>
      <div class="sayings">
        <div role="status">
          if @session.nudge is some(given) {
            <div id="nudge" class="nudge">
              <p class="reason">{reasons.explain(given, order.puzzle, @session.marks)}</p>
              <p class="offer">{reasons.offer(given)}</p>
            </div>
          }
        </div>
        <p class="message" class.remark={@session.remark is not none} role="status">
          {@session.remark else @status}
        </p>
        if @session.nudge is none { <p class="advice">{order.advice}</p> }
      </div>
    }
  </Room>
}

view Finished(order: Order, hints: Int, on.again) {
  <section class="finished" role="status">
    <p>"It's lit!"</p>
    <h2 class="neon">{order.title}</h2>
    <p>"{order.puzzle.lengths.size} runs of one glass tube, bent with {words.hints(hints)}."</p>
    if catalog.after(order.id) is some(next) {
      <a class="button primary" href="?order={next.id}" autofocus>"Next order"</a>
    } else {
      <a class="button primary" href="?" autofocus>"Back to the street"</a>
    }
    <button class="ghost" on.click={on.again()}>"Bend it again"</button>
  </section>
}
