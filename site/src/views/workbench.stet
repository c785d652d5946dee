// The screen where an order is solved.
import icons
import widgets/shortcuts
import ../input/commands { Action }
import ../input/session { Session }
import ../input/words
import ../paint/scene { Board }
import ../rules/bench { Bench }
import ../rules/catalog
import ../rules/order { Order }
import ../state/progress
import ../state/sounds
import ./note { Note }
import ./room { BarButton, Room }
import ./stage { Stage }
import ./tools { Tools }

pub view Workbench(order: Order) {
  var session = Session(progress.bench(order), order.answer, hints: progress.hints(order))
  var keys = shortcuts.Listener()
  live job = @session.job
  live is_lit = @job.bench.is_lit()

  // A new session has no history, so Undo can't erase the other tab's work.
  task follow_other_tabs {
    restart on progress.bench(order), progress.hints(order)

    (bench, hints) = (progress.bench(order), progress.hints(order))
    if bench == @job.bench and hints == @session.hints { return }
    @session = Session(bench, order.answer, hints: hints)
  }

  fn run(action: Action) {
    before = @session.job.bench
    @session.apply(action)
    if @session.job.bench != before {
      progress.save(order.id, @session.job.bench, @session.hints)
      play_sound(before, @session.job.bench)
    }

    // Enter sets a run down only while the board has the focus.
    if action is :pick(_) or @session.job.hand is :placing(_, _) { Window.focus("board") }
  }

  <Room
    heading={order.customer}
    keys={commands.solving}
    on.keydown={if @keys.press(event, commands.solving) is some(action) { run(action) }}
  >
    view buttons() {
      <BarButton
        label="Start over"
        icon={icons.rotate_ccw}
        disabled={@job.bench.laid().is_empty()}
        on.click={run(:start_over)}
      />
    }
    view board() {
      <Stage
        scene={
          if @is_lit {
            :sign(copy order.answer, copy order.glows)
          } else {
            :board(Board.of_session(@session))
          }
        }
        label={
          if @is_lit { "{order.title}, in neon" } else { "The board. {words.counts(@job.bench)}" }
        }
        on.run={run(value)}
      />
    }
    if @is_lit {
      <Finished order={order} hints={@session.hints} on.again={run(:start_over)}/>
    } else {
      <Note job={@job} on.pick={run(:pick(value))}/>
      <Tools session={@session} on.run={run(value)}/>
      <p class="message" class.remark={@session.remark is not none} role="status">
        {@session.remark else words.status(@job)}
      </p>
      <p class="advice">{order.advice}</p>
    }
  </Room>
}

fn play_sound(before: Bench, after: Bench) {
  if after.laid().first_where(run => not before.runs.has(run)) is some(run) {
    sounds.clink(run.length())
  }

  if after.is_lit() { sounds.buzz() }
}

view Finished(order: Order, hints: Int, on.again) {
  <section class="finished" role="status">
    <p>"It's lit!"</p>
    <h2 class="neon">{order.title}</h2>
    <p>"{order.puzzle.lengths.size} runs of one glass tube, bent with {words.hints(hints)}."</p>
    if catalog.after(order.id) is some(next) {
      <a class="button primary" href="?order={next.id}" autofocus>"Next order"</a>
    } else {
      <a class="button primary" href="?" autofocus>"Back to the street"</a>
    }
    <button class="ghost" on.click={on.again()}>"Bend it again"</button>
  </section>
}
