// The screen where an order is solved.
import icons { Icon }
import widgets/shortcuts
import ../input/commands { Action }
import ./note { Note }
import ./stage { Stage }
import ./room { Room }
import ../input/session { Session }
import ../input/words
import ../paint/scene { Board }
import ../rules/bench { Bench }
import ../rules/catalog
import ../rules/job { Job }
import ../rules/order { Order }

pub view Workbench(order: Order) {
  var session = Session(Bench(order.puzzle))
  var keys = shortcuts.Listener()
  live job = @session.job
  live is_lit = @job.bench.is_lit()

  fn run(action: Action) {
    @session.apply(action)
    if action is :pick(_) { Window.focus("board") }
  }

  <Room
    heading={order.customer}
    on.keydown={if @keys.press(event, commands.solving) is some(action) { run(action) }}
  >
    view buttons() {}
    view board() {
      <Stage
        scene={
          if @is_lit {
            :sign(order.answer, order.glows)
          } else {
            :board(Board.of_session(@session))
          }
        }
        label={
          if @is_lit { "{order.title}, in neon" } else { "The board. {words.counts(@job.bench)}" }
        }
        on.run={run(value)}
      />
    }
    if @is_lit {
      <Finished order={order}/>
    } else {
      <Note job={@job} on.pick={run(:pick(value))}/>
      <Tools job={@job} on.run={run(value)}/>
      <p class="message" class.remark={@session.remark is not none} role="status">
        {@session.remark else words.status(@job)}
      </p>
      <p class="advice">{order.advice}</p>
    }
  </Room>
}

view Tools(job: Job, on.run: Action) {
  live through = job.spot()?.through()
  live can_change_layer =
    job.hand is :placing(_, _) or job.open_headings().any(it => it == @through)

  <div class="tools">
    <button disabled={not @can_change_layer} on.click={on.run(:change_layer)}>
      if @through == :rise {
        <Icon name={icons.arrow_up_left}/>"Rise"
      } else {
        <Icon name={icons.arrow_down_right}/>"Dip"
      }
    </button>
    <button disabled={job.run_behind() is none} on.click={on.run(:take_back)}>
      <Icon name={icons.delete}/>"Take back"
    </button>
    <button disabled={job.tips().is_empty()} on.click={on.run(:next_end)}>
      <Icon name={icons.flame}/>"Next end"
    </button>
  </div>
}

view Finished(order: Order) {
  <section class="finished" role="status">
    <p>"It's lit!"</p>
    <h2 class="neon">{order.title}</h2>
    <p>"{order.puzzle.lengths.size} runs of one glass tube, for {order.customer}."</p>
    if catalog.after(order.id) is some(next) {
      <a class="button primary" href="?order={next.id}" autofocus>"Next order"</a>
    } else {
      <a class="button primary" href="?" autofocus>"Back to the street"</a>
    }
  </section>
}
