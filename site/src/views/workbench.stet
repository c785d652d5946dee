// The screen where an order is solved.
import icons { Icon }
import widgets/shortcuts
import ./commands { Action }
import ./note { Note }
import ./picture { Picture }
import ./room { Room }
import ./words
import ../paint/scene { Board, Scene }
import ../rules/bench { Bench }
import ../rules/catalog
import ../rules/job { Job }
import ../rules/order { Order }
import ../rules/space { Heading }

pub view Workbench(order: Order) {
  var job = Job(Bench(order.puzzle))
  var complaint = ""
  var keys = shortcuts.Listener()
  live is_lit = @job.bench.is_lit()
  live scene: Scene = if @is_lit {
    :sign(order.answer, order.glows)
  } else {
    :board(Board.of_job(@job))
  }

  fn go(heading: Heading) {
    @job.aim(heading)
    @job.bend(heading) catch reason { @complaint = words.refusal(reason) }
  }

  fn run(action: Action) {
    if @is_lit { return }
    @complaint = ""
    match action {
      :go(heading) => go(heading)
      :change_layer => if @job.spot() is some(spot) { go(spot.through()) }
      :take_back => @job.take_back()
      :next_end => @job.next_tip()
    }
  }

  fn pick(index: Int) {
    @complaint = ""
    @job.pick(index)
    Window.focus("board")
  }

  <Room
    heading={order.customer}
    on.keydown={if @keys.press(event, commands.solving) is some(action) { run(action) }}
  >
    view buttons() {}
    view board() {
      <Picture
        id="board"
        scene={@scene}
        flickers={true}
        tabindex="0"
        role="img"
        aria-label={
          if @is_lit { "{order.title}, in neon" } else { "The board. {words.counts(@job.bench)}" }
        }
        on.keydown.enter={if @job.hand is :placing(_, at) { @job.set_down(at) }}
      />
    }
    if @is_lit {
      <Finished order={order}/>
    } else {
      <Note job={@job} on.pick={pick(value)}/>
      <Tools job={@job} on.run={run(value)}/>
      <p class="message" class.complaint={@complaint != ""} role="status">
        {if @complaint != "" { @complaint } else { words.status(@job) }}
      </p>
      <p class="advice">{order.advice}</p>
    }
  </Room>
}

view Tools(job: Job, on.run: Action) {
  live through = job.spot()?.through()
  live can_change_layer =
    job.hand is :placing(_, _) or job.open_headings().any(it => it == @through)

  <div class="tools">
    <button disabled={not @can_change_layer} on.click={on.run(:change_layer)}>
      if @through == :rise {
        <Icon name={icons.arrow_up_left}/>"Rise"
      } else {
        <Icon name={icons.arrow_down_right}/>"Dip"
      }
    </button>
    <button disabled={job.run_behind() is none} on.click={on.run(:take_back)}>
      <Icon name={icons.delete}/>"Take back"
    </button>
    <button disabled={job.tips().is_empty()} on.click={on.run(:next_end)}>
      <Icon name={icons.flame}/>"Next end"
    </button>
  </div>
}

view Finished(order: Order) {
  <section class="finished" role="status">
    <p>"It's lit!"</p>
    <h2 class="neon">{order.title}</h2>
    <p>"{order.puzzle.lengths.size} runs of one glass tube, for {order.customer}."</p>
    if catalog.after(order.id) is some(next) {
      <a class="button primary" href="?order={next.id}" autofocus>"Next order"</a>
    } else {
      <a class="button primary" href="?" autofocus>"Back to the street"</a>
    }
  </section>
}
