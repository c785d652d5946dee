// The screen where an order is solved.
import widgets/shortcuts
import ../input/commands { Action }
import ../input/words
import ../paint/scene { Board }
import ../rules/order { Order }
import ../state/sitting
import ../state/sounds
import ./finished { Finished }
import ./note { Note }
import ./room { Room }
import ./sayings { Sayings }
import ./stage { Stage }
import ./tools { OrderTools }

pub view Workbench(order: Order) {
  var keys = shortcuts.Listener()
  live solving = sitting.solving(order)
  live clearing = finished.clearing(@solving)
  live session = @solving.session
  live job = @session.job
  live is_lit = @solving.is_lit
  live nudged = if @session.nudge is some(:reason(:place(found))) {
    some(found.index)
  } else {
    none
  }

  fn run(action: Action) {
    before = @job.bench
    @solving.apply(action)
    if @job.bench != before { sounds.play_move(before, @job.bench) }
    if @session.awaits_enter(action) { stage.focus() }
  }

  <Room
    heading={order.customer}
    keys={commands.solving}
    can_start_over={not (@job.bench.laid().is_empty() and @session.marks.is_blank())}
    on.start_over={if @is_lit { @clearing.ask() } else { run(:start_over) }}
    on.keydown={if @keys.press(event, commands.solving) is some(action) { run(action) }}
  >
    view board() {
      <Stage
        scene={
          if @is_lit {
            :sign(copy order.answer, copy order.glows)
          } else {
            :board(Board.of_session(@session))
          }
        }
        label={
          if @is_lit { "{order.title}, in neon" } else { words.board(@job.bench, @session.marks) }
        }
        on.run={run(value)}
      />
    }
    if @is_lit {
      <Finished order={order} hints={@session.hints} on.again={@clearing.ask()}/>
    } else {
      <Note job={@job} nudged={@nudged} on.pick={run(:pick(value))}/>
      <OrderTools session={@session} on.run={run(value)}/>
      <Sayings session={@session} advice={order.advice}/>
    }
  </Room>
}
