// What's beside an order's sign once it's lit, and the question before that's cleared.
import ../input/words
import ../rules/catalog
import ../rules/order { Order }
import ../state/sitting
import ./question

pub view Finished(order: Order, hints: Int, on.again) {
  <section class="finished" role="status">
    <p>"It's lit!"</p>
    <h2 class="neon">{order.title}</h2>
    <p>"{order.puzzle.lengths.size} runs of one glass tube, bent with {words.hints(hints)}."</p>
    if catalog.after(order.id) is some(next) {
      <a class="button primary" href="?order={next.id}" autofocus>"Next order"</a>
    } else {
      <a class="button primary" href="?" autofocus>"Back to the street"</a>
    }
    <button class="ghost" on.click={on.again()}>"Bend it again"</button>
  </section>
}

pub helper clearing(solving: sitting.solving) {
  pub action ask() {
    skip if running

    if await question.is_sure("Clear this sign?", "Clear it") { solving.bend_again() }
  }

  // Once another tab has bent the sign again, there's nothing left to ask about.
  task withdraw {
    run while not solving.is_lit

    ask.stop()
  }
}
