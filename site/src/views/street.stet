// The first screen: the shop's own sign, and its orders.
import ../input/words
import ../paint/scene { Board, Scene }
import ../rules/catalog
import ../rules/order { Order }
import ../rules/route
import ../state/progress
import ./picture { Picture }

const shop_route =
  "14x20 0,5 U2 R1 B U1 F U1 R1 U1 R2 D1 R1 D3 L1 D1 L1 D1 L1 D4 R1 D1 R1 D1 R5 U1 "
    + "R2 U1 R2 U1 L2 U1 L1 U1 L4 D1 L1 D1 R1 D1 R3 B D3 L3 F D6 L1 B U3 R2 F R2 U1 L1 U2"

const shop_sign = Scene.sign(
  route.parse(shop_route) else panic("the shop's sign has a faulty route"),
  [:amber, :pink, :blue, :blue],
)

pub view Street() {
  live lit_count = catalog.orders.count(order => progress.has_lit(order))
  live next = catalog.orders.first_where(order => not progress.has_lit(order))

  <title>"Bending the Glass Flamingo"</title>
  <main class="street">
    <header class="shopfront">
      <div class="pitch">
        <h1 class="neon"><span class="neon">"Bending the "</span>"Glass Flamingo"</h1>
        <p>
          "The sign maker's note gives the length of every straight run of the tube. It doesn't say "
          "which way a single bend turns. Work that out, and the sign lights up."
        </p>
        if @next is some(order) {
          <a class="button primary" href="?order={order.id}">
            if @lit_count == 0 { "Light your first sign" } else { "Take the next order" }
          </a>
        } else {
          <p class="neon">"The whole street is lit."</p>
        }
      </div>
      <div class="window">
        <Picture scene={shop_sign} flickers={true} role="img" aria-label="A neon flamingo"/>
      </div>
    </header>
    <section aria-labelledby="orders">
      <header>
        <h2 id="orders">"Tonight's orders"</h2>
        <p class="tally">"{@lit_count} of {catalog.orders.size} lit"</p>
      </header>
      <ol class="orders">
        for order in catalog.orders key order.id { <li><Card order={order}/></li> }
        <li>
          <a class="order own" href="?room=studio">
            <div class="thumbnail">
              <span class="neon" aria-hidden="true">"Your name here"</span>
            </div>
            <strong>"Bend your own"</strong>
            <small>"Make a puzzle for a friend"</small>
          </a>
        </li>
      </ol>
    </section>
  </main>
}

view Card(order: Order) {
  live bench = progress.bench(order)
  live is_lit = progress.has_lit(order)
  live scene: Scene = if @is_lit {
    :sign(order.answer, order.glows)
  } else {
    :board(Board.of_bench(@bench))
  }

  <a class="order" href="?order={order.id}">
    <div class="thumbnail"><Picture scene={@scene} aria-hidden="true"/></div>
    <strong>{order.customer}</strong>
    <small>
      if progress.fewest_hints(order) is some(hints) {
        "{order.title}, with {words.hints(hints)}"
      } else if @bench.laid().is_empty() {
        "{@bench.runs.size} runs"
      } else {
        "{@bench.laid().size} of {@bench.runs.size} runs laid"
      }
    </small>
  </a>
}
