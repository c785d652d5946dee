// The screen where an order is solved.
import ./note { Note }
import ./picture { Picture }
import ./room { Room }
import ../paint/scene { Board }
import ../rules/bench { Bench }
import ../rules/order { Order }

pub view Workbench(order: Order) {
  <Room heading={order.customer}>
    view buttons() {}
    view board() {
      <Picture
        scene={:board(Board.of_bench(Bench(order.puzzle)))}
        role="img"
        aria-label="The board"
      />
    }
    <Note puzzle={order.puzzle}/>
  </Room>
}
