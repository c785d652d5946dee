// Runs the setter off the page's thread, since a tangled sign can keep it busy for seconds.
import worker
import ../rules/design { Design }
import ../rules/order { Order }

pub type Verdict = thinking | set(Order) | no_puzzle | too_tangled

pub fn judge(sign: Design) -> Verdict {
  if not sign.holds_a_puzzle() { return :no_puzzle }

  // If the worker's script can't be loaded, it's better to make the page wait than to give up.
  found = (await worker.run(() => sign.order())) else sign.order()
  if found is some(order) { :set(order) } else { :too_tangled }
}
