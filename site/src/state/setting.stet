// Runs the setter off the page's thread, since a tangled sign can keep it busy for seconds.
import worker
import ../rules/design { Design }
import ../rules/order { Order }

pub type Verdict = thinking | set(Order) | refused

pub fn judge(sign: Design) -> Verdict {
  // If the worker's script can't be loaded, it's better to make the page wait than to give up.
  found = (await worker.run(() => sign.order())) else sign.order()
  if found is some(order) { :set(order) } else { :refused }
}
