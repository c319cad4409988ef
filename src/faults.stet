// What faults do to a message.
import random
import ./scenario { Link, Member }

pub table Loss | text: Str {
  link_cut     | "the link was cut"
  dropped      | "the link dropped it"
  node_down    | "the receiver was down"
}

// When a message reaches the far end of a link, and why it's lost, if it is. A cut takes any
// message that's on the link, but the other faults only affect those sent while they're in force.
pub fn cross(
  link: Link,
  receiver: Member,
  sent: Duration,
  edit luck: random.Rng,
) -> (Duration, Loss?) {
  var arrives = sent + link.delay, is_dropped = false
  for (window, fault) in link.faults {
    if not window.touches(sent, sent) { continue }
    match fault {
      :slow(extra) => arrives += extra
      :lossy(percent) => if luck.below(100) < percent { is_dropped = true }
      :cut => {}
    }
  }

  is_cut = link.faults.any(((window, fault)) => fault is :cut and window.touches(sent, arrives))
  if is_cut { return (arrives, :link_cut) }
  if is_dropped { return (arrives, :dropped) }
  if receiver.is_down(arrives) { return (arrives, :node_down) }
  (arrives, none)
}
