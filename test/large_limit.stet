// Changes the idle limit during a flood of a million connections. It's set two million times, so
// this would never finish if each went through all that's remembered.
import /fixtures/draining { drain, only_pi, send }

const flood_size = 1_000_000

fn main() {
  var balancer = only_pi()
  drain(edit balancer, 0)
  for i in 0..flood_size {
    send(edit balancer, "client{i}", 10, is_first: false, "pi")
    for limit in [u64(10), 1000] { balancer.set_idle_limit(limit, 10) }
  }

  // One in a thousand is still busy when the limit is lowered.
  for i in 0..flood_size by 1000 { send(edit balancer, "client{i}", 500, is_first: false, "pi") }
  if balancer.remembered_count() != flood_size { panic("a connection wasn't remembered") }
  for limit in [u64(100), u64.max_value()] {
    balancer.set_idle_limit(limit, 500)
    if balancer.remembered_count() != flood_size / 1000 { panic("the wrong connections ended") }
  }

  for i in 0..flood_size {
    home = if i % 1000 == 0 { "pi" } else { "rock" }
    send(edit balancer, "client{i}", 600, is_first: false, home)
  }

  if balancer.is_safe_to_unplug("pi") { panic("a busy machine was called safe") }
  balancer.set_idle_limit(0, 601)
  if not balancer.is_safe_to_unplug("pi") { panic("a drained machine wasn't called safe") }
}
