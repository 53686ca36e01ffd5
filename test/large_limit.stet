// Changes the idle limit during a flood of a million connections. It's set two million times, so
// this would never finish if each went through all that's remembered.
import slottable { LearningBalancer, Machine }

const flood_size = 1_000_000

fn expect_home(edit balancer: LearningBalancer, connection: Str, time: u64, home: Str) {
  if balancer.route(connection, time, is_first: false)?.name != home {
    panic("{connection} didn't go to {home} at {time}")
  }
}

fn main() {
  pi = Machine { name: "pi", weight: 1 }
  var balancer = LearningBalancer.new([pi], 100)
  _ = balancer.update([Machine { ..pi, weight: 0 }, Machine { name: "rock", weight: 1 }], 0)
  for i in 0..flood_size {
    expect_home(edit balancer, "client{i}", 10, "pi")
    for limit in [u64(10), 1000] { balancer.set_idle_limit(limit, 10) }
  }

  // One in a thousand is still busy when the limit is lowered.
  for i in 0..flood_size by 1000 { expect_home(edit balancer, "client{i}", 500, "pi") }
  if balancer.remembered_count() != flood_size { panic("a connection wasn't remembered") }
  for limit in [u64(100), u64.max_value()] {
    balancer.set_idle_limit(limit, 500)
    if balancer.remembered_count() != flood_size / 1000 { panic("the wrong connections ended") }
  }

  for i in 0..flood_size {
    expect_home(edit balancer, "client{i}", 600, if i % 1000 == 0 { "pi" } else { "rock" })
  }

  if balancer.is_safe_to_unplug("pi") { panic("a busy machine was called safe") }
  balancer.set_idle_limit(0, 601)
  if not balancer.is_safe_to_unplug("pi") { panic("a drained machine wasn't called safe") }
}
