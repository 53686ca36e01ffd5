// Checks a LearningBalancer at a size that's beyond the other tests: a million slots, a million
// open connections that nearly all have to be remembered, and more machines than 16 bits can
// number.
import slottable { LearningBalancer, Machine }

import /fixtures/boards { boards }

const size = 1_000_003
const idle_limit = 100

// The original machines are draining, and their successors are numbered from `first`.
fn with_successors(first: Int) -> List<Machine> {
  boards(70_000, weight: 0) + boards(1000, first, weight: 1)
}

fn main() {
  connections = List.filled_by(1_000_000, i => "client{i}")
  var balancer = LearningBalancer.new(boards(70_000, weight: 1), idle_limit, size)
  for connection in connections { _ = balancer.route(connection, 0, is_first: true) }

  // All the machines are drained, and then their successors change while the connections are busy.
  first = balancer.update(with_successors(70_000), 10).previous
  for time in [u64(100), 200] {
    for connection in connections {
      home = first.choose(connection) else panic("{connection} had no machine")
      if balancer.route(connection, time, is_first: false)?.name != home.name {
        panic("{connection} left {home.name}")
      }
    }

    _ = balancer.update(with_successors(70_000 + Int(time)), time)
    if balancer.remembered_count() != connections.size { panic("a connection wasn't remembered") }
    if balancer.is_safe_to_unplug("board0") { panic("a busy machine was called safe") }
  }

  balancer.advance(301)
  if balancer.remembered_count() != 0 { panic("an idle connection was remembered") }
  if not balancer.is_safe_to_unplug("board0") { panic("a drained machine wasn't called safe") }
}
