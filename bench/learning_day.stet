// Times the day in day.stet on a LearningBalancer, with the same changes, connections and packets.
// The list of connections only stands in for the network. The balancer never sees it.
import random
import slottable { LearningBalancer, Machine }

import ./day { change_one, mix, new_connection, new_weight, open_connections, usual_machines }

// The clock ticks once for each connection that's replaced, so this spans five changes. That's long
// enough that no connection idles out, as none does in day.stet.
const idle_limit = u64(5 * day.closes_per_change)

fn main() {
  var rng = random.new(1)
  var machines =
    List.filled_by(usual_machines, i => Machine { name: "board{i}", weight: new_weight(edit rng) })

  var connections = List.filled_by(open_connections, _ => new_connection(edit rng))
  var balancer = LearningBalancer.new(machines, idle_limit)
  var now: u64 = 0
  for connection in connections { _ = balancer.route(connection, now, is_first: true) }

  var checksum = 0, remembered = 0, updating = 0s, counting = 0s, routing = 0s
  for number in 0..day.changes {
    started = Clock.monotonic()
    change_one(edit machines, "board{usual_machines + number}", edit rng)
    mix(edit checksum, balancer.update(machines, now).moved_slots.size)

    updated = Clock.monotonic()
    remembered += balancer.remembered_count()
    for machine in machines {
      mix(edit checksum, Int(balancer.is_safe_to_unplug(machine.name)))
    }

    counted = Clock.monotonic()
    for _ in 0..day.closes_per_change {
      now += 1
      for _ in 0..day.packets_per_close {
        machine = balancer.route(connections[rng.below(open_connections)], now, is_first: false)
        mix(edit checksum, machine?.weight else 0)
      }

      ended = rng.below(open_connections)
      balancer.close(connections[ended])
      connections[ended] = new_connection(edit rng)
      _ = balancer.route(connections[ended], now, is_first: true)
    }

    updating += updated - started
    counting += counted - updated
    routing += Clock.monotonic() - counted
  }

  Console.print(
    "The checksum is {checksum}, and it remembers {remembered / day.changes} on average."
  )
  Log.line("updates {updating.ms()} ms, counts {counting.ms()} ms, packets {routing.ms()} ms")
}
