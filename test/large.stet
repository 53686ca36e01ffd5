// Checks the main rules at a size that's beyond the other tests: a million slots, a million open
// connections, and more machines than 16 bits can number.
import slottable { Balancer, Machine, SlotTable }

import /fixtures/boards { boards }

const size = 1_000_003

fn check_shares(slots: SlotTable, machines: [Machine]) {
  var counts = Map.of(machines, machine => (copy machine.name, 0))
  for slot in 0..size {
    owner = slots.owner(slot) else panic("slot {slot} has no owner")
    counts[owner.name] += 1
  }

  total = machines.sum(machine => Int(machine.weight))
  for machine in machines {
    error = counts[machine.name] * total - size * Int(machine.weight)
    if error.abs() >= total { panic("{machine.name} doesn't have its share") }
  }
}

fn main() {
  first = boards(70_000)
  second = boards(70_000, first: 1000)
  remaining = Set.of(second.map(machine => copy machine.name))
  connections = List.filled_by(1_000_000, i => "client{i}")

  var balancer = Balancer.new(first, size)
  change = balancer.update(second, connections.map(connection => connection.bytes))
  check_shares(change.previous, first)
  check_shares(balancer.slots, second)
  if balancer.slots != SlotTable.new(second.reversed(), size) { panic("the order mattered") }

  var stranded = 0
  for connection in connections {
    home = change.previous.choose(connection) else panic("{connection} had no machine")
    if not remaining.has(home.name) {
      stranded += 1
    } else if balancer.route(connection) != home {
      panic("{connection} left {home.name}")
    }

    balancer.close(connection)
  }

  if change.stranded.size != stranded { panic("the wrong connections were reported as stranded") }
  if balancer.pin_count() != 0 { panic("a pin outlived its connection") }
}
