// Follows a thousand connections while boards join a cluster, drain and are unplugged.
import slottable { Balancer, Machine }

const zero = Machine { name: "zero", weight: 1 }
const pi = Machine { name: "pi", weight: 4 }
const rock = Machine { name: "rock", weight: 8 }

// This is small enough to draw on one line. A real cluster would use the default size.
const table_size = 61

fn main() {
  var balancer = Balancer.new([zero, pi], table_size)
  Console.print("Two boards share 1000 connections.")
  print_table(balancer)

  connections = List.filled_by(1000, i => "client:{40_000 + i}")
  open = connections.map(connection => connection.bytes)

  Console.print("\nA fast board joins.")
  update(edit balancer, [zero, pi, rock], open)

  Console.print("\nSomeone unplugs zero.")
  update(edit balancer, [pi, rock], open)

  Console.print("\npi is drained for an upgrade.")
  update(edit balancer, [Machine { ..pi, weight: 0 }, rock], open)

  Console.print("\nThe connections end.")
  for connection in connections { balancer.close(connection) }
  print_table(balancer)
  Console.print("\nA new one goes to {balancer.route("client:50000")?.name else "nobody"}.")
}

fn update(edit balancer: Balancer, machines: [Machine], open: [[u8]]) {
  change = balancer.update(machines, open)
  Console.print(
    "  {change.moved_slots.size} slots moved, {change.stranded.size} connections stranded"
  )
  print_table(balancer)
}

// Draws each slot as the initial of its owner.
fn print_table(balancer: Balancer) {
  slots = balancer.slots
  var initials = ""
  for slot in 0..slots.size {
    initials.add((slots.owner(slot)?.name else ".").first_bytes(1))
  }

  Console.print("  {initials}")

  for machine in slots.machines {
    name = machine.name
    Console.print("  {name}: {slots.slot_count(name)} slots, {balancer.pinned_to(name)} pinned")
  }
}
