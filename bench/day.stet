// Times a busy balancer's day. The checksum covers the answers, so it mustn't change with tuning.
import random { Rng }
import slottable { Balancer, Machine }

pub const usual_machines = 24
pub const open_connections = 200_000
pub const changes = 200

// Between two changes, this many connections are replaced, with some packets before each.
pub const closes_per_change = 20_000
pub const packets_per_close = 50

// Four in five have the 13 bytes of IPv4 addresses, ports and a protocol. IPv6 takes 37.
pub fn new_connection(edit rng: Rng) -> List<u8> {
  rng.bytes(if rng.below(5) == 0 { 37 } else { 13 })
}

pub fn new_weight(edit rng: Rng) -> u32 { u32(1 + rng.below(16)) }

// One machine joins, is unplugged, is drained or gets a new weight.
pub fn change_one(edit machines: List<Machine>, newcomer: Str, edit rng: Rng) {
  chosen = rng.below(machines.size)
  match rng.below(4) {
    0 => machines[chosen].weight = 0
    1 => {
      drained = machines.find_where(machine => machine.weight == 0)
      machines[drained else chosen].weight = new_weight(edit rng)
    }
    else => {
      // The smaller the cluster has become, the likelier it is to grow.
      if machines.size < usual_machines - 3 + rng.below(8) {
        machines.push(Machine { name: newcomer, weight: new_weight(edit rng) })
      } else {
        _ = machines.remove(chosen)
      }
    }
  }
}

pub fn mix(edit checksum: Int, value: Int) { checksum = checksum *% 31 +% value }

fn main() {
  var rng = random.new(1)
  var machines =
    List.filled_by(usual_machines, i => Machine { name: "board{i}", weight: new_weight(edit rng) })

  var connections = List.filled_by(open_connections, _ => new_connection(edit rng))
  var balancer = Balancer.new(machines)
  var checksum = 0, pins = 0, updating = 0s, counting = 0s, routing = 0s
  for number in 0..changes {
    started = Clock.monotonic()
    change_one(edit machines, "board{usual_machines + number}", edit rng)
    change = balancer.update(machines, connections.map(connection => connection[..]))
    mix(edit checksum, change.moved_slots.size)
    mix(edit checksum, change.stranded.size)
    pins += balancer.pin_count()

    updated = Clock.monotonic()
    for machine in machines {
      mix(edit checksum, balancer.slots.slot_count(machine.name))
      mix(edit checksum, balancer.pinned_to(machine.name))
    }

    counted = Clock.monotonic()
    for _ in 0..closes_per_change {
      for _ in 0..packets_per_close {
        machine = balancer.route(connections[rng.below(open_connections)])
        mix(edit checksum, machine?.weight else 0)
      }

      ended = rng.below(open_connections)
      balancer.close(connections[ended])
      connections[ended] = new_connection(edit rng)
    }

    updating += updated - started
    counting += counted - updated
    routing += Clock.monotonic() - counted
  }

  Console.print(
    "The checksum is {checksum}, and an update leaves {pins / changes} pins on average."
  )
  Log.line("updates {updating.ms()} ms, counts {counting.ms()} ms, packets {routing.ms()} ms")
}
