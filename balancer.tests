import ./clusters { Board, cluster }

const pair = cluster([("pi", 1), ("rock", 2)])
const trio = cluster([("pi", 1), ("rock", 2), ("odroid", 3)])
const clients: List<Text> = List.filled_by(100, i => "client{i}")

fn routes(balancer: Balancer) -> List<Text> {
  clients.map(client => copy (balancer.route(client)?.name else "nowhere"))
}

fn Balancer.update_with_all_open(edit self, machines: [Machine]) -> Change {
  @update(machines, clients.map(client => client.bytes))
}

test "a machine that joins gets a connection's slot only once the connection has ended" {
  var balancer = Balancer.new(pair, 31)
  before = routes(balancer)
  change = balancer.update_with_all_open(trio)
  expect routes(balancer) == before and change.stranded.is_empty()

  for client in clients { balancer.close(client) }
  expect balancer.pin_count() == 0
  expect routes(balancer) == routes(Balancer.new(trio, 31)) and routes(balancer).has("odroid")
}

test "stranded connections stay on their new machine when the old one comes back" {
  var balancer = Balancer.new(trio, 31)
  on_odroid = clients.filter(client => balancer.route(client)?.name == "odroid")
  change = balancer.update_with_all_open(pair)
  expect not on_odroid.is_empty() and change.stranded == on_odroid.map(client => copy client.bytes)

  moved = routes(balancer)
  expect moved.all(name => name == "pi" or name == "rock")
  _ = balancer.update_with_all_open(trio)
  expect routes(balancer) == moved
}

test "a machine with a weight of 0 drains" {
  var balancer = Balancer.new(cluster([("pi", 1)]), 31)
  _ = balancer.update_with_all_open(cluster([("pi", 0)]))
  expect routes(balancer).all(name => name == "pi") and balancer.route("newcomer") is none
  for closed, client in clients {
    expect balancer.pinned_to("pi") == clients.size - closed
    balancer.close(client)
  }

  expect balancer.pinned_to("pi") == 0
}

test "pins are dropped when the table agrees with them again" {
  var balancer = Balancer.new(pair, 31)
  _ = balancer.update_with_all_open(trio)
  expect 0 < balancer.pin_count() < clients.size
  _ = balancer.update_with_all_open(pair)
  expect balancer.pin_count() == 0
}

test "the last machine can be unplugged, and plugged in again" {
  var balancer = Balancer.new(pair, 31)
  before = routes(balancer)
  change = balancer.update_with_all_open([])
  expect change.moved_slots.size == 31 and change.stranded.size == clients.size
  expect routes(balancer).all(name => name == "nowhere")
  expect balancer.update_with_all_open(pair).stranded.is_empty()
  expect routes(balancer) == before
}

test "a connection that's listed twice is pinned once, but is reported twice if it's stranded" {
  open = ["ssh".bytes, "ssh".bytes]
  var balancer = Balancer.new(cluster([("pi", 1)]))
  _ = balancer.update(cluster([("pi", 0), ("rock", 1)]), open)
  expect balancer.pin_count() == 1 and balancer.route("ssh")?.name == "pi"

  change = balancer.update(cluster([("rock", 1)]), open)
  expect change.stranded == open.map(connection => copy connection)
  expect balancer.pin_count() == 0 and balancer.route("ssh")?.name == "rock"
}

test "an update that's refused changes nothing" {
  var balancer = Balancer.new(pair, 31)
  before = routes(balancer)
  _ = balancer.update_with_all_open(trio)
  expect balancer.update(pair + pair, []) fails DuplicateName { name: "pi" }
  expect balancer.slots == SlotTable.new(trio, 31) and routes(balancer) == before
}

type Client = u8 where it < 8
type Weight = u32 where it < 4
type Step = connect(Client) | close(Client) | vanish(Client) | update(List<(Board, Weight)>)

// The model remembers the machine of every open connection. A client that vanishes has ended
// without a call of `close`, so the balancer only finds out at the next update.
test "it routes as if it tracked every connection" (steps: List<Step>) {
  var balancer = Balancer.new(trio, 5), slots = SlotTable.new(trio, 5)
  var homes = Map<List<u8>, Text>(), vanished = Set<List<u8>>()
  for step in steps {
    match step {
      :connect(client) => {
        vanished.swap_remove([client])
        if slots.choose([client]) is some(machine) {
          _ = homes.get_or_insert([client], machine.name)
        }
      }
      :close(client) => {
        balancer.close([client])
        homes.swap_remove([client])
      }
      :vanish(client) => vanished.add([client])
      :update(members) => {
        machines = clusters.of_boards(members.map(((board, weight)) => (board, u32(weight))))
        homes.retain((connection, _) => not vanished.has(connection))
        open = homes.keys()
        change = balancer.update(machines, open.map(connection => connection[..]))

        expect change.previous == slots
        slots = SlotTable.new(machines, 5)
        expect change.moved_slots == change.previous.moved_slots(slots)
        expect change.stranded
          == open.filter(connection => machines.all(machine => machine.name != homes[connection]))
        for connection in change.stranded {
          homes.swap_remove(connection)
          if slots.choose(connection) is some(machine) { homes[connection] = machine.name }
        }
      }
    }

    expect balancer.slots == slots
    expect_homes(balancer, homes)
  }
}

fn expect_homes(balancer: Balancer, homes: Map<List<u8>, Text>) {
  for client in 0..8 {
    connection: List<u8> = [u8(client)]
    match homes.get(connection) {
      some(home) => expect balancer.route(connection)?.name == home
      none => expect balancer.route(connection) == balancer.slots.choose(connection)
    }
  }

  displaced = homes.filter((connection, home) => balancer.slots.choose(connection)?.name != home)
  expect balancer.pin_count() == displaced.size
  for board in Board.all {
    expect balancer.pinned_to(board.name) == displaced.count((_, home) => home == board.name)
  }
}

test "a mistyped name has no pins, and only the list shows that it's wrong" {
  var balancer = Balancer.new(cluster([("pi", 1)]), 31)
  _ = balancer.update_with_all_open(cluster([("pi", 0), ("rock", 1)]))
  name = each("pi", "Pi", "pi\n")
  expect balancer.pinned_to(name) == if name == "pi" { clients.size } else { 0 }
  expect balancer.slots.machines.any(machine => machine.name == name) == (name == "pi")
}
