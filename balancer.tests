import ./clusters { cluster }

const pair = cluster([("pi", 1), ("rock", 2)])
const trio = cluster([("pi", 1), ("rock", 2), ("odroid", 3)])
const clients: List<Text> = List.filled_by(100, i => "client{i}")

fn routes(balancer: Balancer) -> List<Text> {
  clients.map(client => copy (balancer.route(client)?.name else "nowhere"))
}

fn Balancer.update_with_all_open(edit self, machines: [Machine]) -> Change {
  @update(machines, clients.map(client => client.bytes))
}

test "a machine that joins gets a connection's slot only once the connection has ended" {
  var balancer = Balancer.new(pair, 31)
  before = routes(balancer)
  change = balancer.update_with_all_open(trio)
  expect routes(balancer) == before and change.stranded.is_empty()

  for client in clients { balancer.close(client) }
  expect balancer.pin_count() == 0
  expect routes(balancer) == routes(Balancer.new(trio, 31)) and routes(balancer).has("odroid")
}

test "stranded connections stay on their new machine when the old one comes back" {
  var balancer = Balancer.new(trio, 31)
  on_odroid = clients.filter(client => balancer.route(client)?.name == "odroid")
  change = balancer.update_with_all_open(pair)
  expect not on_odroid.is_empty() and change.stranded == on_odroid.map(client => copy client.bytes)

  moved = routes(balancer)
  expect moved.all(name => name == "pi" or name == "rock")
  _ = balancer.update_with_all_open(trio)
  expect routes(balancer) == moved
}

test "a machine with a weight of 0 drains" {
  var balancer = Balancer.new(cluster([("pi", 1)]), 31)
  _ = balancer.update_with_all_open(cluster([("pi", 0)]))
  expect routes(balancer).all(name => name == "pi") and balancer.route("newcomer") is none
  for closed, client in clients {
    expect balancer.pinned_to("pi") == clients.size - closed
    balancer.close(client)
  }

  expect balancer.pinned_to("pi") == 0
}

test "pins are dropped when the table agrees with them again" {
  var balancer = Balancer.new(pair, 31)
  _ = balancer.update_with_all_open(trio)
  expect 0 < balancer.pin_count() < clients.size
  _ = balancer.update_with_all_open(pair)
  expect balancer.pin_count() == 0
}

test "the last machine can be unplugged, and plugged in again" {
  var balancer = Balancer.new(pair, 31)
  before = routes(balancer)
  change = balancer.update_with_all_open([])
  expect change.moved_slots.size == 31 and change.stranded.size == clients.size
  expect routes(balancer).all(name => name == "nowhere")
  expect balancer.update_with_all_open(pair).stranded.is_empty()
  expect routes(balancer) == before
}

test "an update that's refused changes nothing" {
  var balancer = Balancer.new(pair, 31)
  before = routes(balancer)
  _ = balancer.update_with_all_open(trio)
  expect balancer.update(pair + pair, []) fails DuplicateName { name: "pi" }
  expect balancer.slots == SlotTable.new(trio, 31) and routes(balancer) == before
}
