import ./clusters { Board, cluster }

type Client = u8 where it < 6
type Step = close(Client) | update(List<(Board, u32)>, List<Client>)

test "a connection stays with its machine" (steps: List<Step>) {
  connection = List.filled(each(1, 13, 37), u8(9))
  var balancer = Balancer.new(cluster([("home", 1)]), 5)
  events: List<Event> = steps.map(step => match step {
    :close(client) => Event.close(List.filled(connection.size, client))
    :update(members, clients) => Event.update(Update {
      machines: clusters.of_boards(members) + cluster([("home", u32(clients.size % 2))]),
      open: clients.map(client => List.filled(connection.size, u8(client))) + [connection],
    })
  })

  stays_with_its_machine(edit balancer, connection, "home", events)
  expect balancer.route(connection)?.name == "home"
}

test "a drained machine can be unplugged once its last connection has closed" {
  (pi, rock) = (Machine { name: "pi", weight: 0 }, Machine { name: "rock", weight: 1 })
  clients = List.filled_by(40, i => List.filled([13, 37, 100][i % 3], u8(i)))
  var balancer = Balancer.new(cluster([("pi", 1), ("rock", 1)]), 31)
  on_pi = clients.filter(client => balancer.route(client)?.name == "pi")
  _ = balancer.update([pi, rock], clients.map(client => client[..]))
  expect balancer.pinned_to("pi") == on_pi.size and on_pi.size > 1

  for client in on_pi[1..] { balancer.close(client) }
  var too_soon = copy balancer
  expect too_soon.update([rock], [on_pi[0][..]]).stranded == on_pi[..1]

  balancer.close(on_pi[0])
  expect balancer.pinned_to("pi") == 0
  open = clients.filter(client => not on_pi.has(client))
  change = unplug_drained(edit balancer, pi, [rock], open.map(client => client[..]))
  expect change.stranded.is_empty() and change.moved_slots.is_empty()
}

test "a connection follows its last packet through changes, until it has been silent for too long" {
  between: List<Traffic> = [
    :update(cluster([("pi", 0), ("rock", 1)]), 10),
    :packet([2], 20, true),
    :close([2]),
    :update(cluster([("pi", 0), ("pi", 1)]), 500),
    :advance(100),
  ]

  (next_time, next_home) = each((100, "pi"), (111, "rock"))
  var balancer = LearningBalancer.new(cluster([("pi", 1)]), 100, 5)
  homes = follows_its_last_packet(edit balancer, [1], true, 0, between, u64(next_time))
  expect homes is some((first, second)) and first == "pi" and second == next_home
}

test "a connection follows its last packet past the old limit, if that was raised in time" {
  (raised_at, next_home) = each((100, "pi"), (101, "rock"))
  between: List<Traffic> = [
    :update(cluster([("pi", 0), ("rock", 1)]), 0),
    :set_idle_limit(1000, u64(raised_at)),
  ]

  var balancer = LearningBalancer.new(cluster([("pi", 1)]), 100, 5)
  homes = follows_its_last_packet(edit balancer, [1], true, 0, between, 1000)
  expect homes is some((first, second)) and first == "pi" and second == next_home
}

test "unplugging a machine that's called safe leaves a silent connection where it is" {
  var balancer = LearningBalancer.new(cluster([("pi", 1)]), 100, 5)
  _ = balancer.update(cluster([("pi", 0), ("rock", 1)]), 0)
  expect balancer.route([1], 50, is_first: true)?.name == "rock"
  balancer.advance(101)
  expect balancer.is_safe_to_unplug("pi")
  unplug_safe(edit balancer, "pi", cluster([("rock", 0), ("zero", 1)]), 101)
  expect balancer.route([1], 150, is_first: false)?.name == "rock"
}

test "setting the limit that it already has only gives the time" {
  var balancer = LearningBalancer.new(cluster([("pi", 1)]), 100, 5)
  _ = balancer.update(cluster([("pi", 0), ("rock", 1)]), 10)
  expect balancer.route([1], 20, is_first: false)?.name == "pi"
  (time, now, remembered) = each((5, 20, 1), (120, 120, 1), (121, 121, 0))
  set_same_limit(edit balancer, u64(time))
  expect balancer.now == now and balancer.remembered_count() == remembered
}
