import ./clusters { Board, cluster }

type Client = u8 where it < 6
type Step = close(Client) | update(List<(Board, u32)>, List<Client>)

test "a connection stays with its machine" (steps: List<Step>) {
  connection = List.filled(each(1, 13, 37), u8(9))
  var balancer = Balancer.new(cluster([("home", 1)]), 5)
  events: List<Event> = steps.map(step => match step {
    :close(client) => Event.close(List.filled(connection.size, client))
    :update(members, clients) => Event.update(Update {
      machines: clusters.of_boards(members) + cluster([("home", u32(clients.size % 2))]),
      open: clients.map(client => List.filled(connection.size, u8(client))) + [connection],
    })
  })

  stays_with_its_machine(edit balancer, connection, "home", events)
  expect balancer.route(connection)?.name == "home"
}
