// Times lookups, builds and updates on a table of the default size.
import slottable { Balancer, LearningBalancer, SlotTable }
import extra/timing

import /fixtures/boards { boards }

fn main() {
  // Each has 13 bytes, as two IPv4 addresses, two ports and a protocol do.
  connections = List.filled_by(100_000, i => concat([u64(i).le_bytes(), "12345"]))
  open = connections.map(connection => connection[..])

  unchanged = Balancer.new(boards(16))
  var grown = copy unchanged
  change = grown.update(boards(17), open)
  Console.print("A 17th machine takes {grown.slots.slot_count("board16")} slots.")
  Console.print("That moves {change.moved_slots.size}, and pins {grown.pin_count()} connections.")

  var quiet = LearningBalancer.new(boards(16), 100)
  var learning = copy quiet
  _ = learning.update(boards(17), 0)

  lookups = timing.inputs(open)
  few = timing.inputs([boards(17)])
  many = timing.inputs([boards(1000)])
  report = timing.run((edit bench) => {
    bench.time("choose", lookups, connection => unchanged.slots.choose(connection)?.weight)
    bench.time("route, no pins", lookups, connection => unchanged.route(connection)?.weight)
    bench.time("route, with pins", lookups, connection => grown.route(connection)?.weight)
    bench.time(
      "packet, no change",
      lookups,
      connection => quiet.route(connection, 0, false)?.weight,
    )
    bench.time(
      "packet, after one",
      lookups,
      connection => learning.route(connection, 0, false)?.weight,
    )
    bench.time("build, 17 machines", few, machines => SlotTable.new(machines))
    bench.time("build, 1000 machines", many, machines => SlotTable.new(machines))
    bench.time("update, 100,000 open", few, machines => {
      var balancer = copy unchanged
      balancer.update(machines, open)
    })
  })

  Console.print(report.text())
}
