// Times tiny and unusual inputs, so that tuning for the usual ones doesn't slow these down unseen.
import random
import slottable { Balancer, Machine }
import extra/timing

import /fixtures/boards { boards }

// A cluster that grows by a quarter, while some connections are open.
type Growth { name: Text, before: Balancer, machines: List<Machine>, open: List<List<u8>> }

fn Growth.new(name: Str, machines: Size, size: Int, take open: List<List<u8>>) -> Growth {
  before = Balancer.new(boards(machines), size)
  Growth { name, before, machines: boards(machines + machines / 4), open }
}

fn Growth.after(self) -> Balancer {
  var balancer = copy @before
  _ = balancer.update(@machines, @open.map(connection => connection[..]))
  balancer
}

fn main() {
  var rng = random.new(1)
  growths = [
    Growth("tiny", 4, 7, List.filled_by(8, _ => rng.bytes(13))),
    Growth("0 to 60 bytes", 24, 65_537, List.filled_by(20_000, _ => rng.bytes(rng.below(61)))),
    Growth("200 bytes", 24, 65_537, List.filled_by(20_000, _ => rng.bytes(200))),
    Growth("5000 machines", 5000, 65_537, List.filled_by(20_000, i => copy "client{i}".bytes)),
  ]

  for growth in growths {
    grown = growth.after()
    packets = timing.inputs(growth.open)
    once = timing.inputs([growth])
    report = timing.run((edit bench) => {
      bench.time("{growth.name}: route", packets, connection => grown.route(connection)?.weight)
      bench.time("{growth.name}: update", once, input => input.after().pin_count())
    })

    Console.print(report.text())
  }
}
