# slottable
A Stet package that shares connections among unequal machines, any of which may be unplugged.

The machines take turns claiming slots of a prime-sized table, each along its own hashed permutation, until each has its weighted share. That's Maglev hashing, with weights. Choosing a machine then takes one hash and one read of the table. When membership changes, few slots move needlessly, and the open connections in those that move are pinned in a side table until they end.

## Using it
Add this folder to your project with `stet add DIR home/slottable`.

```stet
import home/slottable { Balancer, Machine }

fn main() {
  pi = Machine { name: "pi", weight: 1 }
  rock = Machine { name: "rock", weight: 4 }
  var balancer = Balancer.new([pi])

  // A connection is any bytes that identify it, such as its addresses and ports.
  connection = "laptop:50123"
  Console.print(balancer.route(connection)?.name else "nobody")  // pi

  // To change membership, pass all the machines, and all the connections that are still open.
  change = balancer.update([pi, rock], [connection.bytes])
  Console.print("{change.moved_slots.size} slots moved")  // 52430 slots moved
  Console.print(balancer.route(connection)?.name else "nobody")  // pi, since it's pinned

  balancer.close(connection)
  Console.print(balancer.route(connection)?.name else "nobody")  // rock
}
```

**`route` records nothing, so `update` has to be given every open connection.** One that you leave out counts as ended, and may move. demo/main.stet is a longer example, which draws the table as it changes.

| On a `Balancer` | What it does |
|-|-|
| `Balancer.new(machines, size)` | Builds the table. The size is 65,537 if you leave it out. It fails with `InvalidSize` unless that's a prime below 2^31, and with `DuplicateName` if a name is listed twice. |
| `route(connection)` | Returns its machine. That's none if it isn't pinned and no machine has a weight. |
| `update(machines, open)` | Changes membership or weights, or fails with `DuplicateName`. It returns the `moved_slots`, the `previous` table, and the connections that were `stranded` because their machine is gone. Those are now routed like new ones. |
| `close(connection)` | Drops its pin, if it has one. |
| `pin_count()`, `pinned_to(name)` | Count all the pins, or one machine's. |
| `slots` | Is the current `SlotTable`. |

If you don't need pins, use a `SlotTable` by itself.

| On a `SlotTable` | What it does |
|-|-|
| `SlotTable.new(machines, size)` | Builds a table, as `Balancer.new` does. |
| `with_machines(machines)` | Builds another of the same size. |
| `choose(connection)` | Returns the machine for a new connection, which is `owner(slot_of(connection))`. |
| `slot_count(name)` | Counts a machine's slots. |
| `moved_slots(next)` | Lists the slots that have another owner in `next`. |
| `size`, `machines` | Are its number of slots, and its machines in order of name. |

- A weight is any u32, and only the ratios matter. The list of machines may be empty.
- To drain a machine, give it a weight of 0. It keeps its connections and gets no new ones, and you can unplug it once `pinned_to(name)` is 0.
- The hash is XXH64 with fixed seeds, so balancers that are given the same machines build the same table. It isn't secret, so a client that picks its own port can pick its machine.

## Speed
With the default size, bench/main.stet measures about 10 ns for a `route`, 1.5 ms to build a table, and 3 ms for an update with 100,000 open connections, on one x86-64 core. There a 17th machine takes 898 slots, which moves 1,032 and pins 1.6% of the connections.

A slot takes 4 bytes, and one more during a build. A million slots take 40 ms to build, and 100 million take 33 s.

## What's proved
- If any machine has a weight, each machine's slot count is less than one away from its exact share.
- The order in which machines are listed never changes the table, and nor do earlier updates.
- An open connection stays with its machine through any series of updates that list both of them, whichever other connections are closed.
- Nothing is routed to a machine that isn't listed, and the table never chooses one whose weight is 0. Nothing is turned away while some machine has a weight.
- An update reports exactly the slots that changed hands and the connections that lost their machine. One that's refused changes nothing.
- A connection is pinned only if it was open at the last update, hasn't been closed since, and would otherwise go elsewhere.
- Only a bad size or a repeated name is refused.
- `route` and `choose` never panic or allocate.

Apart from the last, those are about calls that return. That a build or an update always finishes without a panic is only tested. So are which slots each machine claims (against a plain version, and the Maglev paper's example), that few slots move needlessly, that the hash spreads connections evenly, and the two counts of pins.

Two mistakes are checked at run time, and panic: asking `owner` for a slot that's outside the table, and giving `moved_slots` a table of another size.
