# slottable
A Stet package that shares connections among unequal machines, any of which may be unplugged.

The machines take turns claiming slots of a prime-sized table, each along its own hashed permutation, until each has its weighted share. That's Maglev hashing, with weights. Choosing a machine then takes one hash and one read of the table. When membership changes, usually few slots move needlessly, and the open connections in those that move are pinned in a side table until they end.

There are two kinds of balancer. You give a `Balancer` a list of your open connections at each change. A `LearningBalancer` learns them from their packets, so you needn't keep one.

## Using it
Add this folder to your project with `stet add DIR home/slottable`.

```stet
import home/slottable { Balancer, Machine }

fn main() {
  pi = Machine { name: "pi", weight: 1 }
  rock = Machine { name: "rock", weight: 4 }
  var balancer = Balancer.new([pi])

  // A connection is any bytes that identify it, such as its addresses and ports.
  connection = "laptop:50123"
  Console.print(balancer.route(connection)?.name else "nobody")  // pi

  // To change membership, pass all the machines, and all the connections that are still open.
  change = balancer.update([pi, rock], [connection.bytes])
  Console.print("{change.moved_slots.size} slots moved")  // 52430 slots moved
  Console.print(balancer.route(connection)?.name else "nobody")  // pi, since it's pinned

  balancer.close(connection)
  Console.print(balancer.route(connection)?.name else "nobody")  // rock
}
```

**`route` records nothing, so `update` has to be given every open connection.** One that you leave out counts as ended, and may move. demo/main.stet is a longer example, which draws the table as it changes.

| On a `Balancer` | What it does |
|-|-|
| `Balancer.new(machines, size)` | Builds the table. The size is 65,537 if you leave it out. It fails with `InvalidSize` unless that's a prime below 2^31, and with `DuplicateName` if a name is listed twice. |
| `route(connection)` | Returns its machine. That's none if it isn't pinned and no machine has a weight. |
| `update(machines, open)` | Changes membership or weights, or fails with `DuplicateName`. It returns the `moved_slots`, the `previous` table, and the connections that were `stranded` because their machine is gone. Those are now routed like new ones. |
| `close(connection)` | Drops its pin, if it has one. |
| `pin_count()`, `pinned_to(name)` | Count all the pins, or one machine's. A name that isn't listed has 0, so [check it](#before-you-unplug-a-machine). |
| `slots` | Is the current `SlotTable`. |

If you don't need pins, use a `SlotTable` by itself.

| On a `SlotTable` | What it does |
|-|-|
| `SlotTable.new(machines, size)` | Builds a table, as `Balancer.new` does. |
| `with_machines(machines)` | Builds another of the same size. |
| `choose(connection)` | Returns the machine for a new connection, which is `owner(slot_of(connection))`. |
| `slot_count(name)` | Counts a machine's slots. |
| `moved_slots(next)` | Lists the slots that have another owner in `next`. |
| `size`, `machines` | Are its number of slots, and its machines in order of name. |

- A weight is any u32, and only the ratios matter. The list of machines may be empty, or have up to `max_machines`, which is 2^31.
- To drain a machine, give it a weight of 0. It keeps its connections and gets no new ones, and you can unplug it once `pinned_to(name)` is 0. **That's also 0 for a mistyped name,** so [check that it's listed](#before-you-unplug-a-machine).
- The hash is XXH64 with fixed seeds, so balancers that are given the same machines and size build the same table. It isn't secret, so a client that picks its own port can pick its machine.
- **A balancer behind another needs a different size, or names of its own.** If both have the same size, names and weights, they choose alike, so all that one machine passes on goes to a single worker. At the same size, even one name in common skews the spread. Give each level its own prime, such as 65,537 and 65,539, or share no name between levels. That goes for both kinds of balancer, and for a `SlotTable`.
- Pins belong to one `Balancer`. Another one, or a new one after a restart, sends a pinned connection where the table says, and its `pinned_to` doesn't count it.
- If your program says `must not panic`, Stet won't release it with this package. `must only panic explicitly` works.

### Before you unplug a machine
Names are compared byte for byte, and one that isn't listed has no connections. So while pi is busy, `pinned_to` is 0 for "Pi", and for "pi" with a newline after it. A `LearningBalancer`'s `is_safe_to_unplug` is true for them. A script that waits for either answer would unplug a busy board, so first check that the name is listed. This works on both kinds:

```stet
if not balancer.slots.machines.any(machine => machine.name == name) {
  panic("no machine is named {name}")
}
```

## Without a list of connections
Give a `LearningBalancer` every packet, with the time and whether it's its connection's first, as a TCP SYN is. Times and the idle limit are any u64, in a unit of your own. **Take the times from a monotonic clock,** since [one wrong time stops the balancer's](#if-a-time-was-wrong).

```stet
import home/slottable { LearningBalancer, Machine }

fn main() {
  pi = Machine { name: "pi", weight: 1 }
  rock = Machine { name: "rock", weight: 4 }
  var balancer = LearningBalancer.new([pi], idle_limit: 100)

  connection = "laptop:50123"
  Console.print(balancer.route(connection, time: 0, is_first: true)?.name else "nobody")  // pi

  // Rock joins and pi is drained, while the connection is silent.
  change = balancer.update([Machine { ..pi, weight: 0 }, rock], time: 10)
  Console.print("{change.moved_slots.size} slots moved")  // 65537 slots moved
  Console.print(balancer.route(connection, time: 100, is_first: false)?.name else "nobody")  // pi

  balancer.advance(111)
  Console.print("{balancer.remembered_count()} remembered")  // 1 remembered
  Console.print("{balancer.is_safe_to_unplug("pi")}")  // false

  balancer.close(connection)
  Console.print("{balancer.is_safe_to_unplug("pi")}")  // true
}
```

A packet opens its connection, unless it gets nobody. The connection is then open until you close it, or it has been silent for longer than the idle limit. "Recently" means at most that limit ago.

| On a `LearningBalancer` | What it does |
|-|-|
| `LearningBalancer.new(machines, idle_limit, size)` | Builds the table as `Balancer.new` does, with the same default size and refusals. |
| `route(connection, time, is_first)` | Returns the packet's machine, or none. A first packet starts afresh on the table's choice, and a later one of an open connection goes to its machine. Any other goes to the table's choice, or to a listed machine that recently owned its slot. |
| `update(machines, time)` | Changes membership or weights, or fails with `DuplicateName` and changes nothing, not even the clock. It returns the `moved_slots` and the `previous` table. A connection whose machine is left out now belongs to the new table's choice, or ends if that's nobody. It doesn't go back if the machine does. |
| `close(connection)` | Ends the connection. |
| `advance(time)` | Gives the time alone. The clock starts at 0, and in any call an earlier time counts as the latest one. |
| `set_idle_limit(idle_limit, time)` | Changes the limit from that time on, as below. It's never refused, and never changes the table. |
| `is_safe_to_unplug(name)` | Is true for a name that isn't listed, **even a [mistyped one](#before-you-unplug-a-machine),** and for a machine that has no open connection and hasn't recently owned a slot. It's false for one that has a slot or an open connection. After a yes, nothing goes to the machine until a change gives it a slot. |
| `remembered_count()` | Counts the connections that it remembers, as of the latest time. They're all open, and either the table would send them elsewhere or their slot recently changed hands. |
| `slots`, `now`, `idle_limit` | Are the current `SlotTable`, the latest time and the limit. |

- When a slot changes hands, it's held for its old machine for as long as the idle limit, and a connection that sends a packet there in that time is remembered. So a longer limit takes more memory, and a drained machine may have to wait that long to be safe.
- The machine from `route` is a `Frozen<Machine>`, which is shared and not copied. Read its `name` and `weight` as usual, or all of it as `.value`.
- What it has learned isn't saved or shared, any more than pins are.

### Changing the idle limit
You can set any limit while it runs, as often as you like. The old one applies up to the time that you give, and the new one from then on, even to connections that are already open. Silence still counts from a connection's last packet, and "recently" then means at most the new limit ago.

```stet
import home/slottable { LearningBalancer, Machine }

fn main() {
  pi = Machine { name: "pi", weight: 1 }
  rock = Machine { name: "rock", weight: 4 }
  var balancer = LearningBalancer.new([pi], idle_limit: 100)

  connection = "laptop:50123"
  _ = balancer.route(connection, time: 0, is_first: true)
  _ = balancer.update([Machine { ..pi, weight: 0 }, rock], time: 10)

  // A higher limit keeps a quiet connection open.
  balancer.set_idle_limit(1000, time: 50)
  Console.print(balancer.route(connection, time: 900, is_first: false)?.name else "nobody")  // pi

  // A lower one ends it, since it has now been silent for 50, and that finishes the drain.
  balancer.set_idle_limit(30, time: 950)
  Console.print("{balancer.is_safe_to_unplug("pi")}")  // true
}
```

- A lower limit at once ends the connections that have been silent for longer. So it can lower `remembered_count`, and make a drained machine safe.
- A higher limit brings nothing back. A connection that has ended stays ended, and a machine that was safe stays safe.
- Setting the limit that it already has is the same as `advance`.

### If a time was wrong
The balancer's clock never goes back. One time that's far ahead ends the open connections, and the clock then stands still until your times pass it. **Meanwhile nothing lapses, even with a limit of 0.** So a drain doesn't finish, and remembered connections pile up unless you close them.

Use a clock that can't be set, such as the time since your program started by `Clock.monotonic()`. Don't use the date, which may jump when a board corrects it, or a time that came in a packet.

You can tell that it has happened when `balancer.now` is ahead of your clock. Work out `gap = balancer.now - time` once, and add that to every time that you give from then on. Silence then counts again, and the connections that have opened since keep their machines. Those that ended stay ended. If the wrong time was so near the largest u64 that the sum wouldn't fit, build a new balancer, which may move the open connections.

## Speed
These times are for the default size, on one core of a shared x86-64 machine.

bench/day.stet plays a busy day, with about 24 machines, 200,000 open connections, 200 changes and 200 million packets. It takes 11 s and 20 MB, of which 15 MB is the caller's own. An update takes 6 ms, and a packet about 50 ns, most of it spent waiting for the caller's connection to come from memory.

With everything in the cache, bench/main.stet measures about 10 ns for a `route`, 1 ms to build a table, and 2 ms for an update with 100,000 open connections. There a 17th machine takes 898 slots, which moves 1,032 and pins 1.6% of the connections.

- Connections of 13 and 37 bytes are the fastest. Those are the sizes of two addresses, two ports and a protocol, in IPv4 and IPv6. bench/odd.stet times other sizes, and tiny and huge clusters.
- A slot takes one byte, or four with more than 256 machines, and five during a build. An update's report takes eight more for each slot that moved. A million slots take 30 ms to build, and 100 million take 16 s.
- A pin usually takes 6 to 10 bytes more than its connection, and the next update gives back the room of those that were closed. A few pins, and all those of 64 bytes or more, go in a Map, which takes more.
- `slot_count` and `pinned_to` only have to look up the name.

bench/learning_day.stet plays the same day on a `LearningBalancer`, with an idle limit that spans five changes. It takes about 20 s, which is twice as long, and the balancer takes 10 MB. (The benchmark takes 22 MB, of which 12 MB stands in for the network, and a forwarder wouldn't keep that.) It remembers 37,000 connections on average, and 72,000 at most. An update takes 4 ms, and a packet about 100 ns.

- With nothing remembered and no recent change, a packet takes as long as a `Balancer`'s `route` with no pins, and allocates nothing, however the last connection went. The only catch-up is the first such packet, which drops those that have ended, in 3 to 10 ms for a million. After a 17th machine has joined, a packet takes about twice the usual time.
- A remembered connection takes 80 to 130 bytes. A slot takes one byte more while any is held, or four with many machines or recent changes, and five during an update.
- An ordinary packet frees at most two connections that have ended. So when many end and some don't, packets take some 250 ns until they have caught up. A rare packet takes longer, when the Map that holds them is resized, or dropped because hardly any are left. With a million connections that's 3 to 15 ms, and the longer times come after many have been closed and opened again.
- With a million remembered, a change takes 15 to 40 ms, or about 100 ms after many have been closed and opened again. One that leaves no need to remember them, such as unplugging their machine, takes 70 to 250 ms.
- `remembered_count` looks at every remembered connection, and so may `is_safe_to_unplug` for a machine with no slot. That takes 2 ms for a million.
- `advance` and `set_idle_limit` take 5 to 50 ns with nothing to free, and never pause for much more than twice as long as when every remembered connection ends at once. After a flood of 4.8 million connections in 400 MB, that takes about 15 ms, and the longest call took 35 ms, whichever of them stayed open. For a million, it's 3 to 15 ms.
- If under one in 64 of a flood stay open, a call or two gives back the room of the rest. If more do, it takes up to about 70 calls, or a packet or two for each connection in the flood. If only a small share has ended, each call or packet just checks one more. The Map keeps its size for reuse until it's three quarters empty.

## What's proved
The table:
- If any machine has a weight, each machine's slot count is less than one away from its exact share.
- The order in which machines are listed never changes the table, and nor do earlier updates.
- Nothing is routed to a machine that isn't listed, and the table never chooses one whose weight is 0. Nothing is turned away while some machine has a weight.
- An update reports exactly the slots that changed hands. One that's refused changes nothing.
- Only a repeated name, or a size that isn't a prime below 2^31, is refused.
- A connection's slot is its XXH64 with a seed of 0, scaled to the table's size. That includes the hashes that are written out for 13 and 37 bytes.

A `Balancer`'s side table, however the hashes of connections collide:
- An open connection stays with its machine, as long as each update lists the connection and the machine.
- An update reports exactly the listed connections that lost their machine, and those then follow the table.
- A connection is pinned only if the last update that succeeded listed it, and it hasn't been closed since. `route` differs from `choose` for pinned connections, and for no others.
- `close` drops its connection's pin, and changes the route of no other.
- `pin_count` and `pinned_to` are the exact numbers of pinned connections.
- A machine whose weight is 0 gets only the connections that `pinned_to` counts. Once that's 0, unplugging it strands nothing, and moves no open connection.

A `LearningBalancer`, for any times and idle limits, however often the limit is set:
- A first packet goes to the table's choice. The connection then stays with that machine for as long as it's open, and each update lists the machine.
- If an update leaves its machine out, an open connection moves to the new table's choice, if there is one. It then stays with that machine.
- A name that isn't listed is safe to unplug, and a machine that has a slot or an open connection isn't. Unplugging one that's called safe moves no open connection, and nothing goes to it until an update gives it a slot.
- The clock is the latest time that was given, leaving out updates that were refused.
- Setting the limit changes `idle_limit`, and never the table. Setting the limit that it already has is the same as `advance`.
- Setting the limit never brings back a connection that it has forgotten. It forgets those whose last packet, by its own record, is older than the old limit or the new one allows.

Every call:
- It finishes, and doesn't panic, unless it's one of the mistakes under "What's checked at run time".
- Neither `choose` nor a `Balancer`'s `route` allocates.

The proofs stop at these:
- They can't tell whether you gave a `Balancer`'s `update` every open connection. One that you left out may move, isn't reported as stranded and isn't counted by `pinned_to`.
- They show that a `LearningBalancer` never ends a connection too early. That it ends one on time is only tested, and so is the number that `remembered_count` gives.
- They take your word for the time, and for which packets are first. One time that's far ahead ends the open connections and [stops the clock](#if-a-time-was-wrong), and a repeated first packet may move its connection.
- They say nothing about how long a call takes, or about running out of memory.
- They take the claims of Stet's own libraries as given. XXH64 means the specification in its `xxh` package.

## What's only tested
- Which slots each machine claims, and which machines get the spare slots. Balancers of different releases need these as well as the hash in order to agree, so they're compared with a plain version, the Maglev paper's example and tables that a separate program worked out.
- That few slots move needlessly. At the default size it's usually under 1% of the table, but a rare pair of names can make it over 20%.
- That the hash spreads connections evenly.
- That few pins go in the Map, where they take more room.
- That a `LearningBalancer` forgets a connection once you close it, or it has been silent for too long. That includes keeping a true record of its last packet through an update.
- That it remembers a connection only if the table would send it elsewhere or its slot recently changed hands, and frees the room of the rest.
- How long it pauses after a flood, which test/pauses.stet compares with a flood that ends all at once. That with nothing remembered and no recent change, one packet finishes the freeing, and allocates nothing.
- That it calls a drained machine safe as soon as it should, even when the limit is lowered.
- That a later packet of a connection that isn't open goes to the table's choice, or to a recent owner of its slot.

The whole `Balancer` is also compared with a plain one that keeps its pins in a Map, and a `LearningBalancer` is judged by a referee that tracks every connection.

## What's checked at run time
Three mistakes panic: asking `owner` for a slot that's outside the table, giving `moved_slots` a table of another size, and listing more than `max_machines` machines.
