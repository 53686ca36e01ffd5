# slottable
This Stet package decides which of your machines gets each connection. It's for a cluster that mixes fast boards with slow ones, any of which may be unplugged. You give each machine a name and a weight, and it gets that share of the new connections. When machines come and go, open connections stay where they are for as long as their machine is listed. The package only chooses: your program forwards the packets, and notices when a machine is down.

A weight is any u32, and only the ratios matter. The list of machines may be empty, or have up to `max_machines`, which is 2^31. To *drain* a machine, give it a weight of 0. It then keeps its connections, and gets no new ones.

The package works from a table of *slots*. A connection's hash picks a slot, and each slot belongs to one machine, so a choice takes one hash and one read. The machines take turns claiming slots, each in its own hashed order, until each has its share. That's Maglev hashing, with weights, and a change usually moves few slots needlessly.

## Which kind to choose
| Choose | If | What it keeps |
|-|-|-|
| A [`Balancer`](#using-a-balancer) | You can list your open connections whenever the machines change, as a proxy that holds their sockets can. | It *pins* each listed connection that the new table would send elsewhere. |
| A [`LearningBalancer`](#using-a-learningbalancer) | You see every packet but keep no list of connections, as a packet forwarder does. | It learns the connections from their packets, and forgets those that fall silent. That takes more time and memory, and has [some limits](#what-it-cant-do). |
| A [`SlotTable`](#using-a-slottable-by-itself) | It does no harm if a connection moves to another machine in a change. | It keeps only the table. |

Whichever you choose, read the [warnings for every kind](#warnings-for-every-kind).

To get started, run `stet add DIR home/slottable` in your project, where DIR is this folder. Put any of the programs below in src/main.stet, and run it with `stet run`. The comments show what it prints.

## Using a Balancer
Ask `route` for each connection's machine, call `update` when the machines change, and call `close` when a connection ends.

```stet
import home/slottable { Balancer, Machine }

fn main() {
  pi = Machine { name: "pi", weight: 1 }
  rock = Machine { name: "rock", weight: 4 }
  var balancer = Balancer.new([pi])

  // A connection is any bytes that identify it, such as its addresses and ports.
  connection = "laptop:50123"
  Console.print(balancer.route(connection)?.name else "nobody")  // pi

  // To change membership, pass all the machines, and all the connections that are still open.
  change = balancer.update([pi, rock], [connection.bytes])
  Console.print("{change.moved_slots.size} slots moved")  // 52430 slots moved

  // The connection's slot is now rock's, so it's pinned to pi until it's closed.
  Console.print(balancer.route(connection)?.name else "nobody")  // pi
  balancer.close(connection)
  Console.print(balancer.route(connection)?.name else "nobody")  // rock
}
```

**`route` records nothing, so `update` has to be given every open connection.** One that you leave out counts as ended, and may move. demo/main.stet is a longer example, which draws the table as it changes.

| On a `Balancer` | What it does |
|-|-|
| `Balancer.new(machines, size)` | Builds the table. The size is 65,537 if you leave it out. It fails with `InvalidSize` unless that's a prime below 2^31, and with `DuplicateName` if a name is listed twice. |
| `route(connection)` | Returns its machine. That's none if it isn't pinned and no machine has a weight. |
| `update(machines, open)` | Changes membership or weights, or fails with `DuplicateName`. It returns the `moved_slots`, the `previous` table, and the connections that were `stranded` because their machine is gone. Those are now routed like new ones. |
| `close(connection)` | Drops its pin, if it has one. |
| `pin_count()`, `pinned_to(name)` | Count all the pins, or one machine's. A name that isn't listed has 0, so [check it](#before-you-unplug-a-machine). |
| `slots` | Is the current `SlotTable`. |

You can unplug a drained machine once `pinned_to(name)` is 0. **That's also 0 for a mistyped name,** so [check that it's listed](#before-you-unplug-a-machine).

Pins belong to one `Balancer`. Another one, or a new one after a restart, sends a pinned connection where the table says, and its `pinned_to` doesn't count it.

## Using a LearningBalancer
Give a `LearningBalancer` every packet, with the time and whether it's its connection's first, as a TCP SYN is. Times and the idle limit are any u64, in a unit of your own. **Take the times from a monotonic clock,** since [one wrong time stops the balancer's](#if-a-time-was-wrong).

```stet
import home/slottable { LearningBalancer, Machine }

fn main() {
  pi = Machine { name: "pi", weight: 1 }
  rock = Machine { name: "rock", weight: 4 }
  var balancer = LearningBalancer.new([pi], idle_limit: 100)

  connection = "laptop:50123"
  Console.print(balancer.route(connection, time: 0, is_first: true)?.name else "nobody")  // pi

  // Rock joins and pi is drained, while the connection is silent.
  change = balancer.update([Machine { ..pi, weight: 0 }, rock], time: 10)
  Console.print("{change.moved_slots.size} slots moved")  // 65537 slots moved
  Console.print(balancer.route(connection, time: 100, is_first: false)?.name else "nobody")  // pi

  balancer.advance(111)
  Console.print("{balancer.remembered_count()} remembered")  // 1 remembered
  Console.print("{balancer.is_safe_to_unplug("pi")}")  // false

  balancer.close(connection)
  Console.print("{balancer.is_safe_to_unplug("pi")}")  // true
}
```

A packet opens its connection, unless it gets nobody. The connection is then open until you close it, or it has been silent for longer than the idle limit. "Recently" means at most that limit ago.

| On a `LearningBalancer` | What it does |
|-|-|
| `LearningBalancer.new(machines, idle_limit, size)` | Builds the table as `Balancer.new` does, with the same default size and refusals. |
| `route(connection, time, is_first)` | Returns the packet's machine, or none. A first packet starts afresh on the table's choice, and a later one of an open connection goes to its machine. Any other goes to the table's choice, or to a listed machine that recently owned its slot. |
| `update(machines, time)` | Changes membership or weights, or fails with `DuplicateName` and changes nothing, not even the clock. It returns the `moved_slots` and the `previous` table. A connection whose machine is left out now belongs to the new table's choice, or ends if that's nobody. It doesn't go back if the machine does. |
| `close(connection)` | Ends the connection. |
| `advance(time)` | Gives the time alone. The clock starts at 0, and in any call an earlier time counts as the latest one. |
| `set_idle_limit(idle_limit, time)` | Changes the limit from that time on, as below. It's never refused, and never changes the table. |
| `is_safe_to_unplug(name)` | Is true for a name that isn't listed, **even a [mistyped one](#before-you-unplug-a-machine),** and for a machine that has no open connection and hasn't recently owned a slot. It's false for one that has a slot or an open connection. After a yes, nothing goes to the machine until a change gives it a slot. |
| `remembered_count()` | Counts the connections that it remembers, as of the latest time. They're all open, and either the table would send them elsewhere or their slot recently changed hands. |
| `slots`, `now`, `idle_limit` | Are the current `SlotTable`, the latest time and the limit. |

- When a slot changes hands, it's *held* for its former owner for as long as the idle limit, and a connection that sends a packet there in that time is remembered. So a longer limit takes more memory, and a drained machine may have to wait that long to be safe.
- The machine from `route` is a `Frozen<Machine>`, which is shared and not copied. Read its `name` and `weight` as usual, or all of it as `.value`.
- What it has learned isn't saved or shared, any more than pins are.

### Changing the idle limit
You can set any limit while it runs, as often as you like. The old one applies up to the time that you give, and the new one from then on, even to connections that are already open. Silence still counts from a connection's last packet, and "recently" then means at most the new limit ago.

```stet
import home/slottable { LearningBalancer, Machine }

fn main() {
  pi = Machine { name: "pi", weight: 1 }
  rock = Machine { name: "rock", weight: 4 }
  var balancer = LearningBalancer.new([pi], idle_limit: 100)

  connection = "laptop:50123"
  _ = balancer.route(connection, time: 0, is_first: true)
  _ = balancer.update([Machine { ..pi, weight: 0 }, rock], time: 10)

  // A higher limit keeps a quiet connection open.
  balancer.set_idle_limit(1000, time: 50)
  Console.print(balancer.route(connection, time: 900, is_first: false)?.name else "nobody")  // pi

  // A lower one ends it, since it has now been silent for 50, and that finishes the drain.
  balancer.set_idle_limit(30, time: 950)
  Console.print("{balancer.is_safe_to_unplug("pi")}")  // true
}
```

- A lower limit at once ends the connections that have been silent for longer. So it can lower `remembered_count`, and make a drained machine safe.
- A higher limit brings nothing back. A connection that has ended stays ended, and a machine that was safe stays safe. But a slot that's still held is [held for longer](#what-it-cant-do).
- Setting the limit that it already has is the same as `advance`.

### What it can't do
It doesn't remember most connections. So it can't tell one that has been silent since before a change from one that has ended, or never began.

- **Later packets of a connection that never sent a first one can keep a drain from finishing.** If one comes while its slot is held, it opens a connection on the draining machine, which lasts for as long as the packets keep coming. You can't list a machine's connections in order to close them. You can leave the machine out of an update, but that moves the real ones too.
- **A closed connection's last packets may go to another machine, or may open it again.** While its slot is held, they go to the former owner, and the connection is open there again. After that they go to the table's choice. So close a connection only after its last packet, such as TCP's last ACK, or leave it to the idle limit.
- **After a higher limit, a packet of a connection that has ended may still go to its slot's former owner.** A slot that's held when you raise the limit stays held until the new limit has passed since the change.
- **Nothing caps how many connections are remembered within one idle limit of a change.** Each one that sends a packet to a held slot is remembered, even a forged one, so a flood can take a lot of [memory](#speed-and-memory). A lower limit gets rid of them sooner, but it also ends real connections that are quiet.

### If a time was wrong
The balancer's clock never goes back. One time that's far ahead ends the open connections, and the clock then stands still until your times pass it. **Meanwhile nothing lapses, even with a limit of 0.** So a drain doesn't finish, and remembered connections pile up unless you close them.

Use a clock that can't be set, such as the time since your program started by `Clock.monotonic()`. Don't use the date, which may jump when a board corrects it, or a time that came in a packet.

You can tell that it has happened when `balancer.now` is ahead of your clock. Work out `gap = balancer.now - time` once, and add that to every time that you give from then on. Silence then counts again, and the connections that have opened since keep their machines. Those that ended stay ended. If the wrong time was so near the largest u64 that the sum wouldn't fit, build a new balancer, which may move the open connections.

## Using a SlotTable by itself
A table never changes once it's built, and knows nothing about open connections.

| On a `SlotTable` | What it does |
|-|-|
| `SlotTable.new(machines, size)` | Builds a table, as `Balancer.new` does. |
| `with_machines(machines)` | Builds another of the same size. |
| `choose(connection)` | Returns the machine for a new connection, which is `owner(slot_of(connection))`. |
| `slot_count(name)` | Counts a machine's slots. |
| `moved_slots(next)` | Lists the slots that have another owner in `next`. |
| `size`, `machines` | Are its number of slots, and its machines in order of name. |

## Warnings for every kind
- The hash is XXH64 with fixed seeds, so balancers that are given the same machines and size build the same table. It isn't secret, so a client that picks its own port can pick its machine.
- **A balancer behind another needs a different size, or names of its own.** If both have the same size, names and weights, they choose alike, so all that one machine passes on goes to a single worker. At the same size, even one name in common skews the spread. Give each level its own prime, such as 65,537 and 65,539, or share no name between levels. That goes for both kinds of balancer, and for a `SlotTable`.
- If your program says `must not panic`, Stet won't release it with this package. `must only panic explicitly` works.

### Before you unplug a machine
Names are compared byte for byte, and one that isn't listed has no connections. So while pi is busy, `pinned_to` is 0 for "Pi", and for "pi" with a newline after it. A `LearningBalancer`'s `is_safe_to_unplug` is true for them. A script that waits for either answer would unplug a busy board, so first check that the name is listed. This works on both kinds of balancer:

```stet
if not balancer.slots.machines.any(machine => machine.name == name) {
  panic("no machine is named {name}")
}
```

## Speed and memory
These figures are for the default size, on one core of a shared x86-64 machine. The busy cluster has about 24 machines and 200,000 open connections, and its idle limit spans five changes. To measure your own machine, build and run the programs in bench/.

| | `Balancer` | `LearningBalancer` |
|-|-|-|
| A packet, with everything in the cache | 10 ns | 10 ns, or 20 ns after a change |
| A packet in the busy cluster | 50 ns | 100 ns |
| An update in the busy cluster | 6 ms | 4 ms |
| The memory that it takes in the busy cluster | 5 MB | 10 MB |
| Each connection that it pins or remembers | The connection's size, and 6 to 10 bytes more | 80 to 130 bytes |

- Connections of 13 and 37 bytes are the fastest. Those are the sizes of two addresses, two ports and a protocol, in IPv4 and IPv6.
- Building a table takes 1 ms. A million slots take 30 ms, and 100 million take 16 s.
- A slot takes one byte, or four with more than 256 machines, and five during a build. An update's report takes eight more for each slot that moved. While a `LearningBalancer` holds any slot, each takes one byte more, or four with many machines or recent changes, and five during an update.
- A few pins take more room than the figure above, and so do all those of connections of 64 bytes or more. The room of a closed pin comes back at the next update.
- `slot_count` and `pinned_to` only have to look up the name.

With nothing remembered and no recent change, a `LearningBalancer`'s packet takes as long as a `Balancer`'s with no pins, and allocates nothing. But **some calls pause while it remembers a great many connections,** as it may after a flood. The longer times here mostly come after many have been closed and opened again.

| With a million remembered | It takes |
|-|-|
| A packet, while there are ended connections to free | 250 ns |
| A rare packet that makes more room, or gives back a lot at once | 3 to 15 ms |
| `advance` or `set_idle_limit` | Up to 50 ns with nothing to free, and otherwise up to 20 ms |
| `remembered_count`, or `is_safe_to_unplug` for a machine with no slot | Up to 2 ms, since it may look at every connection |
| An update | 15 to 100 ms |
| An update that leaves no need to remember them, such as unplugging their machine | 70 to 250 ms |

The pauses grow with the flood. With 4.8 million connections in 400 MB, the longest call of `advance` or `set_idle_limit` takes 35 to 100 ms, depending on the machine. However many stay open, that's never much more than twice as long as when they all end at once.

If under one in 64 of a flood stay open, a call or two of `advance` gives back the memory of the rest. If more do, it takes up to about 70 calls, or a packet or two for each connection in the flood. If only a small share has ended, each call or packet just checks one more. The balancer keeps some room for reuse until three quarters of the connections have gone.

## What's proved
A proof holds for every input, and `stet prove` checks them all.

These are proved of the table:
- If any machine has a weight, each machine's slot count is less than one away from its exact share.
- The order in which machines are listed never changes the table, and nor do earlier updates.
- Nothing is routed to a machine that isn't listed, and the table never chooses one whose weight is 0. Nothing is turned away while some machine has a weight.
- An update reports exactly the slots that changed hands. One that's refused changes nothing.
- Only a repeated name, or a size that isn't a prime below 2^31, is refused.
- A connection's slot is its XXH64 with a seed of 0, scaled to the table's size. That includes the hashes that are written out for 13 and 37 bytes.

These are proved of a `Balancer`, however the hashes of connections collide:
- An open connection stays with its machine, as long as each update lists the connection and the machine.
- An update reports exactly the listed connections that lost their machine, and those then follow the table.
- A connection is pinned only if the last update that succeeded listed it, and it hasn't been closed since. `route` differs from `choose` for pinned connections, and for no others.
- `close` drops its connection's pin, and changes the route of no other.
- `pin_count` and `pinned_to` are the exact numbers of pinned connections.
- A machine whose weight is 0 gets only the connections that `pinned_to` counts. Once that's 0, unplugging it strands nothing, and moves no open connection.

These are proved of a `LearningBalancer`, for any times and idle limits, however often the limit is set:
- A first packet goes to the table's choice. The connection then stays with that machine for as long as it's open, and each update lists the machine.
- If an update leaves its machine out, an open connection moves to the new table's choice, if there is one. It then stays with that machine.
- A name that isn't listed is safe to unplug, and a machine that has a slot or an open connection isn't. Unplugging one that's called safe moves no open connection, and nothing goes to it until an update gives it a slot.
- The clock is the latest time that was given, leaving out updates that were refused.
- Setting the limit changes `idle_limit`, and never the table. Setting the limit that it already has is the same as `advance`.
- Setting the limit never brings back a connection that it has forgotten. It forgets those whose last packet, by its own record, is older than the old limit or the new one allows.

It's also proved that every call finishes, and doesn't panic, unless it's one of the mistakes under "What's checked at run time". Neither `choose` nor a `Balancer`'s `route` allocates.

The proofs have these limits:
- They can't tell whether you gave a `Balancer`'s `update` every open connection. One that you left out may move, isn't reported as stranded and isn't counted by `pinned_to`.
- They show that a `LearningBalancer` never ends a connection too early. That it ends one on time is only tested, and so is the number that `remembered_count` gives.
- They take your word for the time, and for which packets are first. One time that's far ahead ends the open connections and [stops the clock](#if-a-time-was-wrong), and a repeated first packet may move its connection.
- They say nothing about how long a call takes, or about running out of memory.
- They take the claims of Stet's own libraries as given. XXH64 means the specification in its `xxh` package.

## What's only tested
A test tries only some inputs. `stet test --scripts` checks the following:
- Each machine claims the same slots, and gets the same spare ones, as in a plain version, the Maglev paper's example and tables that a separate program worked out. Balancers of different releases need that as well as the hash in order to agree.
- Few slots move needlessly. At the default size it's usually under 1% of the table, but a rare pair of names can make it over 20%.
- The hash spreads connections evenly.
- Few pins take more than the usual room.
- A `LearningBalancer` forgets a connection once you close it, or it has been silent for too long. That includes keeping a true record of its last packet through an update.
- It remembers a connection only if the table would send it elsewhere or its slot recently changed hands, and it frees the room of the rest.
- After a flood, it doesn't pause for much longer than when the flood ends all at once. With nothing remembered and no recent change, one packet finishes the freeing, and allocates nothing.
- It calls a drained machine safe as soon as it should, even when the limit is lowered.
- A later packet of a connection that isn't open goes to the table's choice, or to a recent owner of its slot.

The whole `Balancer` is also compared with a slow and plain one, and a `LearningBalancer` is judged by a referee that tracks every connection.

## What's checked at run time
Three mistakes panic: asking `owner` for a slot that's outside the table, giving `moved_slots` a table of another size, and listing more than `max_machines` machines.
