// Keeps open connections on their machines while the table changes under them.
import bitset { BitSet }

import ./drafts { Draft }
import ./hashing { hash_of, ipv4_size, ipv6_size }
import ./lookup { InvalidSize, SlotTable }
import ./pins { Pins }
import ./roster { DuplicateName, Machine }

pub type Balancer {
  pub readonly slots: SlotTable,
  // The side table. It has the open connections that `slots` would send to the wrong machine, each
  // with the position of its own machine in `slots.machines`.
  pins: Pins,
}
  tested claim every connection, pin in @pins.all() {
    0 <= pin.position < @slots.machines.size
      and pin.hash == hash_of(connection)
      and @slots.owner_position(@slots.slot_of(connection)) != pin.position
  }

// What an update did.
pub data Change {
  // The table that was replaced, which says who used to own each slot.
  previous: SlotTable,
  // The slots that changed hands, in ascending order.
  moved_slots: List<Int>,
  // The open connections whose machine is gone. They now go where a new connection would.
  stranded: List<List<u8>>,
}

// Starts with the table that SlotTable.new builds, and with nothing pinned.
pub fn Balancer.new(machines: [Machine], size: Int = lookup.default_size) -> Balancer
    fails InvalidSize | DuplicateName {
  claim succeeds == lookup.can_build(machines, size)
  claim if succeeds {
    result.slots == SlotTable.new(machines, size) and result.pin_count() == 0
  }

  Balancer { slots: SlotTable.new(machines, size), pins: Pins.of(Draft.new(machines.size)) }
}

// Returns the machine for a new or an open connection. It's none only if the connection isn't
// pinned and no machine has a weight.
pub inline fn Balancer.route(self, connection: [u8]) -> read Machine? {
  claim if result is some(machine) { @slots.machines.has(machine) }
  claim if result is none { @slots.machines.all(machine => machine.weight == 0) }
  tested claim @is_pinned(connection) == (result != @slots.choose(connection))
  tested claim never panics
  claim never allocates

  // The usual sizes each get their own copy of the lookup, in which the size is a constant.
  position = if connection.size == ipv4_size {
    @position_of(connection[..ipv4_size])
  } else if connection.size == ipv6_size {
    @position_of(connection[..ipv6_size])
  } else {
    @position_of_other(connection)
  }

  @slots.machines[try position]
}

inline fn Balancer.position_of(self, connection: [u8]) -> Int? {
  @position_by_hash(connection, hash_of(connection))
}

fn Balancer.position_of_other(self, connection: [u8]) -> Int? { @position_of(connection) }

inline fn Balancer.position_by_hash(self, connection: [u8], hash: u64) -> Int? {
  @pins.get(connection, hash) else @slots.owner_position(@slots.slot_of_hash(hash))
}

// Changes to a new list of the machines that are available. `open` has to list every connection
// that's still open, since one that's left out counts as ended, and may move.
pub fn Balancer.update(edit self, machines: [Machine], open: [[u8]]) -> Change fails DuplicateName {
  claim succeeds == machines.all_distinct(machine => machine.name)
  claim if fails { identical(self, old self) }
  claim if succeeds { @slots == (old @slots).with_machines(machines) }
  claim if succeeds { is_permutation(@slots.machines, machines) }
  tested claim if succeeds {
    every connection in open { @carries_over(connection, old self) }
  }

  tested claim if succeeds {
    every pinned, _ in @pins.all() { open.has(pinned) }
  }

  claim if succeeds {
    result.previous == old @slots and result.moved_slots == (old @slots).moved_slots(@slots)
  }

  tested claim if succeeds {
    result.stranded == open.filter(connection => (old self).loses_machine(connection, @slots))
  }

  next = @slots.with_machines(machines)
  moved_slots = @slots.moved_slots(next)
  var moved = BitSet.new()
  for slot in reverse moved_slots { moved.add(slot) }  // The highest is first, so it grows once.

  var handover = Handover {
    new_positions: roster.positions_in(@slots.machines, next.machines),
    draft: Draft.new(machines.size),
  }

  handover.add_all(open, self, next, moved)
  Handover { draft, stranded, .. } = take handover

  // The old pins are freed before the new ones are laid out.
  @pins = Pins.of(Draft.new(0))
  @pins = Pins.of(draft)
  Change { previous: replace(edit @slots, next), moved_slots, stranded }
}

// What an update has decided for the open connections that it has seen so far.
type Handover {
  // Where each of the old machines is in the new list.
  new_positions: List<Int?>,
  draft: Draft,
  stranded: List<List<u8>> = [],
}

// Connections are taken in batches, a step at a time, so that their cache misses overlap.
const batch_size = 256

// How many connections ahead to ask for, since they may be anywhere in the caller's memory.
const prefetch_distance = 24

fn Handover.add_all(edit self, open: [[u8]], before: Balancer, next: SlotTable, moved: BitSet) {
  var hashes = [u64(0); batch_size], unsettled = [u8(0); batch_size]
  for start in 0..open.size by batch_size {
    batch = open[start..].first_items(batch_size)
    for i, connection in batch {
      if open.get(start + i + prefetch_distance) is some(later) {
        later.prefetch(0)
        later.prefetch(later.size - 1)
      }

      hashes[i] = hash_of(connection)
    }

    // Most connections have no pin and a slot that hasn't moved, and there's nothing to do for
    // those. The rest are picked out without a branch, which would be hard to predict.
    var count = 0
    for i, connection in batch {
      might_be_pinned = before.pins.might_have(connection.size, hashes[i])
      unsettled[count] = u8(i)
      count += Int(might_be_pinned | moved.has(next.slot_of_hash(hashes[i])))
    }

    for i in unsettled[..count] { before.pins.prefetch(batch[i].size, hashes[i]) }
    for i in unsettled[..count] {
      connection = batch[i]
      if connection.size == ipv4_size {
        @add(connection[..ipv4_size], hashes[i], before, next)
      } else if connection.size == ipv6_size {
        @add(connection[..ipv6_size], hashes[i], before, next)
      } else {
        @add(connection, hashes[i], before, next)
      }
    }
  }
}

// Keeps a connection on its machine, with a pin only if it needs one.
inline fn Handover.add(edit self, connection: [u8], hash: u64, before: Balancer, next: SlotTable) {
  old_position = before.position_by_hash(connection, hash) else return
  match @new_positions[old_position] {
    some(position) => {
      if next.owner_position(next.slot_of_hash(hash)) != position {
        @draft.add(connection, hash, position)
      }
    }
    none => @stranded.push(connection)
  }
}

// Forgets a connection that has ended. It's harmless to call this for one that wasn't pinned.
pub fn Balancer.close(edit self, connection: [u8]) {
  claim @slots == old @slots
  tested claim @route(connection) == @slots.choose(connection)
  tested claim every other: List<u8> {
    other == connection or @route(other) == (old self).route(other)
  }

  @pins.remove(connection, hash_of(connection))
}

// Returns the number of connections in the side table.
pub fn Balancer.pin_count(self) -> Int { @pins.count() }

// Returns how many connections are pinned to the named machine. Once that's 0 for a machine whose
// weight is 0, it can be unplugged without stranding any.
pub fn Balancer.pinned_to(self, name: Str) -> Int {
  position = roster.position(@slots.machines, name) else return 0
  @pins.count_at(position)
}

spec fn Balancer.is_pinned(self, connection: [u8]) -> Bool { @pins.all().has(connection) }

// Whether a connection has a machine, and no machine in `next` has that name.
pub spec fn Balancer.loses_machine(self, connection: [u8], next: SlotTable) -> Bool {
  @route(connection) is some(home) and next.machines.all(machine => machine.name != home.name)
}

// Whether a connection is on the machine that it had before, or follows the table if it can't be.
pub spec fn Balancer.carries_over(self, connection: [u8], before: Balancer) -> Bool {
  if before.route(connection) is some(home) and not before.loses_machine(connection, @slots) {
    @route(connection)?.name == home.name
  } else {
    @route(connection) == @slots.choose(connection)
  }
}
