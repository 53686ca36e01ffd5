// Keeps open connections on their machines while the table changes under them.
import bitset { BitSet }

import ./drafts { Draft }
import ./hashing { hash_of, ipv4_size, ipv6_size, true_hash }
import ./ledger
import ./lookup { InvalidSize, SlotTable }
import ./pins { Pins }
import ./roster { DuplicateName, Machine }

part handover, proofs/balancer

pub type Balancer {
  pub readonly slots: SlotTable,
  // The side table. It has the open connections that `slots` would send to the wrong machine, each
  // with the position of its own machine in `slots.machines`.
  pins: Pins,
}
  claim @pins.machine_count() == @slots.machines.size
  claim every connection, pin in @pins.all() {
    pin.hash == true_hash(connection) and pin.position != @slots.chosen_position(connection)
  }

// What an update did.
pub data Change {
  // The table that was replaced, which says who used to own each slot.
  previous: SlotTable,
  // The slots that changed hands, in ascending order.
  moved_slots: List<Int>,
  // The open connections whose machine is gone. They now go where a new connection would.
  stranded: List<List<u8>>,
}

// Starts with the table that SlotTable.new builds, and with nothing pinned.
pub fn Balancer.new(machines: [Machine], size: Int = lookup.default_size) -> Balancer
    fails InvalidSize | DuplicateName {
  require machines.size <= roster.max_machines

  claim succeeds == lookup.can_build(machines, size)
  claim if succeeds {
    result.slots == SlotTable.new(machines, size) and result.pin_count() == 0
  }

  claim never panics
  claim terminates

  Balancer { slots: SlotTable.new(machines, size), pins: Pins.of(Draft.new(machines.size)) }
}

// Returns the machine for a new or an open connection. It's none only if the connection isn't
// pinned and no machine has a weight.
pub inline fn Balancer.route(self, connection: [u8]) -> read Machine? {
  claim if result is some(machine) { @slots.machines.has(machine) }
  claim if result is none { @slots.machines.all(machine => machine.weight == 0) }
  claim @is_pinned(connection) == (result != @slots.choose(connection))
  claim result == @slots.machine_at(@home(connection))
  claim never panics
  claim terminates
  claim never allocates

  // The usual sizes each get their own copy of the lookup, in which the size is a constant.
  position = if connection.size == ipv4_size {
    @position_of(connection[..ipv4_size])
  } else if connection.size == ipv6_size {
    @position_of(connection[..ipv6_size])
  } else {
    @position_of_other(connection)
  }

  @slots.machines[try position]
}

inline fn Balancer.position_of(self, connection: [u8]) -> Int? {
  claim result == @home(connection)

  @position_by_hash(connection, hash_of(connection))
}

// This is `position_of` without `inline`. `route` is copied into each caller, and this keeps a
// third copy of the lookup out of it, since there's no constant size to gain by.
fn Balancer.position_of_other(self, connection: [u8]) -> Int? {
  claim result == @home(connection)

  @position_of(connection)
}

inline fn Balancer.position_by_hash(self, connection: [u8], hash: u64) -> Int? {
  proved require hash == true_hash(connection)

  claim result == @home(connection)

  @pins.get(connection, hash) else @slots.owner_position(@slots.slot_of_hash(hash))
}

// Changes to a new list of the machines that are available. `open` has to list every connection
// that's still open, since one that's left out counts as ended, and may move.
pub fn Balancer.update(edit self, machines: [Machine], open: [[u8]]) -> Change fails DuplicateName {
  require machines.size <= roster.max_machines

  claim succeeds == machines.all_distinct(machine => machine.name)
  claim if fails { identical(self, old self) }
  claim if succeeds { @slots == (old @slots).with_machines(machines) }
  claim if succeeds { is_permutation(@slots.machines, machines) }
  claim if succeeds {
    every connection in open { @carries_over(connection, old self) }
  }

  claim if succeeds {
    every pinned, _ in @pins.all() { open.has(pinned) }
  }

  claim if succeeds {
    result.previous == old @slots and result.moved_slots == (old @slots).moved_slots(@slots)
  }

  claim if succeeds {
    result.stranded == open.filter(connection => (old self).loses_machine(connection, @slots))
  }

  claim never panics
  claim terminates

  next = @slots.with_machines(machines)
  moved_slots = @slots.moved_slots(next)
  Handover { draft, stranded, .. } = Handover.of(open, self, next, moved_slots)

  // The old pins are freed before the new ones are laid out.
  spec before = self
  @pins = Pins.of(Draft.new(0))
  @pins = Pins.of(draft)
  prove before.needs(@pins.all(), open, next)
  prove every connection, pin in @pins.all() { pin.position != next.chosen_position(connection) }
  previous = replace(edit @slots, next)
  proof keeps_every_connection(before, self, open)
  Change { previous, moved_slots, stranded }
}

// Forgets a connection that has ended. It's harmless to call this for one that wasn't pinned.
pub fn Balancer.close(edit self, connection: [u8]) {
  claim @slots == old @slots
  claim @route(connection) == @slots.choose(connection)
  claim @pin_count() == (old self).pin_count() - Int((old self).is_pinned(connection))
  claim every other: List<u8> {
    other == connection or @route(other) == (old self).route(other)
  }

  claim never panics
  claim terminates

  @pins.remove(connection, hash_of(connection))
}

// Returns the number of connections in the side table.
pub fn Balancer.pin_count(self) -> Int {
  claim result == @pinned().size

  @pins.count()
}

// Returns how many connections are pinned to the named machine. Once that's 0 for a machine whose
// weight is 0, it can be unplugged without stranding any.
pub fn Balancer.pinned_to(self, name: Str) -> Int {
  claim result == @pinned().count(connection => @is_on(connection, name))

  found = roster.position(@slots.machines, name)
  proof counts_by_name(self, name, found)
  @pins.count_at(found else return 0)
}

// The claims above are written in these terms.

// Lists the connections in the side table.
pub spec fn Balancer.pinned(self) -> [List<u8>] {
  claim result.all_distinct(connection => connection)
  claim every connection: List<u8> { result.has(connection) == @is_pinned(connection) }

  @pins.all().keys()
}

pub spec fn Balancer.is_on(self, connection: [u8], name: Str) -> Bool {
  @route(connection)?.name == name
}

// The position of a connection's machine.
spec fn Balancer.home(self, connection: [u8]) -> Int? {
  claim if result is some(position) { 0 <= position < @slots.machines.size }

  @pins.all().get(connection)?.position else @slots.chosen_position(connection)
}

pub spec fn Balancer.is_pinned(self, connection: [u8]) -> Bool { @pins.all().has(connection) }

// Whether a connection has a machine, and no machine in `next` has that name.
pub spec fn Balancer.loses_machine(self, connection: [u8], next: SlotTable) -> Bool {
  @route(connection) is some(home) and next.machines.all(machine => machine.name != home.name)
}

// Whether a connection is on the machine that it had before, or follows the table if it can't be.
pub spec fn Balancer.carries_over(self, connection: [u8], before: Balancer) -> Bool {
  if before.route(connection) is some(home) and not before.loses_machine(connection, @slots) {
    @route(connection)?.name == home.name
  } else {
    @route(connection) == @slots.choose(connection)
  }
}
