// Keeps open connections on their machines while the table changes under them.
import bitset { BitSet }

import ./lookup { InvalidSize, SlotTable }
import ./roster { DuplicateName, Machine }

pub type Balancer {
  pub readonly slots: SlotTable,
  // The side table. It has the open connections that `slots` would send to the wrong machine, each
  // with the position of its own machine in `slots.machines`.
  pins: Map<List<u8>, Int> = Map(),
  // The slots that got a pin in the last update. In any other slot, a connection is routed without
  // hashing it a second time to search `pins`.
  pinned_slots: BitSet = BitSet.new(),
}
  claim every connection, position in @pins {
    0 <= position < @slots.machines.size
      and @pinned_slots.has(@slots.slot_of(connection))
      and @slots.owner_position(@slots.slot_of(connection)) != position
  }

// What an update did.
pub data Change {
  // The table that was replaced, which says who used to own each slot.
  previous: SlotTable,
  // The slots that changed hands, in ascending order.
  moved_slots: List<Int>,
  // The open connections whose machine is gone. They now go where a new connection would.
  stranded: List<List<u8>>,
}

// Starts with the table that SlotTable.new builds, and with nothing pinned.
pub fn Balancer.new(machines: [Machine], size: Int = lookup.default_size) -> Balancer
    fails InvalidSize | DuplicateName {
  claim succeeds == lookup.can_build(machines, size)
  claim if succeeds {
    result.slots == SlotTable.new(machines, size) and result.pin_count() == 0
  }

  Balancer { slots: SlotTable.new(machines, size) }
}

// Returns the machine for a new or an open connection. It's none only if the connection isn't
// pinned and no machine has a weight.
pub fn Balancer.route(self, connection: [u8]) -> read Machine? {
  claim if result is some(machine) { @slots.machines.has(machine) }
  claim if result is none { @slots.machines.all(machine => machine.weight == 0) }
  claim @pins.has(connection) == (result != @slots.choose(connection))
  claim never panics
  claim never allocates

  @slots.machines[try @machine_position(connection, @slots.slot_of(connection))]
}

fn Balancer.machine_position(self, connection: [u8], slot: Int) -> Int? {
  if @pinned_slots.has(slot) and @pins.get(connection) is some(position) { return position }
  @slots.owner_position(slot)
}

// Changes to a new list of the machines that are available. `open` has to list every connection
// that's still open, since one that's left out counts as ended, and may move.
pub fn Balancer.update(edit self, machines: [Machine], open: [[u8]]) -> Change fails DuplicateName {
  claim succeeds == machines.all_distinct(machine => machine.name)
  claim if fails { identical(self, old self) }
  claim if succeeds { @slots == (old @slots).with_machines(machines) }
  claim if succeeds { is_permutation(@slots.machines, machines) }
  claim if succeeds {
    every connection in open { @carries_over(connection, old self) }
  }

  claim if succeeds {
    every pinned, _ in @pins { open.has(pinned) }
  }

  claim if succeeds {
    result.previous == old @slots
      and result.moved_slots == (old @slots).moved_slots(@slots)
      and result.stranded == open.filter(connection => (old self).loses_machine(connection, @slots))
  }

  var next = Balancer { slots: @slots.with_machines(machines) }, stranded = List<List<u8>>()
  new_positions = roster.positions_in(@slots.machines, next.slots.machines)
  spec new_slots = next.slots
  for done, connection in open {
    invariant next.slots == new_slots
    invariant every earlier in open[..done] { next.carries_over(earlier, self) }
    invariant every pinned, _ in next.pins { open[..done].has(pinned) }
    invariant stranded == open[..done].filter(earlier => @loses_machine(earlier, new_slots))

    slot = @slots.slot_of(connection)
    old_position = @machine_position(connection, slot) else continue
    match new_positions[old_position] {
      some(position) => next.keep(connection, slot, position)
      none => stranded.push(connection)
    }
  }

  moved_slots = @slots.moved_slots(next.slots)
  Change { previous: replace(edit self, next).slots, moved_slots, stranded }
}

// Keeps a connection on the machine at this position, with a pin only if it needs one.
fn Balancer.keep(edit self, connection: [u8], slot: Int, position: Int) {
  proved require slot == @slots.slot_of(connection), 0 <= position < @slots.machines.size

  if @slots.owner_position(slot) == position { return }
  @pins.set(connection, position)
  @pinned_slots.add(slot)
}

// Forgets a connection that has ended. It's harmless to call this for one that wasn't pinned.
pub fn Balancer.close(edit self, connection: [u8]) {
  claim @slots == old @slots and @route(connection) == @slots.choose(connection)
  claim every other: List<u8> {
    other == connection or @route(other) == (old self).route(other)
  }

  @pins.swap_remove(connection)
}

// Returns the number of connections in the side table.
pub fn Balancer.pin_count(self) -> Int { @pins.size }

// Returns how many connections are pinned to the named machine. Once that's 0 for a machine whose
// weight is 0, it can be unplugged without stranding any.
pub fn Balancer.pinned_to(self, name: Str) -> Int {
  position = roster.position(@slots.machines, name) else return 0
  @pins.count((_, pinned) => pinned == position)
}

// Whether a connection has a machine, and no machine in `next` has that name.
pub spec fn Balancer.loses_machine(self, connection: [u8], next: SlotTable) -> Bool {
  @route(connection) is some(home) and next.machines.all(machine => machine.name != home.name)
}

// Whether a connection is on the machine that it had before, or follows the table if it can't be.
pub spec fn Balancer.carries_over(self, connection: [u8], before: Balancer) -> Bool {
  if before.route(connection) is some(home) and not before.loses_machine(connection, @slots) {
    @route(connection)?.name == home.name
  } else {
    @route(connection) == @slots.choose(connection)
  }
}
