// Keeps open connections on their machines while the table changes under them.
import bitset { BitSet }

import ./lookup { InvalidSize, SlotTable }
import ./roster { DuplicateName, Machine }

pub type Balancer {
  pub readonly slots: SlotTable,
  // The side table. It has the open connections that `slots` would send to the wrong machine, each
  // with the position of its own machine in `slots.machines`.
  pins: Map<List<u8>, Int> = Map(),
  // The slots that got a pin in the last update. In any other slot, a connection is routed without
  // hashing it a second time to search `pins`.
  pinned_slots: BitSet = BitSet.new(),
}

// What an update did.
pub data Change {
  // The table that was replaced, which says who used to own each slot.
  previous: SlotTable,
  // The slots that changed hands, in ascending order.
  moved_slots: List<Int>,
  // The open connections whose machine is gone. They now go where a new connection would.
  stranded: List<List<u8>>,
}

pub fn Balancer.new(machines: [Machine], size: Int = lookup.default_size) -> Balancer
    fails InvalidSize | DuplicateName {
  Balancer { slots: SlotTable.new(machines, size) }
}

// Returns the machine for a new or an open connection. It's none only if the connection isn't
// pinned and no machine has a weight.
pub fn Balancer.route(self, connection: [u8]) -> read Machine? {
  @slots.machines[try @machine_position(connection, @slots.slot_of(connection))]
}

fn Balancer.machine_position(self, connection: [u8], slot: Int) -> Int? {
  if @pinned_slots.has(slot) and @pins.get(connection) is some(position) { return position }
  @slots.owner_position(slot)
}

// Changes to a new list of the machines that are available. `open` has to list every connection
// that's still open, since one that's left out counts as ended, and may move.
pub fn Balancer.update(edit self, machines: [Machine], open: [[u8]]) -> Change fails DuplicateName {
  var next = Balancer { slots: @slots.with_machines(machines) }, stranded = List<List<u8>>()
  new_positions = roster.positions_in(@slots.machines, next.slots.machines)
  for connection in open {
    slot = @slots.slot_of(connection)
    old_position = @machine_position(connection, slot) else continue
    match new_positions[old_position] {
      some(position) => next.keep(connection, slot, position)
      none => stranded.push(connection)
    }
  }

  moved_slots = @slots.moved_slots(next.slots)
  Change { previous: replace(edit self, next).slots, moved_slots, stranded }
}

// Keeps a connection on the machine at this position, with a pin only if it needs one.
fn Balancer.keep(edit self, connection: [u8], slot: Int, position: Int) {
  if @slots.owner_position(slot) == position { return }
  @pins.set(connection, position)
  @pinned_slots.add(slot)
}

// Forgets a connection that has ended. It's harmless to call this for one that wasn't pinned.
pub fn Balancer.close(edit self, connection: [u8]) { @pins.swap_remove(connection) }

// Returns the number of connections in the side table.
pub fn Balancer.pin_count(self) -> Int { @pins.size }

// Returns how many connections are pinned to the named machine. Once that's 0 for a machine whose
// weight is 0, it can be unplugged without stranding any.
pub fn Balancer.pinned_to(self, name: Str) -> Int {
  position = roster.position(@slots.machines, name) else return 0
  @pins.count((_, pinned) => pinned == position)
}
