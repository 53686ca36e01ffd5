// The flat table that says which machine gets a new connection.
import ./hashing
import ./indexes { SlotIndexes }
import ./roster { DuplicateName, Machine }
import ./shares { SlotCount }
import ./turns { Preference }

// This takes 64 KB, and gives each of 100 equal machines its share to within 0.2%.
pub const default_size = 65_537

// A table never changes once it's built. Each of `owners` is a position in `machines`, which is
// sorted by name. If no machine has a weight, no slot has an owner, and `owners` is empty.
pub type SlotTable {
  pub readonly size: SlotCount,
  pub readonly machines: List<Machine>,
  owners: SlotIndexes,
  // How many slots each of `machines` has.
  quotas: List<Int>,
}
  claim turns.is_prime(@size) and roster.is_in_name_order(@machines)
  claim @owners.list().size == if @machines.any(machine => machine.weight > 0) { @size } else { 0 }
  claim every owner in @owners.list() { owner < @machines.size and @machines[owner].weight > 0 }
  claim @quotas.size == @machines.size
  claim every position, quota in @quotas {
    quota == @owners.list().count(owner => owner == position)
  }
  claim @owners.list().is_empty() or every position, machine in @machines {
    shares.is_fair(@quotas[position], @size, machine.weight, total_weight(@machines))
  }

pub SlotTable is Equal

pub data InvalidSize { size: Int }

InvalidSize is Shown {
  fn text(self) -> Text {
    "a table's size must be a prime below 2^31, and {@size} isn't"
  }
}

// Builds the table for these machines, which may be listed in any order. The size has to be prime.
// For close shares, choose one that gives the lightest machine 100 slots or more.
pub fn SlotTable.new(machines: [Machine], size: Int = default_size) -> SlotTable
    fails InvalidSize | DuplicateName {
  require machines.size <= roster.max_machines

  claim succeeds == can_build(machines, size)
  claim if succeeds {
    result.size == size and is_permutation(result.machines, machines)
  }

  claim never panics
  claim terminates

  slots = SlotCount.of(size) else fail InvalidSize { size }
  if not turns.is_prime(slots) { fail InvalidSize { size } }
  build(roster.in_name_order(machines), slots)
}

// Returns a table of the same size for other machines.
pub fn SlotTable.with_machines(self, machines: [Machine]) -> SlotTable fails DuplicateName {
  require machines.size <= roster.max_machines

  claim succeeds == machines.all_distinct(machine => machine.name)
  claim if succeeds {
    result.size == @size and is_permutation(result.machines, machines)
  }

  claim never panics
  claim terminates

  build(roster.in_name_order(machines), @size)
}

fn build(take machines: List<Machine>, size: SlotCount) -> SlotTable {
  proved require turns.is_prime(size), roster.is_in_name_order(machines)
  proved require machines.size <= roster.max_machines

  claim result.size == size and result.machines == old machines

  weights = machines.map(machine => machine.weight)
  if weights.all(weight => weight == 0) {
    owners = SlotIndexes.of([])
    return SlotTable { size, machines, owners, quotas: List.filled(weights.size, 0) }
  }

  quotas = shares.apportion(size, weights)
  preferences = machines.map(machine => Preference.of(machine.name, size))
  owners = SlotIndexes.of(turns.fill(size, quotas, preferences))
  SlotTable { size, machines, owners, quotas }
}

// Returns the machine for a new connection, or none if no machine has a weight. A connection is any
// bytes that identify it, such as its addresses and ports.
pub inline fn SlotTable.choose(self, connection: [u8]) -> read Machine? {
  claim (result is none) == @machines.all(machine => machine.weight == 0)
  claim if result is some(machine) { @machines.has(machine) and machine.weight > 0 }
  claim result == @machine_at(@chosen_position(connection))
  claim never panics
  claim terminates
  claim never allocates

  @owner(@slot_of(connection))
}

// Returns a connection's slot, which is the same in every table of this size.
pub inline fn SlotTable.slot_of(self, connection: [u8]) -> Int {
  claim 0 <= result < @size and result == @slot_of_hash(hashing.true_hash(connection))

  @slot_of_hash(hashing.hash_of(connection))
}

// Scaling the hash spreads connections as evenly as a remainder would, with no division.
internal inline fn SlotTable.slot_of_hash(self, hash: u64) -> Int {
  claim 0 <= result < @size

  Int(hash.mul_high(u64(@size)))
}

// Returns the machine that has this slot, or none if no machine has a weight.
pub fn SlotTable.owner(self, slot: Int) -> read Machine? {
  require 0 <= slot < @size

  @machines[try @owner_position(slot)]
}

// Returns the position in `machines` of a slot's owner.
internal inline fn SlotTable.owner_position(self, slot: Int) -> Int? { @owners.get(slot) }

// Returns how many slots the named machine has.
pub fn SlotTable.slot_count(self, name: Str) -> Int {
  claim (result > 0) == @gives_a_slot_to(name)

  position = roster.position(@machines, name) else return 0
  @quotas[position]
}

// Returns the slots that have a different owner in `next`, in ascending order.
pub fn SlotTable.moved_slots(self, next: SlotTable) -> List<Int> {
  require next.size == @size

  claim result == range_list(0, @size).filter(slot => @changes_hands(slot, next))

  // Names are matched once for each machine, so that each slot only compares numbers.
  new_positions = roster.positions_in(@machines, next.machines)
  var moved = List<Int>()
  for slot in 0..@size {
    // The list is exact for the slots that have been looked at.
    invariant moved == range_list(0, slot).filter(earlier => @changes_hands(earlier, next))

    is_moved = match (@owner_position(slot), next.owner_position(slot)) {
      (some(before), some(after)) => new_positions[before] != after
      (none, none) => false
      else => true
    }

    prove is_moved == @changes_hands(slot, next)
    if is_moved { moved.push(slot) }
  }

  moved
}

// The claims above are written in these terms.

pub spec fn total_weight(machines: [Machine]) -> Int { machines.sum(machine => machine.weight) }

pub spec fn can_build(machines: [Machine], size: Int) -> Bool {
  0 <= size <= shares.max_slots
    and turns.is_prime(size)
    and machines.all_distinct(machine => machine.name)
}

pub spec fn SlotTable.changes_hands(self, slot: Int, next: SlotTable) -> Bool {
  0 <= slot < min(@size, next.size) and @owner(slot)?.name != next.owner(slot)?.name
}

pub spec fn SlotTable.gives_a_slot_to(self, name: Str) -> Bool {
  any slot in 0..@size { @machine_at(@owner_position(slot))?.name == name }
}

internal spec fn SlotTable.chosen_position(self, connection: [u8]) -> Int? {
  claim if result is some(position) { 0 <= position < @machines.size }

  @owner_position(@slot_of_hash(hashing.true_hash(connection)))
}

internal spec fn SlotTable.machine_at(self, position: Int?) -> Machine? {
  @machines.get(try position)
}
