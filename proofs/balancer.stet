// Why an update keeps each open connection on its machine.

part of balancer

// What an update has to do for a connection.
spec type Fate = settled | pinned(Int) | stranded

spec fn Balancer.fate(self, connection: [u8], next: SlotTable) -> Fate {
  opaque

  claim if result is :pinned(position) { position != next.chosen_position(connection) }

  home = @home(connection) else return :settled
  name = @slots.machines[home].name
  position = next.machines.find_where(machine => machine.name == name) else return :stranded
  if next.chosen_position(connection) == position { :settled } else { :pinned(position) }
}

// Whether `pins` are just those that the connections in `seen` need.
spec fn Balancer.needs(self, pins: ledger.PinMap, seen: [[u8]], next: SlotTable) -> Bool {
  (every connection, pin in pins {
    seen.has(connection)
      and pin.hash == true_hash(connection)
      and @fate(connection, next) == :pinned(pin.position)
  })
    and every connection in seen {
      if @fate(connection, next) is :pinned(_) { pins.has(connection) }
    }
}

// Whether it has done all that's needed for these connections, and nothing else.
spec fn Handover.covers(self, seen: [[u8]], before: Balancer, next: SlotTable) -> Bool {
  are_new_positions(@new_positions, before.slots, next)
    and @draft.ledger.machine_count() == next.machines.size
    and @draft.pins.size() <= seen.size
    and before.needs(@draft.pins, seen, next)
    and @stranded == seen.filter(connection => before.fate(connection, next) is :stranded)
}

spec fn are_new_positions(positions: [Int?], before: SlotTable, next: SlotTable) -> Bool {
  positions.size == before.machines.size and every i, machine in before.machines {
    roster.is_position(positions[i], next.machines, machine.name)
  }
}

spec fn are_hashes_of(hashes: [u64], batch: [[u8]]) -> Bool {
  batch.size <= hashes.size and every i, connection in batch { hashes[i] == true_hash(connection) }
}

// Where a batch goes on after the first `count` of the connections that were picked from it.
spec fn after(picked: [BatchIndex], count: Int) -> Int {
  if 0 < count <= picked.size { picked[count - 1] + 1 } else { 0 }
}

// Whether `picked` has indexes of `batch` in ascending order, and leaves out only settled ones.
spec fn Balancer.skips_only_settled(
  self,
  picked: [BatchIndex],
  batch: [[u8]],
  next: SlotTable,
) -> Bool {
  (every count, index in picked {
    index < batch.size and @are_settled(batch, after(picked, count), index, next)
  }) and @are_settled(batch, after(picked, picked.size), batch.size, next)
}

spec fn Balancer.are_settled(self, batch: [[u8]], from: Int, to: Int, next: SlotTable) -> Bool {
  0 <= from <= to <= batch.size and every i in from..to { @fate(batch[i], next) is :settled }
}

proof fn stays_settled(before: Balancer, connection: [u8], next: SlotTable) {
  require next.size == before.slots.size, not before.is_pinned(connection)
  require not before.slots.changes_hands(next.slot_of_hash(true_hash(connection)), next)

  claim before.fate(connection, next) is :settled
}

proof fn skip_settled(
  handover: Handover,
  seen: [[u8]],
  batch: [[u8]],
  from: Int,
  to: Int,
  before: Balancer,
  next: SlotTable,
) {
  require before.are_settled(batch, from, to, next)
  require handover.covers(seen + batch[..from], before, next)

  claim handover.covers(seen + batch[..to], before, next)
}

proof fn fate_by_positions(before: Balancer, connection: [u8], next: SlotTable, positions: [Int?]) {
  require are_new_positions(positions, before.slots, next)

  claim before.fate(connection, next) == match before.home(connection) {
    none => Fate.settled
    some(home) => match positions[home] {
      none => Fate.stranded
      some(at) => if next.chosen_position(connection) == at {
        Fate.settled
      } else {
        Fate.pinned(at)
      }
    }
  }
}

proof fn keeps_every_connection(before: Balancer, now: Balancer, open: [[u8]]) {
  require before.needs(now.pins.all(), open, now.slots)

  claim every connection in open { now.carries_over(connection, before) }
  claim open.filter(connection => before.fate(connection, now.slots) is :stranded)
    == open.filter(connection => before.loses_machine(connection, now.slots))
}

proof fn counts_by_name(balancer: Balancer, name: Str, found: Int?) {
  require roster.is_position(found, balancer.slots.machines, name)

  spec pins = balancer.pins.all()
  claim balancer.pinned().count(connection => balancer.is_on(connection, name))
    == if found is some(position) { ledger.count_at(pins, position) } else { 0 }

  prove every entry in pins.entry_list() {
    balancer.is_on(entry.key, name) == (entry.value.position == found)
  }
}
