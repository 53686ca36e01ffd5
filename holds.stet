// Where a slot's silent connections are, after the slot has changed hands.
//
// Most connections aren't remembered, so a change can't tell which of them are open. It does know
// that all those of one slot are on one machine. So the slot is held for that machine for as long
// as the idle limit. By then each of them has either sent a packet and been remembered, or ended.
//
// A `horizon` is the earliest time that still counts as recent.
import bitset { BitSet }

import ./indexes { SlotIndexes }
import ./lookup { SlotTable }

// A slot is kept for a former owner, which is at this position in the table's list. The slot's
// connections that aren't remembered are on it, and none of them has sent a packet after `since`.
pub data Hold { position: Int, since: u64 }

// Where a connection is, whether or not its slot is held. It's on the machine at this position, and
// has sent no packet after `silent_since`.
pub data Whereabouts { position: Int, silent_since: u64 }

// Slots share a few distinct holds, so a slot usually takes one byte, which is an index in those.
pub type Holds { distinct: List<Hold?>, indexes: SlotIndexes, latest: u64 }
  claim every index, found in @distinct {
    found is none or @indexes.list().any(used => used == index)
  }
  claim every index in @indexes.list() { index < @distinct.size }
  claim every found in @distinct {
    if found is some(hold) { hold.since <= @latest }
  }

// `distinct` starts with none, so that the many slots with no hold get their index without a
// search.
const no_hold_index = 0

pub fn Holds.empty() -> Holds {
  claim result.is_empty()

  Holds { distinct: [], indexes: SlotIndexes.empty(), latest: 0 }
}

// Returns the holds for a change from `before` to `next`. `new_positions` says where each of the
// old machines is in the new list.
pub fn Holds.after_change(
  self,
  before: SlotTable,
  next: SlotTable,
  new_positions: [Int?],
  now: u64,
  horizon: u64,
) -> Holds {
  proved require @fits(before), new_positions.size == before.machines.size

  claim every slot: Int {
    result.stored(slot)
      == if 0 <= slot < next.size {
        hold_after_change(@whereabouts(slot, before, now, horizon), slot, next, new_positions)
      } else {
        none
      }
  }

  // A Set keeps the order in which its keys were added, so a hold's position is its index.
  var numbered = Set<Hold?>(), indexes = List<u32>(), latest: u64? = none
  numbered.add(none)
  indexes.reserve(next.size)
  for slot in 0..next.size {
    invariant indexes.size == slot and 1 <= numbered.size <= slot + 1
    invariant numbered.keys()[no_hold_index] is none
    invariant every index in 1..numbered.size { indexes.any(used => used == index) }
    invariant every earlier, index in indexes {
      index < numbered.size
        and numbered.keys()[index] == hold_after_change(
          @whereabouts(earlier, before, now, horizon),
          earlier,
          next,
          new_positions,
        )
    }

    invariant every found in numbered {
      if found is some(held) { latest is some(time) and held.since <= time }
    }

    hold = hold_after_change(@whereabouts(slot, before, now, horizon), slot, next, new_positions)
    if hold is some(held) {
      latest = max(latest else 0, held.since)
      indexes.push(u32(number(hold, edit numbered)))
    } else {
      indexes.push(no_hold_index)
    }
  }

  since = latest else return Holds.empty()
  Holds { distinct: numbered.keys(), indexes: SlotIndexes.of(indexes), latest: since }
}

// Returns a hold's position among those that have been numbered, and adds it if it's new.
inline fn number(hold: Hold?, edit numbered: Set<Hold?>) -> Int {
  if numbered.position(hold) is some(index) { return index }
  numbered.add(hold)
  numbered.size - 1
}

// Where a slot's unremembered connections are. A second change doesn't renew a hold, since every
// connection that has sent a packet in between is remembered.
pub inline fn Holds.whereabouts(
  self,
  slot: Int,
  slots: SlotTable,
  now: u64,
  horizon: u64,
) -> Whereabouts? {
  claim if @fits(slots) and result is some(found) { 0 <= found.position < slots.machines.size }

  match @get(slot, horizon) {
    some(hold) => Whereabouts { position: hold.position, silent_since: hold.since }
    none => Whereabouts { position: try slots.owner_position(slot), silent_since: now }
  }
}

// Returns a slot's hold after a change, given where its unremembered connections were. There's none
// if their machine is left out, or has the slot.
pub inline fn hold_after_change(
  before: Whereabouts?,
  slot: Int,
  next: SlotTable,
  new_positions: [Int?],
) -> Hold? {
  proved require if before is some(found) { 0 <= found.position < new_positions.size }

  Whereabouts { position: old_position, silent_since } = try before
  position = try new_positions[old_position]
  if next.owner_position(slot) == position { none } else { Hold { position, since: silent_since } }
}

// Returns a slot's hold, unless it has lapsed.
pub inline fn Holds.get(self, slot: Int, horizon: u64) -> Hold? {
  hold = try @stored(slot)
  if hold.since >= horizon { hold } else { none }
}

// Returns a slot's hold, even if it has lapsed.
pub inline fn Holds.stored(self, slot: Int) -> Hold? { @distinct[try @indexes.get(slot)] }

// Returns the slots that have a hold, in a table of this size.
pub fn Holds.held_slots(self, size: Size) -> BitSet {
  claim every slot in 0..size {
    if @stored(slot) is not none { result.has(slot) }
  }

  var held = BitSet.new()
  for slot in 0..size {
    if @stored(slot) is not none { held.add(slot) }
  }

  held
}

// Whether any slot is still held for this machine.
pub fn Holds.has_any_for(self, position: Int, horizon: u64) -> Bool {
  claim result == any slot: Int { @get(slot, horizon)?.position == position }

  @distinct.any(
    found => found is some(hold) and hold.position == position and hold.since >= horizon
  )
}

pub inline fn Holds.is_empty(self) -> Bool {
  claim if result {
    every slot: Int { @stored(slot) is none }
  }

  @distinct.is_empty()
}

// Frees the holds once they have all lapsed.
pub inline fn Holds.sweep(edit self, horizon: u64) {
  claim every slot: Int { @get(slot, horizon) == (old self).get(slot, horizon) }
  claim identical(self, old self) or @is_empty()

  if @latest < horizon and not @is_empty() { self = Holds.empty() }
}

// Whether each hold is for one of this table's machines.
pub spec fn Holds.fits(self, slots: SlotTable) -> Bool {
  every slot: Int {
    if @stored(slot) is some(hold) {
      0 <= slot < slots.size and 0 <= hold.position < slots.machines.size
    }
  }
}
