// Why a LearningBalancer keeps each open connection on its machine.

part of learning

spec fn slot_in(slots: SlotTable, connection: [u8]) -> Int {
  claim 0 <= result < slots.size

  slots.slot_of_hash(true_hash(connection))
}

// Whether an entry is for a listed machine, and can only lapse early if the table will take over.
spec fn is_sound(entry: Entry, slot: Int, slots: SlotTable, holds: Holds) -> Bool {
  0 <= entry.position < slots.machines.size
    and (entry.needed_at == memory.always
      or (slots.owner_position(slot) == entry.position
        and (holds.stored(slot)?.since else 0) <= entry.needed_at))
}

// Where a later packet would go, and the latest that the connection can have been seen.
spec fn LearningBalancer.whereabouts(self, connection: [u8]) -> Whereabouts? {
  match @memory.get(connection, @horizon()) {
    some(entry) => Whereabouts { position: entry.position, silent_since: entry.last_seen }
    none => @holds.whereabouts(slot_in(@slots, connection), @slots, @now, @horizon())
  }
}

// Whether the two differ only in what has lapsed.
spec fn LearningBalancer.acts_like(self, other: LearningBalancer) -> Bool {
  @is_at(0, other)
    and identical(@slots, other.slots)
    and (every slot: Int {
      @holds.get(slot, @horizon()) == other.holds.get(slot, @horizon())
    })
    and every connection: List<u8> {
      @memory.get(connection, @horizon()) == other.memory.get(connection, @horizon())
    }
}

// An entry or a hold only lapses once no open connection depends on it.
proof fn time_moves_nothing(before: LearningBalancer, later: LearningBalancer) {
  require before.now <= later.now and before.horizon() <= later.horizon()
  require identical(before.slots, later.slots) and identical(before.holds, later.holds)
  require identical(before.memory, later.memory)

  claim every visit: Visit {
    if before.keeps(visit) and later.horizon() <= visit.time { later.keeps(visit) }
  }

  claim every name: Text {
    if before.is_unused(name) { later.is_unused(name) }
  }
}

// Whether `after` has the holds and entries that an update makes from those of `before`.
spec fn is_successor(before: LearningBalancer, after: LearningBalancer, positions: [Int?]) -> Bool {
  horizon = before.horizon()
  after.is_at(0, before)
    and after.slots.size == before.slots.size
    and positions.size == before.slots.machines.size
    and (every i, machine in before.slots.machines {
      roster.is_position(positions[i], after.slots.machines, machine.name)
    })
    and (every slot in 0..after.slots.size {
      after.holds.stored(slot) == holds.hold_after_change(
        before.holds.whereabouts(slot, before.slots, before.now, horizon),
        slot,
        after.slots,
        positions,
      )
    })
    and every connection: List<u8> {
      after.memory.entries.get(connection) == match before.memory.entries.get(connection) {
        some(entry) =>
          memory.entry_after_change(connection, entry, after.slots, positions, after.holds, horizon)
        none => none
      }
    }
}

proof fn change_keeps_visits(before: LearningBalancer, after: LearningBalancer, positions: [Int?]) {
  require is_successor(before, after, positions)

  claim every visit: Visit {
    if before.keeps(visit) { after.carries_over(visit) }
  }
}

proof fn change_uses_no_others(
  before: LearningBalancer,
  after: LearningBalancer,
  positions: [Int?],
) {
  require is_successor(before, after, positions)

  claim every name: Text {
    if before.is_unused(name) and not after.slots.gives_a_slot_to(name) { after.is_unused(name) }
  }
}
