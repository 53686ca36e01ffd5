// Why a LearningBalancer keeps each open connection on its machine.

part of learning

spec fn slot_in(slots: SlotTable, connection: [u8]) -> Int {
  claim 0 <= result < slots.size

  slots.slot_of_hash(true_hash(connection))
}

// Whether an entry is for a listed machine, and can only lapse early if the table will take over.
spec fn is_sound(entry: Entry, slot: Int, slots: SlotTable, holds: Holds) -> Bool {
  0 <= entry.position < slots.machines.size
    and (entry.needed_at == memory.always
      or (slots.owner_position(slot) == entry.position
        and (holds.stored(slot)?.since else 0) <= entry.needed_at))
}

// Where a later packet would go, and the latest that the connection can have been seen.
spec fn LearningBalancer.whereabouts(self, connection: [u8]) -> Hold? {
  match @memory.get(connection, @horizon()) {
    some(entry) => Hold { position: entry.position, since: entry.last_seen }
    none => @holds.standing(slot_in(@slots, connection), @slots, @now, @horizon())
  }
}

// Whether the two differ only in what has lapsed.
spec fn LearningBalancer.acts_like(self, other: LearningBalancer) -> Bool {
  @is_at(0, other)
    and identical(@slots, other.slots)
    and (every slot: Int {
      @holds.get(slot, @horizon()) == other.holds.get(slot, @horizon())
    })
    and every connection: List<u8> {
      @memory.get(connection, @horizon()) == other.memory.get(connection, @horizon())
    }
}
