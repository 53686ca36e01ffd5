// The connections that a LearningBalancer remembers.
//
// An entry lapses just by the passing of time, and from then on it counts as absent. Its room is
// freed later, when freeing.stet decides.
//
// A `horizon` is the earliest time that still counts as recent.
import ./holds { Hold, Holds }
import ./lookup { SlotTable }

part freeing

// A connection is on the machine at this position in the table's list, and sent its latest packet
// at `last_seen`. The entry lapses once that or `needed_at` isn't recent.
pub data Entry { position: Int, last_seen: u64, needed_at: u64 }

// The `needed_at` of an entry that's needed for as long as its connection is open.
pub const always = u64.max_value()

inline fn Entry.time(self) -> u64 { min(@last_seen, @needed_at) }

pub inline fn Entry.has_lapsed(self, horizon: u64) -> Bool { @time() < horizon }

// Returns the entry for a connection that's on the machine at `home`, or none if it needs none.
pub inline fn entry_for(home: Int?, last_seen: u64, owner: Int?, hold: Hold?) -> Entry? {
  position = try home
  if position != owner { return Entry { position, last_seen, needed_at: always } }

  // It's where the table says, so its entry only has to outlast the hold that says otherwise.
  Entry { position, last_seen, needed_at: (try hold).since }
}

pub type Memory {
  pub readonly entries: Map<List<u8>, Entry> = Map(),
  pub readonly sweeper: Sweeper = Sweeper {},
}
  claim @entries.size <= @sweeper.peak
  claim every _, entry in @entries { entry.time() <= @sweeper.latest }

pub fn Memory.empty() -> Memory {
  claim result.entries.is_empty()

  Memory {}
}

// If a connection is remembered, notes that it was seen now, and returns its machine's position.
pub inline fn Memory.renew(edit self, connection: [u8], now: u64, horizon: u64) -> Int? {
  claim result == (old self).get(connection, horizon)?.position
  claim match (old self).get(connection, horizon) {
    some(entry) => @entries.get(connection) == Entry { ..entry, last_seen: now }
    none => @entries.get(connection) == (old @entries).get(connection)
  }

  claim @differs_only_at(connection, old self)

  edit entry = @entries.get(connection) else return none
  if entry.has_lapsed(horizon) { return none }

  entry.last_seen = now
  @sweeper.note_time(entry)
  entry.position
}

pub fn Memory.put(edit self, connection: [u8], entry: Entry) {
  claim @entries.get(connection) == entry and @differs_only_at(connection, old self)

  @entries[connection] = entry
  @sweeper.note_time(entry)
  @sweeper.note_sizes(@entries.size, connection.size)
}

pub fn Memory.remove(edit self, connection: [u8]) {
  claim not @entries.has(connection) and @differs_only_at(connection, old self)

  @entries.swap_remove(connection)
}

// Brings the entries into line with a new table and its holds. `new_positions` says where each of
// the old machines is in the new list. Building a second Map would double the memory that's needed.
pub fn Memory.apply_change(
  edit self,
  next: SlotTable,
  new_positions: [Int?],
  holds: Holds,
  horizon: u64,
) {
  proved require every _, entry in @entries { 0 <= entry.position < new_positions.size }

  claim every connection: List<u8> {
    @entries.get(connection) == match (old @entries).get(connection) {
      some(entry) => entry_after_change(connection, entry, next, new_positions, holds, horizon)
      none => none
    }
  }

  @free_before_change(horizon)

  spec start = @entries
  for index in reverse 0..@entries.size {
    // Freeing an entry only moves one that's done, so those that are left are as they were.
    invariant index <= @entries.size <= start.size and @entries.size <= @sweeper.peak
    invariant @entries.entry_list()[..index] == start.entry_list()[..index]
    invariant every connection: List<u8> {
      @entries.get(connection) == match start.position(connection) {
        some(at) => if at < index {
          start.value_at(at)
        } else {
          entry_after_change(connection, start.value_at(at), next, new_positions, holds, horizon)
        }
        none => none
      }
    }

    key = @entries.key_at(index)
    match entry_after_change(key, @entries.value_at(index), next, new_positions, holds, horizon) {
      some(kept) => {
        @entries.value_at(index) = kept
        @sweeper.note_time(kept)
      }
      none => @free(index)
    }
  }
}

// Returns what an entry becomes in a change.
pub inline fn entry_after_change(
  connection: [u8],
  entry: Entry,
  next: SlotTable,
  new_positions: [Int?],
  holds: Holds,
  horizon: u64,
) -> Entry? {
  proved require 0 <= entry.position < new_positions.size

  if entry.has_lapsed(horizon) { return none }

  slot = next.slot_of(connection)
  owner = next.owner_position(slot)
  home = new_positions[entry.position] else owner
  entry_for(home, entry.last_seen, owner, holds.get(slot, horizon))
}

pub fn Memory.count(self, horizon: u64) -> Int {
  @entries.count((_, entry) => not entry.has_lapsed(horizon))
}

// Whether any connection is remembered on this machine.
pub fn Memory.has_any_on(self, position: Int, horizon: u64) -> Bool {
  claim result == any connection: List<u8> { @get(connection, horizon)?.position == position }

  @entries.any((_, entry) => entry.position == position and not entry.has_lapsed(horizon))
}

// The claims above are written in these terms.

pub spec fn Memory.get(self, connection: [u8], horizon: u64) -> Entry? {
  entry = try @entries.get(connection)
  if entry.has_lapsed(horizon) { none } else { entry }
}

pub spec fn Memory.differs_only_at(self, connection: [u8], before: Memory) -> Bool {
  every other: List<u8> {
    other == connection or @entries.get(other) == before.entries.get(other)
  }
}
