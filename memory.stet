// The connections that a LearningBalancer remembers.
//
// An entry lapses just by the passing of time, and from then on it counts as absent. Its room is
// freed later, by a sweep that looks at one entry at a time, so that no packet pays for them all.
// When all or nearly all have lapsed, they're dropped together. No other way of freeing them may
// take much longer in one call than that does.
//
// A `horizon` is the earliest time that still counts as recent.
import ./holds { Hold, Holds }
import ./lookup { SlotTable }

// A connection is on the machine at this position in the table's list, and sent its latest packet
// at `last_seen`. The entry lapses once that or `needed_at` isn't recent.
pub data Entry { position: Int, last_seen: u64, needed_at: u64 }

// The `needed_at` of an entry that's needed for as long as its connection is open.
pub const always = u64.max_value()

inline fn Entry.time(self) -> u64 { min(@last_seen, @needed_at) }

pub inline fn Entry.has_lapsed(self, horizon: u64) -> Bool { @time() < horizon }

// Returns the entry for a connection that's on the machine at `home`, or none if it needs none.
pub inline fn entry_for(home: Int?, last_seen: u64, owner: Int?, hold: Hold?) -> Entry? {
  position = try home
  if position != owner { return Entry { position, last_seen, needed_at: always } }

  // It's where the table says, so its entry only has to outlast the hold that says otherwise.
  Entry { position, last_seen, needed_at: (try hold).since }
}

// Freeing one entry by itself costs as much as dropping or looking at about this many in a row.
const cost_of_one = 64

pub type Memory {
  pub readonly entries: Map<List<u8>, Entry> = Map(),
  // Once this time isn't recent, every entry has lapsed. They may have done so sooner, since it
  // isn't lowered when an entry is removed or replaced.
  latest: u64 = 0,
  // The sweep works down from the last entry, so that new ones can't keep it from finishing a pass.
  unswept: Size = 0,
  // Whether so many have lapsed that `catch_up` is hurrying the sweep through its pass.
  is_behind: Bool = false,
  // This picks the entries for a sample. It only decides when room is freed, and never an answer.
  seed: u64 = 0,
  // The index where the last sample stopped, which is a good place to look for an entry that's
  // left.
  sampled: Size = 0,
  // The most entries that the Map has had since it last gave back room.
  peak: Size = 0,
  // A Map can't be given its own key to remove. This has room for a copy of any of them, so that
  // freeing an entry doesn't allocate.
  scratch: List<u8> = [],
}
  claim @entries.size <= @peak
  claim every _, entry in @entries { entry.time() <= @latest }

pub fn Memory.empty() -> Memory {
  claim result.entries.is_empty()

  Memory {}
}

// If a connection is remembered, notes that it was seen now, and returns its machine's position.
pub inline fn Memory.renew(edit self, connection: [u8], now: u64, horizon: u64) -> Int? {
  claim result == (old self).get(connection, horizon)?.position
  claim match (old self).get(connection, horizon) {
    some(entry) => @entries.get(connection) == Entry { ..entry, last_seen: now }
    none => @entries.get(connection) == (old @entries).get(connection)
  }

  claim @differs_only_at(connection, old self)

  edit entry = @entries.get(connection) else return none
  if entry.has_lapsed(horizon) { return none }

  entry.last_seen = now
  @latest = max(@latest, entry.time())
  entry.position
}

pub fn Memory.put(edit self, connection: [u8], entry: Entry) {
  claim @entries.get(connection) == entry and @differs_only_at(connection, old self)

  @entries[connection] = entry
  @latest = max(@latest, entry.time())
  @peak = max(@peak, @entries.size)
  @scratch.clear()
  @scratch.reserve(connection.size)
}

pub fn Memory.remove(edit self, connection: [u8]) {
  claim not @entries.has(connection) and @differs_only_at(connection, old self)

  @entries.swap_remove(connection)
}

// Brings the entries into line with a new table and its holds. `new_positions` says where each of
// the old machines is in the new list. Building a second Map would double the memory that's needed.
pub fn Memory.carry_over(
  edit self,
  next: SlotTable,
  new_positions: [Int?],
  holds: Holds,
  horizon: u64,
) {
  proved require every _, entry in @entries { 0 <= entry.position < new_positions.size }

  claim every connection: List<u8> {
    @entries.get(connection) == match (old @entries).get(connection) {
      some(entry) => carried_over(connection, entry, next, new_positions, holds, horizon)
      none => none
    }
  }

  // With this many lapsed, it's quicker than freeing each in its turn.
  if @entries.size - @count(horizon) > @entries.size / 8 {
    @entries.retain((_, entry) => not entry.has_lapsed(horizon))
  }

  spec start = @entries
  for index in reverse 0..@entries.size {
    // Freeing an entry only moves one that's done, so those that are left are as they were.
    invariant index <= @entries.size <= start.size and @entries.size <= @peak
    invariant @entries.entry_list()[..index] == start.entry_list()[..index]
    invariant every connection: List<u8> {
      @entries.get(connection) == match start.position(connection) {
        some(at) => if at < index {
          start.value_at(at)
        } else {
          carried_over(connection, start.value_at(at), next, new_positions, holds, horizon)
        }
        none => none
      }
    }

    key = @entries.key_at(index)
    match carried_over(key, @entries.value_at(index), next, new_positions, holds, horizon) {
      some(kept) => {
        @entries.value_at(index) = kept
        @latest = max(@latest, kept.time())
      }
      none => @free(index)
    }
  }
}

// Returns what an entry becomes in a change.
pub inline fn carried_over(
  connection: [u8],
  entry: Entry,
  next: SlotTable,
  new_positions: [Int?],
  holds: Holds,
  horizon: u64,
) -> Entry? {
  proved require 0 <= entry.position < new_positions.size

  if entry.has_lapsed(horizon) { return none }

  slot = next.slot_of(connection)
  owner = next.owner_position(slot)
  home = new_positions[entry.position] else owner
  entry_for(home, entry.last_seen, owner, holds.get(slot, horizon))
}

pub fn Memory.count(self, horizon: u64) -> Int {
  @entries.count((_, entry) => not entry.has_lapsed(horizon))
}

// Whether any connection is remembered on this machine.
pub fn Memory.has_any_on(self, position: Int, horizon: u64) -> Bool {
  claim result == any connection: List<u8> { @get(connection, horizon)?.position == position }

  @entries.any((_, entry) => entry.position == position and not entry.has_lapsed(horizon))
}

// Whether it has no entries, even lapsed ones, and has given back their room.
pub inline fn Memory.is_freed(self) -> Bool {
  claim if result { @entries.is_empty() }

  @peak == 0
}

// Frees the next entry if it has lapsed, or the whole Map if hardly any haven't.
pub inline fn Memory.sweep(edit self, horizon: u64) {
  claim @lacks_only_lapsed(old self, horizon)
  claim if (old self).count(horizon) == 0 { @is_freed() }

  // With nothing left to keep, dropping the Map is some fifty times cheaper than emptying it.
  if @entries.is_empty() or @latest < horizon {
    if not @is_freed() { self = Memory.empty() }
    return
  }

  if @unswept == 0 or @unswept > @entries.size { @unswept = @entries.size }
  @unswept -= 1
  if @entries.value_at(@unswept).has_lapsed(horizon) {
    if not (@seems_deserted(horizon) and @drop_all_but_a_few(horizon)) { @free(@unswept) }
  } else if @unswept == 0 and @is_sparse() {
    @shrink()
  }
}

// Does one larger piece of freeing, for when no packet is waiting. Unless a good share of the
// entries have lapsed, it nearly always just looks at one.
pub fn Memory.catch_up(edit self, horizon: u64) {
  claim @lacks_only_lapsed(old self, horizon)

  if @entries.is_empty() { return }

  if @is_behind {
    @hurry(horizon)
  } else if @sample_has_lapsed(2, horizon) {
    @is_behind = not @drop_all_but_a_few(horizon)
    @unswept = @entries.size
  } else if @is_sparse() {
    @shrink()
  }
}

// Goes on with the sweep's pass, for about as long as it would take to drop the Map at its peak.
fn Memory.hurry(edit self, horizon: u64) {
  claim @lacks_only_lapsed(old self, horizon)

  var work = 0
  for index in reverse 0..min(@unswept, @entries.size) {
    if work >= @peak { return }

    @unswept = index
    if @entries.value_at(index).has_lapsed(horizon) {
      @free(index)
      work += cost_of_one
    } else {
      work += 1
    }
  }

  @is_behind = false
}

// This is true if every entry has lapsed, and is seldom so unless nearly all have.
fn Memory.seems_deserted(edit self, horizon: u64) -> Bool {
  proved require not @entries.is_empty()

  (@sampled >= @entries.size or @entries.value_at(@sampled).has_lapsed(horizon))
    and @sample_has_lapsed(256, horizon)
}

// Whether this many entries, picked at random, have all lapsed.
fn Memory.sample_has_lapsed(edit self, size: Size, horizon: u64) -> Bool {
  proved require not @entries.is_empty()

  for _ in 0..size {
    // This is Knuth's linear congruential generator.
    @seed = @seed *% 6_364_136_223_846_793_005 +% 1_442_695_040_888_963_407
    @sampled = Int(@seed.mul_high(u64(@entries.size)))
    if not @entries.value_at(@sampled).has_lapsed(horizon) { return false }
  }

  true
}

// Copies the entries that haven't lapsed to a new Map, and drops the old one. If there are too many
// for that to be quick, it changes nothing and returns false.
fn Memory.drop_all_but_a_few(edit self, horizon: u64) -> Bool {
  claim @lacks_only_lapsed(old self, horizon)

  var kept = Memory.empty()
  for connection, entry in @entries {
    if entry.has_lapsed(horizon) { continue }
    if kept.entries.size >= @entries.size / cost_of_one { return false }
    kept.put(connection, entry)
  }

  self = kept
  true
}

fn Memory.free(edit self, index: Int) {
  proved require 0 <= index < @entries.size

  spec connection = (old @entries).key_at(index)
  claim not @entries.has(connection) and @differs_only_at(connection, old self)
  claim @entries.size == old @entries.size - 1
  claim @entries.entry_list()[..index] == (old @entries).entry_list()[..index]

  @scratch.clear()
  @scratch.extend(@entries.key_at(index))
  @entries.swap_remove(@scratch)
}

// A few lasting connections mustn't keep the room of a crowd that has gone.
inline fn Memory.is_sparse(self) -> Bool { @entries.size <= @peak / 4 }

fn Memory.shrink(edit self) {
  claim every connection: List<u8> { @entries.get(connection) == (old @entries).get(connection) }

  // By itself, `shrink_to_fit` was measured to spend most of its time on fresh memory. It pauses
  // for half as long once `retain` has removed something, so one entry is taken out and put back.
  if not @entries.is_empty() {
    last = @entries.size - 1
    (connection, entry) = (copy @entries.key_at(last), @entries.value_at(last))
    @entries.retain((other, _) => other != connection)
    @entries[connection] = entry
  }

  @entries.shrink_to_fit()
  @peak = @entries.size
}

// The claims above are written in these terms.

pub spec fn Memory.get(self, connection: [u8], horizon: u64) -> Entry? {
  entry = try @entries.get(connection)
  if entry.has_lapsed(horizon) { none } else { entry }
}

// Whether it has the entries that it had before, apart from some that have lapsed.
pub spec fn Memory.lacks_only_lapsed(self, before: Memory, horizon: u64) -> Bool {
  (every connection: List<u8> { @get(connection, horizon) == before.get(connection, horizon) })
    and every connection, entry in @entries { before.entries.get(connection) == entry }
}

pub spec fn Memory.differs_only_at(self, connection: [u8], before: Memory) -> Bool {
  every other: List<u8> {
    other == connection or @entries.get(other) == before.entries.get(other)
  }
}
