// The connections that a LearningBalancer remembers.
//
// An entry lapses just by the passing of time, and from then on it counts as absent. Its room is
// freed later, by a sweep that looks at one entry at a time, so that no packet pays for them all.
//
// A `horizon` is the earliest time that still counts as recent.

// A connection is on the machine at this position in the table's list, and sent its latest packet
// at `last_seen`. The entry lapses once that or `needed_at` isn't recent.
pub data Entry { position: Int, last_seen: u64, needed_at: u64 }

// The `needed_at` of an entry that's needed for as long as its connection is open.
pub const always = u64.max_value()

pub inline fn Entry.has_lapsed(self, horizon: u64) -> Bool { min(@last_seen, @needed_at) < horizon }

pub type Memory {
  pub readonly entries: Map<List<u8>, Entry> = Map(),
  // The sweep works down from the last entry, so that new ones can't keep it from finishing a pass.
  unswept: Size = 0,
  // The most entries that the Map has had since it last gave back room.
  peak: Size = 0,
  // A Map can't be given its own key to remove. This has room for a copy of any of them, so that
  // freeing an entry doesn't allocate.
  scratch: List<u8> = [],
}

pub fn Memory.empty() -> Memory { Memory {} }

// If a connection is remembered, notes that it was seen now, and returns its machine's position.
pub inline fn Memory.renew(edit self, connection: [u8], now: u64, horizon: u64) -> Int? {
  edit entry = @entries.get(connection) else return none
  if entry.has_lapsed(horizon) { return none }

  entry.last_seen = now
  entry.position
}

pub fn Memory.put(edit self, connection: [u8], entry: Entry) {
  @entries[connection] = entry
  @peak = max(@peak, @entries.size)
  @scratch.clear()
  @scratch.reserve(connection.size)
}

pub fn Memory.remove(edit self, connection: [u8]) { @entries.swap_remove(connection) }

// Replaces each entry, or removes it if `revised` gives none. Building a second Map would double
// the memory that's needed.
pub inline fn Memory.revise(edit self, revised: pure fn([u8], Entry) -> Entry?) {
  @entries.retain((connection, entry) => revised(connection, entry) is not none)
  for connection, edit entry in @entries { entry = revised(connection, entry) else never }
}

pub fn Memory.count(self, horizon: u64) -> Int {
  @entries.count((_, entry) => not entry.has_lapsed(horizon))
}

// Whether any connection is remembered on this machine.
pub fn Memory.has_any_on(self, position: Int, horizon: u64) -> Bool {
  @entries.any((_, entry) => entry.position == position and not entry.has_lapsed(horizon))
}

// Whether it has no entries, even lapsed ones, and has given back their room.
pub inline fn Memory.is_freed(self) -> Bool { @peak == 0 }

// Looks at the next entry, and frees it if it has lapsed. Returns whether it did.
pub inline fn Memory.sweep(edit self, horizon: u64) -> ignorable Bool {
  if @entries.is_empty() {
    if not @is_freed() { self = Memory.empty() }
    return false
  }

  if @unswept == 0 or @unswept > @entries.size { @unswept = @entries.size }
  @unswept -= 1
  if @entries.value_at(@unswept).has_lapsed(horizon) {
    @free(@unswept)
    return true
  }

  // A few lasting connections mustn't keep the room of a crowd that has gone.
  if @unswept == 0 and @entries.size <= @peak / 4 { @shrink() }
  false
}

fn Memory.free(edit self, index: Int) {
  @scratch.clear()
  @scratch.extend(@entries.key_at(index))
  @entries.swap_remove(@scratch)
}

fn Memory.shrink(edit self) {
  @entries.shrink_to_fit()
  @peak = @entries.size
}
