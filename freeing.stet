// When a Memory frees the room of the entries that have lapsed. Nothing here changes an answer.

part of memory

// Freeing one entry by itself costs as much as dropping or looking at about this many in a row.
const cost_of_one = 64

// What a Memory keeps in order to decide when to free room.
pub type Sweeper {
  // Once this time isn't recent, every entry has lapsed. They may have done so sooner, since it
  // isn't lowered when an entry is removed or replaced.
  latest: u64 = 0,
  // The sweep works down from the last entry, so that new ones can't keep it from finishing a pass.
  unswept: Size = 0,
  // Whether so many have lapsed that `catch_up` is hurrying the sweep through its pass.
  is_behind: Bool = false,
  // This picks the entries for a sample. It only decides when room is freed, and never an answer.
  seed: u64 = 0,
  // The index where the last sample stopped, which is a good place to look for an entry that's
  // left.
  sampled: Size = 0,
  // The most entries that the Map has had since it last gave back room.
  pub readonly peak: Size = 0,
  // A Map can't be given its own key to remove. This has room for a copy of any of them, so that
  // freeing an entry doesn't allocate.
  scratch: List<u8> = [],
}

// A Memory calls this for each entry that it adds or changes.
inline fn Sweeper.note_time(edit self, entry: Entry) { @latest = max(@latest, entry.time()) }

// A Memory calls this when it may have added a key.
inline fn Sweeper.note_sizes(edit self, entry_count: Size, key_size: Size) {
  @peak = max(@peak, entry_count)
  @scratch.clear()
  @scratch.reserve(key_size)
}

// Whether it has no entries, even lapsed ones, and has given back their room.
pub inline fn Memory.is_freed(self) -> Bool {
  claim if result { @entries.is_empty() }

  @sweeper.peak == 0
}

// Frees the next entry if it has lapsed, or the whole Map if hardly any haven't.
pub inline fn Memory.sweep(edit self, horizon: u64) {
  claim @lacks_only_lapsed(old self, horizon)
  claim if (old self).count(horizon) == 0 { @is_freed() }

  // With nothing left to keep, dropping the Map is some fifty times cheaper than emptying it.
  if @entries.is_empty() or @sweeper.latest < horizon {
    if not @is_freed() { self = Memory.empty() }
    return
  }

  if @sweeper.unswept == 0 or @sweeper.unswept > @entries.size { @sweeper.unswept = @entries.size }
  @sweeper.unswept -= 1
  if @entries.value_at(@sweeper.unswept).has_lapsed(horizon) {
    if not (@seems_deserted(horizon) and @drop_all_but_a_few(horizon)) { @free(@sweeper.unswept) }
  } else if @sweeper.unswept == 0 and @is_sparse() {
    @shrink()
  }
}

// Does one larger piece of freeing, for when no packet is waiting. Unless a good share of the
// entries have lapsed, it nearly always just looks at one.
pub fn Memory.catch_up(edit self, horizon: u64) {
  claim @lacks_only_lapsed(old self, horizon)

  if @entries.is_empty() { return }

  if @sweeper.is_behind {
    @hurry(horizon)
  } else if @sample_has_lapsed(2, horizon) {
    @sweeper.is_behind = not @drop_all_but_a_few(horizon)
    @sweeper.unswept = @entries.size
  } else if @is_sparse() {
    @shrink()
  }
}

// A change frees each entry that has lapsed as it comes to it. If many have, it's quicker to free
// them together first.
fn Memory.free_before_change(edit self, horizon: u64) {
  claim @lacks_only_lapsed(old self, horizon)

  if @entries.size - @count(horizon) > @entries.size / 8 {
    @entries.retain((_, entry) => not entry.has_lapsed(horizon))
  }
}

// Goes on with the sweep's pass, for about as long as it would take to drop the Map at its peak.
fn Memory.hurry(edit self, horizon: u64) {
  claim @lacks_only_lapsed(old self, horizon)

  var work = 0
  for index in reverse 0..min(@sweeper.unswept, @entries.size) {
    if work >= @sweeper.peak { return }

    @sweeper.unswept = index
    if @entries.value_at(index).has_lapsed(horizon) {
      @free(index)
      work += cost_of_one
    } else {
      work += 1
    }
  }

  @sweeper.is_behind = false
}

// This is true if every entry has lapsed, and is seldom so unless nearly all have.
fn Memory.seems_deserted(edit self, horizon: u64) -> Bool {
  proved require not @entries.is_empty()

  (@sweeper.sampled >= @entries.size or @entries.value_at(@sweeper.sampled).has_lapsed(horizon))
    and @sample_has_lapsed(256, horizon)
}

// Whether this many entries, picked at random, have all lapsed.
fn Memory.sample_has_lapsed(edit self, size: Size, horizon: u64) -> Bool {
  proved require not @entries.is_empty()

  for _ in 0..size {
    // This is Knuth's linear congruential generator.
    @sweeper.seed = @sweeper.seed *% 6_364_136_223_846_793_005 +% 1_442_695_040_888_963_407
    @sweeper.sampled = Int(@sweeper.seed.mul_high(u64(@entries.size)))
    if not @entries.value_at(@sweeper.sampled).has_lapsed(horizon) { return false }
  }

  true
}

// Copies the entries that haven't lapsed to a new Map, and drops the old one. If there are too many
// for that to be quick, it changes nothing and returns false.
fn Memory.drop_all_but_a_few(edit self, horizon: u64) -> Bool {
  claim @lacks_only_lapsed(old self, horizon)

  var kept = Memory.empty()
  for connection, entry in @entries {
    if entry.has_lapsed(horizon) { continue }
    if kept.entries.size >= @entries.size / cost_of_one { return false }
    kept.put(connection, entry)
  }

  self = kept
  true
}

fn Memory.free(edit self, index: Int) {
  proved require 0 <= index < @entries.size

  spec connection = (old @entries).key_at(index)
  claim not @entries.has(connection) and @differs_only_at(connection, old self)
  claim @entries.size == old @entries.size - 1
  claim @entries.entry_list()[..index] == (old @entries).entry_list()[..index]

  @sweeper.scratch.clear()
  @sweeper.scratch.extend(@entries.key_at(index))
  @entries.swap_remove(@sweeper.scratch)
}

// A few lasting connections mustn't keep the room of a crowd that has gone.
inline fn Memory.is_sparse(self) -> Bool { @entries.size <= @sweeper.peak / 4 }

fn Memory.shrink(edit self) {
  claim every connection: List<u8> { @entries.get(connection) == (old @entries).get(connection) }

  // By itself, `shrink_to_fit` was measured to spend most of its time on fresh memory. It pauses
  // for half as long once `retain` has removed something, so one entry is taken out and put back.
  if not @entries.is_empty() {
    last = @entries.size - 1
    (connection, entry) = (copy @entries.key_at(last), @entries.value_at(last))
    @entries.retain((other, _) => other != connection)
    @entries[connection] = entry
  }

  @entries.shrink_to_fit()
  @sweeper.peak = @entries.size
}

// The claims above are written in these terms.

// Whether it has the entries that it had before, apart from some that have lapsed.
pub spec fn Memory.lacks_only_lapsed(self, before: Memory, horizon: u64) -> Bool {
  (every connection: List<u8> { @get(connection, horizon) == before.get(connection, horizon) })
    and every connection, entry in @entries { before.entries.get(connection) == entry }
}
