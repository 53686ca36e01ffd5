// When a Memory frees the room of the entries that have lapsed. Nothing here changes an answer.
//
// A survivor is an entry that hasn't lapsed. Three calls free room, and each may do this much:
//
// - `sweep` is cheap enough for a packet. It nearly always looks at one entry, and frees it if it
//   has lapsed. But it drops the whole Map if it finds only a few survivors, and it shrinks a
//   sparse Map at the end of a pass.
// - `catch_up` is for when no packet is waiting. It nearly always looks at an entry or two. But it
//   too may drop or shrink the Map, or hurry the sweep on for about as long as a drop would take.
// - `free_before_change` looks at every entry, as the change is about to do anyway.
//
// Dropping the Map is the measure of a pause. Neither of the first two may take much longer.

part of memory

// Freeing one entry by itself costs as much as dropping or looking at about this many in a row.
const cost_of_one = 64

// Survivors are a few if they're at most one entry in this many. Copying one costs about as much as
// freeing one, so copying a few takes no longer than the drop that follows.
const few_one_in = 64

// A sweep samples this many entries before it tries to drop the Map. A try that fails has stalled a
// packet for nothing, so this is enough to nearly always find a survivor if there's more than a
// few.
const sweep_sample_size = 4 * few_one_in

// `catch_up` samples this many before it starts to work. That's enough to notice a lapsed crowd
// within a few calls, and keeps a call cheap when there's none.
const catch_up_sample_size = 2

// A Map is sparse if at most one in this many of its places is in use.
const sparse_one_in = 4

// Once more than one entry in this many has lapsed, it's quicker to free them all together than
// each by itself.
const many_one_in = 8

// What a Memory keeps in order to decide when to free room.
pub type Sweeper {
  // Once this time isn't recent, every entry has lapsed. They may have done so sooner, since it
  // isn't lowered when an entry is removed or replaced.
  latest: u64 = 0,
  // The sweep works down from the last entry, so that new ones can't keep it from finishing a pass.
  unswept: Size = 0,
  // Whether so many have lapsed that `catch_up` is hurrying the sweep through its pass.
  is_behind: Bool = false,
  // This picks the entries for a sample.
  seed: u64 = 0,
  // The index where the last sample stopped. If it found a survivor, that's usually still there.
  sampled: Size = 0,
  // The most entries that the Map has had since it last gave back room.
  pub readonly peak: Size = 0,
  // A Map can't be given its own key to remove. This has room for a copy of any of them, so that
  // freeing an entry doesn't allocate.
  scratch: List<u8> = [],
}

// A Memory calls this for each entry that it adds or changes.
inline fn Sweeper.note_time(edit self, entry: Entry) { @latest = max(@latest, entry.time()) }

// A Memory calls this when it may have added a key.
inline fn Sweeper.note_sizes(edit self, entry_count: Size, key_size: Size) {
  @peak = max(@peak, entry_count)
  @scratch.clear()
  @scratch.reserve(key_size)
}

// Whether it has no entries, even lapsed ones, and has given back their room.
pub inline fn Memory.is_freed(self) -> Bool {
  claim if result { @entries.is_empty() }

  @sweeper.peak == 0
}

// Takes one step of a pass through the entries.
pub inline fn Memory.sweep(edit self, horizon: u64) {
  claim @lacks_only_lapsed(old self, horizon)
  claim if (old self).count(horizon) == 0 { @is_freed() }

  // With nothing left to keep, dropping the Map is far cheaper than emptying it.
  if @entries.is_empty() or @sweeper.latest < horizon {
    if not @is_freed() { self = Memory.empty() }
    return
  }

  if @sweeper.unswept == 0 or @sweeper.unswept > @entries.size { @sweeper.unswept = @entries.size }
  @sweeper.unswept -= 1
  if not @entries.value_at(@sweeper.unswept).has_lapsed(horizon) {
    if @sweeper.unswept == 0 and @is_sparse() { @shrink() }
  } else if @knows_a_survivor(horizon) {
    @free(@sweeper.unswept)
  } else {
    @free_one_or_nearly_all(@sweeper.unswept, horizon)
  }
}

// Frees the lapsed entry at this index, or all that have lapsed if it finds only a few survivors.
fn Memory.free_one_or_nearly_all(edit self, index: Int, horizon: u64) {
  proved require 0 <= index < @entries.size and @entries.value_at(index).has_lapsed(horizon)

  claim @lacks_only_lapsed(old self, horizon)
  claim if (old self).count(horizon) == 0 { @is_freed() }

  survivor = @look_for_a_survivor(sweep_sample_size, horizon)
  if survivor is none and @copy_of_a_few_survivors(horizon) is some(few) {
    self = few
  } else {
    @free(index)
  }
}

// Does one larger piece of freeing, if a good share of the entries have lapsed or gone.
pub fn Memory.catch_up(edit self, horizon: u64) {
  claim @lacks_only_lapsed(old self, horizon)

  if @entries.is_empty() { return }
  if @sweeper.is_behind {
    @hurry(horizon)
    return
  }

  survivor = @look_for_a_survivor(catch_up_sample_size, horizon)
  if survivor is not none {
    if @is_sparse() { @shrink() }
    return
  }

  match @copy_of_a_few_survivors(horizon) {
    some(few) => self = few
    none => @sweeper.is_behind = true
  }

  @sweeper.unswept = @entries.size  // This starts a new pass.
}

// Goes on with the sweep's pass, for about as long as it would take to drop the Map at its peak.
fn Memory.hurry(edit self, horizon: u64) {
  claim @lacks_only_lapsed(old self, horizon)

  var work = 0
  for index in reverse 0..min(@sweeper.unswept, @entries.size) {
    if work >= @sweeper.peak { return }

    @sweeper.unswept = index
    if @entries.value_at(index).has_lapsed(horizon) {
      @free(index)
      work += cost_of_one
    } else {
      work += 1
    }
  }

  @sweeper.is_behind = false
}

// Frees the lapsed entries together if there are many. The change frees any others one by one.
fn Memory.free_before_change(edit self, horizon: u64) {
  claim @lacks_only_lapsed(old self, horizon)

  if @entries.size - @count(horizon) > @entries.size / many_one_in {
    @entries.retain((_, entry) => not entry.has_lapsed(horizon))
  }
}

// Samples up to this many entries at random, and returns the index of the first survivor.
inline fn Memory.look_for_a_survivor(edit self, sample_size: Size, horizon: u64) -> Int? {
  proved require not @entries.is_empty()

  claim if (old self).count(horizon) == 0 { result is none }

  for _ in 0..sample_size {
    // This is Knuth's linear congruential generator.
    @sweeper.seed = @sweeper.seed *% 6_364_136_223_846_793_005 +% 1_442_695_040_888_963_407
    @sweeper.sampled = Int(@sweeper.seed.mul_high(u64(@entries.size)))
    if not @entries.value_at(@sweeper.sampled).has_lapsed(horizon) { return @sweeper.sampled }
  }

  none
}

// Whether there's a survivor where the last sample stopped.
inline fn Memory.knows_a_survivor(self, horizon: u64) -> Bool {
  @sweeper.sampled < @entries.size and not @entries.value_at(@sweeper.sampled).has_lapsed(horizon)
}

// Returns a Memory that has just the survivors, or none if there are more than a few. This may look
// at every entry.
fn Memory.copy_of_a_few_survivors(self, horizon: u64) -> Memory? {
  claim if result is some(few) { few.lacks_only_lapsed(self, horizon) }
  claim if @count(horizon) == 0 { result is some(few) and few.is_freed() }

  var few = Memory.empty()
  for connection, entry in @entries {
    if entry.has_lapsed(horizon) { continue }
    if few.entries.size >= @entries.size / few_one_in { return none }
    few.put(connection, entry)
  }

  few
}

fn Memory.free(edit self, index: Int) {
  proved require 0 <= index < @entries.size

  spec connection = (old @entries).key_at(index)
  claim not @entries.has(connection) and @differs_only_at(connection, old self)
  claim @entries.size == old @entries.size - 1
  claim @entries.entry_list()[..index] == (old @entries).entry_list()[..index]

  @sweeper.scratch.clear()
  @sweeper.scratch.extend(@entries.key_at(index))
  @entries.swap_remove(@sweeper.scratch)
}

// A few lasting connections mustn't keep the room of a crowd that has gone.
inline fn Memory.is_sparse(self) -> Bool { @entries.size <= @sweeper.peak / sparse_one_in }

fn Memory.shrink(edit self) {
  claim every connection: List<u8> { @entries.get(connection) == (old @entries).get(connection) }

  // By itself, `shrink_to_fit` was measured to spend most of its time on fresh memory. It pauses
  // for half as long once `retain` has removed something, so one entry is taken out and put back.
  if not @entries.is_empty() {
    last = @entries.size - 1
    (connection, entry) = (copy @entries.key_at(last), @entries.value_at(last))
    @entries.retain((other, _) => other != connection)
    @entries[connection] = entry
  }

  @entries.shrink_to_fit()
  @sweeper.peak = @entries.size
}

// The claims above are written in these terms.

// Whether it has the entries that it had before, apart from some that have lapsed.
pub spec fn Memory.lacks_only_lapsed(self, before: Memory, horizon: u64) -> Bool {
  (every connection: List<u8> { @get(connection, horizon) == before.get(connection, horizon) })
    and every connection, entry in @entries { before.entries.get(connection) == entry }
}
