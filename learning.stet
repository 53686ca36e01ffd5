// Keeps open connections on their machines with no list of them, by learning from their packets.
//
// A connection is where its entry in `memory` says, or else where its slot's hold says, or else on
// the slot's owner. It gets an entry only if the other two wouldn't keep it in the right place.
import bitset { BitSet }

import ./hashing { true_hash }
import ./holds { Holds, Whereabouts }
import ./lookup { InvalidSize, SlotTable }
import ./memory { Entry, Memory }
import ./roster { DuplicateName, Machine }

part proofs/learning

pub type LearningBalancer {
  pub readonly slots: SlotTable,
  pub readonly idle_limit: u64,
  // The latest time that it has been given.
  pub readonly now: u64 = 0,
  // The horizon when the limit last changed. What had lapsed by then may not be freed yet, and
  // mustn't count again.
  cutoff: u64 = 0,
  // These are `slots.machines`. A method that edits can't lend one, and a plain copy would
  // allocate.
  answers: List<Frozen<Machine>>,
  holds: Holds = Holds.empty(),
  memory: Memory = Memory.empty(),
  // The slots that had a hold or an entry after the last change. No other slot can get one.
  watched: BitSet = BitSet.new(),
  // Whether there's no hold or entry left, even one that has lapsed. A packet then only reads the
  // table.
  is_all_freed: Bool = true,
}
  claim @cutoff <= @now
  claim @answers.size == @slots.machines.size
  claim every position, answer in @answers { answer.value == @slots.machines[position] }
  claim @holds.fits(@slots)
  claim every slot: Int {
    if @holds.stored(slot) is not none { @watched.has(slot) }
  }
  claim every connection, entry in @memory.entries {
    @watched.has(slot_in(@slots, connection))
      and is_sound(entry, slot_in(@slots, connection), @slots, @holds)
  }
  claim if @is_all_freed { @holds.is_empty() and @memory.entries.is_empty() }

// What an update did.
pub data TableChange {
  // The table that was replaced, which says who used to own each slot.
  previous: SlotTable,
  // The slots that changed hands, in ascending order.
  moved_slots: List<Int>,
}

// Starts with the table that SlotTable.new builds, and a clock at 0. A connection ends once it has
// been silent for longer than `idle_limit`, which is in the same unit as the times.
pub fn LearningBalancer.new(
  machines: [Machine],
  idle_limit: u64,
  size: Int = lookup.default_size,
) -> LearningBalancer fails InvalidSize | DuplicateName {
  require machines.size <= roster.max_machines

  claim succeeds == lookup.can_build(machines, size)
  claim if succeeds {
    result.slots == SlotTable.new(machines, size)
      and result.idle_limit == idle_limit
      and result.now == 0
  }

  claim never panics
  claim terminates

  slots = SlotTable.new(machines, size)
  LearningBalancer { answers: answers_for(slots), slots, idle_limit }
}

fn answers_for(slots: SlotTable) -> List<Frozen<Machine>> {
  slots.machines.map(machine => Frozen.of(machine))
}

// Returns the machine for a packet, and opens its connection or keeps it open. A first packet, such
// as a TCP SYN, starts the connection afresh. The result is none only if no machine has a weight.
pub inline fn LearningBalancer.route(
  edit self,
  connection: [u8],
  time: u64,
  is_first: Bool,
) -> Frozen<Machine>? {
  claim @is_at(time, old self) and identical(@slots, old @slots)
  claim if result is some(machine) { @slots.machines.has(machine.value) }
  claim if result is none { @slots.machines.all(machine => machine.weight == 0) }
  claim if is_first { result?.value == @slots.choose(connection) }
  claim if result is some(machine) { @keeps(Visit { connection, home: machine.name, time: @now }) }
  claim every visit: Visit {
    if (old self).keeps(visit) and @is_recent(visit.time) {
      if visit.connection == connection {
        is_first or result?.name == visit.home
      } else {
        @keeps(visit)
      }
    }
  }

  claim every name: Text {
    if (old self).is_unused(name) { @is_unused(name) and result?.name != name }
  }

  claim never panics
  claim terminates

  spec before = self
  @now = max(@now, time)
  proof time_moves_nothing(before, self)
  slot = @slots.slot_of(connection)
  position = if @is_all_freed {
    @slots.owner_position(slot)
  } else {
    @learn(connection, slot, is_first)
  }

  @answers[try position]
}

// Returns the position of a packet's machine, and remembers the connection if it has to.
fn LearningBalancer.learn(edit self, connection: [u8], slot: Int, is_first: Bool) -> Int? {
  proved require slot == slot_in(@slots, connection)

  claim @is_at(0, old self) and identical(@slots, old @slots)
  claim result
    == if is_first {
      @slots.owner_position(slot)
    } else {
      (old self).whereabouts(connection)?.position
    }

  claim if result is some(position) {
    @whereabouts(connection) == Whereabouts { position, silent_since: @now }
  }

  claim every other: List<u8> {
    other == connection or @whereabouts(other) == (old self).whereabouts(other)
  }

  claim every name: Text {
    if (old self).is_unused(name) { @is_unused(name) }
  }

  @sweep()

  owner = @slots.owner_position(slot)
  if not @watched.has(slot) { return owner }

  if not is_first {
    home = @memory.renew(connection, @now, @horizon())
    if home is not none { return home }
  }

  // This packet may add an entry, and one sweep for each would never gain on them.
  @sweep()

  hold = @holds.get(slot, @horizon())
  position = if is_first { owner } else { hold?.position else owner }
  match memory.entry_for(position, @now, owner, hold) {
    some(entry) => @memory.put(connection, entry)
    none => @memory.remove(connection)
  }

  position
}

// Ends a connection. It's harmless to call this for one that isn't open.
pub fn LearningBalancer.close(edit self, connection: [u8]) {
  claim @is_at(0, old self) and identical(@slots, old @slots)
  claim every visit: Visit {
    if (old self).keeps(visit) and visit.connection != connection { @keeps(visit) }
  }

  claim every name: Text {
    if (old self).is_unused(name) { @is_unused(name) }
  }

  claim never panics
  claim terminates

  if not @is_all_freed and @watched.has(@slots.slot_of(connection)) { @memory.remove(connection) }
}

// Gives the time, when there's no packet or change to carry it.
pub fn LearningBalancer.advance(edit self, time: u64) {
  claim @is_at(time, old self) and identical(@slots, old @slots)
  claim every visit: Visit {
    if (old self).keeps(visit) and @is_recent(visit.time) { @keeps(visit) }
  }

  claim every connection: List<u8> {
    if @last_seen(connection) is some(seen) { (old self).last_seen(connection) == seen }
  }

  claim every name: Text {
    if (old self).is_unused(name) { @is_unused(name) }
  }

  claim never panics
  claim terminates

  spec before = self
  @now = max(@now, time)
  proof time_moves_nothing(before, self)

  @sweep()
  @memory.catch_up(@horizon())
}

// Gives the time under the old limit, and then changes it, even for the connections that are open.
// A lower limit may end some at once. A higher one doesn't bring back any that have ended.
pub fn LearningBalancer.set_idle_limit(edit self, idle_limit: u64, time: u64) {
  // A connection has to be within both limits at this moment.
  spec longest_silence = min(old @idle_limit, idle_limit)

  claim @now == max(old @now, time) and @idle_limit == idle_limit and identical(@slots, old @slots)
  claim every visit: Visit {
    if (old self).keeps(visit) and @now - visit.time <= longest_silence { @keeps(visit) }
  }

  claim every connection: List<u8> {
    if @last_seen(connection) is some(seen) {
      (old self).last_seen(connection) == seen and @now - seen <= longest_silence
    }
  }

  claim every name: Text {
    if (old self).is_unused(name) { @is_unused(name) }
  }

  claim never panics
  claim terminates

  if idle_limit != @idle_limit {
    @now = max(@now, time)
    @cutoff = @horizon()
    @idle_limit = idle_limit
  }

  // If the limit is the same, this is what gives the time. Either way, it starts to free what has
  // lapsed.
  @advance(time)
}

// Frees some of what has lapsed. That's usually one entry at most, but it may be all the holds, or
// all the entries. freeing.stet says when.
inline fn LearningBalancer.sweep(edit self) {
  claim @acts_like(old self)

  @holds.sweep(@horizon())
  @memory.sweep(@horizon())
  @is_all_freed = @holds.is_empty() and @memory.is_freed()
}

// Changes to a new list of the machines that are available. A connection whose machine is left out
// now belongs to the new table's choice, or ends if that's nobody.
pub fn LearningBalancer.update(edit self, machines: [Machine], time: u64) -> TableChange
    fails DuplicateName {
  require machines.size <= roster.max_machines

  claim succeeds == machines.all_distinct(machine => machine.name)
  claim if fails { identical(self, old self) }
  claim if succeeds {
    @is_at(time, old self) and @slots == (old @slots).with_machines(machines)
  }

  claim if succeeds { is_permutation(@slots.machines, machines) }
  claim if succeeds {
    result.previous == old @slots and result.moved_slots == (old @slots).moved_slots(@slots)
  }

  claim if succeeds {
    every visit: Visit {
      if (old self).keeps(visit) and @is_recent(visit.time) { @carries_over(visit) }
    }
  }

  claim every name: Text {
    if (old self).is_unused(name) and not @slots.gives_a_slot_to(name) { @is_unused(name) }
  }

  claim never panics
  claim terminates

  next = @slots.with_machines(machines)
  spec start = self
  @now = max(@now, time)
  proof time_moves_nothing(start, self)
  spec before = self
  new_positions = roster.positions_in(@slots.machines, next.machines)
  holds = @holds.after_change(@slots, next, new_positions, @now, @horizon())
  @memory.apply_change(next, new_positions, holds, @horizon())

  @watched = holds.held_slots(next.size)
  for connection, _ in @memory.entries { @watched.add(next.slot_of(connection)) }

  moved_slots = @slots.moved_slots(next)
  @is_all_freed = holds.is_empty() and @memory.is_freed()
  @answers = answers_for(next)
  @holds = holds
  previous = replace(edit @slots, next)
  proof change_keeps_visits(before, self, new_positions)
  proof change_uses_no_others(before, self, new_positions)
  TableChange { previous, moved_slots }
}

// Whether the named machine has no slot and no open connection, even a silent one. If so, nothing
// goes to it until a change gives it a slot.
pub fn LearningBalancer.is_safe_to_unplug(self, name: Str) -> Bool {
  claim result == @is_unused(name)
  claim if @slots.machines.all(machine => machine.name != name) { result }
  claim if result {
    every visit: Visit {
      if @keeps(visit) { visit.home != name }
    }
  }

  claim never panics
  claim terminates

  position = roster.position(@slots.machines, name) else return true
  @slots.slot_count(name) == 0
    and not @holds.has_any_for(position, @horizon())
    and not @memory.has_any_on(position, @horizon())
}

// Returns how many connections it remembers, as of the latest time. This looks at each of them.
pub fn LearningBalancer.remembered_count(self) -> Int {
  claim never panics
  claim terminates

  @memory.count(@horizon())
}

// The earliest time that's recent, and always has been. It never goes back, and none is before 0.
inline fn LearningBalancer.horizon(self) -> u64 { max(@cutoff, @now.saturating_sub(@idle_limit)) }

// The claims above are written in these terms.

// Whether it has the limit that it had before, and a clock that has been given this time since.
pub spec fn LearningBalancer.is_at(self, time: u64, before: LearningBalancer) -> Bool {
  @now == max(before.now, time) and @idle_limit == before.idle_limit and @cutoff == before.cutoff
}

pub spec fn LearningBalancer.is_recent(self, time: u64) -> Bool { 0 <= @now - time <= @idle_limit }

// When a connection sent its latest packet, or none if it isn't remembered.
pub spec fn LearningBalancer.last_seen(self, connection: [u8]) -> u64? {
  @memory.get(connection, @horizon())?.last_seen
}

// A connection is on this machine, and sent a packet at this time.
pub data Visit { connection: List<u8>, home: Text, time: u64 }

// Whether the visit has always been recent, and the balancer will honor it for as long as it is.
pub spec fn LearningBalancer.keeps(self, visit: Visit) -> Bool {
  @is_recent(visit.time)
    and @cutoff <= visit.time
    and @whereabouts(visit.connection) is some(found)
    and visit.time <= found.silent_since
    and @slots.machine_at(found.position)?.name == visit.home
}

// Whether a connection is on the machine that it had, or on the table's choice if it can't be. This
// is the rule of `Balancer.carries_over`, for a balancer that has no list of connections.
pub spec fn LearningBalancer.carries_over(self, visit: Visit) -> Bool {
  if @slots.machines.any(machine => machine.name == visit.home) { return @keeps(visit) }
  heir = @slots.machine_at(@slots.chosen_position(visit.connection)) else return true
  @keeps(Visit { ..visit, home: heir.name })
}

// Whether no slot, hold or entry could send a packet to the named machine.
pub spec fn LearningBalancer.is_unused(self, name: Str) -> Bool {
  not @slots.gives_a_slot_to(name)
    and (every slot: Int {
      @slots.machine_at(@holds.get(slot, @horizon())?.position)?.name != name
    })
    and every connection: List<u8> {
      @slots.machine_at(@memory.get(connection, @horizon())?.position)?.name != name
    }
}
