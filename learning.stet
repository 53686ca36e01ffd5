// Keeps open connections on their machines with no list of them, by learning from their packets.
//
// A connection is where its entry in `memory` says, or else where its slot's hold says, or else on
// the slot's owner. It gets an entry only if the other two wouldn't keep it in the right place.
import bitset { BitSet }

import ./holds { Hold, Holds }
import ./lookup { InvalidSize, SlotTable }
import ./memory { Entry, Memory }
import ./roster { DuplicateName, Machine }

pub type LearningBalancer {
  pub readonly slots: SlotTable,
  pub readonly idle_limit: u64,
  // The latest time that it has been given.
  pub readonly now: u64 = 0,
  // These are `slots.machines`. A method that edits can't lend one, and a plain copy would
  // allocate.
  answers: List<Frozen<Machine>>,
  holds: Holds = Holds.empty(),
  memory: Memory = Memory.empty(),
  // The slots that had a hold or an entry after the last change. No other slot can get one.
  watched: BitSet = BitSet.new(),
  // Whether there's no hold or entry left, even one that has lapsed.
  is_settled: Bool = true,
}

// What an update did.
pub data TableChange {
  // The table that was replaced, which says who used to own each slot.
  previous: SlotTable,
  // The slots that changed hands, in ascending order.
  moved_slots: List<Int>,
}

// Starts with the table that SlotTable.new builds, and a clock at 0. A connection ends once it has
// been silent for longer than `idle_limit`, which is in the same unit as the times.
pub fn LearningBalancer.new(
  machines: [Machine],
  idle_limit: u64,
  size: Int = lookup.default_size,
) -> LearningBalancer fails InvalidSize | DuplicateName {
  require machines.size <= roster.max_machines

  slots = SlotTable.new(machines, size)
  LearningBalancer { answers: answers_for(slots), slots, idle_limit }
}

fn answers_for(slots: SlotTable) -> List<Frozen<Machine>> {
  slots.machines.map(machine => Frozen.of(machine))
}

// Returns the machine for a packet, and opens its connection or keeps it open. A first packet, such
// as a TCP SYN, starts the connection afresh. The result is none only if no machine has a weight.
pub inline fn LearningBalancer.route(
  edit self,
  connection: [u8],
  time: u64,
  is_first: Bool,
) -> Frozen<Machine>? {
  @now = max(@now, time)
  slot = @slots.slot_of(connection)
  position = if @is_settled {
    @slots.owner_position(slot)
  } else {
    @learn(connection, slot, is_first)
  }

  @answers[try position]
}

// Returns the position of a packet's machine, and remembers the connection if it has to.
fn LearningBalancer.learn(edit self, connection: [u8], slot: Int, is_first: Bool) -> Int? {
  @sweep()

  owner = @slots.owner_position(slot)
  if not @watched.has(slot) { return owner }

  if not is_first and @memory.renew(connection, @now, @horizon()) is some(home) { return home }

  // This packet may add an entry, and one sweep for each would never gain on them.
  @sweep()

  hold = @holds.get(slot, @horizon())
  position = if is_first { owner } else { hold?.position else owner }
  match entry_for(position, @now, owner, hold) {
    some(entry) => @memory.put(connection, entry)
    none => @memory.remove(connection)
  }

  position
}

// Returns the entry for a connection that's on the machine at `home`, or none if it needs none.
inline fn entry_for(home: Int?, last_seen: u64, owner: Int?, hold: Hold?) -> Entry? {
  position = try home
  if position != owner {
    return Entry { position, last_seen, needed_at: memory.always }
  }

  // It's where the table says, so its entry only has to outlast the hold that says otherwise.
  Entry { position, last_seen, needed_at: (try hold).since }
}

// Ends a connection. It's harmless to call this for one that isn't open.
pub fn LearningBalancer.close(edit self, connection: [u8]) {
  if not @is_settled and @watched.has(@slots.slot_of(connection)) { @memory.remove(connection) }
}

// Gives the time, when there's no packet or change to carry it.
pub fn LearningBalancer.advance(edit self, time: u64) {
  @now = max(@now, time)

  // No packet is waiting, so this goes on for as long as it finds something to free.
  while @sweep() {}
}

// Frees a little of what has lapsed, and returns whether that included an entry.
inline fn LearningBalancer.sweep(edit self) -> ignorable Bool {
  @holds.sweep(@horizon())
  has_freed = @memory.sweep(@horizon())
  @is_settled = @holds.is_empty() and @memory.is_freed()
  has_freed
}

// Changes to a new list of the machines that are available. A connection whose machine is left out
// now belongs to the new table's choice, or ends if that's nobody.
pub fn LearningBalancer.update(edit self, machines: [Machine], time: u64) -> TableChange
    fails DuplicateName {
  require machines.size <= roster.max_machines

  next = @slots.with_machines(machines)
  @now = max(@now, time)
  new_positions = roster.positions_in(@slots.machines, next.machines)
  holds = @holds.after_change(@slots, next, new_positions, @now, @horizon())

  horizon = @horizon()
  @memory.revise((connection, entry) => {
    carried_over(connection, entry, next, new_positions, holds, horizon)
  })

  @watched = holds.held_slots(next.size, horizon)
  for connection, _ in @memory.entries { @watched.add(next.slot_of(connection)) }

  moved_slots = @slots.moved_slots(next)
  @is_settled = holds.is_empty() and @memory.is_freed()
  @answers = answers_for(next)
  @holds = holds
  TableChange { previous: replace(edit @slots, next), moved_slots }
}

// Returns what an entry becomes in a change, given the new table and its holds.
inline fn carried_over(
  connection: [u8],
  entry: Entry,
  next: SlotTable,
  new_positions: [Int?],
  holds: Holds,
  horizon: u64,
) -> Entry? {
  if entry.has_lapsed(horizon) { return none }

  slot = next.slot_of(connection)
  owner = next.owner_position(slot)
  home = new_positions[entry.position] else owner
  entry_for(home, entry.last_seen, owner, holds.get(slot, horizon))
}

// Whether the named machine has no slot and no open connection, even a silent one. If so, nothing
// goes to it until a change gives it a slot.
pub fn LearningBalancer.is_safe_to_unplug(self, name: Str) -> Bool {
  position = roster.position(@slots.machines, name) else return true
  @slots.slot_count(name) == 0
    and not @holds.has_any_for(position, @horizon())
    and not @memory.has_any_on(position, @horizon())
}

// Returns how many connections it remembers, as of the latest time. This looks at each of them.
pub fn LearningBalancer.remembered_count(self) -> Int { @memory.count(@horizon()) }

// The earliest time that's recent. No time is earlier than 0.
inline fn LearningBalancer.horizon(self) -> u64 { @now.saturating_sub(@idle_limit) }
