import sim

import ./clusters { cluster }

// The tests need to know where a connection's slot goes. Those of a, b and c go from pi to rock in
// `add_rock`, and on to zero when that joins with a weight of 5. That of d stays with pi.
const a = "laptop:50123"
const b = "laptop:50124"
const c = "laptop:50126"
const d = "laptop:50132"

fn only_pi(idle_limit: u64 = 100) -> LearningBalancer {
  LearningBalancer.new(cluster([("pi", 1)]), idle_limit)
}

fn LearningBalancer.first(edit self, connection: Str, time: u64) -> Text {
  copy (@route(connection, time, is_first: true)?.name else "nobody")
}

fn LearningBalancer.later(edit self, connection: Str, time: u64) -> Text {
  copy (@route(connection, time, is_first: false)?.name else "nobody")
}

fn LearningBalancer.change_to(edit self, members: [(Str, u32)], time: u64) {
  _ = @update(cluster(members), time)
}

fn LearningBalancer.add_rock(edit self, time: u64) { @change_to([("pi", 1), ("rock", 4)], time) }

fn LearningBalancer.drain_pi(edit self, time: u64) { @change_to([("pi", 0), ("rock", 1)], time) }

fn LearningBalancer.remembered_at(edit self, time: u64) -> Int {
  @advance(time)
  @remembered_count()
}

// `a` is remembered on pi since 20, though its slot is now rock's.
fn with_a_on_pi() -> LearningBalancer {
  var balancer = only_pi()
  expect balancer.first(a, 0) == "pi"
  balancer.add_rock(10)
  expect balancer.later(a, 20) == "pi"
  balancer
}

test "the slots of a, b and c move when rock and zero join, and that of d doesn't" {
  (members, moved_to) = each((2, "rock"), (3, "zero"))
  slots = SlotTable.new(cluster([("pi", 1), ("rock", 4), ("zero", 5)])[..members])
  expect [a, b, c].all(connection => slots.choose(connection)?.name == moved_to)
  expect slots.choose(d)?.name == "pi"
}

// Only a bad size or a repeated name is refused, and a refusal changes nothing.

test "it's refused for the same reasons as a table" {
  expect LearningBalancer.new([], 100, 30) fails InvalidSize { size: 30 }
  expect LearningBalancer.new(cluster([("pi", 1), ("pi", 2)]), 100) fails DuplicateName {
    name: "pi",
  }
}

test "a refused change leaves the clock alone" {
  var balancer = with_a_on_pi()
  expect balancer.change_to([("pi", 1), ("pi", 1)], 500) fails DuplicateName { name: "pi" }
  expect balancer.now == 20 and balancer.later(a, 120) == "pi"
}

// An open connection stays with its machine for as long as that machine is listed.

test "connections that were silent through a change stay with their machine" {
  var balancer = only_pi()
  expect balancer.first(a, 0) == "pi" and balancer.first(d, 0) == "pi"
  expect balancer.remembered_count() == 0

  change = balancer.update(cluster([("pi", 1), ("rock", 4)]), 10)
  expect change.moved_slots.size == 52_430 and change.previous == only_pi().slots
  expect balancer.first(b, 20) == "rock"
  expect balancer.later(a, 100) == "pi" and balancer.later(d, 100) == "pi"
  expect balancer.later(b, 100) == "rock"
  expect balancer.remembered_at(111) == 1

  balancer.close(a)
  expect balancer.remembered_count() == 0
}

test "connections from before, between and after two changes each keep their machine" {
  var balancer = only_pi()
  expect balancer.first(a, 0) == "pi"
  balancer.add_rock(10)
  expect balancer.first(b, 20) == "rock"
  balancer.change_to([("pi", 1), ("rock", 4), ("zero", 5)], 30)
  expect balancer.first(c, 40) == "zero"
  expect balancer.later(a, 50) == "pi" and balancer.later(b, 50) == "rock"
  expect balancer.later(c, 50) == "zero"
  expect balancer.remembered_at(131) == 2
}

test "a slot that comes back and moves again is held from the later change" {
  var balancer = only_pi()
  balancer.add_rock(10)
  balancer.change_to([("pi", 1), ("rock", 0)], 20)
  expect balancer.first(a, 90) == "pi"
  balancer.add_rock(100)
  expect balancer.later(a, 190) == "pi"
}

test "the largest limit and time work, through a spell when no machine has a weight" {
  last = u64.max_value()
  var balancer = only_pi(last)
  expect balancer.first(a, 0) == "pi"
  balancer.change_to([("pi", 0)], 10)
  expect balancer.first(b, 20) == "nobody"
  balancer.add_rock(last)
  expect balancer.later(a, last) == "pi" and balancer.first(b, last) == "rock"
}

test "a connection doesn't go back to a machine that was left out" {
  var balancer = only_pi()
  expect balancer.first(a, 0) == "pi"
  balancer.add_rock(10)
  if each(true, false) { expect balancer.later(a, 20) == "pi" }
  balancer.change_to([("rock", 4), ("zero", 5)], 30)
  balancer.change_to([("pi", 1), ("rock", 4), ("zero", 0)], 40)
  expect balancer.later(a, 50) == "zero" and balancer.first(b, 50) == "rock"
}

// A connection ends when it falls silent, is closed, starts afresh or has nowhere to go.

test "a connection ends once it has been silent for longer than the limit" {
  var balancer = only_pi()
  expect balancer.first(a, 0) == "pi"
  balancer.add_rock(10)
  expect balancer.later(a, 100) == "pi" and balancer.later(a, 200) == "pi"
  expect balancer.remembered_at(300) == 1
  expect balancer.remembered_at(301) == 0 and balancer.later(a, 301) == "rock"
}

test "a closed connection's packet opens it again while its slot is held, and then goes elsewhere" {
  var balancer = only_pi()
  expect balancer.first("ssh", 0) == "pi"
  balancer.drain_pi(0)
  expect balancer.later("ssh", 100) == "pi"
  balancer.close("ssh")
  expect balancer.remembered_count() == 0
  expect balancer.later("ssh", 100) == "pi" and balancer.remembered_count() == 1

  balancer.advance(150)
  balancer.close("ssh")
  expect balancer.later("ssh", 150) == "rock" and balancer.remembered_count() == 0
  expect balancer.is_safe_to_unplug("pi")
}

test "a first packet starts an open connection afresh" {
  var balancer = with_a_on_pi()
  expect balancer.later(a, 120) == "pi"
  expect balancer.first(a, 120) == "rock" and balancer.later(a, 121) == "rock"
}

test "a change to no machines ends a connection, even if its machine is soon listed again" {
  var balancer = only_pi()
  expect balancer.first("ssh", 0) == "pi"
  balancer.change_to([], 10)
  balancer.drain_pi(20)
  expect balancer.is_safe_to_unplug("pi") and balancer.later("ssh", 30) == "rock"
}

// A machine is safe to unplug once no slot or open connection could send it a packet.

test "a drained machine is safe to unplug once its last connection has closed" {
  var balancer = only_pi()
  expect balancer.first(a, 0) == "pi"
  balancer.change_to([("pi", 0), ("rock", 4)], 10)
  expect not balancer.is_safe_to_unplug("pi")
  expect balancer.later(a, 100) == "pi"

  balancer.advance(111)
  expect not balancer.is_safe_to_unplug("pi") and not balancer.is_safe_to_unplug("rock")
  expect balancer.is_safe_to_unplug("nuc")
  balancer.close(a)
  expect balancer.is_safe_to_unplug("pi")
}

test "later changes don't put off the time when a drained machine is safe" {
  var balancer = only_pi()
  balancer.change_to([("pi", 0), ("rock", 4)], 10)
  balancer.change_to([("pi", 0), ("rock", 0), ("zero", 5)], 110)
  expect not balancer.is_safe_to_unplug("pi")
  balancer.advance(111)
  expect balancer.is_safe_to_unplug("pi") and balancer.later(a, 111) == "zero"
}

test "a connection that never sent a first packet can keep a drain from finishing" {
  var balancer = only_pi()
  balancer.drain_pi(0)
  expect balancer.later("ssh", 100) == "pi" and balancer.later("ssh", 200) == "pi"
  balancer.advance(300)
  expect not balancer.is_safe_to_unplug("pi")
  balancer.advance(301)
  expect balancer.is_safe_to_unplug("pi")
}

test "a machine whose weight is too small for a slot is safe to unplug" {
  balancer = LearningBalancer.new(cluster([("pi", 1), ("rock", 200_000)]), 100)
  expect balancer.slots.slot_count("pi") == 0 and balancer.slots.slot_count("rock") == 65_537
  expect balancer.is_safe_to_unplug("pi")
}

test "a mistyped name is called safe, and only the list shows that it's wrong" {
  var balancer = only_pi()
  expect balancer.first("ssh", 0) == "pi"
  balancer.drain_pi(1)
  expect balancer.later("ssh", 2) == "pi"
  name = each("pi", "Pi", "pi\n")
  expect balancer.is_safe_to_unplug(name) == (name != "pi")
  expect balancer.slots.machines.any(machine => machine.name == name) == (name == "pi")
}

// The clock never goes back.

test "a packet with an earlier time counts as sent at the latest one" {
  var balancer = with_a_on_pi()
  expect balancer.later(a, 5) == "pi" and balancer.now == 20
  expect balancer.later(a, 120) == "pi"
}

test "a limit that's set with an earlier time leaves the clock alone" {
  var balancer = only_pi()
  expect balancer.first(a, 0) == "pi"
  balancer.add_rock(10)
  expect balancer.later(a, 80) == "pi"
  balancer.set_idle_limit(30, 5)
  expect balancer.now == 80
  expect balancer.later(a, 110) == "pi" and balancer.later(a, 141) == "rock"
}

test "after one wrong time, nothing lapses until a later one is given" {
  var balancer = only_pi()
  expect balancer.first("ssh", 0) == "pi"
  balancer.advance(1_000_000_000)
  balancer.drain_pi(60)
  balancer.set_idle_limit(0, 2_000_000)
  expect balancer.now == 1_000_000_000 and not balancer.is_safe_to_unplug("pi")
  balancer.advance(1_000_000_001)
  expect balancer.is_safe_to_unplug("pi")
}

test "adding the gap to later times starts the clock again, and keeps what has opened since" {
  var balancer = only_pi()
  balancer.advance(1_000_000_000)
  expect balancer.first("ssh", 55) == "pi"
  balancer.drain_pi(60)

  gap = balancer.now - 70
  expect balancer.later("ssh", 170 + gap) == "pi"
  expect balancer.remembered_at(270 + gap) == 1 and not balancer.is_safe_to_unplug("pi")
  expect balancer.remembered_at(271 + gap) == 0 and balancer.is_safe_to_unplug("pi")
}

// A new idle limit applies from the time when it's set, even to open connections.

test "a higher limit keeps an open connection for longer" {
  var balancer = only_pi()
  expect balancer.first(a, 0) == "pi"
  balancer.add_rock(10)
  balancer.set_idle_limit(1000, 50)
  expect balancer.idle_limit == 1000 and balancer.later(a, 900) == "pi"
  expect balancer.remembered_at(1900) == 1
  expect balancer.remembered_at(1901) == 0 and balancer.later(a, 1901) == "rock"
}

test "a higher limit holds a slot for longer, even for a connection that has ended" {
  var balancer = only_pi()
  expect balancer.first("ssh", 0) == "pi"
  balancer.drain_pi(90)
  balancer.set_idle_limit(1000, 150)
  (time, home) = each((1090, "pi"), (1091, "rock"))
  expect balancer.later("ssh", u64(time)) == home
}

test "the largest limit can be set at the last moment of a connection" {
  last = u64.max_value()
  var balancer = only_pi()
  expect balancer.first(a, 0) == "pi"
  balancer.add_rock(10)
  balancer.set_idle_limit(last, 100)
  expect balancer.later(a, last) == "pi" and balancer.first(b, last) == "rock"
}

test "under a lower limit, silence still counts from the last packet" {
  var balancer = with_a_on_pi()
  balancer.set_idle_limit(40, 60)
  expect balancer.remembered_count() == 1
  expect balancer.remembered_at(61) == 0 and balancer.later(a, 61) == "rock"
}

test "a lower limit can end a connection and make a drained machine safe at once" {
  var balancer = only_pi()
  expect balancer.first(a, 0) == "pi"
  balancer.change_to([("pi", 0), ("rock", 4)], 10)
  expect balancer.later(a, 20) == "pi"
  balancer.advance(50)
  expect not balancer.is_safe_to_unplug("pi")

  balancer.set_idle_limit(29, 50)
  expect balancer.is_safe_to_unplug("pi") and balancer.remembered_count() == 0
  expect balancer.later(a, 50) == "rock"
}

test "a limit of 0 keeps a connection until the clock moves" {
  var balancer = only_pi()
  expect balancer.first(a, 0) == "pi"
  balancer.add_rock(0)
  balancer.set_idle_limit(0, 0)
  expect balancer.later(a, 0) == "pi" and balancer.first(b, 0) == "rock"
  expect balancer.remembered_at(1) == 0 and balancer.later(a, 1) == "rock"
}

// A higher limit brings nothing back.

test "a higher limit doesn't bring back a connection that has ended but isn't freed yet" {
  var balancer = only_pi()
  balancer.add_rock(10)
  expect balancer.later(a, 20) == "pi" and balancer.later(b, 100) == "pi"
  balancer.set_idle_limit(1000, 121)
  expect balancer.memory.entries.size == 2 and balancer.remembered_count() == 1
  expect balancer.later(a, 121) == "rock" and balancer.later(b, 1100) == "pi"
}

test "what a lower limit ended stays ended, even if it's raised at the same time" {
  var balancer = only_pi()
  balancer.add_rock(10)
  expect balancer.later(a, 20) == "pi" and balancer.later(b, 50) == "pi"
  balancer.set_idle_limit(29, 50)
  for limit in [u64(100), 1000] { balancer.set_idle_limit(limit, 50) }
  expect balancer.remembered_count() == 1
  expect balancer.later(a, 50) == "rock" and balancer.later(b, 1050) == "pi"
}

test "a machine that was called safe gets nothing under a higher limit" {
  var balancer = LearningBalancer.new(cluster([("pi", 1), ("rock", 1)]), 100)
  balancer.drain_pi(10)

  // This holds the other slots for rock, so the holds for pi aren't freed when they lapse.
  balancer.change_to([("pi", 0), ("rock", 0), ("zero", 1)], 50)
  balancer.advance(111)
  expect balancer.is_safe_to_unplug("pi")

  balancer.set_idle_limit(1000, 111)
  expect balancer.is_safe_to_unplug("pi") and not balancer.is_safe_to_unplug("rock")
  for i in 0..20 { expect balancer.later("client{i}", 111) != "pi" }
}

// The room of what has ended is freed. No answer shows that, so these tests read private fields.

test "entries don't pile up when nothing but packets follows a change" {
  var balancer = only_pi(5000)
  balancer.drain_pi(0)

  // Each client sends one packet, and is never closed.
  for time in 0..12_000 { _ = balancer.later("client{time}", u64(time)) }
  expect balancer.memory.entries.size < 5000
  for time in 12_000..16_000 { _ = balancer.later("client{time}", u64(time)) }
  expect balancer.is_all_freed and balancer.memory.entries.is_empty()
}

// The sweep knows that `a` is left, since it's the first entry.
fn with_a_among_an_ended_crowd() -> LearningBalancer {
  var balancer = only_pi()
  balancer.add_rock(10)
  expect balancer.later(a, 10) == "pi"
  for i in 0..1000 { _ = balancer.first("client{i}", 10) }
  stored = balancer.memory.entries.size
  expect stored > 700 and balancer.remembered_count() == stored
  expect balancer.later(a, 110) == "pi"
  balancer
}

test "while the sweep knows of an open connection, a packet frees just two that have ended" {
  var balancer = with_a_among_an_ended_crowd()
  stored = balancer.memory.entries.size
  expect balancer.later(b, 111) == "rock"
  expect balancer.remembered_count() == 1 and balancer.memory.entries.size == stored - 2
}

test "once the last open connection is closed, giving the time frees all that have ended" {
  var balancer = with_a_among_an_ended_crowd()
  expect balancer.later(b, 111) == "rock"
  balancer.close(a)
  expect not balancer.is_all_freed
  balancer.advance(111)
  expect balancer.is_all_freed
}

test "one packet frees everything once the last change and every entry have lapsed" {
  var balancer = only_pi()
  balancer.add_rock(10)
  for i in 0..1000 { _ = balancer.first("client{i}", 100) }
  expect balancer.later(a, 111) == "rock" and balancer.is_all_freed
}

// Of a thousand clients on pi, those below `busy` have sent a packet at 50, as `a` has.
fn after_a_flood(busy: Size) -> LearningBalancer {
  var balancer = only_pi(u64.max_value())
  balancer.drain_pi(0)
  for i in 0..1000 { _ = balancer.later("client{i}", 10) }
  for i in 0..busy { _ = balancer.later("client{i}", 50) }
  expect balancer.later(a, 50) == "pi" and balancer.remembered_count() == 1001
  balancer
}

test "a lower limit that ends all of a flood but one frees them at once" {
  var balancer = after_a_flood(busy: 0)
  balancer.set_idle_limit(20, 50)
  expect balancer.remembered_count() == 1 and balancer.memory.entries.size == 1
  expect balancer.later(a, 50) == "pi"
}

test "if a lower limit leaves more of a flood open, packets free those that it ended" {
  var balancer = after_a_flood(busy: 99)
  balancer.set_idle_limit(20, 50)
  expect balancer.remembered_count() == 100 and balancer.memory.entries.size > 900
  for _ in 0..1000 { expect balancer.later(a, 50) == "pi" }
  expect balancer.memory.entries.size == 100
}

// So many clients in a row, of which every one, every second one and so on stays open, or none.
data Stretch { size: u8, stays_every: Spacing }
type Spacing = u8 where it < 6

test "the room comes back whichever connections stay, by packets or by the time alone" (
  stretches: List<Stretch>,
  sends_packets: Bool,
) {
  var balancer = LearningBalancer.new(cluster([("pi", 1)]), 100, size: 3)
  balancer.drain_pi(0)
  stays = stretches.flat_map(stretch => {
    List.filled_by(stretch.size, i => stretch.stays_every > 0 and i % stretch.stays_every == 0)
  })

  for i in 0..stays.size { expect balancer.later("client{i}", 1) == "pi" }
  for i, is_busy in stays {
    if is_busy { expect balancer.later("client{i}", 50) == "pi" }
  }

  balancer.set_idle_limit(10, 50)
  if sends_packets {
    for _ in 0..2 * stays.size { expect balancer.first(a, 50) == "rock" }
  } else {
    for _ in 0..100 { balancer.advance(50) }
  }

  open = stays.count(is_busy => is_busy)
  expect balancer.remembered_count() == open
  expect balancer.memory.entries.size <= 2 * open
  expect balancer.memory.sweeper.peak <= 4 * balancer.memory.entries.size
}

type Client = u8 where it < 3
type Weight = u32 where it < 2
type Ticks = u64 where it < 8

type Event =
  | flood
  | packet(Client, Bool)
  | close(Client)
  | wait(Ticks)
  | set_limit(Ticks)
  | change(Weight, Weight)

// Once all is freed, a packet only reads the table, as plain routing does.
test "with nothing remembered and no recent change, one packet frees all, whatever came before" (
  events: List<Event>,
) {
  var balancer = LearningBalancer.new(cluster([("pi", 1)]), 5, size: 3)
  balancer.drain_pi(0)
  var now: u64 = 0, changed_at: u64 = 0
  for event in [Event.flood] + events {
    match event {
      :flood => for i in 0..10 { _ = balancer.first("flood{i}", now) }
      :packet(client, is_first) => _ = balancer.route([client], now, is_first)
      :close(client) => balancer.close([client])
      :wait(ticks) => now += ticks
      :set_limit(limit) => balancer.set_idle_limit(limit, now)
      :change(pi, rock) => {
        balancer.change_to([("pi", pi), ("rock", rock)], now)
        changed_at = now
      }
    }

    // Only the clock is moved, since any call that gives the time also frees something.
    for time in now..now + 8 {
      var idle = LearningBalancer { ..balancer, now: time }
      if idle.remembered_count() > 0 or time - changed_at <= idle.idle_limit { continue }
      allocated = sim.bytes_allocated(() => _ = idle.route(a, time, is_first: true))
      expect idle.is_all_freed and allocated == 0
    }
  }
}
