// Checks a LearningBalancer against a referee that tracks every connection, and every slot's past
// owners. The rules allow more than one answer, so the referee judges an answer and then follows
// it.
import random

import ./clusters { Board, any_cluster, board_names, cluster }
import ./slottable { LearningBalancer, Machine, SlotTable }

data Open { home: Text, last_seen: u64 }

// A slot changed hands at this time.
data Move { slot: Int, former_owner: Text?, time: u64 }

type Referee {
  balancer: LearningBalancer,
  slots: SlotTable,
  limit: u64,
  now: u64 = 0,
  open: Map<List<u8>, Open> = Map(),
  // None is ever dropped, since a higher limit can make an old one recent again.
  moves: List<Move> = [],
  // The names that have been called safe, and have had no slot since.
  called_safe: Set<Text> = Set(),
}

fn Referee.new(machines: [Machine], limit: u64, size: Size) -> Referee {
  balancer = LearningBalancer.new(machines, limit, size)
  Referee { balancer, slots: SlotTable.new(machines, size), limit }
}

fn Referee.pass_time(edit self, time: u64) {
  if time > @now { @now = time }
  (now, limit) = (@now, @limit)
  @open.retain((_, open) => now - open.last_seen <= limit)
}

fn Referee.is_recent(self, move: Move) -> Bool { @now - move.time <= @limit }

fn Referee.choice(self, connection: [u8]) -> Text? {
  @slots.choose(connection).map(machine => copy machine.name)
}

fn Referee.is_listed(self, name: Str) -> Bool {
  @slots.machines.any(machine => machine.name == name)
}

fn Referee.advance(edit self, time: u64) {
  @balancer.advance(time)
  @pass_time(time)
}

fn Referee.set_limit(edit self, limit: u64, time: u64) {
  @balancer.set_idle_limit(limit, time)
  @pass_time(time)
  @limit = limit
  @pass_time(time)
}

fn Referee.close(edit self, connection: [u8]) {
  @balancer.close(connection)
  @open.swap_remove(connection)
}

fn Referee.packet(edit self, connection: [u8], time: u64, is_first: Bool) {
  machine = @balancer.route(connection, time, is_first)
  answer = machine.map(found => copy found.name)
  @pass_time(time)
  if is_first {
    expect answer == @choice(connection)
  } else if @open.get(connection) is some(open) {
    expect answer == open.home
  } else if answer != @choice(connection) {
    slot = @slots.slot_of(connection)
    expect answer is not none
    expect @moves.any(
      move => move.slot == slot and move.former_owner == answer and @is_recent(move)
    )
  }

  @open.swap_remove(connection)
  if machine is some(found) {
    expect @slots.machines.has(found.value) and not @called_safe.has(found.name)
    @open[connection] = Open { home: found.name, last_seen: @now }
  }
}

fn Referee.update(edit self, machines: [Machine], time: u64) {
  change = @balancer.update(machines, time)
  @pass_time(time)
  previous = replace(edit @slots, SlotTable.new(machines, @slots.size))
  expect change.previous == previous and change.moved_slots == previous.moved_slots(@slots)

  for slot in change.moved_slots {
    former_owner = previous.owner(slot).map(machine => copy machine.name)
    @moves.push(Move { slot, former_owner, time: @now })
  }

  for connection, open in copy @open {
    if @is_listed(open.home) { continue }
    @open.swap_remove(connection)
    if @choice(connection) is some(home) { @open[connection] = Open { ..open, home } }
  }

  for machine in machines {
    if @slots.slot_count(machine.name) > 0 { @called_safe.swap_remove(machine.name) }
  }
}

fn Referee.refuse_update(edit self, time: u64) {
  expect @balancer.update(cluster([("pi", 1), ("pi", 2)]), time) fails _
}

fn Referee.ask(edit self, names: [Text]) {
  expect @balancer.slots == @slots and @balancer.now == @now and @balancer.idle_limit == @limit

  recent_moves = @moves.filter(move => @is_recent(move))
  for name in names {
    is_safe = @balancer.is_safe_to_unplug(name)
    if not @is_listed(name) {
      expect is_safe
    } else if @slots.slot_count(name) > 0 or @open.any((_, open) => open.home == name) {
      expect not is_safe
    } else if @called_safe.has(name) or recent_moves.all(move => move.former_owner != name) {
      expect is_safe
    }

    if is_safe { @called_safe.add(name) }
  }

  moved = Set.of(recent_moves.map(move => move.slot))
  allowed = @open.count((connection, open) => {
    @choice(connection) != open.home or moved.has(@slots.slot_of(connection))
  })

  expect @balancer.remembered_count() <= allowed
}

type Client = u8 where it < 4
type Weight = u32 where it < 3

// A time is given as a step from just before the clock, so that some are earlier than it.
type Delay = u64 where it < 6

// A short limit runs out within a few steps, as few others would.
type Limit = short(Delay) | any(u64)

type Step =
  | packet(Client, Delay, Bool)
  | close(Client)
  | advance(Delay)
  | set_limit(Limit, Delay)
  | refuse(Delay)
  | update(List<(Board, Weight)>, Delay)

test "it keeps the rules through any steps" (steps: List<Step>) {
  var referee = Referee.new(cluster([("pi", 1), ("rock", 2)]), each(0, 5, u64.max_value()), 3)
  for step in steps {
    start = referee.now.saturating_sub(1)
    match step {
      :packet(client, delay, is_first) => referee.packet([client], start + delay, is_first)
      :close(client) => referee.close([client])
      :advance(delay) => referee.advance(start + delay)
      :set_limit(:short(limit), delay) => referee.set_limit(limit, start + delay)
      :set_limit(:any(limit), delay) => referee.set_limit(limit, start + delay)
      :refuse(delay) => referee.refuse_update(start + delay)
      :update(members, delay) => {
        machines = clusters.of_boards(members.map(((board, weight)) => (board, u32(weight))))
        referee.update(machines, start + delay)
      }
    }

    referee.ask(Board.all.map(board => copy board.name))
  }
}

// Changes come often enough to overlap, and clients are silent for about as long as the limit.
// If there are `limits`, it keeps switching among them.
fn expect_fair_day(
  seed: u64,
  machine_count: Size,
  size: Size,
  client_count: Size,
  start: u64,
  limits: [u64] = [],
) {
  var rng = random.new(seed)
  names = board_names(machine_count)
  clients = List.filled_by(client_count, i => List.filled([13, 37, i % 80][i % 3], u8(i)))
  var referee = Referee.new(any_cluster(edit rng, names, max_weight: 2), u64(client_count), size)
  referee.advance(start)
  for step in 0..30 * client_count {
    time = referee.now.saturating_sub(1).saturating_add(u64(rng.below(3)))
    client = clients[rng.below(client_count)]
    if rng.below(client_count * 2) == 0 {
      referee.update(any_cluster(edit rng, names, max_weight: 2), time)
    } else if rng.choice(limits) is some(limit) and rng.below(client_count) == 0 {
      referee.set_limit(limit, time)
    } else {
      match rng.below(16) {
        0 => referee.close(client)
        1 => referee.advance(time)
        kind => referee.packet(client, time, is_first: kind < 4)
      }
    }

    if step % machine_count == 0 { referee.ask(names) }
  }
}

test "it keeps the rules through a long day" (seed: u64) { expect_fair_day(seed, 3, 5, 6, 0) }

test "it keeps them while the limit goes up and down" (seed: u64) {
  expect_fair_day(seed, 3, 5, 6, each(0, u64.max_value() - 50), [0, 1, 3, 6, 12, u64.max_value()])
}

test "it keeps them as the clock runs out" {
  expect_fair_day(each(1, 2, 3), 3, 5, 20, u64.max_value() - 150)
}

test "it keeps them with more machines and holds than a byte can number" {
  expect_fair_day(1, 600, 701, 100, 0)
}
