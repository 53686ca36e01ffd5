// The rules that compare several calls. This file is only here for its claims.

// These cover all the modules that this imports, which is the whole package.
must terminate
must be proved

import xxh

import ./balancer { Balancer, Change }
import ./learning { LearningBalancer, Visit }
import ./lookup { SlotTable, total_weight }
import ./roster { Machine }
import ./shares { is_fair }

// The other claims take these limits from the code, so they'd still hold if one were lowered.
claim shares.max_slots == (1 << 31) - 1 and roster.max_machines == 1 << 31

pub proof fn order_never_matters(listed: [Machine], shuffled: [Machine], size: Int) {
  require is_permutation(listed, shuffled), listed.size <= roster.max_machines

  claim if SlotTable.new(listed, size) returns first
      and SlotTable.new(shuffled, size) returns second {
    identical(first, second)
  }

  if roster.in_name_order(listed) returns a and roster.in_name_order(shuffled) returns b {
    permutation_sorted(a, b, (x, y) => x.name < y.name)
  }
}

// So the order doesn't matter in an update either, and nor does the table that it replaces.
pub proof fn history_never_matters(earlier: SlotTable, machines: [Machine]) {
  require machines.size <= roster.max_machines

  claim if earlier.with_machines(machines) returns updated
      and SlotTable.new(machines, earlier.size) returns fresh {
    identical(updated, fresh)
  }
}

// This restates SlotTable's claim about shares in terms of the methods that a user calls.
pub proof fn every_machine_gets_its_share(slots: SlotTable, machine: Machine) {
  require slots.machines.has(machine), total_weight(slots.machines) > 0

  spec count = range_list(0, slots.size).count(slot => slots.owner(slot) == machine)
  claim slots.slot_count(machine.name) == count
  claim is_fair(count, slots.size, machine.weight, total_weight(slots.machines))
}

// Balancers of different releases have to agree, so this spells out how a machine is chosen.
pub proof fn choice_follows_xxh64(slots: SlotTable, connection: [u8]) {
  spec slot = xxh.xxh64_spec(connection, 0) * slots.size / (1 << 64)
  claim slots.slot_of(connection) == slot and slots.choose(connection) == slots.owner(slot)
}

pub data Update { machines: List<Machine>, open: List<List<u8>> }
pub type Event = update(Update) | close(List<u8>)

// An open connection stays with its machine through any series of events, so long as none of them
// ends the connection or takes the machine away.
pub fn stays_with_its_machine(
  edit balancer: Balancer,
  connection: [u8],
  home: Str,
  events: [Event],
) {
  proved require balancer.route(connection)?.name == home
  proved require every event in events {
    match event {
      :update(update) =>
        update.open.has(connection) and update.machines.any(machine => machine.name == home)
      :close(other) => other != connection
    }
  }

  claim balancer.route(connection)?.name == home

  for event in events {
    invariant balancer.route(connection)?.name == home

    match event {
      :update(update) => {
        open = update.open.map(listed => listed[..])
        spec before = balancer
        _ = balancer.update(update.machines, open) catch _ { continue }
        prove balancer.carries_over(connection, before)
      }
      :close(other) => balancer.close(other)
    }
  }
}

// A drained machine's count is 0 just when no connection at all, open or not, is routed to it.
pub proof fn drained_means_unused(balancer: Balancer, drained: Machine) {
  require balancer.slots.machines.has(drained), drained.weight == 0

  claim (balancer.pinned_to(drained.name) == 0)
    == every connection: List<u8> { balancer.route(connection)?.name != drained.name }
}

// So unplugging it then strands nothing, and moves no open connection.
pub fn unplug_drained(
  edit balancer: Balancer,
  drained: Machine,
  rest: [Machine],
  open: [[u8]],
) -> Change {
  proved require balancer.slots.machines.has(drained), drained.weight == 0
  proved require balancer.pinned_to(drained.name) == 0
  proved require every machine in balancer.slots.machines {
    machine == drained or rest.any(kept => kept.name == machine.name)
  }

  claim succeeds == rest.all_distinct(machine => machine.name)
  claim if succeeds { result.stranded.is_empty() }
  claim every connection in open {
    if (old balancer).route(connection) is some(home) {
      balancer.route(connection)?.name == home.name
    }
  }

  proof drained_means_unused(balancer, drained)
  balancer.update(rest, open)
}

// What can happen to a LearningBalancer. A packet has a connection and a time, and may be a first.
// A new limit comes before its time.
pub type Traffic =
  | packet(List<u8>, u64, Bool)
  | close(List<u8>)
  | advance(u64)
  | set_idle_limit(u64, u64)
  | update(List<Machine>, u64)

inline fn apply(edit balancer: LearningBalancer, event: Traffic) {
  match event {
    :packet(connection, time, is_first) => _ = balancer.route(connection, time, is_first)
    :close(connection) => balancer.close(connection)
    :advance(time) => balancer.advance(time)
    :set_idle_limit(limit, time) => balancer.set_idle_limit(limit, time)
    :update(machines, time) => _ = balancer.update(machines, time) catch _ {}
  }
}

// Whether an event is for some other connection, and leaves this one's machine listed.
spec fn leaves_alone(event: Traffic, connection: [u8], home: Str) -> Bool {
  match event {
    :packet(other, _, _) | :close(other) => other != connection
    :advance(_) | :set_idle_limit(_, _) => true
    :update(machines, _) => machines.any(machine => machine.name == home)
  }
}

// A connection's silence since its last packet, by the rules and not by the balancer's own fields.
data Silence { since: u64, now: u64, limit: u64, was_too_long: Bool = false }

spec fn Silence.until(self, time: u64) -> Silence {
  now = max(@now, time)
  Silence { ..self, now, was_too_long: @was_too_long or now - @since > @limit }
}

spec fn Silence.through(self, events: [Traffic]) -> Silence {
  if events.is_empty() { return self }

  before = @through(events[..events.size - 1])
  match events[events.size - 1] {
    :packet(_, time, _) | :advance(time) => before.until(time)
    :close(_) => before
    :set_idle_limit(limit, time) => Silence { ..before.until(time), limit }.until(time)
    :update(machines, time) => if machines.all_distinct(machine => machine.name) {
      before.until(time)
    } else {
      before
    }
  }
}

// Two packets in a row of an open connection go to the same machine, whatever happens between them,
// so long as it stays listed. This returns the names of the machines that they went to.
pub fn follows_its_last_packet(
  edit balancer: LearningBalancer,
  connection: [u8],
  is_first: Bool,
  time: u64,
  between: [Traffic],
  next_time: u64,
) -> (Text, Text?)? {
  spec sent = max(old balancer.now, time)
  spec silence = Silence { since: sent, now: sent, limit: old balancer.idle_limit }
  claim if result is some((home, next_home))
      and not silence.through(between).until(next_time).was_too_long
      and (every event in between { leaves_alone(event, connection, home) }) {
    next_home == home
  }

  home = copy (try balancer.route(connection, time, is_first)).name
  spec visit = Visit { connection, home, time: balancer.now }
  for done, event in between {
    invariant silence.through(between[..done]).since == sent
    invariant silence.through(between[..done]).now == balancer.now
    invariant silence.through(between[..done]).limit == balancer.idle_limit
    invariant if not silence.through(between[..done]).was_too_long
        and (every earlier in between[..done] { leaves_alone(earlier, connection, home) }) {
      balancer.keeps(visit)
    }

    apply(edit balancer, event)
  }

  (home, balancer.route(connection, next_time, is_first: false).map(machine => copy machine.name))
}

// Unplugging a machine that's called safe moves no open connection.
pub fn unplug_safe(edit balancer: LearningBalancer, name: Str, rest: [Machine], time: u64) {
  proved require balancer.is_safe_to_unplug(name)
  proved require every machine in balancer.slots.machines {
    machine.name == name or rest.any(kept => kept.name == machine.name)
  }

  claim succeeds == rest.all_distinct(machine => machine.name)
  claim every visit: Visit {
    if (old balancer).keeps(visit) and balancer.is_recent(visit.time) { balancer.keeps(visit) }
  }

  _ = balancer.update(rest, time)
}

// Setting the limit that it already has leaves it just as giving the time alone does.
pub fn set_same_limit(edit balancer: LearningBalancer, time: u64) {
  claim same as LearningBalancer.advance

  balancer.set_idle_limit(balancer.idle_limit, time)
}
