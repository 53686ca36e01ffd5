// Slow and plain ways to build the table and to keep pins, which share no code with the package's.
import random { Rng }
import xxh

import ./clusters { Board, any_cluster, board_names, cluster }
import ./slottable { Balancer, Machine, SlotTable }

// A machine gets a spare slot if fewer machines are ahead of it than there are spare slots.
fn quota(machine: Machine, machines: [Machine], size: Int) -> Int {
  total = machines.sum(other => Int(other.weight))
  if total == 0 { return 0 }

  spare = size - machines.sum(other => size * other.weight / total)
  fraction = size * machine.weight % total
  ahead = machines.count(other => {
    theirs = size * other.weight % total
    theirs > fraction or (theirs == fraction and other.name < machine.name)
  })

  size * machine.weight / total + Int(ahead < spare)
}

fn permutation(name: Str, size: Size) -> List<Int> {
  offset = Int(xxh.xxh64(name, 1) % u64(size))
  skip = Int(xxh.xxh64(name, 2) % u64(size - 1)) + 1
  List.filled_by(size, rank => (offset + rank * skip) % size)
}

fn plain_table(machines: [Machine], size: Size) -> List<Text?> {
  var owners: List<Text?> = List.filled(size, none)
  takers = machines.filter(machine => quota(machine, machines, size) > 0)
  if takers.is_empty() { return owners }

  rounds = size.ceil_div(takers.size)
  for round in 1..=rounds {
    for machine in takers.sorted_by(taker => taker.name[..]) {
      due = (quota(machine, machines, size) * round).ceil_div(rounds)
      free = permutation(machine.name, size).filter(slot => owners[slot] is none)
      held = owners.count(owner => owner == machine.name)
      for slot in free[..due - held] { owners[slot] = machine.name }
    }
  }

  owners
}

fn expect_plain_table(machines: [Machine], size: Size) {
  slots = SlotTable.new(machines, size)
  for slot, name in plain_table(machines, size) { expect slots.owner(slot)?.name == name }
}

test "the table is the one that the plain version builds" (members: List<(Board, u32)>) {
  expect_plain_table(clusters.of_boards(members), each(2, 5, 37))
}

test "they agree on small weights, where ties are common" {
  for a in 0..4 {
    for b in 0..4 {
      for c in 0..4 {
        machines = cluster([("rock", u32(a)), ("", u32(b)), ("pi", u32(c))])
        for size in [2, 3, 7, 13] { expect_plain_table(machines, size) }
      }
    }
  }
}

// Balancers that work side by side have to agree, even if they run different versions of this
// package. These answers were worked out by a separate program, with its own XXH64.
test "the table and the hash stay the same from release to release" {
  slots = SlotTable.new(cluster([("zero", 1), ("pi", 4), ("rock", 8)]), 31)
  for slot, initial in "rprrzprrrrppprrrprprrrrprprrrpz".bytes {
    expect slots.owner(slot) is some(machine) and machine.name[0] == initial
  }

  expect SlotTable.new([]).slot_of("client:40000") == 58455
}

// Many machines tie for the spare slots here, and the smaller cluster looks ahead for free ones.
test "so do tables of the default size" {
  expect table_digest(24) == 0x213d_af5b_40a6_f2be
  expect table_digest(1000) == 0x3265_4185_50cc_8da4
}

// Hashes the names of all the slots' owners.
fn table_digest(machine_count: Size) -> u64 {
  machines =
    List.filled_by(machine_count, i => Machine { name: "board{i}", weight: u32(1 + i % 3) })
  slots = SlotTable.new(machines)
  xxh.xxh64(List.filled_by(slots.size, slot => copy (slots.owner(slot)?.name else "")).join(" "))
}

// The plain balancer keeps its pins in a Map, by the machine's name.
type PlainBalancer { slots: SlotTable, pins: Map<List<u8>, Text> = Map() }

fn plain_choice(slots: SlotTable, connection: [u8]) -> Text? {
  slot = Int(xxh.xxh64(connection).mul_high(u64(slots.size)))
  slots.owner(slot).map(machine => copy machine.name)
}

fn PlainBalancer.route(self, connection: [u8]) -> Text? {
  if @pins.get(connection) is some(name) { return name }
  plain_choice(@slots, connection)
}

// Returns the stranded connections.
fn PlainBalancer.update(edit self, machines: [Machine], open: [List<u8>]) -> List<List<u8>> {
  var next = PlainBalancer { slots: SlotTable.new(machines, @slots.size) }
  var stranded = List<List<u8>>()
  for connection in open {
    home = @route(connection) else continue
    if machines.all(machine => machine.name != home) {
      stranded.push(connection)
    } else if plain_choice(next.slots, connection) != home {
      next.pins[connection] = home
    }
  }

  self = next
  stranded
}

// Connections are mostly zeros, so that many are equal, or differ in just one byte or in size.
fn any_connection(edit rng: Rng, sizes: [Size]) -> List<u8> {
  var connection = List.filled(sizes[rng.below(sizes.size)], u8(0))
  if not connection.is_empty() { connection[rng.below(connection.size)] = u8(rng.below(256)) }
  connection
}

fn expect_plain_day(seed: u64, machine_count: Size, connection_count: Size, sizes: [Size]) {
  var rng = random.new(seed)
  names = board_names(machine_count)
  var open = List.filled_by(connection_count, _ => any_connection(edit rng, sizes))
  var balancer = Balancer.new(any_cluster(edit rng, names, max_weight: 3), 101)
  var plain = PlainBalancer { slots: balancer.slots }
  for _ in 0..3 {
    machines = any_cluster(edit rng, names, max_weight: 3)
    change = balancer.update(machines, open.map(connection => connection[..]))
    expect change.stranded == plain.update(machines, open)

    var seen = copy open
    for edit connection in open[..connection_count / 4] {
      balancer.close(connection)
      plain.pins.swap_remove(connection)
      connection = any_connection(edit rng, sizes)
      seen.push(connection)
    }

    for connection in seen {
      expect balancer.route(connection)?.name == plain.route(connection)
    }

    expect balancer.pin_count() == plain.pins.size
    for machine in machines {
      expect balancer.pinned_to(machine.name) == plain.pins.count((_, name) => name == machine.name)
    }
  }
}

test "the balancer agrees with the plain one" (seed: u64, first: u8, second: u8) {
  expect_plain_day(seed, 4, 12, [13, 37, first % 80, second])
}

test "they agree on many IPv4 and IPv6 connections" { expect_plain_day(1, 24, 1500, [13, 13, 37]) }

test "they agree on connections of every size" {
  expect_plain_day(2, 6, 1000, List.filled_by(100, size => size))
}

test "they agree when there are more machines than a byte can number" {
  expect_plain_day(3, 400, 200, [5, 13, 37])
}
