import random

import ./clusters { Board, cluster }

fn owner_names(slots: SlotTable) -> List<Text?> {
  List.filled_by(slots.size, slot => slots.owner(slot).map(machine => copy machine.name))
}

test "faster boards get more of the slots" {
  slots = SlotTable.new(cluster([("zero", 1), ("pi", 4), ("rock", 8)]))
  expect slots.slot_count("zero") == 5041    // Its exact share is 5041.3.
  expect slots.slot_count("pi") == 20_165    // 20,165.2
  expect slots.slot_count("rock") == 40_331  // 40,330.5
  expect slots.slot_count("stranger") == 0
}

test "each machine is within one slot of its share" (members: List<(Board, u32)>) {
  machines = clusters.of_boards(members)
  total = machines.sum(machine => Int(machine.weight))
  slots = SlotTable.new(machines, each(2, 5, 101))
  for machine in machines {
    count = owner_names(slots).count(name => name == machine.name)
    expect slots.slot_count(machine.name) == count
    if total > 0 {
      expect (count * total - slots.size * machine.weight).abs() < total
    }
  }
}

test "the order of the list doesn't matter" (members: List<(Board, u32)>, seed: u64) {
  machines = clusters.of_boards(members)
  var shuffled = copy machines, rng = random.new(seed)
  rng.shuffle(edit shuffled)
  expect SlotTable.new(shuffled, 31) == SlotTable.new(machines, 31)
}

test "a connection is turned away only if no machine has a weight" (
  members: List<(Board, u32)>,
  connection: List<u8>,
) {
  machines = clusters.of_boards(members)
  slots = SlotTable.new(machines, 3)
  match slots.choose(connection) {
    some(machine) => expect machines.has(machine) and machine.weight > 0
    none => expect machines.all(machine => machine.weight == 0)
  }
}

test "connections from one client's ports are spread by weight" {
  slots = SlotTable.new(cluster([("zero", 1), ("rock", 9)]), 1009)
  ports = List.filled_by(10_000, i => 40_000 + i)
  on_zero = ports.count(number => slots.choose("client:{number}")?.name == "zero")
  expect 910 <= on_zero <= 1090  // That's three standard deviations.
}

test "a size that isn't a prime below 2^31 is refused" {
  size = each(Int.min_value(), -7, 0, 1, 9, 65_536, 2_147_483_659, Int.max_value())
  expect SlotTable.new(cluster([("pi", 1)]), size) fails InvalidSize { .. }
}

test "a name that's listed twice is refused" {
  machines = cluster([("pi", 1), ("rock", 2), ("pi", each(0, 1, 3))])
  expect SlotTable.new(machines, 7) fails DuplicateName { name: "pi" }
}

test "the refusal names the machine that was repeated" (members: List<(Board, u32)>) {
  machines = clusters.of_boards(members)
  for repeated in machines {
    expect SlotTable.new(machines + [repeated], 7) fails DuplicateName { name: repeated.name }
  }
}

expect "{InvalidSize { size: 9 }}" == "a table's size must be a prime below 2^31, and 9 isn't"
expect "{DuplicateName { name: "pi" }}" == "two machines are named pi"

test "the moved slots are those whose owner has another name" (
  first: List<(Board, u32)>,
  second: List<(Board, u32)>,
) {
  before = SlotTable.new(clusters.of_boards(first), 13)
  after = SlotTable.new(clusters.of_boards(second), 13)
  (was, now) = (owner_names(before), owner_names(after))
  expect before.moved_slots(after)
    == List.filled_by(13, slot => slot).filter(slot => was[slot] != now[slot])
}

test "nothing moves when weights are scaled, or a drained machine is removed" {
  before = SlotTable.new(cluster([("banana", 0), ("pi", 2), ("rock", 3)]), 101)
  after = SlotTable.new(cluster([("pi", 20), ("rock", 30)]), 101)
  expect before.moved_slots(after).is_empty()
}

test "unplugging a machine moves its own slots, and under 2% of the table besides" {
  weights: List<u32> = [1, 1, 1, 2, 2, 4, 4, 8, 16, 16]
  var machines = List.filled_by(weights.size, i => Machine { name: "board{i}", weight: weights[i] })
  before = SlotTable.new(machines, 5003)
  unplugged = machines.remove(each(0, 5, 9))
  moved = before.moved_slots(SlotTable.new(machines, 5003))
  expect 0 <= moved.size - before.slot_count(unplugged.name) < 100
}

fn equal_table(names: [Str], size: Int) -> SlotTable {
  SlotTable.new(cluster(names.map(name => (name, u32(1)))), size)
}

// "pi0" and "web02" have the same stride, as one pair of names in 65,536 does.
test "a rare pair of names makes many slots move needlessly" {
  (partner, moved) = each(("web02", 36_551), ("web01", 21_855))
  before = equal_table(["pi0", partner], default_size)
  after = equal_table(["pi0", partner, "zero"], default_size)
  expect after.slot_count("zero") == 21_845 and before.moved_slots(after).size == moved
}

fn spread(connections: [Text], slots: SlotTable) -> List<Int> {
  slots.machines.map(machine => connections.count(client => slots.choose(client) == machine))
}

test "a table behind another only spreads evenly if it has another size, or none of its names" {
  front = equal_table(["0", "1", "2", "3"], default_size)
  passed_on =
    List.filled_by(40_000, i => "c{i}").filter(client => front.choose(client)?.name == "0")
  expect spread(passed_on, equal_table(["0", "1", "2", "3"], default_size)) == [9974, 0, 0, 0]
  expect spread(passed_on, equal_table(["0", "a", "b", "c"], default_size))
    == [5646, 1480, 1381, 1467]

  expect spread(passed_on, equal_table(["0", "1", "2", "3"], 65_539)) == [2523, 2377, 2595, 2479]
  expect spread(passed_on, equal_table(["w0", "w1", "w2", "w3"], default_size))
    == [2430, 2561, 2537, 2446]
}
