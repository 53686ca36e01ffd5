// A slow and plain way to build the table, which shares no code with the package's.
import xxh

import ./clusters { Board, cluster }
import ./slottable { Machine, SlotTable }

// A machine gets a spare slot if fewer machines are ahead of it than there are spare slots.
fn quota(machine: Machine, machines: [Machine], size: Int) -> Int {
  total = machines.sum(other => Int(other.weight))
  if total == 0 { return 0 }

  spare = size - machines.sum(other => size * other.weight / total)
  fraction = size * machine.weight % total
  ahead = machines.count(other => {
    theirs = size * other.weight % total
    theirs > fraction or (theirs == fraction and other.name < machine.name)
  })

  size * machine.weight / total + Int(ahead < spare)
}

fn permutation(name: Str, size: Size) -> List<Int> {
  offset = Int(xxh.xxh64(name, 1) % u64(size))
  skip = Int(xxh.xxh64(name, 2) % u64(size - 1)) + 1
  List.filled_by(size, rank => (offset + rank * skip) % size)
}

fn plain_table(machines: [Machine], size: Size) -> List<Text?> {
  var owners: List<Text?> = List.filled(size, none)
  takers = machines.filter(machine => quota(machine, machines, size) > 0)
  if takers.is_empty() { return owners }

  rounds = size.ceil_div(takers.size)
  for round in 1..=rounds {
    for machine in takers.sorted_by(taker => taker.name[..]) {
      due = (quota(machine, machines, size) * round).ceil_div(rounds)
      free = permutation(machine.name, size).filter(slot => owners[slot] is none)
      held = owners.count(owner => owner == machine.name)
      for slot in free[..due - held] { owners[slot] = machine.name }
    }
  }

  owners
}

fn expect_plain_table(machines: [Machine], size: Size) {
  slots = SlotTable.new(machines, size)
  for slot, name in plain_table(machines, size) { expect slots.owner(slot)?.name == name }
}

test "the table is the one that the plain version builds" (members: List<(Board, u32)>) {
  expect_plain_table(clusters.of_boards(members), each(2, 5, 37))
}

test "they agree on small weights, where ties are common" {
  for a in 0..4 {
    for b in 0..4 {
      for c in 0..4 {
        machines = cluster([("rock", u32(a)), ("", u32(b)), ("pi", u32(c))])
        for size in [2, 3, 7, 13] { expect_plain_table(machines, size) }
      }
    }
  }
}

// Balancers that work side by side have to agree, even if they run different versions of this
// package. These answers were worked out by a separate program, with its own XXH64.
test "the table and the hash stay the same from release to release" {
  slots = SlotTable.new(cluster([("zero", 1), ("pi", 4), ("rock", 8)]), 31)
  for slot, initial in "rprrzprrrrppprrrprprrrrprprrrpz".bytes {
    expect slots.owner(slot) is some(machine) and machine.name[0] == initial
  }

  expect SlotTable.new([]).slot_of("client:40000") == 58455
}
