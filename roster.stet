// The machines of a cluster, in an order that doesn't depend on how they were listed.

// The name identifies a machine from one table to the next. A machine with a weight of 0 is
// draining: it keeps its open connections, and gets no new ones.
pub data Machine { name: Text, weight: u32 }

// The limit keeps the sum of the weights within an Int.
pub const max_machines = 1 << 31

pub data DuplicateName { name: Text }

DuplicateName is Shown {
  fn text(self) -> Text { "two machines are named {@name}" }
}

// Returns the machines sorted by name. A name that's listed twice is refused, since keeping just
// one of its weights would make the order of the list matter.
pub fn in_name_order(machines: [Machine]) -> List<Machine> fails DuplicateName {
  claim succeeds == machines.all_distinct(machine => machine.name)
  claim if succeeds {
    is_permutation(result, machines) and is_in_name_order(result)
  }

  sorted = machines.sorted_by(machine => machine.name[..])
  for i in 1..sorted.size {
    if sorted[i - 1].name == sorted[i].name { fail DuplicateName { name: sorted[i].name } }
  }

  sorted
}

pub spec fn is_in_name_order(machines: [Machine]) -> Bool {
  every i in 0..machines.size {
    every j in 0..i { machines[j].name < machines[i].name }
  }
}

// Finds a machine in a list that's in name order.
pub fn position(machines: [Machine], name: Str) -> Int? {
  proved require is_in_name_order(machines)

  claim is_position(result, machines, name)

  at = machines.partition_point(machine => machine.name < name)
  if machines.get(at)?.name == name { at } else { none }
}

// Returns where each of `machines` is in `others`, which is in name order.
pub fn positions_in(machines: [Machine], others: [Machine]) -> List<Int?> {
  proved require is_in_name_order(others)

  claim result.size == machines.size
  claim every i, machine in machines { is_position(result[i], others, machine.name) }

  machines.map(machine => position(others, machine.name))
}

// Whether `found` is where the named machine is, or is none if it's not there.
pub spec fn is_position(found: Int?, machines: [Machine], name: Str) -> Bool {
  match found {
    some(at) => 0 <= at < machines.size and machines[at].name == name
    none => every machine in machines { machine.name != name }
  }
}
