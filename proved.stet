// The rules that compare several calls. This file is only here for its proofs.
import ./lookup { SlotTable, total_weight }
import ./roster { Machine }
import ./shares { is_fair }

pub proof fn order_never_matters(listed: [Machine], shuffled: [Machine], size: Int) {
  require is_permutation(listed, shuffled)

  claim if SlotTable.new(listed, size) returns first
      and SlotTable.new(shuffled, size) returns second {
    identical(first, second)
  }

  if roster.in_name_order(listed) returns a and roster.in_name_order(shuffled) returns b {
    permutation_sorted(a, b, (x, y) => x.name < y.name)
  }
}

pub proof fn every_machine_gets_its_share(slots: SlotTable, machine: Machine) {
  require slots.machines.has(machine), total_weight(slots.machines) > 0

  spec count = range_list(0, slots.size).count(slot => slots.owner(slot) == machine)
  claim slots.slot_count(machine.name) == count
  claim is_fair(count, slots.size, machine.weight, total_weight(slots.machines))
}
