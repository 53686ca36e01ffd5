// Lemmas for turns.stet. Most say why a machine ends up with as many slots as it took: no slot is
// taken twice, and none is left.

part of turns

// Whether `held` counts each machine's slots, among those that have been taken so far.
spec fn is_tally(held: [Int], owners: [u32], taken: [Bool]) -> Bool {
  owners.size == taken.size
    and held.sum() == taken.count(is_taken => is_taken)
    and (every owner in owners { owner < held.size })
    and every machine in 0..held.size {
      held[machine] == taken_by(machine, owners, taken, owners.size)
    }
}

// Counts the slots below `end` that this machine has taken.
spec fn taken_by(machine: Int, owners: [u32], taken: [Bool], end: Int) -> Int {
  if end <= 0 or end > owners.size or end > taken.size { return 0 }
  taken_by(machine, owners, taken, end - 1) + Int(taken[end - 1] and owners[end - 1] == machine)
}

proof fn empty_tally(held: [Int], owners: [u32], taken: [Bool]) {
  require owners.size == taken.size, every owner in owners { owner < held.size }
  require every count in held { count == 0 }
  require every is_taken in taken { not is_taken }

  claim is_tally(held, owners, taken)
}

proof fn taking_keeps_tally(held: [Int], owners: [u32], taken: [Bool], slot: Int, owner: u32) {
  require is_tally(held, owners, taken), 0 <= slot < taken.size, not taken[slot], owner < held.size

  spec new_owners = owners.with_item_at(slot, owner)
  spec new_taken = taken.with_item_at(slot, true)
  claim is_tally(held.with_item_at(owner, held[owner] + 1), new_owners, new_taken)

  prove every machine in 0..held.size {
    taken_by(machine, new_owners, new_taken, owners.size) == held[machine] + Int(owner == machine)
  }
}

proof fn full_tally(held: [Int], owners: [u32], taken: [Bool]) {
  require is_tally(held, owners, taken), held.sum() == taken.size

  claim every machine in 0..held.size { owners.count(owner => owner == machine) == held[machine] }
}

// A divisor above the square root has a partner that isn't above it.
proof fn divisors_pair_up(number: Int, root: Int, divisor: Int) {
  require 2 <= divisor < number, root >= 0, number < (root + 1) * (root + 1)

  spec partner = number / divisor
  claim if number % divisor == 0 and divisor > root {
    2 <= partner <= root and number % partner == 0
  }
}
