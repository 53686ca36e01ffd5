// Fills a table by letting machines take turns to claim their favorite free slot. This is Maglev
// hashing (Eisenbud and others, NSDI 2016), with a quota for each machine.
import xxh

import ./shares { SlotCount }

part proofs/turns, proofs/orders

pub fn is_prime(number: SlotCount) -> Bool {
  claim result == (number >= 2 and every divisor in 2..number { number % divisor != 0 })

  root = number.isqrt()
  for divisor in 2..root + 1 {
    if number % divisor == 0 { return false }
  }

  prove every divisor in 2..number { number % divisor != 0 } by {
    divisors_pair_up(number, root, divisor)
  }

  number >= 2
}

// A machine's order of preference: the slot `next`, and then each slot that's `stride` further on,
// wrapping around. If the table's size is prime, that visits every slot before it repeats one.
pub data Preference { next: SlotCount, stride: SlotCount }

// The order depends on the name alone, so a machine goes for the same slots whoever else is there.
pub fn Preference.of(name: Str, size: SlotCount) -> Preference {
  require size >= 2

  claim result.is_for(size)

  Preference {
    next: Int(xxh.xxh64(name, seed: 1) % u64(size)),
    stride: 1 + Int(xxh.xxh64(name, seed: 2) % u64(size - 1)),
  }
}

// A machine's way through its order of preference. Whether a slot is free is hard to predict, so it
// looks at many in one go, with no branch, and lists the free ones. Few are gone by their turn.
type Search {
  // The part of the order that it hasn't looked at.
  rest: Preference,
  // The slots from `at` to `end` were free when it looked. It's empty if it doesn't look ahead.
  shortlist: List<u32>,
  at: Size = 0,
  end: Size = 0,
}

// The further it looks compared with its quota, the more of its list is taken by others first. So
// it doesn't pay to look ahead for a small quota.
fn Search.new(preference: Preference, quota: Int) -> Search {
  claim every size: SlotCount {
    if preference.is_for(size) { result.is_for(size) }
  }

  lookahead = if quota < 64 { 0 } else { min(quota / 8, 64) }
  Search { rest: preference, shortlist: List.filled(lookahead, u32(0)) }
}

// Takes the most preferred slot that's still free, and returns it.
inline fn Search.take_slot(edit self, edit taken: [Bool]) -> Int {
  proved require has_room(taken), @is_for(taken.size)

  claim @is_for(taken.size)
  claim 0 <= result < taken.size and not (old taken)[result]
  claim taken == (old taken).with_item_at(result, true)

  slot = if @shortlist.is_empty() { @rest.next_free(taken) } else { @next_listed(taken) }
  taken[slot] = true
  slot
}

// Moves past the first free slot in the shortlist, which is filled again if it has none.
inline fn Search.next_listed(edit self, taken: [Bool]) -> Int {
  proved require has_room(taken), @is_for(taken.size), not @shortlist.is_empty()

  claim @is_for(taken.size) and 0 <= result < taken.size and not taken[result]

  for at in @at..@end {
    slot = @shortlist[at]
    if not taken[slot] {
      @at = at + 1
      return slot
    }
  }

  for tries in 0..taken.size {
    invariant @rest.is_for(taken.size) and @shortlist.size >= 2
    invariant steps_to_room(@rest.next, @rest.stride, taken) < taken.size - tries

    @end = @rest.list_free(taken, edit @shortlist)
    if @end > 0 {
      @at = 1
      return @shortlist[0]
    }
  }

  never  // The order has every slot, and one is free.
}

// Moves past the first free slot, and returns it.
inline fn Preference.next_free(edit self, taken: [Bool]) -> Int {
  require @next < taken.size, @stride < taken.size
  proved require has_room(taken), @stride > 0

  claim @is_for(taken.size) and 0 <= result < taken.size and not taken[result]

  stride = @stride
  var slot: Int = @next
  for tries in 0..taken.size {
    invariant 0 <= slot < taken.size and steps_to_room(slot, stride, taken) < taken.size - tries

    if not taken[slot] {
      @next = step(slot, stride, taken.size)
      return slot
    }

    proof a_step_gets_closer(slot, stride, taken)
    slot = step(slot, stride, taken.size)
  }

  never  // The order has every slot, and one is free.
}

// Moves past as many pairs of slots as `found` has room for, lists the free ones and counts them.
inline fn Preference.list_free(edit self, taken: [Bool], edit found: [u32]) -> Size {
  require @next < taken.size <= shares.max_slots, @stride < taken.size
  proved require has_room(taken), @stride > 0, found.size >= 2
  proved require every slot in found { slot < taken.size }

  claim @is_for(taken.size) and @stride == old @stride and result <= found.size
  claim every slot in found { slot < taken.size }
  claim every i in 0..result { not taken[found[i]] }
  claim if result == 0 {
    steps_to_room(@next, @stride, taken) < steps_to_room(old @next, @stride, taken)
  }

  // Two cursors leapfrog, since each step has to wait for its cursor's last one.
  size = taken.size
  leap = step(@stride, @stride, size)
  var first: Int = @next, second = step(first, @stride, size), count = 0
  for pair in 0..found.size / 2 {
    invariant 0 <= first < size and second == step(first, @stride, size) and 0 <= count <= 2 * pair
    invariant every i in 0..count { not taken[found[i]] }

    // Until a free slot is found, each pair brings the lowest one two steps closer.
    invariant if count == 0 {
      steps_to_room(first, @stride, taken) == steps_to_room(@next, @stride, taken) - 2 * pair
    }

    proof a_step_gets_closer(first, @stride, taken)
    proof a_step_gets_closer(second, @stride, taken)
    found[count] = u32(first)
    count += Int(not taken[first])
    found[count] = u32(second)
    count += Int(not taken[second])
    (first, second) = (step(first, leap, size), step(second, leap, size))
  }

  @next = first
  count
}

// This is (slot + stride) % size, without a division in the innermost loop.
fn step(slot: Int, stride: Int, size: Size) -> Int {
  require 0 <= slot < size, 0 <= stride < size

  claim 0 <= result < size

  wraps_at = size - stride
  if slot >= wraps_at { slot - wraps_at } else { slot + stride }
}

// Returns the owner of each slot, as a position in `quotas`. The size has to be prime, or a machine
// might circle forever without coming to a free slot.
//
// Each machine spreads its quota evenly over the rounds, so that they all finish together. With one
// slot a turn, the heavy machines would be left with whatever the light ones didn't want, and far
// more slots would change hands when the quotas change.
pub fn fill(size: SlotCount, quotas: [Int], preferences: [Preference]) -> List<u32> {
  require preferences.size == quotas.size
  proved require is_prime(size), every preference in preferences { preference.is_for(size) }
  proved require quotas.all(quota => quota >= 0), quotas.sum() == size, quotas.size <= 1 << 32

  claim result.size == size
  claim every owner in result { owner < quotas.size }
  claim every machine, quota in quotas { result.count(owner => owner == machine) == quota }
  claim never panics
  claim terminates

  var owners = List.filled(size, u32(0)), taken = List.filled(size, false)
  var held = List.filled(quotas.size, 0)
  var searches = List.filled_by(quotas.size, i => Search.new(preferences[i], quotas[i]))
  proof empty_tally(held, owners, taken)

  // Machines with no quota are left out, so that they cost no time and don't affect the others.
  takers = List.filled_by(quotas.size, machine => machine).filter(machine => quotas[machine] > 0)
  rounds = size.ceil_div(takers.size)
  prove every machine, quota in quotas { quota == 0 or takers.has(machine) }
  for round in 0..rounds {
    for turn, machine in takers {
      invariant round + 1 < rounds or every taker in takers[..turn] { held[taker] == quotas[taker] }

      while held[machine] * rounds < quotas[machine] * (round + 1) {
        // `held` counts each machine's slots, and the last round brings it up to the quota.
        invariant is_tally(held, owners, taken)
        invariant every i, quota in quotas { 0 <= held[i] <= quota }
        invariant round + 1 < rounds
          or every taker in takers[..turn] { held[taker] == quotas[taker] }
        invariant searches.size == quotas.size and every search in searches { search.is_for(size) }
        decreases quotas[machine] - held[machine]

        proof some_slot_is_free(held, quotas, taken, machine)
        spec was_taken = taken
        slot = searches[machine].take_slot(edit taken)
        owner = u32(machine)
        proof taking_keeps_tally(held, owners, was_taken, slot, owner)
        owners[slot] = owner
        held[machine] += 1
      }
    }
  }

  prove held == quotas
  proof full_tally(held, owners, taken)
  owners
}

pub spec fn Preference.is_for(self, size: Int) -> Bool { @next < size and 0 < @stride < size }
