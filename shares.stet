// Divides a whole number of slots in proportion to weights, by the largest remainder method.

part proofs/shares

// The limit keeps a number of slots times a weight within an Int.
pub const max_slots = (1 << 31) - 1

pub type SlotCount = Int where 0 <= it <= max_slots

// Whether `count` is less than one away from the exact share, `slots * weight / total`.
pub spec fn is_fair(count: Int, slots: Int, weight: Int, total: Int) -> Bool {
  (count - 1) * total < slots * weight < (count + 1) * total
}

// Returns how many of the slots each weight gets. Every share is rounded down, and the spare slots
// go to the shares that lost most by that, the earliest first in a tie.
pub fn apportion(slots: SlotCount, weights: [u32]) -> List<Int> {
  require weights.any(weight => weight > 0), weights.size <= 1 << 31

  claim result.size == weights.size
  claim result.sum() == slots
  claim every i, weight in weights { is_fair(result[i], slots, weight, weights.sum()) }

  proof sum_bounds(weights, weight => Int(weight), 0, u32.max_value())
  total = weights.sum(weight => Int(weight))
  var quotas = weights.map(weight => slots * weight / total)
  remainders = weights.map(weight => slots * weight % total)
  spare = slots - quotas.sum()

  spec floors = quotas
  proof remainders_add_up(slots, weights, total, floors, remainders)

  var neediest = List.filled_by(weights.size, i => i)
  spec positions = neediest
  neediest.sort_by_int(i => -remainders[i])
  proof sum_by_position(remainders, positions)
  proof neediest_were_rounded_down(remainders, neediest, total, spare)
  for rank, i in neediest[..spare] {
    invariant quotas.size == weights.size and quotas.sum() == slots - spare + rank
    invariant every later in rank..neediest.size {
      quotas[neediest[later]] == floors[neediest[later]]
    }

    // Each share is rounded up at most once, and only if it isn't a whole number.
    invariant every j, quota in quotas {
      quota == floors[j] or (quota == floors[j] + 1 and remainders[j] > 0)
    }

    quotas[i] += 1
  }

  quotas
}
