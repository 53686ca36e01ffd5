// Divides a whole number of slots in proportion to weights, by the largest remainder method.

// The limit keeps a number of slots times a weight within an Int.
pub const max_slots = (1 << 31) - 1

pub type SlotCount = Int where 0 <= it <= max_slots

// Whether `count` is less than one away from the exact share, `slots * weight / total`.
pub spec fn is_fair(count: Int, slots: Int, weight: Int, total: Int) -> Bool {
  (count - 1) * total < slots * weight < (count + 1) * total
}

// Returns how many of the slots each weight gets. Every share is rounded down, and the spare slots
// go to the shares that lost most by that, the earliest first in a tie.
pub fn apportion(slots: SlotCount, weights: [u32]) -> List<Int> {
  require weights.any(weight => weight > 0)

  claim result.size == weights.size
  tested claim result.sum() == slots
  tested claim every i, weight in weights { is_fair(result[i], slots, weight, weights.sum()) }

  total = weights.sum(weight => Int(weight))
  var quotas = weights.map(weight => slots * weight / total)
  remainders = weights.map(weight => slots * weight % total)
  spare = slots - quotas.sum()

  var neediest = List.filled_by(weights.size, i => i)
  neediest.sort_by_int(i => -remainders[i])
  for i in neediest[..spare] { quotas[i] += 1 }
  quotas
}
