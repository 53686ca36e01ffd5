// Why the spare slots only ever go to shares that were rounded down.

part of shares

proof fn remainders_add_up(
  slots: Int,
  weights: [u32],
  total: Int,
  floors: [Int],
  remainders: [Int],
) {
  require floors.size == weights.size, remainders.size == weights.size
  require every i, weight in weights { floors[i] * total + remainders[i] == slots * weight }

  claim floors.sum() * total + remainders.sum() == slots * weights.sum()

  if weights.size > 0 {
    last = weights.size - 1
    remainders_add_up(slots, weights[..last], total, floors[..last], remainders[..last])
  }
}

proof fn sum_by_position(values: [Int], positions: [Int]) {
  require positions.size <= values.size, every i, position in positions { position == i }

  claim positions.sum(i => values.get(i) else 0) == values[..positions.size].sum()

  if positions.size > 0 { sum_by_position(values, positions[..positions.size - 1]) }
}

// The remainders add up to `spare` whole slots, and each is less than one, so at least `spare` of
// them aren't 0.
proof fn neediest_were_rounded_down(remainders: [Int], neediest: [Int], total: Int, spare: Int) {
  require total > 0, every remainder in remainders { 0 <= remainder < total }
  require every i in neediest { 0 <= i < remainders.size }
  require every a in 0..neediest.size {
    every b in 0..a { remainders[neediest[a]] <= remainders[neediest[b]] }
  }

  require neediest.sum(i => remainders.get(i) else 0) == spare * total

  claim 0 <= spare <= neediest.size
  claim every rank in 0..spare { remainders[neediest[rank]] > 0 }

  sum_bounds(neediest, i => remainders.get(i) else 0, 0, total)
  prove 0 <= spare <= neediest.size
  if spare > 0 and remainders[neediest[spare - 1]] == 0 {
    sum_bounds(neediest[..spare - 1], i => remainders.get(i) else 0, 0, total)
    sum_bounds(neediest[spare - 1..], i => remainders.get(i) else 0, 0, 0)
    sum_join(neediest[..spare - 1], neediest[spare - 1..], i => remainders.get(i) else 0)
  }
}
