// Why a machine always comes to a free slot: in a table whose size is prime, any stride reaches
// every slot.

part of turns

spec fn has_room(taken: [Bool]) -> Bool {
  taken.size <= shares.max_slots and has_no_divisor(taken.size) and taken.has(false)
}

spec fn has_no_divisor(number: Int) -> Bool {
  opaque

  every divisor in 2..number { number % divisor != 0 }
}

spec fn Search.is_for(self, size: Int) -> Bool {
  @rest.is_for(size)
    and @at <= @end <= @shortlist.size
    and @shortlist.size != 1
    and every slot in @shortlist { slot < size }
}

// How many strides it is from a slot to the lowest free one.
spec fn steps_to_room(slot: Int, stride: Int, taken: [Bool]) -> Int {
  opaque

  claim 0 <= result < max(taken.size, 1)

  free = taken.find(false) else return 0
  ((free - slot) * inverse(stride, taken.size).strides).floor_mod(taken.size)
}

// So many strides go round the table so many times, and end one slot further on.
spec data Inverse { strides: Int, laps: Int }

spec fn inverse(stride: Int, size: Int) -> Inverse {
  decreases stride
  claim if has_no_divisor(size) and 0 < stride < size {
    result.strides * stride == result.laps * size + 1
  }

  if stride <= 1 or size <= 0 { return Inverse { strides: 1, laps: 0 } }
  smaller = inverse(size % stride, size)
  Inverse { strides: -smaller.strides * (size / stride), laps: smaller.laps - smaller.strides }
}

proof fn a_step_gets_closer(slot: Int, stride: Int, taken: [Bool]) {
  spec size = taken.size

  require has_room(taken), 0 <= slot < size, 0 < stride < size

  spec next = step(slot, stride, size)
  claim if taken[slot] {
    steps_to_room(next, stride, taken) == steps_to_room(slot, stride, taken) - 1
  }

  if taken[slot] and taken.find(false) is some(free) {
    Inverse { strides, laps } = inverse(stride, size)
    counts_down(free - slot, stride, size, strides, laps, Int(next < slot))
  }
}

// A slot that's `gap` further on is `gap * strides` strides away, modulo the size. After a stride,
// it's one fewer.
proof fn counts_down(gap: Int, stride: Int, size: Int, strides: Int, laps: Int, wraps: Int) {
  require gap != 0, -size < gap < size, strides * stride == laps * size + 1

  claim ((gap - stride + wraps * size) * strides).floor_mod(size)
    == (gap * strides).floor_mod(size) - 1

  steps = (gap * strides).floor_mod(size)
  whole = (gap * strides).floor_div(size)
  if steps == 0 { is_no_multiple(gap, whole * stride - gap * laps, size) }
}

proof fn is_no_multiple(gap: Int, times: Int, size: Int) {
  require gap != 0, -size < gap < size

  claim gap != times * size
}

proof fn some_slot_is_free(held: [Int], quotas: [Int], taken: [Bool], machine: Int) {
  require held.size == quotas.size, every i, quota in quotas { held[i] <= quota }
  require 0 <= machine < held.size, held[machine] < quotas[machine]
  require held.sum() == taken.count(is_taken => is_taken), quotas.sum() == taken.size

  claim taken.has(false)

  prove held.sum() < quotas.sum()
}
