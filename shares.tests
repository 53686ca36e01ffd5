test "shares that are whole numbers are exact" { expect apportion(7, [1, 2, 4]) == [1, 2, 4] }

test "spare slots go to the largest fractions" {
  // The exact shares are 1.57, 3.14 and 6.29.
  expect apportion(11, [1, 2, 4]) == [2, 3, 6]
}

test "a tie goes to the earliest, and never to a weight of 0" {
  expect apportion(5, [0, 1, 1, 1]) == [0, 2, 2, 1]
  expect apportion(2, [0, 1, 1, 1]) == [0, 1, 1, 0]
}

test "the largest table can be shared among the largest weights" {
  heaviest = u32.max_value()
  expect apportion(max_slots, [1, heaviest, heaviest]) == [0, 1 << 30, (1 << 30) - 1]
}

test "every share is rounded up or down" (slots: SlotCount, weights: List<u32>) {
  total = weights.sum(weight => Int(weight))
  if total == 0 { return }

  quotas = apportion(slots, weights)
  expect quotas.sum() == slots
  for i, weight in weights {
    expect slots * weight / total <= quotas[i] <= (slots * weight).ceil_div(total)
  }
}
