test "it fills the table that's shown in the Maglev paper" {
  first = Preference { next: 3, stride: 4 }
  second = Preference { next: 0, stride: 2 }
  third = Preference { next: 3, stride: 1 }
  expect fill(7, [3, 2, 2], [first, second, third]) == [1, 0, 1, 0, 2, 2, 0]
  expect fill(7, [4, 0, 3], [first, second, third]) == [0, 0, 0, 0, 2, 2, 2]
}

test "a machine with a larger quota takes more slots in each turn" {
  in_order = Preference { next: 0, stride: 1 }
  expect fill(11, [9, 2], [in_order, in_order]) == [0, 0, 1, 0, 0, 0, 0, 1, 0, 0, 0]
}

test "an order of preference has every slot once" (name: Text) {
  size = each(2, 3, 13, 101)
  preference = Preference.of(name, size)
  var slot: Int = preference.next, seen = Set<Int>()
  for _ in 0..size {
    expect 0 <= slot < size and not seen.has(slot)
    seen.add(slot)
    slot = step(slot, preference.stride, size)
  }
}

test "is_prime agrees with trying every divisor" {
  for number in 0..400 {
    divisors = List.filled_by(number, i => i + 1).count(divisor => number % divisor == 0)
    expect is_prime(number) == (divisors == 2)
  }

  expect is_prime((1 << 31) - 1) and not is_prime(46_337 * 46_337)
}
