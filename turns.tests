test "it fills the table that's shown in the Maglev paper" {
  first = Preference { next: 3, stride: 4 }
  second = Preference { next: 0, stride: 2 }
  third = Preference { next: 3, stride: 1 }
  expect fill(7, [3, 2, 2], [first, second, third]) == [1, 0, 1, 0, 2, 2, 0]
  expect fill(7, [4, 0, 3], [first, second, third]) == [0, 0, 0, 0, 2, 2, 2]
}

test "a machine with a larger quota takes more slots in each turn" {
  in_order = Preference { next: 0, stride: 1 }
  expect fill(11, [9, 2], [in_order, in_order]) == [0, 0, 1, 0, 0, 0, 0, 1, 0, 0, 0]
}

// This looks at one slot at a time, and is quick enough for quotas at which `fill` looks ahead.
fn plain_fill(size: Size, quotas: [Int], preferences: [Preference]) -> List<u32?> {
  var owners: List<u32?> = List.filled(size, none)
  var held = quotas.map(_ => 0), ranks = quotas.map(_ => 0)
  rounds = size.ceil_div(quotas.count(quota => quota > 0))
  for round in 1..=rounds {
    for machine, preference in preferences {
      while held[machine] < (quotas[machine] * round).ceil_div(rounds) {
        slot = (preference.next + ranks[machine] * preference.stride) % size
        ranks[machine] += 1
        if owners[slot] is none {
          owners[slot] = u32(machine)
          held[machine] += 1
        }
      }
    }
  }

  owners
}

fn expect_plain_fill(size: SlotCount, quotas: [Int], preferences: [Preference]) {
  owners = fill(size, quotas, preferences)
  for slot, owner in plain_fill(size, quotas, preferences) { expect owners[slot] == owner }
}

test "looking ahead doesn't change who gets a slot" (members: [(u8, u16, u16); 4]) {
  size = 331
  quotas = shares.apportion(size, members.map(member => u32(member.0) + 1))
  preferences = members.map(((_, next, stride)) => Preference {
    next: Int(next) % size,
    stride: 1 + Int(stride) % (size - 1),
  })

  expect_plain_fill(size, quotas, preferences)
}

test "nor does it in a table of the default size" {
  size = 65_537
  weights: List<u32> = [1, 0, 4000, 50, 700, 16, 4000]
  preferences = List.filled_by(weights.size, i => Preference.of("board{i}", size))
  expect_plain_fill(size, shares.apportion(size, weights), preferences)
}

test "an order of preference has every slot once" (name: Text) {
  size = each(2, 3, 13, 101)
  preference = Preference.of(name, size)
  var slot: Int = preference.next, seen = Set<Int>()
  for _ in 0..size {
    expect 0 <= slot < size and not seen.has(slot)
    seen.add(slot)
    slot = step(slot, preference.stride, size)
  }
}

test "is_prime agrees with trying every divisor" {
  for number in 0..400 {
    divisors = List.filled_by(number, i => i + 1).count(divisor => number % divisor == 0)
    expect is_prime(number) == (divisors == 2)
  }

  expect is_prime((1 << 31) - 1) and not is_prime(46_337 * 46_337)
}
