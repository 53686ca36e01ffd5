fn seen_at(time: u64) -> Entry { Entry { position: 3, last_seen: time, needed_at: always } }

fn crowd(count: Size, time: u64) -> Memory {
  var memory = Memory.empty()
  for i in 0..count { memory.put("client{i}", seen_at(time)) }
  memory
}

test "an entry that has lapsed is absent, even before it's swept" {
  var memory = crowd(2, 10)
  expect memory.renew("client0", 10, 10) == 3 and memory.count(10) == 2
  expect memory.has_any_on(3, 10) and not memory.has_any_on(2, 10)
  expect memory.renew("client0", 20, 11) is none and memory.count(11) == 0
  expect not memory.has_any_on(3, 11)
}

test "a renewed entry lasts longer, but only while it's needed" {
  var memory = Memory.empty()
  memory.put("client", Entry { position: 3, last_seen: 10, needed_at: 15 })
  expect memory.renew("client", 20, 10) == 3
  expect memory.count(15) == 1 and memory.count(16) == 0
}
