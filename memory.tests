fn seen_at(time: u64) -> Entry { Entry { position: 3, last_seen: time, needed_at: always } }

fn crowd(count: Size, time: u64) -> Memory {
  var memory = Memory.empty()
  for i in 0..count { memory.put("client{i}", seen_at(time)) }
  memory
}

test "an entry that has lapsed is absent, even before it's swept" {
  var memory = crowd(2, 10)
  expect memory.renew("client0", 10, 10) == 3 and memory.count(10) == 2
  expect memory.has_any_on(3, 10) and not memory.has_any_on(2, 10)
  expect memory.renew("client0", 20, 11) is none and memory.count(11) == 0
  expect not memory.has_any_on(3, 11)
}

test "a renewed entry lasts longer, but only while it's needed" {
  var memory = Memory.empty()
  memory.put("client", Entry { position: 3, last_seen: 10, needed_at: 15 })
  expect memory.renew("client", 20, 10) == 3
  expect memory.count(15) == 1 and memory.count(16) == 0
}

test "each sweep frees at most one entry, and in the end all the room" {
  var memory = crowd(50, 10)
  memory.put("client0", seen_at(11))
  for left in reverse 1..50 {
    memory.sweep(11)
    expect memory.entries.size == left
  }

  memory.remove("client0")
  expect not memory.is_freed()
  memory.sweep(11)
  expect memory.is_freed()
}

test "once every entry has lapsed, one sweep frees them all" {
  var memory = crowd(50, 10)
  memory.put("client0", Entry { position: 3, last_seen: 20, needed_at: 10 })
  memory.sweep(10)
  expect memory.entries.size == 50
  memory.sweep(11)
  expect memory.is_freed()
}

test "a pass keeps what hasn't lapsed, and gives back the room of the rest" {
  var memory = crowd(50, 10)
  lasting = "client{each(0, 20, 49)}"
  memory.put(lasting, seen_at(11))
  for _ in 0..51 { memory.sweep(11) }
  expect memory.entries.get(lasting) == seen_at(11)
    and memory.entries.size == 1
    and memory.peak == 1
}

test "a pass goes on after entries are removed under it" {
  var memory = crowd(10, 10)
  memory.put("client9", seen_at(11))
  memory.sweep(10)
  for i in 0..6 { memory.remove("client{i}") }
  for left in reverse 1..4 {
    memory.sweep(11)
    expect memory.entries.size == left
  }

  expect memory.entries.get("client9") == seen_at(11)
}

test "catching up drops a crowd at once if only a few of it are left" {
  var memory = crowd(640, 10)
  for i in 0..10 { memory.put("client{i * 64}", seen_at(11)) }
  memory.catch_up(11)
  expect memory.entries.size == 10 and memory.peak == 10 and memory.count(11) == 10
}

test "with more left, each catch-up frees a little, until the room is back" {
  var memory = crowd(640, 10)
  for i in 0..128 { memory.put("client{i * 5}", seen_at(11)) }
  for _ in 0..60 {
    before = memory.entries.size
    memory.catch_up(11)
    expect before - memory.entries.size <= 10
  }

  expect memory.entries.size == 128 and memory.peak == 128 and memory.count(11) == 128
}
