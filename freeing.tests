// A new Memory's first guess at a survivor is its first entry.
test "while it knows of a survivor, each sweep frees one entry" {
  var memory = crowd(50, 10)
  memory.put("client0", seen_at(11))
  for left in reverse 1..50 {
    memory.sweep(11)
    expect memory.entries.size == left
  }
}

test "a sweep that finds no survivor in its sample drops the crowd, and keeps the few" {
  var memory = crowd(5000, 10)
  memory.put("client2500", seen_at(11))
  memory.sweep(11)
  expect memory.entries.size == 1 and memory.entries.get("client2500") == seen_at(11)
}

test "once the last entry is removed, one sweep gives back the room" {
  var memory = crowd(50, 10)
  for i in 0..50 { memory.remove("client{i}") }
  expect not memory.is_freed()
  memory.sweep(10)
  expect memory.is_freed()
}

test "once every entry has lapsed, one sweep frees them all" {
  var memory = crowd(50, 10)
  memory.put("client0", Entry { position: 3, last_seen: 20, needed_at: 10 })
  memory.sweep(10)
  expect memory.entries.size == 50
  memory.sweep(11)
  expect memory.is_freed()
}

test "a pass keeps what hasn't lapsed, and gives back the room of the rest" {
  var memory = crowd(50, 10)
  lasting = "client{each(0, 20, 49)}"
  memory.put(lasting, seen_at(11))
  for _ in 0..51 { memory.sweep(11) }
  expect memory.entries.get(lasting) == seen_at(11)
    and memory.entries.size == 1
    and memory.sweeper.peak == 1
}

test "a pass goes on after entries are removed under it" {
  var memory = crowd(10, 10)
  memory.put("client9", seen_at(11))
  memory.sweep(10)
  for i in 0..6 { memory.remove("client{i}") }
  for left in reverse 1..4 {
    memory.sweep(11)
    expect memory.entries.size == left
  }

  expect memory.entries.get("client9") == seen_at(11)
}

test "catching up drops a crowd at once if only a few of it are left" {
  var memory = crowd(640, 10)
  for i in 0..10 { memory.put("client{i * 64}", seen_at(11)) }
  memory.catch_up(11)
  expect memory.entries.size == 10 and memory.sweeper.peak == 10 and memory.count(11) == 10
}

test "with more left, each catch-up frees at most a 64th of the crowd, until the room is back" {
  var memory = crowd(640, 10)
  for i in 0..128 { memory.put("client{i * 5}", seen_at(11)) }
  for _ in 0..60 {
    before = memory.entries.size
    memory.catch_up(11)
    expect before - memory.entries.size <= 10
  }

  expect memory.entries.size == 128 and memory.sweeper.peak == 128 and memory.count(11) == 128
}
