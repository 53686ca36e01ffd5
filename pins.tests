import ./drafts { page_size }
import ./hashing
import ./marks { long_size, max_marked_position }

// Returns the pins for these connections, each of which is at the position that its first byte
// says.
fn pins_of(connections: [List<u8>], hash_of: fn([u8]) -> u64) -> Pins {
  var draft = Draft.new(256)
  for connection in connections {
    draft.add(connection, hash_of(connection), position_of(connection))
  }

  Pins.of(draft)
}

fn position_of(connection: [u8]) -> Int { connection.first() else 0 }

// Connections of one size collide if they end with the same byte, or if `spread` is 0.
fn weak_hash(connection: [u8], spread: u64) -> u64 { u64(connection.last() else 0) *% spread }

type Byte = u8 where it < 3
type Shape = u8 where it < 8

// Makes a connection that's all zeros but for its ends.
fn connection_of(sketch: (Shape, Byte, Byte)) -> List<u8> {
  (shape, first, last) = sketch
  var connection = List.filled([0, 1, 8, 13, 37, long_size - 1, long_size, 200][shape], u8(0))
  if not connection.is_empty() {
    connection[0] = first
    connection[connection.size - 1] = last
  }

  connection
}

test "pins act like a set, however their hashes collide" (
  added: List<(Shape, Byte, Byte)>,
  removed: List<(Shape, Byte, Byte)>,
) {
  spread: u64 = each(0, 1, 33)
  connections = added.map(connection_of)
  others = removed.map(connection_of)
  var pins = pins_of(connections, connection => weak_hash(connection, spread))
  var plain = Set.of(connections)
  for connection in others {
    pins.remove(connection, weak_hash(connection, spread))
    plain.swap_remove(connection)
  }

  for connection in connections + others {
    found = pins.get(connection, weak_hash(connection, spread))
    expect found == if plain.has(connection) { position_of(connection) } else { none }
  }

  expect pins.count() == plain.size
  for position in 0..3 {
    expect pins.count_at(position) == plain.count(pinned => position_of(pinned) == position)
  }
}

test "a connection with the same hash isn't taken for a pinned one" {
  size = each(1, 7, 8, 13, 16, 37, long_size - 1, long_size)
  pinned = List.filled(size, u8(0))
  pins = pins_of([pinned], _ => 0)
  expect pins.get(pinned, 0) == 0
  for at in 0..size {
    var other = copy pinned
    other[at] = 1
    expect pins.get(other, 0) is none
  }
}

test "a position that's too large for a mark is kept too" {
  position = max_marked_position + each(0, 1, 40_000)
  var draft = Draft.new(position + 1)
  draft.add("far", 5, position)
  draft.add("far", 5, position)
  draft.add("nor", 5, 0)
  var pins = Pins.of(draft)
  expect pins.get("far", 5) == position and pins.count_at(position) == 1

  pins.remove("far", 5)
  expect pins.get("far", 5) is none and pins.get("nor", 5) == 0 and pins.count() == 1
}

test "pins are kept when their drafts fill several pages" {
  count = each(page_size, page_size + 1, 2 * page_size + 5)
  connections = List.filled_by(count, i => copy u32(i).le_bytes()[..])
  pins = pins_of(connections, hashing.hash_of)
  expect pins.count() == count
  expect pins.ledger.spilled.size < count / 16  // More would be right, but slow.
  for connection in connections {
    expect pins.get(connection, hashing.hash_of(connection)) == position_of(connection)
  }
}
