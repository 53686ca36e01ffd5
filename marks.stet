// How a pin is written as a record.
//
// Connections are grouped by size. A record's key is a connection, and its mark is twice its
// machine's position plus two, or 0 if the record is vacant. One is added if the record's cell has
// had pins that were spilled into the ledger.
import ./ledger { Pin }
import ./records { KeySize }

// Connections of this size or more share one group, whose records have no room for them.
pub const long_size = records.max_key_size + 1

pub const has_spilled: u16 = 1
pub const max_marked_position = (1 << 15) - 2

pub inline fn group_of(size: Size) -> Size { min(size, long_size) }

// How many of a connection's bytes its record has.
pub inline fn key_size(size: Size) -> KeySize {
  if size < long_size { size } else { 0 }
}

pub inline fn marked_position(mark: u16) -> Int? {
  if mark < 2 { none } else { Int(mark >> 1) - 1 }
}

pub spec fn fits_in_a_record(pin: Pin) -> Bool {
  pin.connection.size < long_size and 0 <= pin.position <= max_marked_position
}
