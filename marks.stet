// How a pin is written as a record.
//
// Connections are grouped by size. A record's key is a connection, and its mark is twice its
// machine's position plus two, or 0 if the record is vacant. One is added if the record's cell has
// had pins that were spilled into the ledger. That way a single read of 16 bits says both where a
// connection is pinned and whether to look further. Other code uses the functions here, and the
// spec functions that check it spell the bits out for themselves.
import ./ledger { Pin }
import ./records { KeySize }

// Connections of this size or more share one group, whose records have no room for them.
pub const long_size = records.max_key_size + 1

pub const vacant: u16 = 0
pub const spill_bit: u16 = 1

// The mark of a larger position wouldn't fit in 16 bits.
pub const max_marked_position = (1 << 15) - 2

pub inline fn group_of(size: Size) -> Size { min(size, long_size) }

// How many of a connection's bytes its record has.
pub inline fn key_size(size: Size) -> KeySize {
  if size < long_size { size } else { 0 }
}

pub inline fn mark_for(position: Int) -> u16 {
  proved require 0 <= position <= max_marked_position

  claim marked_position(result) == position and not has_spilled(result)

  u16(2 * position + 2)
}

pub inline fn marked_position(mark: u16) -> Int? {
  if mark < 2 { none } else { Int(mark >> 1) - 1 }
}

// Whether the ledger may have pins of this record's cell.
pub inline fn has_spilled(mark: u16) -> Bool { (mark & spill_bit) != 0 }

pub inline fn with_spill(mark: u16) -> u16 {
  claim marked_position(result) == marked_position(mark) and has_spilled(result)

  mark | spill_bit
}

// The spill stays, since the cell's other pins still have to be found.
pub inline fn without_position(mark: u16) -> u16 {
  claim marked_position(result) is none and has_spilled(result) == has_spilled(mark)

  mark & spill_bit
}

pub spec fn fits_in_a_record(pin: Pin) -> Bool {
  pin.connection.size < long_size and 0 <= pin.position <= max_marked_position
}
