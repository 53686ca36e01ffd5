// What's true of a group of pins, while it's laid out and afterward.

part of pins

// Whether each record that has a position is that of a pin in the ledger. The pin belongs in this
// group and this cell, and isn't spilled as well.
spec fn Group.has_only(self, ledger: Ledger, number: Int) -> Bool {
  0 <= number <= marks.long_size
    and @records.key_size == key_size(number)
    and every rank, record in @records.list {
      if marked_position(record.mark) is some(position) {
        ledger.pins.get(record.key) is some(pin)
          and pin.position == position
          and number < marks.long_size
          and @cells.rank_of(u32.wrap(pin.hash)) == rank
          and not ledger.spilled.has(record.key)
      }
    }
}

// Whether a pin is in the ledger, and its cell's record either has it or says to look there.
spec fn Group.finds(self, pin: Pin, ledger: Ledger) -> Bool {
  rank = @cells.rank_of(u32.wrap(pin.hash)) else return false
  record = @records.list.get(rank) else return false
  ledger.pins.get(pin.connection) == pin
    and if ledger.spilled.has(pin.connection) {
      (record.mark & marks.spill_bit) != 0
    } else {
      record.key == pin.connection and marked_position(record.mark) == pin.position
    }
}

spec fn is_wanted(pin: Pin, number: Int, wanted: PinMap) -> Bool {
  wanted.get(pin.connection) == pin and group_of(pin.connection.size) == number
}

// Whether a ledger has some of the pins that are wanted, including all that can't fit in a record.
spec fn is_on_the_way(ledger: Ledger, wanted: PinMap) -> Bool {
  wanted.size() <= max_pins
    and is_part_of(ledger.pins, wanted)
    and every connection, pin in wanted {
      pin.connection == connection
        and 0 <= pin.position < ledger.machine_count()
        and (fits_in_a_record(pin) or ledger.spilled.has(connection))
    }
}

// Whether the group is right so far: each pin that has been counted but not spilled is in a record.
spec fn Group.is_filling(self, ledger: Ledger, number: Int, wanted: PinMap) -> Bool {
  is_on_the_way(ledger, wanted)
    and @has_only(ledger, number)
    and every connection, pin in ledger.pins {
      if group_of(connection.size) == number and fits_in_a_record(pin) { @finds(pin, ledger) }
    }
}

spec fn keeps_other_groups(before: Ledger, after: Ledger, number: Int) -> Bool {
  after.machine_count() == before.machine_count() and every connection: List<u8> {
    if group_of(connection.size) != number {
      after.pins.get(connection) == before.pins.get(connection)
        and after.spilled.has(connection) == before.spilled.has(connection)
    }
  }
}

// Whether the ledger has no pin that fits in a record, from this group on.
spec fn has_no_records(ledger: Ledger, first: Int) -> Bool {
  every connection, pin in ledger.pins {
    if group_of(connection.size) >= first { not fits_in_a_record(pin) }
  }
}
