// Counts the side table's pins, and holds those that have no record of their own.

// A machine is given by its position in the table's list.
pub data Pin { connection: List<u8>, hash: u64, position: Int }

// Each connection's pin. Only proofs keep one of these.
pub type PinMap = SpecMap<List<u8>, Pin>

// No list of connections is longer than this.
pub const max_pins = 1 << 48

pub type Ledger {
  // The position of each pin that has no record.
  pub readonly spilled: Map<List<u8>, Int>,
  // How many pins each machine has.
  counts: List<Int>,
  // All the pins that have been counted, whether they're spilled or in a record.
  pub readonly pins: ProofOnly<PinMap>,
}
  claim @pins.size() <= max_pins and @counts.sum() == @pins.size()
  claim every connection, pin in @pins {
    pin.connection == connection and 0 <= pin.position < @counts.size
  }
  claim every position, count in @counts { count == count_at(@pins, position) }
  claim every connection, position in @spilled { @pins.get(connection)?.position == position }

pub fn Ledger.new(machine_count: Size) -> Ledger {
  claim result.machine_count() == machine_count
  claim result.pins.is_empty() and result.spilled.is_empty()

  Ledger { spilled: Map(), counts: List.filled(machine_count, 0), pins: proof_only(PinMap()) }
}

// Counts a pin that the caller has put in a record.
pub inline fn Ledger.add_recorded(edit self, position: Int, pin: ProofOnly<Pin>) {
  proved require pin.position == position, 0 <= position < @machine_count()
  proved require not @pins.has(pin.connection), @pins.size() < max_pins

  claim @machine_count() == (old self).machine_count() and identical(@spilled, old @spilled)
  claim identical(@pins, (old @pins).with_entry(pin.connection, pin))

  @counts[position] += 1
  @pins = proof_only(@pins.with_entry(pin.connection, pin))
}

// Keeps a pin that has no record. It may have been spilled before.
pub fn Ledger.spill(edit self, connection: [u8], position: Int, pin: ProofOnly<Pin>) {
  proved require pin.connection == connection, pin.position == position
  proved require 0 <= position < @machine_count()
  proved require if @spilled.has(connection) {
    @pins.get(connection) == pin
  } else {
    not @pins.has(connection) and @pins.size() < max_pins
  }

  claim @machine_count() == (old self).machine_count()
  claim identical(@pins, (old @pins).with_entry(connection, pin))
  claim every other: List<u8> {
    @spilled.has(other) == (other == connection or (old @spilled).has(other))
  }

  if @spilled.put(connection, position) is none { @counts[position] += 1 }
  @pins = proof_only(@pins.with_entry(connection, pin))
}

// Forgets a pin that the caller has taken out of its record.
pub inline fn Ledger.remove_recorded(edit self, connection: [u8], position: Int) {
  proved require @pins.get(connection)?.position == position, not @spilled.has(connection)

  claim @machine_count() == (old self).machine_count() and identical(@spilled, old @spilled)
  claim identical(@pins, (old @pins).without(connection))

  @counts[position] -= 1
  @pins = proof_only(@pins.without(connection))
}

// Forgets a connection's pin if it was spilled.
pub inline fn Ledger.remove_spilled(edit self, connection: [u8]) {
  claim @machine_count() == (old self).machine_count()
  claim identical(
    @pins,
    if (old @spilled).has(connection) { (old @pins).without(connection) } else { old @pins },
  )
  claim every other: List<u8> {
    @spilled.has(other) == (other != connection and (old @spilled).has(other))
  }

  position = @spilled.swap_remove(connection) else return
  @counts[position] -= 1
  @pins = proof_only(@pins.without(connection))
}

pub fn Ledger.total(self) -> Int {
  claim result == @pins.size()

  var total = 0
  for done, count in @counts {
    invariant total == @counts[..done].sum()

    total += count
  }

  total
}

pub fn Ledger.count_at(self, position: Int) -> Int {
  proved require 0 <= position < @machine_count()

  claim result == count_at(@pins, position)

  @counts[position]
}

pub spec fn Ledger.machine_count(self) -> Int { @counts.size }

pub spec fn count_at(pins: PinMap, position: Int) -> Int {
  pins.entry_list().count(entry => entry.value.position == position)
}

// Whether `whole` has each of these pins.
pub spec fn is_part_of(pins: PinMap, whole: PinMap) -> Bool {
  every connection, pin in pins { whole.get(connection) == pin }
}

pub proof fn part_is_smaller(pins: PinMap, whole: PinMap, missing: [u8]) {
  require is_part_of(pins, whole), whole.has(missing), not pins.has(missing)

  claim pins.size() < whole.size()

  pigeonhole(pins.keys(), key => key, whole.keys())
}
