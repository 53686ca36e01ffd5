// The pins that an update has asked for so far, before they're laid out.
import ./ledger { Ledger, Pin, PinMap, is_part_of }
import ./marks { fits_in_a_record, group_of, key_size, long_size }
import ./records { KeySize, Record, Records }

pub type Draft {
  pub readonly groups: List<DraftGroup>,
  // This only has the pins that can't fit in a record.
  pub readonly ledger: Ledger,
  pub readonly pins: ProofOnly<PinMap>,
}
  claim @pins.size() <= ledger.max_pins and @groups.size <= long_size + 1
  claim every number, group in @groups { group.key_size() == key_size(number) }
  claim every number, group in @groups {
    every pin: Pin {
      group.has(pin)
        == (@pins.get(pin.connection) == pin and group_of(pin.connection.size) == number)
    }
  }
  claim every connection, pin in @pins {
    pin.connection == connection
      and 0 <= pin.position < @ledger.machine_count()
      and group_of(connection.size) < @groups.size
      and @ledger.spilled.has(connection) == not fits_in_a_record(pin)
  }
  claim is_part_of(@ledger.pins, @pins)
  claim every connection, _ in @ledger.pins { @ledger.spilled.has(connection) }

// A group's drafts are kept in pages, since growing one long list would need room for two copies.
pub type DraftGroup { full_pages: List<Page> = [], last_page: Page }
  claim every page in @full_pages { page.records.key_size == @key_size() }

// A page has a hash and a record for each of its pins.
pub type Page {
  pub readonly hashes: List<u32>,
  pub readonly records: Records,
  pub readonly pins: ProofOnly<List<Pin>>,
}
  claim @pins.size <= page_size and @hashes.size == @pins.size and @records.list.size == @pins.size
  claim every i, pin in @pins {
    @hashes[i] == u32.wrap(pin.hash) and is_draft_of(@records.list[i], pin)
  }

pub const page_size = 1024

pub fn Draft.new(machine_count: Size) -> Draft {
  claim result.pins.is_empty() and result.ledger.machine_count() == machine_count

  Draft { groups: [], ledger: Ledger.new(machine_count), pins: proof_only(PinMap()) }
}

// Asks for a pin. A connection may be added again, with the same hash and position.
pub inline fn Draft.add(edit self, connection: [u8], hash: u64, position: Int) {
  spec pin = Pin { connection, hash, position }
  proved require 0 <= position < @ledger.machine_count(), @pins.size() < ledger.max_pins
  proved require @pins.get(connection) is none or @pins.get(connection) == pin

  claim identical(@pins, (old @pins).with_entry(connection, pin))
  claim @ledger.machine_count() == (old @ledger).machine_count()

  number = group_of(connection.size)
  if number >= @groups.size { add_groups(edit @groups, number) }

  var mark = marks.with_spill(marks.vacant)
  if connection.size < long_size and position <= marks.max_marked_position {
    mark = marks.mark_for(position)
  } else {
    proof if not @ledger.pins.has(connection) {
      ledger.part_is_smaller(@ledger.pins, @pins.with_entry(connection, pin), connection)
    }

    @ledger.spill(connection, position, proof_only(pin))
  }

  @groups[number].add(
    u32.wrap(hash),
    connection[..key_size(connection.size)],
    mark,
    proof_only(pin),
  )
  @pins = proof_only(@pins.with_entry(connection, pin))
}

pub fn Draft.into_parts(take self) -> (List<DraftGroup>, Ledger) {
  claim identical(result, (old @groups, old @ledger))

  Draft { groups, ledger, .. } = take self
  (groups, ledger)
}

fn add_groups(edit groups: List<DraftGroup>, last: Size) {
  proved require groups.size <= last <= long_size

  claim groups.size == last + 1 and identical(groups[..old groups.size], old groups)
  claim every number in old groups.size..groups.size {
    groups[number].key_size() == key_size(number) and groups[number].is_empty()
  }

  for number in groups.size..last + 1 {
    groups.push(DraftGroup { last_page: Page.blank(Records.blank(0, key_size(number))) })
  }
}

inline fn DraftGroup.add(edit self, hash: u32, key: [u8], mark: u16, pin: ProofOnly<Pin>) {
  proved require hash == u32.wrap(pin.hash), key.size == @key_size()
  proved require is_draft_of(Record { key, mark }, pin)

  claim @key_size() == (old self).key_size()
  claim every other: Pin { @has(other) == (other == pin or (old self).has(other)) }

  if @last_page.hashes.size == page_size { @turn_page() }
  @last_page.hashes.push(hash)
  @last_page.records.push(key, mark)
  @last_page.pins = proof_only(@last_page.pins + [pin])
}

fn DraftGroup.turn_page(edit self) {
  claim @key_size() == (old self).key_size() and @last_page.pins.is_empty()
  claim every pin: Pin { @has(pin) == (old self).has(pin) }

  var blank = Page.blank(@last_page.records.with_same_room())
  blank.hashes.reserve(page_size)
  @full_pages.push(replace(edit @last_page, blank))
}

fn Page.blank(take records: Records) -> Page {
  proved require records.list.is_empty()

  Page { hashes: [], records, pins: proof_only([]) }
}

pub fn DraftGroup.is_empty(self) -> Bool {
  claim if result {
    every pin: Pin { not @has(pin) }
  }

  @full_pages.is_empty() and @last_page.hashes.is_empty()
}

pub fn DraftGroup.into_pages(take self) -> List<Page> {
  claim every page in result { page.records.key_size == (old self).key_size() }
  claim every pin: Pin {
    (old self).has(pin) == result.any(page => page.pins.has(pin))
  }

  DraftGroup { full_pages, last_page } = take self
  var pages = full_pages
  pages.push(last_page)
  pages
}

pub spec fn DraftGroup.key_size(self) -> KeySize { @last_page.records.key_size }

pub spec fn DraftGroup.has(self, pin: Pin) -> Bool {
  @last_page.pins.has(pin) or @full_pages.any(page => page.pins.has(pin))
}

// A pin that doesn't fit is drafted with no position, just so that its cell will be marked.
pub spec fn is_draft_of(record: Record, pin: Pin) -> Bool {
  if fits_in_a_record(pin) {
    record.key == pin.connection and record.mark == 2 * pin.position + 2
  } else {
    record.mark == marks.spill_bit
  }
}
