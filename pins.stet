// The side table, which says what machine each pinned connection is on.
//
// Pins are only made by an update, so the table is laid out once, with no gaps. Connections are
// grouped by size, and a connection's hash picks one of its group's cells. Most cells are empty, so
// one bit is usually enough to say that a connection isn't pinned. Each cell that's in use has one
// record, which is found by counting the bits before it. The few pins that don't get a record go in
// a Map, so connections whose hashes collide, even on purpose, cost little more than a Map does.
import ./cells { Cells }
import ./drafts { Draft, DraftGroup, Page }
import ./ledger { Ledger, Pin, PinMap, is_part_of, max_pins, part_is_smaller }
import ./marks { fits_in_a_record, group_of, has_spilled, key_size, marked_position }
import ./records { KeySize, Records }

part proofs/pins

// Each pin in the ledger can be found, and no record has any other.
pub type Pins { groups: List<Group>, ledger: Ledger }
  claim every number, group in @groups { group.has_only(@ledger, number) }
  claim every connection, pin in @ledger.pins {
    @groups.get(group_of(connection.size)) is some(group) and group.finds(pin, @ledger)
  }

type Group { cells: Cells, records: Records }
  claim @records.list.size == @cells.count()

pub fn Pins.of(take draft: Draft) -> Pins {
  claim result.all() == old draft.pins
  claim result.machine_count() == (old draft).ledger.machine_count()

  spec start = draft
  wanted = draft.pins
  (drafted, taken) = draft.into_parts()
  var groups = List<Group>(), ledger = taken
  for number, group in take drafted {
    invariant groups.size == number and ledger.machine_count() == start.ledger.machine_count()
    invariant is_on_the_way(ledger, wanted) and has_no_records(ledger, number)
    invariant every earlier, done in groups { done.has_only(ledger, earlier) }
    invariant every connection, pin in wanted {
      if groups.get(group_of(connection.size)) is some(done) { done.finds(pin, ledger) }
    }

    groups.push(Group.of(group, number, edit ledger, wanted))
  }

  Pins { groups, ledger }
}

// Lays out one group's drafts, and enters them in the ledger.
fn Group.of(
  take draft: DraftGroup,
  number: Size,
  edit ledger: Ledger,
  wanted: ProofOnly<PinMap>,
) -> Group {
  proved require is_on_the_way(ledger, wanted), draft.key_size() == key_size(number)
  proved require every pin: Pin { draft.has(pin) == is_wanted(pin, number, wanted) }
  proved require number <= marks.long_size, has_no_records(ledger, number)

  claim is_on_the_way(ledger, wanted) and keeps_other_groups(old ledger, ledger, number)
  claim result.has_only(ledger, number)
  claim every connection, pin in wanted {
    if group_of(connection.size) == number { result.finds(pin, ledger) }
  }

  size = key_size(number)
  if draft.is_empty() {
    return Group { cells: Cells.empty(), records: Records.blank(0, size) }
  }

  pages = draft.into_pages()
  hashes = pages.map(page => page.hashes[..])
  proof sum_bounds(hashes, page => page.size, 0, drafts.page_size)
  cells = Cells.of(hashes)
  var group = Group { records: Records.blank(cells.count(), size), cells }
  spec all = pages
  spec blank = group
  spec start = ledger
  for done, page in take pages {
    invariant identical(group.cells, blank.cells) and group.is_filling(ledger, number, wanted)
    invariant keeps_other_groups(start, ledger, number)
    invariant every earlier in all[..done] {
      every pin in earlier.pins { group.finds(pin, ledger) }
    }

    group.place_all(page, size, edit ledger, proof_only(number), wanted)
  }

  group
}

fn Group.place_all(
  edit self,
  page: Page,
  size: KeySize,
  edit ledger: Ledger,
  number: ProofOnly<Size>,
  wanted: ProofOnly<PinMap>,
) {
  proved require @is_filling(ledger, number, wanted)
  proved require size == key_size(number), size == page.records.key_size
  proved require every pin in page.pins { is_wanted(pin, number, wanted) }
  proved require every hash in page.hashes { @cells.rank_of(hash) is not none }

  claim identical(@cells, old @cells) and @is_filling(ledger, number, wanted)
  claim keeps_other_groups(old ledger, ledger, number)
  claim every pin in page.pins { @finds(pin, ledger) }
  claim every pin: Pin {
    if (old self).finds(pin, old ledger) { @finds(pin, ledger) }
  }

  for i in 0..page.hashes.size { @place(page, i, size, edit ledger, number, wanted) }
}

// Puts a drafted record in its cell, or spills it if that's taken.
inline fn Group.place(
  edit self,
  page: Page,
  i: Size,
  size: KeySize,
  edit ledger: Ledger,
  number: ProofOnly<Size>,
  wanted: ProofOnly<PinMap>,
) {
  proved require @is_filling(ledger, number, wanted)
  proved require size == key_size(number), size == page.records.key_size
  proved require i < page.pins.size and is_wanted(page.pins[i], number, wanted)
  proved require @cells.rank_of(page.hashes[i]) is not none

  claim identical(@cells, old @cells) and @is_filling(ledger, number, wanted)
  claim keeps_other_groups(old ledger, ledger, number)
  claim @finds(page.pins[i], ledger)
  claim every pin: Pin {
    if (old self).finds(pin, old ledger) { @finds(pin, ledger) }
  }

  spec pin = page.pins[i]
  proof if not ledger.pins.has(pin.connection) {
    part_is_smaller(ledger.pins, wanted, pin.connection)
  }

  rank = @cells.rank(page.hashes[i]) else never
  mark = @records.mark(rank, size)
  if marked_position(page.records.mark(i, size)) is some(position) {
    if mark == marks.vacant {
      @records.copy_in(rank, size, page.records, i)
      ledger.add_recorded(position, proof_only(pin))
      return
    }

    connection = page.records.key(i, size)
    if marked_position(mark) is not none and @records.has_key(rank, size, connection) { return }
    ledger.spill(connection, position, proof_only(pin))
  }

  // The pin is in the ledger's Map by now, and marking its cell disturbs no other pin.
  prove @has_only(ledger, number) and ledger.spilled.has(pin.connection)
  @records.set_mark(rank, size, marks.with_spill(mark))
  prove @has_only(ledger, number)
  prove every other: Pin {
    if (old self).finds(other, old ledger) { @finds(other, ledger) }
  }

  prove @finds(pin, ledger)
}

// If this is false, no connection with this size and hash is pinned.
pub inline fn Pins.might_have(self, size: Size, hash: u64) -> Bool {
  claim every connection, pin in @all() {
    if connection.size == size and pin.hash == hash { result }
  }

  group = @groups.get(group_of(size)) else return false
  group.cells.locate(u32.wrap(hash)).is_used
}

// Starts to fetch the record that `get` would read.
pub inline fn Pins.prefetch(self, size: Size, hash: u64) {
  group = @groups.get(group_of(size)) else return
  group.records.prefetch(group.cells.locate(u32.wrap(hash)).rank, key_size(size))
}

// Returns the position that a connection is pinned to.
pub inline fn Pins.get(self, connection: [u8], hash: u64) -> Int? {
  proved require @agrees_on_hash(connection, hash)

  claim result == @all().get(connection)?.position

  group = try @groups.get(group_of(connection.size))
  size = key_size(connection.size)
  rank = try group.cells.rank(u32.wrap(hash))
  mark = group.records.mark(rank, size)
  if group.records.has_key(rank, size, connection) and marked_position(mark) is some(position) {
    return position
  }

  if not has_spilled(mark) { return none }
  try @ledger.spilled.get(connection)
}

// Drops a connection's pin, if it has one.
pub inline fn Pins.remove(edit self, connection: [u8], hash: u64) {
  proved require @agrees_on_hash(connection, hash)

  claim @all() == (old self).all().without(connection)
  claim @machine_count() == (old self).machine_count()

  edit group = @groups.get(group_of(connection.size)) else return
  size = key_size(connection.size)
  rank = group.cells.rank(u32.wrap(hash)) else return
  mark = group.records.mark(rank, size)
  if group.records.has_key(rank, size, connection) and marked_position(mark) is some(position) {
    group.records.set_mark(rank, size, marks.without_position(mark))
    @ledger.remove_recorded(connection, position)
  } else if has_spilled(mark) {
    @ledger.remove_spilled(connection)
  }
}

pub fn Pins.count(self) -> Int {
  claim result == @all().size()

  @ledger.total()
}

pub fn Pins.count_at(self, position: Int) -> Int {
  proved require 0 <= position < @machine_count()

  claim result == ledger.count_at(@all(), position)

  @ledger.count_at(position)
}

// The claims above are written in these terms.

pub spec fn Pins.all(self) -> PinMap { @ledger.pins }

pub spec fn Pins.machine_count(self) -> Int { @ledger.machine_count() }

// Whether a connection has no pin, or has one that was added with this hash.
pub spec fn Pins.agrees_on_hash(self, connection: [u8], hash: u64) -> Bool {
  @all().get(connection) is none or @all().get(connection)?.hash == hash
}
