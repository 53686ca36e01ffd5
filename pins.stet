// The side table, which says what machine each pinned connection is on.
//
// Pins are only made by an update, so the table is laid out once, with no gaps. Connections are
// grouped by size, and a connection's hash picks one of its group's cells. Most cells are empty, so
// one bit is usually enough to say that a connection isn't pinned. Each cell that's in use has one
// record, which is found by counting the bits before it. The few pins that don't get a record go in
// a Map, so connections whose hashes collide, even on purpose, cost little more than a Map does.

import ./cells { Cells }
import ./records { KeySize, Records }

// Connections of this size or more share one group, whose records have no room for them.
const long_size = records.max_key_size + 1

// A record's key is a connection. Its mark is twice its machine's position plus two, or 0 if the
// record is vacant. One is added if the cell has had pins in the Map.
const has_spilled: u16 = 1
const max_marked_position = (1 << 15) - 2

// A machine is given by its position in the table's list.
pub type Pins {
  groups: List<Group> = [],
  spilled: Map<List<u8>, Int> = Map(),
  // How many pins each machine has.
  counts: List<Int>,
}

type Group { cells: Cells, records: Records }

// The pins that an update has asked for so far. `counts` only has those that are in `spilled`.
pub type Draft {
  groups: List<DraftGroup> = [],
  spilled: Map<List<u8>, Int> = Map(),
  counts: List<Int>,
}

// A group's drafts are kept in pages, since growing one long list would need room for two copies.
type DraftGroup { full_pages: List<Page> = [], last_page: Page }
type Page { hashes: List<u32> = [], records: Records }

const page_size = 1024

pub fn Draft.new(machine_count: Size) -> Draft { Draft { counts: List.filled(machine_count, 0) } }

// Asks for a pin. A connection may be added again, with the same hash and position.
pub inline fn Draft.add(edit self, connection: [u8], hash: u64, position: Int) {
  number = min(connection.size, long_size)
  if number >= @groups.size { add_groups(edit @groups, number) }

  var mark = has_spilled
  if connection.size < long_size and position <= max_marked_position {
    mark = u16(2 * position + 2)
  } else {
    spill(edit @spilled, edit @counts, connection, position)
  }

  edit group = @groups[number]
  if group.last_page.hashes.size == page_size { group.turn_page() }
  group.last_page.hashes.push(u32.wrap(hash))
  group.last_page.records.push(connection[..key_size(connection.size)], mark)
}

fn add_groups(edit groups: List<DraftGroup>, last: Size) {
  for number in groups.size..last + 1 {
    groups.push(DraftGroup { last_page: Page { records: Records.blank(0, key_size(number)) } })
  }
}

fn DraftGroup.turn_page(edit self) {
  var blank = Page { records: @last_page.records.with_same_room() }
  blank.hashes.reserve(page_size)
  @full_pages.push(replace(edit @last_page, blank))
}

fn spill(edit spilled: Map<List<u8>, Int>, edit counts: [Int], connection: [u8], position: Int) {
  if spilled.put(connection, position) is none { counts[position] += 1 }
}

// How many of a connection's bytes its record has.
inline fn key_size(size: Size) -> KeySize {
  if size < long_size { size } else { 0 }
}

inline fn marked_position(mark: u16) -> Int? {
  if mark < 2 { none } else { Int(mark >> 1) - 1 }
}

pub fn Pins.of(take draft: Draft) -> Pins {
  Draft { groups, spilled, counts } = take draft
  var pins = Pins { spilled, counts }
  for size, group in take groups { pins.groups.push(pins.lay_out(group, key_size(size))) }

  pins
}

fn Pins.lay_out(edit self, take draft: DraftGroup, size: KeySize) -> Group {
  if draft.last_page.hashes.is_empty() {
    return Group { cells: Cells.empty(), records: Records.blank(0, size) }
  }

  var pages = take draft.full_pages
  pages.push(take draft.last_page)
  cells = Cells.of(pages.map(page => page.hashes[..]))
  var group = Group { records: Records.blank(cells.count(), size), cells }
  for page in take pages { @place(page, edit group, size) }
  group
}

// Puts each drafted record in its cell, or spills it if that's taken.
fn Pins.place(edit self, page: Page, edit group: Group, size: KeySize) {
  for i, hash in page.hashes {
    rank = group.cells.rank(hash) else panic("its cell is in use")
    mark = group.records.mark(rank, size)
    if marked_position(page.records.mark(i, size)) is some(position) {
      if mark == 0 {
        group.records.copy_in(rank, size, page.records, i)
        @counts[position] += 1
        continue
      }

      connection = page.records.key(i, size)
      if marked_position(mark) is not none and group.records.has_key(rank, size, connection) {
        continue
      }

      spill(edit @spilled, edit @counts, connection, position)
    }

    group.records.set_mark(rank, size, mark | has_spilled)
  }
}

// If this is false, no connection with this size and hash is pinned.
pub inline fn Pins.might_have(self, size: Size, hash: u64) -> Bool {
  group = @groups.get(min(size, long_size)) else return false
  group.cells.locate(u32.wrap(hash)).0
}

// Starts to fetch the record that `get` would read.
pub inline fn Pins.prefetch(self, size: Size, hash: u64) {
  group = @groups.get(min(size, long_size)) else return
  group.records.prefetch(group.cells.locate(u32.wrap(hash)).1, key_size(size))
}

// Returns the position that a connection is pinned to.
pub inline fn Pins.get(self, connection: [u8], hash: u64) -> Int? {
  group = try @groups.get(min(connection.size, long_size))
  size = key_size(connection.size)
  rank = try group.cells.rank(u32.wrap(hash))
  mark = group.records.mark(rank, size)
  if group.records.has_key(rank, size, connection) and marked_position(mark) is some(position) {
    return position
  }

  if (mark & has_spilled) == 0 { return none }
  try @spilled.get(connection)
}

// Drops a connection's pin, if it has one.
pub inline fn Pins.remove(edit self, connection: [u8], hash: u64) {
  edit group = @groups.get(min(connection.size, long_size)) else return
  size = key_size(connection.size)
  rank = group.cells.rank(u32.wrap(hash)) else return
  mark = group.records.mark(rank, size)
  if group.records.has_key(rank, size, connection) and marked_position(mark) is some(position) {
    group.records.set_mark(rank, size, mark & has_spilled)
    @counts[position] -= 1
  } else if (mark & has_spilled) != 0 and @spilled.swap_remove(connection) is some(position) {
    @counts[position] -= 1
  }
}

pub fn Pins.count(self) -> Int { @counts.sum() }

pub fn Pins.count_at(self, position: Int) -> Int { @counts[position] }

// Lists every pin, for claims.
pub spec fn Pins.list(self) -> [([u8], Int)] {
  recorded = range_list(0, min(@groups.size, long_size)).flat_map(size => {
    @groups[size].records.list.filter_map(record => {
      (record.key[..], try marked_position(record.mark))
    })
  })

  recorded + @spilled.keys().map(connection => (connection[..], @spilled[connection]))
}
