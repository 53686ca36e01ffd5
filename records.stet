// A list of records that are packed with no gaps. Each is a key and then a mark of two bytes.
//
// The keys in one list are all of one size. That isn't stored: each call is told it, so that it can
// be a constant in the code for the usual connections.

part proofs/records

const mark_size = 2

pub const max_key_size = 63
pub type KeySize = Int where 0 <= it <= max_key_size

pub data Record { key: List<u8>, mark: u16 }

pub type Records {
  bytes: List<u8>,
  pub readonly key_size: ProofOnly<KeySize>,
  // What the bytes stand for.
  pub readonly list: ProofOnly<List<Record>>,
}
  claim every record in @list { record.key.size == @key_size }
  claim is_packed(@bytes, @key_size, @list)

// Returns this many records, with keys of zeros and marks of 0.
pub fn Records.blank(count: Size, size: KeySize) -> Records {
  proved require count <= 1 << 32

  claim result.key_size == size and result.list.size == count
  claim every record in result.list { record.mark == 0 }

  bytes = List.filled(count * (size + mark_size), u8(0))
  spec list = range_list(0, count).map(_ => Record { key: repeated_byte(0, size), mark: 0 })
  Records { bytes, key_size: proof_only(size), list: proof_only(list) }
}

// Returns an empty list for keys of the same size, with room for as many as this has.
pub fn Records.with_same_room(self) -> Records {
  claim result.key_size == @key_size and result.list.is_empty()

  var bytes = List<u8>()
  bytes.reserve(@bytes.size)
  Records { bytes, key_size: @key_size, list: proof_only([]) }
}

pub inline fn Records.key(self, index: Int, size: KeySize) -> [u8] {
  proved require size == @key_size, 0 <= index < @list.size

  claim result == @list[index].key

  @bytes.chunk(index, size + mark_size)[..size]
}

pub inline fn Records.mark(self, index: Int, size: KeySize) -> u16 {
  proved require size == @key_size, 0 <= index < @list.size

  claim result == @list[index].mark

  @bytes.chunk(index, size + mark_size).load_le16(size)
}

pub inline fn Records.has_key(self, index: Int, size: KeySize, key: [u8]) -> Bool {
  proved require size == @key_size, 0 <= index < @list.size

  claim result == (@list[index].key == key)

  same_bytes(@key(index, size), key)
}

// Starts to fetch a record. The index needn't be in the list.
pub inline fn Records.prefetch(self, index: Int, size: KeySize) {
  proved require -1 <= index <= 1 << 33

  stride = size + mark_size
  @bytes.prefetch(index * stride)
  @bytes.prefetch(index * stride + stride - 1)
}

pub inline fn Records.push(edit self, key: [u8], mark: u16) {
  proved require key.size == @key_size

  claim @key_size == old @key_size and @list == old @list + [Record { key, mark }]

  @bytes.extend(key)
  @bytes.put_le16(mark)
  @list = proof_only(@list + [Record { key, mark }])
}

pub inline fn Records.set_mark(edit self, index: Int, size: KeySize, mark: u16) {
  proved require size == @key_size, 0 <= index < @list.size

  spec record = Record { key: (old @list)[index].key, mark }
  claim @key_size == old @key_size and @list == (old @list).with_item_at(index, record)

  spec before = @bytes
  @bytes.chunk(index, size + mark_size).store_le16(size, mark)

  // The write stays inside this record, so the others still read the same.
  proof one_is_replaced(before, @bytes, size, @list, index, record)
  @list = proof_only(@list.with_item_at(index, record))
}

// Overwrites a record with the one at `from` in another list.
pub inline fn Records.copy_in(edit self, index: Int, size: KeySize, others: Records, from: Int) {
  proved require size == @key_size, 0 <= index < @list.size
  proved require size == others.key_size, 0 <= from < others.list.size

  claim @key_size == old @key_size and @list == (old @list).with_item_at(index, others.list[from])

  // The bytes that are copied are exactly the other list's record.
  proof record_is_there(others.bytes, size, others.list, from)
  @bytes.chunk(index, size + mark_size).copy_from(others.bytes.chunk(from, size + mark_size))
  @list = proof_only(@list.with_item_at(index, others.list[from]))
}

// This is `a == b`, with no call and just one branch where the size is a constant.
inline fn same_bytes(a: [u8], b: [u8]) -> Bool {
  claim result == (a == b)

  if a.size != b.size or a.size < 8 { return a == b }

  last = a.size - 8
  var difference = a.load_le64(last) ^ b.load_le64(last)
  proof loads_same(a, last, b, last)
  for at in 0..last by 8 {
    invariant if a == b { difference == 0 }
    invariant if difference == 0 { a[..at] == b[..at] and a[last..] == b[last..] }

    proof loads_same(a, at, b, at)
    difference |= a.load_le64(at) ^ b.load_le64(at)
  }

  difference == 0
}

spec fn is_packed(bytes: [u8], size: Int, list: [Record]) -> Bool {
  opaque

  bytes.size == list.size * (size + mark_size)
    and every index, record in list { is_at(bytes, index * (size + mark_size), record) }
}

spec fn is_at(bytes: [u8], start: Int, record: Record) -> Bool {
  end = start + record.key.size
  0 <= start
    and end + mark_size <= bytes.size
    and bytes[start..end] == record.key
    and bytes[end] + 256 * bytes[end + 1] == record.mark
}
