// Why a write to one record leaves the others alone.

part of records

proof fn record_is_there(bytes: [u8], size: Int, list: [Record], index: Int) {
  require is_packed(bytes, size, list), 0 <= index < list.size, list[index].key.size == size

  claim is_at(bytes, index * (size + mark_size), list[index])
}

proof fn zeros_are_packed(bytes: [u8], size: Int, list: [Record]) {
  require size >= 0, bytes.size == list.size * (size + mark_size), every byte in bytes { byte == 0 }
  require every record in list { record.key == repeated_byte(0, size) and record.mark == 0 }

  claim is_packed(bytes, size, list)
}

proof fn one_is_added(before: [u8], after: [u8], size: Int, list: [Record], record: Record) {
  require is_packed(before, size, list), record.key.size == size
  require after == before + record.key + [u8.wrap(record.mark), u8.wrap(record.mark >> 8)]

  claim is_packed(after, size, list + [record])
}

proof fn one_is_replaced(
  before: [u8],
  after: [u8],
  size: Int,
  list: [Record],
  index: Int,
  record: Record,
) {
  spec start = index * (size + mark_size)

  require is_packed(before, size, list), every other in list { other.key.size == size }
  require 0 <= index < list.size, record.key.size == size
  require after.size == before.size, is_at(after, start, record)
  require every at in 0..after.size {
    start <= at < start + size + mark_size or after[at] == before[at]
  }

  claim is_packed(after, size, list.with_item_at(index, record))
}
