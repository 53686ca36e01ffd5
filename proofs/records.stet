// Why a write to one record leaves the others alone.

part of records

proof fn record_is_there(bytes: [u8], size: Int, list: [Record], index: Int) {
  require is_packed(bytes, size, list), 0 <= index < list.size, list[index].key.size == size

  claim is_at(bytes, index * (size + mark_size), list[index])
}

proof fn one_is_replaced(
  before: [u8],
  after: [u8],
  size: Int,
  list: [Record],
  index: Int,
  record: Record,
) {
  spec start = index * (size + mark_size)

  require is_packed(before, size, list), every other in list { other.key.size == size }
  require 0 <= index < list.size, record.key.size == size
  require after.size == before.size, is_at(after, start, record)
  require every at in 0..after.size {
    start <= at < start + size + mark_size or after[at] == before[at]
  }

  claim is_packed(after, size, list.with_item_at(index, record))
}
