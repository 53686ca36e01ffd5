test "indexes are read back, whether or not they fit in a byte" {
  last = each(0, 255, 256, 70_000)
  indexes = SlotIndexes.of([7, u32(last)])
  expect indexes.get(0) == 7 and indexes.get(1) == last
  expect indexes.get(-1) is none and indexes.get(2) is none
  expect indexes.wide.is_empty() == (last < 256)
}
