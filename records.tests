test "a write to one record leaves its neighbors alone" {
  size = each(0, 1, 13, max_key_size)
  (zeros, ones) = (List.filled(size, u8(0)), List.filled(size, u8(255)))
  var drafts = Records.blank(0, size), records = Records.blank(3, size)
  drafts.push(zeros, 7)
  drafts.push(ones, 0xffff)
  records.copy_in(1, size, drafts, 1)
  expect records.key(1, size) == ones and records.mark(1, size) == 0xffff

  records.set_mark(1, size, 0x0102)
  expect records.has_key(1, size, ones) and records.mark(1, size) == 0x0102
  for index in [0, 2] {
    expect records.has_key(index, size, zeros) and records.mark(index, size) == 0
  }
}
