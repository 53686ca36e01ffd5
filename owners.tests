test "owners are read back, whether or not they fit in a byte" {
  last = each(0, 255, 256, 70_000)
  owners = Owners.of([7, u32(last)])
  expect owners.get(0) == 7 and owners.get(1) == last
  expect owners.get(-1) is none and owners.get(2) is none
  expect owners.wide.is_empty() == (last < 256)
}
