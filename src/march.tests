import ./region { StuckAt }

test "a march finds any one stuck bit" {
  var region = Region(8), wrong = [u8(0xff); 4], expected = [u8(0); 4]
  (offset, bit) = (each(0..4), each(0..8))
  region.stick(2 + offset, bit, each(StuckAt.all))
  march(edit region, 2, edit wrong)
  expected[offset] = u8(1) << bit
  expect wrong == expected
}

test "a march finds all the stuck bits in its stretch" (faults: List<(u8, u8, StuckAt)>) {
  var region = Region(256), wrong = [u8(0); 200], expected = [u8(0); 256]
  region.write(0, [0x5a; 256])
  for (address, bit, value) in faults {
    region.stick(address, bit % 8, value)
    expected[address] |= u8(1) << (bit % 8)
  }

  before = copy region.bytes
  march(edit region, 3, edit wrong)
  expect wrong == expected[3..203]
  expect region.bytes[..3] == before[..3] and region.bytes[203..] == before[203..]
}
