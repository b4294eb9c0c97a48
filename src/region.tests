test "sound memory keeps what's written" (values: List<u8>) {
  var region = Region(values.size + 2)
  region.write(1, values)
  expect region.bytes == concat([[0], values, [0]])
}

test "a bit changes as soon as it sticks, and then ignores writes" {
  var region = Region(2)
  region.write(0, [0x00, 0xff])
  region.stick(0, 7, :one)
  region.stick(1, 0, :zero)
  expect region.bytes == [0x80, 0xfe]

  region.write(0, [0x01, 0x03])
  expect region.bytes == [0x81, 0x02]
}
