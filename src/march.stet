// The March C- memory test, which passes zeros and ones up and down a stretch of memory.
import ./region { Region }

// Tests the bytes from `start` on, one for each item of `wrong`, and sets that item to the bits
// that failed. What the stretch held is lost.
pub simd fn march(edit region: Region, start: Size, edit wrong: [u8]) {
  require start + wrong.size <= region.bytes.size

  // It finds every stuck bit and no other, and changes nothing outside the stretch.
  tested claim wrong == region.stuck_bits()[start..start + wrong.size]
  claim region.bytes.size == old region.bytes.size
  claim every address in 0..region.bytes.size {
    start <= address < start + wrong.size or region.bytes[address] == (old region).bytes[address]
  }

  wrong.fill(0)
  for at in 0..wrong.size { region.write_byte(start + at, 0x00) }
  for at in 0..wrong.size { wrong[at] |= flip(edit region, start + at, 0x00) }
  for at in 0..wrong.size { wrong[at] |= flip(edit region, start + at, 0xff) }
  for at in reverse 0..wrong.size { wrong[at] |= flip(edit region, start + at, 0x00) }
  for at in reverse 0..wrong.size { wrong[at] |= flip(edit region, start + at, 0xff) }
  for at in 0..wrong.size { wrong[at] |= region.bytes[start + at] }
}

// Returns the bits of a byte that aren't as expected, and writes the opposite pattern.
inline fn flip(edit region: Region, address: Size, expected: u8) -> u8 {
  require address < region.bytes.size

  wrong = region.bytes[address] ^ expected
  region.write_byte(address, ~expected)
  wrong
}
