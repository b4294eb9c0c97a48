// The March C- memory test, which passes zeros and ones up and down a stretch of memory.
import ./region { Region }

// Tests the bytes from `start` on, one for each item of `wrong`, and sets that item to the bits
// that failed. What the stretch held is lost.
pub simd fn march(edit region: Region, start: Size, edit wrong: [u8]) {
  require start + wrong.size <= region.bytes.size

  // It finds every stuck bit and no other, and changes nothing outside the stretch.
  claim wrong == region.stuck_bits()[start..start + wrong.size]
  claim region.bytes.size == old region.bytes.size
  claim every address in 0..region.bytes.size {
    start <= address < start + wrong.size or region.bytes[address] == (old region).bytes[address]
  }

  wrong.fill(0)
  region.clear(start, wrong.size)
  sweep(edit region, start, edit wrong, :up, 0x00)
  sweep(edit region, start, edit wrong, :up, 0xff)
  sweep(edit region, start, edit wrong, :down, 0x00)
  sweep(edit region, start, edit wrong, :down, 0xff)
  spec before = wrong
  for at in 0..wrong.size {
    invariant every i in 0..wrong.size {
      wrong[i] == if i < at { before[i] | region.bytes[start + i] } else { before[i] }
    }

    wrong[at] |= region.bytes[start + at]
  }
}

type Direction = up | down

// Visits each byte in turn, notes the bits that aren't as expected, and writes the opposite
// pattern.
inline fn sweep(
  edit region: Region,
  start: Size,
  edit wrong: [u8],
  direction: Direction,
  expected: u8,
) {
  require start + wrong.size <= region.bytes.size
  claim region.is_filled(old region, start, start + wrong.size, ~expected)
  claim every i in 0..wrong.size {
    wrong[i] == ((old wrong)[i] | ((old region).bytes[start + i] ^ expected))
  }

  for done in 0..wrong.size {
    invariant if direction is :up {
      region.is_filled(old region, start, start + done, ~expected)
    } else {
      region.is_filled(old region, start + wrong.size - done, start + wrong.size, ~expected)
    }

    invariant every i in 0..wrong.size {
      wrong[i]
        == if (if direction is :up { i < done } else { i >= wrong.size - done }) {
          (old wrong)[i] | ((old region).bytes[start + i] ^ expected)
        } else {
          (old wrong)[i]
        }
    }

    at = if direction is :up { done } else { wrong.size - 1 - done }
    wrong[at] |= region.bytes[start + at] ^ expected
    region.write_byte(start + at, ~expected)
  }
}
