// Simulated memory, in which any bit can get stuck at zero or one.

// The heap keeps addresses and sizes in 32 bits.
pub type RegionSize = Int where 0 <= it < 1 << 32
pub type BitNumber = Int where 0 <= it < 8
pub type StuckAt = zero | one

// `bytes` is what a read returns. `stuck` marks the bits that a write can't change. It's the
// simulation's secret, so the heap has to find faults by writing and reading, as on a real chip.
//
// It's unique, so that a caller can't give it to a heap and then break bits in a mere copy.
pub unique type Region { pub readonly bytes: List<u8>, stuck: List<u8> }
  where stuck.size == bytes.size and bytes.size < 1 << 32

// Makes a region of zeros, with no faults.
pub fn Region.new(size: RegionSize) -> Region {
  Region { bytes: List.filled(size, u8(0)), stuck: List.filled(size, u8(0)) }
}

// Makes a bit take this value now, and keep it whatever is written.
pub fn Region.stick(edit self, address: Size, bit: BitNumber, value: StuckAt) {
  require address < @bytes.size

  mask = u8(1) << bit
  @stuck[address] |= mask
  match value {
    :zero => @bytes[address] &= ~mask
    :one => @bytes[address] |= mask
  }
}

pub spec fn Region.stuck_bits(self) -> [u8] { @stuck }

// What a byte holds after a write.
inline fn written(held: u8, stuck: u8, value: u8) -> u8 { (held & stuck) | (value & ~stuck) }

pub inline fn Region.write_byte(edit self, address: Size, value: u8) {
  require address < @bytes.size

  @bytes[address] = written(@bytes[address], @stuck[address], value)
}

pub inline fn Region.write(edit self, address: Size, values: [u8]) {
  require address + values.size <= @bytes.size
  claim @bytes.size == old @bytes.size, @stuck == old @stuck
  claim every at in 0..@bytes.size {
    @bytes[at]
      == if address <= at < address + values.size {
        written((old @bytes)[at], @stuck[at], values[at - address])
      } else {
        (old @bytes)[at]
      }
  }

  edit bytes = @bytes[address..address + values.size]
  stuck = @stuck[address..address + values.size]
  for at, value in values { bytes[at] = written(bytes[at], stuck[at], value) }
}

pub simd fn Region.clear(edit self, address: Size, size: Size) {
  require address + size <= @bytes.size
  claim @is_filled(old self, address, address + size, 0)

  for at in address..address + size { @write_byte(at, 0) }
}

// Whether this is `before`, with one value written to every byte in start..end.
pub spec fn Region.is_filled(self, before: Region, start: Int, end: Int, value: u8) -> Bool {
  @stuck == before.stuck and every at in 0..@bytes.size {
    @bytes[at]
      == if start <= at < end {
        written(before.bytes[at], @stuck[at], value)
      } else {
        before.bytes[at]
      }
  }
}
