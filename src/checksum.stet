// A checksum that can be worked out in pieces, updated after a write, and that points to the
// culprit when one byte has changed. It's how a live block is tested without writing to it.

// Each is a wrapping sum of the bytes: as they are, times their offsets, and times a hash of those.
pub data Checksum { plain: u32 = 0, weighted: u64 = 0, hashed: u32 = 0 }

// The share of a block's checksum for these bytes, which start at `offset` in the block.
pub simd fn Checksum.of(bytes: [u8], offset: Size = 0) -> Checksum {
  require offset + bytes.size < 1 << 32

  var plain: u32 = 0, weighted: u64 = 0, hashed: u32 = 0
  for at, byte in bytes {
    position = u32(offset + at)
    plain = plain +% u32(byte)
    weighted = weighted +% (u64(byte) * u64(position))
    hashed = hashed +% u32(byte) *% scramble(position)
  }

  Checksum { plain, weighted, hashed }
}

inline fn scramble(position: u32) -> u32 {
  spread = position *% 0x9e37_79b1
  ((spread ^ (spread >> 15)) *% 0x85eb_ca6b) | 1
}

pub fn Checksum.plus(self, other: Checksum) -> Checksum {
  Checksum {
    plain: @plain +% other.plain,
    weighted: @weighted +% other.weighted,
    hashed: @hashed +% other.hashed,
  }
}

pub fn Checksum.minus(self, other: Checksum) -> Checksum {
  Checksum {
    plain: @plain -% other.plain,
    weighted: @weighted -% other.weighted,
    hashed: @hashed -% other.hashed,
  }
}

pub type Damage = intact | one_byte(Int) | several_bytes

// Compares what a block of this size holds with what was stored in it.
pub fn diagnose(found: Checksum, stored: Checksum, size: Int) -> Damage {
  if found == stored { return :intact }

  // If just one byte changed, `plain` is its change, and `weighted` is that times its offset.
  difference = found.minus(stored)
  change = Int(i32.wrap(difference.plain))
  if not 1 <= change.abs() <= 255 { return :several_bytes }
  weighted = if change > 0 { difference.weighted } else { 0 -% difference.weighted }
  offset = weighted / u64(change.abs())
  is_one_byte = weighted % u64(change.abs()) == 0
    and offset < u64(size)
    and difference.hashed == difference.plain *% scramble(u32(offset))
  if is_one_byte { :one_byte(Int(offset)) } else { :several_bytes }
}
