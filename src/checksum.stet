// A checksum that can be worked out in pieces, updated after a write, and that points to the
// culprit when one byte has changed. It's how a live block is tested without writing to it.

// Each is a wrapping sum of the bytes: as they are, times their offsets, and times a hash of those.
pub data Checksum { plain: u32 = 0, weighted: u64 = 0, hashed: u32 = 0 }

// The share of a block's checksum for these bytes, which start at `offset` in the block.
pub simd fn Checksum.of(bytes: [u8], offset: Size = 0) -> Checksum {
  require offset + bytes.size < 1 << 32

  var total = Checksum {}
  for start in 0..bytes.size by piece_size {
    piece = bytes[start..min(start + piece_size, bytes.size)]
    total = total.plus(of_piece(piece, u32(offset + start)))
  }

  total
}

// Counted from the start of a piece this small, the weighted sum fits in a vector's 32-bit lanes.
const piece_size = 4096

inline fn of_piece(piece: [u8], offset: u32) -> Checksum {
  require piece.size <= piece_size

  var plain: u32 = 0, weighted: u32 = 0, hashed: u32 = 0
  for at, byte in piece {
    plain = plain +% u32(byte)
    weighted = weighted +% u32(byte) *% u32(at)
    hashed = hashed +% u32(byte) *% scramble(offset +% u32(at))
  }

  Checksum { plain, weighted: u64(weighted) + u64(plain) * u64(offset), hashed }
}

// This has to be far from linear, or changes that fool the weighted sum would fool the hashed one
// too. It ends with MurmurHash3's mixer.
inline fn scramble(position: u32) -> u32 {
  var mixed = position *% 0x9e37_79b1 +% 0x7f4a_7c15
  mixed = (mixed ^ (mixed >> 16)) *% 0x85eb_ca6b
  mixed = (mixed ^ (mixed >> 13)) *% 0xc2b2_ae35
  (mixed ^ (mixed >> 16)) | 1
}

pub fn Checksum.plus(self, other: Checksum) -> Checksum {
  Checksum {
    plain: @plain +% other.plain,
    weighted: @weighted +% other.weighted,
    hashed: @hashed +% other.hashed,
  }
}

pub fn Checksum.minus(self, other: Checksum) -> Checksum {
  Checksum {
    plain: @plain -% other.plain,
    weighted: @weighted -% other.weighted,
    hashed: @hashed -% other.hashed,
  }
}

// The checksum of a block's first `size` bytes.
pub data Tally { size: Int = 0, checksum: Checksum = Checksum {} }

// Takes out the bytes at this offset, which are about to be written over. If they're all of its
// bytes, any damage that it showed goes with them.
pub fn Tally.remove(edit self, bytes: [u8], offset: Size) {
  if offset >= @size { return }
  replaces_all = offset == 0 and bytes.size >= @size
  @checksum = if replaces_all { Checksum {} } else { @checksum.minus(@share_of(bytes, offset)) }
}

pub fn Tally.add(edit self, bytes: [u8], offset: Size) {
  if offset < @size { @checksum = @checksum.plus(@share_of(bytes, offset)) }
}

fn Tally.share_of(self, bytes: [u8], offset: Size) -> Checksum {
  Checksum.of(bytes.first_items(@size - offset), offset)
}

pub type Damage = intact | one_byte(Int) | several_bytes

// Compares what a block of this size holds with what was stored in it.
pub fn diagnose(found: Checksum, stored: Checksum, size: Int) -> Damage {
  claim if result is :one_byte(offset) { 0 <= offset < size }

  if found == stored { return :intact }

  // If just one byte changed, `plain` is its change, and `weighted` is that times its offset.
  difference = found.minus(stored)
  change = Int(i32.wrap(difference.plain))
  if not 1 <= change.abs() <= 255 { return :several_bytes }
  weighted = if change > 0 { difference.weighted } else { 0 -% difference.weighted }
  offset = weighted / u64(change.abs())
  is_one_byte = weighted % u64(change.abs()) == 0
    and offset < u64(size)
    and difference.hashed == difference.plain *% scramble(u32(offset))
  if is_one_byte { :one_byte(Int(offset)) } else { :several_bytes }
}
