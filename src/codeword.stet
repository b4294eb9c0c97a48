// The error-correcting code for bookkeeping. A word is stored as its 8 bytes and their CRC-32C.
import crc

pub const stored_size = 12
const stored_bits = stored_size * 8

pub type Codeword = [u8; stored_size]

pub spec fn can_only_read_as(stored: [u8], word: u64) -> Bool {
  stored.size == stored_size and (decode(stored) else word) == word
}

pub inline fn encode(word: u64) -> Codeword {
  claim decode(result) == word

  var stored = [u8(0); stored_size]
  stored.store_le64(0, word)
  stored.store_le32(8, crc.crc32c(0, word.le_bytes()))
  prove stored.load_le32(8) == crc.crc32c(0, stored[..8])
  prove syndrome(stored) == 0
  stored
}

// Corrects any damage to one byte, or any two wrong bits. Returns none for worse.
pub inline fn decode(stored: [u8]) -> u64? {
  require stored.size == stored_size

  word = stored.load_le64(0)
  mismatch = syndrome(stored)
  if mismatch == 0 { word } else { word ^ (try corrections.get(mismatch)) }
}

// A CRC is linear, so this depends only on which bits are wrong, and not on the word.
inline fn syndrome(stored: [u8]) -> u32 {
  require stored.size == stored_size

  crc.crc32c(0, stored[..8]) ^ stored.load_le32(8)
}

// The bits to flip in a word, for each syndrome that can be corrected.
const corrections = list_corrections()

fn list_corrections() -> Map<u32, u64> {
  var flips = Map<u32, u64>()
  for at in 0..stored_size {
    for damage in 1..256 {
      var stored = encode(0)
      stored[at] ^= u8(damage)
      flips[syndrome(stored)] = stored.load_le64(0)
    }
  }

  for first in 0..stored_bits {
    for second in 0..first {
      var stored = encode(0)
      for bit in [first, second] { stored[bit / 8] ^= u8(1) << (bit % 8) }
      flips[syndrome(stored)] = stored.load_le64(0)
    }
  }

  flips
}
