const sample: u64 = 0x0123_4567_89ab_cdef

fn with_wrong_bits(bits: [Int]) -> Codeword {
  var stored = encode(sample)
  for bit in bits { stored[bit / 8] ^= u8(1) << (bit % 8) }
  stored
}

test "a word reads back" (word: u64) { expect decode(encode(word)) == word }

test "any damage to one byte is corrected" {
  for at in 0..12 {
    for value in 0..256 {
      var stored = encode(sample)
      stored[at] = u8(value)
      expect decode(stored) == sample
    }
  }
}

test "any two wrong bits are corrected, and no three give a wrong word" {
  for first in 0..96 {
    for second in 0..first {
      expect decode(with_wrong_bits([first, second])) == sample
      for third in 0..second {
        expected = if first / 8 == third / 8 { some(sample) } else { none }
        expect decode(with_wrong_bits([first, second, third])) == expected
      }
    }
  }
}

test "dead memory isn't taken for a word" { expect decode([u8(each(0x00, 0xff)); 12]) is none }
