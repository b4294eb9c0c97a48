// Facts about the bits of a word.
part of runs

pub proof fn lowest_bit(bits: u64) {
  claim every at in 0..bits.trailing_zeros() { not has_bit(bits, at) }
  claim if bits == 0 { bits.trailing_zeros() == 64 } else { has_bit(bits, bits.trailing_zeros()) }
}

pub proof fn highest_bit(bits: u64) {
  claim every at in bits.bit_width()..64 { not has_bit(bits, at) }
  claim bits == 0 or has_bit(bits, bits.bit_width() - 1)
  claim bits.leading_zeros() == 64 - bits.bit_width()
}

pub proof fn without_lowest_bit(bits: u64) {
  require bits != 0
  claim every at in 0..64 {
    has_bit(bits & (bits - 1), at) == (has_bit(bits, at) and at != bits.trailing_zeros())
  }
}

proof fn shortest_runs(bits: u64) {
  claim marks_runs(u64.max_value(), bits, 0), marks_runs(bits, bits, 1)
  claim has_run(bits, 0), not has_run(bits, 65)
  claim has_run(bits, 1) == (bits != 0)
  claim has_run(bits, 64) == (bits == u64.max_value())

  lowest_bit(bits)

  prove every at in 0..64 {
    if is_run(bits, at, at + 64) { has_bit(bits, at + 63) }
  }
}

proof fn runs_join(bits: u64, first: u64, length: Int, second: u64, more: Int) {
  require 0 <= length < 64, 1 <= more
  require marks_runs(first, bits, length), marks_runs(second, bits, more)
  claim marks_runs(first & (second >> length), bits, length + more)
  claim ((first & (second >> length)) != 0) == has_run(bits, length + more)
}
