// Runs of ones in a bitmap, whose lowest bit comes first.

// The lengths of the run that a stretch starts with, the one it ends with, and its longest.
pub data Runs { first: Int = 0, last: Int = 0, longest: Int = 0 }

pub inline fn Runs.of_word(bits: u64) -> Runs {
  Runs {
    first: (~bits).trailing_zeros(),
    last: (~bits).leading_zeros(),
    longest: longest_run(bits),
  }
}

// The runs of two neighboring stretches, each of `span` bits.
pub inline fn Runs.followed_by(self, next: Runs, span: Int) -> Runs {
  Runs {
    first: if @first == span { span + next.first } else { @first },
    last: if next.last == span { span + @last } else { next.last },
    longest: max(max(@longest, next.longest), @last + next.first),
  }
}

// A binary search on the length. Bit i of `ones_4`, say, is set if four ones start there.
fn longest_run(bits: u64) -> Int {
  if bits == 0 { return 0 }
  if bits == u64.max_value() { return 64 }

  ones_2 = bits & (bits >> 1)
  ones_4 = ones_2 & (ones_2 >> 2)
  ones_8 = ones_4 & (ones_4 >> 4)
  ones_16 = ones_8 & (ones_8 >> 8)
  ones_32 = ones_16 & (ones_16 >> 16)
  var starts = u64.max_value(), length = 0
  for at, ones in [ones_32, ones_16, ones_8, ones_4, ones_2, bits] {
    longer = starts & (ones >> length)
    starts = if longer != 0 { longer } else { starts }
    length += Int(longer != 0) * (32 >> at)
  }

  length
}

// Sets each bit at which `length` ones start.
pub fn run_starts(bits: u64, length: Int) -> u64 {
  require 1 <= length <= 64

  var starts = bits, covered = 1
  while covered < length {
    step = min(covered, length - covered)
    starts &= starts >> step
    covered += step
  }

  starts
}

// Sets the bits in start..end.
pub inline fn mask(start: Int, end: Int) -> u64 {
  require 0 <= start < end <= 64

  (u64.max_value() >> (64 - (end - start))) <<% start
}
