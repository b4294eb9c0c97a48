// Runs of ones in a bitmap, whose lowest bit comes first.
part proofs/runs

// The lengths of the run that a stretch starts with, the one it ends with, and its longest.
pub data Runs { first: Int = 0, last: Int = 0, longest: Int = 0 }

pub spec fn is_run(bits: u64, start: Int, end: Int) -> Bool {
  every at in start..end { has_bit(bits, at) }
}

// Whether `starts` has just the bits at which `length` ones start.
pub spec fn marks_runs(starts: u64, bits: u64, length: Int) -> Bool {
  every at in 0..64 { has_bit(starts, at) == is_run(bits, at, at + length) }
}

pub spec fn has_run(bits: u64, length: Int) -> Bool {
  any at in 0..64 { is_run(bits, at, at + length) }
}

pub inline fn Runs.of_word(bits: u64) -> Runs {
  claim 0 <= result.first <= 64, 0 <= result.last <= 64, 0 <= result.longest <= 64
  claim is_run(bits, 0, result.first), not has_bit(bits, result.first)
  claim is_run(bits, 64 - result.last, 64), not has_bit(bits, 63 - result.last)
  claim has_run(bits, result.longest), not has_run(bits, result.longest + 1)

  proof lowest_bit(~bits)
  Runs {
    first: (~bits).trailing_zeros(),
    last: (~bits).leading_zeros(),
    longest: longest_run(bits),
  }
}

// The runs of two neighboring stretches, each of `span` bits.
pub inline fn Runs.followed_by(self, next: Runs, span: Int) -> Runs {
  Runs {
    first: if @first == span { span + next.first } else { @first },
    last: if next.last == span { span + @last } else { next.last },
    longest: max(max(@longest, next.longest), @last + next.first),
  }
}

// A binary search on the length. Bit i of `ones_4`, say, is set if four ones start there.
fn longest_run(bits: u64) -> Int {
  claim 0 <= result <= 64
  claim has_run(bits, result), not has_run(bits, result + 1)

  proof shortest_runs(bits)
  if bits == 0 { return 0 }
  if bits == u64.max_value() { return 64 }

  ones_2 = bits & (bits >> 1)
  ones_4 = ones_2 & (ones_2 >> 2)
  ones_8 = ones_4 & (ones_4 >> 4)
  ones_16 = ones_8 & (ones_8 >> 8)
  ones_32 = ones_16 & (ones_16 >> 16)
  proof runs_join(bits, ones_2, 2, ones_2, 2)
  proof runs_join(bits, ones_4, 4, ones_4, 4)
  proof runs_join(bits, ones_8, 8, ones_8, 8)
  proof runs_join(bits, ones_16, 16, ones_16, 16)
  var starts = u64.max_value(), length = 0
  for at, ones in [ones_32, ones_16, ones_8, ones_4, ones_2, bits] {
    // `starts` has the runs of the length so far, and the longest is within the steps that are
    // left.
    invariant marks_runs(starts, bits, length)
    invariant has_run(bits, length), not has_run(bits, length + (64 >> at))

    prove 64 >> at == 2 * (32 >> at), 64 >> (at + 1) == 32 >> at
    proof runs_join(bits, starts, length, ones, 32 >> at)
    longer = starts & (ones >> length)
    starts = if longer != 0 { longer } else { starts }
    length += Int(longer != 0) * (32 >> at)
  }

  length
}

// Sets each bit at which `length` ones start.
pub fn run_starts(bits: u64, length: Int) -> u64 {
  require 1 <= length <= 64
  claim marks_runs(result, bits, length)

  var starts = bits, covered = 1
  while covered < length {
    invariant marks_runs(starts, bits, covered)

    step = min(covered, length - covered)
    starts &= starts >> step
    covered += step
  }

  starts
}

// Sets the bits in start..end.
pub inline fn mask(start: Int, end: Int) -> u64 {
  require 0 <= start < end <= 64
  claim every at in 0..64 { has_bit(result, at) == (start <= at < end) }

  (u64.max_value() >> (64 - (end - start))) <<% start
}
