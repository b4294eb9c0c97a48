fn bit_list(word: u64) -> List<Bool> { List.filled_by(64, at => ((word >> at) & 1) == 1) }

fn plain_runs(bits: [Bool]) -> Runs {
  lengths = bits.split_where(bit => not bit).map(run => Int(run.size))
  Runs { first: lengths[0], last: lengths[lengths.size - 1], longest: lengths.max() else 0 }
}

test "runs agree with a count of each bit" (low: u64, high: u64) {
  for (left, right) in [(low, high), (~low, high), (low, ~high), (~low, ~high)] {
    expect Runs.of_word(left) == plain_runs(bit_list(left))
    joined = Runs.of_word(left).followed_by(Runs.of_word(right), 64)
    expect joined == plain_runs(bit_list(left) + bit_list(right))
  }
}

test "every single run is measured and found" {
  for end in 1..=64 {
    for start in 0..end {
      bits = mask(start, end)
      expect bit_list(bits) == List.filled_by(64, at => start <= at < end)
      expect longest_run(bits) == end - start
      expect run_starts(bits, end - start) == u64(1) << start
    }
  }
}
