test "a checksum is the sum of its pieces" (front: List<u8>, back: List<u8>) {
  expect Checksum.of(front + back) == Checksum.of(front).plus(Checksum.of(back, front.size))
}

test "one changed byte is located, however large the block" (offset: u32, before: u8, after: u8) {
  size = Int(u32.max_value())
  at = Int(offset) % size
  expected: Damage = if before == after { :intact } else { :one_byte(at) }
  expect diagnose(Checksum.of([after], at), Checksum.of([before], at), size) == expected
}

test "two or three changed bytes aren't taken for one, or for none" {
  stored = Checksum.of([u8(8); 40])
  for first in 0..40 {
    for second in 0..first {
      for (a, b, between) in [(9, 9, 8), (9, 7, 8), (9, 9, 6), (9, 9, 9)] {
        var bytes = [u8(8); 40]
        bytes[(first + second) / 2] = u8(between)
        bytes[first] = u8(a)
        bytes[second] = u8(b)
        expect diagnose(Checksum.of(bytes), stored, 40) == :several_bytes
      }
    }
  }
}

test "no two stuck bits in different bytes are taken for one byte" {
  shares = List.filled_by(8 * 80, bit => Checksum.of([u8(1) << (bit % 8)], bit / 8))
  for bit, share in shares {
    for other in shares[..bit - bit % 8] {
      expect diagnose(share.plus(other), Checksum {}, 1 << 20) == :several_bytes
      expect diagnose(share, other, 1 << 20) == :several_bytes
    }
  }
}

// A chip fails by rows and columns, so its faults come at even distances.
test "changes that cancel in the other two sums still show in the hashed one" (base: u16) {
  for start in Int(base)..Int(base) + 64 {
    for stride in 1..=64 {
      ones = [0, 1, 2, 3].map(n => Checksum.of([1], start + n * stride))
      expect ones[0].plus(ones[2]) != ones[1].plus(ones[1])
      expect ones[0].plus(ones[3]) != ones[1].plus(ones[2])
    }
  }
}

test "a long run of the largest bytes is weighed exactly" {
  expect Checksum.of([u8(255); 20_000]).weighted == 255 * (19_999 * 20_000 / 2)
}

test "a tally keeps up with a write, however much of that it covers" (
  before: [u8; 8],
  bytes: [u8; 3],
) {
  (size, offset) = (each(0..9), each(0..6))
  var after = before
  after[offset..offset + 3].copy_from(bytes)
  var tally = Tally { size, checksum: Checksum.of(before[..size]) }
  tally.remove(before[offset..offset + 3], offset)
  tally.add(bytes, offset)
  expect tally.checksum == Checksum.of(after[..size])
}
