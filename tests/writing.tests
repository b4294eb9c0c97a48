// Writes, and the damage that they report, replace or leave.
import badheap { Affected, Heap, Region, Report, StuckAt }
import random
import ./helpers { affected, finish_pass, sevens }

test "a write stays inside its block" {
  var heap = Heap(Region(1024))
  block = heap.allocate(5)
  expect heap.write(block, "ridge") == Report {} and heap.write(block, "ng", offset: 2) == Report {}
  expect heap.write(block, "ab", offset: each(-1, 4, Int.max_value())) fails :out_of_range
  expect heap.read(block) == "ringe"
}

test "a write that doesn't hold is reported, with a new home" {
  var heap = Heap(Region(2048))
  block = heap.allocate(32)
  heap.simulate_fault(3, 0, :zero)
  expected = [affected(block, [3], :move_to(32))].list()
  expect heap.write(block, [1; 8]) == Report { new_faults: [3], affected: expected }
  expect heap.write(block, [1; 8]) == Report { affected: expected }
}

test "no write clears a block of suspicion, since its faults are still there" {
  var heap = Heap(Region(4096))
  block = heap.allocate(64, :tolerates(9))
  for address in [3, 50] { heap.simulate_fault(address, 0, :one) }
  _ = finish_pass(edit heap)

  // These bytes agree with the stuck bits, so the write shows nothing.
  expect heap.write(block, List.filled(each(0, 1, 63, 64), u8(1))) == Report {}
  suspect = Affected { block, flaws: [], is_suspect: true, advice: :move_to(64) }
  expect heap.plan_moves().affected == [suspect] and finish_pass(edit heap).affected == [suspect]
}

test "a block that's wholly written again isn't blamed for what it held before" {
  var heap = Heap(Region(4096))
  block = heap.allocate(16)
  heap.simulate_fault(3, 0, :one)
  expect heap.write(block, [1; 16]) == Report {} and finish_pass(edit heap) == Report {}
}

test "a block that's wholly written partway through its test doesn't become suspect" {
  var heap = Heap(Region(4096))
  block = heap.allocate(3000, :tolerates(5))
  for _ in 0..12 { _ = heap.test_step(192) }
  for address in [3, 50] { heap.simulate_fault(address, 0, :one) }
  expect heap.write(block, [2; 3000]).affected == [affected(block, [3, 50], :stay)]
  expect finish_pass(edit heap) == Report {}
}

test "a move doesn't list a block for damage that a partial write has reported" {
  var heap = Heap(Region(2048))
  block = heap.allocate(100)
  heap.simulate_fault(5, 3, :one)
  has_other_damage = each(false, true)
  if has_other_damage { heap.simulate_fault(99, 3, :one) }
  expect heap.write(block, sevens(99))
    == Report { new_faults: [5], affected: [affected(block, [5], :move_to(112))] }
  expect heap.relocate(block)
    == if has_other_damage { Report { affected: [affected(block, [], :stay)] } } else { Report {} }
}

test "damage that a partial write has reported doesn't help to make a block suspect" {
  var heap = Heap(Region(2048))
  block = heap.allocate(100, :tolerates(3))
  heap.simulate_fault(5, 3, :one)
  expect heap.write(block, sevens(99)).new_faults == [5]
  heap.simulate_fault(50, 3, :one)
  expect finish_pass(edit heap)
    == Report { new_faults: [50], affected: [affected(block, [5, 50], :stay)] }
}

test "a fault that a growth found isn't new to the write that first reports it" {
  var heap = Heap(Region(2048))
  block = heap.allocate(10, :tolerates(3))
  heap.simulate_fault(50, 0, :one)
  heap.resize(block, 100)
  heap.simulate_fault(50, 3, :one)
  listed = [affected(block, [50], :stay)].list()
  expect heap.write(block, sevens(99)) == Report { new_faults: [50], affected: listed }
  expect finish_pass(edit heap) == Report { affected: listed }
  expect finish_pass(edit heap) == Report {}
}

test "wherever testing has got to, it has nothing to add to a whole write" (seed: u32) {
  for steps in 0..30 {
    var heap = Heap(Region(4096)), rng = random.new(seed)
    size = rng.between(1, 2000)
    block = heap.allocate(size, :tolerates(3))
    for _ in 0..steps { _ = heap.test_step(192) }
    for _ in 0..rng.below(4) {
      heap.simulate_fault(rng.below(size), rng.below(8), StuckAt.all[rng.below(2)])
    }

    _ = heap.write(block, rng.bytes(size))
    for _ in 0..2 { expect finish_pass(edit heap) == Report {} }
  }
}

// A write of `bytes` at `offset`, in a block of zeros. The byte at `fault` won't hold what it's
// given.
data FailingWrite { size: Int, offset: Int, bytes: List<u8>, fault: Int }

fn FailingWrite.new(edit rng: random.Rng) -> FailingWrite {
  size = rng.between(2, 1500)
  var bytes = rng.bytes(1 + rng.below(size - 1))
  (offset, at) = (rng.below(size - bytes.size + 1), rng.below(bytes.size))
  bytes[at] &= 0xfe
  FailingWrite { size, offset, bytes, fault: offset + at }
}

// Makes the write after some steps of testing, and returns its report and those of the later calls.
fn FailingWrite.reports(self, steps: Int, seed: Int) -> List<Report> {
  var heap = Heap(Region(8192)), rng = random.new(seed)
  block = heap.allocate(@size, :tolerates(rng.below(4)))
  for _ in 0..steps { _ = heap.test_step(192) }
  heap.simulate_fault(@fault, 0, :one)

  var reports: List<Report> = [heap.write(block, @bytes, @offset)]
  expect reports[0].new_faults == [@fault]
  for _ in 0..4 {
    match rng.below(4) {
      0 => heap.simulate_fault(heap.address(block) + rng.below(@size), 3, :one)
      1 => heap.resize(block, rng.below(heap.read(block).size + 1))
      2 => reports.push(heap.relocate(block))
      else => reports.push(finish_pass(edit heap))
    }
  }

  reports + [finish_pass(edit heap), finish_pass(edit heap)]
}

test "after a partial write reports the one changed byte, calls answer as after a whole one" (
  seed: u32,
) {
  var rng = random.new(seed)
  partial = FailingWrite(edit rng)
  var bytes = List.filled(partial.size, u8(0))
  bytes[partial.offset..][..partial.bytes.size].copy_from(partial.bytes)
  whole = FailingWrite { ..partial, offset: 0, bytes }

  // These run from before the block's scan to after it.
  for steps in 44..58 {
    expect partial.reports(steps, seed) == whole.reports(steps, seed)
  }
}

test "a write that finds a fault hides no damage in the bytes that it doesn't write" (seed: u32) {
  var rng = random.new(seed)
  for steps in 0..30 {
    var heap = Heap(Region(4096)), write = FailingWrite(edit rng)
    block = heap.allocate(write.size, :tolerates(3))
    for _ in 0..steps { _ = heap.test_step(192) }

    // A bit that's stuck at zero hasn't changed its byte, and only shows if a one is written.
    stuck_at = rng.below(2)
    write.bytes[write.fault - write.offset] |= u8(1 - stuck_at)
    heap.simulate_fault(write.fault, 0, StuckAt.all[stuck_at])
    unwritten =
      (write.offset + write.bytes.size + rng.below(write.size - write.bytes.size)) % write.size
    heap.simulate_fault(unwritten, rng.below(8), :one)

    expect heap.write(block, write.bytes, write.offset).new_faults == [write.fault]
    listed = finish_pass(edit heap).affected + finish_pass(edit heap).affected
    expect listed.any(entry => entry.is_suspect or entry.flaws.has(unwritten))
  }
}
