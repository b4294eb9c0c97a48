// Shrinking and growing a block where it is.
import badheap { Affected, Heap, Region, Report, page_bytes }
import random
import ./helpers { affected, finish_pass, heap_of_sevens, sevens }

test "a block that shrinks frees its spare cells, and keeps one at least" {
  var (heap, _, b, _) = heap_of_sevens()
  heap.resize(b, 20)
  expect heap.read(b) == sevens(20) and heap.free_bytes() == 1456
  heap.resize(b, 200)
  expect heap.read(b) == sevens(20, zeros: 180)
  heap.resize(b, 0)
  expect heap.read(b).is_empty() and heap.address(b) == 112 and heap.free_bytes() == 1472
  expect heap.write(b, [1]) fails :out_of_range
  expect finish_pass(edit heap) == Report {}
}

test "a block that has shrunk moves at its new size" {
  var (heap, _, b, _) = heap_of_sevens()
  heap.resize(b, 20)
  expect heap.relocate(b) == Report {} and heap.address(b) == 144 and heap.read(b) == sevens(20)
}

test "a shrink doesn't hide damage in the bytes that are kept" {
  var (heap, a, _, _) = heap_of_sevens()
  heap.simulate_fault(5, 3, :one)
  heap.resize(a, 50)
  expect finish_pass(edit heap)
    == Report { new_faults: [5], affected: [affected(a, [5], :move_to(384))] }
}

test "a changed byte that's cut off is a known fault, and isn't held against the block" {
  var (heap, a, _, _) = heap_of_sevens()
  fault = each(50, 63, 64, 99)
  heap.simulate_fault(fault, 0, :zero)
  heap.resize(a, 50)
  expect heap.known_faults() == [fault] and finish_pass(edit heap) == Report { new_faults: [fault] }
}

test "several changed bytes make a block suspect after a shrink, unless nothing is kept" {
  var (heap, a, _, _) = heap_of_sevens()
  for address in [5, 70] { heap.simulate_fault(address, 3, :one) }
  size = each(0, 5, 6, 71)
  heap.resize(a, size)
  expect finish_pass(edit heap).affected.map(entry => entry.is_suspect).has(true) == (size > 0)
}

test "a block that shrinks partway through its test is judged by what it keeps" {
  var heap = Heap(Region(4096))
  block = heap.allocate(1000)
  _ = heap.write(block, sevens(1000))
  _ = heap.report_faults([300])
  for _ in 0..each(0..24) { _ = heap.test_step(192) }
  heap.resize(block, each(0, 100, 192, 300))
  if each(true, false) { heap.resize(block, 300) }
  for _ in 0..2 { expect finish_pass(edit heap) == Report {} }
}

test "a block grows within its last cell, and not into its neighbor" {
  var (heap, a, _, _) = heap_of_sevens()
  heap.resize(a, 100)
  expect heap.read(a) == sevens(100) and heap.free_bytes() == 1280
  heap.resize(a, 112)
  expect heap.read(a) == sevens(100, zeros: 12) and heap.free_bytes() == 1280
  expect heap.resize(a, 113) fails :no_room
  expect heap.read(a) == sevens(100, zeros: 12) and finish_pass(edit heap) == Report {}
}

test "a block grows over a neighbor that was freed" {
  var (heap, a, b, _) = heap_of_sevens()
  heap.free(b)
  heap.resize(a, 320)
  expect heap.address(a) == 0 and heap.read(a) == sevens(100, zeros: 220)
  expect heap.free_bytes() == 1280
  expect heap.resize(a, 321) fails :no_room
  expect heap.resize(b, each(0, 200, 201)) fails :unknown_block
  expect finish_pass(edit heap) == Report {}
}

test "a block grows as far as a page" {
  var (heap, _, _, c) = heap_of_sevens()
  expect heap.resize(c, each(1345, 1 << 32, 1 << 56)) fails :no_room
  heap.resize(c, 1344)
  expect heap.free_bytes() == 0 and heap.write(c, [1], offset: 1343) == Report {}
  expect finish_pass(edit heap) == Report {}
}

test "a block grows as far as the region's last whole cell" {
  var heap = Heap(Region(each(4096, 4100)))
  block = heap.allocate(32, :tolerates(1))
  _ = heap.report_faults([4070])
  _ = heap.relocate(block, 4048)
  heap.resize(block, 48)
  expect heap.address(block) == 4048
  expect heap.resize(block, each(49, 52, 2000)) fails :no_room
}

test "a log grows where there's no room for a copy of it" {
  var heap = Heap(Region(65_536))
  log = heap.allocate(40_000)
  heap.resize(log, 41_000)
  expect heap.address(log) == 0 and heap.free_bytes() == 21_264
}

test "a strict block grows up to a known bad byte, and not over it" {
  var (heap, _, _, c) = heap_of_sevens()

  // These are in its own last cell, at the start of the next one, and further on.
  offset = each(50, 60, 64, 500)
  _ = heap.report_faults([320 + offset])
  free = heap.free_bytes()
  expect heap.resize(c, each(offset + 1, 600)) fails :no_room
  expect heap.read(c) == sevens(50) and heap.free_bytes() == free
  heap.resize(c, offset)
  expect heap.flaws(c).is_empty() and finish_pass(edit heap) == Report {}
}

test "a tolerant block grows over as many flaws as it has left to allow" {
  var heap = Heap(Region(4096), known_bad: [5, 200, 300])
  block = heap.allocate(100, :tolerates(2))
  expect heap.resize(block, 301) fails :no_room
  heap.resize(block, 300)
  expect heap.flaws(block) == [5, 200]
  expect heap.resize(block, 301) fails :no_room
}

test "a block with too many flaws can grow over sound bytes, and is fit once they're cut off" {
  var (heap, _, _, c) = heap_of_sevens()
  _ = heap.report_faults([360])
  heap.resize(c, 80)
  expect heap.plan_moves().affected == [affected(c, [40], :move_to(400))]
  heap.resize(c, 40)
  expect heap.plan_moves() == Report {} and finish_pass(edit heap) == Report {}
}

test "a fault that shows as the added bytes are cleared refuses a strict block" {
  var (heap, _, _, c) = heap_of_sevens()
  (fault, size) = each((375, 60), (375, 600), (375, 1344), (800, 600))
  heap.simulate_fault(fault, 0, :one)
  expect heap.resize(c, size) fails :no_room
  expect heap.read(c) == sevens(50) and heap.free_bytes() == 1280 - page_bytes
  expect finish_pass(edit heap) == Report { new_faults: [fault] }
}

test "a flaw that a block grew over isn't later taken for damage" {
  var heap = Heap(Region(4096))
  block = heap.allocate(10, :tolerates(2))
  for address in [12, 50] { heap.simulate_fault(address, 0, :one) }
  heap.resize(block, 100)
  expect heap.flaws(block) == [12, 50] and finish_pass(edit heap) == Report { new_faults: [12, 50] }
}

test "growing doesn't hide damage" {
  var (heap, _, _, c) = heap_of_sevens()
  heap.simulate_fault(325, 3, :one)
  heap.resize(c, 80)
  expect finish_pass(edit heap)
    == Report { new_faults: [325], affected: [affected(c, [5], :move_to(400))] }
}

test "a suspect block stays so at any size" {
  var (heap, _, _, c) = heap_of_sevens()
  for address in [340, 350] { heap.simulate_fault(address, 3, :one) }
  _ = finish_pass(edit heap)
  heap.resize(c, each(0, 10, 50, 100))
  expect heap.plan_moves().affected[0].is_suspect and finish_pass(edit heap).affected[0].is_suspect
}

test "a block that's cut and regrown between every two steps is still tested" {
  var heap = Heap(Region(4096))
  block = heap.allocate(2000)
  heap.simulate_fault(5, 0, :one)
  kept = each(6, 192, 1000, 1999)
  var listed = List<Affected>()
  for _ in 0..50 {
    for size in [kept, 2000] { heap.resize(block, size) }
    listed += heap.test_step(192).affected
  }

  expect heap.passes() > 0 and heap.known_faults() == [5]
  expect listed.size > 0 and listed.all(entry => entry.flaws == [5] and not entry.is_suspect)
}

test "wherever testing has got to, resizing neither hides nor invents a changed byte" (seed: u32) {
  for steps in 0..30 {
    var heap = Heap(Region(4096)), rng = random.new(seed)
    size = rng.between(1, 2000)
    block = heap.allocate(size, :tolerates(1))
    _ = heap.write(block, sevens(size))
    for _ in 0..steps { _ = heap.test_step(192) }

    fault = rng.below(size)
    heap.simulate_fault(fault, 0, :zero)
    sizes = List.filled_by(3, _ => rng.below(2000))
    for next in sizes { heap.resize(block, next) }
    (first, second) = (finish_pass(edit heap), finish_pass(edit heap))
    is_kept = sizes.all(next => fault < next)
    expect first.new_faults + second.new_faults == [fault]
    expect first.affected + second.affected
      == if is_kept { [affected(block, [fault], :stay)].list() } else { [] }
  }
}
