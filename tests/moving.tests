// Moving a block to a new home.
import badheap { Heap, Region, Report }
import ./helpers { affected, finish_pass, sevens }

test "a block moves to its proposed home, and keeps its bytes and its handle" {
  var heap = Heap(Region(4096))
  text = "wind 40 knots. ".repeat(80)
  block = heap.allocate(text.size)
  _ = heap.write(block, text)
  free = heap.free_bytes()
  expect heap.relocate(block, 1600) == Report {}
  expect heap.address(block) == 1600 and heap.read(block) == text and heap.free_bytes() == free
}

test "a proposed home that doesn't suit is passed over" {
  var heap = Heap(Region(4096), known_bad: [1000])
  block = heap.allocate(32)
  _ = heap.write(block, [0xff; 32])
  heap.simulate_fault(2000, 4, :zero)
  _ = heap.relocate(block, each(0, 16, 100, 992, 2000, 4000, 4080, -16, Int.max_value() - 15))
  expect heap.address(block) == 32 and heap.read(block) == [0xff; 32]
}

test "a proposed home is taken if the block tolerates its flaws, and only then" {
  var heap = Heap(Region(4096), known_bad: [500, 1000, 1001, 2000, 2001, 2002])
  block = heap.allocate(32, :tolerates(2))
  expect heap.address(block) == 480
  _ = heap.relocate(block, 992)
  expect heap.address(block) == 992 and heap.flaws(block) == [8, 9]
  _ = heap.relocate(block, 2000)
  expect heap.address(block) == 480
}

test "a perfect proposal gives way to a flawed hole that has opened since" {
  var heap = Heap(Region(4096))
  (_, preview) = (heap.allocate(64), heap.allocate(64, :tolerates(1)))
  for entry in heap.report_faults([5, 70, 100]).affected {
    if entry.advice is :move_to(address) { _ = heap.relocate(entry.block, address) }
  }

  expect heap.address(preview) == 0
}

test "a proposed home may end where the region does" {
  var heap = Heap(Region(4096))
  block = heap.allocate(32, :tolerates(1))

  // The first of these moves the top page away, and the second makes a lower flawed hole.
  _ = heap.report_faults([4090, 100])
  _ = heap.relocate(block, 4064)
  expect heap.address(block) == 4064
}

test "a block that can't move stays as it is" {
  var heap = Heap(Region(1024))
  block = heap.allocate(400)
  _ = heap.write(block, [7; 400])
  expect heap.relocate(block) fails :no_room
  expect heap.address(block) == 0 and heap.read(block) == [7; 400]
}

test "a move doesn't hide damage that nobody had noticed" {
  var heap = Heap(Region(2048))
  block = heap.allocate(32)
  heap.simulate_fault(5, 0, :one)
  expect heap.relocate(block) == Report { new_faults: [5], affected: [affected(block, [], :stay)] }
}

test "a move can add to a tolerant block's damage, past what it allows" {
  var heap = Heap(Region(4096))
  for address in [100, 101, 102, 1100, 1101, 1102] { heap.simulate_fault(address, 0, :zero) }
  _ = finish_pass(edit heap)
  block = heap.allocate(208, :tolerates(3))
  expect heap.address(block) == 0
  _ = heap.write(block, sevens(208))
  expect heap.relocate(block).affected == [affected(block, [204, 205, 206], :stay)]
  expect heap.address(block) == 896
  expect heap.read(block) == sevens(100) + [6, 6, 6] + sevens(101) + [6, 6, 6] + sevens(1)
}
