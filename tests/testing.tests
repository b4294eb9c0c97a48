// Test steps, and what a pass finds while the heap is in use.
import badheap { Affected, Heap, Region, Report, StuckAt, region_bytes }
import ./helpers { affected, finish_pass }

test "one pass finds a fault in free space, in a block and in the bookkeeping" {
  var heap = Heap(Region(4096))
  block = heap.allocate(1000)
  heap.simulate_fault(1500, 1, :zero)
  heap.simulate_fault(777, 6, :one)
  heap.simulate_fault(4000, 3, each(StuckAt.all))
  expect finish_pass(edit heap)
    == Report { new_faults: [1500, 777, 4000], affected: [affected(block, [777], :move_to(1504))] }

  // The reminder comes again until the block has moved.
  expect finish_pass(edit heap) == Report { affected: [affected(block, [777], :move_to(1504))] }
  expect heap.relocate(block, 1504) == Report {} and finish_pass(edit heap) == Report {}
}

test "a pass adds up the flaws that a block has in different steps" {
  var heap = Heap(Region(4096))
  block = heap.allocate(1000, :tolerates(2))
  _ = heap.report_faults([191, 192])
  expect finish_pass(edit heap) == Report {}
  _ = heap.report_faults([999])
  expect finish_pass(edit heap).affected == [affected(block, [191, 192, 999], :move_to(1008))]
}

test "a step marches no more than its budget" {
  var region = Region(8192)
  region.write(0, [0x5a; 8192])
  var heap = Heap(region)
  budget = each(192, 200, 1024, 3000)
  _ = heap.test_step(budget)
  marched = region_bytes(heap)[..heap.free_bytes()].count(byte => byte != 0x5a)
  expect marched == budget - budget % 16
}

test "a step reads only part of a large block" {
  var heap = Heap(Region(32_768))
  _ = heap.allocate(28_000)
  for _ in 0..28 { _ = heap.test_step(1000) }
  expect heap.passes() == 0
}

test "a block in which several bytes changed has to move, however tolerant it is" {
  var heap = Heap(Region(4096))
  block = heap.allocate(64, :tolerates(9))
  for address in [3, 50] { heap.simulate_fault(address, 0, :one) }
  suspect = Affected { block, flaws: [], is_suspect: true, advice: :move_to(64) }
  expect finish_pass(edit heap).affected == [suspect] and heap.plan_moves().affected == [suspect]

  _ = heap.relocate(block)
  expect finish_pass(edit heap) == Report { new_faults: [3, 50] }
}

test "two failed bytes don't get the sound one between them blamed" {
  var heap = Heap(Region(4096))
  block = heap.allocate(64, :tolerates(1))
  for address in [0, 62] { heap.simulate_fault(address, 0, :one) }
  suspect = Affected { block, flaws: [], is_suspect: true, advice: :move_to(64) }
  expect finish_pass(edit heap) == Report { affected: [suspect] }
}

test "three failed bytes don't hide each other" {
  var heap = Heap(Region(4096))
  block = heap.allocate(64)
  _ = heap.write(block, [2; 64])
  for address in [0, 62] { heap.simulate_fault(address, 0, :one) }
  heap.simulate_fault(31, 1, :zero)
  expect finish_pass(edit heap).affected.map(entry => entry.block) == [block]
}

test "a suspect block stays so when a later fault in it is located" {
  var heap = Heap(Region(4096))
  block = heap.allocate(64, :tolerates(9))
  for address in [3, 50] { heap.simulate_fault(address, 0, :one) }
  _ = finish_pass(edit heap)
  heap.simulate_fault(20, 0, :one)
  expect finish_pass(edit heap).affected
    == [Affected { block, flaws: [20], is_suspect: true, advice: :move_to(64) }]
}

test "a block that's written between every two steps is still tested" {
  var heap = Heap(Region(4096))
  block = heap.allocate(2000)
  heap.simulate_fault(1999, 0, :one)
  var found = List<Int>()
  for n in 0..30 {
    _ = heap.write(block, [u8(n); 1000], offset: n * 10)
    found += heap.test_step(192).new_faults
  }

  expect found == [1999]
}

test "a block is still tested while others are freed between every two steps" {
  var heap = Heap(Region(4096))
  _ = heap.allocate(2000)
  heap.simulate_fault(1999, 0, :one)
  var found = List<Int>()
  for _ in 0..30 {
    heap.free(heap.allocate(16))
    found += heap.test_step(192).new_faults
  }

  expect found == [1999]
}

test "testing gets past a frame that's allocated afresh for each step" {
  var heap = Heap(Region(8192))
  heap.simulate_fault(8000, 0, :one)
  for _ in 0..100 {
    frame = heap.allocate(2000)
    _ = heap.test_step()
    heap.free(frame)
  }

  expect heap.passes() > 0 and heap.known_faults() == [8000]
}

test "a flaw that a block was given isn't later taken for damage" {
  var heap = Heap(Region(4096))
  for address in [3, 9] { heap.simulate_fault(address, 0, :one) }
  block = heap.allocate(16, :tolerates(2))
  expect heap.flaws(block) == [3, 9] and finish_pass(edit heap) == Report { new_faults: [3, 9] }
}

test "a block may be freed or moved partway through its test" {
  var heap = Heap(Region(4096))
  block = heap.allocate(1000)
  _ = heap.write(block, [1; 1000])
  heap.simulate_fault(0, 1, :one)
  for _ in 0..each(0..24) { _ = heap.test_step(192) }
  if each(true, false) {
    _ = heap.relocate(block)
  } else {
    heap.free(block)
    _ = heap.allocate(10)
  }

  expect finish_pass(edit heap).affected.is_empty() and heap.known_faults() == [0]
}

type Habit = keep | write | move | replace | regrow

test "a pass ends in time, whatever is done to each block between steps" (users: [(Habit, u8); 4]) {
  var heap = Heap(Region(8192))
  var owned = users.map(((_, size)) => heap.allocate(1024 - 4 * Int(size)))

  // This is twice the steps that the region's bytes would need.
  for _ in 0..2 * 8192 / 192 {
    _ = heap.test_step(192)
    for at, (habit, _) in users {
      bytes = copy heap.read(owned[at])
      match habit {
        :keep => {}
        :write => _ = heap.write(owned[at], bytes)
        :move => _ = heap.relocate(owned[at])
        :regrow => for size in [bytes.size / 8, bytes.size] { heap.resize(owned[at], size) }
        :replace => {
          heap.free(owned[at])
          owned[at] = heap.allocate(bytes.size)
        }
      }
    }
  }

  expect heap.passes() > 0
}
