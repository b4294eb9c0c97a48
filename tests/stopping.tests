// A heap that meets a dead word of bookkeeping, and stops.
import badheap { BookkeepingLost, Heap, Region, StuckAt }
import ../src/codeword
import ./helpers { heap_of_sevens, kill_word, sevens }

test "once bookkeeping is lost, nothing changes, but blocks can still be read" {
  var heap = Heap(Region(1024))
  block = heap.allocate(8)
  kill_word(edit heap, 832)

  expect heap.allocate(8) fails BookkeepingLost { address: 832 }
  expect heap.free(block) fails BookkeepingLost { address: 832 }
  expect heap.read(block) == [0; 8]
}

test "a heap that has stopped resizes nothing" {
  var (heap, a, _, _) = heap_of_sevens()
  kill_word(edit heap, 1856)

  expect heap.allocate(8) fails BookkeepingLost { .. }
  expect heap.resize(a, each(0, 100, 112)) fails BookkeepingLost { .. }
  expect heap.read(a) == sevens(100)
}

test "a block isn't handed out if its record didn't hold" {
  var heap = Heap(Region(4096))
  _ = heap.allocate(16)

  // This is the next record's address and size. Its stuck bits agree with the zero that it holds.
  word = heap.page_addresses()[1] + 6 * 12
  for (at, bit) in [(0, 4), (4, 0), (5, 0)] { heap.simulate_fault(word + at, bit, :zero) }
  expect heap.allocate(257) fails BookkeepingLost { .. }
}

test "a record that failed as it was written doesn't lead to another block's bytes" {
  var heap = Heap(Region(4096))
  (block, other) = (heap.allocate(5), heap.allocate(5))
  _ = heap.write(other, "other")

  // These stuck bits leave the address 0 readable, but turn 496 into 16.
  word = heap.page_addresses()[1] + 12
  (meant, misread) = (codeword.encode((5 << 32) | 496), codeword.encode((5 << 32) | 16))
  for at in 0..12 {
    for bit in 0..8 {
      if (((meant[at] ^ misread[at]) >> bit) & 1) == 1 {
        heap.simulate_fault(word + at, bit, StuckAt.all[(misread[at] >> bit) & 1])
      }
    }
  }

  expect heap.address(block) == 0
  expect heap.relocate(block, 496) fails BookkeepingLost { .. }
  expect heap.address(block) == 0 and heap.read(block) == [0; 5]
  expect heap.read(other) == "other"
}

// Sticks the lowest bits of this byte and the next at zero.
fn Heap.fail_two_bytes(edit self, address: Int, bit_count: Int) {
  for at in [address, address + 1] {
    for bit in 0..bit_count { @simulate_fault(at, bit, :zero) }
  }
}

test "a write that stops the heap leaves its block readable" {
  var heap = Heap(Region(2048))
  block = heap.allocate(100)
  heap.fail_two_bytes(1712, 3)
  expect heap.read(block) == [0; 100]
  expect heap.write(block, [13; 99]) fails BookkeepingLost { .. }
  expect heap.address(block) == 0 and heap.read(block).size == 100 and heap.read(block)[99] == 0
  expect heap.free(block) fails BookkeepingLost { .. }
}

test "a move that stops the heap leaves its block readable" {
  var heap = Heap(Region(2048))
  (block, _) = (heap.allocate(100), heap.allocate(768))
  _ = heap.write(block, sevens(100))
  heap.fail_two_bytes(1676, 8)
  expect heap.relocate(block) fails BookkeepingLost { .. }
  expect heap.read(block) == sevens(100)
}

test "a growth that stops the heap leaves its block readable" {
  var heap = Heap(Region(2048))
  block = heap.allocate(100)
  _ = heap.write(block, sevens(100))
  heap.fail_two_bytes(1680, 2)
  expect heap.resize(block, 771) fails BookkeepingLost { .. }
  expect heap.read(block).starts_with(sevens(100))
}
