// Setting up a heap, and allocating and freeing its blocks.
import badheap { Block, Heap, Need, Region, Report, page_bytes }
import random
import ./helpers { finish_pass }

test "a heap needs room for its bookkeeping, and faults that are in its region" {
  expect Heap(Region(100)) fails :no_room
  expect Heap(Region(1000), known_bad: [each(-1, 1000)]) fails :out_of_range
  expect Heap(Region(1000), known_bad: [999]).known_faults() == [999]
}

test "a strict block steps over a known bad byte" {
  var heap = Heap(Region(4096), known_bad: [40])
  expect heap.address(heap.allocate(33)) == 48
  expect heap.address(heap.allocate(32)) == 0
}

test "a tolerant block passes perfect space to take a flawed hole" {
  var heap = Heap(Region(8192), known_bad: [3000, 3001])
  expect heap.address(heap.allocate(100, :tolerates(1))) == 0
  preview = heap.allocate(112, :tolerates(2))
  expect heap.address(preview) == 2896 and heap.flaws(preview) == [104, 105]
}

test "flaws past a block's end, in its last cell, aren't its own" {
  var heap = Heap(Region(8192), known_bad: [3000, 3001])
  preview = heap.allocate(100, :tolerates(2))
  expect heap.address(preview) == 2896 and heap.flaws(preview).is_empty()
}

test "a block starts as zeros, even in used memory" {
  var region = Region(1024)
  region.write(0, [0xff; 64])
  var heap = Heap(region)
  block = heap.allocate(40)
  expect heap.read(block) == [0; 40]
}

test "a fault that shows as a block is cleared is avoided" {
  var heap = Heap(Region(4096))
  heap.simulate_fault(20, 0, :one)
  expect heap.address(heap.allocate(64)) == 32 and heap.known_faults() == [20]
}

test "freed neighbors merge" {
  var heap = Heap(Region(4096))
  halves = [heap.allocate(1500), heap.allocate(1500)]
  expect heap.allocate(3000) fails :no_room
  for half in halves { heap.free(half) }
  expect heap.address(heap.allocate(heap.free_bytes() - page_bytes)) == 0
}

test "a block with no room for its record takes nothing" {
  var heap = Heap(Region(1024))
  free = heap.free_bytes()
  expect heap.allocate(
    each(free, free + 1, 1 << 56),
    each(Need.perfect, :tolerates(1 << 56)),
  ) fails :no_room
  expect heap.free_bytes() == free and heap.block_count() == 0
}

test "a block gives up the lowest place if only that has room for its record" {
  var heap = Heap(Region(1024), known_bad: [192, 384, 560])
  expect heap.address(heap.allocate(16)) == 208 and heap.page_addresses().has(0)
}

test "a record's page goes low if only that leaves its block a flawed hole" {
  var heap = Heap(Region(1024), known_bad: [0, 240, 272, 273, 420, 421, 560, 561])
  expect heap.address(heap.allocate(64, :tolerates(1))) == 208 and heap.page_addresses().has(16)
}

test "a block that makes way for its record still prefers a flawed hole" {
  var heap = Heap(Region(1024), known_bad: [192, 384, 560])
  expect heap.address(heap.allocate(32, :tolerates(1))) == 192
}

test "a flawed hole that leaves no room for the record doesn't suit" {
  var heap = Heap(Region(1024), known_bad: [0, 208, 209, 384, 385, 560, 561])
  expect heap.address(heap.allocate(32, :tolerates(1))) == 224 and heap.page_addresses().has(16)
}

test "a block makes way for its record when the page's first place fails its test" {
  var heap = Heap(Region(1024), known_bad: [192, 384])
  heap.simulate_fault(560, 0, :zero)
  expect heap.address(heap.allocate(16)) == 208 and heap.known_faults() == [192, 384, 560]
}

test "empty blocks have addresses of their own" {
  var heap = Heap(Region(1024))
  (first, second) = (heap.allocate(0), heap.allocate(0))
  expect heap.address(first) != heap.address(second) and heap.read(first).is_empty()
}

test "a freed block is unknown" {
  var heap = Heap(Region(1024))
  block = heap.allocate(8)
  heap.free(block)
  _ = heap.allocate(8)
  expect heap.free(block) fails :unknown_block
  expect heap.read(block) fails :unknown_block
}

test "an empty heap knows no block" {
  var heap = Heap(Region(1024))
  block = heap.allocate(8)
  expect Heap(Region(1024)).address(block) fails :unknown_block
}

fn Heap.allocate_burst(edit self) -> List<Block> { List.filled_by(780, _ => @allocate(1)) }

type Order = first_to_last | last_to_first | shuffled

test "a burst of small blocks costs nothing once they're freed" {
  var heap = Heap(Region(65_536)), rng = random.new(1)
  var burst = heap.allocate_burst()
  match each(Order.all) {
    :first_to_last => {}
    :last_to_first => burst.reverse()
    :shuffled => rng.shuffle(edit burst)
  }

  for block in burst { heap.free(block) }
  expect heap.free_bytes() == 62_464 and heap.page_addresses().size == 16
  expect heap.address(heap.allocate(62_272)) == 0 and heap.free_bytes() == 0
}

test "the blocks that outlive a burst keep just their own pages" {
  var heap = Heap(Region(65_536))
  burst = heap.allocate_burst()
  _ = heap.write(burst[0], "a")
  _ = heap.write(burst[779], "z")
  for block in burst[1..779] { heap.free(block) }
  expect heap.free_bytes() == 62_048 and heap.page_addresses().size == 18
  expect finish_pass(edit heap) == Report {}
  expect heap.read(burst[0]) == "a" and heap.read(burst[779]) == "z"
}

test "a freed block stays unknown, however often its page has gone and come back" {
  var heap = Heap(Region(2048)), freed = List<Block>()
  for _ in 0..1000 {
    block = heap.allocate(16)
    heap.free(block)
    freed.push(block)
    expect heap.page_addresses() == [1856] and heap.free_bytes() == 1856
  }

  kept = heap.allocate(16)
  for block in freed {
    expect heap.read(block) fails :unknown_block
    expect heap.write(block, "stale") fails :unknown_block
    expect heap.free(block) fails :unknown_block
    expect heap.relocate(block) fails :unknown_block
    expect heap.address(block) fails :unknown_block
    expect heap.flaws(block) fails :unknown_block
  }

  expect heap.address(kept) == 0 and heap.read(kept) == [0; 16]
}
