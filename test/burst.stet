// Fills a large region with small blocks and frees them in a random order, twice. A search through
// the records for each page would take hours. The size is 32 MiB, unless an argument gives another.
import badheap { Block, Heap, Problem, Region }
import random
import ../support/scripts { check, region_size }

fn main() {
  size = region_size(default: 32 << 20)
  var heap = Heap(Region(size)), rng = random.new(1)
  (free, pages) = (heap.free_bytes(), heap.page_addresses())
  for _ in 0..2 {
    var burst = List<Block>()
    loop {
      block = heap.allocate(1) catch Problem.no_room { break }
      burst.push(block)
    }

    check(burst.size >= free / 240 * 3, "three blocks take 240 bytes with their page")
    rng.shuffle(edit burst)
    for block in burst { heap.free(block) }
    check(heap.free_bytes() == free and heap.page_addresses() == pages, "the heap is as new")
  }
}
