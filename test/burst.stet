// Fills a large region with small blocks and frees them in a random order, twice. A search through
// the records for each page would take hours. The size is 32 MiB, unless an argument gives another.
import badheap { Block, Heap, Problem, Region }
import random

fn main() {
  size = Env.args().first()?.to_int() else (32 << 20)
  var heap = Heap(Region(size)), rng = random.new(1)
  (free, pages) = (heap.free_bytes(), heap.page_addresses())
  for _ in 0..2 {
    var burst = List<Block>()
    loop {
      block = heap.allocate(1) catch Problem.no_room { break }
      burst.push(block)
    }

    if burst.size < free / 240 * 3 { panic("three blocks should take 240 bytes with their page") }
    rng.shuffle(edit burst)
    for block in burst { heap.free(block) }
    if heap.free_bytes() != free or heap.page_addresses() != pages {
      panic("the heap should be as it was when new")
    }
  }
}
