// Plans in a large region that's full of small blocks and gaps. The size is 32 MiB, unless
// an argument gives another.
import badheap { Block, Heap, Problem, Region }
import ../support/scripts { check, region_size }

fn check_refused(heap: Heap, size: Size) {
  _ = heap.plan_room(:new_block(size, :perfect)) catch Problem.no_room { return }
  panic("no site should work")
}

fn main() {
  size = region_size(default: 32 << 20)
  var heap = Heap(Region(size)), gaps = List<Block>(), small = List<Block>()
  while heap.free_bytes() >= 1024 {
    gaps.push(heap.allocate(240))
    small.push(heap.allocate(16))
    _ = heap.allocate(256)
  }

  // Every site has a block that's too large for the gaps.
  while heap.free_bytes() >= 256 { _ = heap.allocate(64) }
  for block in gaps { heap.free(block) }
  check_refused(heap, 4096)

  for block in small { heap.free(block) }
  for move in heap.plan_room(:new_block(size / 4, :perfect)) {
    _ = heap.relocate(move.block, move.address)
    check(heap.address(move.block) == move.address, "a block lands as planned")
  }

  _ = heap.allocate(size / 4)
}
