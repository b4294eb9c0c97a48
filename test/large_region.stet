// Runs each call on a large region, with blocks that take almost half of it. The size is 96 MiB,
// unless an argument gives another.
import badheap { Heap, Region, page_bytes }
import ../support/scripts { check, faults_of_pass, region_size }

fn main() {
  size = region_size(default: 96 << 20)
  block_size = size / 1600 * 720
  var heap = Heap(Region(size), known_bad: [5])
  log = heap.allocate(block_size)
  check(heap.address(log) == 16, "the block is past the known fault")
  _ = heap.write(log, "summit", offset: block_size - 6)

  fault = block_size - 100
  heap.simulate_fault(fault, 0, :one)
  check(faults_of_pass(edit heap) == [fault], "a pass locates the fault in the block")
  check(heap.plan_moves().affected[0].advice == :move_to(16 + block_size), "a home is proposed")

  _ = heap.relocate(log)
  check(heap.read(log).ends_with("summit") and heap.flaws(log).is_empty(), "the block has moved")
  preview = heap.allocate(block_size, :tolerates(1))
  check(heap.flaws(preview) == [fault - 16], "a tolerant block takes the flawed place")

  last = heap.address(log) + block_size - 1
  check(heap.report_faults([last]).affected[0].advice == :no_room, "there's no third home")
  for block in [log, preview] { heap.free(block) }
  everything = heap.allocate(heap.free_bytes() - page_bytes, :tolerates(3))
  check(heap.flaws(everything) == [5, fault, last], "the free space is in one piece again")
}
