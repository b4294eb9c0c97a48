// Faults that the caller reports, and the advice that follows.
import badheap { Heap, Region, Report }
import ./helpers { affected, finish_pass }

test "reported faults list their blocks, strictest first, with homes that don't overlap" {
  var heap = Heap(Region(4096))
  preview = heap.allocate(64, :tolerates(1))
  (small, _, large) = (heap.allocate(16), heap.allocate(16), heap.allocate(32))
  expect heap.report_faults([100, 63, 64]) == Report {
    new_faults: [63, 64, 100],
    affected: [
      affected(large, [4], :move_to(128)),
      affected(small, [0], :move_to(160)),
      affected(preview, [63], :stay),
    ],
  }

  expect heap.report_faults([64]) == Report {}
  expect heap.report_faults([0]).affected == [affected(preview, [0, 63], :move_to(128))]
  expect heap.report_faults([1, 4096]) fails :out_of_range
  expect heap.known_faults() == [0, 63, 64, 100]
}

test "a fault just outside a block doesn't list it" {
  var heap = Heap(Region(4096), known_bad: [0])
  block = heap.allocate(each(20, 32))
  outside = [15, 16 + heap.read(block).size].list()
  expect heap.report_faults(outside) == Report { new_faults: outside }
}

test "a block with nowhere to go gets a home once there's room" {
  var heap = Heap(Region(1024), known_bad: [0])
  block = heap.allocate(16)
  filler = heap.allocate(heap.free_bytes() - 16)
  expect heap.report_faults([20]).affected == [affected(block, [4], :no_room)]
  heap.free(filler)
  expect heap.plan_moves().affected == [affected(block, [4], :move_to(32))]
}

test "a changed byte that the caller has reported still counts as damage at the next move" {
  var heap = Heap(Region(2048))
  block = heap.allocate(100)
  heap.simulate_fault(5, 3, :one)
  expect heap.report_faults([5]).affected == [affected(block, [5], :move_to(112))]
  expect heap.relocate(block) == Report { affected: [affected(block, [], :stay)] }
  expect finish_pass(edit heap) == Report {}
}
