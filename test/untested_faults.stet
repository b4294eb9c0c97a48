// Placing a block among faults that nobody has found yet should cost a few passes of testing at
// most.
import badheap { Heap, Region }

const size = 16 << 20
const spacing = 4096

// The limit leaves a wide margin for a noisy machine.
const most_passes = 60

fn failing_heap() -> Heap {
  var heap = Heap(Region(size))
  for address in 0..size * 3 / 4 by spacing { heap.simulate_fault(address, 0, :one) }
  heap
}

fn time_of_pass() -> Duration {
  var heap = failing_heap()
  start = Clock.monotonic()
  while heap.passes() == 0 { _ = heap.test_step() }
  Clock.monotonic() - start
}

fn main() {
  limit = time_of_pass() * most_passes
  var heap = failing_heap()
  start = Clock.monotonic()
  _ = heap.allocate(512 * spacing, :tolerates(511))
  taken = Clock.monotonic() - start
  if taken > limit { panic("it took {taken}, and the limit is {limit}") }
}
