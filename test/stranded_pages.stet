// A pass that finds nothing new should take at most three times as long when every page is
// stranded.
import badheap { Heap, Report, Region, page_bytes }
import ./timing { Times, check_at_most_triple, time_of }

const size = 256 << 20

fn time_of_quiet_pass(edit heap: Heap) -> Duration {
  pass = heap.passes()
  time_of(() => {
    while heap.passes() == pass {
      if heap.test_step() != Report {} { panic("the pass should report nothing") }
    }
  })
}

fn times_of_passes() -> Times {
  var heap = Heap(Region(size))
  _ = heap.allocate(heap.free_bytes() - page_bytes)
  baseline = time_of_quiet_pass(edit heap)
  for page in heap.page_addresses() { heap.simulate_fault(page, 0, :one) }
  while heap.passes() == 1 { _ = heap.test_step() }
  Times { taken: time_of_quiet_pass(edit heap), baseline }
}

fn main() { check_at_most_triple("a pass", () => times_of_passes()) }
