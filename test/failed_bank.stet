// Getting a small tolerant block past a failed bank that nobody has tested should take at most
// three times as long as a whole pass and then the same call.
import badheap { Heap, Region }
import ./timing { Times, check_at_most_triple, time_of }

const size = 32 << 20

fn time_of_placing(block_size: Int, passes: Int) -> Duration {
  var heap = Heap(Region(size))
  for address in 0..size / 2 by 4 { heap.simulate_fault(address, 0, :one) }
  time_of(() => {
    while heap.passes() < passes { _ = heap.test_step() }
    block = heap.allocate(block_size, :tolerates(3))
    if heap.address(block) != size / 2 { panic("the block should land right after the bank") }
  })
}

fn main() {
  for block_size in [64, 16] {
    check_at_most_triple("{block_size} bytes", () => Times {
      taken: time_of_placing(block_size, passes: 0),
      baseline: time_of_placing(block_size, passes: 1),
    })
  }
}
