// Placing a block among faults that nobody has found yet should cost a few passes of testing at
// most.
import badheap { Heap, Region }
import ../support/scripts { finish_pass }
import ./timing { Timing, check_time, time_of }

const size = 16 << 20
const spacing = 4096

const most_passes = 10

fn break_bits(edit heap: Heap) {
  for address in size / 8..size * 3 / 4 by spacing { heap.simulate_fault(address, 0, :one) }
}

fn time_of_pass() -> Duration {
  var heap = Heap(Region(size))
  break_bits(edit heap)
  time_of(() => finish_pass(edit heap))
}

type Call = allocate | relocate

// The sound memory below the faults is taken, so the block has to get past all of them.
fn time_of_placing(call: Call, block_size: Int, allowance: Int) -> Duration {
  var heap = Heap(Region(size))
  block = heap.allocate(block_size, :tolerates(allowance))
  _ = heap.allocate(size / 8 - block_size)
  break_bits(edit heap)
  time_of(() => match call {
    :allocate => _ = heap.allocate(block_size, :tolerates(allowance))
    :relocate => _ = heap.relocate(block)
  })
}

pub fn check() {
  for call in Call.all {
    for flaws in [512, 32, 4] {
      for allowance in [0, 1, flaws - 1] {
        check_time("{call}, allowing {allowance} of {flaws} flaws", () => Timing {
          taken: time_of_placing(call, flaws * spacing, allowance),
          limit: time_of_pass() * most_passes,
        })
      }
    }
  }
}
