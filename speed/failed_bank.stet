// Getting a tolerant block past a failed bank that nobody has tested should take at most three
// times as long as a whole pass and then the same call. The largest region has 32 MiB, unless an
// argument gives another size.
import badheap { Heap, Region }
import ../support/scripts { finish_pass, region_size }
import ./timing { Timing, check_time, time_of }

type Call = allocate | relocate

// The bank is the lower half of the region, with a stuck bit in every `spacing` bytes. If it
// `is_mostly_known`, only its last part has failed since the last pass.
data Trial {
  size: Int,
  call: Call = :allocate,
  block_size: Int,
  spacing: Int = 4,
  is_mostly_known: Bool = false,
}

fn Trial.break_bits(self, edit heap: Heap, start: Int, end: Int) {
  for n in start / @spacing..end / @spacing { heap.simulate_fault(n * @spacing, 0, :one) }
}

fn Trial.time(self, with_pass: Bool) -> Duration {
  var heap = Heap(Region(@size))
  var block = heap.allocate(@block_size, :tolerates(3))
  _ = heap.relocate(block, @size * 5 / 8)
  if @call is :allocate { heap.free(block) }

  bank = @size / 2
  known = if @is_mostly_known { bank - bank / 64 } else { 0 }
  @break_bits(edit heap, 0, known)
  if @is_mostly_known { finish_pass(edit heap) }
  @break_bits(edit heap, known, bank)

  taken = time_of(() => {
    if with_pass { finish_pass(edit heap) }
    match @call {
      :allocate => block = heap.allocate(@block_size, :tolerates(3))
      :relocate => _ = heap.relocate(block)
    }
  })

  if heap.address(block) != (bank - 4 * @spacing + 1).round_up(16) {
    panic("the block should get past all but the last three flaws")
  }

  taken
}

fn Trial.check(self) {
  check_time("{self}", () => Timing {
    taken: @time(with_pass: false),
    limit: @time(with_pass: true) * 3,
  })
}

pub fn check() {
  size = region_size(default: 32 << 20)
  for call in Call.all {
    for (block_size, spacing) in [(16, 1), (64, 16), (512, 64)] {
      for is_mostly_known in [false, true] {
        Trial { size: size / 4, call, block_size, spacing, is_mostly_known }.check()
      }
    }
  }

  for block_size in [64, 16] { Trial { size, block_size }.check() }
}
