// Planning among 2,000 blocks and 500 known faults in 1 MiB should take under a second. In many of
// these heaps, thousands of sites each move hundreds of blocks, and only then fail.
import badheap { Block, Goal, Heap, Need, Problem, Region }
import random
import ./timing { Timing, check_time, time_of }

const size = 1 << 20

// This many fill their pages of records, so a new block's sites are tried at both lengths.
const block_count = 2001

type Needs = strict | one_flaw | mixed | all_different | by_size

// Where the faults are.
type Faults = anywhere | at_the_top | in_pairs | in_a_bank | in_the_large_block

fn need_for(needs: Needs, block_size: Int, edit rng: random.Rng) -> Need {
  match needs {
    :strict => :perfect
    :one_flaw => :tolerates(1)
    :mixed => :tolerates(if rng.below(10) == 0 { rng.below(8) } else { 0 })
    :all_different => :tolerates(rng.below(10_000))
    :by_size => :tolerates(block_size / 16)
  }
}

fn fault_address(faults: Faults, n: Int, large_block: Int) -> Int {
  match faults {
    :anywhere => n * 1700
    :at_the_top => 800_000 + n * 16
    :in_pairs => n / 2 * 3392 + n % 2
    :in_a_bank => 700_000 + n * 8
    :in_the_large_block => large_block + n * 100
  }
}

// Small blocks with gaps between them, and then a large one that may have nowhere to go. That's the
// most tolerant, so it's the last to leave each site.
fn crowded_heap(needs: Needs, faults: Faults, largest_gap: Int) -> (Heap, Block) {
  var heap = Heap(Region(size)), rng = random.new(1), address = 0
  for _ in 1..block_count {
    block_size = 1 + rng.below(256)
    block = heap.allocate(block_size, need_for(needs, block_size, edit rng))
    if heap.address(block) != address { _ = heap.relocate(block, address) }
    address = (address + block_size + rng.below(largest_gap + 1)).round_up(16)
  }

  large = heap.allocate(250_000, :tolerates(10_000))
  _ = heap.report_faults(List.filled_by(500, n => fault_address(faults, n, heap.address(large))))
  (heap, large)
}

// Work that's about as branchy as planning, and uses none of the heap's code.
fn time_of_yardstick() -> Duration {
  var rng = random.new(1)
  time_of(
    () => for _ in 0..400 {
      var pairs = List.filled_by(4000, _ => (rng.below(8), rng.below(1000)))
      pairs.sort()
      if not pairs.is_sorted() { panic("the pairs should be in order") }
    }
  )
}

// The slowest plans take about nine yardsticks, so this notices if they take twice as long.
const most_yardsticks = 13

fn check_plan(name: Str, heap: Heap, goal: Goal) {
  check_time(name, () => Timing {
    taken: time_of(() => {
      _ = heap.plan_room(goal) catch Problem.no_room { [] }
    }),
    limit: min(time_of_yardstick() * most_yardsticks, 1s),
  })
}

pub fn check() {
  for needs in Needs.all {
    for faults in Faults.all {
      for largest_gap in [0, 96] {
        (heap, large) = crowded_heap(needs, faults, largest_gap)
        name = "{needs}, faults {faults}, gaps up to {largest_gap}"
        check_plan("{name}, new block", heap, :new_block(heap.free_bytes() - 192, :tolerates(500)))
        check_plan("{name}, live block", heap, :live_block(large))
      }
    }
  }
}
