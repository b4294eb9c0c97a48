// Times the heap on a region with one stuck bit in every 4 KiB, and checks its answers. The
// argument is the region's size in bytes.
import badheap { Block, Heap, Need, Problem, Region, RegionSize, StuckAt }
import random
import ../support/scripts { region_size, watch_pass }

fn timed<E>(name: Str, work: fn() -> Int fails E) {
  start = Clock.monotonic()
  calls = work()
  elapsed = Clock.monotonic() - start
  each_ns = elapsed.micros() * 1000 / calls
  Console.print(
    "{name.pad_end(36)}{each_ns.with_commas().pad_start(14)} ns  x {calls.with_commas()}"
  )
}

// Replaces blocks of up to 1 KiB at random, among enough of them to fill about a quarter of the
// heap.
fn churn(edit heap: Heap, edit rng: random.Rng, name: Str, need: Need) {
  var blocks = List<Block>()
  for _ in 0..heap.free_bytes() / 2048 { blocks.push(heap.allocate(rng.below(1024), need)) }
  timed(name, () => {
    rounds = 100_000
    for _ in 0..rounds {
      at = rng.below(blocks.size)
      heap.free(blocks[at])
      blocks[at] = heap.allocate(rng.below(1024), need)
    }

    rounds
  })

  allowance = if need is :tolerates(count) { count } else { 0 }
  for block in blocks {
    if heap.flaws(block).size > allowance { panic("a block has too many flaws") }
    heap.free(block)
  }
}

fn main() -> u8 {
  size = region_size(default: 0)
  if size < 65_536 or RegionSize.of(size) is none {
    Log.line("give the region's size in bytes, from 65536 to 4294967295")
    return 2
  }

  var rng = random.new(1), region = Region(size)
  faults = List.filled_by(size / 4096, n => n * 4096 + rng.below(4096))
  for address in faults {
    region.stick(address, rng.below(8), StuckAt.all[rng.below(2)])
  }

  var heap = Heap(region)
  timed("test step of 1 KiB", () => {
    var steps = 0
    watch_pass(edit heap, 1024, _ => { steps += 1 })
    steps
  })

  known = Set.of(heap.known_faults())
  if not faults.all(address => known.has(address)) { panic("the pass missed a fault") }

  churn(edit heap, edit rng, "free and allocate, strict", :perfect)
  churn(edit heap, edit rng, "free and allocate, tolerant", :tolerates(3))

  (block, bytes) = (heap.allocate(1024), rng.bytes(1024))
  timed("checked write of 1 KiB", () => {
    for _ in 0..100_000 { _ = heap.write(block, bytes) }
    100_000
  })

  // The slowest search, in which each free flaw is tried and none will do.
  timed("tolerant request that can't be met", () => {
    _ = heap.allocate(16_384, :tolerates(1)) catch Problem.no_room { return 1 }
    panic("every 16 KiB has more than one flaw")
  })

  0
}
