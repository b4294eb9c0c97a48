// A pass that finds nothing new should take at most three times as long when every page is
// stranded. Nor should any other call that looks for room for those pages slow down with their
// number.
import badheap { Heap, Problem, Report, Region, page_bytes }
import ../support/scripts { finish_pass, watch_pass }
import ./timing { Timing, check_time, time_of }

const size = 256 << 20

fn time_of_quiet_pass(edit heap: Heap) -> Duration {
  time_of(() => watch_pass(edit heap, 1024, report => {
    if report != Report {} { panic("the pass should report nothing") }
  }))
}

fn timing_of_passes() -> Timing {
  var heap = Heap(Region(size))
  _ = heap.allocate(heap.free_bytes() - page_bytes)
  baseline = time_of_quiet_pass(edit heap)
  for page in heap.page_addresses() { heap.simulate_fault(page, 0, :one) }
  finish_pass(edit heap)
  Timing { taken: time_of_quiet_pass(edit heap), limit: baseline * 3 }
}

// Only the last of these makes room, for one page at a time.
type Call = step | free | shrink | move | plan | rescuing_free

const rounds = 2000

fn time_of_calls(call: Call, is_all_stranded: Bool) -> Duration {
  var heap = Heap(Region(size))
  spare = List.filled_by(rounds, _ => heap.allocate(page_bytes))
  (small, gap) = (heap.allocate(32), heap.allocate(32))
  _ = heap.allocate(heap.free_bytes())
  heap.free(gap)
  pages = heap.page_addresses()
  _ = heap.report_faults(if is_all_stranded { pages } else { pages[..rounds] })

  taken = time_of(() => match call {
    :step => for _ in 0..rounds { _ = heap.test_step() }
    :free => for _ in 0..rounds { heap.free(heap.allocate(32)) }
    :shrink => for block in spare { heap.resize(block, 176) }
    :move => for _ in 0..rounds { _ = heap.relocate(small) }
    :plan => {
      // This makes many sites, and none that works.
      for block in spare { heap.resize(block, 176) }
      _ = heap.plan_room(:bookkeeping) catch Problem.no_room { [] }
    }
    :rescuing_free => for block in spare { heap.free(block) }
  })

  rescued = heap.page_addresses().count(address => address < rounds * page_bytes)
  if call is :rescuing_free and heap.has_stranded_bookkeeping() and rescued != rounds {
    panic("a stranded page should have taken each freed block's place")
  }

  if call is not :rescuing_free and heap.page_addresses() != pages { panic("no page should move") }

  taken
}

pub fn check() {
  for call in Call.all {
    check_time(call.name, () => Timing {
      taken: time_of_calls(call, is_all_stranded: true),
      limit: time_of_calls(call, is_all_stranded: false) * 3,
    })
  }

  check_time("a pass", () => timing_of_passes())
}
