// What several files of tests share.
import badheap { Advice, Affected, Block, Heap, Region, Report }

pub fn affected(block: Block, flaws: List<Int>, advice: Advice) -> Affected {
  Affected { block, flaws, is_suspect: false, advice }
}

pub fn whole_cell(start: Int) -> List<Int> { List.filled_by(16, at => start + at) }

pub fn sevens(count: Size, zeros: Size = 0) -> List<u8> {
  List.filled(count, u8(7)) + List.filled(zeros, u8(0))
}

// A heap with A at 0, B at 112 and C at 320, which are full of sevens.
pub fn heap_of_sevens() -> (Heap, Block, Block, Block) {
  var heap = Heap(Region(2048))
  (a, b, c) = (heap.allocate(100), heap.allocate(200), heap.allocate(50))
  for block in [a, b, c] { _ = heap.write(block, sevens(heap.read(block).size)) }
  expect [a, b, c].map(block => heap.address(block)) == [0, 112, 320]
  expect heap.page_addresses() == [1856, 1664] and heap.free_bytes() == 1280
  (heap, a, b, c)
}

// Tests to the end of the pass, and joins the reports.
pub fn finish_pass(edit heap: Heap) -> Report {
  var joined = Report {}
  pass = heap.passes()
  while heap.passes() == pass {
    step = heap.test_step(192)
    joined.new_faults += step.new_faults
    joined.affected += step.affected
  }

  joined
}

// Kills ten places for a page below `top`, which is more than one search gets past.
pub fn fail_bank_below(edit heap: Heap, top: Int) {
  for address in top - 1920..top { heap.simulate_fault(address, 0, :one) }
}

// Sticks every bit of the word of bookkeeping at this address.
pub fn kill_word(edit heap: Heap, address: Int) {
  for at in address..address + 12 {
    for bit in 0..8 { heap.simulate_fault(at, bit, :zero) }
  }
}
