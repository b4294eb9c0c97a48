// Pages of bookkeeping whose memory fails, and how they get room.
import badheap { Block, Heap, Region, Report, StuckAt }
import ../src/samples { is_on_page }
import ./helpers { fail_bank_below, finish_pass, whole_cell }

test "the step that finds a fault under a page moves that page" {
  var heap = Heap(Region(4096))
  heap.simulate_fault(4000, 3, each(StuckAt.all))
  while heap.known_faults().is_empty() { _ = heap.test_step(192) }
  expect not heap.has_stranded_bookkeeping() and not is_on_page(4000, heap.page_addresses())
}

test "reporting a fault under a page moves that page" {
  var heap = Heap(Region(4096))
  _ = heap.report_faults([4000])
  expect not heap.has_stranded_bookkeeping() and not is_on_page(4000, heap.page_addresses())
}

test "stranded bookkeeping has the first claim on freed memory" {
  var heap = Heap(Region(1024))
  filler = heap.allocate(640)
  _ = heap.report_faults([1000])
  expect heap.has_stranded_bookkeeping()
  heap.free(filler)
  expect not heap.has_stranded_bookkeeping()
}

test "stranded bookkeeping takes the room that a move leaves" {
  var heap = Heap(Region(1024), known_bad: [300])
  block = heap.allocate(144)
  _ = heap.report_faults([1000])
  expect heap.has_stranded_bookkeeping()

  _ = heap.relocate(block, 304)
  expect not heap.has_stranded_bookkeeping() and not is_on_page(1000, heap.page_addresses())
}

test "stranded bookkeeping takes the room that a shrink frees" {
  var heap = Heap(Region(2048))
  block = heap.allocate(1664)
  _ = heap.report_faults([2000])
  expect heap.has_stranded_bookkeeping()
  heap.resize(block, 1472)
  expect not heap.has_stranded_bookkeeping()
  expect heap.page_addresses() == [1472, 1664] and heap.free_bytes() == 192
}

// A heap with nothing free, and the block that has the page at 1472 to itself.
fn full_heap() -> (Heap, Block) {
  var heap = Heap(Region(2048))
  for size in [1424, 16, 16] { _ = heap.allocate(size) }
  last = heap.allocate(16)
  expect heap.free_bytes() == 0 and heap.page_addresses() == [1856, 1664, 1472]
  (heap, last)
}

test "stranded bookkeeping moves to a page that's given back" {
  var (heap, last) = full_heap()
  expect heap.report_faults([2000]).new_faults == whole_cell(2000)
  expect heap.has_stranded_bookkeeping()
  heap.free(last)
  expect not heap.has_stranded_bookkeeping()
  expect heap.page_addresses() == [1472, 1664] and heap.free_bytes() == 208
}

test "a stranded page is given back once it's empty, and its faults stay known" {
  var (heap, last) = full_heap()
  expect heap.report_faults([1500]).new_faults == whole_cell(1488)
  expect heap.has_stranded_bookkeeping()
  heap.free(last)
  expect not heap.has_stranded_bookkeeping() and heap.known_faults() == whole_cell(1488)
  expect heap.page_addresses() == [1856, 1664] and heap.free_bytes() == 208
}

test "a failing page gets the last room, ahead of the details of its fault" {
  var heap = Heap(Region(2048))
  _ = heap.allocate(1472)
  outcome = if each(true, false) {
    heap.report_faults([2000])
  } else {
    heap.simulate_fault(2000, 0, :one)
    finish_pass(edit heap)
  }

  expect outcome.new_faults == whole_cell(2000) and not heap.has_stranded_bookkeeping()
  expect heap.page_addresses() == [1472, 1664] and heap.free_bytes() == 192
}

test "with room for a failing page and the details, only the bad byte counts" {
  var heap = Heap(Region(2048))
  _ = heap.allocate(1280)
  expect heap.report_faults([2000]).new_faults == [2000] and not heap.has_stranded_bookkeeping()
  expect heap.page_addresses().size == 3 and heap.free_bytes() == 192
}

test "two pages that fail at once both get room ahead of the details" {
  var heap = Heap(Region(2048))
  _ = heap.allocate(1280)
  expect heap.report_faults([1800, 1950]).new_faults == whole_cell(1792) + whole_cell(1936)
  expect not heap.has_stranded_bookkeeping()
  expect heap.page_addresses().sorted() == [1280, 1472] and heap.free_bytes() == 384
}

test "the details may have the room that a failing page leaves" {
  var heap = Heap(Region(2048))
  (gap, _) = (heap.allocate(192), heap.allocate(1456))
  heap.free(gap)
  expect heap.report_faults([1850]).new_faults == [1850] and not heap.has_stranded_bookkeeping()
  expect heap.page_addresses().sorted() == [0, 1648, 1856]
}

test "a step doesn't give the last room away before it finds that a page has failed" {
  var heap = Heap(Region(2048))
  _ = heap.allocate(1456)

  // One is in the block, and the other is in the free space.
  earlier = each(32, 1456)
  for address in [earlier, 2000] { heap.simulate_fault(address, 0, :one) }
  expect heap.test_step(4096).new_faults == whole_cell(earlier) + whole_cell(2000)
  expect not heap.has_stranded_bookkeeping()
}

test "a fault that's met on the way to a rescue doesn't take its room" {
  var heap = Heap(Region(2048))
  _ = heap.allocate(1456)
  heap.simulate_fault(1650, 0, :one)
  expect heap.report_faults(whole_cell(2000)).new_faults == whole_cell(1648) + whole_cell(2000)
  expect heap.page_addresses() == [1456, 1664]
}

test "the room that a move leaves goes to a stranded page, and not to a fault that's found there" {
  var heap = Heap(Region(2048))
  (preview, _) = (heap.allocate(208, :tolerates(16)), heap.allocate(1248))
  _ = heap.report_faults([1560, 2000])
  expect heap.has_stranded_bookkeeping()

  heap.simulate_fault(3, 0, :one)
  expect heap.relocate(preview).new_faults == whole_cell(0)
  expect heap.page_addresses() == [16, 1664]
}

test "the room that a shrink frees goes to a stranded page, and not to a fault that's cut off" {
  var heap = Heap(Region(2048))
  block = heap.allocate(1664)
  _ = heap.report_faults([2000])
  heap.simulate_fault(1460, 0, :one)
  heap.resize(block, 1456)
  expect heap.page_addresses() == [1472, 1664]
  expect finish_pass(edit heap) == Report { new_faults: whole_cell(1456) }
}

test "a write's fault doesn't take the room that a stranded page has yet to reach" {
  var heap = Heap(Region(4096))
  room = each(192, 384)
  block = heap.allocate(1792 - room)
  fail_bank_below(edit heap, 3712)
  _ = heap.report_faults(whole_cell(4000))
  expect heap.has_stranded_bookkeeping()

  heap.simulate_fault(3, 0, :zero)
  in_block = heap.write(block, [1; 8]).new_faults.filter(address => address < 1792)
  expect in_block == if room == 192 { whole_cell(0) } else { [3] }
  expect not heap.has_stranded_bookkeeping()
}

test "a new block takes the flawed hole that's left by a page that moves to make way for details" {
  // The known faults give the top row its details, and are too many for the block.
  var heap = Heap(Region(4096), known_bad: [4080, 4081])
  fail_bank_below(edit heap, 3696)
  _ = heap.report_faults([4000])
  expect heap.has_stranded_bookkeeping()

  // The search for the record's page meets these.
  for address in [1770, 1771] { heap.simulate_fault(address, 0, :one) }
  preview = heap.allocate(16, :tolerates(1))
  expect heap.address(preview) == 4000 and not heap.has_stranded_bookkeeping()
}

test "the search for a page of details starts afresh after it has moved a stranded page" {
  var heap = Heap(Region(4096))
  banks = List.filled_by(960, n => 1792 + n) + List.filled_by(960, n => 2944 + n)
  for address in banks { heap.simulate_fault(address, 0, :one) }
  expect heap.report_faults([4000]).new_faults == banks + [4000]
  expect heap.page_addresses().sorted() == [1600, 2752] and not heap.has_stranded_bookkeeping()
}
