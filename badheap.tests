import random
import ./src/codeword
import ./src/samples { is_on_page }

// The addresses of the pages that the ledger numbers first..end.
fn Heap.pages_in(self, first: Int, end: Int) -> List<Int> {
  List
    .filled_by(max(end - first, 0), n => first + n)
    .filter_map(page => @arena.ledger.page_address(page))
}

pub fn detail_pages(heap: Heap) -> List<Int> {
  heap.pages_in(heap.arena.space.pages, heap.table.first_page)
}

pub fn record_pages(heap: Heap) -> List<Int> {
  heap.pages_in(heap.table.first_page, heap.arena.ledger.page_limit())
}

// These are in the order in which they would get room.
pub fn stranded_pages(heap: Heap) -> List<Int> {
  heap.arena.stranded.filter_map(page => heap.arena.ledger.page_address(page))
}

pub fn region_bytes(heap: Heap) -> [u8] { heap.arena.ledger.region.bytes }

test "a strict block steps over a known bad byte" {
  var heap = Heap(Region(4096), known_bad: [40])
  expect heap.address(heap.allocate(33)) == 48
  expect heap.address(heap.allocate(32)) == 0
}

test "a tolerant block passes perfect space to take a flawed hole" {
  var heap = Heap(Region(8192), known_bad: [3000, 3001])
  expect heap.address(heap.allocate(100, :tolerates(1))) == 0
  preview = heap.allocate(112, :tolerates(2))
  expect heap.address(preview) == 2896 and heap.flaws(preview) == [104, 105]
}

test "flaws past a block's end, in its last cell, aren't its own" {
  var heap = Heap(Region(8192), known_bad: [3000, 3001])
  preview = heap.allocate(100, :tolerates(2))
  expect heap.address(preview) == 2896 and heap.flaws(preview).is_empty()
}

test "a block starts as zeros, even in used memory" {
  var region = Region(1024)
  region.write(0, [0xff; 64])
  var heap = Heap(region)
  block = heap.allocate(40)
  expect heap.read(block) == [0; 40]
}

test "a fault that shows as a block is cleared is avoided" {
  var heap = Heap(Region(4096))
  heap.simulate_fault(20, 0, :one)
  expect heap.address(heap.allocate(64)) == 32 and heap.known_faults() == [20]
}

test "freed neighbors merge" {
  var heap = Heap(Region(4096))
  halves = [heap.allocate(1500), heap.allocate(1500)]
  expect heap.allocate(3000) fails :no_room
  for half in halves { heap.free(half) }
  expect heap.address(heap.allocate(heap.free_bytes() - page_bytes)) == 0
}

test "a block with no room for its record takes nothing" {
  var heap = Heap(Region(1024))
  free = heap.free_bytes()
  expect heap.allocate(
    each(free, free + 1, 1 << 56),
    each(Need.perfect, :tolerates(1 << 56)),
  ) fails :no_room
  expect heap.free_bytes() == free and heap.block_count() == 0
}

test "a block gives up the lowest place if only that has room for its record" {
  var heap = Heap(Region(1024), known_bad: [192, 384, 560])
  expect heap.address(heap.allocate(16)) == 208 and heap.page_addresses().has(0)
}

test "a record's page goes low if only that leaves its block a flawed hole" {
  var heap = Heap(Region(1024), known_bad: [0, 240, 272, 273, 420, 421, 560, 561])
  expect heap.address(heap.allocate(64, :tolerates(1))) == 208 and heap.page_addresses().has(16)
}

test "a block that makes way for its record still prefers a flawed hole" {
  var heap = Heap(Region(1024), known_bad: [192, 384, 560])
  expect heap.address(heap.allocate(32, :tolerates(1))) == 192
}

test "a flawed hole that leaves no room for the record doesn't suit" {
  var heap = Heap(Region(1024), known_bad: [0, 208, 209, 384, 385, 560, 561])
  expect heap.address(heap.allocate(32, :tolerates(1))) == 224 and heap.page_addresses().has(16)
}

test "a block makes way for its record when the page's first place fails its test" {
  var heap = Heap(Region(1024), known_bad: [192, 384])
  heap.simulate_fault(560, 0, :zero)
  expect heap.address(heap.allocate(16)) == 208 and heap.known_faults() == [192, 384, 560]
}

test "empty blocks have addresses of their own" {
  var heap = Heap(Region(1024))
  (first, second) = (heap.allocate(0), heap.allocate(0))
  expect heap.address(first) != heap.address(second) and heap.read(first).is_empty()
}

test "a freed block is unknown" {
  var heap = Heap(Region(1024))
  block = heap.allocate(8)
  heap.free(block)
  _ = heap.allocate(8)
  expect heap.free(block) fails :unknown_block
  expect heap.read(block) fails :unknown_block
}

test "an empty heap knows no block" {
  var heap = Heap(Region(1024))
  block = heap.allocate(8)
  expect Heap(Region(1024)).address(block) fails :unknown_block
}

test "a heap needs room for its bookkeeping, and faults that are in its region" {
  expect Heap(Region(100)) fails :no_room
  expect Heap(Region(1000), known_bad: [each(-1, 1000)]) fails :out_of_range
  expect Heap(Region(1000), known_bad: [999]).known_faults() == [999]
}

// Sticks every bit of the word of bookkeeping at this address.
fn Heap.kill_word(edit self, address: Int) {
  for at in address..address + 12 {
    for bit in 0..8 { @simulate_fault(at, bit, :zero) }
  }
}

test "once bookkeeping is lost, nothing changes, but blocks can still be read" {
  var heap = Heap(Region(1024))
  block = heap.allocate(8)
  heap.kill_word(832)

  expect heap.allocate(8) fails BookkeepingLost { address: 832 }
  expect heap.free(block) fails BookkeepingLost { address: 832 }
  expect heap.read(block) == [0; 8]
}

test "a block isn't handed out if its record didn't hold" {
  var heap = Heap(Region(4096))
  _ = heap.allocate(16)

  // This is the next record's address and size. Its stuck bits agree with the zero that it holds.
  word = heap.page_addresses()[1] + 6 * 12
  for (at, bit) in [(0, 4), (4, 0), (5, 0)] { heap.simulate_fault(word + at, bit, :zero) }
  expect heap.allocate(257) fails BookkeepingLost { .. }
}

test "a record that failed as it was written doesn't lead to another block's bytes" {
  var heap = Heap(Region(4096))
  (block, other) = (heap.allocate(5), heap.allocate(5))
  _ = heap.write(other, "other")

  // These stuck bits leave the address 0 readable, but turn 496 into 16.
  word = heap.page_addresses()[1] + 12
  (meant, misread) = (codeword.encode((5 << 32) | 496), codeword.encode((5 << 32) | 16))
  for at in 0..12 {
    for bit in 0..8 {
      if (((meant[at] ^ misread[at]) >> bit) & 1) == 1 {
        heap.simulate_fault(word + at, bit, StuckAt.all[(misread[at] >> bit) & 1])
      }
    }
  }

  expect heap.address(block) == 0
  expect heap.relocate(block, 496) fails BookkeepingLost { .. }
  expect heap.address(block) == 0 and heap.read(block) == [0; 5]
  expect heap.read(other) == "other"
}

fn affected(block: Block, flaws: List<Int>, advice: Advice) -> Affected {
  Affected { block, flaws, is_suspect: false, advice }
}

test "a write stays inside its block" {
  var heap = Heap(Region(1024))
  block = heap.allocate(5)
  expect heap.write(block, "ridge") == Report {} and heap.write(block, "ng", offset: 2) == Report {}
  expect heap.write(block, "ab", offset: each(-1, 4, Int.max_value())) fails :out_of_range
  expect heap.read(block) == "ringe"
}

test "a write that doesn't hold is reported, with a new home" {
  var heap = Heap(Region(2048))
  block = heap.allocate(32)
  heap.simulate_fault(3, 0, :zero)
  expected = [affected(block, [3], :move_to(32))].list()
  expect heap.write(block, [1; 8]) == Report { new_faults: [3], affected: expected }
  expect heap.write(block, [1; 8]) == Report { affected: expected }
}

test "reported faults list their blocks, strictest first, with homes that don't overlap" {
  var heap = Heap(Region(4096))
  preview = heap.allocate(64, :tolerates(1))
  (small, _, large) = (heap.allocate(16), heap.allocate(16), heap.allocate(32))
  expect heap.report_faults([100, 63, 64]) == Report {
    new_faults: [63, 64, 100],
    affected: [
      affected(large, [4], :move_to(128)),
      affected(small, [0], :move_to(160)),
      affected(preview, [63], :stay),
    ],
  }

  expect heap.report_faults([64]) == Report {}
  expect heap.report_faults([0]).affected == [affected(preview, [0, 63], :move_to(128))]
  expect heap.report_faults([1, 4096]) fails :out_of_range
  expect heap.known_faults() == [0, 63, 64, 100]
}

test "a fault just outside a block doesn't list it" {
  var heap = Heap(Region(4096), known_bad: [0])
  block = heap.allocate(each(20, 32))
  outside = [15, 16 + heap.read(block).size].list()
  expect heap.report_faults(outside) == Report { new_faults: outside }
}

test "a block with nowhere to go gets a home once there's room" {
  var heap = Heap(Region(1024), known_bad: [0])
  block = heap.allocate(16)
  filler = heap.allocate(heap.free_bytes() - 16)
  expect heap.report_faults([20]).affected == [affected(block, [4], :no_room)]
  heap.free(filler)
  expect heap.plan_moves().affected == [affected(block, [4], :move_to(32))]
}

test "stranded bookkeeping has the first claim on freed memory" {
  var heap = Heap(Region(1024))
  filler = heap.allocate(640)
  _ = heap.report_faults([1000])
  expect heap.has_stranded_bookkeeping()
  heap.free(filler)
  expect not heap.has_stranded_bookkeeping()
}

test "the step that finds a fault under a page moves that page" {
  var heap = Heap(Region(4096))
  heap.simulate_fault(4000, 3, each(StuckAt.all))
  while heap.known_faults().is_empty() { _ = heap.test_step(192) }
  expect not heap.has_stranded_bookkeeping() and not is_on_page(4000, heap.page_addresses())
}

test "reporting a fault under a page moves that page" {
  var heap = Heap(Region(4096))
  _ = heap.report_faults([4000])
  expect not heap.has_stranded_bookkeeping() and not is_on_page(4000, heap.page_addresses())
}

test "stranded bookkeeping takes the room that a move leaves" {
  var heap = Heap(Region(1024), known_bad: [300])
  block = heap.allocate(144)
  _ = heap.report_faults([1000])
  expect heap.has_stranded_bookkeeping()

  _ = heap.relocate(block, 304)
  expect not heap.has_stranded_bookkeeping() and not is_on_page(1000, heap.page_addresses())
}

test "a block moves to its proposed home, and keeps its bytes and its handle" {
  var heap = Heap(Region(4096))
  text = "wind 40 knots. ".repeat(80)
  block = heap.allocate(text.size)
  _ = heap.write(block, text)
  free = heap.free_bytes()
  expect heap.relocate(block, 1600) == Report {}
  expect heap.address(block) == 1600 and heap.read(block) == text and heap.free_bytes() == free
}

test "a proposed home that doesn't suit is passed over" {
  var heap = Heap(Region(4096), known_bad: [1000])
  block = heap.allocate(32)
  _ = heap.write(block, [0xff; 32])
  heap.simulate_fault(2000, 4, :zero)
  _ = heap.relocate(block, each(0, 16, 100, 992, 2000, 4000, 4080, -16, Int.max_value() - 15))
  expect heap.address(block) == 32 and heap.read(block) == [0xff; 32]
}

test "a proposed home is taken if the block tolerates its flaws, and only then" {
  var heap = Heap(Region(4096), known_bad: [500, 1000, 1001, 2000, 2001, 2002])
  block = heap.allocate(32, :tolerates(2))
  expect heap.address(block) == 480
  _ = heap.relocate(block, 992)
  expect heap.address(block) == 992 and heap.flaws(block) == [8, 9]
  _ = heap.relocate(block, 2000)
  expect heap.address(block) == 480
}

test "a perfect proposal gives way to a flawed hole that has opened since" {
  var heap = Heap(Region(4096))
  (_, preview) = (heap.allocate(64), heap.allocate(64, :tolerates(1)))
  for entry in heap.report_faults([5, 70, 100]).affected {
    if entry.advice is :move_to(address) { _ = heap.relocate(entry.block, address) }
  }

  expect heap.address(preview) == 0
}

test "a proposed home may end where the region does" {
  var heap = Heap(Region(4096))
  block = heap.allocate(32, :tolerates(1))

  // The first of these moves the top page away, and the second makes a lower flawed hole.
  _ = heap.report_faults([4090, 100])
  _ = heap.relocate(block, 4064)
  expect heap.address(block) == 4064
}

test "a block that can't move stays as it is" {
  var heap = Heap(Region(1024))
  block = heap.allocate(400)
  _ = heap.write(block, [7; 400])
  expect heap.relocate(block) fails :no_room
  expect heap.address(block) == 0 and heap.read(block) == [7; 400]
}

test "a move doesn't hide damage that nobody had noticed" {
  var heap = Heap(Region(2048))
  block = heap.allocate(32)
  heap.simulate_fault(5, 0, :one)
  expect heap.relocate(block) == Report { new_faults: [5], affected: [affected(block, [], :stay)] }
}

// Tests to the end of the pass, and joins the reports.
fn Heap.finish_pass(edit self) -> Report {
  var joined = Report {}
  pass = @passes()
  while @passes() == pass {
    step = @test_step(192)
    joined.new_faults += step.new_faults
    joined.affected += step.affected
  }

  joined
}

test "one pass finds a fault in free space, in a block and in the bookkeeping" {
  var heap = Heap(Region(4096))
  block = heap.allocate(1000)
  heap.simulate_fault(1500, 1, :zero)
  heap.simulate_fault(777, 6, :one)
  heap.simulate_fault(4000, 3, each(StuckAt.all))
  expect heap.finish_pass()
    == Report { new_faults: [1500, 777, 4000], affected: [affected(block, [777], :move_to(1504))] }

  // The reminder comes again until the block has moved.
  expect heap.finish_pass() == Report { affected: [affected(block, [777], :move_to(1504))] }
  expect heap.relocate(block, 1504) == Report {} and heap.finish_pass() == Report {}
}

test "a pass adds up the flaws that a block has in different steps" {
  var heap = Heap(Region(4096))
  block = heap.allocate(1000, :tolerates(2))
  _ = heap.report_faults([191, 192])
  expect heap.finish_pass() == Report {}
  _ = heap.report_faults([999])
  expect heap.finish_pass().affected == [affected(block, [191, 192, 999], :move_to(1008))]
}

test "a step marches no more than its budget" {
  var region = Region(8192)
  region.write(0, [0x5a; 8192])
  var heap = Heap(region)
  budget = each(192, 200, 1024, 3000)
  _ = heap.test_step(budget)
  marched = heap.arena.bytes(0, heap.free_bytes()).count(byte => byte != 0x5a)
  expect marched == budget - budget % 16
}

test "a step reads only part of a large block" {
  var heap = Heap(Region(32_768))
  _ = heap.allocate(28_000)
  for _ in 0..28 { _ = heap.test_step(1000) }
  expect heap.passes() == 0
}

test "a block in which several bytes changed has to move, however tolerant it is" {
  var heap = Heap(Region(4096))
  block = heap.allocate(64, :tolerates(9))
  for address in [3, 50] { heap.simulate_fault(address, 0, :one) }
  suspect = Affected { block, flaws: [], is_suspect: true, advice: :move_to(64) }
  expect heap.finish_pass().affected == [suspect] and heap.plan_moves().affected == [suspect]

  _ = heap.relocate(block)
  expect heap.finish_pass() == Report { new_faults: [3, 50] }
}

test "two failed bytes don't get the sound one between them blamed" {
  var heap = Heap(Region(4096))
  block = heap.allocate(64, :tolerates(1))
  for address in [0, 62] { heap.simulate_fault(address, 0, :one) }
  suspect = Affected { block, flaws: [], is_suspect: true, advice: :move_to(64) }
  expect heap.finish_pass() == Report { affected: [suspect] }
}

test "three failed bytes don't hide each other" {
  var heap = Heap(Region(4096))
  block = heap.allocate(64)
  _ = heap.write(block, [2; 64])
  for address in [0, 62] { heap.simulate_fault(address, 0, :one) }
  heap.simulate_fault(31, 1, :zero)
  expect heap.finish_pass().affected.map(entry => entry.block) == [block]
}

test "no write clears a block of suspicion, since its faults are still there" {
  var heap = Heap(Region(4096))
  block = heap.allocate(64, :tolerates(9))
  for address in [3, 50] { heap.simulate_fault(address, 0, :one) }
  _ = heap.finish_pass()

  // These bytes agree with the stuck bits, so the write shows nothing.
  expect heap.write(block, List.filled(each(0, 1, 63, 64), u8(1))) == Report {}
  suspect = Affected { block, flaws: [], is_suspect: true, advice: :move_to(64) }
  expect heap.plan_moves().affected == [suspect] and heap.finish_pass().affected == [suspect]
}

test "a suspect block stays so when a later fault in it is located" {
  var heap = Heap(Region(4096))
  block = heap.allocate(64, :tolerates(9))
  for address in [3, 50] { heap.simulate_fault(address, 0, :one) }
  _ = heap.finish_pass()
  heap.simulate_fault(20, 0, :one)
  expect heap.finish_pass().affected
    == [Affected { block, flaws: [20], is_suspect: true, advice: :move_to(64) }]
}

test "a block that's written between every two steps is still tested" {
  var heap = Heap(Region(4096))
  block = heap.allocate(2000)
  heap.simulate_fault(1999, 0, :one)
  var found = List<Int>()
  for n in 0..30 {
    _ = heap.write(block, [u8(n); 1000], offset: n * 10)
    found += heap.test_step(192).new_faults
  }

  expect found == [1999]
}

test "a block is still tested while others are freed between every two steps" {
  var heap = Heap(Region(4096))
  _ = heap.allocate(2000)
  heap.simulate_fault(1999, 0, :one)
  var found = List<Int>()
  for _ in 0..30 {
    heap.free(heap.allocate(16))
    found += heap.test_step(192).new_faults
  }

  expect found == [1999]
}

test "testing gets past a frame that's allocated afresh for each step" {
  var heap = Heap(Region(8192))
  heap.simulate_fault(8000, 0, :one)
  for _ in 0..100 {
    frame = heap.allocate(2000)
    _ = heap.test_step()
    heap.free(frame)
  }

  expect heap.passes() > 0 and heap.known_faults() == [8000]
}

test "a flaw that a block was given isn't later taken for damage" {
  var heap = Heap(Region(4096))
  for address in [3, 9] { heap.simulate_fault(address, 0, :one) }
  block = heap.allocate(16, :tolerates(2))
  expect heap.flaws(block) == [3, 9] and heap.finish_pass() == Report { new_faults: [3, 9] }
}

test "a block that's wholly written again isn't blamed for what it held before" {
  var heap = Heap(Region(4096))
  block = heap.allocate(16)
  heap.simulate_fault(3, 0, :one)
  expect heap.write(block, [1; 16]) == Report {} and heap.finish_pass() == Report {}
}

test "a block that's wholly written partway through its test doesn't become suspect" {
  var heap = Heap(Region(4096))
  block = heap.allocate(3000, :tolerates(5))
  for _ in 0..12 { _ = heap.test_step(192) }
  for address in [3, 50] { heap.simulate_fault(address, 0, :one) }
  expect heap.write(block, [2; 3000]).affected == [affected(block, [3, 50], :stay)]
  expect heap.finish_pass() == Report {}
}

test "a block may be freed or moved partway through its test" {
  var heap = Heap(Region(4096))
  block = heap.allocate(1000)
  _ = heap.write(block, [1; 1000])
  heap.simulate_fault(0, 1, :one)
  for _ in 0..each(0..24) { _ = heap.test_step(192) }
  if each(true, false) {
    _ = heap.relocate(block)
  } else {
    heap.free(block)
    _ = heap.allocate(10)
  }

  expect heap.finish_pass().affected.is_empty() and heap.known_faults() == [0]
}

fn Heap.allocate_burst(edit self) -> List<Block> { List.filled_by(780, _ => @allocate(1)) }

type Order = first_to_last | last_to_first | shuffled

test "a burst of small blocks costs nothing once they're freed" {
  var heap = Heap(Region(65_536)), rng = random.new(1)
  var burst = heap.allocate_burst()
  match each(Order.all) {
    :first_to_last => {}
    :last_to_first => burst.reverse()
    :shuffled => rng.shuffle(edit burst)
  }

  for block in burst { heap.free(block) }
  expect heap.free_bytes() == 62_464 and heap.page_addresses().size == 16
  expect heap.address(heap.allocate(62_272)) == 0 and heap.free_bytes() == 0
}

test "the blocks that outlive a burst keep just their own pages" {
  var heap = Heap(Region(65_536))
  burst = heap.allocate_burst()
  _ = heap.write(burst[0], "a")
  _ = heap.write(burst[779], "z")
  for block in burst[1..779] { heap.free(block) }
  expect heap.free_bytes() == 62_048 and heap.page_addresses().size == 18
  expect heap.finish_pass() == Report {}
  expect heap.read(burst[0]) == "a" and heap.read(burst[779]) == "z"
}

test "a freed block stays unknown, however often its page has gone and come back" {
  var heap = Heap(Region(2048)), freed = List<Block>()
  for _ in 0..1000 {
    block = heap.allocate(16)
    heap.free(block)
    freed.push(block)
    expect heap.page_addresses() == [1856] and heap.free_bytes() == 1856
  }

  kept = heap.allocate(16)
  for block in freed {
    expect heap.read(block) fails :unknown_block
    expect heap.write(block, "stale") fails :unknown_block
    expect heap.free(block) fails :unknown_block
    expect heap.relocate(block) fails :unknown_block
    expect heap.address(block) fails :unknown_block
    expect heap.flaws(block) fails :unknown_block
  }

  expect heap.address(kept) == 0 and heap.read(kept) == [0; 16]
}

fn whole_cell(start: Int) -> List<Int> { List.filled_by(16, at => start + at) }

// A heap with nothing free, and the block that has the page at 1472 to itself.
fn full_heap() -> (Heap, Block) {
  var heap = Heap(Region(2048))
  for size in [1424, 16, 16] { _ = heap.allocate(size) }
  last = heap.allocate(16)
  expect heap.free_bytes() == 0 and heap.page_addresses() == [1856, 1664, 1472]
  (heap, last)
}

test "stranded bookkeeping moves to a page that's given back" {
  var (heap, last) = full_heap()
  expect heap.report_faults([2000]).new_faults == whole_cell(2000)
  expect heap.has_stranded_bookkeeping()
  heap.free(last)
  expect not heap.has_stranded_bookkeeping()
  expect heap.page_addresses() == [1472, 1664] and heap.free_bytes() == 208
}

test "a stranded page is given back once it's empty, and its faults stay known" {
  var (heap, last) = full_heap()
  expect heap.report_faults([1500]).new_faults == whole_cell(1488)
  expect heap.has_stranded_bookkeeping()
  heap.free(last)
  expect not heap.has_stranded_bookkeeping() and heap.known_faults() == whole_cell(1488)
  expect heap.page_addresses() == [1856, 1664] and heap.free_bytes() == 208
}

test "a failing page gets the last room, ahead of the details of its fault" {
  var heap = Heap(Region(2048))
  _ = heap.allocate(1472)
  outcome = if each(true, false) {
    heap.report_faults([2000])
  } else {
    heap.simulate_fault(2000, 0, :one)
    heap.finish_pass()
  }

  expect outcome.new_faults == whole_cell(2000) and not heap.has_stranded_bookkeeping()
  expect heap.page_addresses() == [1472, 1664] and heap.free_bytes() == 192
}

test "with room for a failing page and the details, only the bad byte counts" {
  var heap = Heap(Region(2048))
  _ = heap.allocate(1280)
  expect heap.report_faults([2000]).new_faults == [2000] and not heap.has_stranded_bookkeeping()
  expect heap.page_addresses().size == 3 and heap.free_bytes() == 192
}

test "two pages that fail at once both get room ahead of the details" {
  var heap = Heap(Region(2048))
  _ = heap.allocate(1280)
  expect heap.report_faults([1800, 1950]).new_faults == whole_cell(1792) + whole_cell(1936)
  expect not heap.has_stranded_bookkeeping()
  expect heap.page_addresses().sorted() == [1280, 1472] and heap.free_bytes() == 384
}

test "the details may have the room that a failing page leaves" {
  var heap = Heap(Region(2048))
  (gap, _) = (heap.allocate(192), heap.allocate(1456))
  heap.free(gap)
  expect heap.report_faults([1850]).new_faults == [1850] and not heap.has_stranded_bookkeeping()
  expect heap.page_addresses().sorted() == [0, 1648, 1856]
}

test "a step doesn't give the last room away before it finds that a page has failed" {
  var heap = Heap(Region(2048))
  _ = heap.allocate(1456)

  // One is in the block, and the other is in the free space.
  earlier = each(32, 1456)
  for address in [earlier, 2000] { heap.simulate_fault(address, 0, :one) }
  expect heap.test_step(4096).new_faults == whole_cell(earlier) + whole_cell(2000)
  expect not heap.has_stranded_bookkeeping()
}

test "a fault that's met on the way to a rescue doesn't take its room" {
  var heap = Heap(Region(2048))
  _ = heap.allocate(1456)
  heap.simulate_fault(1650, 0, :one)
  expect heap.report_faults(whole_cell(2000)).new_faults == whole_cell(1648) + whole_cell(2000)
  expect heap.page_addresses() == [1456, 1664]
}

test "the room that a move leaves goes to a stranded page, and not to a fault that's found there" {
  var heap = Heap(Region(2048))
  (preview, _) = (heap.allocate(208, :tolerates(16)), heap.allocate(1248))
  _ = heap.report_faults([1560, 2000])
  expect heap.has_stranded_bookkeeping()

  heap.simulate_fault(3, 0, :one)
  expect heap.relocate(preview).new_faults == whole_cell(0)
  expect heap.page_addresses() == [16, 1664]
}

// Kills ten places for a page below `top`, which is more than one search gets past.
fn Heap.fail_bank_below(edit self, top: Int) {
  for address in top - 1920..top { @simulate_fault(address, 0, :one) }
}

test "a write's fault doesn't take the room that a stranded page has yet to reach" {
  var heap = Heap(Region(4096))
  room = each(192, 384)
  block = heap.allocate(1792 - room)
  heap.fail_bank_below(3712)
  _ = heap.report_faults(whole_cell(4000))
  expect heap.has_stranded_bookkeeping()

  heap.simulate_fault(3, 0, :zero)
  in_block = heap.write(block, [1; 8]).new_faults.filter(address => address < 1792)
  expect in_block == if room == 192 { whole_cell(0) } else { [3] }
  expect not heap.has_stranded_bookkeeping()
}

test "a new block takes the flawed hole that's left by a page that moves to make way for details" {
  // The known faults give the top row its details, and are too many for the block.
  var heap = Heap(Region(4096), known_bad: [4080, 4081])
  heap.fail_bank_below(3696)
  _ = heap.report_faults([4000])
  expect heap.has_stranded_bookkeeping()

  // The search for the record's page meets these.
  for address in [1770, 1771] { heap.simulate_fault(address, 0, :one) }
  preview = heap.allocate(16, :tolerates(1))
  expect heap.address(preview) == 4000 and not heap.has_stranded_bookkeeping()
}

fn moves(pairs: [(Block, Int)]) -> List<Move> {
  pairs.map(((block, address)) => Move { block, address })
}

fn strict(size: Size) -> Goal { :new_block(size, :perfect) }

// Checks that this is the plan, and that each block lands where it says.
fn Heap.follow(edit self, goal: Goal, expected: [(Block, Int)]) {
  plan = @plan_room(goal)
  expect plan == moves(expected)
  for move in plan {
    _ = @relocate(move.block, move.address)
    expect @address(move.block) == move.address
  }
}

// A heap with B at 320, D at 800 and F at 1184, and the handles of A, which is freed, B, D and F.
fn fragmented_heap(need_of_d: Need = :perfect) -> (Heap, Block, Block, Block, Block) {
  var heap = Heap(Region(2048))
  (a, b, c) = (heap.allocate(320), heap.allocate(160), heap.allocate(320))
  (d, e, f) = (heap.allocate(64, need_of_d), heap.allocate(320), heap.allocate(288))
  for block in [a, c, e] { heap.free(block) }
  expect [b, d, f].map(block => heap.address(block)) == [320, 800, 1184]
  expect heap.free_bytes() == 960
  (heap, a, b, d, f)
}

test "a plan moves the fewest cells that make room for a refused block" {
  var (heap, _, _, d, _) = fragmented_heap()
  expect heap.allocate(600) fails :no_room
  heap.follow(strict(600), [(d, 0)])
  expect heap.address(heap.allocate(600)) == 480
}

test "a plan can gather all of the free space, and no more" {
  var (heap, _, b, d, _) = fragmented_heap()
  expect heap.plan_room(
    :new_block(each(961, 1 << 56), each(Need.perfect, :tolerates(1 << 56)))
  ) fails :no_room
  heap.follow(strict(960), [(b, 960), (d, 1120)])
  expect heap.address(heap.allocate(960)) == 0
}

test "if there's room already, no other block moves" {
  var (heap, _, b, _, _) = fragmented_heap()
  expect heap.plan_room(each(strict(0), strict(320), :bookkeeping)).is_empty()
  heap.follow(:live_block(b), [(b, 0)])
}

test "a plan leaves alone the blocks that must stay" {
  (heap, _, b, d, f) = fragmented_heap()
  expect heap.plan_room(strict(600), staying: [d]) == moves([(b, 608)])
  expect heap.plan_room(strict(600), staying: [d, d]) == moves([(b, 608)])
  expect heap.plan_room(strict(600), staying: [b, d]) == moves([(f, 0)])
  expect heap.plan_room(strict(600), staying: [b, d, f]) fails :no_room
  expect heap.plan_room(:live_block(b), staying: [b]) fails :no_room
}

test "a freed handle in a request for a plan comes before any other answer" {
  (heap, a, b, _, _) = fragmented_heap()
  goal = each(strict(320), strict(600), strict(961), :live_block(b), :bookkeeping)
  expect heap.plan_room(goal, staying: [a]) fails :unknown_block
  expect heap.plan_room(goal, staying: [b, a]) fails :unknown_block
  expect heap.plan_room(:live_block(a)) fails :unknown_block
}

test "a suspect block isn't moved to make room, but can have a plan of its own" {
  var (heap, _, b, d, _) = fragmented_heap()
  for address in [800, 801] { heap.simulate_fault(address, 0, :one) }
  expect heap.finish_pass().affected[0].is_suspect
  expect heap.plan_room(:live_block(d)) == moves([(d, 0)])
  heap.follow(strict(600), [(b, 608)])
}

test "a site has no more flaws than the new block allows" {
  var (heap, _, b, d, _) = fragmented_heap()
  _ = heap.report_faults([500])
  expect heap.page_addresses().has(992)
  expect heap.plan_room(strict(600)) fails :no_room
  if each(true, false) {
    heap.follow(:new_block(600, :tolerates(1)), [(b, 608)])
    preview = heap.allocate(600, :tolerates(1))
    expect heap.address(preview) == 0 and heap.flaws(preview) == [500]
  } else {
    heap.follow(strict(400), [(d, 0)])
    expect heap.address(heap.allocate(400)) == 512
  }
}

test "a site doesn't work if a block would take a flawed hole in it" {
  var (heap, _, b, _, _) = fragmented_heap(:tolerates(1))
  _ = heap.report_faults([500])
  heap.follow(strict(400), [(b, 512)])
  expect heap.address(heap.allocate(400)) == 0
}

test "a plan saves a damaged block that was told there's no room" {
  var heap = Heap(Region(4096))
  [a, b, c, d, _, f] =
    [1000, 608, 64, 608, 1040, 192].map(size => heap.allocate(size)) else panic("there are six")
  for block in [b, d, f] { heap.free(block) }
  expect heap.report_faults([500]).affected == [affected(a, [500], :no_room)]
  heap.follow(:live_block(a), [(c, 2016), (a, 1008)])
  expect heap.plan_moves() == Report {}
}

test "a plan makes room for a new block's page of records too" {
  var heap = Heap(Region(2048))
  (a, b, _) = (heap.allocate(192), heap.allocate(32), heap.allocate(1376))
  heap.free(a)
  expect heap.address(heap.allocate(16)) == 0
  expect heap.allocate(16) fails :no_room
  heap.follow(strict(16), [(b, 1600)])
  expect heap.address(heap.allocate(16)) == 16 and heap.page_addresses().has(32)
}

test "no block moves if a new one fits on either side of its record's page" {
  heap = Heap(Region(1024), known_bad: [each(192, 432)])
  expect heap.plan_room(strict(432)).is_empty()
}

// A heap with a stranded page and 160 bytes free at 0, and the small block that's after those.
fn stranded_heap() -> (Heap, Block) {
  var heap = Heap(Region(2048))
  (a, b, _) = (heap.allocate(160), heap.allocate(32), heap.allocate(1408))
  heap.free(a)
  _ = heap.report_faults([2000])
  expect heap.has_stranded_bookkeeping()
  (heap, b)
}

test "a block's plan doesn't open room that a stranded page would take" {
  (heap, _) = stranded_heap()
  expect heap.plan_room(strict(160)).is_empty()
  expect heap.plan_room(strict(176)) fails :no_room
}

test "a plan for bookkeeping rescues a stranded page" {
  var (heap, b) = stranded_heap()
  expect heap.plan_room(:bookkeeping, staying: [b]) fails :no_room
  heap.follow(:bookkeeping, [(b, 1600)])
  expect not heap.has_stranded_bookkeeping() and heap.page_addresses() == [0, 1664]
}

test "no block moves for a stranded page that has yet to reach the room that there is" {
  var heap = Heap(Region(4096))
  _ = heap.allocate(16)
  heap.fail_bank_below(3712)
  _ = heap.report_faults(whole_cell(4000))
  expect heap.has_stranded_bookkeeping() and heap.plan_room(:bookkeeping).is_empty()
}

test "a plan for bookkeeping allows for a page that moves before the site is clear" {
  var heap = Heap(Region(2048))
  (gap, preview) = (heap.allocate(368), heap.allocate(288, :tolerates(32)))
  (icon, _) = (heap.allocate(32, :tolerates(48)), heap.allocate(784))
  _ = heap.report_faults([128, 256, 480, 2000])
  heap.free(gap)

  // The site is at 496. The first move opens 288 to the page, and the icon takes what that leaves.
  heap.follow(:bookkeeping, [(preview, 0), (icon, 1984)])
  expect not heap.has_stranded_bookkeeping() and heap.page_addresses()[0] == 288
}

test "a plan knows which of two stranded pages moves first, and to which end of its room" {
  var heap = Heap(Region(2048))
  (gap, preview) = (heap.allocate(400), heap.allocate(288, :tolerates(32)))
  (icon, _) = (heap.allocate(32, :tolerates(48)), heap.allocate(752))
  (first, second) = each((2000, 1792), (1792, 2000))
  for address in [128, 256, 512, first, second] { _ = heap.report_faults([address]) }
  heap.free(gap)
  heap.follow(:bookkeeping, [(preview, 0), (icon, first - 16)])
  expect heap.page_addresses().sorted() == [320, 528, 1472]
}

test "planning doesn't stop a heap with a dead word, and one that has stopped gets no plan" {
  var heap = Heap(Region(4096))
  (block, other) = (heap.allocate(16), heap.allocate(16))

  // This is the other block's address and size.
  heap.kill_word(heap.page_addresses()[1] + 6 * 12)

  expect heap.plan_room(:live_block(other)) fails BookkeepingLost { .. }
  heap.follow(:live_block(block), [(block, 32)])
  expect heap.free(other) fails BookkeepingLost { .. }
  expect heap.plan_room(each(strict(16), :bookkeeping)) fails BookkeepingLost { .. }
}

fn sevens(count: Size, zeros: Size = 0) -> List<u8> {
  List.filled(count, u8(7)) + List.filled(zeros, u8(0))
}

// A heap with A at 0, B at 112 and C at 320, which are full of sevens.
fn heap_of_sevens() -> (Heap, Block, Block, Block) {
  var heap = Heap(Region(2048))
  (a, b, c) = (heap.allocate(100), heap.allocate(200), heap.allocate(50))
  for block in [a, b, c] { _ = heap.write(block, sevens(heap.read(block).size)) }
  expect [a, b, c].map(block => heap.address(block)) == [0, 112, 320]
  expect heap.page_addresses() == [1856, 1664] and heap.free_bytes() == 1280
  (heap, a, b, c)
}

test "a block that shrinks frees its spare cells, and keeps one at least" {
  var (heap, _, b, _) = heap_of_sevens()
  heap.resize(b, 20)
  expect heap.read(b) == sevens(20) and heap.free_bytes() == 1456
  heap.resize(b, 200)
  expect heap.read(b) == sevens(20, zeros: 180)
  heap.resize(b, 0)
  expect heap.read(b).is_empty() and heap.address(b) == 112 and heap.free_bytes() == 1472
  expect heap.write(b, [1]) fails :out_of_range
  expect heap.finish_pass() == Report {}
}

test "a block that has shrunk moves at its new size" {
  var (heap, _, b, _) = heap_of_sevens()
  heap.resize(b, 20)
  expect heap.relocate(b) == Report {} and heap.address(b) == 144 and heap.read(b) == sevens(20)
}

test "stranded bookkeeping takes the room that a shrink frees" {
  var heap = Heap(Region(2048))
  block = heap.allocate(1664)
  _ = heap.report_faults([2000])
  expect heap.has_stranded_bookkeeping()
  heap.resize(block, 1472)
  expect not heap.has_stranded_bookkeeping()
  expect heap.page_addresses() == [1472, 1664] and heap.free_bytes() == 192
}

test "a shrink doesn't hide damage in the bytes that are kept" {
  var (heap, a, _, _) = heap_of_sevens()
  heap.simulate_fault(5, 3, :one)
  heap.resize(a, 50)
  expect heap.finish_pass()
    == Report { new_faults: [5], affected: [affected(a, [5], :move_to(384))] }
}

test "a changed byte that's cut off is a known fault, and isn't held against the block" {
  var (heap, a, _, _) = heap_of_sevens()
  fault = each(50, 63, 64, 99)
  heap.simulate_fault(fault, 0, :zero)
  heap.resize(a, 50)
  expect heap.known_faults() == [fault] and heap.finish_pass() == Report { new_faults: [fault] }
}

test "several changed bytes make a block suspect after a shrink, unless nothing is kept" {
  var (heap, a, _, _) = heap_of_sevens()
  for address in [5, 70] { heap.simulate_fault(address, 3, :one) }
  size = each(0, 5, 6, 71)
  heap.resize(a, size)
  expect heap.finish_pass().affected.map(entry => entry.is_suspect).has(true) == (size > 0)
}

test "the room that a shrink frees goes to a stranded page, and not to a fault that's cut off" {
  var heap = Heap(Region(2048))
  block = heap.allocate(1664)
  _ = heap.report_faults([2000])
  heap.simulate_fault(1460, 0, :one)
  heap.resize(block, 1456)
  expect heap.page_addresses() == [1472, 1664]
  expect heap.finish_pass() == Report { new_faults: whole_cell(1456) }
}

test "a block that shrinks partway through its test is judged by what it keeps" {
  var heap = Heap(Region(4096))
  block = heap.allocate(1000)
  _ = heap.write(block, sevens(1000))
  _ = heap.report_faults([300])
  for _ in 0..each(0..24) { _ = heap.test_step(192) }
  heap.resize(block, each(0, 100, 192, 300))
  if each(true, false) { heap.resize(block, 300) }
  for _ in 0..2 { expect heap.finish_pass() == Report {} }
}

test "a block grows within its last cell, and not into its neighbor" {
  var (heap, a, _, _) = heap_of_sevens()
  heap.resize(a, 100)
  expect heap.read(a) == sevens(100) and heap.free_bytes() == 1280
  heap.resize(a, 112)
  expect heap.read(a) == sevens(100, zeros: 12) and heap.free_bytes() == 1280
  expect heap.resize(a, 113) fails :no_room
  expect heap.read(a) == sevens(100, zeros: 12) and heap.finish_pass() == Report {}
}

test "a block grows over a neighbor that was freed" {
  var (heap, a, b, _) = heap_of_sevens()
  heap.free(b)
  heap.resize(a, 320)
  expect heap.address(a) == 0 and heap.read(a) == sevens(100, zeros: 220)
  expect heap.free_bytes() == 1280
  expect heap.resize(a, 321) fails :no_room
  expect heap.resize(b, each(0, 200, 201)) fails :unknown_block
  expect heap.finish_pass() == Report {}
}

test "a block grows as far as a page" {
  var (heap, _, _, c) = heap_of_sevens()
  expect heap.resize(c, each(1345, 1 << 32, 1 << 56)) fails :no_room
  heap.resize(c, 1344)
  expect heap.free_bytes() == 0 and heap.write(c, [1], offset: 1343) == Report {}
  expect heap.finish_pass() == Report {}
}

test "a block grows as far as the region's last whole cell" {
  var heap = Heap(Region(each(4096, 4100)))
  block = heap.allocate(32, :tolerates(1))
  _ = heap.report_faults([4070])
  _ = heap.relocate(block, 4048)
  heap.resize(block, 48)
  expect heap.address(block) == 4048
  expect heap.resize(block, each(49, 52, 2000)) fails :no_room
}

test "a log grows where there's no room for a copy of it" {
  var heap = Heap(Region(65_536))
  log = heap.allocate(40_000)
  heap.resize(log, 41_000)
  expect heap.address(log) == 0 and heap.free_bytes() == 21_264
}

test "a strict block grows up to a known bad byte, and not over it" {
  var (heap, _, _, c) = heap_of_sevens()

  // These are in its own last cell, at the start of the next one, and further on.
  offset = each(50, 60, 64, 500)
  _ = heap.report_faults([320 + offset])
  free = heap.free_bytes()
  expect heap.resize(c, each(offset + 1, 600)) fails :no_room
  expect heap.read(c) == sevens(50) and heap.free_bytes() == free
  heap.resize(c, offset)
  expect heap.flaws(c).is_empty() and heap.finish_pass() == Report {}
}

test "a tolerant block grows over as many flaws as it has left to allow" {
  var heap = Heap(Region(4096), known_bad: [5, 200, 300])
  block = heap.allocate(100, :tolerates(2))
  expect heap.resize(block, 301) fails :no_room
  heap.resize(block, 300)
  expect heap.flaws(block) == [5, 200]
  expect heap.resize(block, 301) fails :no_room
}

test "a block with too many flaws can grow over sound bytes, and is fit once they're cut off" {
  var (heap, _, _, c) = heap_of_sevens()
  _ = heap.report_faults([360])
  heap.resize(c, 80)
  expect heap.plan_moves().affected == [affected(c, [40], :move_to(400))]
  heap.resize(c, 40)
  expect heap.plan_moves() == Report {} and heap.finish_pass() == Report {}
}

test "a fault that shows as the added bytes are cleared refuses a strict block" {
  var (heap, _, _, c) = heap_of_sevens()
  (fault, size) = each((375, 60), (375, 600), (375, 1344), (800, 600))
  heap.simulate_fault(fault, 0, :one)
  expect heap.resize(c, size) fails :no_room
  expect heap.read(c) == sevens(50) and heap.free_bytes() == 1280 - page_bytes
  expect heap.finish_pass() == Report { new_faults: [fault] }
}

test "a flaw that a block grew over isn't later taken for damage" {
  var heap = Heap(Region(4096))
  block = heap.allocate(10, :tolerates(2))
  for address in [12, 50] { heap.simulate_fault(address, 0, :one) }
  heap.resize(block, 100)
  expect heap.flaws(block) == [12, 50] and heap.finish_pass() == Report { new_faults: [12, 50] }
}

test "growing doesn't hide damage" {
  var (heap, _, _, c) = heap_of_sevens()
  heap.simulate_fault(325, 3, :one)
  heap.resize(c, 80)
  expect heap.finish_pass()
    == Report { new_faults: [325], affected: [affected(c, [5], :move_to(400))] }
}

test "a suspect block stays so at any size" {
  var (heap, _, _, c) = heap_of_sevens()
  for address in [340, 350] { heap.simulate_fault(address, 3, :one) }
  _ = heap.finish_pass()
  heap.resize(c, each(0, 10, 50, 100))
  expect heap.plan_moves().affected[0].is_suspect and heap.finish_pass().affected[0].is_suspect
}

test "a block that's cut and regrown between every two steps is still tested" {
  var heap = Heap(Region(4096))
  block = heap.allocate(2000)
  heap.simulate_fault(5, 0, :one)
  kept = each(6, 192, 1000, 1999)
  var listed = List<Affected>()
  for _ in 0..50 {
    for size in [kept, 2000] { heap.resize(block, size) }
    listed += heap.test_step(192).affected
  }

  expect heap.passes() > 0 and heap.known_faults() == [5]
  expect listed.size > 0 and listed.all(entry => entry.flaws == [5] and not entry.is_suspect)
}

test "a heap that has stopped resizes nothing" {
  var (heap, a, _, _) = heap_of_sevens()
  heap.kill_word(1856)

  expect heap.allocate(8) fails BookkeepingLost { .. }
  expect heap.resize(a, each(0, 100, 112)) fails BookkeepingLost { .. }
  expect heap.read(a) == sevens(100)
}

// Sticks the lowest bits of this byte and the next at zero.
fn Heap.fail_two_bytes(edit self, address: Int, bit_count: Int) {
  for at in [address, address + 1] {
    for bit in 0..bit_count { @simulate_fault(at, bit, :zero) }
  }
}

test "a write that stops the heap leaves its block readable" {
  var heap = Heap(Region(2048))
  block = heap.allocate(100)
  heap.fail_two_bytes(1712, 3)
  expect heap.read(block) == [0; 100]
  expect heap.write(block, [13; 99]) fails BookkeepingLost { .. }
  expect heap.address(block) == 0 and heap.read(block).size == 100 and heap.read(block)[99] == 0
  expect heap.free(block) fails BookkeepingLost { .. }
}

test "a move that stops the heap leaves its block readable" {
  var heap = Heap(Region(2048))
  (block, _) = (heap.allocate(100), heap.allocate(768))
  _ = heap.write(block, sevens(100))
  heap.fail_two_bytes(1676, 8)
  expect heap.relocate(block) fails BookkeepingLost { .. }
  expect heap.read(block) == sevens(100)
}

test "a growth that stops the heap leaves its block readable" {
  var heap = Heap(Region(2048))
  block = heap.allocate(100)
  _ = heap.write(block, sevens(100))
  heap.fail_two_bytes(1680, 2)
  expect heap.resize(block, 771) fails BookkeepingLost { .. }
  expect heap.read(block).starts_with(sevens(100))
}

test "a refused growth leaves the room that it tried to its fault's details" {
  var heap = Heap(Region(65_536))
  log = heap.allocate(40_000, :tolerates(3))
  heap.simulate_fault(40_500, 0, :one)
  expect heap.resize(log, 62_272) fails :no_room
  expect heap.known_faults() == [40_500] and heap.free_bytes() == 22_080
  expect heap.plan_moves() == Report { new_faults: [40_500] }
  heap.resize(log, 41_000)
  expect heap.flaws(log) == [40_500]
}

test "a refused allocation leaves the room that it tried to its fault's details" {
  var heap = Heap(Region(65_536))
  heap.simulate_fault(40_500, 0, :one)

  // The last of these would put up with the whole cell, and is only refused for its record.
  expect heap.allocate(62_464, :tolerates(each(3, 0, 16))) fails :no_room
  expect heap.known_faults() == [40_500] and heap.free_bytes() == 62_272
  expect heap.plan_moves() == Report { new_faults: [40_500] }
}

test "a refused move leaves the room that it tried to its fault's details" {
  var heap = Heap(Region(65_536))
  heap.simulate_fault(40_500, 0, :one)
  block = heap.allocate(31_136)
  expect heap.relocate(block) fails :no_room
  expect heap.known_faults() == [40_500] and heap.free_bytes() == 30_944
}

test "room that a call keeps isn't room for details" {
  var heap = Heap(Region(2048))
  log = heap.allocate(16, :tolerates(16))
  heap.simulate_fault(20, 0, :one)
  if each(true, false) {
    heap.resize(log, 1664)
  } else {
    expect heap.address(heap.allocate(1600)) == 32
  }

  expect heap.known_faults() == whole_cell(16)
}

test "a cell that an earlier call blamed stays wholly bad when there's room again" {
  var heap = Heap(Region(2048))
  log = heap.allocate(16)
  heap.simulate_fault(1000, 0, :one)
  heap.free(heap.allocate(1648, :tolerates(16)))
  heap.simulate_fault(20, 0, :one)
  match each(0..3) {
    0 => _ = heap.allocate(16)
    1 => _ = heap.relocate(log)
    else => expect heap.resize(log, 32) fails :no_room
  }

  expect heap.known_faults() == [20] + whole_cell(992)
}

test "room that a block gives up goes to its record ahead of any details" {
  var heap = Heap(Region(1024), known_bad: whole_cell(192) + whole_cell(384) + whole_cell(576))
  heap.simulate_fault(700, 0, :zero)
  expect heap.address(heap.allocate(16)) == 208 and heap.page_addresses() == [832, 0]
}

test "a fault that's met on the way to a record's page gets the room that the block gives back" {
  var heap = Heap(Region(2048))
  heap.simulate_fault(1800, 0, :zero)
  expect heap.allocate(1664) fails :no_room
  expect heap.known_faults() == [1800]
}

test "a place that was turned down for a whole cell is taken once only its bad byte counts" {
  var heap = Heap(Region(2048))
  (gap, icon) = (heap.allocate(320), heap.allocate(32, :tolerates(1)))
  _ = heap.allocate(heap.free_bytes())
  heap.free(gap)
  heap.simulate_fault(120, 0, :one)
  expect heap.relocate(icon, 112).new_faults == [120]
  expect heap.address(icon) == 96 and heap.page_addresses().has(128)
}

test "a refused call doesn't take up a search that gave up on bad places" {
  var heap = Heap(Region(8192))
  log = heap.allocate(16)
  heap.fail_bank_below(16 + heap.free_bytes())
  heap.simulate_fault(20, 0, :one)
  expect heap.resize(log, 1000) fails :no_room
  expect heap.known_faults().starts_with(whole_cell(16))
}

test "a search that gave up is made again if the room that was tried comes before its bad places" {
  var heap = Heap(Region(8192))
  (gap, log) = (heap.allocate(1920), heap.allocate(16))
  size = 16 + heap.free_bytes()
  heap.free(gap)
  heap.fail_bank_below(1920)
  heap.simulate_fault(3000, 0, :one)
  expect heap.resize(log, size) fails :no_room
  expect heap.known_faults().filter(address => address >= 1920) == [3000]
}

test "the room that a refused call tried goes to a stranded page first" {
  var heap = Heap(Region(4096))
  room = each(208, 400)
  block = heap.allocate(1792 - room)
  heap.fail_bank_below(3712)
  _ = heap.report_faults(whole_cell(4000))
  expect heap.has_stranded_bookkeeping()

  fault = 1792 - room
  heap.simulate_fault(fault, 0, :one)
  expect heap.resize(block, 1792) fails :no_room
  expect not heap.has_stranded_bookkeeping()
  expect heap.known_faults().filter(address => address < 1792)
    == if room == 208 { whole_cell(fault) } else { [fault] }
}

test "a move doesn't list a block for damage that a partial write has reported" {
  var heap = Heap(Region(2048))
  block = heap.allocate(100)
  heap.simulate_fault(5, 3, :one)
  has_other_damage = each(false, true)
  if has_other_damage { heap.simulate_fault(99, 3, :one) }
  expect heap.write(block, sevens(99))
    == Report { new_faults: [5], affected: [affected(block, [5], :move_to(112))] }
  expect heap.relocate(block)
    == if has_other_damage { Report { affected: [affected(block, [], :stay)] } } else { Report {} }
}

test "damage that a partial write has reported doesn't help to make a block suspect" {
  var heap = Heap(Region(2048))
  block = heap.allocate(100, :tolerates(3))
  heap.simulate_fault(5, 3, :one)
  expect heap.write(block, sevens(99)).new_faults == [5]
  heap.simulate_fault(50, 3, :one)
  expect heap.finish_pass()
    == Report { new_faults: [50], affected: [affected(block, [5, 50], :stay)] }
}

test "a new block is placed again once only the bad byte of a cell that it tried counts" {
  var heap = Heap(Region(2048), known_bad: [1030])
  owned = [64, 752, 432].map(size => heap.allocate(size))
  expect owned.map(block => heap.address(block)) == [0, 64, 1040]
  heap.free(owned[0])
  heap.simulate_fault(1010, 0, :one)
  expect heap.address(heap.allocate(64, :tolerates(1))) == 0
  expect heap.page_addresses().has(816) and heap.known_faults() == [1010, 1030]
}

test "the search for a page of details starts afresh after it has moved a stranded page" {
  var heap = Heap(Region(4096))
  banks = List.filled_by(960, n => 1792 + n) + List.filled_by(960, n => 2944 + n)
  for address in banks { heap.simulate_fault(address, 0, :one) }
  expect heap.report_faults([4000]).new_faults == banks + [4000]
  expect heap.page_addresses().sorted() == [1600, 2752] and not heap.has_stranded_bookkeeping()
}

test "a planned move may take the flawed hole that an earlier one left" {
  var heap = Heap(Region(2048), known_bad: [0])
  (a, b) = (heap.allocate(32, :tolerates(1)), heap.allocate(16, :tolerates(1)))
  (c, d) = (heap.allocate(64), heap.allocate(1136))
  expect [a, b, c, d].map(block => heap.address(block)) == [0, 32, 48, 112]
  heap.free(c)
  heap.follow(strict(96), [(a, 1248), (b, 0)])
  expect heap.address(heap.allocate(96)) == 16
}

test "a fault that a growth found isn't new to the write that first reports it" {
  var heap = Heap(Region(2048))
  block = heap.allocate(10, :tolerates(3))
  heap.simulate_fault(50, 0, :one)
  heap.resize(block, 100)
  heap.simulate_fault(50, 3, :one)
  listed = [affected(block, [50], :stay)].list()
  expect heap.write(block, sevens(99)) == Report { new_faults: [50], affected: listed }
  expect heap.finish_pass() == Report { affected: listed }
  expect heap.finish_pass() == Report {}
}

test "the place that a block moves from isn't room for the details of a fault in its new one" {
  var heap = Heap(Region(2048))
  block = heap.allocate(832, :tolerates(16))
  heap.simulate_fault(1000, 0, :one)
  _ = heap.relocate(block)
  expect heap.address(block) == 832
  expect heap.known_faults() == whole_cell(992) and heap.free_bytes() == 832
}

test "a changed byte that the caller has reported still counts as damage at the next move" {
  var heap = Heap(Region(2048))
  block = heap.allocate(100)
  heap.simulate_fault(5, 3, :one)
  expect heap.report_faults([5]).affected == [affected(block, [5], :move_to(112))]
  expect heap.relocate(block) == Report { affected: [affected(block, [], :stay)] }
  expect heap.finish_pass() == Report {}
}

test "a move can add to a tolerant block's damage, past what it allows" {
  var heap = Heap(Region(4096))
  for address in [100, 101, 102, 1100, 1101, 1102] { heap.simulate_fault(address, 0, :zero) }
  _ = heap.finish_pass()
  block = heap.allocate(208, :tolerates(3))
  expect heap.address(block) == 0
  _ = heap.write(block, sevens(208))
  expect heap.relocate(block).affected == [affected(block, [204, 205, 206], :stay)]
  expect heap.address(block) == 896
  expect heap.read(block) == sevens(100) + [6, 6, 6] + sevens(101) + [6, 6, 6] + sevens(1)
}

test "with no room for details, a refused growth blames the bytes that it keeps in its last cell" {
  var heap = Heap(Region(2048))
  block = heap.allocate(1655)
  heap.simulate_fault(1660, 0, :one)
  expect heap.resize(block, 1664) fails :no_room
  expect heap.finish_pass() == Report {
    new_faults: whole_cell(1648),
    affected: [affected(block, whole_cell(1648).first_items(7).list(), :no_room)],
  }
}

test "wherever testing has got to, resizing neither hides nor invents a changed byte" (seed: u32) {
  for steps in 0..30 {
    var heap = Heap(Region(4096)), rng = random.new(seed)
    size = rng.between(1, 2000)
    block = heap.allocate(size, :tolerates(1))
    _ = heap.write(block, sevens(size))
    for _ in 0..steps { _ = heap.test_step(192) }

    fault = rng.below(size)
    heap.simulate_fault(fault, 0, :zero)
    sizes = List.filled_by(3, _ => rng.below(2000))
    for next in sizes { heap.resize(block, next) }
    (first, second) = (heap.finish_pass(), heap.finish_pass())
    is_kept = sizes.all(next => fault < next)
    expect first.new_faults + second.new_faults == [fault]
    expect first.affected + second.affected
      == if is_kept { [affected(block, [fault], :stay)].list() } else { [] }
  }
}

type Habit = keep | write | move | replace | regrow

test "a pass ends in time, whatever is done to each block between steps" (users: [(Habit, u8); 4]) {
  var heap = Heap(Region(8192))
  var owned = users.map(((_, size)) => heap.allocate(1024 - 4 * Int(size)))

  // This is twice the steps that the region's bytes would need.
  for _ in 0..2 * 8192 / 192 {
    _ = heap.test_step(192)
    for at, (habit, _) in users {
      bytes = copy heap.read(owned[at])
      match habit {
        :keep => {}
        :write => _ = heap.write(owned[at], bytes)
        :move => _ = heap.relocate(owned[at])
        :regrow => for size in [bytes.size / 8, bytes.size] { heap.resize(owned[at], size) }
        :replace => {
          heap.free(owned[at])
          owned[at] = heap.allocate(bytes.size)
        }
      }
    }
  }

  expect heap.passes() > 0
}

test "wherever testing has got to, it has nothing to add to a whole write" (seed: u32) {
  for steps in 0..30 {
    var heap = Heap(Region(4096)), rng = random.new(seed)
    size = rng.between(1, 2000)
    block = heap.allocate(size, :tolerates(3))
    for _ in 0..steps { _ = heap.test_step(192) }
    for _ in 0..rng.below(4) {
      heap.simulate_fault(rng.below(size), rng.below(8), StuckAt.all[rng.below(2)])
    }

    _ = heap.write(block, rng.bytes(size))
    for _ in 0..2 { expect heap.finish_pass() == Report {} }
  }
}

// A write of `bytes` at `offset`, in a block of zeros. The byte at `fault` won't hold what it's
// given.
data FailingWrite { size: Int, offset: Int, bytes: List<u8>, fault: Int }

fn FailingWrite.new(edit rng: random.Rng) -> FailingWrite {
  size = rng.between(2, 1500)
  var bytes = rng.bytes(1 + rng.below(size - 1))
  (offset, at) = (rng.below(size - bytes.size + 1), rng.below(bytes.size))
  bytes[at] &= 0xfe
  FailingWrite { size, offset, bytes, fault: offset + at }
}

// Makes the write after some steps of testing, and returns its report and those of the later calls.
fn FailingWrite.reports(self, steps: Int, seed: Int) -> List<Report> {
  var heap = Heap(Region(8192)), rng = random.new(seed)
  block = heap.allocate(@size, :tolerates(rng.below(4)))
  for _ in 0..steps { _ = heap.test_step(192) }
  heap.simulate_fault(@fault, 0, :one)

  var reports: List<Report> = [heap.write(block, @bytes, @offset)]
  expect reports[0].new_faults == [@fault]
  for _ in 0..4 {
    match rng.below(4) {
      0 => heap.simulate_fault(heap.address(block) + rng.below(@size), 3, :one)
      1 => heap.resize(block, rng.below(heap.read(block).size + 1))
      2 => reports.push(heap.relocate(block))
      else => reports.push(heap.finish_pass())
    }
  }

  reports + [heap.finish_pass(), heap.finish_pass()]
}

test "after a partial write reports the one changed byte, calls answer as after a whole one" (
  seed: u32,
) {
  var rng = random.new(seed)
  partial = FailingWrite(edit rng)
  var bytes = List.filled(partial.size, u8(0))
  bytes[partial.offset..][..partial.bytes.size].copy_from(partial.bytes)
  whole = FailingWrite { ..partial, offset: 0, bytes }

  // These run from before the block's scan to after it.
  for steps in 44..58 {
    expect partial.reports(steps, seed) == whole.reports(steps, seed)
  }
}

test "a write that finds a fault hides no damage in the bytes that it doesn't write" (seed: u32) {
  var rng = random.new(seed)
  for steps in 0..30 {
    var heap = Heap(Region(4096)), write = FailingWrite(edit rng)
    block = heap.allocate(write.size, :tolerates(3))
    for _ in 0..steps { _ = heap.test_step(192) }

    // A bit that's stuck at zero hasn't changed its byte, and only shows if a one is written.
    stuck_at = rng.below(2)
    write.bytes[write.fault - write.offset] |= u8(1 - stuck_at)
    heap.simulate_fault(write.fault, 0, StuckAt.all[stuck_at])
    unwritten =
      (write.offset + write.bytes.size + rng.below(write.size - write.bytes.size)) % write.size
    heap.simulate_fault(unwritten, rng.below(8), :one)

    expect heap.write(block, write.bytes, write.offset).new_faults == [write.fault]
    listed = heap.finish_pass().affected + heap.finish_pass().affected
    expect listed.any(entry => entry.is_suspect or entry.flaws.has(unwritten))
  }
}
