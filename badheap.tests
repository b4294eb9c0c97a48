import random
import ./src/codeword
import ./src/samples { is_on_page }

test "a strict block steps over a known bad byte" {
  var heap = Heap(Region(4096), known_bad: [40])
  expect heap.address(heap.allocate(33)) == 48
  expect heap.address(heap.allocate(32)) == 0
}

test "a tolerant block passes perfect space to take a flawed hole" {
  var heap = Heap(Region(8192), known_bad: [3000, 3001])
  expect heap.address(heap.allocate(100, :tolerates(1))) == 0
  preview = heap.allocate(112, :tolerates(2))
  expect heap.address(preview) == 2896 and heap.flaws(preview) == [104, 105]
}

test "flaws past a block's end, in its last cell, aren't its own" {
  var heap = Heap(Region(8192), known_bad: [3000, 3001])
  preview = heap.allocate(100, :tolerates(2))
  expect heap.address(preview) == 2896 and heap.flaws(preview).is_empty()
}

test "a block starts as zeros, even in used memory" {
  var region = Region(1024)
  region.write(0, [0xff; 64])
  var heap = Heap(region)
  block = heap.allocate(40)
  expect heap.read(block) == [0; 40]
}

test "a fault that shows as a block is cleared is avoided" {
  var heap = Heap(Region(4096))
  heap.simulate_fault(20, 0, :one)
  expect heap.address(heap.allocate(64)) == 32 and heap.known_faults() == [20]
}

test "freed neighbors merge" {
  var heap = Heap(Region(4096))
  halves = [heap.allocate(1500), heap.allocate(1500)]
  expect heap.allocate(3000) fails :no_room
  for half in halves { heap.free(half) }
  expect heap.address(heap.allocate(heap.free_bytes() - page_bytes)) == 0
}

test "a block with no room for its record takes nothing" {
  var heap = Heap(Region(1024))
  free = heap.free_bytes()
  expect heap.allocate(
    each(free, free + 1, 1 << 56),
    each(Need.perfect, :tolerates(1 << 56)),
  ) fails :no_room
  expect heap.free_bytes() == free and heap.block_count() == 0
}

test "a block gives up the lowest place if only that has room for its record" {
  var heap = Heap(Region(1024), known_bad: [192, 384, 560])
  expect heap.address(heap.allocate(16)) == 208 and heap.page_addresses().has(0)
}

test "a record's page goes low if only that leaves its block a flawed hole" {
  var heap = Heap(Region(1024), known_bad: [0, 240, 272, 273, 420, 421, 560, 561])
  expect heap.address(heap.allocate(64, :tolerates(1))) == 208 and heap.page_addresses().has(16)
}

test "a block that makes way for its record still prefers a flawed hole" {
  var heap = Heap(Region(1024), known_bad: [192, 384, 560])
  expect heap.address(heap.allocate(32, :tolerates(1))) == 192
}

test "a flawed hole that leaves no room for the record doesn't suit" {
  var heap = Heap(Region(1024), known_bad: [0, 208, 209, 384, 385, 560, 561])
  expect heap.address(heap.allocate(32, :tolerates(1))) == 224 and heap.page_addresses().has(16)
}

test "a block makes way for its record when the page's first place fails its test" {
  var heap = Heap(Region(1024), known_bad: [192, 384])
  heap.simulate_fault(560, 0, :zero)
  expect heap.address(heap.allocate(16)) == 208 and heap.known_faults() == [192, 384, 560]
}

test "empty blocks have addresses of their own" {
  var heap = Heap(Region(1024))
  (first, second) = (heap.allocate(0), heap.allocate(0))
  expect heap.address(first) != heap.address(second) and heap.read(first).is_empty()
}

test "a freed block is unknown" {
  var heap = Heap(Region(1024))
  block = heap.allocate(8)
  heap.free(block)
  _ = heap.allocate(8)
  expect heap.free(block) fails :unknown_block
  expect heap.read(block) fails :unknown_block
}

test "an empty heap knows no block" {
  var heap = Heap(Region(1024))
  block = heap.allocate(8)
  expect Heap(Region(1024)).address(block) fails :unknown_block
}

test "a heap needs room for its bookkeeping, and faults that are in its region" {
  expect Heap(Region(100)) fails :no_room
  expect Heap(Region(1000), known_bad: [each(-1, 1000)]) fails :out_of_range
  expect Heap(Region(1000), known_bad: [999]).known_faults() == [999]
}

// Sticks every bit of the word of bookkeeping at this address.
fn Heap.kill_word(edit self, address: Int) {
  for at in address..address + 12 {
    for bit in 0..8 { @simulate_fault(at, bit, :zero) }
  }
}

test "once bookkeeping is lost, nothing changes, but blocks can still be read" {
  var heap = Heap(Region(1024))
  block = heap.allocate(8)
  heap.kill_word(832)

  expect heap.allocate(8) fails BookkeepingLost { address: 832 }
  expect heap.free(block) fails BookkeepingLost { address: 832 }
  expect heap.read(block) == [0; 8]
}

test "a block isn't handed out if its record didn't hold" {
  var heap = Heap(Region(4096))
  _ = heap.allocate(16)

  // This is the next record's address and size. Its stuck bits agree with the zero that it holds.
  word = heap.page_addresses()[1] + 6 * 12
  for (at, bit) in [(0, 4), (4, 0), (5, 0)] { heap.simulate_fault(word + at, bit, :zero) }
  expect heap.allocate(257) fails BookkeepingLost { .. }
}

test "a record that failed as it was written doesn't lead to another block's bytes" {
  var heap = Heap(Region(4096))
  (block, other) = (heap.allocate(5), heap.allocate(5))
  _ = heap.write(other, "other")

  // These stuck bits leave the address 0 readable, but turn 496 into 16.
  word = heap.page_addresses()[1] + 12
  (meant, misread) = (codeword.encode((5 << 32) | 496), codeword.encode((5 << 32) | 16))
  for at in 0..12 {
    for bit in 0..8 {
      if (((meant[at] ^ misread[at]) >> bit) & 1) == 1 {
        heap.simulate_fault(word + at, bit, StuckAt.all[(misread[at] >> bit) & 1])
      }
    }
  }

  expect heap.address(block) == 0
  expect heap.relocate(block, 496) fails BookkeepingLost { .. }
  expect heap.address(block) == 0 and heap.read(block) == [0; 5]
  expect heap.read(other) == "other"
}

fn affected(block: Block, flaws: List<Int>, advice: Advice) -> Affected {
  Affected { block, flaws, is_suspect: false, advice }
}

test "a write stays inside its block" {
  var heap = Heap(Region(1024))
  block = heap.allocate(5)
  expect heap.write(block, "ridge") == Report {} and heap.write(block, "ng", offset: 2) == Report {}
  expect heap.write(block, "ab", offset: each(-1, 4, Int.max_value())) fails :out_of_range
  expect heap.read(block) == "ringe"
}

test "a write that doesn't hold is reported, with a new home" {
  var heap = Heap(Region(2048))
  block = heap.allocate(32)
  heap.simulate_fault(3, 0, :zero)
  expected = [affected(block, [3], :move_to(32))].list()
  expect heap.write(block, [1; 8]) == Report { new_faults: [3], affected: expected }
  expect heap.write(block, [1; 8]) == Report { affected: expected }
}

test "reported faults list their blocks, strictest first, with homes that don't overlap" {
  var heap = Heap(Region(4096))
  preview = heap.allocate(64, :tolerates(1))
  (small, _, large) = (heap.allocate(16), heap.allocate(16), heap.allocate(32))
  expect heap.report_faults([100, 63, 64]) == Report {
    new_faults: [63, 64, 100],
    affected: [
      affected(large, [4], :move_to(128)),
      affected(small, [0], :move_to(160)),
      affected(preview, [63], :stay),
    ],
  }

  expect heap.report_faults([64]) == Report {}
  expect heap.report_faults([0]).affected == [affected(preview, [0, 63], :move_to(128))]
  expect heap.report_faults([1, 4096]) fails :out_of_range
  expect heap.known_faults() == [0, 63, 64, 100]
}

test "a fault just outside a block doesn't list it" {
  var heap = Heap(Region(4096), known_bad: [0])
  block = heap.allocate(each(20, 32))
  outside = [15, 16 + heap.read(block).size].list()
  expect heap.report_faults(outside) == Report { new_faults: outside }
}

test "a block with nowhere to go gets a home once there's room" {
  var heap = Heap(Region(1024), known_bad: [0])
  block = heap.allocate(16)
  filler = heap.allocate(heap.free_bytes() - 16)
  expect heap.report_faults([20]).affected == [affected(block, [4], :no_room)]
  heap.free(filler)
  expect heap.plan_moves().affected == [affected(block, [4], :move_to(32))]
}

test "stranded bookkeeping has the first claim on freed memory" {
  var heap = Heap(Region(1024))
  filler = heap.allocate(640)
  _ = heap.report_faults([1000])
  expect heap.has_stranded_bookkeeping()
  heap.free(filler)
  expect not heap.has_stranded_bookkeeping()
}

test "the step that finds a fault under a page moves that page" {
  var heap = Heap(Region(4096))
  heap.simulate_fault(4000, 3, each(StuckAt.all))
  while heap.known_faults().is_empty() { _ = heap.test_step(192) }
  expect not heap.has_stranded_bookkeeping() and not is_on_page(4000, heap.page_addresses())
}

test "reporting a fault under a page moves that page" {
  var heap = Heap(Region(4096))
  _ = heap.report_faults([4000])
  expect not heap.has_stranded_bookkeeping() and not is_on_page(4000, heap.page_addresses())
}

test "stranded bookkeeping takes the room that a move leaves" {
  var heap = Heap(Region(1024), known_bad: [300])
  block = heap.allocate(144)
  _ = heap.report_faults([1000])
  expect heap.has_stranded_bookkeeping()

  _ = heap.relocate(block, 304)
  expect not heap.has_stranded_bookkeeping() and not is_on_page(1000, heap.page_addresses())
}

test "a block moves to its proposed home, and keeps its bytes and its handle" {
  var heap = Heap(Region(4096))
  text = "wind 40 knots. ".repeat(80)
  block = heap.allocate(text.size)
  _ = heap.write(block, text)
  free = heap.free_bytes()
  expect heap.relocate(block, 1600) == Report {}
  expect heap.address(block) == 1600 and heap.read(block) == text and heap.free_bytes() == free
}

test "a proposed home that doesn't suit is passed over" {
  var heap = Heap(Region(4096), known_bad: [1000])
  block = heap.allocate(32)
  _ = heap.write(block, [0xff; 32])
  heap.simulate_fault(2000, 4, :zero)
  _ = heap.relocate(block, each(0, 16, 100, 992, 2000, 4000, 4080, -16, Int.max_value() - 15))
  expect heap.address(block) == 32 and heap.read(block) == [0xff; 32]
}

test "a proposed home is taken if the block tolerates its flaws, and only then" {
  var heap = Heap(Region(4096), known_bad: [500, 1000, 1001, 2000, 2001, 2002])
  block = heap.allocate(32, :tolerates(2))
  expect heap.address(block) == 480
  _ = heap.relocate(block, 992)
  expect heap.address(block) == 992 and heap.flaws(block) == [8, 9]
  _ = heap.relocate(block, 2000)
  expect heap.address(block) == 480
}

test "a perfect proposal gives way to a flawed hole that has opened since" {
  var heap = Heap(Region(4096))
  (_, preview) = (heap.allocate(64), heap.allocate(64, :tolerates(1)))
  for entry in heap.report_faults([5, 70, 100]).affected {
    if entry.advice is :move_to(address) { _ = heap.relocate(entry.block, address) }
  }

  expect heap.address(preview) == 0
}

test "a proposed home may end where the region does" {
  var heap = Heap(Region(4096))
  block = heap.allocate(32, :tolerates(1))

  // The first of these moves the top page away, and the second makes a lower flawed hole.
  _ = heap.report_faults([4090, 100])
  _ = heap.relocate(block, 4064)
  expect heap.address(block) == 4064
}

test "a block that can't move stays as it is" {
  var heap = Heap(Region(1024))
  block = heap.allocate(400)
  _ = heap.write(block, [7; 400])
  expect heap.relocate(block) fails :no_room
  expect heap.address(block) == 0 and heap.read(block) == [7; 400]
}

test "a move doesn't hide damage that nobody had noticed" {
  var heap = Heap(Region(2048))
  block = heap.allocate(32)
  heap.simulate_fault(5, 0, :one)
  expect heap.relocate(block) == Report { new_faults: [5], affected: [affected(block, [], :stay)] }
}

// Tests to the end of the pass, and joins the reports.
fn Heap.finish_pass(edit self) -> Report {
  var joined = Report {}
  pass = @passes()
  while @passes() == pass {
    step = @test_step(192)
    joined.new_faults += step.new_faults
    joined.affected += step.affected
  }

  joined
}

test "one pass finds a fault in free space, in a block and in the bookkeeping" {
  var heap = Heap(Region(4096))
  block = heap.allocate(1000)
  heap.simulate_fault(1500, 1, :zero)
  heap.simulate_fault(777, 6, :one)
  heap.simulate_fault(4000, 3, each(StuckAt.all))
  expect heap.finish_pass()
    == Report { new_faults: [1500, 777, 4000], affected: [affected(block, [777], :move_to(1504))] }

  // The reminder comes again until the block has moved.
  expect heap.finish_pass() == Report { affected: [affected(block, [777], :move_to(1504))] }
  expect heap.relocate(block, 1504) == Report {} and heap.finish_pass() == Report {}
}

test "a pass adds up the flaws that a block has in different steps" {
  var heap = Heap(Region(4096))
  block = heap.allocate(1000, :tolerates(2))
  _ = heap.report_faults([191, 192])
  expect heap.finish_pass() == Report {}
  _ = heap.report_faults([999])
  expect heap.finish_pass().affected == [affected(block, [191, 192, 999], :move_to(1008))]
}

test "a step marches no more than its budget" {
  var region = Region(8192)
  region.write(0, [0x5a; 8192])
  var heap = Heap(region)
  budget = each(192, 200, 1024, 3000)
  _ = heap.test_step(budget)
  marched = heap.arena.bytes(0, heap.free_bytes()).count(byte => byte != 0x5a)
  expect marched == budget - budget % 16
}

test "a step reads only part of a large block" {
  var heap = Heap(Region(32_768))
  _ = heap.allocate(28_000)
  for _ in 0..28 { _ = heap.test_step(1000) }
  expect heap.passes() == 0
}

test "a block in which several bytes changed has to move, however tolerant it is" {
  var heap = Heap(Region(4096))
  block = heap.allocate(64, :tolerates(9))
  for address in [3, 50] { heap.simulate_fault(address, 0, :one) }
  suspect = Affected { block, flaws: [], is_suspect: true, advice: :move_to(64) }
  expect heap.finish_pass().affected == [suspect] and heap.plan_moves().affected == [suspect]

  _ = heap.relocate(block)
  expect heap.finish_pass() == Report { new_faults: [3, 50] }
}

test "two failed bytes don't get the sound one between them blamed" {
  var heap = Heap(Region(4096))
  block = heap.allocate(64, :tolerates(1))
  for address in [0, 62] { heap.simulate_fault(address, 0, :one) }
  suspect = Affected { block, flaws: [], is_suspect: true, advice: :move_to(64) }
  expect heap.finish_pass() == Report { affected: [suspect] }
}

test "three failed bytes don't hide each other" {
  var heap = Heap(Region(4096))
  block = heap.allocate(64)
  _ = heap.write(block, [2; 64])
  for address in [0, 62] { heap.simulate_fault(address, 0, :one) }
  heap.simulate_fault(31, 1, :zero)
  expect heap.finish_pass().affected.map(entry => entry.block) == [block]
}

test "no write clears a block of suspicion, since its faults are still there" {
  var heap = Heap(Region(4096))
  block = heap.allocate(64, :tolerates(9))
  for address in [3, 50] { heap.simulate_fault(address, 0, :one) }
  _ = heap.finish_pass()

  // These bytes agree with the stuck bits, so the write shows nothing.
  expect heap.write(block, List.filled(each(0, 1, 63, 64), u8(1))) == Report {}
  suspect = Affected { block, flaws: [], is_suspect: true, advice: :move_to(64) }
  expect heap.plan_moves().affected == [suspect] and heap.finish_pass().affected == [suspect]
}

test "a suspect block stays so when a later fault in it is located" {
  var heap = Heap(Region(4096))
  block = heap.allocate(64, :tolerates(9))
  for address in [3, 50] { heap.simulate_fault(address, 0, :one) }
  _ = heap.finish_pass()
  heap.simulate_fault(20, 0, :one)
  expect heap.finish_pass().affected
    == [Affected { block, flaws: [20], is_suspect: true, advice: :move_to(64) }]
}

test "a block that's written between every two steps is still tested" {
  var heap = Heap(Region(4096))
  block = heap.allocate(2000)
  heap.simulate_fault(1999, 0, :one)
  var found = List<Int>()
  for n in 0..30 {
    _ = heap.write(block, [u8(n); 1000], offset: n * 10)
    found += heap.test_step(192).new_faults
  }

  expect found == [1999]
}

test "a block is still tested while others are freed between every two steps" {
  var heap = Heap(Region(4096))
  _ = heap.allocate(2000)
  heap.simulate_fault(1999, 0, :one)
  var found = List<Int>()
  for _ in 0..30 {
    heap.free(heap.allocate(16))
    found += heap.test_step(192).new_faults
  }

  expect found == [1999]
}

test "testing gets past a frame that's allocated afresh for each step" {
  var heap = Heap(Region(8192))
  heap.simulate_fault(8000, 0, :one)
  for _ in 0..100 {
    frame = heap.allocate(2000)
    _ = heap.test_step()
    heap.free(frame)
  }

  expect heap.passes() > 0 and heap.known_faults() == [8000]
}

test "a flaw that a block was given isn't later taken for damage" {
  var heap = Heap(Region(4096))
  for address in [3, 9] { heap.simulate_fault(address, 0, :one) }
  block = heap.allocate(16, :tolerates(2))
  expect heap.flaws(block) == [3, 9] and heap.finish_pass() == Report { new_faults: [3, 9] }
}

test "a block that's wholly written again isn't blamed for what it held before" {
  var heap = Heap(Region(4096))
  block = heap.allocate(16)
  heap.simulate_fault(3, 0, :one)
  expect heap.write(block, [1; 16]) == Report {} and heap.finish_pass() == Report {}
}

test "a block that's wholly written partway through its test doesn't become suspect" {
  var heap = Heap(Region(4096))
  block = heap.allocate(3000, :tolerates(5))
  for _ in 0..12 { _ = heap.test_step(192) }
  for address in [3, 50] { heap.simulate_fault(address, 0, :one) }
  expect heap.write(block, [2; 3000]).affected == [affected(block, [3, 50], :stay)]
  expect heap.finish_pass() == Report {}
}

test "a block may be freed or moved partway through its test" {
  var heap = Heap(Region(4096))
  block = heap.allocate(1000)
  _ = heap.write(block, [1; 1000])
  heap.simulate_fault(0, 1, :one)
  for _ in 0..each(0..24) { _ = heap.test_step(192) }
  if each(true, false) {
    _ = heap.relocate(block)
  } else {
    heap.free(block)
    _ = heap.allocate(10)
  }

  expect heap.finish_pass().affected.is_empty() and heap.known_faults() == [0]
}

fn Heap.allocate_burst(edit self) -> List<Block> { List.filled_by(780, _ => @allocate(1)) }

type Order = first_to_last | last_to_first | shuffled

test "a burst of small blocks costs nothing once they're freed" {
  var heap = Heap(Region(65_536)), rng = random.new(1)
  var burst = heap.allocate_burst()
  match each(Order.all) {
    :first_to_last => {}
    :last_to_first => burst.reverse()
    :shuffled => rng.shuffle(edit burst)
  }

  for block in burst { heap.free(block) }
  expect heap.free_bytes() == 62_464 and heap.page_addresses().size == 16
  expect heap.address(heap.allocate(62_272)) == 0 and heap.free_bytes() == 0
}

test "the blocks that outlive a burst keep just their own pages" {
  var heap = Heap(Region(65_536))
  burst = heap.allocate_burst()
  _ = heap.write(burst[0], "a")
  _ = heap.write(burst[779], "z")
  for block in burst[1..779] { heap.free(block) }
  expect heap.free_bytes() == 62_048 and heap.page_addresses().size == 18
  expect heap.finish_pass() == Report {}
  expect heap.read(burst[0]) == "a" and heap.read(burst[779]) == "z"
}

test "a freed block stays unknown, however often its page has gone and come back" {
  var heap = Heap(Region(2048)), freed = List<Block>()
  for _ in 0..1000 {
    block = heap.allocate(16)
    heap.free(block)
    freed.push(block)
    expect heap.page_addresses() == [1856] and heap.free_bytes() == 1856
  }

  kept = heap.allocate(16)
  for block in freed {
    expect heap.read(block) fails :unknown_block
    expect heap.write(block, "stale") fails :unknown_block
    expect heap.free(block) fails :unknown_block
    expect heap.relocate(block) fails :unknown_block
    expect heap.address(block) fails :unknown_block
    expect heap.flaws(block) fails :unknown_block
  }

  expect heap.address(kept) == 0 and heap.read(kept) == [0; 16]
}

fn whole_cell(start: Int) -> List<Int> { List.filled_by(16, at => start + at) }

// A heap with nothing free, and the block that has the page at 1472 to itself.
fn full_heap() -> (Heap, Block) {
  var heap = Heap(Region(2048))
  for size in [1424, 16, 16] { _ = heap.allocate(size) }
  last = heap.allocate(16)
  expect heap.free_bytes() == 0 and heap.page_addresses() == [1856, 1664, 1472]
  (heap, last)
}

test "stranded bookkeeping moves to a page that's given back" {
  var (heap, last) = full_heap()
  expect heap.report_faults([2000]).new_faults == whole_cell(2000)
  expect heap.has_stranded_bookkeeping()
  heap.free(last)
  expect not heap.has_stranded_bookkeeping()
  expect heap.page_addresses() == [1472, 1664] and heap.free_bytes() == 208
}

test "a stranded page is given back once it's empty, and its faults stay known" {
  var (heap, last) = full_heap()
  expect heap.report_faults([1500]).new_faults == whole_cell(1488)
  expect heap.has_stranded_bookkeeping()
  heap.free(last)
  expect not heap.has_stranded_bookkeeping() and heap.known_faults() == whole_cell(1488)
  expect heap.page_addresses() == [1856, 1664] and heap.free_bytes() == 208
}

test "a failing page gets the last room, ahead of the details of its fault" {
  var heap = Heap(Region(2048))
  _ = heap.allocate(1472)
  outcome = if each(true, false) {
    heap.report_faults([2000])
  } else {
    heap.simulate_fault(2000, 0, :one)
    heap.finish_pass()
  }

  expect outcome.new_faults == whole_cell(2000) and not heap.has_stranded_bookkeeping()
  expect heap.page_addresses() == [1472, 1664] and heap.free_bytes() == 192
}

test "with room for a failing page and the details, only the bad byte counts" {
  var heap = Heap(Region(2048))
  _ = heap.allocate(1280)
  expect heap.report_faults([2000]).new_faults == [2000] and not heap.has_stranded_bookkeeping()
  expect heap.page_addresses().size == 3 and heap.free_bytes() == 192
}

test "two pages that fail at once both get room ahead of the details" {
  var heap = Heap(Region(2048))
  _ = heap.allocate(1280)
  expect heap.report_faults([1800, 1950]).new_faults == whole_cell(1792) + whole_cell(1936)
  expect not heap.has_stranded_bookkeeping()
  expect heap.page_addresses().sorted() == [1280, 1472] and heap.free_bytes() == 384
}

test "the details may have the room that a failing page leaves" {
  var heap = Heap(Region(2048))
  (gap, _) = (heap.allocate(192), heap.allocate(1456))
  heap.free(gap)
  expect heap.report_faults([1850]).new_faults == [1850] and not heap.has_stranded_bookkeeping()
  expect heap.page_addresses().sorted() == [0, 1648, 1856]
}

test "a step doesn't give the last room away before it finds that a page has failed" {
  var heap = Heap(Region(2048))
  _ = heap.allocate(1456)

  // One is in the block, and the other is in the free space.
  earlier = each(32, 1456)
  for address in [earlier, 2000] { heap.simulate_fault(address, 0, :one) }
  expect heap.test_step(4096).new_faults == whole_cell(earlier) + whole_cell(2000)
  expect not heap.has_stranded_bookkeeping()
}

test "a fault that's met on the way to a rescue doesn't take its room" {
  var heap = Heap(Region(2048))
  _ = heap.allocate(1456)
  heap.simulate_fault(1650, 0, :one)
  expect heap.report_faults(whole_cell(2000)).new_faults == whole_cell(1648) + whole_cell(2000)
  expect heap.page_addresses() == [1456, 1664]
}

test "the room that a move leaves goes to a stranded page, and not to a fault that's found there" {
  var heap = Heap(Region(2048))
  (preview, _) = (heap.allocate(208, :tolerates(16)), heap.allocate(1248))
  _ = heap.report_faults([1560, 2000])
  expect heap.has_stranded_bookkeeping()

  heap.simulate_fault(3, 0, :one)
  expect heap.relocate(preview).new_faults == whole_cell(0)
  expect heap.page_addresses() == [16, 1664]
}

// Kills ten places for a page below `top`, which is more than one search gets past.
fn Heap.fail_bank_below(edit self, top: Int) {
  for address in top - 1920..top { @simulate_fault(address, 0, :one) }
}

test "a write's fault doesn't take the room that a stranded page has yet to reach" {
  var heap = Heap(Region(4096))
  room = each(192, 384)
  block = heap.allocate(1792 - room)
  heap.fail_bank_below(3712)
  _ = heap.report_faults(whole_cell(4000))
  expect heap.has_stranded_bookkeeping()

  heap.simulate_fault(3, 0, :zero)
  in_block = heap.write(block, [1; 8]).new_faults.filter(address => address < 1792)
  expect in_block == if room == 192 { whole_cell(0) } else { [3] }
  expect not heap.has_stranded_bookkeeping()
}

test "a new block takes the flawed hole that's left by a page that moves to make way for details" {
  // The known faults give the top row its details, and are too many for the block.
  var heap = Heap(Region(4096), known_bad: [4080, 4081])
  heap.fail_bank_below(3696)
  _ = heap.report_faults([4000])
  expect heap.has_stranded_bookkeeping()

  // The search for the record's page meets these.
  for address in [1770, 1771] { heap.simulate_fault(address, 0, :one) }
  preview = heap.allocate(16, :tolerates(1))
  expect heap.address(preview) == 4000 and not heap.has_stranded_bookkeeping()
}

fn moves(pairs: [(Block, Int)]) -> List<Move> {
  pairs.map(((block, address)) => Move { block, address })
}

fn strict(size: Size) -> Goal { :new_block(size, :perfect) }

// Checks that this is the plan, and that each block lands where it says.
fn Heap.follow(edit self, goal: Goal, expected: [(Block, Int)]) {
  plan = @plan_room(goal)
  expect plan == moves(expected)
  for move in plan {
    _ = @relocate(move.block, move.address)
    expect @address(move.block) == move.address
  }
}

// A heap with B at 320, D at 800 and F at 1184, and the handles of A, which is freed, B, D and F.
fn fragmented_heap(need_of_d: Need = :perfect) -> (Heap, Block, Block, Block, Block) {
  var heap = Heap(Region(2048))
  (a, b, c) = (heap.allocate(320), heap.allocate(160), heap.allocate(320))
  (d, e, f) = (heap.allocate(64, need_of_d), heap.allocate(320), heap.allocate(288))
  for block in [a, c, e] { heap.free(block) }
  expect [b, d, f].map(block => heap.address(block)) == [320, 800, 1184]
  expect heap.free_bytes() == 960
  (heap, a, b, d, f)
}

test "a plan moves the fewest cells that make room for a refused block" {
  var (heap, _, _, d, _) = fragmented_heap()
  expect heap.allocate(600) fails :no_room
  heap.follow(strict(600), [(d, 0)])
  expect heap.address(heap.allocate(600)) == 480
}

test "a plan can gather all of the free space, and no more" {
  var (heap, _, b, d, _) = fragmented_heap()
  expect heap.plan_room(
    :new_block(each(961, 1 << 56), each(Need.perfect, :tolerates(1 << 56)))
  ) fails :no_room
  heap.follow(strict(960), [(b, 960), (d, 1120)])
  expect heap.address(heap.allocate(960)) == 0
}

test "if there's room already, no other block moves" {
  var (heap, _, b, _, _) = fragmented_heap()
  expect heap.plan_room(each(strict(0), strict(320), :bookkeeping)).is_empty()
  heap.follow(:live_block(b), [(b, 0)])
}

test "a plan leaves alone the blocks that must stay" {
  (heap, _, b, d, f) = fragmented_heap()
  expect heap.plan_room(strict(600), staying: [d]) == moves([(b, 608)])
  expect heap.plan_room(strict(600), staying: [d, d]) == moves([(b, 608)])
  expect heap.plan_room(strict(600), staying: [b, d]) == moves([(f, 0)])
  expect heap.plan_room(strict(600), staying: [b, d, f]) fails :no_room
  expect heap.plan_room(:live_block(b), staying: [b]) fails :no_room
}

test "a freed handle in a request for a plan comes before any other answer" {
  (heap, a, b, _, _) = fragmented_heap()
  goal = each(strict(320), strict(600), strict(961), :live_block(b), :bookkeeping)
  expect heap.plan_room(goal, staying: [a]) fails :unknown_block
  expect heap.plan_room(goal, staying: [b, a]) fails :unknown_block
  expect heap.plan_room(:live_block(a)) fails :unknown_block
}

test "a suspect block isn't moved to make room, but can have a plan of its own" {
  var (heap, _, b, d, _) = fragmented_heap()
  for address in [800, 801] { heap.simulate_fault(address, 0, :one) }
  expect heap.finish_pass().affected[0].is_suspect
  expect heap.plan_room(:live_block(d)) == moves([(d, 0)])
  heap.follow(strict(600), [(b, 608)])
}

test "a site has no more flaws than the new block allows" {
  var (heap, _, b, d, _) = fragmented_heap()
  _ = heap.report_faults([500])
  expect heap.page_addresses().has(992)
  expect heap.plan_room(strict(600)) fails :no_room
  if each(true, false) {
    heap.follow(:new_block(600, :tolerates(1)), [(b, 608)])
    preview = heap.allocate(600, :tolerates(1))
    expect heap.address(preview) == 0 and heap.flaws(preview) == [500]
  } else {
    heap.follow(strict(400), [(d, 0)])
    expect heap.address(heap.allocate(400)) == 512
  }
}

test "a site doesn't work if a block would take a flawed hole in it" {
  var (heap, _, b, _, _) = fragmented_heap(:tolerates(1))
  _ = heap.report_faults([500])
  heap.follow(strict(400), [(b, 512)])
  expect heap.address(heap.allocate(400)) == 0
}

test "a plan saves a damaged block that was told there's no room" {
  var heap = Heap(Region(4096))
  [a, b, c, d, _, f] =
    [1000, 608, 64, 608, 1040, 192].map(size => heap.allocate(size)) else panic("there are six")
  for block in [b, d, f] { heap.free(block) }
  expect heap.report_faults([500]).affected == [affected(a, [500], :no_room)]
  heap.follow(:live_block(a), [(c, 2016), (a, 1008)])
  expect heap.plan_moves() == Report {}
}

test "a plan makes room for a new block's page of records too" {
  var heap = Heap(Region(2048))
  (a, b, _) = (heap.allocate(192), heap.allocate(32), heap.allocate(1376))
  heap.free(a)
  expect heap.address(heap.allocate(16)) == 0
  expect heap.allocate(16) fails :no_room
  heap.follow(strict(16), [(b, 1600)])
  expect heap.address(heap.allocate(16)) == 16 and heap.page_addresses().has(32)
}

test "no block moves if a new one fits on either side of its record's page" {
  heap = Heap(Region(1024), known_bad: [each(192, 432)])
  expect heap.plan_room(strict(432)).is_empty()
}

// A heap with a stranded page and 160 bytes free at 0, and the small block that's after those.
fn stranded_heap() -> (Heap, Block) {
  var heap = Heap(Region(2048))
  (a, b, _) = (heap.allocate(160), heap.allocate(32), heap.allocate(1408))
  heap.free(a)
  _ = heap.report_faults([2000])
  expect heap.has_stranded_bookkeeping()
  (heap, b)
}

test "a block's plan doesn't open room that a stranded page would take" {
  (heap, _) = stranded_heap()
  expect heap.plan_room(strict(160)).is_empty()
  expect heap.plan_room(strict(176)) fails :no_room
}

test "a plan for bookkeeping rescues a stranded page" {
  var (heap, b) = stranded_heap()
  expect heap.plan_room(:bookkeeping, staying: [b]) fails :no_room
  heap.follow(:bookkeeping, [(b, 1600)])
  expect not heap.has_stranded_bookkeeping() and heap.page_addresses() == [0, 1664]
}

test "no block moves for a stranded page that has yet to reach the room that there is" {
  var heap = Heap(Region(4096))
  _ = heap.allocate(16)
  heap.fail_bank_below(3712)
  _ = heap.report_faults(whole_cell(4000))
  expect heap.has_stranded_bookkeeping() and heap.plan_room(:bookkeeping).is_empty()
}

test "a plan for bookkeeping allows for a page that moves before the site is clear" {
  var heap = Heap(Region(2048))
  (gap, preview) = (heap.allocate(368), heap.allocate(288, :tolerates(32)))
  (icon, _) = (heap.allocate(32, :tolerates(48)), heap.allocate(784))
  _ = heap.report_faults([128, 256, 480, 2000])
  heap.free(gap)

  // The site is at 496. The first move opens 288 to the page, and the icon takes what that leaves.
  heap.follow(:bookkeeping, [(preview, 0), (icon, 1984)])
  expect not heap.has_stranded_bookkeeping() and heap.page_addresses()[0] == 288
}

test "a plan knows which of two stranded pages moves first, and to which end of its room" {
  var heap = Heap(Region(2048))
  (gap, preview) = (heap.allocate(400), heap.allocate(288, :tolerates(32)))
  (icon, _) = (heap.allocate(32, :tolerates(48)), heap.allocate(752))
  (first, second) = each((2000, 1792), (1792, 2000))
  for address in [128, 256, 512, first, second] { _ = heap.report_faults([address]) }
  heap.free(gap)
  heap.follow(:bookkeeping, [(preview, 0), (icon, first - 16)])
  expect heap.page_addresses().sorted() == [320, 528, 1472]
}

test "planning doesn't stop a heap with a dead word, and one that has stopped gets no plan" {
  var heap = Heap(Region(4096))
  (block, other) = (heap.allocate(16), heap.allocate(16))

  // This is the other block's address and size.
  heap.kill_word(heap.page_addresses()[1] + 6 * 12)

  expect heap.plan_room(:live_block(other)) fails BookkeepingLost { .. }
  heap.follow(:live_block(block), [(block, 32)])
  expect heap.free(other) fails BookkeepingLost { .. }
  expect heap.plan_room(each(strict(16), :bookkeeping)) fails BookkeepingLost { .. }
}

fn sevens(count: Size, zeros: Size = 0) -> List<u8> {
  List.filled(count, u8(7)) + List.filled(zeros, u8(0))
}

// A heap with A at 0, B at 112 and C at 320, which are full of sevens.
fn heap_of_sevens() -> (Heap, Block, Block, Block) {
  var heap = Heap(Region(2048))
  (a, b, c) = (heap.allocate(100), heap.allocate(200), heap.allocate(50))
  for block in [a, b, c] { _ = heap.write(block, sevens(heap.read(block).size)) }
  expect [a, b, c].map(block => heap.address(block)) == [0, 112, 320]
  expect heap.page_addresses() == [1856, 1664] and heap.free_bytes() == 1280
  (heap, a, b, c)
}

test "a block that shrinks frees its spare cells, and keeps one at least" {
  var (heap, _, b, _) = heap_of_sevens()
  heap.resize(b, 20)
  expect heap.read(b) == sevens(20) and heap.free_bytes() == 1456
  heap.resize(b, 200)
  expect heap.read(b) == sevens(20, zeros: 180)
  heap.resize(b, 0)
  expect heap.read(b).is_empty() and heap.address(b) == 112 and heap.free_bytes() == 1472
  expect heap.write(b, [1]) fails :out_of_range
  expect heap.finish_pass() == Report {}
}

test "a block that has shrunk moves at its new size" {
  var (heap, _, b, _) = heap_of_sevens()
  heap.resize(b, 20)
  expect heap.relocate(b) == Report {} and heap.address(b) == 144 and heap.read(b) == sevens(20)
}

test "stranded bookkeeping takes the room that a shrink frees" {
  var heap = Heap(Region(2048))
  block = heap.allocate(1664)
  _ = heap.report_faults([2000])
  expect heap.has_stranded_bookkeeping()
  heap.resize(block, 1472)
  expect not heap.has_stranded_bookkeeping()
  expect heap.page_addresses() == [1472, 1664] and heap.free_bytes() == 192
}

test "a shrink doesn't hide damage in the bytes that are kept" {
  var (heap, a, _, _) = heap_of_sevens()
  heap.simulate_fault(5, 3, :one)
  heap.resize(a, 50)
  expect heap.finish_pass()
    == Report { new_faults: [5], affected: [affected(a, [5], :move_to(384))] }
}

test "a changed byte that's cut off is a known fault, and isn't held against the block" {
  var (heap, a, _, _) = heap_of_sevens()
  fault = each(50, 63, 64, 99)
  heap.simulate_fault(fault, 0, :zero)
  heap.resize(a, 50)
  expect heap.known_faults() == [fault] and heap.finish_pass() == Report { new_faults: [fault] }
}

test "several changed bytes make a block suspect after a shrink, unless nothing is kept" {
  var (heap, a, _, _) = heap_of_sevens()
  for address in [5, 70] { heap.simulate_fault(address, 3, :one) }
  size = each(0, 5, 6, 71)
  heap.resize(a, size)
  expect heap.finish_pass().affected.map(entry => entry.is_suspect).has(true) == (size > 0)
}

test "the room that a shrink frees goes to a stranded page, and not to a fault that's cut off" {
  var heap = Heap(Region(2048))
  block = heap.allocate(1664)
  _ = heap.report_faults([2000])
  heap.simulate_fault(1460, 0, :one)
  heap.resize(block, 1456)
  expect heap.page_addresses() == [1472, 1664]
  expect heap.finish_pass() == Report { new_faults: whole_cell(1456) }
}

test "a block that shrinks partway through its test is judged by what it keeps" {
  var heap = Heap(Region(4096))
  block = heap.allocate(1000)
  _ = heap.write(block, sevens(1000))
  _ = heap.report_faults([300])
  for _ in 0..each(0..24) { _ = heap.test_step(192) }
  heap.resize(block, each(0, 100, 192, 300))
  if each(true, false) { heap.resize(block, 300) }
  for _ in 0..2 { expect heap.finish_pass() == Report {} }
}

test "a block grows within its last cell, and not into its neighbor" {
  var (heap, a, _, _) = heap_of_sevens()
  heap.resize(a, 100)
  expect heap.read(a) == sevens(100) and heap.free_bytes() == 1280
  heap.resize(a, 112)
  expect heap.read(a) == sevens(100, zeros: 12) and heap.free_bytes() == 1280
  expect heap.resize(a, 113) fails :no_room
  expect heap.read(a) == sevens(100, zeros: 12) and heap.finish_pass() == Report {}
}

test "a block grows over a neighbor that was freed" {
  var (heap, a, b, _) = heap_of_sevens()
  heap.free(b)
  heap.resize(a, 320)
  expect heap.address(a) == 0 and heap.read(a) == sevens(100, zeros: 220)
  expect heap.free_bytes() == 1280
  expect heap.resize(a, 321) fails :no_room
  expect heap.resize(b, each(0, 200, 201)) fails :unknown_block
  expect heap.finish_pass() == Report {}
}

test "a block grows as far as a page" {
  var (heap, _, _, c) = heap_of_sevens()
  expect heap.resize(c, each(1345, 1 << 32, 1 << 56)) fails :no_room
  heap.resize(c, 1344)
  expect heap.free_bytes() == 0 and heap.write(c, [1], offset: 1343) == Report {}
  expect heap.finish_pass() == Report {}
}

test "a block grows as far as the region's last whole cell" {
  var heap = Heap(Region(each(4096, 4100)))
  block = heap.allocate(32, :tolerates(1))
  _ = heap.report_faults([4070])
  _ = heap.relocate(block, 4048)
  heap.resize(block, 48)
  expect heap.address(block) == 4048
  expect heap.resize(block, each(49, 52, 2000)) fails :no_room
}

test "a log grows where there's no room for a copy of it" {
  var heap = Heap(Region(65_536))
  log = heap.allocate(40_000)
  heap.resize(log, 41_000)
  expect heap.address(log) == 0 and heap.free_bytes() == 21_264
}

test "a strict block grows up to a known bad byte, and not over it" {
  var (heap, _, _, c) = heap_of_sevens()

  // These are in its own last cell, at the start of the next one, and further on.
  offset = each(50, 60, 64, 500)
  _ = heap.report_faults([320 + offset])
  free = heap.free_bytes()
  expect heap.resize(c, each(offset + 1, 600)) fails :no_room
  expect heap.read(c) == sevens(50) and heap.free_bytes() == free
  heap.resize(c, offset)
  expect heap.flaws(c).is_empty() and heap.finish_pass() == Report {}
}

test "a tolerant block grows over as many flaws as it has left to allow" {
  var heap = Heap(Region(4096), known_bad: [5, 200, 300])
  block = heap.allocate(100, :tolerates(2))
  expect heap.resize(block, 301) fails :no_room
  heap.resize(block, 300)
  expect heap.flaws(block) == [5, 200]
  expect heap.resize(block, 301) fails :no_room
}

test "a block with too many flaws can grow over sound bytes, and is fit once they're cut off" {
  var (heap, _, _, c) = heap_of_sevens()
  _ = heap.report_faults([360])
  heap.resize(c, 80)
  expect heap.plan_moves().affected == [affected(c, [40], :move_to(400))]
  heap.resize(c, 40)
  expect heap.plan_moves() == Report {} and heap.finish_pass() == Report {}
}

test "a fault that shows as the added bytes are cleared refuses a strict block" {
  var (heap, _, _, c) = heap_of_sevens()
  (fault, size) = each((375, 60), (375, 600), (375, 1344), (800, 600))
  heap.simulate_fault(fault, 0, :one)
  expect heap.resize(c, size) fails :no_room
  expect heap.read(c) == sevens(50) and heap.free_bytes() == 1280 - page_bytes
  expect heap.finish_pass() == Report { new_faults: [fault] }
}

test "a flaw that a block grew over isn't later taken for damage" {
  var heap = Heap(Region(4096))
  block = heap.allocate(10, :tolerates(2))
  for address in [12, 50] { heap.simulate_fault(address, 0, :one) }
  heap.resize(block, 100)
  expect heap.flaws(block) == [12, 50] and heap.finish_pass() == Report { new_faults: [12, 50] }
}

test "growing doesn't hide damage" {
  var (heap, _, _, c) = heap_of_sevens()
  heap.simulate_fault(325, 3, :one)
  heap.resize(c, 80)
  expect heap.finish_pass()
    == Report { new_faults: [325], affected: [affected(c, [5], :move_to(400))] }
}

test "a suspect block stays so at any size" {
  var (heap, _, _, c) = heap_of_sevens()
  for address in [340, 350] { heap.simulate_fault(address, 3, :one) }
  _ = heap.finish_pass()
  heap.resize(c, each(0, 10, 50, 100))
  expect heap.plan_moves().affected[0].is_suspect and heap.finish_pass().affected[0].is_suspect
}

test "a block that's cut and regrown between every two steps is still tested" {
  var heap = Heap(Region(4096))
  block = heap.allocate(2000)
  heap.simulate_fault(5, 0, :one)
  kept = each(6, 192, 1000, 1999)
  var listed = List<Affected>()
  for _ in 0..50 {
    for size in [kept, 2000] { heap.resize(block, size) }
    listed += heap.test_step(192).affected
  }

  expect heap.passes() > 0 and heap.known_faults() == [5]
  expect listed.size > 0 and listed.all(entry => entry.flaws == [5] and not entry.is_suspect)
}

test "a heap that has stopped resizes nothing" {
  var (heap, a, _, _) = heap_of_sevens()
  heap.kill_word(1856)

  expect heap.allocate(8) fails BookkeepingLost { .. }
  expect heap.resize(a, each(0, 100, 112)) fails BookkeepingLost { .. }
  expect heap.read(a) == sevens(100)
}

// Sticks the lowest bits of this byte and the next at zero.
fn Heap.fail_two_bytes(edit self, address: Int, bit_count: Int) {
  for at in [address, address + 1] {
    for bit in 0..bit_count { @simulate_fault(at, bit, :zero) }
  }
}

test "a write that stops the heap leaves its block readable" {
  var heap = Heap(Region(2048))
  block = heap.allocate(100)
  heap.fail_two_bytes(1712, 3)
  expect heap.read(block) == [0; 100]
  expect heap.write(block, [13; 99]) fails BookkeepingLost { .. }
  expect heap.address(block) == 0 and heap.read(block).size == 100 and heap.read(block)[99] == 0
  expect heap.free(block) fails BookkeepingLost { .. }
}

test "a move that stops the heap leaves its block readable" {
  var heap = Heap(Region(2048))
  (block, _) = (heap.allocate(100), heap.allocate(768))
  _ = heap.write(block, sevens(100))
  heap.fail_two_bytes(1676, 8)
  expect heap.relocate(block) fails BookkeepingLost { .. }
  expect heap.read(block) == sevens(100)
}

test "a growth that stops the heap leaves its block readable" {
  var heap = Heap(Region(2048))
  block = heap.allocate(100)
  _ = heap.write(block, sevens(100))
  heap.fail_two_bytes(1680, 2)
  expect heap.resize(block, 771) fails BookkeepingLost { .. }
  expect heap.read(block).starts_with(sevens(100))
}

test "a refused growth leaves the room that it tried to its fault's details" {
  var heap = Heap(Region(65_536))
  log = heap.allocate(40_000, :tolerates(3))
  heap.simulate_fault(40_500, 0, :one)
  expect heap.resize(log, 62_272) fails :no_room
  expect heap.known_faults() == [40_500] and heap.free_bytes() == 22_080
  expect heap.plan_moves() == Report { new_faults: [40_500] }
  heap.resize(log, 41_000)
  expect heap.flaws(log) == [40_500]
}

test "a refused allocation leaves the room that it tried to its fault's details" {
  var heap = Heap(Region(65_536))
  heap.simulate_fault(40_500, 0, :one)

  // The last of these would put up with the whole cell, and is only refused for its record.
  expect heap.allocate(62_464, :tolerates(each(3, 0, 16))) fails :no_room
  expect heap.known_faults() == [40_500] and heap.free_bytes() == 62_272
  expect heap.plan_moves() == Report { new_faults: [40_500] }
}

test "a refused move leaves the room that it tried to its fault's details" {
  var heap = Heap(Region(65_536))
  heap.simulate_fault(40_500, 0, :one)
  block = heap.allocate(31_136)
  expect heap.relocate(block) fails :no_room
  expect heap.known_faults() == [40_500] and heap.free_bytes() == 30_944
}

test "room that a call keeps isn't room for details" {
  var heap = Heap(Region(2048))
  log = heap.allocate(16, :tolerates(16))
  heap.simulate_fault(20, 0, :one)
  if each(true, false) {
    heap.resize(log, 1664)
  } else {
    expect heap.address(heap.allocate(1600)) == 32
  }

  expect heap.known_faults() == whole_cell(16)
}

test "a cell that an earlier call blamed stays wholly bad when there's room again" {
  var heap = Heap(Region(2048))
  log = heap.allocate(16)
  heap.simulate_fault(1000, 0, :one)
  heap.free(heap.allocate(1648, :tolerates(16)))
  heap.simulate_fault(20, 0, :one)
  match each(0..3) {
    0 => _ = heap.allocate(16)
    1 => _ = heap.relocate(log)
    else => expect heap.resize(log, 32) fails :no_room
  }

  expect heap.known_faults() == [20] + whole_cell(992)
}

test "room that a block gives up goes to its record ahead of any details" {
  var heap = Heap(Region(1024), known_bad: whole_cell(192) + whole_cell(384) + whole_cell(576))
  heap.simulate_fault(700, 0, :zero)
  expect heap.address(heap.allocate(16)) == 208 and heap.page_addresses() == [832, 0]
}

test "a fault that's met on the way to a record's page gets the room that the block gives back" {
  var heap = Heap(Region(2048))
  heap.simulate_fault(1800, 0, :zero)
  expect heap.allocate(1664) fails :no_room
  expect heap.known_faults() == [1800]
}

test "a place that was turned down for a whole cell is taken once only its bad byte counts" {
  var heap = Heap(Region(2048))
  (gap, icon) = (heap.allocate(320), heap.allocate(32, :tolerates(1)))
  _ = heap.allocate(heap.free_bytes())
  heap.free(gap)
  heap.simulate_fault(120, 0, :one)
  expect heap.relocate(icon, 112).new_faults == [120]
  expect heap.address(icon) == 96 and heap.page_addresses().has(128)
}

test "a refused call doesn't take up a search that gave up on bad places" {
  var heap = Heap(Region(8192))
  log = heap.allocate(16)
  heap.fail_bank_below(16 + heap.free_bytes())
  heap.simulate_fault(20, 0, :one)
  expect heap.resize(log, 1000) fails :no_room
  expect heap.known_faults().starts_with(whole_cell(16))
}

test "a search that gave up is made again if the room that was tried comes before its bad places" {
  var heap = Heap(Region(8192))
  (gap, log) = (heap.allocate(1920), heap.allocate(16))
  size = 16 + heap.free_bytes()
  heap.free(gap)
  heap.fail_bank_below(1920)
  heap.simulate_fault(3000, 0, :one)
  expect heap.resize(log, size) fails :no_room
  expect heap.known_faults().filter(address => address >= 1920) == [3000]
}

test "the room that a refused call tried goes to a stranded page first" {
  var heap = Heap(Region(4096))
  room = each(208, 400)
  block = heap.allocate(1792 - room)
  heap.fail_bank_below(3712)
  _ = heap.report_faults(whole_cell(4000))
  expect heap.has_stranded_bookkeeping()

  fault = 1792 - room
  heap.simulate_fault(fault, 0, :one)
  expect heap.resize(block, 1792) fails :no_room
  expect not heap.has_stranded_bookkeeping()
  expect heap.known_faults().filter(address => address < 1792)
    == if room == 208 { whole_cell(fault) } else { [fault] }
}

test "a move doesn't list a block for damage that a partial write has reported" {
  var heap = Heap(Region(2048))
  block = heap.allocate(100)
  heap.simulate_fault(5, 3, :one)
  has_other_damage = each(false, true)
  if has_other_damage { heap.simulate_fault(99, 3, :one) }
  expect heap.write(block, sevens(99))
    == Report { new_faults: [5], affected: [affected(block, [5], :move_to(112))] }
  expect heap.relocate(block)
    == if has_other_damage { Report { affected: [affected(block, [], :stay)] } } else { Report {} }
}

test "damage that a partial write has reported doesn't help to make a block suspect" {
  var heap = Heap(Region(2048))
  block = heap.allocate(100, :tolerates(3))
  heap.simulate_fault(5, 3, :one)
  expect heap.write(block, sevens(99)).new_faults == [5]
  heap.simulate_fault(50, 3, :one)
  expect heap.finish_pass()
    == Report { new_faults: [50], affected: [affected(block, [5, 50], :stay)] }
}

test "a new block is placed again once only the bad byte of a cell that it tried counts" {
  var heap = Heap(Region(2048), known_bad: [1030])
  owned = [64, 752, 432].map(size => heap.allocate(size))
  expect owned.map(block => heap.address(block)) == [0, 64, 1040]
  heap.free(owned[0])
  heap.simulate_fault(1010, 0, :one)
  expect heap.address(heap.allocate(64, :tolerates(1))) == 0
  expect heap.page_addresses().has(816) and heap.known_faults() == [1010, 1030]
}

test "the search for a page of details starts afresh after it has moved a stranded page" {
  var heap = Heap(Region(4096))
  banks = List.filled_by(960, n => 1792 + n) + List.filled_by(960, n => 2944 + n)
  for address in banks { heap.simulate_fault(address, 0, :one) }
  expect heap.report_faults([4000]).new_faults == banks + [4000]
  expect heap.page_addresses().sorted() == [1600, 2752] and not heap.has_stranded_bookkeeping()
}

test "a planned move may take the flawed hole that an earlier one left" {
  var heap = Heap(Region(2048), known_bad: [0])
  (a, b) = (heap.allocate(32, :tolerates(1)), heap.allocate(16, :tolerates(1)))
  (c, d) = (heap.allocate(64), heap.allocate(1136))
  expect [a, b, c, d].map(block => heap.address(block)) == [0, 32, 48, 112]
  heap.free(c)
  heap.follow(strict(96), [(a, 1248), (b, 0)])
  expect heap.address(heap.allocate(96)) == 16
}

test "a fault that a growth found isn't new to the write that first reports it" {
  var heap = Heap(Region(2048))
  block = heap.allocate(10, :tolerates(3))
  heap.simulate_fault(50, 0, :one)
  heap.resize(block, 100)
  heap.simulate_fault(50, 3, :one)
  listed = [affected(block, [50], :stay)].list()
  expect heap.write(block, sevens(99)) == Report { new_faults: [50], affected: listed }
  expect heap.finish_pass() == Report { affected: listed }
  expect heap.finish_pass() == Report {}
}

test "the place that a block moves from isn't room for the details of a fault in its new one" {
  var heap = Heap(Region(2048))
  block = heap.allocate(832, :tolerates(16))
  heap.simulate_fault(1000, 0, :one)
  _ = heap.relocate(block)
  expect heap.address(block) == 832
  expect heap.known_faults() == whole_cell(992) and heap.free_bytes() == 832
}

test "a changed byte that the caller has reported still counts as damage at the next move" {
  var heap = Heap(Region(2048))
  block = heap.allocate(100)
  heap.simulate_fault(5, 3, :one)
  expect heap.report_faults([5]).affected == [affected(block, [5], :move_to(112))]
  expect heap.relocate(block) == Report { affected: [affected(block, [], :stay)] }
  expect heap.finish_pass() == Report {}
}

test "a move can add to a tolerant block's damage, past what it allows" {
  var heap = Heap(Region(4096))
  for address in [100, 101, 102, 1100, 1101, 1102] { heap.simulate_fault(address, 0, :zero) }
  _ = heap.finish_pass()
  block = heap.allocate(208, :tolerates(3))
  expect heap.address(block) == 0
  _ = heap.write(block, sevens(208))
  expect heap.relocate(block).affected == [affected(block, [204, 205, 206], :stay)]
  expect heap.address(block) == 896
  expect heap.read(block) == sevens(100) + [6, 6, 6] + sevens(101) + [6, 6, 6] + sevens(1)
}

test "with no room for details, a refused growth blames the bytes that it keeps in its last cell" {
  var heap = Heap(Region(2048))
  block = heap.allocate(1655)
  heap.simulate_fault(1660, 0, :one)
  expect heap.resize(block, 1664) fails :no_room
  expect heap.finish_pass() == Report {
    new_faults: whole_cell(1648),
    affected: [affected(block, whole_cell(1648).first_items(7).list(), :no_room)],
  }
}

// A plain account of what the heap's users should see, to be checked after each random action.
type Model {
  size: Int,
  owned: List<Owned> = [],
  stuck: Map<Bit, StuckAt> = Map(),
  reported: List<Int> = [],
}

data Bit { address: Int, number: Int }

// `bytes` is what its memory should hold. `unwarned` has the offsets that a fault has changed, if
// no report has said so yet. A block `is_suspect` from the report that says so until it moves. It
// `is_in_doubt` from a shrink that cuts off any of its several stuck bytes until it moves.
data Owned {
  block: Block,
  allowance: Int,
  address: Int,
  bytes: List<u8>,
  unwarned: List<Int> = [],
  is_suspect: Bool = false,
  is_in_doubt: Bool = false,
}

fn footprint(size: Int) -> Int { max(size, 1).round_up(16) }

fn count_in(addresses: [Int], start: Int, size: Int) -> Int {
  addresses.count(address => start <= address < start + size)
}

// A stretch of the region, in bytes.
data Place { start: Int, size: Int }

fn Place.of_block(address: Int, size: Int) -> Place {
  Place { start: address, size: footprint(size) }
}

fn Place.of_page(address: Int) -> Place { Place { start: address, size: 192 } }

fn Place.end(self) -> Int { @start + @size }
fn Place.has(self, address: Int) -> Bool { @start <= address < @end() }
fn Place.count(self, addresses: [Int]) -> Int { count_in(addresses, @start, @size) }
fn Place.overlaps(self, other: Place) -> Bool { @start < other.end() and other.start < @end() }

fn Owned.place(self) -> Place { Place.of_block(@address, @bytes.size) }

fn Heap.pages(self) -> List<Place> { @page_addresses().map(address => Place.of_page(address)) }

// What memory holds once these bytes are written to it.
fn Model.as_stored(self, address: Int, bytes: [u8]) -> List<u8> {
  var stored = copy bytes
  for bit, value in @stuck {
    if edit stored.get(bit.address - address) is some(byte) {
      mask = u8(1) << bit.number
      byte = if value is :one { byte | mask } else { byte & ~mask }
    }
  }

  stored
}

// The place of every block and page.
fn Model.taken(self, heap: Heap) -> List<Place> { @owned.map(one => one.place()) + heap.pages() }

// Tries every address, and lists those that suit a block, with the flawed ones first.
fn Model.homes(self, taken: [Place], known: [Int], size: Int, allowance: Int) -> List<Int> {
  var flawed = List<Int>(), perfect = List<Int>()
  for start in 0..=@size - footprint(size) by 16 {
    home = Place.of_block(start, size)
    if taken.any(other => other.overlaps(home)) { continue }

    flaw_count = home.count(known)
    if 1 <= flaw_count <= allowance { flawed.push(start) }
    if flaw_count == 0 { perfect.push(start) }
  }

  flawed + perfect
}

fn Model.best_home(self, taken: [Place], known: [Int], size: Int, allowance: Int) -> Int? {
  @homes(taken, known, size, allowance).first()
}

// The addresses of the pages that the ledger numbers first..end.
fn Heap.pages_in(self, first: Int, end: Int) -> List<Int> {
  List
    .filled_by(max(end - first, 0), n => first + n)
    .filter_map(page => @arena.ledger.page_address(page))
}

fn Heap.detail_pages(self) -> List<Int> { @pages_in(@arena.space.pages, @table.first_page) }
fn Heap.record_pages(self) -> List<Int> { @pages_in(@table.first_page, @arena.ledger.page_limit()) }

fn Heap.has_details_in(self, place: Place) -> Bool {
  @detail_pages().any(page => Place.of_page(page).overlaps(place))
}

// A page holds three records, and no new one is due until they're all in use.
fn Model.needs_page(self, heap: Heap) -> Bool { @owned.size == 3 * heap.record_pages().size }

// What room is wanted for: a block, whose record may need a page too, or a page by itself.
data Wanted { size: Int, allowance: Int = 0, needs_page: Bool = false, is_page: Bool = false }

// If a record needs a page, this tries every place for that beside each of the block's own.
fn Model.home_for(self, taken: [Place], known: [Int], wanted: Wanted) -> Int? {
  pages = @homes(taken, known, 192, 0)
  @homes(taken, known, wanted.size, wanted.allowance).first_where(start => {
    not wanted.needs_page
      or pages.any(page => not Place.of_page(page).overlaps(Place.of_block(start, wanted.size)))
  })
}

fn Model.best_new_home(self, heap: Heap, size: Int, allowance: Int) -> Int? {
  @home_for(@taken(heap), heap.known_faults(), Wanted {
    size,
    allowance,
    needs_page: @needs_page(heap),
  })
}

// A sound byte is only blamed if its details have no place, or if eight have failed their test.
// `vacated` is room that was in use until after the faults were found.
fn Model.check_blame(self, heap: Heap, earlier_faults: [Int], vacated: [Place] = []) {
  known = heap.known_faults()
  found = known.filter(address => not earlier_faults.has(address))
  blamed = found.filter(address => not @stuck.any((bit, _) => bit.address == address))
  if blamed.is_empty() or Set.of(found.map(address => address / 16)).size >= 8 { return }
  expect @best_home(@taken(heap) + vacated, known, 192, 0) is none
}

fn Model.allocate(edit self, edit heap: Heap, size: Int, allowance: Int) {
  (known, needs_page, pages) = (heap.known_faults(), @needs_page(heap), heap.record_pages())
  first_choice = @best_home(@taken(heap), known, size, allowance)
  expected = @best_new_home(heap, size, allowance)
  block = heap.allocate(size, :tolerates(allowance)) catch :no_room {
    expect @best_new_home(heap, size, allowance) is none
    expect expected is none or heap.known_faults() != known
    @check_blame(heap, known)
    return
  }

  (address, now_known) = (heap.address(block), heap.known_faults())
  expect Place.of_block(address, size).count(now_known) <= allowance
  expect heap.record_pages().size == pages.size + Int(needs_page)
  if now_known == known { expect address == expected }

  // The best place is only given up if it turned out to have too many flaws, or to leave no room
  // for the record's page, or if it has gone to their details.
  best = Place.of_block(first_choice else panic("the heap found room where there's none"), size)
  if address != best.start
      and not heap.has_details_in(best)
      and best.count(now_known) <= allowance {
    new_page = heap.record_pages().filter(page => not pages.has(page)).first()
    taken = @taken(heap).filter(place => place.start != new_page)
    expect needs_page and @best_home(taken + [best], now_known, 192, 0) is none
  }

  @owned.push(Owned {
    block,
    allowance,
    address,
    bytes: @as_stored(address, List.filled(size, u8(0))),
  })

  @check_blame(heap, known)
}

fn Model.write(edit self, edit heap: Heap, index: Int, offset: Int, bytes: [u8]) {
  block = @owned[index].block
  stored = @as_stored(@owned[index].address + offset, bytes)
  @owned[index].bytes[offset..offset + bytes.size].copy_from(stored)
  if bytes.size == @owned[index].bytes.size { @owned[index].unwarned.clear() }
  outcome = heap.write(block, bytes, offset)
  expect outcome.affected.is_empty() == (stored == bytes)
  @check_report(heap, outcome)
}

// After a free, a shrink, a move, a step or a reported fault, a page only stays on a bad byte if it
// has nowhere to go, or if eight places have just failed their test.
fn Model.check_rescue(self, heap: Heap, earlier_faults: [Int]) {
  if not heap.has_stranded_bookkeeping() { return }
  known = heap.known_faults()
  expect @best_home(@taken(heap), known, 192, 0) is none or known.size >= earlier_faults.size + 8
}

fn Model.free(edit self, edit heap: Heap, index: Int) {
  known = heap.known_faults()
  heap.free(@owned.remove(index).block)
  @check_rescue(heap, known)
}

// Whether a block of this size would have a flaw that it hasn't now, and more than it allows.
fn Owned.is_too_flawed_at(self, size: Int, known: [Int]) -> Bool {
  count_in(known, @address, size) > max(@allowance, count_in(known, @address, @bytes.size))
}

fn Model.has_cells_for(self, heap: Heap, one: Owned, size: Int) -> Bool {
  resized = Place.of_block(one.address, size)
  resized.end() <= @size and @taken(heap).count(place => place.overlaps(resized)) == 1
}

fn Model.resize(edit self, edit heap: Heap, index: Int, size: Int) {
  (one, known) = (@owned[index], heap.known_faults())
  fits = @has_cells_for(heap, one, size)
  heap.resize(one.block, size) catch :no_room {
    // The details of a fault that it has just met may have taken the cells.
    (now_known, tried) = (heap.known_faults(), Place.of_block(one.address, size))
    met_fault = tried.count(now_known) > tried.count(known)
    expect not fits
      or one.is_too_flawed_at(size, now_known)
      or (met_fault and not @has_cells_for(heap, one, size))
    @check_blame(heap, known)
    return
  }

  expect fits and not one.is_too_flawed_at(size, heap.known_faults())
  expect heap.address(one.block) == one.address
  if size == one.bytes.size { expect heap.known_faults() == known }

  added = List.filled(max(size - one.bytes.size, 0), u8(0))
  @owned[index].bytes = @as_stored(one.address, one.bytes.first_items(size) + added)
  @owned[index].unwarned.retain(offset => offset < size)
  @check_blame(heap, known)
  if size < one.bytes.size {
    stuck = Set.of(@stuck.keys().map(bit => bit.address)).keys()
    (had, has) = (count_in(stuck, one.address, one.bytes.size), count_in(stuck, one.address, size))
    if had > 1 and has < had { @owned[index].is_in_doubt = true }

    @check_rescue(heap, known)
  }
}

// A size that's within two cells of this one, or any up to three times it.
fn other_size(size: Int, edit rng: random.Rng) -> Int {
  if rng.below(2) == 0 { max(size + rng.below(65) - 32, 0) } else { rng.below(3 * size + 1) }
}

// Where relocating should put a block.
fn Model.landing(self, taken: [Place], known: [Int], one: Owned, proposed: Int?) -> Int? {
  homes = @homes(taken, known, one.bytes.size, one.allowance)
  flawed = homes.filter(home => Place.of_block(home, one.bytes.size).count(known) > 0)
  best = if flawed.is_empty() { homes } else { flawed }
  best.first_where(home => home == proposed) else best.first()
}

fn Model.relocate(edit self, edit heap: Heap, index: Int, proposed: Int?) {
  (earlier_faults, taken) = (heap.known_faults(), @taken(heap))
  (size, allowance) = (@owned[index].bytes.size, @owned[index].allowance)
  expected = @landing(taken, earlier_faults, @owned[index], proposed)
  outcome = heap.relocate(@owned[index].block, proposed) catch :no_room {
    expect @best_home(@taken(heap), heap.known_faults(), size, allowance) is none
    @check_blame(heap, earlier_faults)
    return
  }

  (moved_from, address) = (@owned[index].address, heap.address(@owned[index].block))
  @owned[index] = Owned {
    ..@owned[index],
    address,
    bytes: @as_stored(address, @owned[index].bytes),
    is_suspect: false,
  }

  known = heap.known_faults()
  best = Place.of_block(expected else panic("the heap found room where there's none"), size)
  expect count_in(known, address, size) <= allowance
  expect address == best.start
    or best.count(known) > allowance
    or (heap.has_details_in(best) and best.count(known) > best.count(earlier_faults))
  @check_report(heap, outcome, moved_from)
  @owned[index].is_in_doubt = false
  @check_rescue(heap, earlier_faults)
  @check_blame(heap, earlier_faults, vacated: taken)
}

fn Model.break_bit(edit self, edit heap: Heap, address: Int, bit: Int, value: StuckAt) {
  if @stuck.has(Bit { address, number: bit }) { return }
  heap.simulate_fault(address, bit, value)
  @stuck[Bit { address, number: bit }] = value
  for index in 0..@owned.size {
    bytes = @as_stored(@owned[index].address, @owned[index].bytes)
    if bytes != @owned[index].bytes {
      @owned[index].bytes = bytes
      @owned[index].unwarned.push(address - @owned[index].address)
    }
  }
}

// A block that has just moved may be listed for a fault in the home that it left.
fn Model.check_report(edit self, heap: Heap, outcome: Report, moved_from: Int? = none) {
  known = heap.known_faults()
  @reported += outcome.new_faults
  expect @reported.sorted() == known

  var taken = @taken(heap)
  for entry in outcome.affected {
    index =
      @owned.find_where(one => one.block == entry.block) else panic("a reported block is live")
    expect entry.is_suspect or not @owned[index].is_suspect
    @owned[index].is_suspect = entry.is_suspect
    @owned[index].unwarned.clear()
    (address, size, allowance) =
      (@owned[index].address, @owned[index].bytes.size, @owned[index].allowance)
    homes = [address, moved_from else address].map(home => Place.of_block(home, size))
    expect @stuck.any((bit, _) => homes.any(home => home.has(bit.address)))
      or (@owned[index].is_in_doubt and (entry.is_suspect or moved_from is not none))
    expect entry.flaws == known.map(bad => bad - address).filter(offset => 0 <= offset < size)
    if entry.flaws.size <= allowance and not entry.is_suspect {
      expect entry.advice == :stay
    } else if @best_home(taken, known, size, allowance) is some(home) {
      expect entry.advice == :move_to(home)
      taken.push(Place.of_block(home, size))
    } else {
      expect entry.advice == :no_room
    }
  }
}

fn Model.check(self, heap: Heap, earlier_pages: [Int]) {
  known = heap.known_faults()
  taken = @taken(heap).sorted_by(place => place.start)
  for at in 1..taken.size { expect taken[at - 1].end() <= taken[at].start }
  expect heap.free_bytes() + taken.sum(place => place.size) == @size - @size % 16
  expect heap.record_pages().size <= @owned.size
  for one in @owned {
    bytes = heap.read(one.block)
    expect bytes == one.bytes
  }

  flawed_pages = heap.pages().filter(page => page.count(known) > 0)
  expect flawed_pages.all(page => earlier_pages.has(page.start))
  expect heap.has_stranded_bookkeeping() == not flawed_pages.is_empty()
}

fn Model.act(edit self, edit heap: Heap, edit rng: random.Rng) {
  action = if @owned.is_empty() { 0 } else { rng.below(15) }
  index = rng.below(max(@owned.size, 1))
  match action {
    0..=2 => @allocate(
      edit heap,
      rng.below(32 << rng.below(7)),
      rng.below(2) * rng.below(2 << rng.below(5)),
    )
    3 | 4 => @free(edit heap, index)
    5 | 6 => {
      size = @owned[index].bytes.size
      count = if action == 5 { size } else { rng.below(size + 1) }
      @write(edit heap, index, rng.below(size - count + 1), rng.bytes(count))
    }
    7 => @relocate(edit heap, index, @propose(heap, edit rng))
    8 | 9 => {
      address = rng.below(@size)
      @break_bit(edit heap, address, rng.below(8), StuckAt.all[rng.below(2)])
      if rng.below(3) == 0 { @report_fault(edit heap, address) }
    }
    10 => @plan_moves(edit heap)
    11 | 12 => @resize(edit heap, index, other_size(@owned[index].bytes.size, edit rng))
    else => @test_step(edit heap, 192 + rng.below(1500))
  }
}

// No address, any cell's, or one that's on or just before a known fault.
fn Model.propose(self, heap: Heap, edit rng: random.Rng) -> Int? {
  known = heap.known_faults()
  match rng.below(3) {
    0 => none
    1 => rng.below(@size / 16) * 16
    else => ((try rng.choice(known)) / 16 - rng.below(3)) * 16
  }
}

fn Model.report_fault(edit self, edit heap: Heap, address: Int) {
  earlier_faults = heap.known_faults()
  is_new = not earlier_faults.has(address)
  outcome = heap.report_faults([address])
  known = heap.known_faults()
  expect known.has(address)
  for one in @owned {
    if is_new and count_in([address], one.address, one.bytes.size) == 1 {
      expect outcome.affected.map(entry => entry.block) == [one.block]
    }
  }

  @check_report(heap, outcome)
  @check_rescue(heap, earlier_faults)
}

// The plan has just the blocks that are suspect, or have more flaws than they allow.
fn Model.plan_moves(edit self, edit heap: Heap) {
  (known, plan) = (heap.known_faults(), heap.plan_moves())
  for one in @owned {
    is_unfit = one.is_suspect or count_in(known, one.address, one.bytes.size) > one.allowance
    expect plan.affected.count(entry => entry.block == one.block) == Int(is_unfit)
  }

  @check_report(heap, plan)
}

fn Model.test_step(edit self, edit heap: Heap, budget: Int) {
  known = heap.known_faults()
  outcome = heap.test_step(budget)
  @check_report(heap, outcome)
  @check_rescue(heap, known)
}

// After a whole quiet pass, every changed block has been reported, and every fault outside the
// blocks is known. No sound cell is ever blamed.
fn Model.check_whole_pass(edit self, edit heap: Heap) {
  goal = heap.passes() + 2
  while heap.passes() < goal { @test_step(edit heap, 700) }
  known = heap.known_faults()
  expect @owned.all(one => one.unwarned.is_empty())
  expect known.all(address => @stuck.any((bit, _) => bit.address / 16 == address / 16))
  for Bit { address, .. }, _ in @stuck {
    is_in_block = @owned.any(one => one.place().has(address))
    expect known.has(address) or is_in_block or address >= @size - @size % 16
  }
}

fn Model.check_loss(self, loss: BookkeepingLost) {
  expect @stuck.count((bit, _) => loss.address <= bit.address < loss.address + 12) >= 3
}

fn run_model(seed: Int) {
  var rng = random.new(seed)
  size = rng.between(400, 7000)
  var heap = Heap(Region(size)), model = Model { size }
  {
    for _ in 0..150 {
      pages = heap.page_addresses()
      model.act(edit heap, edit rng)
      model.check(heap, pages)
    }

    model.check_whole_pass(edit heap)
    model.plan_moves(edit heap)
  } catch BookkeepingLost(loss) {
    model.check_loss(loss)
  }
}

test "a heap keeps its rules while its memory fails" (seed: u32) { run_model(seed) }

test "blocks keep their rules when they're resized among faults, and between steps" (seed: u32) {
  var rng = random.new(seed), heap = Heap(Region(4096)), model = Model { size: 4096 }
  for allowance in [0, 2, 20] { model.allocate(edit heap, 600, allowance) }

  {
    for _ in 0..100 {
      (pages, index) = (heap.page_addresses(), rng.below(3))
      one = model.owned[index]
      match rng.below(12) {
        0 => model.break_bit(edit heap, rng.below(2400), rng.below(8), StuckAt.all[rng.below(2)])
        1 | 2 => model.write(edit heap, index, 0, rng.bytes(rng.below(one.bytes.size + 1)))
        3..=6 => model.resize(edit heap, index, rng.below(700))
        else => model.test_step(edit heap, 192)
      }

      model.check(heap, pages)
    }

    model.check_whole_pass(edit heap)
    model.plan_moves(edit heap)
  } catch BookkeepingLost(loss) {
    model.check_loss(loss)
  }
}

test "wherever testing has got to, resizing neither hides nor invents a changed byte" (seed: u32) {
  for steps in 0..30 {
    var heap = Heap(Region(4096)), rng = random.new(seed)
    size = rng.between(1, 2000)
    block = heap.allocate(size, :tolerates(1))
    _ = heap.write(block, sevens(size))
    for _ in 0..steps { _ = heap.test_step(192) }

    fault = rng.below(size)
    heap.simulate_fault(fault, 0, :zero)
    sizes = List.filled_by(3, _ => rng.below(2000))
    for next in sizes { heap.resize(block, next) }
    (first, second) = (heap.finish_pass(), heap.finish_pass())
    is_kept = sizes.all(next => fault < next)
    expect first.new_faults + second.new_faults == [fault]
    expect first.affected + second.affected
      == if is_kept { [affected(block, [fault], :stay)].list() } else { [] }
  }
}

test "a crowded heap only refuses a block that has no room beside its record" (seed: u32) {
  var rng = random.new(seed)
  for _ in 0..20 {
    known_bad = List.filled_by(rng.below(7), _ => rng.below(640))
    var heap = Heap(Region(1024), known_bad), model = Model { size: 1024 }
    for _ in 0..rng.below(3) { model.break_bit(edit heap, rng.below(640), 0, :one) }
    for _ in 0..4 {
      pages = heap.page_addresses()
      model.allocate(edit heap, rng.below(32 << rng.below(5)), rng.below(3))
      model.check(heap, pages)
    }
  }
}

test "pages of records come and go with their blocks, in any order" (seed: u32) {
  var rng = random.new(seed), heap = Heap(Region(4096)), model = Model { size: 4096 }
  free = heap.free_bytes()
  for goal in List.filled_by(6, _ => rng.below(40)) + [0] {
    while model.owned.size != goal {
      pages = heap.page_addresses()
      if model.owned.size < goal {
        model.allocate(edit heap, rng.below(17), 0)
      } else {
        model.free(edit heap, rng.below(model.owned.size))
      }

      expect heap.test_step(192) == Report {}
      model.check(heap, pages)
    }
  }

  expect heap.free_bytes() == free
}

// A heap with room for three pages at most. That may be below a bank of places that fail their
// test.
fn crowded_model(edit rng: random.Rng) -> (Heap, Model) {
  var heap = Heap(Region(6144)), model = Model { size: 6144 }
  for _ in 0..4 {
    model.allocate(edit heap, rng.below(260), rng.below(2) * rng.below(40))
  }

  (top, bad_places) = (6144 - heap.page_addresses().size * 192, rng.below(2) * rng.below(20))
  model.allocate(edit heap, heap.free_bytes() - bad_places * 192 - rng.below(600), 0)
  dead_bytes = if rng.below(2) == 0 { 1 } else { 16 }
  for place in 1..=bad_places {
    for at in 0..dead_bytes { model.break_bit(edit heap, top - place * 192 + at, 0, :one) }
  }

  (heap, model)
}

// Breaks bits under a page, in a block and anywhere, and has them found in one call or left for
// later.
fn Model.break_several(edit self, edit heap: Heap, edit rng: random.Rng) {
  var addresses = List<Int>()
  for Place { start, size } in @taken(heap) + [Place { start: 0, size: @size }] {
    if rng.below(5) == 0 { addresses.push(start + rng.below(size)) }
  }

  for address in addresses { @break_bit(edit heap, address, rng.below(8), :one) }
  earlier_faults = heap.known_faults()
  outcome = match rng.below(3) {
    0 => heap.report_faults(addresses)
    1 => heap.test_step(8192)
    else => return
  }

  @check_report(heap, outcome)
  @check_rescue(heap, earlier_faults)
  @check_blame(heap, earlier_faults)
}

test "however a fault is found, its details get no room while a page is stranded" (seed: u32) {
  var rng = random.new(seed)
  var (heap, model) = crowded_model(edit rng)
  {
    for turn in 0..16 {
      (pages, details) = (heap.page_addresses(), heap.detail_pages().size)
      if turn % 4 == 0 {
        model.break_several(edit heap, edit rng)
      } else {
        model.act(edit heap, edit rng)
      }

      model.check(heap, pages)
      expect heap.detail_pages().size == details or not heap.has_stranded_bookkeeping()
    }
  } catch BookkeepingLost(loss) {
    model.check_loss(loss)
  }
}

// A heap with two holes, which may be too small for a page, and a few faults that nobody has found.
fn model_with_holes(edit rng: random.Rng) -> (Heap, Model) {
  var heap = Heap(Region(4096)), model = Model { size: 4096 }
  for largest in [1000, 250, 500, 700] {
    model.allocate(edit heap, rng.below(largest), [0, 3, 20][rng.below(3)])
  }

  for _ in 0..rng.below(2) { model.allocate(edit heap, 16, 0) }
  model.allocate(edit heap, heap.free_bytes(), 0)
  for index in [3, 1] {
    Place { start, size } = model.owned[index].place()
    model.free(edit heap, index)
    for _ in 0..rng.below(4) {
      model.break_bit(edit heap, start + rng.below(size), rng.below(8), StuckAt.all[rng.below(2)])
    }
  }

  // With two of these, the table may be full.
  for _ in 0..rng.below(3) { model.allocate(edit heap, 16, rng.below(3)) }
  (heap, model)
}

test "no sound byte is blamed for want of room that a call only tried" (seed: u32) {
  var rng = random.new(seed)
  for _ in 0..20 {
    var (heap, model) = model_with_holes(edit rng)
    for _ in 0..4 {
      (pages, index) = (heap.page_addresses(), rng.below(model.owned.size))
      room = max(heap.free_bytes() - rng.below(500), 0)
      match rng.below(3) {
        0 => model.allocate(edit heap, room, [0, 3, 20][rng.below(3)])
        1 => model.resize(edit heap, index, model.owned[index].bytes.size + room)
        else => model.relocate(edit heap, index, model.propose(heap, edit rng))
      }

      model.check(heap, pages)
    }

    model.plan_moves(edit heap)
  }
}

// Sticks a few bytes of a page as they are, so their word reads well until it has to change.
fn Model.freeze_bytes(edit self, edit heap: Heap, edit rng: random.Rng) {
  pages = heap.page_addresses()
  word = pages[rng.below(pages.size)] + rng.below(16) * 12
  for _ in 0..rng.between(1, 12) {
    address = word + rng.below(12)
    byte = heap.arena.bytes(address, 1)[0]
    for bit in 0..8 {
      @break_bit(edit heap, address, bit, StuckAt.all[(byte >> bit) & 1])
    }
  }
}

// The block that the failed call was given may have its new place or size.
fn Model.check_saved(self, heap: Heap, given: Block) {
  places = @owned.map(one => Place.of_block(heap.address(one.block), heap.read(one.block).size))
  for one in @owned {
    (address, bytes) = (heap.address(one.block), heap.read(one.block))
    expect places.count(place => place.overlaps(Place.of_block(address, bytes.size))) == 1
    expect one.block == given or (address == one.address and bytes.size == one.bytes.size)
    expect bytes.starts_with(@as_stored(address, one.bytes.first_items(bytes.size)))
  }
}

test "whichever call stops the heap, each block that it wasn't freeing can be saved" (seed: u32) {
  var rng = random.new(seed)
  for _ in 0..10 {
    var heap = Heap(Region(4096)), model = Model { size: 4096 }
    for _ in 0..5 { model.allocate(edit heap, rng.between(1, 300), rng.below(3)) }
    for index in 0..5 {
      model.write(edit heap, index, 0, rng.bytes(model.owned[index].bytes.size))
    }

    while not model.owned.is_empty() {
      model.freeze_bytes(edit heap, edit rng)
      index = rng.below(model.owned.size)
      one = model.owned[index]
      fault = one.address + rng.below(one.place().size)
      if rng.below(3) == 0 { model.break_bit(edit heap, fault, rng.below(8), :one) }
      model.check(heap, heap.page_addresses())

      {
        match rng.below(8) {
          0 => model.allocate(edit heap, rng.below(300), rng.below(3))
          1 => model.free(edit heap, index)
          2 => model.write(edit heap, index, 0, rng.bytes(rng.below(one.bytes.size + 1)))
          3 => model.resize(edit heap, index, other_size(one.bytes.size, edit rng))
          4 => model.relocate(edit heap, index, model.propose(heap, edit rng))
          5 => model.report_fault(
            edit heap,
            model.stuck.keys()[rng.below(model.stuck.size)].address,
          )
          6 => model.plan_moves(edit heap)
          else => model.test_step(edit heap, 2048)
        }
      } catch BookkeepingLost(loss) {
        model.check_loss(loss)
        model.check_saved(heap, one.block)
        expect heap.plan_moves() fails BookkeepingLost { .. }
        break
      }
    }
  }
}

// The heap as it would be after some moves. `stranded` has the addresses of the pages that still
// wait for room.
data Outlook { taken: List<Place>, stranded: Set<Int>, moves: List<Move> = [] }

// The plain version of planning, which tries every site, and every address for each move.
fn Model.plan_room(self, heap: Heap, goal: Goal, staying: [Block]) -> List<Move>? {
  match goal {
    :new_block(size, need) => {
      allowance = if need is :tolerates(count) { count } else { 0 }
      @make_room(heap, Wanted { size, allowance, needs_page: @needs_page(heap) }, staying)?.moves
    }
    :live_block(block) => {
      if staying.has(block) { return none }
      one = @owned[@index_of(block)]
      (size, allowance) = (one.bytes.size, one.allowance)
      after = try @make_room(heap, Wanted { size, allowance }, staying + [block])
      address = try @best_home(after.taken, heap.known_faults(), size, allowance)
      after.moves + [Move { block, address }]
    }
    :bookkeeping => {
      if not heap.has_stranded_bookkeeping() { return [] }
      @make_room(heap, Wanted { size: 192, is_page: true }, staying)?.moves
    }
  }
}

fn Model.index_of(self, block: Block) -> Int {
  @owned.find_where(one => one.block == block) else panic("the block is live")
}

fn Model.make_room(self, heap: Heap, wanted: Wanted, staying: [Block]) -> Outlook? {
  known = heap.known_faults()
  stranded = heap.arena.stranded.filter_map(page => heap.arena.ledger.page_address(page))
  now = Outlook { taken: @taken(heap), stranded: Set.of(stranded) }
  if @home_for(now.taken, known, wanted) is not none { return now }

  working =
    @sites(heap, wanted, staying).filter(site => @clear(now, known, wanted, site) is not none)
  best = try working.min_by(site => {
    (
      @owned.filter(one => one.place().overlaps(site)).sum(one => one.place().size),
      site.start,
      site.size,
    )
  })

  @clear(now, known, wanted, best)
}

fn Model.sites(self, heap: Heap, wanted: Wanted, staying: [Block]) -> List<Place> {
  (known, length) = (heap.known_faults(), footprint(wanted.size))
  starts = @taken(heap).map(place => place.end()) + known.map(bad => bad / 16 * 16 + 16) + [0]
  var sites = List<Place>()
  for start in Set.of(starts) {
    if count_in(known, start, length) > wanted.allowance { continue }
    sites.push(Place { start, size: length })
    if wanted.needs_page and count_in(known, start + length, 192) == 0 {
      sites.push(Place { start, size: length + 192 })
    }
  }

  fixed = @owned.filter(one => one.is_suspect or staying.has(one.block)).map(one => one.place())
    + heap.pages()
  sites.filter(site => site.end() <= @size and not fixed.any(place => place.overlaps(site)))
}

fn Model.clear(self, now: Outlook, known: [Int], wanted: Wanted, site: Place) -> Outlook? {
  var after = now
  leaving = @owned.filter(one => one.place().overlaps(site))
  for one in leaving.sorted_by(one => (one.allowance, -one.bytes.size, one.address)) {
    address = try @best_home(after.taken + [site], known, one.bytes.size, one.allowance)
    if @landing(after.taken, known, one, address) != address { return none }
    after.shift(one.address, address)
    after.moves.push(Move { block: one.block, address })
    for page in after.stranded.keys() {
      home = @homes(after.taken, known, 192, 0).last() else break
      if not wanted.is_page { return none }
      after.shift(page, home)
      after.stranded.swap_remove(page)
    }
  }

  works = if wanted.is_page {
    after.stranded != now.stranded
  } else {
    @home_for(after.taken, known, wanted) is not none
  }

  if works { after } else { none }
}

fn Outlook.shift(edit self, from: Int, to: Int) {
  for edit place in @taken {
    if place.start == from { place.start = to }
  }
}

// Compares the plan with the plain one, and then carries it out.
fn Model.check_plan(edit self, edit heap: Heap, goal: Goal, staying: [Block]) {
  expected = @plan_room(heap, goal, staying)
  plan = heap.plan_room(goal, staying) catch :no_room {
    expect expected is none
    return
  }

  expect plan == expected
  moved = Set.of(plan.map(move => move.block))
  expect moved.size == plan.size and not staying.any(block => moved.has(block))

  (known, pages) = (heap.known_faults(), heap.page_addresses())
  for move in plan {
    @relocate(edit heap, @index_of(move.block), move.address)
    if heap.known_faults() != known { return }
    expect heap.address(move.block) == move.address
  }

  if goal is :bookkeeping { expect plan.is_empty() or heap.page_addresses() != pages }
  if goal is :new_block(size, :tolerates(allowance)) {
    count = heap.block_count()
    @allocate(edit heap, size, allowance)
    expect heap.block_count() == count + 1 or heap.known_faults() != known
    if heap.block_count() > count { @free(edit heap, count) }
  }
}

// Fills the heap, with faults before and after it's full, and then frees some of its blocks.
fn Model.fragment(edit self, edit heap: Heap, edit rng: random.Rng) {
  (largest, tolerance) = (64 << rng.below(4), rng.below(4))
  for turn in 0..50 {
    allowance = if rng.below(3) < tolerance { rng.below(2 << rng.below(6)) } else { 0 }
    @allocate(edit heap, rng.below(largest), allowance)
    if turn is 2 | 49 and rng.below(3) > 0 {
      for _ in 0..rng.below(12) {
        address = rng.below(@size)
        @break_bit(edit heap, address, 0, :zero)
        @report_fault(edit heap, address)
      }
    }
  }

  for _ in 0..rng.below(@owned.size / 2 + 1) { @free(edit heap, rng.below(@owned.size)) }

  // This fills the table, so that a new block needs a page.
  if rng.below(3) == 0 {
    for _ in @owned.size..3 * heap.record_pages().size { @allocate(edit heap, 1, 0) }
  }
}

fn Model.any_goal(self, heap: Heap, edit rng: random.Rng) -> Goal {
  if rng.below(8) == 0 { return :bookkeeping }
  if rng.below(3) == 0 and rng.choice(@owned) is some(one) { return :live_block(one.block) }
  :new_block(
    rng.below(heap.free_bytes() + 1),
    :tolerates(rng.below(2) * rng.below(2 << rng.below(6))),
  )
}

test "a plan is the one that trying every site gives, and it works" (seed: u32) {
  var rng = random.new(seed)
  size = rng.between(1500, 5000)
  var heap = Heap(Region(size)), model = Model { size }
  {
    model.fragment(edit heap, edit rng)
    for _ in 0..12 {
      pages = heap.page_addresses()
      staying = model.owned.filter(_ => rng.below(12) == 0).map(one => one.block)
      model.check_plan(edit heap, model.any_goal(heap, edit rng), staying)
      model.check(heap, pages)
      if rng.below(3) == 0 { model.act(edit heap, edit rng) }
    }
  } catch BookkeepingLost(loss) {
    model.check_loss(loss)
  }
}

type Habit = keep | write | move | replace | regrow

test "a pass ends in time, whatever is done to each block between steps" (users: [(Habit, u8); 4]) {
  var heap = Heap(Region(8192))
  var owned = users.map(((_, size)) => heap.allocate(1024 - 4 * Int(size)))

  // This is twice the steps that the region's bytes would need.
  for _ in 0..2 * 8192 / 192 {
    _ = heap.test_step(192)
    for at, (habit, _) in users {
      bytes = copy heap.read(owned[at])
      match habit {
        :keep => {}
        :write => _ = heap.write(owned[at], bytes)
        :move => _ = heap.relocate(owned[at])
        :regrow => for size in [bytes.size / 8, bytes.size] { heap.resize(owned[at], size) }
        :replace => {
          heap.free(owned[at])
          owned[at] = heap.allocate(bytes.size)
        }
      }
    }
  }

  expect heap.passes() > 0
}

test "wherever testing has got to, it has nothing to add to a whole write" (seed: u32) {
  for steps in 0..30 {
    var heap = Heap(Region(4096)), rng = random.new(seed)
    size = rng.between(1, 2000)
    block = heap.allocate(size, :tolerates(3))
    for _ in 0..steps { _ = heap.test_step(192) }
    for _ in 0..rng.below(4) {
      heap.simulate_fault(rng.below(size), rng.below(8), StuckAt.all[rng.below(2)])
    }

    _ = heap.write(block, rng.bytes(size))
    for _ in 0..2 { expect heap.finish_pass() == Report {} }
  }
}

// A write of `bytes` at `offset`, in a block of zeros. The byte at `fault` won't hold what it's
// given.
data FailingWrite { size: Int, offset: Int, bytes: List<u8>, fault: Int }

fn FailingWrite.new(edit rng: random.Rng) -> FailingWrite {
  size = rng.between(2, 1500)
  var bytes = rng.bytes(1 + rng.below(size - 1))
  (offset, at) = (rng.below(size - bytes.size + 1), rng.below(bytes.size))
  bytes[at] &= 0xfe
  FailingWrite { size, offset, bytes, fault: offset + at }
}

// Makes the write after some steps of testing, and returns its report and those of the later calls.
fn FailingWrite.reports(self, steps: Int, seed: Int) -> List<Report> {
  var heap = Heap(Region(8192)), rng = random.new(seed)
  block = heap.allocate(@size, :tolerates(rng.below(4)))
  for _ in 0..steps { _ = heap.test_step(192) }
  heap.simulate_fault(@fault, 0, :one)

  var reports: List<Report> = [heap.write(block, @bytes, @offset)]
  expect reports[0].new_faults == [@fault]
  for _ in 0..4 {
    match rng.below(4) {
      0 => heap.simulate_fault(heap.address(block) + rng.below(@size), 3, :one)
      1 => heap.resize(block, rng.below(heap.read(block).size + 1))
      2 => reports.push(heap.relocate(block))
      else => reports.push(heap.finish_pass())
    }
  }

  reports + [heap.finish_pass(), heap.finish_pass()]
}

test "after a partial write reports the one changed byte, calls answer as after a whole one" (
  seed: u32,
) {
  var rng = random.new(seed)
  partial = FailingWrite(edit rng)
  var bytes = List.filled(partial.size, u8(0))
  bytes[partial.offset..][..partial.bytes.size].copy_from(partial.bytes)
  whole = FailingWrite { ..partial, offset: 0, bytes }

  // These run from before the block's scan to after it.
  for steps in 44..58 {
    expect partial.reports(steps, seed) == whole.reports(steps, seed)
  }
}

test "a write that finds a fault hides no damage in the bytes that it doesn't write" (seed: u32) {
  var rng = random.new(seed)
  for steps in 0..30 {
    var heap = Heap(Region(4096)), write = FailingWrite(edit rng)
    block = heap.allocate(write.size, :tolerates(3))
    for _ in 0..steps { _ = heap.test_step(192) }

    // A bit that's stuck at zero hasn't changed its byte, and only shows if a one is written.
    stuck_at = rng.below(2)
    write.bytes[write.fault - write.offset] |= u8(1 - stuck_at)
    heap.simulate_fault(write.fault, 0, StuckAt.all[stuck_at])
    unwritten =
      (write.offset + write.bytes.size + rng.below(write.size - write.bytes.size)) % write.size
    heap.simulate_fault(unwritten, rng.below(8), :one)

    expect heap.write(block, write.bytes, write.offset).new_faults == [write.fault]
    listed = heap.finish_pass().affected + heap.finish_pass().affected
    expect listed.any(entry => entry.is_suspect or entry.flaws.has(unwritten))
  }
}
