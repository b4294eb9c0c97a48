// Plans that make room.
import badheap { Block, BookkeepingLost, Goal, Heap, Move, Need, Region, Report }
import ./helpers { affected, fail_bank_below, finish_pass, kill_word, whole_cell }

fn moves(pairs: [(Block, Int)]) -> List<Move> {
  pairs.map(((block, address)) => Move { block, address })
}

fn strict(size: Size) -> Goal { :new_block(size, :perfect) }

// Checks that this is the plan, and that each block lands where it says.
fn Heap.follow(edit self, goal: Goal, expected: [(Block, Int)]) {
  plan = @plan_room(goal)
  expect plan == moves(expected)
  for move in plan {
    _ = @relocate(move.block, move.address)
    expect @address(move.block) == move.address
  }
}

// A heap with B at 320, D at 800 and F at 1184, and the handles of A, which is freed, B, D and F.
fn fragmented_heap(need_of_d: Need = :perfect) -> (Heap, Block, Block, Block, Block) {
  var heap = Heap(Region(2048))
  (a, b, c) = (heap.allocate(320), heap.allocate(160), heap.allocate(320))
  (d, e, f) = (heap.allocate(64, need_of_d), heap.allocate(320), heap.allocate(288))
  for block in [a, c, e] { heap.free(block) }
  expect [b, d, f].map(block => heap.address(block)) == [320, 800, 1184]
  expect heap.free_bytes() == 960
  (heap, a, b, d, f)
}

test "a plan moves the fewest cells that make room for a refused block" {
  var (heap, _, _, d, _) = fragmented_heap()
  expect heap.allocate(600) fails :no_room
  heap.follow(strict(600), [(d, 0)])
  expect heap.address(heap.allocate(600)) == 480
}

test "a plan can gather all of the free space, and no more" {
  var (heap, _, b, d, _) = fragmented_heap()
  expect heap.plan_room(
    :new_block(each(961, 1 << 56), each(Need.perfect, :tolerates(1 << 56)))
  ) fails :no_room
  heap.follow(strict(960), [(b, 960), (d, 1120)])
  expect heap.address(heap.allocate(960)) == 0
}

test "if there's room already, no other block moves" {
  var (heap, _, b, _, _) = fragmented_heap()
  expect heap.plan_room(each(strict(0), strict(320), :bookkeeping)).is_empty()
  heap.follow(:live_block(b), [(b, 0)])
}

test "a plan leaves alone the blocks that must stay" {
  (heap, _, b, d, f) = fragmented_heap()
  expect heap.plan_room(strict(600), staying: [d]) == moves([(b, 608)])
  expect heap.plan_room(strict(600), staying: [d, d]) == moves([(b, 608)])
  expect heap.plan_room(strict(600), staying: [b, d]) == moves([(f, 0)])
  expect heap.plan_room(strict(600), staying: [b, d, f]) fails :no_room
  expect heap.plan_room(:live_block(b), staying: [b]) fails :no_room
}

test "a freed handle in a request for a plan comes before any other answer" {
  (heap, a, b, _, _) = fragmented_heap()
  goal = each(strict(320), strict(600), strict(961), :live_block(b), :bookkeeping)
  expect heap.plan_room(goal, staying: [a]) fails :unknown_block
  expect heap.plan_room(goal, staying: [b, a]) fails :unknown_block
  expect heap.plan_room(:live_block(a)) fails :unknown_block
}

test "a suspect block isn't moved to make room, but can have a plan of its own" {
  var (heap, _, b, d, _) = fragmented_heap()
  for address in [800, 801] { heap.simulate_fault(address, 0, :one) }
  expect finish_pass(edit heap).affected[0].is_suspect
  expect heap.plan_room(:live_block(d)) == moves([(d, 0)])
  heap.follow(strict(600), [(b, 608)])
}

test "a site has no more flaws than the new block allows" {
  var (heap, _, b, d, _) = fragmented_heap()
  _ = heap.report_faults([500])
  expect heap.page_addresses().has(992)
  expect heap.plan_room(strict(600)) fails :no_room
  if each(true, false) {
    heap.follow(:new_block(600, :tolerates(1)), [(b, 608)])
    preview = heap.allocate(600, :tolerates(1))
    expect heap.address(preview) == 0 and heap.flaws(preview) == [500]
  } else {
    heap.follow(strict(400), [(d, 0)])
    expect heap.address(heap.allocate(400)) == 512
  }
}

test "a site doesn't work if a block would take a flawed hole in it" {
  var (heap, _, b, _, _) = fragmented_heap(:tolerates(1))
  _ = heap.report_faults([500])
  heap.follow(strict(400), [(b, 512)])
  expect heap.address(heap.allocate(400)) == 0
}

test "a planned move may take the flawed hole that an earlier one left" {
  var heap = Heap(Region(2048), known_bad: [0])
  (a, b) = (heap.allocate(32, :tolerates(1)), heap.allocate(16, :tolerates(1)))
  (c, d) = (heap.allocate(64), heap.allocate(1136))
  expect [a, b, c, d].map(block => heap.address(block)) == [0, 32, 48, 112]
  heap.free(c)
  heap.follow(strict(96), [(a, 1248), (b, 0)])
  expect heap.address(heap.allocate(96)) == 16
}

test "a plan saves a damaged block that was told there's no room" {
  var heap = Heap(Region(4096))
  [a, b, c, d, _, f] =
    [1000, 608, 64, 608, 1040, 192].map(size => heap.allocate(size)) else panic("there are six")
  for block in [b, d, f] { heap.free(block) }
  expect heap.report_faults([500]).affected == [affected(a, [500], :no_room)]
  heap.follow(:live_block(a), [(c, 2016), (a, 1008)])
  expect heap.plan_moves() == Report {}
}

test "a plan makes room for a new block's page of records too" {
  var heap = Heap(Region(2048))
  (a, b, _) = (heap.allocate(192), heap.allocate(32), heap.allocate(1376))
  heap.free(a)
  expect heap.address(heap.allocate(16)) == 0
  expect heap.allocate(16) fails :no_room
  heap.follow(strict(16), [(b, 1600)])
  expect heap.address(heap.allocate(16)) == 16 and heap.page_addresses().has(32)
}

test "no block moves if a new one fits on either side of its record's page" {
  heap = Heap(Region(1024), known_bad: [each(192, 432)])
  expect heap.plan_room(strict(432)).is_empty()
}

// A heap with a stranded page and 160 bytes free at 0, and the small block that's after those.
fn stranded_heap() -> (Heap, Block) {
  var heap = Heap(Region(2048))
  (a, b, _) = (heap.allocate(160), heap.allocate(32), heap.allocate(1408))
  heap.free(a)
  _ = heap.report_faults([2000])
  expect heap.has_stranded_bookkeeping()
  (heap, b)
}

test "a block's plan doesn't open room that a stranded page would take" {
  (heap, _) = stranded_heap()
  expect heap.plan_room(strict(160)).is_empty()
  expect heap.plan_room(strict(176)) fails :no_room
}

test "a plan for bookkeeping rescues a stranded page" {
  var (heap, b) = stranded_heap()
  expect heap.plan_room(:bookkeeping, staying: [b]) fails :no_room
  heap.follow(:bookkeeping, [(b, 1600)])
  expect not heap.has_stranded_bookkeeping() and heap.page_addresses() == [0, 1664]
}

test "no block moves for a stranded page that has yet to reach the room that there is" {
  var heap = Heap(Region(4096))
  _ = heap.allocate(16)
  fail_bank_below(edit heap, 3712)
  _ = heap.report_faults(whole_cell(4000))
  expect heap.has_stranded_bookkeeping() and heap.plan_room(:bookkeeping).is_empty()
}

test "a plan for bookkeeping allows for a page that moves before the site is clear" {
  var heap = Heap(Region(2048))
  (gap, preview) = (heap.allocate(368), heap.allocate(288, :tolerates(32)))
  (icon, _) = (heap.allocate(32, :tolerates(48)), heap.allocate(784))
  _ = heap.report_faults([128, 256, 480, 2000])
  heap.free(gap)

  // The site is at 496. The first move opens 288 to the page, and the icon takes what that leaves.
  heap.follow(:bookkeeping, [(preview, 0), (icon, 1984)])
  expect not heap.has_stranded_bookkeeping() and heap.page_addresses()[0] == 288
}

test "a plan knows which of two stranded pages moves first, and to which end of its room" {
  var heap = Heap(Region(2048))
  (gap, preview) = (heap.allocate(400), heap.allocate(288, :tolerates(32)))
  (icon, _) = (heap.allocate(32, :tolerates(48)), heap.allocate(752))
  (first, second) = each((2000, 1792), (1792, 2000))
  for address in [128, 256, 512, first, second] { _ = heap.report_faults([address]) }
  heap.free(gap)
  heap.follow(:bookkeeping, [(preview, 0), (icon, first - 16)])
  expect heap.page_addresses().sorted() == [320, 528, 1472]
}

test "planning doesn't stop a heap with a dead word, and one that has stopped gets no plan" {
  var heap = Heap(Region(4096))
  (block, other) = (heap.allocate(16), heap.allocate(16))

  // This is the other block's address and size.
  kill_word(edit heap, heap.page_addresses()[1] + 6 * 12)

  expect heap.plan_room(:live_block(other)) fails BookkeepingLost { .. }
  heap.follow(:live_block(block), [(block, 32)])
  expect heap.free(other) fails BookkeepingLost { .. }
  expect heap.plan_room(each(strict(16), :bookkeeping)) fails BookkeepingLost { .. }
}
