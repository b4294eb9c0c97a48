// A slow, plain model of the heap. Each action makes a call, and checks its answer.
import badheap { Block, BookkeepingLost, Heap, Report, StuckAt, detail_pages, record_pages }
import ./places { Place, count_in, footprint, pages_of }

// A plain account of what the heap's users should see, to be checked after each random action.
pub data Model {
  size: Int,
  owned: List<Owned> = [],
  stuck: Map<Bit, StuckAt> = Map(),
  reported: List<Int> = [],
}

pub data Bit { address: Int, number: Int }

// `bytes` is what its memory should hold. `unwarned` has the offsets that a fault has changed, if
// no report has said so yet. A block `is_suspect` from the report that says so until it moves. It
// `is_in_doubt` from a shrink that cuts off any of its several stuck bytes until it moves.
pub data Owned {
  block: Block,
  allowance: Int,
  address: Int,
  bytes: List<u8>,
  unwarned: List<Int> = [],
  is_suspect: Bool = false,
  is_in_doubt: Bool = false,
}

pub fn Owned.place(self) -> Place { Place.of_block(@address, @bytes.size) }

pub fn Model.index_of(self, block: Block) -> Int {
  @owned.find_where(one => one.block == block) else panic("the block is live")
}

// What memory holds once these bytes are written to it.
pub fn Model.as_stored(self, address: Int, bytes: [u8]) -> List<u8> {
  var stored = copy bytes
  for bit, value in @stuck {
    if edit stored.get(bit.address - address) is some(byte) {
      mask = u8(1) << bit.number
      byte = if value is :one { byte | mask } else { byte & ~mask }
    }
  }

  stored
}

// The place of every block and page.
pub fn Model.taken(self, heap: Heap) -> List<Place> {
  @owned.map(one => one.place()) + pages_of(heap)
}

// Tries every address, and lists those that suit a block, with the flawed ones first.
pub fn Model.homes(self, taken: [Place], known: [Int], size: Int, allowance: Int) -> List<Int> {
  var flawed = List<Int>(), perfect = List<Int>()
  for start in 0..=@size - footprint(size) by 16 {
    home = Place.of_block(start, size)
    if taken.any(other => other.overlaps(home)) { continue }

    flaw_count = home.count(known)
    if 1 <= flaw_count <= allowance { flawed.push(start) }
    if flaw_count == 0 { perfect.push(start) }
  }

  flawed + perfect
}

pub fn Model.best_home(self, taken: [Place], known: [Int], size: Int, allowance: Int) -> Int? {
  @homes(taken, known, size, allowance).first()
}

fn has_details_in(heap: Heap, place: Place) -> Bool {
  detail_pages(heap).any(page => Place.of_page(page).overlaps(place))
}

// A page holds three records, and no new one is due until they're all in use.
pub fn Model.needs_page(self, heap: Heap) -> Bool { @owned.size == 3 * record_pages(heap).size }

// What room is wanted for: a block, whose record may need a page too, or a page by itself.
pub data Wanted { size: Int, allowance: Int = 0, needs_page: Bool = false, is_page: Bool = false }

// If a record needs a page, this tries every place for that beside each of the block's own.
pub fn Model.home_for(self, taken: [Place], known: [Int], wanted: Wanted) -> Int? {
  pages = @homes(taken, known, 192, 0)
  @homes(taken, known, wanted.size, wanted.allowance).first_where(start => {
    not wanted.needs_page
      or pages.any(page => not Place.of_page(page).overlaps(Place.of_block(start, wanted.size)))
  })
}

fn Model.best_new_home(self, heap: Heap, size: Int, allowance: Int) -> Int? {
  @home_for(@taken(heap), heap.known_faults(), Wanted {
    size,
    allowance,
    needs_page: @needs_page(heap),
  })
}

// A sound byte is only blamed if its details have no place, or if eight have failed their test.
// `vacated` is room that was in use until after the faults were found.
pub fn Model.check_blame(self, heap: Heap, earlier_faults: [Int], vacated: [Place] = []) {
  known = heap.known_faults()
  found = known.filter(address => not earlier_faults.has(address))
  blamed = found.filter(address => not @stuck.any((bit, _) => bit.address == address))
  if blamed.is_empty() or Set.of(found.map(address => address / 16)).size >= 8 { return }
  expect @best_home(@taken(heap) + vacated, known, 192, 0) is none
}

pub fn Model.allocate(edit self, edit heap: Heap, size: Int, allowance: Int) {
  (known, needs_page, pages) = (heap.known_faults(), @needs_page(heap), record_pages(heap))
  first_choice = @best_home(@taken(heap), known, size, allowance)
  expected = @best_new_home(heap, size, allowance)
  block = heap.allocate(size, :tolerates(allowance)) catch :no_room {
    expect @best_new_home(heap, size, allowance) is none
    expect expected is none or heap.known_faults() != known
    @check_blame(heap, known)
    return
  }

  (address, now_known) = (heap.address(block), heap.known_faults())
  expect Place.of_block(address, size).count(now_known) <= allowance
  expect record_pages(heap).size == pages.size + Int(needs_page)
  if now_known == known { expect address == expected }

  // The best place is only given up if it turned out to have too many flaws, or to leave no room
  // for the record's page, or if it has gone to their details.
  best = Place.of_block(first_choice else panic("the heap found room where there's none"), size)
  if address != best.start
      and not has_details_in(heap, best)
      and best.count(now_known) <= allowance {
    new_page = record_pages(heap).filter(page => not pages.has(page)).first()
    taken = @taken(heap).filter(place => place.start != new_page)
    expect needs_page and @best_home(taken + [best], now_known, 192, 0) is none
  }

  @owned.push(Owned {
    block,
    allowance,
    address,
    bytes: @as_stored(address, List.filled(size, u8(0))),
  })

  @check_blame(heap, known)
}

pub fn Model.write(edit self, edit heap: Heap, index: Int, offset: Int, bytes: [u8]) {
  block = @owned[index].block
  stored = @as_stored(@owned[index].address + offset, bytes)
  @owned[index].bytes[offset..offset + bytes.size].copy_from(stored)
  if bytes.size == @owned[index].bytes.size { @owned[index].unwarned.clear() }
  outcome = heap.write(block, bytes, offset)
  expect outcome.affected.is_empty() == (stored == bytes)
  @check_report(heap, outcome)
}

// After a free, a shrink, a move, a step or a reported fault, a page only stays on a bad byte if it
// has nowhere to go, or if eight places have just failed their test.
pub fn Model.check_rescue(self, heap: Heap, earlier_faults: [Int]) {
  if not heap.has_stranded_bookkeeping() { return }
  known = heap.known_faults()
  expect @best_home(@taken(heap), known, 192, 0) is none or known.size >= earlier_faults.size + 8
}

pub fn Model.free(edit self, edit heap: Heap, index: Int) {
  known = heap.known_faults()
  heap.free(@owned.remove(index).block)
  @check_rescue(heap, known)
}

// Whether a block of this size would have a flaw that it hasn't now, and more than it allows.
fn Owned.is_too_flawed_at(self, size: Int, known: [Int]) -> Bool {
  count_in(known, @address, size) > max(@allowance, count_in(known, @address, @bytes.size))
}

fn Model.has_cells_for(self, heap: Heap, one: Owned, size: Int) -> Bool {
  resized = Place.of_block(one.address, size)
  resized.end() <= @size and @taken(heap).count(place => place.overlaps(resized)) == 1
}

pub fn Model.resize(edit self, edit heap: Heap, index: Int, size: Int) {
  (one, known) = (@owned[index], heap.known_faults())
  fits = @has_cells_for(heap, one, size)
  heap.resize(one.block, size) catch :no_room {
    // The details of a fault that it has just met may have taken the cells.
    (now_known, tried) = (heap.known_faults(), Place.of_block(one.address, size))
    met_fault = tried.count(now_known) > tried.count(known)
    expect not fits
      or one.is_too_flawed_at(size, now_known)
      or (met_fault and not @has_cells_for(heap, one, size))
    @check_blame(heap, known)
    return
  }

  expect fits and not one.is_too_flawed_at(size, heap.known_faults())
  expect heap.address(one.block) == one.address
  if size == one.bytes.size { expect heap.known_faults() == known }

  added = List.filled(max(size - one.bytes.size, 0), u8(0))
  @owned[index].bytes = @as_stored(one.address, one.bytes.first_items(size) + added)
  @owned[index].unwarned.retain(offset => offset < size)
  @check_blame(heap, known)
  if size < one.bytes.size {
    stuck = Set.of(@stuck.keys().map(bit => bit.address)).keys()
    (had, has) = (count_in(stuck, one.address, one.bytes.size), count_in(stuck, one.address, size))
    if had > 1 and has < had { @owned[index].is_in_doubt = true }

    @check_rescue(heap, known)
  }
}

// Where relocating should put a block.
pub fn Model.landing(self, taken: [Place], known: [Int], one: Owned, proposed: Int?) -> Int? {
  homes = @homes(taken, known, one.bytes.size, one.allowance)
  flawed = homes.filter(home => Place.of_block(home, one.bytes.size).count(known) > 0)
  best = if flawed.is_empty() { homes } else { flawed }
  best.first_where(home => home == proposed) else best.first()
}

pub fn Model.relocate(edit self, edit heap: Heap, index: Int, proposed: Int?) {
  (earlier_faults, taken) = (heap.known_faults(), @taken(heap))
  (size, allowance) = (@owned[index].bytes.size, @owned[index].allowance)
  expected = @landing(taken, earlier_faults, @owned[index], proposed)
  outcome = heap.relocate(@owned[index].block, proposed) catch :no_room {
    expect @best_home(@taken(heap), heap.known_faults(), size, allowance) is none
    @check_blame(heap, earlier_faults)
    return
  }

  (moved_from, address) = (@owned[index].address, heap.address(@owned[index].block))
  @owned[index] = Owned {
    ..@owned[index],
    address,
    bytes: @as_stored(address, @owned[index].bytes),
    is_suspect: false,
  }

  known = heap.known_faults()
  best = Place.of_block(expected else panic("the heap found room where there's none"), size)
  expect count_in(known, address, size) <= allowance
  expect address == best.start
    or best.count(known) > allowance
    or (has_details_in(heap, best) and best.count(known) > best.count(earlier_faults))
  @check_report(heap, outcome, moved_from)
  @owned[index].is_in_doubt = false
  @check_rescue(heap, earlier_faults)
  @check_blame(heap, earlier_faults, vacated: taken)
}

pub fn Model.break_bit(edit self, edit heap: Heap, address: Int, bit: Int, value: StuckAt) {
  if @stuck.has(Bit { address, number: bit }) { return }
  heap.simulate_fault(address, bit, value)
  @stuck[Bit { address, number: bit }] = value
  for index in 0..@owned.size {
    bytes = @as_stored(@owned[index].address, @owned[index].bytes)
    if bytes != @owned[index].bytes {
      @owned[index].bytes = bytes
      @owned[index].unwarned.push(address - @owned[index].address)
    }
  }
}

// A block that has just moved may be listed for a fault in the home that it left.
pub fn Model.check_report(edit self, heap: Heap, outcome: Report, moved_from: Int? = none) {
  known = heap.known_faults()
  @reported += outcome.new_faults
  expect @reported.sorted() == known

  var taken = @taken(heap)
  for entry in outcome.affected {
    index =
      @owned.find_where(one => one.block == entry.block) else panic("a reported block is live")
    expect entry.is_suspect or not @owned[index].is_suspect
    @owned[index].is_suspect = entry.is_suspect
    @owned[index].unwarned.clear()
    (address, size, allowance) =
      (@owned[index].address, @owned[index].bytes.size, @owned[index].allowance)
    homes = [address, moved_from else address].map(home => Place.of_block(home, size))
    expect @stuck.any((bit, _) => homes.any(home => home.has(bit.address)))
      or (@owned[index].is_in_doubt and (entry.is_suspect or moved_from is not none))
    expect entry.flaws == known.map(bad => bad - address).filter(offset => 0 <= offset < size)
    if entry.flaws.size <= allowance and not entry.is_suspect {
      expect entry.advice == :stay
    } else if @best_home(taken, known, size, allowance) is some(home) {
      expect entry.advice == :move_to(home)
      taken.push(Place.of_block(home, size))
    } else {
      expect entry.advice == :no_room
    }
  }
}

pub fn Model.check(self, heap: Heap, earlier_pages: [Int]) {
  known = heap.known_faults()
  taken = @taken(heap).sorted_by(place => place.start)
  for at in 1..taken.size { expect taken[at - 1].end() <= taken[at].start }
  expect heap.free_bytes() + taken.sum(place => place.size) == @size - @size % 16
  expect record_pages(heap).size <= @owned.size
  for one in @owned {
    bytes = heap.read(one.block)
    expect bytes == one.bytes
  }

  flawed_pages = pages_of(heap).filter(page => page.count(known) > 0)
  expect flawed_pages.all(page => earlier_pages.has(page.start))
  expect heap.has_stranded_bookkeeping() == not flawed_pages.is_empty()
}

pub fn Model.report_fault(edit self, edit heap: Heap, address: Int) {
  earlier_faults = heap.known_faults()
  is_new = not earlier_faults.has(address)
  outcome = heap.report_faults([address])
  known = heap.known_faults()
  expect known.has(address)
  for one in @owned {
    if is_new and count_in([address], one.address, one.bytes.size) == 1 {
      expect outcome.affected.map(entry => entry.block) == [one.block]
    }
  }

  @check_report(heap, outcome)
  @check_rescue(heap, earlier_faults)
}

// The plan has just the blocks that are suspect, or have more flaws than they allow.
pub fn Model.plan_moves(edit self, edit heap: Heap) {
  (known, plan) = (heap.known_faults(), heap.plan_moves())
  for one in @owned {
    is_unfit = one.is_suspect or count_in(known, one.address, one.bytes.size) > one.allowance
    expect plan.affected.count(entry => entry.block == one.block) == Int(is_unfit)
  }

  @check_report(heap, plan)
}

pub fn Model.test_step(edit self, edit heap: Heap, budget: Int) {
  known = heap.known_faults()
  outcome = heap.test_step(budget)
  @check_report(heap, outcome)
  @check_rescue(heap, known)
}

// After a whole quiet pass, every changed block has been reported, and every fault outside the
// blocks is known. No sound cell is ever blamed.
pub fn Model.check_whole_pass(edit self, edit heap: Heap) {
  goal = heap.passes() + 2
  while heap.passes() < goal { @test_step(edit heap, 700) }
  known = heap.known_faults()
  expect @owned.all(one => one.unwarned.is_empty())
  expect known.all(address => @stuck.any((bit, _) => bit.address / 16 == address / 16))
  for Bit { address, .. }, _ in @stuck {
    is_in_block = @owned.any(one => one.place().has(address))
    expect known.has(address) or is_in_block or address >= @size - @size % 16
  }
}

pub fn Model.check_loss(self, loss: BookkeepingLost) {
  expect @stuck.count((bit, _) => loss.address <= bit.address < loss.address + 12) >= 3
}
