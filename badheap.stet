// A heap that works around failing bytes, gives flawed stretches to data that can tolerate them,
// and tests its memory for new faults a little at a time.

pub module

part src/proofs/heap

import ./src/arena as arenas { Arena, Contents }
import ./src/blocks { Record, Table }
import ./src/cells { Cells, cell_bytes, has_any }
import ./src/checksum { Checksum, diagnose }
import ./src/flaws
import ./src/ledger
import ./src/patrol { Patrol }
import ./src/placement { Request }
import ./src/planner
import ./src/region
import ./src/report
import ./src/space as spaces

pub type Region = region.Region
pub type RegionSize = region.RegionSize
pub type BitNumber = region.BitNumber
pub type StuckAt = region.StuckAt
pub type Block = blocks.Block
pub type Report = report.Report
pub type Affected = report.Affected
pub type Advice = report.Advice
pub type Move = planner.Move
pub type Budget = patrol.Budget
pub type BookkeepingLost = ledger.BookkeepingLost

pub const page_bytes = ledger.page_bytes

// `tolerates` has the most known bad bytes that the block may be given.
pub type Need = perfect | tolerates(Size)

fn Need.allowance(self) -> Size {
  match self {
    :perfect => 0
    :tolerates(count) => count
  }
}

// What a plan makes room for. `new_block` has the size and need that `allocate` will be given, and
// `bookkeeping` means one stranded page.
pub type Goal = new_block(Size, Need) | live_block(Block) | bookkeeping

pub type Problem = no_room | unknown_block | out_of_range

Problem is Shown {
  fn text(self) -> LogLine {
    match self {
      :no_room => "the region has no suitable free space"
      :unknown_block => "the heap has no such block"
      :out_of_range => "the bytes are outside the block or the region"
    }
  }
}

pub type Heap {
  arena: Arena,
  table: Table,
  patrol: Patrol = Patrol(),
  lost: BookkeepingLost? = none,
}
  // Every call leaves a sound heap sound, unless it says that the bookkeeping is lost. It forgets
  // no bad byte, and places no page on a byte that was known to be bad.
  claim every pub method except [simulate_fault] {
    if (old self).is_sound() and not fails BookkeepingLost {
      @is_sound() and @knows_all_of(old self) and @places_no_page_on_faults_of(old self)
    }
  }
  // A freed block's handle never names a block again.
  claim every pub method except [simulate_fault] {
    if (old self).is_sound() and not fails BookkeepingLost { @revives_none_of(old self) }
  }
  // A call that leaves a page stranded has given no room to fault details.
  claim every pub method except [simulate_fault] {
    if (old self).is_sound() and not fails BookkeepingLost and @has_stranded_bookkeeping() {
      @arena.has_no_new_detail_page(old @arena)
    }
  }

// The claims are about a sound heap. Its bookkeeping reads true, and no two of its blocks and pages
// share a byte with each other or with its free space. Nothing is wasted: every usable byte is one
// of those three, and every page of records has a live block's.
pub spec fn Heap.is_sound(self) -> Bool { @lost is none and @is_valid() }

pub spec fn Heap.is_known_bad(self, address: Int) -> Bool {
  flaws.is_known_bad(@arena.map(), address)
}

pub spec fn Heap.knows_all_of(self, before: Heap) -> Bool {
  every address: Int { @is_known_bad(address) or not before.is_known_bad(address) }
}

pub spec fn Heap.places_no_page_on_faults_of(self, before: Heap) -> Bool {
  spec pages = @arena.ledger
  every page: Int {
    pages.start(page) == before.arena.ledger.start(page)
      or not pages.is_placed(page)
      or every address in pages.start(page)..pages.start(page) + 192 {
        not before.is_known_bad(address)
      }
  }
}

pub spec fn Heap.has(self, block: Block) -> Bool { @table.has(@arena.ledger, block) }

// Whether its serial number has been given out, and the heap doesn't have it.
pub spec fn Heap.has_freed(self, block: Block) -> Bool {
  @table.has_numbered(block) and not @has(block)
}

pub spec fn Heap.revives_none_of(self, before: Heap) -> Bool {
  every block: Block { @has_freed(block) or not before.has_freed(block) }
}

pub spec fn Heap.address_of(self, block: Block) -> Int {
  Int(@entry(blocks.slot_of(block)).address)
}

pub spec fn Heap.size_of(self, block: Block) -> Int { Int(@entry(blocks.slot_of(block)).size) }

pub spec fn Heap.allowance_of(self, block: Block) -> Int {
  Int(@entry(blocks.slot_of(block)).allowance)
}

// A block has whole cells of 16 bytes, and its flaws are counted over all of them.
spec fn Heap.cells_of(self, block: Block) -> Cells {
  Cells { start: @entry(blocks.slot_of(block)).start(), end: @entry(blocks.slot_of(block)).end() }
}

pub spec fn Heap.flaw_count(self, block: Block) -> Int {
  flaws.flaws_between(@arena.map(), @cells_of(block).start, @cells_of(block).end)
}

// Whether it has no more known bad bytes than it allowed, and so none at all if it's strict.
pub spec fn Heap.is_within_allowance(self, block: Block) -> Bool {
  @flaw_count(block) <= @allowance_of(block)
    and every address in @address_of(block)..@address_of(block) + @size_of(block) {
      @allowance_of(block) > 0 or not @is_known_bad(address)
    }
}

spec fn request_for(size: Size, allowance: Size) -> Request {
  Request { cell_count: (max(size, 1) + 15) / 16, allowance }
}

spec fn allowance_for(need: Need) -> Size {
  if need is :tolerates(count) { count } else { 0 }
}

// Whether no free place suits, or each that does leaves no room for a page that the table needs.
spec fn Heap.has_no_room_for(self, request: Request) -> Bool {
  placement.is_best(@arena.map(), none, request)
    or (@table.is_full() and arenas.is_best_beside_page(@arena.map(), none, request))
}

// Whether the block's new place is flawed, or there was no free flawed hole that it could have had.
// This leaves out a heap with stranded pages, since those may move and free cells afterward.
spec fn Heap.moved_to_flawed_first(self, before: Heap, block: Block) -> Bool {
  spec request = request_for(before.size_of(block), before.allowance_of(block))
  @flaw_count(block) > 0 or before.has_stranded_bookkeeping() or every hole: Cells {
    not before.arena.map().is_run(:free, hole.start, hole.end)
      or not placement.could_have_had(
        before.arena.map(),
        @arena.map(),
        @cells_of(block),
        hole,
        request,
      )
  }
}

// Whether each of the blocks that `before` had is still where it was, with the same bytes.
pub spec fn Heap.keeps_blocks_of(self, before: Heap, but: Block?) -> Bool {
  every block: Block {
    if before.has(block) and block != but {
      @keeps_place_of(before, block)
        and @has_bytes_of(before, before.address_of(block), before.size_of(block))
    }
  }
}

spec fn Heap.keeps_place_of(self, before: Heap, block: Block) -> Bool {
  @has(block)
    and @address_of(block) == before.address_of(block)
    and @size_of(block) == before.size_of(block)
    and @allowance_of(block) == before.allowance_of(block)
}

// Whether the block has this size, and is otherwise as it was, as are the bytes that it kept.
spec fn Heap.has_resized(self, before: Heap, block: Block, size: Int) -> Bool {
  @has(block)
    and @size_of(block) == size
    and @address_of(block) == before.address_of(block)
    and @allowance_of(block) == before.allowance_of(block)
    and @has_bytes_of(before, before.address_of(block), min(size, before.size_of(block)))
}

// Whether the further cells that the block needs at this size are in the region, and are free.
spec fn Heap.has_cells_for(self, block: Block, size: Int) -> Bool {
  every cell in @cells_of(block).end..(@address_of(block) + size + 15) / 16 {
    cell < @arena.ledger.region.bytes.size / 16 and @arena.map().is_free(cell)
  }
}

// Whether any of the bytes that this size adds to the block is now known to be bad.
spec fn Heap.gains_flaw(self, before: Heap, block: Block, size: Int) -> Bool {
  spec start = before.address_of(block)
  flaws.bad_between(@arena.map(), start + before.size_of(block), start + size) > 0
}

spec fn Heap.flaws_within(self, block: Block, size: Int) -> Int {
  flaws.bad_between(@arena.map(), @address_of(block), @address_of(block) + size)
}

spec fn Heap.has_bytes_of(self, before: Heap, address: Int, size: Int) -> Bool {
  every at in address..address + size {
    @arena.ledger.region.bytes.get(at) == before.arena.ledger.region.bytes.get(at)
  }
}

// Sets up a heap, and tests just the memory that its bookkeeping takes. `known_bad` has the
// addresses of bytes that are already known to be bad, such as an earlier heap's `known_faults`.
pub fn Heap.new(take region: Region, known_bad: [Int] = []) -> Heap
    fails Problem | BookkeepingLost {
  claim if succeeds {
    result.is_sound() and every address in known_bad {
      result.is_known_bad(address) and not result.arena.ledger.is_on_a_page(address)
    }
  }

  check_addresses(region, known_bad)
  arena = Arena.set_up(region, known_bad) else fail Problem.no_room
  table = Table(flaws.page_limit(arena.space))
  proof blocks.starts_valid(table, arena.ledger)
  Heap { arena, table }
}

fn check_addresses(region: Region, addresses: [Int]) {
  if not addresses.all(address => 0 <= address < region.bytes.size) { fail Problem.out_of_range }
}

// Makes a bit of the simulated region fail. The heap isn't told, and has to find out.
pub fn Heap.simulate_fault(edit self, address: Int, bit: BitNumber, value: StuckAt) fails Problem {
  // The heap stays sound unless a word of its bookkeeping now passes for another.
  claim if (old self).is_sound()
      and (@arena.ledger.is_valid() or not @arena.ledger.is_on_a_page(address)) {
    @is_sound()
  }

  claim @revives_none_of(old self)

  check_addresses(@arena.ledger.region, [address])
  spec before = self
  @arena.ledger.region.stick(address, bit, value)
  proof if before.is_sound() { only_bit_stuck(before, self, address) }
}

// Returns a block of zeros, apart from any flaws that it tolerates. It starts at a multiple of 16.
pub fn Heap.allocate(edit self, size: Size, need: Need = :perfect) -> Block
    fails Problem | BookkeepingLost {
  spec before = old self
  claim if before.is_sound() and not fails BookkeepingLost { @keeps_blocks_of(before, none) }

  // The block is new, and has no more known flaws than it allowed.
  claim if before.is_sound() and succeeds {
    @has(result)
      and not before.has(result)
      and @size_of(result) == size
      and @allowance_of(result) == allowance_for(need)
      and @is_within_allowance(result)
  }

  // It only gets a perfect place if there's no flawed hole that it could have had.
  claim if before.is_sound() and succeeds {
    placement.took_flawed_first(
      before.arena.map(),
      @arena.map(),
      @cells_of(result),
      request_for(size, allowance_for(need)),
    )
  }

  // It isn't refused while there's room for it and its record.
  claim if before.is_sound() and fails Problem {
    @has_no_room_for(request_for(size, allowance_for(need)))
  }

  @change((edit heap) => heap.add_block(size, need.allowance()))
}

fn Heap.add_block(edit self, size: Size, allowance: Size) -> Block {
  spec before = old self
  spec applies = before.is_valid()
  claim if applies and not fails BookkeepingLost {
    @follows(before, none) and @arena.puts_stranded_first(before.arena)
  }

  claim if applies and fails Problem { @has_no_room_for(request_for(size, allowance)) }
  claim if applies and succeeds {
    @has(result)
      and not before.has(result)
      and @size_of(result) == size
      and @allowance_of(result) == allowance
      and @is_within_allowance(result)
      and placement.took_flawed_first(
        before.arena.map(),
        @arena.map(),
        @cells_of(result),
        request_for(size, allowance),
      )
  }

  // Fault details only get the room that's left once the block and its record have theirs. They may
  // show that a place suits after all, so the block is then placed again.
  @arena.confirm_blame()
  spec start = self
  proof if applies { only_spared(before, self) }
  loop {
    invariant if applies { @is_trying_room(before, start.arena) }

    spec earlier = self
    block = @place_block(size, allowance) catch Problem(problem) {
      spec refused = self
      proof if applies { follows_in_turn(before, start.arena, earlier, self, none) }
      if not @arena.lift_blame() { fail problem }
      proof if applies { only_blame_lifted(before, start.arena, refused, self) }
      continue
    }

    spec placed = self
    proof if applies {
      follows_in_turn(before, start.arena, earlier, self, none)
      arenas.was_flawed_first(
        before.arena.map(),
        earlier.arena.map(),
        @arena.map(),
        @cells_of(block),
        request_for(size, allowance),
        none,
      )
    }

    if not @arena.lift_blame() { return block }
    proof if applies { only_blame_lifted(before, start.arena, placed, self) }
    spec lifted = self
    @remove_block(block)
    proof if applies { follows_in_turn(before, start.arena, lifted, self, block) }
  }
}

fn Heap.place_block(edit self, size: Size, allowance: Size) -> Block {
  spec before = old self
  spec applies = before.is_valid()
  claim if applies and not fails BookkeepingLost {
    @follows(before, none) and @arena.follows(before.arena) and @arena.serves_stranded(before.arena)
  }

  claim if applies and fails Problem { @has_no_room_for(request_for(size, allowance)) }
  claim if applies and succeeds {
    @has(result)
      and not before.has(result)
      and @size_of(result) == size
      and @allowance_of(result) == allowance
      and @is_within_allowance(result)
      and placement.took_flawed_first(
        before.arena.map(),
        @arena.map(),
        @cells_of(result),
        request_for(size, allowance),
      )
  }

  request = Request { cell_count: blocks.cells_for(0, size).count(), allowance }
  prove request == request_for(size, allowance)
  var proposed: Cells? = none
  loop {
    invariant identical(@table, before.table)
    invariant if applies { @arena.spares(before.arena) and @follows(before, none) }
    invariant if applies { @arena.serves_stranded(before.arena) }
    invariant if applies and proposed is not none {
      @table.is_full() and arenas.is_best_beside_page(@arena.map(), proposed, request)
    }

    spec chosen_in = @arena
    record = @place_zeros(size, request, proposed?.address()) catch Problem(problem) {
      proof if applies { only_spared(before, self) }
      fail problem
    }

    spec placed = self
    proof if applies {
      blocks.entries_stay(@table, before.arena.ledger, @arena.ledger)
    }

    if @make_room_for_record() {
      spec ready = self
      block = @table.insert(edit @arena.ledger, record)
      proof if applies {
        arenas.only_table_changed(ready.arena, @arena)
        only_block_added(before, placed, ready, self, block)
        stays_within_allowance(placed.arena.map(), self, block)
        arenas.keeps_page(placed.arena.map(), ready.arena.map(), @arena.map())
        arenas.stays_flawed_first(
          before.arena.map(),
          chosen_in.map(),
          placed.arena.map(),
          @arena.map(),
          @cells_of(block),
          request,
          proposed,
        )
      }

      return block
    }

    // The block may be in the way of its own record, or a page that moved may have left it a flawed
    // hole. The place that's proposed now is only given up for a new fault, so this ends.
    spec refused = @arena
    @arena.release(record.cells())
    spec released = @arena
    proposed = @arena.home_beside_page(request)
    proof if applies {
      arenas.gives_back(chosen_in, placed.arena, refused, released, record.cells(), request)
      arenas.spares_in_turn(before.arena, chosen_in, released)
      only_spared(before, self)
    }

    if proposed is none { fail Problem.no_room }
  }
}

fn Heap.place_zeros(edit self, size: Size, request: Request, proposed: Int?) -> Record {
  spec before = old @arena
  spec applies =
    before.is_valid() and request.cell_count == (max(size, 1) + 15) / 16 and request.allowance >= 0
  claim if applies and fails Problem {
    @arena.spares(before) and placement.is_best(@arena.map(), none, request)
  }

  claim if applies and succeeds {
    result.address == result.cells().start * 16
      and result.size == size
      and result.allowance == request.allowance
      and @arena.has_taken_or_rescued(before)
      and @arena.has_claimed(before, result.cells(), request)
      and ((proposed == result.address and @arena.has_freed_nothing(before))
        or placement.took_flawed_first(before.map(), @arena.map(), result.cells(), request))
  }

  home = @arena.claim_home(request, proposed, Contents { size }) else fail Problem.no_room
  address = home.cells.address()
  checksum = if home.is_intact { Checksum {} } else { Checksum.of(@arena.bytes(address, size)) }
  Record { address, size, allowance: request.allowance, checksum }
}

// Returns false if the table is full, and it got no place for another page.
fn Heap.make_room_for_record(edit self) -> Bool {
  spec before = old self
  spec applies = before.has_valid_parts()
  claim if succeeds and applies {
    @arena.has_taken_or_rescued(before.arena)
      and @arena.has_held_flaws_of(before.arena, [])
      and if result {
        @has_only_grown_table(before) and @arena.has_freed_nothing(before.arena)
      } else {
        identical(@table, before.table) and @arena.spares(before.arena)
      }
  }

  claim if succeeds and applies {
    if result {
      not before.table.is_full() or arenas.took_a_page(before.arena.map(), @arena.map())
    } else {
      @table.is_full()
    }
  }

  if not @table.is_full() { return true }
  page = @arena.claim_page() else return false
  spec claimed = self
  proof if applies {
    blocks.entries_stay(@table, before.arena.ledger, @arena.ledger)
    arenas.held_cells_are_clear(@arena, page)
  }

  @table.add_page(edit @arena.ledger, page)
  proof if applies {
    arenas.only_table_grew(claimed.arena, @arena, @table.open_page(), page)
    arenas.took_this_page(before.arena.map(), @arena.map(), page / 16)
  }

  true
}

// Frees the block, and its page of records if no other block uses that.
pub fn Heap.free(edit self, block: Block) fails Problem | BookkeepingLost {
  spec before = old self
  claim if before.is_sound() and not fails BookkeepingLost { @keeps_blocks_of(before, block) }
  claim if before.is_sound() and fails Problem { @keeps_blocks_of(before, none) }
  claim if before.is_sound() and succeeds { before.has(block) and @has_freed(block) }

  @change((edit heap) => heap.remove_block(block))
}

fn Heap.remove_block(edit self, block: Block) {
  spec before = old self
  spec applies = before.is_valid()
  claim if applies and not fails BookkeepingLost {
    @follows(before, block)
      and @arena.follows(before.arena)
      and @arena.serves_stranded(before.arena)
  }

  claim if applies and fails Problem(_) { not before.has(block) and @keeps_blocks_of(before, none) }
  claim if applies and succeeds { before.has(block) and @has_freed(block) }

  record = @record(block)
  emptied = @table.remove(edit @arena.ledger, block)
  proof if applies { arenas.only_table_changed(before.arena, @arena) }
  spec vacated = self
  if emptied is some(page) { @give_back(page) }
  spec removed = self
  @arena.release(record.cells())
  @patrol.forget(block)
  @arena.rescue_pages()
  proof if applies { only_block_removed(before, vacated, removed, self, block) }
}

fn Heap.give_back(edit self, empty_page: u32) {
  spec before = old self
  spec gone = before.table.first_page + empty_page
  spec applies = before.has_valid_parts()
    and before.arena.ledger.is_placed(gone)
    and not before.table.uses_page(before.arena.ledger, empty_page)
  claim if succeeds and applies {
    @has_only_shrunk_table(before, gone) and @arena.serves_stranded(before.arena)
  }

  page = @table.drop_page(edit @arena.ledger, empty_page)
  spec dropped = @arena
  proof if applies { arenas.only_table_changed(before.arena, dropped) }
  @arena.free_page(page)
  proof if applies {
    blocks.entries_outlast_empty_page(@table, dropped.ledger, @arena.ledger, empty_page)
  }
}

// The block's bytes as the memory holds them now. They aren't copied or checked.
pub fn Heap.read(self, block: Block) -> [u8] fails Problem | BookkeepingLost {
  claim if @is_sound() and succeeds {
    @has(block)
      and result
        == @arena.ledger.region.bytes[@address_of(block)..@address_of(block) + @size_of(block)]
  }

  record = @record(block)
  @arena.bytes(record.address, record.size)
}

// Writes to a block and reads it back. The report lists the block if any byte didn't hold.
pub fn Heap.write(edit self, block: Block, bytes: [u8], offset: Int = 0) -> Report
    fails Problem | BookkeepingLost {
  spec before = old self
  claim if before.is_sound() and not fails BookkeepingLost { @keeps_blocks_of(before, block) }
  claim if before.is_sound() and fails Problem { @keeps_blocks_of(before, none) }
  claim if before.is_sound() and succeeds { before.has(block) and @keeps_place_of(before, block) }

  @change((edit heap) => heap.write_block(block, bytes, offset))
}

fn Heap.write_block(edit self, block: Block, bytes: [u8], offset: Int) -> Report {
  spec before = old self
  spec applies = before.is_valid()
  claim if applies and not fails BookkeepingLost {
    @follows(before, block) and @arena.puts_stranded_first(before.arena)
  }

  claim if applies and fails Problem { @keeps_blocks_of(before, none) }
  claim if applies and succeeds { before.has(block) and @keeps_place_of(before, block) }

  var record = @record(block)
  if not 0 <= offset <= record.size - bytes.size { fail Problem.out_of_range }

  // The checksum is adjusted, since working it out again would hide damage in the rest of the
  // block.
  address = record.address + offset
  replaced = @arena.bytes(address, bytes.size)
  @patrol.before_write(block, replaced, offset)
  rest = if bytes.size == record.size {
    Checksum {}
  } else {
    record.checksum.minus(Checksum.of(replaced, offset))
  }

  failed = @arena.write(address, bytes)
  stored = @arena.bytes(address, bytes.size)
  @patrol.after_write(block, stored, offset)
  record.checksum = rest.plus(Checksum.of(stored, offset))
  if bytes.size < record.size and @is_damage_among(failed, record) {
    whole = @arena.bytes(record.address, record.size)
    record.checksum = Checksum.of(whole)
    @patrol.reread(block, whole)
  }

  spec written = self
  @table.update(edit @arena.ledger, block, record)
  spec updated = self
  proof if applies { arenas.only_table_changed(written.arena, @arena) }
  @arena.record(failed)
  outcome = if failed.is_empty() { @report([]) } else { @report([block]) }
  proof if applies { only_block_written(before, written, updated, self, block) }
  outcome
}

// Whether just one of the block's bytes has changed unnoticed, and it's among those that a write is
// about to report. That takes a read of the whole block, so it only looks if one of them is new.
fn Heap.is_damage_among(self, failed: [Int], record: Record) -> Bool {
  if @arena.are_known_bad(failed) { return false }

  found = Checksum.of(@arena.bytes(record.address, record.size))
  diagnose(found, record.checksum, record.size) is :one_byte(offset)
    and failed.has(record.address + offset)
}

// Gives a block a new size where it is. Added bytes are zeros, apart from any flaws that it
// tolerates. It can always shrink. It can't grow if the cells after it aren't free, or if the added
// bytes have a flaw and it would then have more than it allows.
pub fn Heap.resize(edit self, block: Block, size: Size) fails Problem | BookkeepingLost {
  spec before = old self
  claim if before.is_sound() and not fails BookkeepingLost { @keeps_blocks_of(before, block) }
  claim if before.is_sound() and fails Problem { @keeps_blocks_of(before, none) }
  claim if before.is_sound() and succeeds {
    before.has(block) and @has_resized(before, block, size)
  }

  // It only gains a known flaw if it then has no more than it allowed.
  claim if before.is_sound() and succeeds {
    not @gains_flaw(before, block, size) or @flaws_within(block, size) <= @allowance_of(block)
  }

  // It can always shrink, and can grow over free cells if the added bytes have no flaw.
  claim if before.is_sound() and fails Problem(_) and before.has(block) {
    size > before.size_of(block)
      and (not before.has_cells_for(block, size) or @gains_flaw(before, block, size))
  }

  claim if before.is_sound() and succeeds and size == before.size_of(block) {
    identical(self, before)
  }

  @change((edit heap) => {
    record = heap.record(block)
    if size < record.size { heap.shrink(block, record, size) }
    if size > record.size { heap.grow(block, record, size) }
  })
}

fn Heap.grow(edit self, block: Block, record: Record, size: Size) {
  spec before = old self
  spec applies = before.is_valid() and before.has_record(block, record) and size > record.size
  claim if applies and not fails BookkeepingLost {
    @follows(before, block) and @arena.puts_stranded_first(before.arena)
  }

  claim if applies and fails Problem {
    @keeps_blocks_of(before, none)
      and (not before.has_cells_for(block, size) or @gains_flaw(before, block, size))
  }

  claim if applies and succeeds {
    @has_resized(before, block, size)
      and (not @gains_flaw(before, block, size) or @flaws_within(block, size) <= record.allowance)
  }

  var grown = Record { ..record, size }
  further = grown.cells_beyond(record)
  (end, added) = (record.address + record.size, size - record.size)
  prove if applies {
    before.is_live(blocks.slot_of(block)) and @arena.holds(record.cells())
  }

  @arena.confirm_blame()
  spec start = @arena

  // The rest of its last cell goes first, while there's room for a fault's details. Without those,
  // the whole cell would count as bad, and so would bytes that the block keeps.
  if further.count() > 0 and @arena.has_room_at(further) {
    _ = @arena.clear(end, further.address() - end)
  }

  spec checked = @arena.map()
  if not @arena.has_room_at(further) or @gains_too_many_flaws(record, size) {
    proof if applies {
      only_tail_written(before, self, block)
      flaws.counts_each_bad(checked, end, end + added)
    }

    fail Problem.no_room
  }

  if further.count() > 0 { @arena.occupy(further) }
  proof if applies { flaws.bad_counts_stay(checked, @arena.map()) }

  if not @arena.clear(end, added) {
    if @gains_too_many_flaws(record, size) {
      if further.count() > 0 { @arena.release(further) }
      spec tried = @arena
      prove if applies {
        tried.spares_all_but(start, record.cells().start, record.cells().end)
      }

      _ = @arena.lift_blame()
      proof if applies {
        arenas.still_follows(start, tried, @arena)
        only_tail_written(before, self, block)
        flaws.counts_each_bad(@arena.map(), end, end + added)
      }

      fail Problem.no_room
    }

    grown.checksum = record.checksum.plus(Checksum.of(@arena.bytes(end, added), record.size))
  }

  spec cleared = self
  @table.update(edit @arena.ledger, block, grown)
  proof if applies {
    arenas.only_table_changed(cleared.arena, @arena)
    blocks.entries_stay(@table, before.arena.ledger, cleared.arena.ledger)
    only_block_resized(before, self, block, size)
  }

  @patrol.after_resize(@arena, block, grown, record.size)
}

// Whether growing to this size would give a block a known flaw, and leave it more than it allows.
fn Heap.gains_too_many_flaws(self, record: Record, size: Size) -> Bool {
  spec map = @arena.map()
  spec start = record.address
  spec end = record.address + record.size
  spec applies = @arena.is_valid() and size >= record.size and start + size <= map.rows * 1024
  claim if succeeds and applies {
    if flaws.bad_between(map, end, start + size) > 0 {
      result or flaws.bad_between(map, start, start + size) <= record.allowance
    } else {
      not result
    }
  }

  gained = @arena.flaws_in(record.address + record.size, size - record.size)
  proof if applies { flaws.counts_listed(map, end, size - record.size, gained) }
  if gained.is_empty() { return false }

  kept = @arena.flaws_in(record.address, record.size)
  proof if applies {
    flaws.counts_listed(map, start, record.size, kept)
    flaws.bad_splits(map, start, end, start + size)
    prove gained.has(gained[0])
  }

  kept.size + gained.size > record.allowance
}

fn Heap.shrink(edit self, block: Block, record: Record, size: Size) {
  spec before = old self
  spec applies = before.is_valid() and before.has_record(block, record) and size < record.size
  claim if applies and succeeds {
    @follows(before, block)
      and @arena.puts_stranded_first(before.arena)
      and @has_resized(before, block, size)
  }

  bytes = @arena.bytes(record.address, record.size)
  (kept, cut) = (Checksum.of(bytes[..size]), Checksum.of(bytes[size..], size))

  // Damage that testing hasn't reached stays in the checksum, unless it's sure to be cut off.
  var shrunk = Record { ..record, size, checksum: record.checksum.minus(cut) }
  var cut_faults = List<Int>()
  if diagnose(kept.plus(cut), record.checksum, record.size) is :one_byte(offset)
      and offset >= size {
    cut_faults.push(record.address + offset)
  }

  if size == 0 or not cut_faults.is_empty() { shrunk.checksum = kept }
  @table.update(edit @arena.ledger, block, shrunk)
  spec updated = self
  proof if applies { arenas.only_table_changed(before.arena, @arena) }
  prove if applies {
    before.is_live(blocks.slot_of(block)) and @arena.holds(record.cells())
  }

  spare = record.cells_beyond(shrunk)
  if spare.count() > 0 { @arena.release(spare) }
  @arena.record(cut_faults)
  @arena.rescue_pages()
  proof if applies {
    blocks.entries_stay(@table, updated.arena.ledger, @arena.ledger)
    only_block_resized(before, self, block, size)
  }

  @patrol.after_resize(@arena, block, shrunk, size)
}

// Tests up to `budget` more bytes. It marches free space and bookkeeping, and only reads live
// blocks. Each pass lists the blocks that have changed by themselves, and those that have yet to
// move.
pub fn Heap.test_step(edit self, budget: Budget = 1024) -> Report fails BookkeepingLost {
  // Testing leaves every byte of every live block as it was.
  claim if (old self).is_sound() and succeeds { @keeps_blocks_of(old self, none) }

  spec before = self
  @change((edit heap) => {
    damaged = heap.patrol.step(edit heap.arena, heap.table, budget)
    spec tested = heap.arena.ledger
    heap.arena.rescue_pages()
    outcome = heap.report(damaged)
    proof if before.is_sound() {
      blocks.entries_stay(heap.table, tested, heap.arena.ledger)
      only_tested(before, heap)
    }

    outcome
  })
}

// How many times `test_step` has been through the whole region.
pub fn Heap.passes(self) -> Int { @patrol.passes }

// Tells the heap of bad bytes that were found some other way, as by a parity check. It looks
// through all of the bookkeeping for their owners, so pass many at once.
pub fn Heap.report_faults(edit self, addresses: [Int]) -> Report fails Problem | BookkeepingLost {
  spec before = old self
  claim if before.is_sound() and not fails BookkeepingLost { @keeps_blocks_of(before, none) }

  claim if before.is_sound() and succeeds {
    every address in addresses { @is_known_bad(address) }
  }

  check_addresses(@arena.ledger.region, addresses)
  @change((edit heap) => {
    earlier = heap.arena.unreported.size
    heap.arena.record_anywhere(addresses)
    heap.arena.rescue_pages()
    new_faults = heap.arena.unreported[earlier..].sorted()
    owners = heap.table.blocks_where(
      heap.arena.ledger,
      record => has_any(record.address, record.size, new_faults),
    )
    outcome = heap.report(owners)
    proof if before.is_sound() { only_spared(before, heap) }
    outcome
  })
}

// Lists every block that should move and hasn't yet, with homes that are free now.
pub fn Heap.plan_moves(edit self) -> Report fails BookkeepingLost {
  spec before = old self
  claim if before.is_sound() and not fails BookkeepingLost { @keeps_blocks_of(before, none) }

  @change((edit heap) => {
    unfit =
      heap.table.blocks_where(heap.arena.ledger, record => report.is_unfit(heap.arena, record))
    outcome = heap.report(unfit)
    proof if before.is_sound() { only_spared(before, heap) }
    outcome
  })
}

// Lists the moves that make room, without moving any of the `staying` blocks. A live block's plan
// ends with its own move. Nothing is reserved, so relocate the blocks in order and at once, and
// plan again after a new fault or any other change.
pub fn Heap.plan_room(self, goal: Goal, staying: [Block] = []) -> List<Move>
    fails Problem | BookkeepingLost {
  // No plan moves a block that must stay, or moves one twice.
  claim if succeeds {
    result.all_distinct(move => move.block) and every move in result { not staying.has(move.block) }
  }

  claim if succeeds and goal is :live_block(block) { result.last()?.block == block }
  claim if succeeds and goal is :bookkeeping and not @has_stranded_bookkeeping() {
    result.is_empty()
  }

  // Every block in the request and in the plan is live.
  claim if @is_sound() and succeeds {
    (every block in staying { @has(block) }) and every move in result { @has(move.block) }
  }

  for block in staying { _ = @record(block) }
  if goal is :live_block(block) { _ = @record(block) }
  if @lost is some(loss) { fail loss }

  plan = match goal {
    :new_block(size, need) => {
      request = Request {
        cell_count: blocks.cells_for(0, size).count(),
        allowance: need.allowance(),
      }

      planner.for_new_block(@arena, @table, request, staying)
    }
    :live_block(block) => planner.for_live_block(@arena, @table, block, staying)
    :bookkeeping => planner.for_stranded_page(@arena, @table, staying)
  }

  plan else fail Problem.no_room
}

// Moves a block to the proposed address if that still suits it, and otherwise to wherever a new one
// would go. A tolerant block takes a flawed hole before a proposed place that's perfect. Its bytes
// are copied as they are, and the report lists it if they fail its checksum. If there's no room, it
// stays where it is.
pub fn Heap.relocate(edit self, block: Block, proposed: Int? = none) -> Report
    fails Problem | BookkeepingLost {
  spec before = old self
  claim if before.is_sound() and not fails BookkeepingLost { @keeps_blocks_of(before, block) }
  claim if before.is_sound() and fails Problem { @keeps_blocks_of(before, none) }
  claim if before.is_sound() and succeeds {
    before.has(block)
      and @has(block)
      and @size_of(block) == before.size_of(block)
      and @allowance_of(block) == before.allowance_of(block)
      and @is_within_allowance(block)
  }

  // Whatever was proposed, it only gets a perfect place if no flawed hole suits it.
  claim if before.is_sound() and succeeds { @moved_to_flawed_first(before, block) }

  @change((edit heap) => heap.move_block(block, proposed))
}

fn Heap.move_block(edit self, block: Block, proposed: Int?) -> Report {
  spec before = old self
  spec applies = before.is_valid()
  claim if applies and not fails BookkeepingLost {
    @follows(before, block) and @arena.puts_stranded_first(before.arena)
  }

  claim if applies and fails Problem { @keeps_blocks_of(before, none) }
  claim if applies and succeeds {
    before.has(block)
      and @has(block)
      and @size_of(block) == before.size_of(block)
      and @allowance_of(block) == before.allowance_of(block)
      and @is_within_allowance(block)
      and @moved_to_flawed_first(before, block)
  }

  record = @record(block)
  contents = Contents { size: record.size, source: record.address }
  home = @arena.claim_next_home(record.request(), proposed, contents) else {
    proof if applies { only_spared(before, self) }
    fail Problem.no_room
  }

  spec copied = self
  address = home.cells.address()
  checksum = Checksum.of(@arena.bytes(address, record.size))
  left_behind = Checksum.of(@arena.bytes(record.address, record.size))
  @table.update(edit @arena.ledger, block, Record {
    ..record,
    address,
    checksum,
    is_suspect: false,
  })

  spec updated = self
  proof if applies { arenas.only_table_changed(copied.arena, @arena) }
  prove if applies {
    before.is_live(blocks.slot_of(block)) and @arena.holds(record.cells())
  }

  leave_home(edit @arena, record, left_behind)
  @patrol.forget(block)
  outcome = if checksum == record.checksum { @report([]) } else { @report([block]) }
  proof if applies {
    only_block_moved(before, copied, updated, self, block, home.cells)
    stays_within_allowance(copied.arena.map(), self, block)
    if not before.has_stranded_bookkeeping() {
      arenas.moves_flawed_first(
        before.arena.map(),
        copied.arena.map(),
        @arena.map(),
        home.cells,
        record.request(),
      )
    }
  }

  outcome
}

// Frees the place that a block has moved from, whose bytes have this checksum.
fn leave_home(edit arena: Arena, record: Record, found: Checksum) {
  spec before = old arena
  spec cells = record.cells()
  spec applies = before.is_valid()
    and before.holds(cells)
    and record.address + record.size <= before.ledger.region.bytes.size
  claim if succeeds and applies {
    arena.spares_all_but(before, cells.start, cells.end)
      and arena.serves_stranded(before)
      and arena.holds_none_of(cells.start, cells.end)
      and arena.has_held_flaws_outside(before, cells)
  }

  claim if succeeds and applies and before.stranded.is_empty() {
    every cell: Int {
      before.map().is_free(cell) or cells.has(cell) or not arena.map().is_free(cell)
    }
  }

  arena.release(record.cells())

  // This is the last chance to notice damage that testing hadn't reached.
  if diagnose(found, record.checksum, record.size) is :one_byte(offset) {
    arena.record([record.address + offset])
  }

  arena.rescue_pages()
}

fn Heap.report(edit self, damaged: [Block]) -> Report {
  claim if succeeds and (old self).arena.is_valid() { @arena.is_as_it_was(old @arena) }

  report.prepare(edit @arena, @table, damaged)
}

pub fn Heap.address(self, block: Block) -> Int fails Problem | BookkeepingLost {
  claim if @is_sound() and succeeds { @has(block) and result == @address_of(block) }
  claim if @is_sound() and fails Problem(_) { not @has(block) }

  @record(block).address
}

// The offsets of the block's known bad bytes, in order.
pub fn Heap.flaws(self, block: Block) -> List<Int> fails Problem | BookkeepingLost {
  claim if @is_sound() and succeeds {
    @has(block) and result.size <= @flaw_count(block) and every offset in 0..@size_of(block) {
      result.has(offset) == @is_known_bad(@address_of(block) + offset)
    }
  }

  record = @record(block)
  @arena.flaws_in(record.address, record.size)
}

// The addresses of all the known bad bytes, in order.
pub fn Heap.known_faults(self) -> List<Int> fails BookkeepingLost {
  claim if @is_sound() and succeeds {
    every address in 0..@arena.ledger.region.bytes.size {
      result.has(address) == @is_known_bad(address)
    }
  }

  @arena.flaws_in(0, @arena.ledger.region.bytes.size)
}

// This counts flawed bytes too.
pub fn Heap.free_bytes(self) -> Int { @arena.space.free_cells * cell_bytes }

pub fn Heap.block_count(self) -> Int { @table.block_count }

// The address of each page of bookkeeping, which takes `page_bytes`.
pub fn Heap.page_addresses(self) -> List<Int> { @arena.ledger.page_addresses() }

// Whether memory has failed under some bookkeeping that has found nowhere to go. It relies on its
// error-correcting code until then, and freeing a block of 192 sound bytes makes room for a page.
pub fn Heap.has_stranded_bookkeeping(self) -> Bool { not @arena.stranded.is_empty() }

fn Heap.record(self, block: Block) -> Record {
  @table.get(@arena.ledger, block) else fail Problem.unknown_block
}

// Every change goes through here. One that meets unreadable bookkeeping may be left half done, so
// no other is allowed after it. Blocks can still be read, so that their owners can save them.
fn Heap.change<R, E>(edit self, work: fn(edit Heap) -> R fails E | BookkeepingLost) -> R {
  if @lost is some(loss) { fail loss }
  work(edit self) catch BookkeepingLost(loss) {
    @lost = loss
    fail loss
  }
}
