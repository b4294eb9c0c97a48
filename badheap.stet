// A heap that works around failing bytes, gives flawed stretches to data that can tolerate them,
// and tests its memory for new faults a little at a time.

pub module

import ./src/arena { Arena, Contents }
import ./src/blocks { Record, Table }
import ./src/cells { cell_bytes }
import ./src/checksum { Checksum, diagnose }
import ./src/flaws
import ./src/ledger
import ./src/patrol { Patrol }
import ./src/placement { Request }
import ./src/region
import ./src/report

pub type Region = region.Region
pub type RegionSize = region.RegionSize
pub type BitNumber = region.BitNumber
pub type StuckAt = region.StuckAt
pub type Block = blocks.Block
pub type Report = report.Report
pub type Affected = report.Affected
pub type Advice = report.Advice
pub type Budget = patrol.Budget
pub type BookkeepingLost = ledger.BookkeepingLost

pub const page_bytes = ledger.page_bytes

// `tolerates` has the most known bad bytes that the block may be given.
pub type Need = perfect | tolerates(Size)

pub type Problem = no_room | unknown_block | out_of_range

Problem is Shown {
  fn text(self) -> LogLine {
    match self {
      :no_room => "the region has no suitable free space"
      :unknown_block => "the heap has no such block"
      :out_of_range => "the bytes are outside the block or the region"
    }
  }
}

pub type Heap {
  arena: Arena,
  table: Table,
  patrol: Patrol = Patrol(),
  lost: BookkeepingLost? = none,
}

// Sets up a heap, and tests just the memory that its bookkeeping takes. `known_bad` has the
// addresses of bytes that are already known to be bad, such as an earlier heap's `known_faults`.
pub fn Heap.new(take region: Region, known_bad: [Int] = []) -> Heap
    fails Problem | BookkeepingLost {
  check_addresses(region, known_bad)
  arena = Arena.set_up(region, known_bad) else fail Problem.no_room
  table = Table(flaws.page_limit(arena.space))
  Heap { arena, table }
}

fn check_addresses(region: Region, addresses: [Int]) {
  if not addresses.all(address => 0 <= address < region.bytes.size) { fail Problem.out_of_range }
}

// Makes a bit of the simulated region fail. The heap isn't told, and has to find out.
pub fn Heap.simulate_fault(edit self, address: Int, bit: BitNumber, value: StuckAt) fails Problem {
  check_addresses(@arena.ledger.region, [address])
  @arena.ledger.region.stick(address, bit, value)
}

// Returns a block of zeros, apart from any flaws that it tolerates. It starts at a multiple of 16.
pub fn Heap.allocate(edit self, size: Size, need: Need = :perfect) -> Block
    fails Problem | BookkeepingLost {
  allowance = match need {
    :perfect => 0
    :tolerates(count) => count
  }

  @change((edit heap) => heap.add_block(size, allowance))
}

fn Heap.add_block(edit self, size: Int, allowance: Int) -> Block {
  request = Request { cell_count: blocks.cells_for(0, size).count(), allowance }
  var proposed: Int? = none
  loop {
    record = @place_zeros(size, request, proposed)
    if @make_room_for_record() { return @table.insert(edit @arena.ledger, record) }

    // The block may be in the way of its own record. The place that's proposed now is only given
    // up for a new fault, so this ends.
    @arena.release(record.cells())
    home = @arena.home_beside_page(request) else fail Problem.no_room
    proposed = home.address()
  }
}

fn Heap.place_zeros(edit self, size: Int, request: Request, proposed: Int?) -> Record {
  home = @arena.claim_home(request, proposed, Contents { size }) else fail Problem.no_room
  address = home.cells.address()
  checksum = if home.is_intact { Checksum {} } else { Checksum.of(@arena.bytes(address, size)) }
  Record { address, size, allowance: request.allowance, checksum }
}

// Returns false if the table is full, and there's no place for another page of it.
fn Heap.make_room_for_record(edit self) -> Bool {
  if not @table.is_full() { return true }
  page = @arena.claim_page(miss_limit: none) else return false
  @table.add_page(edit @arena.ledger, page)
  true
}

pub fn Heap.free(edit self, block: Block) fails Problem | BookkeepingLost {
  @change((edit heap) => {
    record = heap.record(block)
    heap.table.remove(edit heap.arena.ledger, block)
    heap.arena.release(record.cells())
    heap.patrol.forget(block)
    heap.arena.rescue_pages()
  })
}

// The block's bytes as the memory holds them now. They aren't copied or checked.
pub fn Heap.read(self, block: Block) -> [u8] fails Problem | BookkeepingLost {
  record = @record(block)
  @arena.bytes(record.address, record.size)
}

// Writes to a block and reads it back. The report lists the block if any byte didn't hold.
pub fn Heap.write(edit self, block: Block, bytes: [u8], offset: Int = 0) -> Report
    fails Problem | BookkeepingLost {
  @change((edit heap) => heap.write_block(block, bytes, offset))
}

fn Heap.write_block(edit self, block: Block, bytes: [u8], offset: Int) -> Report {
  var record = @record(block)
  if not 0 <= offset <= record.size - bytes.size { fail Problem.out_of_range }

  // The checksum is adjusted, since working it out again would hide damage in the rest of the
  // block.
  address = record.address + offset
  replaced = @arena.bytes(address, bytes.size)
  @patrol.before_write(block, replaced, offset)
  rest = if bytes.size == record.size {
    Checksum {}
  } else {
    record.checksum.minus(Checksum.of(replaced, offset))
  }

  failed = @arena.write(address, bytes)
  stored = @arena.bytes(address, bytes.size)
  @patrol.after_write(block, stored, offset)
  record.checksum = rest.plus(Checksum.of(stored, offset))
  @table.update(edit @arena.ledger, block, record)
  @arena.record(failed)
  if failed.is_empty() { @report([]) } else { @report([block]) }
}

// Tests up to `budget` more bytes. It marches free space and bookkeeping, and only reads live
// blocks. Each pass lists the blocks that have changed by themselves, and those that have yet to
// move.
pub fn Heap.test_step(edit self, budget: Budget = 1024) -> Report fails BookkeepingLost {
  @change((edit heap) => {
    damaged = heap.patrol.step(edit heap.arena, heap.table, budget)
    heap.arena.rescue_pages()
    heap.report(damaged)
  })
}

// How many times `test_step` has been through the whole region.
pub fn Heap.passes(self) -> Int { @patrol.passes }

// Tells the heap of bad bytes that were found some other way, as by a parity check. It looks
// through all of the bookkeeping for their owners, so pass many at once.
pub fn Heap.report_faults(edit self, addresses: [Int]) -> Report fails Problem | BookkeepingLost {
  check_addresses(@arena.ledger.region, addresses)
  @change((edit heap) => {
    earlier = heap.arena.unreported.size
    heap.arena.record_anywhere(addresses)
    heap.arena.rescue_pages()
    new_faults = heap.arena.unreported[earlier..].sorted()
    heap.report(heap.table.blocks_where(heap.arena.ledger, record => has_any(record, new_faults)))
  })
}

fn has_any(record: Record, sorted_addresses: [Int]) -> Bool {
  next = sorted_addresses.get(sorted_addresses.partition_point(address => address < record.address))
  next is some(address) and address < record.address + record.size
}

// Lists every block that should move and hasn't yet, with homes that are free now.
pub fn Heap.plan_moves(edit self) -> Report fails BookkeepingLost {
  @change((edit heap) => {
    heap.report(
      heap.table.blocks_where(heap.arena.ledger, record => report.is_unfit(heap.arena, record))
    )
  })
}

// Moves a block to the proposed address if that still suits it, and otherwise to wherever a new one
// would go. Its bytes are copied as they are, and the report lists it if they fail its checksum. If
// there's no room, it stays where it is.
pub fn Heap.relocate(edit self, block: Block, proposed: Int? = none) -> Report
    fails Problem | BookkeepingLost {
  @change((edit heap) => heap.move_block(block, proposed))
}

fn Heap.move_block(edit self, block: Block, proposed: Int?) -> Report {
  record = @record(block)
  address = @copy_to_new_home(record, proposed)
  checksum = Checksum.of(@arena.bytes(address, record.size))
  left_behind = Checksum.of(@arena.bytes(record.address, record.size))
  @table.update(edit @arena.ledger, block, Record {
    ..record,
    address,
    checksum,
    is_suspect: false,
  })

  @arena.release(record.cells())
  @patrol.forget(block)

  // This is the last chance to notice damage that testing hadn't reached.
  if diagnose(left_behind, record.checksum, record.size) is :one_byte(offset) {
    @arena.record([record.address + offset])
  }

  @arena.rescue_pages()
  if checksum == record.checksum { @report([]) } else { @report([block]) }
}

fn Heap.copy_to_new_home(edit self, record: Record, proposed: Int?) -> Int {
  contents = Contents { size: record.size, source: record.address }
  home = @arena.claim_home(record.request(), proposed, contents) else fail Problem.no_room
  home.cells.address()
}

fn Heap.report(edit self, damaged: [Block]) -> Report {
  report.prepare(edit @arena, @table, damaged)
}

pub fn Heap.address(self, block: Block) -> Int fails Problem | BookkeepingLost {
  @record(block).address
}

// The offsets of the block's known bad bytes, in order.
pub fn Heap.flaws(self, block: Block) -> List<Int> fails Problem | BookkeepingLost {
  record = @record(block)
  @arena.flaws_in(record.address, record.size)
}

// The addresses of all the known bad bytes, in order.
pub fn Heap.known_faults(self) -> List<Int> fails BookkeepingLost {
  @arena.flaws_in(0, @arena.ledger.region.bytes.size)
}

// This counts flawed bytes too.
pub fn Heap.free_bytes(self) -> Int { @arena.space.free_cells * cell_bytes }

pub fn Heap.block_count(self) -> Int { @table.block_count }

// The address of each page of bookkeeping, which takes `page_bytes`.
pub fn Heap.page_addresses(self) -> List<Int> { @arena.ledger.page_addresses() }

// Whether memory has failed under some bookkeeping that has found nowhere to go. It relies on its
// error-correcting code until then, and freeing a block of 192 sound bytes makes room for a page.
pub fn Heap.has_stranded_bookkeeping(self) -> Bool { not @arena.stranded.is_empty() }

fn Heap.record(self, block: Block) -> Record {
  @table.get(@arena.ledger, block) else fail Problem.unknown_block
}

// Every change goes through here. One that meets unreadable bookkeeping may be left half done, so
// no other is allowed after it. Blocks can still be read, so that their owners can save them.
fn Heap.change<R, E>(edit self, work: fn(edit Heap) -> R fails E | BookkeepingLost) -> R {
  if @lost is some(loss) { fail loss }
  work(edit self) catch BookkeepingLost(loss) {
    @lost = loss
    fail loss
  }
}
