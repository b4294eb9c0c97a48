// A heap that works around failing bytes, gives flawed stretches to data that can tolerate them,
// and tests its memory for new faults a little at a time.
//
// This file has the public calls and their claims. Their work is done in src/heap/, where
// terms.stet defines the words that the claims use.

pub module

part src/heap/terms, src/heap/allocating, src/heap/writing, src/heap/resizing, src/heap/moving
part src/heap/trying, src/heap/reporting, src/proofs/heap, src/proofs/trying

import ./src/arena as arenas { Arena, Contents, Home }
import ./src/blocks { Record, Table }
import ./src/cells { Cells, cell_bytes, has_any }
import ./src/checksum { Checksum }
import ./src/flaws
import ./src/ledger
import ./src/patrol { Patrol }
import ./src/placement { Request }
import ./src/planner
import ./src/region
import ./src/report
import ./src/space as spaces
import ./src/upkeep { Change }

pub type Region = region.Region
pub type RegionSize = region.RegionSize
pub type BitNumber = region.BitNumber
pub type StuckAt = region.StuckAt
pub type Block = blocks.Block
pub type Report = report.Report
pub type Affected = report.Affected
pub type Advice = report.Advice
pub type Move = planner.Move
pub type Budget = patrol.Budget
pub type BookkeepingLost = ledger.BookkeepingLost

pub const page_bytes = ledger.page_bytes

// `tolerates` has the most known bad bytes that the block may be given.
pub type Need = perfect | tolerates(Size)

fn Need.allowance(self) -> Size {
  match self {
    :perfect => 0
    :tolerates(count) => count
  }
}

// What a plan makes room for. `new_block` has the size and need that `allocate` will be given, and
// `bookkeeping` means one stranded page.
pub type Goal = new_block(Size, Need) | live_block(Block) | bookkeeping

pub type Problem = no_room | unknown_block | out_of_range

Problem is Shown {
  fn text(self) -> LogLine {
    match self {
      :no_room => "the region has no suitable free space"
      :unknown_block => "the heap has no such block"
      :out_of_range => "the bytes are outside the block or the region"
    }
  }
}

pub type Heap {
  arena: Arena,
  table: Table,
  patrol: Patrol = Patrol(),
  lost: BookkeepingLost? = none,
}
  // Every call leaves a sound heap sound, unless it says that the bookkeeping is lost. It forgets
  // no bad byte, and places no page on a byte that was known to be bad.
  claim every pub method except [simulate_fault] {
    if (old self).is_sound() and not fails BookkeepingLost {
      @is_sound() and @knows_all_of(old self) and @places_no_page_on_faults_of(old self)
    }
  }
  // A freed block's handle never names a block again.
  claim every pub method except [simulate_fault] {
    if (old self).is_sound() and not fails BookkeepingLost { @revives_none_of(old self) }
  }
  // A call that leaves a page stranded has given no room to fault details.
  claim every pub method except [simulate_fault] {
    if (old self).is_sound() and not fails BookkeepingLost and @has_stranded_bookkeeping() {
      @arena.has_no_new_detail_page(old @arena)
    }
  }

// Sets up a heap, and tests just the memory that its bookkeeping takes. `known_bad` has the
// addresses of bytes that are already known to be bad, such as an earlier heap's `known_faults`.
pub fn Heap.new(take region: Region, known_bad: [Int] = []) -> Heap
    fails Problem | BookkeepingLost {
  claim if succeeds {
    result.is_sound() and every address in known_bad {
      result.is_known_bad(address) and not result.arena.ledger.is_on_a_page(address)
    }
  }

  check_addresses(region, known_bad)
  arena = Arena.set_up(region, known_bad) else fail Problem.no_room
  table = Table(flaws.page_limit(arena.space))
  proof blocks.starts_valid(table, arena.ledger)
  Heap { arena, table }
}

// Makes a bit of the simulated region fail. The heap isn't told, and has to find out.
pub fn Heap.simulate_fault(edit self, address: Int, bit: BitNumber, value: StuckAt) fails Problem {
  // The heap stays sound unless a word of its bookkeeping now passes for another.
  claim if (old self).is_sound()
      and (@arena.ledger.is_valid() or not @arena.ledger.is_on_a_page(address)) {
    @is_sound()
  }

  claim @revives_none_of(old self)

  check_addresses(@arena.ledger.region, [address])
  spec before = self
  @arena.ledger.region.stick(address, bit, value)
  proof if before.is_sound() { only_bit_stuck(before, self, address) }
}

// Returns a block of zeros, apart from any flaws that it tolerates. It starts at a multiple of 16.
pub fn Heap.allocate(edit self, size: Size, need: Need = :perfect) -> Block
    fails Problem | BookkeepingLost {
  spec before = old self
  claim if before.is_sound() and not fails BookkeepingLost { @keeps_blocks_of(before, none) }

  // The block is new, and has no more known flaws than it allowed.
  claim if before.is_sound() and succeeds {
    @has(result)
      and not before.has(result)
      and @size_of(result) == size
      and @allowance_of(result) == allowance_for(need)
      and @is_within_allowance(result)
  }

  // It only gets a perfect place if there's no flawed hole that it could have had.
  claim if before.is_sound() and succeeds {
    placement.took_flawed_first(
      before.arena.map(),
      @arena.map(),
      @cells_of(result),
      request_for(size, allowance_for(need)),
    )
  }

  // It isn't refused while there's room for it and its record.
  claim if before.is_sound() and fails Problem {
    @has_no_room_for(request_for(size, allowance_for(need)))
  }

  @change((edit heap) => heap.allocate_block(size, need.allowance()))
}

// Frees the block, and its page of records if no other block uses that.
pub fn Heap.free(edit self, block: Block) fails Problem | BookkeepingLost {
  spec before = old self
  claim if before.is_sound() and not fails BookkeepingLost { @keeps_blocks_of(before, block) }
  claim if before.is_sound() and fails Problem { @keeps_blocks_of(before, none) }
  claim if before.is_sound() and succeeds { before.has(block) and @has_freed(block) }

  @change((edit heap) => heap.remove_block(block))
}

// The block's bytes as the memory holds them now. They aren't copied or checked.
pub fn Heap.read(self, block: Block) -> [u8] fails Problem | BookkeepingLost {
  claim if @is_sound() and succeeds {
    @has(block)
      and result
        == @arena.ledger.region.bytes[@address_of(block)..@address_of(block) + @size_of(block)]
  }

  record = @record(block)
  @arena.bytes(record.address, record.size)
}

// Writes to a block and reads it back. The report lists the block if any byte didn't hold.
pub fn Heap.write(edit self, block: Block, bytes: [u8], offset: Int = 0) -> Report
    fails Problem | BookkeepingLost {
  spec before = old self
  claim if before.is_sound() and not fails BookkeepingLost { @keeps_blocks_of(before, block) }
  claim if before.is_sound() and fails Problem { @keeps_blocks_of(before, none) }
  claim if before.is_sound() and succeeds { before.has(block) and @keeps_place_of(before, block) }

  @change((edit heap) => heap.write_block(block, bytes, offset))
}

// Gives a block a new size where it is. Added bytes are zeros, apart from any flaws that it
// tolerates. It can always shrink. It can't grow if the cells after it aren't free, or if the added
// bytes have a flaw and it would then have more than it allows.
pub fn Heap.resize(edit self, block: Block, size: Size) fails Problem | BookkeepingLost {
  spec before = old self
  claim if before.is_sound() and not fails BookkeepingLost { @keeps_blocks_of(before, block) }
  claim if before.is_sound() and fails Problem { @keeps_blocks_of(before, none) }
  claim if before.is_sound() and succeeds {
    before.has(block) and @has_resized(before, block, size)
  }

  // It only gains a known flaw if it then has no more than it allowed.
  claim if before.is_sound() and succeeds {
    not @gains_flaw(before, block, size) or @flaws_within(block, size) <= @allowance_of(block)
  }

  // It can always shrink, and can grow over free cells if the added bytes have no flaw.
  claim if before.is_sound() and fails Problem(_) and before.has(block) {
    size > before.size_of(block)
      and (not before.has_cells_for(block, size) or @gains_flaw(before, block, size))
  }

  claim if before.is_sound() and succeeds and size == before.size_of(block) {
    identical(self, before)
  }

  @change((edit heap) => heap.resize_block(block, size))
}

// Tests up to `budget` more bytes. It marches free space and bookkeeping, and only reads live
// blocks. Each pass lists the blocks that have changed by themselves, and those that have yet to
// move.
pub fn Heap.test_step(edit self, budget: Budget = 1024) -> Report fails BookkeepingLost {
  // Testing leaves every byte of every live block as it was.
  claim if (old self).is_sound() and succeeds { @keeps_blocks_of(old self, none) }

  @change((edit heap) => heap.take_step(budget))
}

// How many times `test_step` has been through the whole region.
pub fn Heap.passes(self) -> Int { @patrol.passes }

// Tells the heap of bad bytes that were found some other way, as by a parity check. It looks
// through all of the bookkeeping for their owners, so pass many at once.
pub fn Heap.report_faults(edit self, addresses: [Int]) -> Report fails Problem | BookkeepingLost {
  spec before = old self
  claim if before.is_sound() and not fails BookkeepingLost { @keeps_blocks_of(before, none) }

  claim if before.is_sound() and succeeds {
    every address in addresses { @is_known_bad(address) }
  }

  check_addresses(@arena.ledger.region, addresses)
  @change((edit heap) => heap.learn_faults(addresses))
}

// Lists every block that should move and hasn't yet, with homes that are free now.
pub fn Heap.plan_moves(edit self) -> Report fails BookkeepingLost {
  spec before = old self
  claim if before.is_sound() and not fails BookkeepingLost { @keeps_blocks_of(before, none) }

  @change((edit heap) => heap.report_unfit())
}

// Lists the moves that make room, without moving any of the `staying` blocks. A live block's plan
// ends with its own move. Nothing is reserved, so relocate the blocks in order and at once, and
// plan again after a new fault or any other change.
pub fn Heap.plan_room(self, goal: Goal, staying: [Block] = []) -> List<Move>
    fails Problem | BookkeepingLost {
  // No plan moves a block that must stay, or moves one twice.
  claim if succeeds {
    result.all_distinct(move => move.block) and every move in result { not staying.has(move.block) }
  }

  claim if succeeds and goal is :live_block(block) { result.last()?.block == block }
  claim if succeeds and goal is :bookkeeping and not @has_stranded_bookkeeping() {
    result.is_empty()
  }

  // Every block in the request and in the plan is live.
  claim if @is_sound() and succeeds {
    (every block in staying { @has(block) }) and every move in result { @has(move.block) }
  }

  for block in staying { _ = @record(block) }
  if goal is :live_block(block) { _ = @record(block) }
  if @lost is some(loss) { fail loss }

  plan = match goal {
    :new_block(size, need) => {
      request = Request {
        cell_count: blocks.cells_for(0, size).count(),
        allowance: need.allowance(),
      }

      planner.for_new_block(@arena, @table, request, staying)
    }
    :live_block(block) => planner.for_live_block(@arena, @table, block, staying)
    :bookkeeping => planner.for_stranded_page(@arena, @table, staying)
  }

  plan else fail Problem.no_room
}

// Moves a block to the proposed address if that still suits it, and otherwise to wherever a new one
// would go. A tolerant block takes a flawed hole before a proposed place that's perfect. Its bytes
// are copied as they are, and the report lists it if they fail its checksum. If there's no room, it
// stays where it is.
pub fn Heap.relocate(edit self, block: Block, proposed: Int? = none) -> Report
    fails Problem | BookkeepingLost {
  spec before = old self
  claim if before.is_sound() and not fails BookkeepingLost { @keeps_blocks_of(before, block) }
  claim if before.is_sound() and fails Problem { @keeps_blocks_of(before, none) }
  claim if before.is_sound() and succeeds {
    before.has(block)
      and @has(block)
      and @size_of(block) == before.size_of(block)
      and @allowance_of(block) == before.allowance_of(block)
      and @is_within_allowance(block)
  }

  // Whatever was proposed, it only gets a perfect place if no flawed hole suits it.
  claim if before.is_sound() and succeeds { @moved_to_flawed_first(before, block) }

  @change((edit heap) => heap.move_block(block, proposed))
}

pub fn Heap.address(self, block: Block) -> Int fails Problem | BookkeepingLost {
  claim if @is_sound() and succeeds { @has(block) and result == @address_of(block) }
  claim if @is_sound() and fails Problem(_) { not @has(block) }

  @record(block).address
}

// The offsets of the block's known bad bytes, in order.
pub fn Heap.flaws(self, block: Block) -> List<Int> fails Problem | BookkeepingLost {
  claim if @is_sound() and succeeds {
    @has(block) and result.size <= @flaw_count(block) and every offset in 0..@size_of(block) {
      result.has(offset) == @is_known_bad(@address_of(block) + offset)
    }
  }

  record = @record(block)
  @arena.flaws_in(record.address, record.size)
}

// The addresses of all the known bad bytes, in order.
pub fn Heap.known_faults(self) -> List<Int> fails BookkeepingLost {
  claim if @is_sound() and succeeds {
    every address in 0..@arena.ledger.region.bytes.size {
      result.has(address) == @is_known_bad(address)
    }
  }

  @arena.flaws_in(0, @arena.ledger.region.bytes.size)
}

// This counts flawed bytes too.
pub fn Heap.free_bytes(self) -> Int { @arena.space.free_cells * cell_bytes }

pub fn Heap.block_count(self) -> Int { @table.block_count }

// The address of each page of bookkeeping, which takes `page_bytes`.
pub fn Heap.page_addresses(self) -> List<Int> { @arena.ledger.page_addresses() }

// Whether memory has failed under some bookkeeping that has found nowhere to go. It relies on its
// error-correcting code until then, and freeing a block of 192 sound bytes makes room for a page.
pub fn Heap.has_stranded_bookkeeping(self) -> Bool { not @arena.stranded.is_empty() }

fn Heap.record(self, block: Block) -> Record {
  @table.get(@arena.ledger, block) else fail Problem.unknown_block
}

// Every change goes through here. One that meets unreadable bookkeeping may be left half done, so
// no other is allowed after it. Blocks can still be read, so that their owners can save them.
fn Heap.change<R, E>(edit self, work: fn(edit Heap) -> R fails E | BookkeepingLost) -> R {
  if @lost is some(loss) { fail loss }
  outcome = work(edit self) catch failure {
    if failure is BookkeepingLost(loss) { @lost = loss }
    @confirm_blame()
    fail failure
  }

  @confirm_blame()
  outcome
}

fn check_addresses(region: Region, addresses: [Int]) {
  if not addresses.all(address => 0 <= address < region.bytes.size) { fail Problem.out_of_range }
}
