// Testing in small steps. A pass marches the free cells, then reads each block against its
// checksum, and then marches the bookkeeping. The heap can be used freely between steps, since no
// march is left unfinished.
import ./arena as arenas { Arena }
import ./blocks { Block, Record, Table }
import ./cells { Cells, cell_bytes, row_cells }
import ./checksum { Checksum, Tally, diagnose }
import ./ledger { page_bytes }
import ./space { next_free_in_row }

// The most bytes that a step may test. A page of bookkeeping has to be tested all at once.
pub type Budget = Int where it >= page_bytes

// What a step is charged for each row, slot or page with nothing to test, so that it stays short.
const skip_cost = 16

type Stage = free_cells | blocks | pages

// How much of a block has been read, and the checksum and known flaws of that part.
data Scan { block: Block, offset: Int = 0, seen: Checksum = Checksum {}, flaw_count: Int = 0 }

// The bad bytes that a step has met, and the blocks that it should list.
data Findings { faults: List<Int> = [], damaged: List<Block> = [] }

pub type Patrol {
  stage: Stage = :free_cells,
  // The next cell, slot or page.
  position: Int = 0,
  scan: Scan? = none,
  pub readonly passes: Int = 0,
}

pub fn Patrol.new() -> Patrol { Patrol {} }

spec fn can_test(arena: Arena, table: Table) -> Bool {
  arena.is_valid() and table.first_page == arena.first_table_page()
}

// Whether every block is where it was, and no byte that's held for one has changed.
pub spec fn has_only_tested(before: Arena, arena: Arena, table: Table) -> Bool {
  arena.spares_cells(before) and table.has_entries_but(before.ledger, arena.ledger, -1)
}

// Whether each new fault is in the region, and no room has gone to its details yet.
spec fn Findings.has_only_noted(self, earlier: Findings, before: Arena, arena: Arena) -> Bool {
  arena.has_no_new_detail_page(before) and every address in @faults {
    earlier.faults.has(address) or 0 <= address < arena.ledger.region.bytes.size
  }
}

// Returns the blocks that it found to be damaged, or still waiting to move. It stops early at the
// end of a pass.
pub fn Patrol.step(edit self, edit arena: Arena, table: Table, budget: Budget) -> List<Block> {
  claim if succeeds and can_test(old arena, table) {
    has_only_tested(old arena, arena, table) and arena.puts_stranded_first(old arena)
  }

  var left: Int = budget, found = Findings {}
  this_pass = @passes
  while left >= page_bytes and @passes == this_pass {
    // Each stage leaves the blocks alone, so any number of them do.
    invariant if can_test(old arena, table) {
      has_only_tested(old arena, arena, table)
        and found.has_only_noted(Findings {}, old arena, arena)
    }

    tested = match @stage {
      :free_cells => @test_free_cells(edit arena, left, edit found)
      :blocks => @test_block(edit arena, table, left, edit found)
      :pages => @test_page(edit arena, edit found)
    }

    left -= max(tested, skip_cost)
  }

  // Only now is it known which pages have failed, and need room ahead of these faults' details.
  spec marched = arena.ledger
  arena.record(found.faults)
  proof if can_test(old arena, table) { blocks.entries_stay(table, marched, arena.ledger) }
  found.damaged
}

// These three each test at most `limit` bytes, or one page, and return how many that was.

fn Patrol.test_free_cells(edit self, edit arena: Arena, limit: Int, edit found: Findings) -> Int {
  claim if succeeds and (old arena).is_valid() {
    arena.spares(old arena) and found.has_only_noted(old found, old arena, arena)
  }

  row = @position / row_cells
  if row == arena.space.rows {
    (@stage, @position) = (:blocks, 0)
    return 0
  }

  run = next_free_in_row(arena.ledger, @position) else {
    @position = (row + 1) * row_cells
    return 0
  }

  stretch = Cells.starting(run.start, min(run.count(), limit / cell_bytes))
  found.faults.extend(arena.march_free(stretch))
  @position = stretch.end
  stretch.byte_count()
}

fn Patrol.test_block(
  edit self,
  edit arena: Arena,
  table: Table,
  limit: Int,
  edit found: Findings,
) -> Int {
  claim if succeeds and can_test(old arena, table) {
    has_only_tested(old arena, arena, table) and found.has_only_noted(old found, old arena, arena)
  }

  if @position == table.slot_limit {
    (@stage, @position) = (:pages, 0)
    return 0
  }

  block = table.block_in(arena.ledger, @position) else {
    @position += 1
    return 0
  }

  record = table.live(arena.ledger, block)
  var scan = @scan.take() else Scan { block }
  count = min(record.size - scan.offset, limit)
  scan.read(arena, record, count)
  if scan.offset < record.size {
    @scan = scan
  } else {
    if needs_attention(edit arena, table, block, record, scan, edit found) {
      found.damaged.push(block)
    }

    @position += 1
  }

  count
}

fn Scan.read(edit self, arena: Arena, record: Record, count: Int) {
  address = record.address + @offset
  @seen = @seen.plus(Checksum.of(arena.bytes(address, count), @offset))
  @flaw_count += arena.flaws_in(address, count).size
  @offset += count
}

fn Patrol.test_page(edit self, edit arena: Arena, edit found: Findings) -> Int {
  claim if succeeds and (old arena).is_valid() {
    arena.spares(old arena) and found.has_only_noted(old found, old arena, arena)
  }

  if @position == arena.ledger.page_limit() {
    (@stage, @position) = (:free_cells, 0)
    @passes += 1
    return 0
  }

  @position += 1
  faults = arena.march_page(@position - 1) else return 0
  found.faults.extend(faults)
  page_bytes
}

// Notes what a finished scan shows, and says whether the block should be reported.
fn needs_attention(
  edit arena: Arena,
  table: Table,
  block: Block,
  record: Record,
  scan: Scan,
  edit found: Findings,
) -> Bool {
  spec before = old arena
  spec applies = can_test(before, table)
    and record.address + record.size <= before.ledger.region.bytes.size
    and table.has(before.ledger, block)
    and table.entry(before.ledger, blocks.slot_of(block)).is_for(record)
  claim if succeeds and applies {
    has_only_tested(before, arena, table) and found.has_only_noted(old found, old arena, arena)
  }

  // The checksum starts afresh, so that the next fault can be located too.
  var updated = Record { ..record, checksum: scan.seen }
  match diagnose(scan.seen, record.checksum, record.size) {
    :intact => return record.has_to_move(scan.flaw_count)
    :one_byte(offset) => found.faults.push(record.address + offset)
    :several_bytes => updated.is_suspect = true
  }

  table.update(edit arena.ledger, block, updated)
  proof if applies { arenas.only_table_changed(before, arena) }

  true
}

// A block that's freed or moved partway through its scan is done with for this pass, since a move
// checks it too. If its slot were started again, a busy one would hold up the pass for good.
pub fn Patrol.forget(edit self, block: Block) {
  if @scan?.block == block { (@scan, @position) = (none, @position + 1) }
}

// A scan that has read all of the `kept` bytes is brought to the block's new end, so that the next
// step gives its verdict. Otherwise a block that's cut and regrown between steps would hold up the
// pass for good.
pub fn Patrol.after_resize(edit self, arena: Arena, block: Block, record: Record, kept: Int) {
  if edit @scan is some(scan) and scan.block == block and scan.offset >= kept {
    if scan.offset > kept { scan = Scan { block } }
    scan.read(arena, record, record.size - scan.offset)
  }
}

// The part of this block that its scan has read, which is empty if it has no scan.
pub fn Patrol.scanned(self, block: Block) -> Tally {
  if @scan is some(scan) and scan.block == block {
    Tally { size: scan.offset, checksum: scan.seen }
  } else {
    Tally {}
  }
}

// A scan keeps up with writes to the part that it has read, since if it started again, a busy block
// would never be finished.
pub fn Patrol.after_write(edit self, block: Block, scanned: Tally) {
  if edit @scan is some(scan) and scan.block == block { scan.seen = scanned.checksum }
}
