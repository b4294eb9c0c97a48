// A region with its bookkeeping set up inside it. It knows which cells are free, which bytes are
// bad and where each page of bookkeeping is. Its caller holds the other cells, for blocks.
//
// This file has the state, and the plain ways to take, test and write cells. Each larger job has a
// part in arena/.
part arena/setup, arena/faults, arena/blame, arena/pages, arena/homes
part proofs/arena, proofs/recording, proofs/homes

import ./cells { Cells, cell_bytes, has_any, row_cells }
import ./flaws { CellFlaws }
import ./ledger as ledgers { Ledger, page_bytes }
import ./march { march }
import ./placement
import ./region { Region }
import ./space as spaces { CellMap, Space }

pub const page_cells = page_bytes / cell_bytes

pub type Arena {
  pub ledger: Ledger,
  pub readonly space: Space,
  pub readonly unreported: List<Int> = [],
  // Pages whose memory has failed under them, and which are waiting for room to move.
  pub readonly stranded: Set<Int> = Set(),
  // The cells that this call has counted as wholly bad for want of a page, each with the bytes that
  // really failed. It's empty between calls.
  pub readonly blamed: Map<Int, u16> = Map(),
  // Where the last failed search for such a page gave up, or none if it ran out of room.
  gave_up_at: Int? = none,
  flawed_cells: Int = 0,
}

pub spec fn Arena.map(self) -> CellMap { @space.map(@ledger) }

pub spec fn Arena.is_paged(self, cell: Int) -> Bool { has_page_on(@ledger, cell) }

// A cell that's neither free nor under a page is held by the arena's caller, as for a block.
pub spec fn Arena.is_held(self, cell: Int) -> Bool {
  0 <= cell < @space.rows * 64 and not @map().is_free(cell) and not @is_paged(cell)
}

pub spec fn Arena.holds(self, cells: Cells) -> Bool {
  @map().has_cells(cells) and every cell in cells.start..cells.end { @is_held(cell) }
}

// The bookkeeping reads true, and each page has whole cells that aren't free.
pub spec fn Arena.is_valid(self) -> Bool {
  @space.is_valid(@ledger)
    and @ledger.region.bytes.size <= @space.rows * 1024
    and @has_aligned_pages()
    and (every cell: Int { not @blamed.has(cell) or 0 <= cell < @space.rows * 64 })
    and every cell: Int { not (@map().is_free(cell) and @is_paged(cell)) }
}

// Whether each page is where it was, or gone, or else on cells that had no known flaw.
pub spec fn Arena.has_pages_clear_of_flaws_in(self, before: Arena) -> Bool {
  every page: Int {
    @ledger.start(page) == before.ledger.start(page)
      or not @ledger.is_placed(page)
      or is_unflawed_page(before.map(), @ledger.start(page))
  }
}

pub spec fn Arena.has_no_new_detail_page(self, before: Arena) -> Bool {
  every page in @space.pages..@first_table_page() {
    before.ledger.is_placed(page) or not @ledger.is_placed(page)
  }
}

// Whether fault details have had no new room, if a page is still waiting for some.
pub spec fn Arena.puts_stranded_first(self, before: Arena) -> Bool {
  @stranded.is_empty() or @has_no_new_detail_page(before)
}

// Whether this byte is known to be bad, and isn't just blamed along with its cell.
pub spec fn Arena.is_bad_for_good(self, address: Int) -> Bool {
  flaws.is_known_bad(@map(), address) and not is_only_blamed(@blamed, address)
}

pub spec fn Arena.keeps_faults_of(self, before: Arena) -> Bool {
  every address: Int {
    @is_bad_for_good(address) or not before.is_bad_for_good(address)
  }
}

// What every change keeps, apart from `lift_blame`.
pub spec fn Arena.follows(self, before: Arena) -> Bool {
  @is_valid()
    and @has_shape_of(before)
    and flaws.knows_all_of(@map(), before.map())
    and @keeps_faults_of(before)
    and @has_pages_clear_of_flaws_in(before)
}

// Whether it follows, and has left alone the table, and all that was held outside start..end.
pub spec fn Arena.spares_all_but(self, before: Arena, start: Int, end: Int) -> Bool {
  @follows(before)
    and @has_table_of(before)
    and (every cell: Int {
      start <= cell < end or @is_held(cell) == before.is_held(cell)
    })
    and @has_held_bytes_of(before, start, end)
}

pub spec fn Arena.spares(self, before: Arena) -> Bool { @spares_all_but(before, 0, 0) }

pub fn Arena.occupy(edit self, cells: Cells) {
  spec before = old self
  spec applies = before.is_valid()
    and cells.start < cells.end
    and before.map().is_run(:free, cells.start, cells.end)
  claim if succeeds and applies { @has_only_set(before, cells, false) and @holds(cells) }

  proof if applies { free_cells_are_real(before.map(), cells) }
  @space.occupy(edit @ledger, cells)
  proof if applies { only_map_changed(before, self, cells, false) }
}

pub fn Arena.release(edit self, cells: Cells) {
  spec before = old self
  spec applies = before.is_valid() and before.holds(cells)
  claim if succeeds and applies { @has_only_set(before, cells, true) }

  @space.release(edit @ledger, cells)
  proof if applies { only_map_changed(before, self, cells, true) }
}

// Whether each of these cells is in the region and is free. There may be none.
pub fn Arena.has_room_at(self, cells: Cells) -> Bool {
  claim if succeeds and @is_valid() and 0 <= cells.start <= cells.end {
    result == every cell in cells.start..cells.end {
      cell < @ledger.region.bytes.size / 16 and @map().is_free(cell)
    }
  }

  cells.count() == 0
    or (cells.end <= @ledger.region.bytes.size / cell_bytes and @space.are_free(@ledger, cells))
}

pub fn Arena.flaw_count(self, cells: Cells) -> Int { flaws.count(@space, @ledger, cells) }

// A write may meet thousands of known flaws, so those in one cell share a look at the bookkeeping.
pub fn Arena.are_known_bad(self, addresses: [Int]) -> Bool {
  var known = CellFlaws { cell: -1, bad_bytes: 0 }
  for address in addresses {
    cell = address / cell_bytes
    if cell != known.cell {
      known = CellFlaws { cell, bad_bytes: flaws.of_cell(@space, @ledger, cell) }
    }

    if ((known.bad_bytes >> (address % cell_bytes)) & 1) == 0 { return false }
  }

  true
}

// The known bad bytes of a stretch, as offsets from its start.
pub fn Arena.flaws_in(self, address: Int, size: Int) -> List<Int> {
  spec end = (address + size + 15) / 16
  spec applies = @is_valid() and address >= 0 and size >= 0 and end <= @space.rows * 64
  claim if succeeds and applies {
    result.size <= flaws.flaws_between(@map(), address / 16, end) and every offset in 0..size {
      result.has(offset) == flaws.is_known_bad(@map(), address + offset)
    }
  }

  claim if succeeds { are_in(result, 0, size) }

  addresses = flaws.list(@space, @ledger, Cells.covering(address, size))
  proof unfold flaws.lists(@map(), addresses, address / 16, end)

  addresses.map(bad => bad - address).filter(offset => 0 <= offset < size)
}

// Returns the addresses that fail a march, which destroys what the cells held.
fn march_cells(edit region: Region, cells: Cells) -> List<Int> {
  claim region.bytes.size == old region.bytes.size
  claim 0 <= cells.start <= cells.end, cells.end * 16 <= region.bytes.size
  claim are_in(result, cells.start * 16, cells.end * 16)
  claim every at in 0..region.bytes.size {
    cells.start * 16 <= at < cells.end * 16 or region.bytes[at] == (old region).bytes[at]
  }

  var wrong = List.filled(cells.byte_count(), u8(0))
  march(edit region, cells.address(), edit wrong)
  nonzero_addresses(wrong, cells.address())
}

simd fn nonzero_addresses(bytes: [u8], start: Int) -> List<Int> {
  claim are_in(result, start, start + bytes.size)

  // There are usually none, and this first loop is vectorized.
  var any_bits: u8 = 0, addresses = List<Int>()
  for byte in bytes { any_bits |= byte }
  if any_bits == 0 { return addresses }

  for at, byte in bytes {
    if byte != 0 { addresses.push(start + at) }
  }

  addresses
}

// Returns the faults, which the caller has to record.
pub fn Arena.march_free(edit self, cells: Cells) -> List<Int> {
  spec before = old self
  spec applies = before.is_valid()
  claim if succeeds { are_in(result, cells.start * 16, cells.end * 16) }
  claim if succeeds and applies {
    before.map().is_run(:free, cells.start, cells.end)
      and cells.start >= 0
      and cells.end * 16 <= @ledger.region.bytes.size
      and @has_only_written(before, cells.start, cells.end)
      and @spares(before)
  }

  if not @space.are_free(@ledger, cells) { panic("a march would destroy memory that's in use") }
  faults = march_cells(edit @ledger.region, cells)
  proof if applies { only_bytes_changed(before, self, cells.start, cells.end) }
  faults
}

pub fn Arena.bytes(self, address: Int, size: Int) -> [u8] {
  @ledger.region.bytes[address..address + size]
}

// Writes zeros, and records any byte that doesn't read back as zero. Returns whether they all did.
pub fn Arena.clear(edit self, address: Int, size: Int) -> Bool {
  spec before = old self
  spec applies = before.is_valid() and before.holds_bytes(address, size)
  claim if succeeds and applies { @has_only_filled(before, address, size) }
  claim if succeeds and applies {
    if result {
      identical(@map(), before.map())
    } else {
      any bad in address..address + size { @is_bad_for_good(bad) }
    }
  }

  claim if succeeds and applies {
    every at in 0..address {
      not before.is_held(at / 16) or @ledger.region.bytes[at] == before.ledger.region.bytes[at]
    }
  }

  @ledger.region.clear(address, size)
  proof if applies {
    only_bytes_changed(before, self, address / 16, (address + size + 15) / 16)
  }

  failed = nonzero_addresses(@bytes(address, size), address)
  @record(failed)
  prove if applies and failed.first() is some(bad) { @map().is_flawed(bad / 16) }
  failed.is_empty()
}

// Writes bytes, and returns the addresses of those that don't read back.
pub fn Arena.write(edit self, address: Int, bytes: [u8]) -> List<Int> {
  spec before = old self
  spec applies = before.is_valid() and before.holds_bytes(address, bytes.size)
  claim are_in(result, 0, @ledger.region.bytes.size), are_in(result, address, address + bytes.size)
  claim if applies {
    @has_only_written(before, address / 16, (address + bytes.size + 15) / 16)
  }

  @ledger.region.write(address, bytes)
  proof if applies {
    only_bytes_changed(before, self, address / 16, (address + bytes.size + 15) / 16)
  }

  stored = @bytes(address, bytes.size)
  if stored == bytes { return [] }
  nonzero_addresses(List.filled_by(bytes.size, at => stored[at] ^ bytes[at]), address)
}
