// Which bytes of each flawed cell are bad.
//
// A row gets a page for this when it first needs one, with a bit for each byte. A flawed cell that
// has no bits there counts as wholly bad. So a dead stretch needs no pages, and a fault is never
// forgotten for lack of room.
part proofs/flaws

import ./cells { Cells, cell_bytes, row_cells }
import ./ledger as ledgers { Ledger, page_words }
import ./runs
import ./space as spaces { CellMap, Space, flawed_bits }

pub const whole_cell: u16 = 0xffff
const cells_per_word = 4

// Bit i of `bad_bytes` stands for the cell's byte i.
pub data CellFlaws { cell: Int, bad_bytes: u16 }

// The bits that a cell has in its page, which are zero if it has no page.
pub spec fn detail(map: CellMap, cell: Int) -> u16 {
  opaque
  if not 0 <= cell < map.rows * 64 { return 0 }
  u16.wrap(map.words.at(map.pages * 16 + cell / 4) >> (cell % 4 * 16))
}

pub spec fn bad_bytes(map: CellMap, cell: Int) -> u16 {
  if not map.is_flawed(cell) {
    0
  } else if detail(map, cell) == 0 {
    0xffff
  } else {
    detail(map, cell)
  }
}

pub spec fn is_known_bad(map: CellMap, address: Int) -> Bool {
  opaque
  address >= 0 and has_bit(bad_bytes(map, address / 16), address % 16)
}

pub spec fn knows_all_of(map: CellMap, before: CellMap) -> Bool {
  (every cell: Int { map.is_flawed(cell) or not before.is_flawed(cell) }) and every address: Int {
    is_known_bad(map, address) or not is_known_bad(before, address)
  }
}

pub spec fn has_flaws_of(map: CellMap, before: CellMap) -> Bool {
  every cell: Int {
    map.is_flawed(cell) == before.is_flawed(cell) and detail(map, cell) == detail(before, cell)
  }
}

// How many bytes of the cells in start..end are known to be bad.
pub spec fn flaws_between(map: CellMap, start: Int, end: Int) -> Int {
  opaque

  decreases end - start
  claim result >= 0

  if end <= start {
    0
  } else {
    flaws_between(map, start, end - 1) + bad_bytes(map, end - 1).count_ones()
  }
}

// The same, for the bytes at the addresses start..end.
pub spec fn bad_between(map: CellMap, start: Int, end: Int) -> Int {
  opaque

  decreases end - start
  claim result >= 0, end > start or result == 0

  if end <= start {
    0
  } else {
    bad_between(map, start, end - 1) + Int(is_known_bad(map, end - 1))
  }
}

pub fn CellFlaws.add_addresses(self, edit addresses: List<Int>) {
  spec before = old addresses
  claim addresses.size == before.size + @bad_bytes.count_ones()
  claim every address: Int {
    addresses.has(address) == (before.has(address) or has_bit(@bad_bytes, address - @cell * 16))
  }

  for at in 0..cell_bytes {
    invariant addresses.size == before.size + count_ones(@bad_bytes, at)
    invariant every address: Int {
      addresses.has(address)
        == (before.has(address)
          or (address < @cell * 16 + at and has_bit(@bad_bytes, address - @cell * 16)))
    }

    if ((@bad_bytes >> at) & 1) == 1 { addresses.push(@cell * cell_bytes + at) }
  }
}

// These bytes by cell, in order. They may come in any order, and more than once.
pub fn by_cell(addresses: [Int]) -> List<CellFlaws> {
  claim if every address in addresses { address >= 0 } { groups(result, addresses) }

  spec applies = every address in addresses { address >= 0 }
  in_order = addresses.sorted()
  var grouped = List<CellFlaws>()
  for done, address in in_order {
    invariant if applies { groups(grouped, in_order[..done]) }

    cell = address / cell_bytes
    if grouped.last()?.cell != cell { grouped.push(CellFlaws { cell, bad_bytes: 0 }) }
    grouped[grouped.size - 1].bad_bytes |= u16(1) << (address % cell_bytes)
  }

  grouped
}

// These pages are numbered after the Space's own.
pub fn page_of(space: Space, cell: Int) -> Int { space.pages + cell / row_cells }
pub fn page_limit(space: Space) -> Int { space.pages + space.rows }

// A cell's word in the ledger, and the position of its bits in that word.
fn locate(space: Space, cell: Int) -> (Int, Int) {
  (space.pages * page_words + cell / cells_per_word, (cell % cells_per_word) * cell_bytes)
}

// Adds to a flawed cell's bad bytes. Its page has to be placed.
pub fn add_detail(space: Space, edit ledger: Ledger, flaws: CellFlaws) {
  spec before = space.map(old ledger)
  spec applies = space.is_valid(old ledger) and 0 <= flaws.cell < space.rows * 64
  claim if succeeds and applies {
    ledger.differs_only_in(old ledger, space.pages * 16, (space.pages + space.rows) * 16)
      and space.is_valid(ledger)
      and space.map(ledger).has_cells_of(before)
      and detail(space.map(ledger), flaws.cell) == (detail(before, flaws.cell) | flaws.bad_bytes)
      and every cell: Int {
        cell == flaws.cell or detail(space.map(ledger), cell) == detail(before, cell)
      }
  }

  (word, shift) = locate(space, flaws.cell)
  ledger.set(word, ledger.get(word) | (u64(flaws.bad_bytes) << shift))
  proof if applies {
    spaces.stays_valid(before, space.map(ledger))
    adds_to_one_cell(before, space.map(ledger), flaws.cell, flaws.bad_bytes)
  }
}

fn of_flawed_cell(space: Space, ledger: Ledger, cell: Int) -> u16 {
  spec map = space.map(ledger)
  spec applies = space.is_valid(ledger) and map.is_flawed(cell)
  claim if succeeds and applies { result == bad_bytes(map, cell) }

  proof if applies {
    ledgers.unplaced_is_zero(ledger, space.pages * 16 + cell / 4)
  }

  if ledger.page_address(page_of(space, cell)) is none { return whole_cell }
  (word, shift) = locate(space, cell)
  bits = u16.wrap(ledger.get(word) >> shift)
  if bits == 0 { whole_cell } else { bits }
}

// A bit for each of these cells that's in this row and is flawed.
inline fn flawed_in_row(space: Space, ledger: Ledger, cells: Cells, row: Int) -> u64 {
  spec map = space.map(ledger)
  spec applies = ledger.is_valid() and 0 <= row < space.rows
  claim if succeeds and applies { marks_flawed(map, result, row, cells.start, cells.end) }

  flawed_bits(ledger, row) & cells.mask_in(row)
}

pub fn of_cell(space: Space, ledger: Ledger, cell: Int) -> u16 {
  spec map = space.map(ledger)
  spec applies = space.is_valid(ledger) and 0 <= cell < space.rows * 64
  claim if succeeds and applies { result == bad_bytes(map, cell) }

  flawed = flawed_in_row(space, ledger, Cells.starting(cell, 1), cell / row_cells)
  if flawed == 0 { 0 } else { of_flawed_cell(space, ledger, cell) }
}

// How many bytes of these cells are known to be bad.
pub fn count(space: Space, ledger: Ledger, cells: Cells) -> Int {
  spec map = space.map(ledger)
  spec applies = space.is_valid(ledger) and 0 <= cells.start <= cells.end <= space.rows * 64
  claim if succeeds and applies { result == flaws_between(map, cells.start, cells.end) }

  if cells.count() == 0 { return 0 }

  var total = 0
  for row in cells.first_row()..cells.last_row() + 1 {
    invariant if applies {
      total == flaws_between(map, cells.start, max(cells.start, min(cells.end, row * 64)))
    }

    var flawed = flawed_in_row(space, ledger, cells, row)
    spec var done = max(cells.start, row * 64)
    spec end = min(cells.end, row * 64 + 64)
    while flawed != 0 {
      invariant if applies {
        max(cells.start, row * 64) <= done <= end
          and total == flaws_between(map, cells.start, done)
          and marks_flawed(map, flawed, row, done, end)
      }

      cell = row * row_cells + flawed.trailing_zeros()
      proof if applies {
        takes_next(map, flawed, row, done, end)
        skips_unflawed(map, cells.start, done, cell)
      }

      total += of_flawed_cell(space, ledger, cell).count_ones()
      flawed &= flawed - 1
      spec done = cell + 1
    }

    proof if applies { takes_next(map, flawed, row, done, end) }
  }

  total
}

// Their addresses, in order.
pub fn list(space: Space, ledger: Ledger, cells: Cells) -> List<Int> {
  spec map = space.map(ledger)
  spec applies = space.is_valid(ledger) and 0 <= cells.start <= cells.end <= space.rows * 64
  claim if succeeds and applies { lists(map, result, cells.start, cells.end) }

  var addresses = List<Int>()
  if cells.count() == 0 { return addresses }

  for row in cells.first_row()..cells.last_row() + 1 {
    invariant if applies {
      lists(map, addresses, cells.start, max(cells.start, min(cells.end, row * 64)))
    }

    var flawed = flawed_in_row(space, ledger, cells, row)
    spec var done = max(cells.start, row * 64)
    spec end = min(cells.end, row * 64 + 64)
    while flawed != 0 {
      invariant if applies {
        max(cells.start, row * 64) <= done <= end
          and lists(map, addresses, cells.start, done)
          and marks_flawed(map, flawed, row, done, end)
      }

      cell = row * row_cells + flawed.trailing_zeros()
      spec earlier = addresses
      proof if applies {
        takes_next(map, flawed, row, done, end)
        lists_skip(map, addresses, cells.start, done, cell)
      }

      CellFlaws { cell, bad_bytes: of_flawed_cell(space, ledger, cell) }.add_addresses(
        edit addresses
      )
      proof if applies { lists_one_more(map, earlier, addresses, cells.start, cell) }
      flawed &= flawed - 1
      spec done = cell + 1
    }
  }

  addresses
}

// Whether these are just the known bad bytes of the cells in start..end.
pub spec fn lists(map: CellMap, addresses: [Int], start: Int, end: Int) -> Bool {
  opaque
  addresses.size == flaws_between(map, start, end) and every address: Int {
    addresses.has(address) == (start * 16 <= address < end * 16 and is_known_bad(map, address))
  }
}
