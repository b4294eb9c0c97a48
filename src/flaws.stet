// Which bytes of each flawed cell are bad.
//
// A row gets a page for this when it first needs one, with a bit for each byte. A flawed cell that
// has no bits there counts as wholly bad. So a dead stretch needs no pages, and a fault is never
// forgotten for lack of room.
import ./cells { Cells, cell_bytes, row_cells }
import ./ledger { Ledger, page_words }
import ./space { Space, flawed_bits }

pub const whole_cell: u16 = 0xffff
const cells_per_word = 4

// Bit i of `bad_bytes` stands for the cell's byte i.
pub data CellFlaws { cell: Int, bad_bytes: u16 }

pub fn CellFlaws.add_addresses(self, edit addresses: List<Int>) {
  for at in 0..cell_bytes {
    if ((@bad_bytes >> at) & 1) == 1 { addresses.push(@cell * cell_bytes + at) }
  }
}

// These pages are numbered after the Space's own.
pub fn page_of(space: Space, cell: Int) -> Int { space.pages + cell / row_cells }
pub fn page_limit(space: Space) -> Int { space.pages + space.rows }

// A cell's word in the ledger, and the position of its bits in that word.
fn locate(space: Space, cell: Int) -> (Int, Int) {
  (space.pages * page_words + cell / cells_per_word, (cell % cells_per_word) * cell_bytes)
}

// Adds to a flawed cell's bad bytes. Its page has to be placed.
pub fn add_detail(space: Space, edit ledger: Ledger, flaws: CellFlaws) {
  (word, shift) = locate(space, flaws.cell)
  ledger.set(word, ledger.get(word) | (u64(flaws.bad_bytes) << shift))
}

fn of_flawed_cell(space: Space, ledger: Ledger, cell: Int) -> u16 {
  if ledger.page_address(page_of(space, cell)) is none { return whole_cell }
  (word, shift) = locate(space, cell)
  detail = u16.wrap(ledger.get(word) >> shift)
  if detail == 0 { whole_cell } else { detail }
}

fn each_flawed(space: Space, ledger: Ledger, cells: Cells, visit: fn(CellFlaws)) {
  if cells.count() == 0 { return }
  for row in cells.first_row()..=cells.last_row() {
    var flawed = flawed_bits(ledger, row) & cells.mask_in(row)
    while flawed != 0 {
      cell = row * row_cells + flawed.trailing_zeros()
      visit(CellFlaws { cell, bad_bytes: of_flawed_cell(space, ledger, cell) })
      flawed &= flawed - 1
    }
  }
}

pub fn of_cell(space: Space, ledger: Ledger, cell: Int) -> u16 {
  var bad_bytes: u16 = 0
  each_flawed(space, ledger, Cells.starting(cell, 1), flaws => { bad_bytes = flaws.bad_bytes })
  bad_bytes
}

// How many bytes of these cells are known to be bad.
pub fn count(space: Space, ledger: Ledger, cells: Cells) -> Int {
  var total = 0
  each_flawed(space, ledger, cells, flaws => { total += flaws.bad_bytes.count_ones() })
  total
}

// Their addresses, in order.
pub fn list(space: Space, ledger: Ledger, cells: Cells) -> List<Int> {
  var addresses = List<Int>()
  each_flawed(space, ledger, cells, flaws => flaws.add_addresses(edit addresses))
  addresses
}
