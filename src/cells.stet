// Memory is handed out in cells. A row is the cells that one word of a bitmap describes.
import ./runs

pub const cell_bytes = 16
pub const row_cells = 64

// The cells in start..end.
pub data Cells { start: Int, end: Int }

// The cells that hold any of these bytes.
pub fn Cells.covering(address: Int, size: Int) -> Cells {
  Cells { start: address / cell_bytes, end: (address + size).ceil_div(cell_bytes) }
}

pub fn Cells.starting(start: Int, count: Int) -> Cells { Cells { start, end: start + count } }

pub spec fn Cells.has(self, cell: Int) -> Bool { @start <= cell < @end }

pub fn Cells.count(self) -> Int { @end - @start }
pub fn Cells.address(self) -> Int { @start * cell_bytes }
pub fn Cells.byte_count(self) -> Int { @count() * cell_bytes }
pub fn Cells.first_row(self) -> Int { @start / row_cells }
pub fn Cells.last_row(self) -> Int { (@end - 1) / row_cells }

// The bits that stand for these cells in one of their rows.
pub fn Cells.mask_in(self, row: Int) -> u64 {
  claim every at in 0..64 { has_bit(result, at) == @has(row * 64 + at) }

  row_start = row * row_cells
  runs.mask(max(@start - row_start, 0), min(@end - row_start, row_cells))
}

// Whether the `size` bytes from `start` on include any of these.
pub fn has_any(start: Int, size: Int, sorted_addresses: [Int]) -> Bool {
  next = sorted_addresses.get(sorted_addresses.partition_point(address => address < start))
  next is some(address) and address < start + size
}
