// A scratch copy of the free space, on which moves can be tried and taken back.
//
// It chooses the same places as placement.stet. One plan may try millions of moves, and the ledger
// is too slow for that. A write to the ledger could also fail, and so stop the heap.
import ./ceilings { Attempt, Ceiling, Ceilings, Miss }
import ./cells { Cells, row_cells }
import ./flaws as known
import ./ledger { Ledger }
import ./placement { Request }
import ./runs { Runs }
import ./space { Space, flawed_bits, free_bits }

// `below` is how many known bad bytes are in lower cells, and `through` adds this cell's.
pub data FlawedCell { cell: Int, below: Int, through: Int }

data Row { free: u64, flawed: u64 }

fn Row.perfect(self) -> u64 { @free & ~@flawed }

data Change { row: Int, free_before: u64 }

pub type Sketch {
  // There's an extra one with nothing free, so that every run ends inside a row.
  rows: List<Row>,
  // In order of address, whether or not they're free.
  pub readonly flawed: List<FlawedCell>,
  // A spot is a row in which a perfect place starts.
  perfect_ceilings: Ceilings,
  // A spot is the first flawed cell of a place.
  flawed_ceilings: Ceilings,
  changes: List<Change> = [],
}

pub fn Sketch.new(space: Space, ledger: Ledger) -> Sketch {
  var rows = List.filled(space.rows + 1, Row { free: 0, flawed: 0 }), flawed = List<FlawedCell>()
  for row in 0..space.rows {
    rows[row] = Row { free: free_bits(ledger, row), flawed: flawed_bits(ledger, row) }
    var unlisted = rows[row].flawed
    while unlisted != 0 {
      (cell, below) = (row * row_cells + unlisted.trailing_zeros(), flawed.last()?.through else 0)
      through = below + known.of_cell(space, ledger, cell).count_ones()
      flawed.push(FlawedCell { cell, below, through })
      unlisted &= unlisted - 1
    }
  }

  perfect_ceilings = Ceilings(space.rows, rows.size)
  flawed_ceilings = Ceilings(flawed.size, rows.size)
  Sketch { rows, flawed, perfect_ceilings, flawed_ceilings }
}

// Some of the cells may be occupied already.
pub fn Sketch.occupy(edit self, cells: Cells) {
  for row in cells.first_row()..=cells.last_row() {
    @changes.push(Change { row, free_before: @rows[row].free })
    @rows[row].free &= ~cells.mask_in(row)
  }
}

pub fn Sketch.release(edit self, cells: Cells) {
  for row in cells.first_row()..=cells.last_row() {
    @changes.push(Change { row, free_before: @rows[row].free })
    @set_free(row, @rows[row].free | cells.mask_in(row))
  }
}

// Takes back every change.
pub fn Sketch.rewind(edit self) {
  while @changes.pop() is some(change) { @set_free(change.row, change.free_before) }
}

fn Sketch.set_free(edit self, row: Int, free: u64) {
  if (free & ~@rows[row].free) != 0 {
    @perfect_ceilings.open_row(row)
    @flawed_ceilings.open_row(row)
  }

  @rows[row].free = free
}

// The lowest free place with some flaws but not too many, or else the lowest with none.
pub fn Sketch.for_block(edit self, request: Request) -> Cells? {
  @lowest_flawed(request) else @lowest_perfect(request.cell_count)
}

pub fn Sketch.lowest_perfect(edit self, cell_count: Int) -> Cells? {
  var reached = 0
  @perfect_ceilings.search(
    Request { cell_count, allowance: 0 },
    row => try_row(@rows, row, cell_count, edit reached),
    _ => Ceiling { cell_count: Int.max_value() },
  )
}

// Looks for a perfect place that starts in this row. `reached` is how far the search has followed a
// run, so that a long one is only followed once.
fn try_row(rows: [Row], row: Int, count: Int, edit reached: Int) -> Attempt {
  (bits, row_start, row_end) = (rows[row].perfect(), row * row_cells, (row + 1) * row_cells)
  starts = if count <= row_cells { runs.run_starts(bits, count) } else { 0 }
  if starts != 0 {
    return :found(Cells.starting(row_start + starts.trailing_zeros(), count))
  }

  lengths = Runs.of_word(bits)
  start = row_end - lengths.last
  if lengths.last == 0 {
    return :missed(Miss { ceiling: Ceiling { cell_count: lengths.longest }, walls: [row_start; 2] })
  }

  reached = run_end(rows, max(row_end, reached), start + count, one => one.perfect())
  if reached == start + count { return :found(Cells.starting(start, count)) }
  ceiling = Ceiling { cell_count: max(lengths.longest, reached - start) }
  :missed(Miss { ceiling, walls: [row_start, reached] })
}

pub fn Sketch.lowest_flawed(edit self, request: Request) -> Cells? {
  if request.allowance == 0 { return none }

  var reached = 0
  @flawed_ceilings.search(
    request,
    at => try_flaw(@rows, @flawed, at, request, edit reached),
    at => best_case(@flawed, at, request.allowance),
  )
}

// Looks for a place whose first flawed cell is this one. Starting as early as it can, the block
// meets the fewest of the flaws that follow.
fn try_flaw(
  rows: [Row],
  flawed: [FlawedCell],
  at: Int,
  request: Request,
  edit reached: Int,
) -> Attempt {
  first = flawed[at]
  earliest = max(after_previous(flawed, at), first.cell + 1 - request.cell_count)
  start = free_start(rows, first.cell, earliest)
  place = Cells.starting(start, request.cell_count)
  excess = first_excess(flawed[at..], request.allowance)
  limit = min(place.end, excess?.cell else place.end)
  reached = run_end(rows, max(first.cell, reached), limit, one => one.free)
  if reached == place.end { return :found(place) }

  var ceiling = Ceiling { cell_count: if reached == first.cell { 0 } else { reached - start } }
  if excess is some(one) and one.cell == reached {
    ceiling.until_allowance = one.through - first.below
  }

  :missed(Miss { ceiling, walls: [max(start - 1, 0), reached] })
}

// What could fit with this as its first flawed cell, if every cell were free.
fn best_case(flawed: [FlawedCell], at: Int, allowance: Int) -> Ceiling {
  excess = first_excess(flawed[at..], allowance) else return Ceiling { cell_count: Int.max_value() }
  Ceiling {
    cell_count: if excess == flawed[at] { 0 } else { excess.cell - after_previous(flawed, at) },
    until_allowance: excess.through - flawed[at].below,
  }
}

fn after_previous(flawed: [FlawedCell], at: Int) -> Int {
  if at == 0 { 0 } else { flawed[at - 1].cell + 1 }
}

// The cell that takes the count of these cells' bad bytes past the allowance.
inline fn first_excess(flawed: [FlawedCell], allowance: Int) -> FlawedCell? {
  near = flawed.first_items(allowance + 1)
  near.get(near.partition_point(one => one.through - near[0].below <= allowance))
}

// Where the run of cells from `start` on ends, or `limit` if that comes first.
inline fn run_end(rows: [Row], start: Int, limit: Int, bits_of: fn(Row) -> u64) -> Int {
  var end = start
  while end < limit {
    length = (~(bits_of(rows[end / row_cells]) >> (end % row_cells))).trailing_zeros()
    if length == 0 { break }
    end += length
  }

  min(end, limit)
}

// Where the free cells just below `end` start, or `limit` if they go on below that.
fn free_start(rows: [Row], end: Int, limit: Int) -> Int {
  var start = end
  while start > limit {
    (row, at) = ((start - 1) / row_cells, (start - 1) % row_cells)
    length = (~(rows[row].free <<% (row_cells - 1 - at))).leading_zeros()
    if length == 0 { break }
    start -= length
  }

  max(start, limit)
}

// The highest perfect place.
pub fn Sketch.for_page(edit self, cell_count: Int) -> Cells? {
  require 1 <= cell_count <= row_cells

  lowest = try @lowest_perfect(cell_count)
  for row in reverse lowest.first_row()..@rows.size - 1 {
    (bits, above) = (@rows[row].perfect(), (~@rows[row + 1].perfect()).trailing_zeros())
    if (~bits).leading_zeros() + above >= cell_count {
      return Cells.starting((row + 1) * row_cells + above - cell_count, cell_count)
    }

    starts = runs.run_starts(bits, cell_count)
    if starts != 0 {
      return Cells.starting(row * row_cells + starts.bit_width() - 1, cell_count)
    }
  }

  panic("the lowest place is among those that were tried")
}
