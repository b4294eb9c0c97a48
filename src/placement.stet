// Chooses where a block or a page of bookkeeping goes. Nothing here changes the heap.
part proofs/placement, proofs/flawed_holes

import ./cells { Cells, row_cells }
import ./flaws { flaws_between }
import ./ledger { Ledger }
import ./runs
import ./space as spaces { CellMap, Node, Space, Summary, end_of, flawed_bits, free_bits, start_of }

// `allowance` is the most bad bytes that the block may be given.
pub data Request { cell_count: Int, allowance: Int }

pub spec fn Request.is_valid(self) -> Bool { @cell_count > 0 and @allowance >= 0 }

// Whether these cells are free and enough for the request, with no more flaws than it allows.
pub spec fn suits(map: CellMap, cells: Cells, request: Request) -> Bool {
  cells.end == cells.start + request.cell_count
    and map.is_run(:free, cells.start, cells.end)
    and flaws_between(map, cells.start, cells.end) <= request.allowance
}

pub spec fn has_flaws(map: CellMap, cells: Cells) -> Bool {
  flaws_between(map, cells.start, cells.end) > 0
}

// Whether this place suits, and is flawed if any that suits is. It's only none if no place suits.
pub spec fn is_best(map: CellMap, found: Cells?, request: Request) -> Bool {
  if found is some(home) {
    suits(map, home, request) and every other: Cells {
      if suits(map, other, request) and has_flaws(map, other) { has_flaws(map, home) }
    }
  } else {
    every other: Cells { not suits(map, other, request) }
  }
}

// Whether a block that's now at `home` could have had this hole instead: it was known to be flawed
// beforehand, hasn't turned out to have too many flaws, and hasn't been taken for bookkeeping.
pub spec fn could_have_had(
  before: CellMap,
  map: CellMap,
  home: Cells,
  hole: Cells,
  request: Request,
) -> Bool {
  hole.end == hole.start + request.cell_count
    and has_flaws(before, hole)
    and flaws_between(map, hole.start, hole.end) <= request.allowance
    and every cell in hole.start..hole.end { map.is_free(cell) or home.has(cell) }
}

pub spec fn took_flawed_first(
  before: CellMap,
  map: CellMap,
  home: Cells,
  request: Request,
) -> Bool {
  opaque
  has_flaws(map, home) or every hole: Cells { not could_have_had(before, map, home, hole, request) }
}

// The lowest free place with some flaws but not too many, or else the lowest with none.
pub fn for_block(space: Space, ledger: Ledger, request: Request) -> Cells? {
  spec map = space.map(ledger)
  spec applies = space.is_valid(ledger) and request.is_valid()
  claim if succeeds and applies { is_best(map, result, request) }

  if lowest_flawed(space, ledger, request) is some(home) { return home }
  home = perfect(space, ledger, request.cell_count, :lowest)
  proof if applies { falls_back(map, home, request) }
  home
}

// Pages are kept at the top, where they don't split the blocks' holes.
pub fn for_page(space: Space, ledger: Ledger, cell_count: Int) -> Cells? {
  claim if succeeds and space.is_valid(ledger) and cell_count > 0 {
    is_best_perfect(space.map(ledger), result, cell_count, :highest)
  }

  perfect(space, ledger, cell_count, :highest)
}

pub fn lowest_for_page(space: Space, ledger: Ledger, cell_count: Int) -> Cells? {
  claim if succeeds and space.is_valid(ledger) and cell_count > 0 {
    is_best_perfect(space.map(ledger), result, cell_count, :lowest)
  }

  perfect(space, ledger, cell_count, :lowest)
}

pub type Preference = lowest | highest

// Whether this is the lowest or highest place with `count` perfect cells, or none if there's none.
pub spec fn is_best_perfect(
  map: CellMap,
  found: Cells?,
  count: Int,
  preference: Preference,
) -> Bool {
  if found is some(cells) {
    cells.end == cells.start + count and is_best_start(map, cells.start, count, preference)
  } else {
    every start: Int { not is_perfect_at(map, start, count) }
  }
}

pub spec fn is_perfect_at(map: CellMap, start: Int, count: Int) -> Bool {
  opaque
  map.is_run(:perfect, start, start + count)
}

spec fn is_best_start(map: CellMap, best: Int, count: Int, preference: Preference) -> Bool {
  is_perfect_at(map, best, count) and every start: Int {
    if is_perfect_at(map, start, count) {
      if preference is :lowest { best <= start } else { best >= start }
    }
  }
}

fn perfect(space: Space, ledger: Ledger, count: Int, preference: Preference) -> Cells? {
  spec map = space.map(ledger)
  spec applies = space.is_valid(ledger) and count > 0
  claim if succeeds and applies { is_best_perfect(map, result, count, preference) }

  var node = space.root()
  proof if applies { starts_at_root(map, count, preference) }
  if space.summary(ledger, node).perfect.longest < count { return none }

  while node.level > 0 {
    invariant if applies {
      is_best_under(map, node.level, node.index, count, preference)
    }

    proof if applies { goes_down(map, node.level, node.index, count, preference) }
    (near, far) = match preference {
      :lowest => (node.left(), node.right())
      :highest => (node.right(), node.left())
    }

    near_runs = space.summary(ledger, near).perfect
    if near_runs.longest >= count {
      node = near
      continue
    }

    far_runs = space.summary(ledger, far).perfect
    middle = node.right().start()
    (across, start) = match preference {
      :lowest => (near_runs.last + far_runs.first, middle - near_runs.last)
      :highest => (far_runs.last + near_runs.first, middle + near_runs.first - count)
    }

    if across >= count { return Cells.starting(start, count) }
    node = far
  }

  starts = runs.run_starts(free_bits(ledger, node.index) & ~flawed_bits(ledger, node.index), count)
  offset = match preference {
    :lowest => starts.trailing_zeros()
    :highest => starts.bit_width() - 1
  }

  proof if applies {
    ends_in_row(map, node.index, count, preference, starts, offset)
  }

  Cells.starting(node.start() + offset, count)
}

pub fn lowest_flawed(space: Space, ledger: Ledger, request: Request) -> Cells? {
  spec map = space.map(ledger)
  spec applies = space.is_valid(ledger) and request.cell_count > 0
  claim if succeeds and applies {
    if result is some(home) {
      suits(map, home, request) and has_flaws(map, home)
    } else {
      every other: Cells { not (suits(map, other, request) and has_flaws(map, other)) }
    }
  }

  if request.allowance == 0 { return none }

  proof if applies { searches_from_root(map, request) }
  var search = Search { request }
  search.under(space, ledger, space.root(), space.summary(ledger, space.root()), Margins {})
}

// Tries each free flawed cell in turn as the block's first flaw, and passes over the nodes that
// have none, or no hole that's large enough. It keeps its last count, since the places tried
// overlap.
type Search { request: Request, counted: Cells = Cells { start: 0, end: 0 }, flaw_count: Int = 0 }

// How far a block can reach past the ends of a stretch that has its first flaw.
data Margins { perfect_before: Int = 0, free_after: Int = 0 }

fn Search.under(
  edit self,
  space: Space,
  ledger: Ledger,
  node: Node,
  summary: Summary,
  margins: Margins,
) -> Cells? {
  spec map = space.map(ledger)
  spec start = start_of(node.level, node.index)
  spec end = end_of(node.level, node.index)
  spec applies = space.is_valid(ledger)
    and map.can_visit(node.level, node.index)
    and summary == map.summary(node.level, node.index)
    and are_exact(map, margins, start, end)
    and (old self).is_ready(map, start)
  decreases node.level
  claim @request == old @request
  claim if succeeds and applies { @has_searched(map, result, start, end) }

  proof if applies {
    may_pass_over(map, @request, node.level, node.index, margins)
  }

  if not summary.has_free_flaw { return none }
  if largest_hole(summary.free, node.span(), margins) < @request.cell_count { return none }
  if node.level <= 0 { return @in_row(space, ledger, node.index, margins) }

  (left, right) = (space.summary(ledger, node.left()), space.summary(ledger, node.right()))
  half = node.left().span()
  free_after = extended(right.free.first, half, margins.free_after)
  perfect_before = extended(left.perfect.last, half, margins.perfect_before)
  proof if applies {
    margins_of_halves(map, node.level, node.index, margins, perfect_before, free_after)
  }

  @under(space, ledger, node.left(), left, Margins { ..margins, free_after })
    else @under(space, ledger, node.right(), right, Margins { ..margins, perfect_before })
}

// A run that fills its whole span goes on into the margin.
fn extended(run: Int, span: Int, margin: Int) -> Int {
  if run == span { run + margin } else { run }
}

fn largest_hole(free: runs.Runs, span: Int, margins: Margins) -> Int {
  first = margins.perfect_before + extended(free.first, span, margins.free_after)
  max(max(first, free.longest), free.last + margins.free_after)
}

fn Search.in_row(edit self, space: Space, ledger: Ledger, row: Int, margins: Margins) -> Cells? {
  spec map = space.map(ledger)
  spec applies = space.is_valid(ledger)
    and 0 <= row < space.rows
    and are_exact(map, margins, row * 64, row * 64 + 64)
    and (old self).is_ready(map, row * 64)
  claim @request == old @request
  claim if succeeds and applies { @has_searched(map, result, row * 64, row * 64 + 64) }

  (free, flawed) = (free_bits(ledger, row), flawed_bits(ledger, row))
  count = @request.cell_count
  var untried = free & flawed
  spec var done = row * 64
  proof if applies { spaces.row_bits(map, row) }

  while untried != 0 {
    invariant if applies {
      row * 64 <= done <= row * 64 + 64
        and marks_untried(map, untried, row, done)
        and @has_searched(map, none, row * 64, done)
    }

    proof if applies { tries_next(map, @request, untried, row, done) }
    at = untried.trailing_zeros()
    untried &= untried - 1

    // Starting as early as it can, the block meets the fewest of the flaws that follow this one.
    obstacles_before = (~free | flawed) & ((u64(1) << at) - 1)
    reach = extended(at - obstacles_before.bit_width(), at, margins.perfect_before)
    before = min(reach, count - 1)
    onward = extended((~(free >> at)).trailing_zeros(), row_cells - at, margins.free_after)
    cell = row * row_cells + at
    proof if applies {
      reaches_back(map, row, at, margins, obstacles_before, reach)
      reaches_on(map, row, at, margins, (~(free >> at)).trailing_zeros(), onward)
      earliest_is_best(map, @request, cell, reach, onward)
      spaces.only_real_cells(map)
    }

    if before + onward >= count
        and @tolerates(space, ledger, Cells.starting(cell, count - before)) {
      return Cells.starting(cell - before, count)
    }

    spec done = cell + 1
  }

  proof if applies { tries_next(map, @request, untried, row, done) }
  none
}

// Both ends of `cells` only move up from one call to the next.
fn Search.tolerates(edit self, space: Space, ledger: Ledger, cells: Cells) -> Bool {
  spec map = space.map(ledger)
  spec applies = space.is_valid(ledger)
    and map.has_cells(cells)
    and (old self).has_count(map)
    and old @counted.start <= cells.start
    and old @counted.end <= cells.end
  claim @request == old @request
  claim if succeeds and applies {
    result == (flaws_between(map, cells.start, cells.end) <= @request.allowance)
      and @has_count(map)
      and @counted.start == cells.start
      and @counted.end <= cells.end
  }

  if cells.start < @counted.end {
    @flaw_count -= flaws.count(space, ledger, Cells { start: @counted.start, end: cells.start })
    @counted.start = cells.start
  } else {
    @flaw_count = 0
    @counted = Cells.starting(cells.start, 0)
  }

  while @counted.end < cells.end and @flaw_count <= @request.allowance {
    invariant if applies {
      @has_count(map) and @counted.start == cells.start and @counted.end <= cells.end
    }

    end = min(cells.end, (@counted.end + 1).round_up(row_cells))
    @flaw_count += flaws.count(space, ledger, Cells { start: @counted.end, end })
    @counted.end = end
  }

  proof if applies { flaws.splits(map, cells.start, @counted.end, cells.end) }
  @flaw_count <= @request.allowance
}
