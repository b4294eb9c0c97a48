// Which cells are free and which have a known flaw, kept in the first words of the ledger.
//
// Each row has two bitmaps. Above the rows is a binary tree that sums up their runs of free cells,
// so that a search can pass over any part that has no room. Its size is fixed, so freeing a cell or
// marking one as flawed never needs memory, and neighboring holes merge by themselves.
part proofs/space, proofs/summaries

import ./cells { Cells, row_cells }
import ./ledger { Ledger, Words, page_words }
import ./runs { Runs }

// Level 0 is the rows themselves.
pub data Node { level: Int, index: Int }

pub fn Node.span(self) -> Int {
  claim result == span_at(@level)

  row_cells << @level
}

pub fn Node.start(self) -> Int {
  claim result == start_of(@level, @index)

  @index * @span()
}

pub fn Node.left(self) -> Node { Node { level: @level - 1, index: @index * 2 } }
pub fn Node.right(self) -> Node { Node { level: @level - 1, index: @index * 2 + 1 } }
fn Node.sibling(self) -> Node { Node { level: @level, index: @index ^ 1 } }
fn Node.parent(self) -> Node { Node { level: @level + 1, index: @index >> 1 } }

// The free cells under a node. `perfect` leaves out those that are flawed.
pub data Summary { perfect: Runs = Runs {}, free: Runs = Runs {}, has_free_flaw: Bool = false }

inline fn Summary.followed_by(self, next: Summary, span: Int) -> Summary {
  Summary {
    perfect: @perfect.followed_by(next.perfect, span),
    free: @free.followed_by(next.free, span),
    has_free_flaw: @has_free_flaw or next.has_free_flaw,
  }
}

// A node has a word for `perfect` and one for `free`, each with three lengths. The first also has
// the flag, and without that the two are the same, so the second is neither written nor read. Nodes
// that span too many cells for this have two more words, for the lengths' high bits.
const length_bits = 21
const length_mask = (1 << length_bits) - 1
const free_flaw_flag: u64 = 1 << 63
const first_wide_level = 15

fn words_per_node(level: Int) -> Int {
  if level < first_wide_level { 2 } else { 4 }
}

inline fn pack(lengths: Runs, shift: Int) -> u64 {
  first = (lengths.first >> shift) & length_mask
  last = (lengths.last >> shift) & length_mask
  longest = (lengths.longest >> shift) & length_mask
  u64(first | (last << length_bits) | (longest << (2 * length_bits)))
}

inline fn unpack_runs(low: u64, high: u64) -> Runs {
  Runs { first: unpack(low, high, 0), last: unpack(low, high, 1), longest: unpack(low, high, 2) }
}

inline fn unpack(low: u64, high: u64, field: Int) -> Int {
  shift = field * length_bits
  Int((low >> shift) & length_mask) | (Int((high >> shift) & length_mask) << length_bits)
}

data Level { first_word: Int, nodes: Int }

pub type Space {
  levels: List<Level>,
  pub readonly rows: Int,
  pub readonly pages: Int,
  pub readonly free_cells: Int = 0,
}

// What proofs see of a Space and its ledger.
pub spec type CellMap { levels: List<Level>, pub rows: Int, pub pages: Int, pub words: Words }

pub spec fn Space.is_laid_out(self) -> Bool { is_layout(@levels, @rows, @pages) }

pub spec fn Space.map(self, ledger: Ledger) -> CellMap {
  CellMap { levels: @levels, rows: @rows, pages: @pages, words: ledger.words }
}

pub spec fn CellMap.is_free(self, cell: Int) -> Bool {
  opaque
  0 <= cell < @rows * 64 and has_bit(@words.at(2 * (cell / 64)), cell % 64)
}

pub spec fn CellMap.is_flawed(self, cell: Int) -> Bool {
  opaque
  0 <= cell < @rows * 64 and has_bit(@words.at(2 * (cell / 64) + 1), cell % 64)
}

// A perfect cell is one that's free and isn't flawed.
pub spec type Kind = free | perfect

pub spec fn CellMap.is_kind(self, kind: Kind, cell: Int) -> Bool {
  @is_free(cell) and (kind is :free or not @is_flawed(cell))
}

pub spec fn CellMap.is_run(self, kind: Kind, start: Int, end: Int) -> Bool {
  every cell in start..end { @is_kind(kind, cell) }
}

// Whether the tree agrees with the rows.
pub spec fn CellMap.is_valid(self) -> Bool {
  opaque
  @is_laid_out() and @is_fresh_except(0, 0, 0, 0)
}

pub spec fn Space.is_valid(self, ledger: Ledger) -> Bool {
  ledger.is_valid() and @map(ledger).is_valid()
}

// Whether it's still valid, and only its own words have changed since `before`.
pub spec fn Space.only_changed_map(self, before: Ledger, ledger: Ledger) -> Bool {
  @map(ledger).is_valid() and ledger.differs_only_in(before, 0, @pages * page_words)
}

// No cell is free at first, which is what pages of zeros say.
pub fn Space.new(cell_count: Int) -> Space {
  require 0 < cell_count <= 1 << 28
  claim result.rows == cell_count.ceil_div(64), result.pages > 0
  claim result.is_laid_out()

  rows = cell_count.ceil_div(row_cells)
  var levels = List<Level>(), words = 0, nodes = rows
  loop {
    invariant levels.size <= 22 and 1 <= nodes <= (1 << 22) >> levels.size
    invariant words >= 0 and are_stacked(levels, words)
    invariant if levels.size == 0 {
      nodes == rows and words == 0
    } else {
      nodes == (levels[levels.size - 1].nodes + 1) / 2
        and levels[0].nodes == rows
        and levels[0].first_word == 0
    }

    prove if nodes > 1 {
      levels.size < 22 and (nodes + 1) / 2 <= (1 << 22) >> (levels.size + 1)
    } by {
      cases levels.size
    }

    levels.push(Level { first_word: words, nodes })
    words += nodes * words_per_node(levels.size - 1)
    if nodes == 1 {
      return Space { levels, rows, pages: words.ceil_div(page_words) }
    }

    nodes = nodes.ceil_div(2)
  }
}

pub fn Space.root(self) -> Node { Node { level: @levels.size - 1, index: 0 } }

pub fn free_bits(ledger: Ledger, row: Int) -> u64 { ledger.get(2 * row) }
pub fn flawed_bits(ledger: Ledger, row: Int) -> u64 { ledger.get(2 * row + 1) }

// The first run of free cells from this one on, as far as its row goes.
pub fn next_free_in_row(ledger: Ledger, cell: Int) -> Cells? {
  ahead = free_bits(ledger, cell / row_cells) >> (cell % row_cells)
  if ahead == 0 { return none }
  gap = ahead.trailing_zeros()
  Cells.starting(cell + gap, (~(ahead >> gap)).trailing_zeros())
}

pub fn Space.are_free(self, ledger: Ledger, cells: Cells) -> Bool {
  spec map = @map(ledger)
  spec applies = ledger.is_valid() and 0 <= cells.start < cells.end <= @rows * 64
  claim if succeeds and applies {
    result == every cell in cells.start..cells.end { map.is_free(cell) }
  }

  for row in cells.first_row()..cells.last_row() + 1 {
    invariant if applies {
      every cell in cells.start..cells.end { cell >= row * 64 or map.is_free(cell) }
    }

    proof if applies { row_bits(map, row) }

    if (~free_bits(ledger, row) & cells.mask_in(row)) != 0 { return false }
  }

  true
}

pub fn Space.summary(self, ledger: Ledger, node: Node) -> Summary {
  spec map = @map(ledger)
  claim if succeeds and ledger.is_valid() and map.is_laid_out() and node.index >= 0 {
    result == map.summary(node.level, node.index)
  }

  if node.index >= @levels[node.level].nodes { return Summary {} }
  if node.level == 0 {
    return row_summary(free_bits(ledger, node.index), flawed_bits(ledger, node.index))
  }

  at = @first_word(node)
  word = ledger.get(at)
  perfect = load_runs(ledger, node, at, word)
  if (word & free_flaw_flag) == 0 { return Summary { perfect, free: perfect } }
  Summary {
    perfect,
    free: load_runs(ledger, node, at + 1, ledger.get(at + 1)),
    has_free_flaw: true,
  }
}

fn row_summary(free: u64, flawed: u64) -> Summary {
  perfect = Runs.of_word(free & ~flawed)
  if (free & flawed) == 0 { return Summary { perfect, free: perfect } }
  Summary { perfect, free: Runs.of_word(free), has_free_flaw: true }
}

inline fn load_runs(ledger: Ledger, node: Node, at: Int, low: u64) -> Runs {
  high = if node.level < first_wide_level { 0 } else { ledger.get(at + 2) }
  unpack_runs(low, high)
}

inline fn store_runs(edit ledger: Ledger, node: Node, at: Int, lengths: Runs, flag: u64) {
  ledger.set(at, pack(lengths, 0) | flag)
  if node.level >= first_wide_level { ledger.set(at + 2, pack(lengths, length_bits)) }
}

fn Space.store(self, edit ledger: Ledger, node: Node, summary: Summary) {
  spec before = @map(old ledger)
  spec applies = (old ledger).is_valid()
    and before.is_laid_out()
    and node.level > 0
    and before.has_node(node.level, node.index)
    and fits(summary, span_at(node.level))
  claim if succeeds and applies {
    @only_changed_tree(old ledger, ledger)
      and @map(ledger).summary(node.level, node.index) == summary
      and @map(ledger).has_other_nodes_of(before, node.level, node.index)
  }

  at = @first_word(node)
  flag = if summary.has_free_flaw { free_flaw_flag } else { 0 }
  store_runs(edit ledger, node, at, summary.perfect, flag)
  if summary.has_free_flaw { store_runs(edit ledger, node, at + 1, summary.free, 0) }
  proof if applies {
    unpacks(summary.perfect, flag, node.level)
    unpacks(summary.free, 0, node.level)
    prove @map(ledger).summary(node.level, node.index) == summary
    other_nodes_stay(before, @map(ledger), node.level, node.index)
  }
}

fn Space.first_word(self, node: Node) -> Int {
  @levels[node.level].first_word + node.index * words_per_node(node.level)
}

pub fn Space.occupy(edit self, edit ledger: Ledger, cells: Cells) {
  spec before = (old self).map(old ledger)
  spec applies = (old self).is_valid(old ledger) and before.has_cells(cells)
  claim if succeeds and applies {
    @only_changed_map(old ledger, ledger) and every cell: Int {
      @map(ledger).is_free(cell) == (before.is_free(cell) and not cells.has(cell))
        and @map(ledger).is_flawed(cell) == before.is_flawed(cell)
    }
  }

  for row in cells.first_row()..cells.last_row() + 1 {
    invariant if applies {
      ledger.differs_only_in(old ledger, 2 * cells.first_row(), 2 * row)
        and @map(ledger).has_set_free(before, cells, row, false)
    }

    spec earlier = @map(ledger)
    (free, wanted) = (free_bits(ledger, row), cells.mask_in(row))
    if (free & wanted) != wanted { panic("a cell can't have two owners") }
    ledger.set(2 * row, free & ~wanted)
    proof if applies {
      sets_one_more_row(before, earlier, @map(ledger), cells, row, false)
    }
  }

  @free_cells -= cells.count()
  proof if applies { only_rows_changed(before, @map(ledger), cells) }
  @refresh(edit ledger, cells)
}

pub fn Space.release(edit self, edit ledger: Ledger, cells: Cells) {
  spec before = (old self).map(old ledger)
  spec applies = (old self).is_valid(old ledger) and before.has_cells(cells)
  claim if succeeds and applies {
    @only_changed_map(old ledger, ledger) and every cell: Int {
      @map(ledger).is_free(cell) == (before.is_free(cell) or cells.has(cell))
        and @map(ledger).is_flawed(cell) == before.is_flawed(cell)
    }
  }

  for row in cells.first_row()..cells.last_row() + 1 {
    invariant if applies {
      ledger.differs_only_in(old ledger, 2 * cells.first_row(), 2 * row)
        and @map(ledger).has_set_free(before, cells, row, true)
    }

    spec earlier = @map(ledger)
    ledger.set(2 * row, free_bits(ledger, row) | cells.mask_in(row))
    proof if applies {
      sets_one_more_row(before, earlier, @map(ledger), cells, row, true)
    }
  }

  @free_cells += cells.count()
  proof if applies { only_rows_changed(before, @map(ledger), cells) }
  @refresh(edit ledger, cells)
}

pub fn Space.mark_flawed(self, edit ledger: Ledger, cell: Int) {
  spec before = @map(old ledger)
  spec applies = @is_valid(old ledger) and 0 <= cell < @rows * 64
  claim if succeeds and applies {
    @only_changed_map(old ledger, ledger) and every other: Int {
      @map(ledger).is_free(other) == before.is_free(other)
        and @map(ledger).is_flawed(other) == (before.is_flawed(other) or other == cell)
    }
  }

  cells = Cells.starting(cell, 1)
  row = cells.first_row()
  ledger.set(2 * row + 1, flawed_bits(ledger, row) | cells.mask_in(row))
  proof if applies {
    flaws_one_cell(before, @map(ledger), cell, cells.mask_in(row))
    only_rows_changed(before, @map(ledger), cells)
  }

  @refresh(edit ledger, cells)
}

// Brings the nodes above these cells up to date.
fn Space.refresh(self, edit ledger: Ledger, cells: Cells) {
  spec before = @map(old ledger)
  spec applies = (old ledger).is_valid()
    and before.is_laid_out()
    and before.has_cells(cells)
    and before.is_fresh_above(0, cells.start / 64, (cells.end - 1) / 64)
  claim if succeeds and applies {
    @only_changed_map(old ledger, ledger) and @map(ledger).has_cells_of(before)
  }

  var level = 0, first = cells.first_row(), last = cells.last_row()
  while first != last {
    invariant if applies {
      @only_changed_tree(old ledger, ledger)
        and first <= last
        and before.has_node(level, first)
        and before.has_node(level, last)
        and @map(ledger).is_fresh_above(level, first, last)
    }

    proof if applies { moves_up(@map(ledger), level, first, last) }
    (level, first, last) = (level + 1, first / 2, last / 2)
    for index in first..last + 1 {
      invariant if applies {
        @only_changed_tree(old ledger, ledger)
          and @map(ledger).is_fresh_except(level, first, index, last + 1)
      }

      spec earlier = @map(ledger)
      node = Node { level, index }
      (left, right) = (@summary(ledger, node.left()), @summary(ledger, node.right()))
      proof if applies { children_fit(earlier, level, first, index, last + 1, index) }
      @store(edit ledger, node, left.followed_by(right, node.left().span()))
      proof if applies {
        one_more_is_fresh(earlier, @map(ledger), level, first, index, last + 1)
      }
    }
  }

  @refresh_ancestors(edit ledger, Node { level, index: first })
  proof if applies { cells_stay(before, @map(ledger)) }
}

fn Space.refresh_ancestors(self, edit ledger: Ledger, changed: Node) {
  spec before = @map(old ledger)
  spec applies = (old ledger).is_valid()
    and before.is_laid_out()
    and before.has_node(changed.level, changed.index)
    and before.is_fresh_above(changed.level, changed.index, changed.index)
  claim if succeeds and applies {
    @only_changed_tree(old ledger, ledger) and @map(ledger).is_valid()
  }

  var node = changed, summary = @summary(ledger, changed)
  for level in changed.level..@root().level {
    invariant if applies {
      @only_changed_tree(old ledger, ledger)
        and node.level == level
        and before.has_node(level, node.index)
        and summary == @map(ledger).summary(level, node.index)
        and @map(ledger).is_fresh_above(level, node.index, node.index)
    }

    spec earlier = @map(ledger)
    spec child = node.index
    spec parent = node.index / 2
    prove if applies {
      node.sibling().index == if node.index % 2 == 0 { node.index + 1 } else { node.index - 1 }
    }

    proof if applies {
      children_fit(earlier, level + 1, parent, parent, parent + 1, parent)
    }

    other = @summary(ledger, node.sibling())
    (left, right) = if node.index % 2 == 0 { (summary, other) } else { (other, summary) }
    summary = left.followed_by(right, node.span())
    node = node.parent()
    prove if applies { earlier.is_join(summary, level + 1, parent) }
    if summary == @summary(ledger, node) {
      proof if applies { ends_fresh(earlier, level, child) }
      return
    }

    @store(edit ledger, node, summary)
    proof if applies {
      one_more_is_fresh(earlier, @map(ledger), level + 1, parent, parent, parent + 1)
    }
  }
}
