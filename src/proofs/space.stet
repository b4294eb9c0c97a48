// What it means for the tree to agree with the rows, and why each change keeps it so.
part of space

// How many cells a node at this level spans.
pub spec fn span_at(level: Int) -> Int {
  opaque

  claim result >= 64

  if level <= 0 { 64 } else { 64 << level }
}

spec fn end_word(levels: [Level], level: Int) -> Int {
  require 0 <= level < levels.size

  levels[level].first_word
    + if level < first_wide_level { 2 * levels[level].nodes } else { 4 * levels[level].nodes }
}

// Each level has half the nodes of the one below, and its words come after that one's.
spec fn are_stacked(levels: [Level], words: Int) -> Bool {
  every level in 0..levels.size {
    levels[level].first_word >= 0
      and 1 <= levels[level].nodes <= 1 << 22
      and end_word(levels, level) <= words
      and (level == 0 or levels[level].nodes == (levels[level - 1].nodes + 1) / 2)
      and every below in 0..level { end_word(levels, below) <= levels[level].first_word }
  }
}

spec fn is_layout(levels: [Level], rows: Int, pages: Int) -> Bool {
  1 <= levels.size <= 23
    and levels[0].first_word == 0
    and levels[0].nodes == rows
    and levels[levels.size - 1].nodes == 1
    and are_stacked(levels, pages * page_words)
}

pub spec fn CellMap.is_laid_out(self) -> Bool { is_layout(@levels, @rows, @pages) }

pub spec fn CellMap.has_layout_of(self, other: CellMap) -> Bool {
  identical(@levels, other.levels) and @rows == other.rows and @pages == other.pages
}

pub spec fn CellMap.height(self) -> Int { @levels.size }

pub spec fn CellMap.has_node(self, level: Int, index: Int) -> Bool {
  0 <= level < @levels.size and 0 <= index < @levels[level].nodes
}

pub spec fn CellMap.has_cells(self, cells: Cells) -> Bool {
  0 <= cells.start < cells.end <= @rows * 64
}

pub spec fn CellMap.has_cells_of(self, other: CellMap) -> Bool {
  every cell: Int {
    @is_free(cell) == other.is_free(cell) and @is_flawed(cell) == other.is_flawed(cell)
  }
}

spec fn CellMap.first_word(self, level: Int, index: Int) -> Int {
  require 0 <= level < @levels.size

  @levels[level].first_word + if level < first_wide_level { 2 * index } else { 4 * index }
}

spec fn CellMap.runs_at(self, level: Int, at: Int) -> Runs {
  unpack_runs(@words.at(at), if level < first_wide_level { 0 } else { @words.at(at + 2) })
}

// What's stored for a node.
pub spec fn CellMap.summary(self, level: Int, index: Int) -> Summary {
  opaque
  if not @has_node(level, index) { return Summary {} }
  if level == 0 {
    return row_summary(@words.at(2 * index), @words.at(2 * index + 1))
  }

  at = @first_word(level, index)
  has_free_flaw = (@words.at(at) & free_flaw_flag) != 0
  perfect = @runs_at(level, at)
  Summary {
    perfect,
    free: if has_free_flaw { @runs_at(level, at + 1) } else { perfect },
    has_free_flaw,
  }
}

spec fn runs_fit(lengths: Runs, span: Int) -> Bool {
  0 <= lengths.first <= span and 0 <= lengths.last <= span and 0 <= lengths.longest <= span
}

spec fn fits(summary: Summary, span: Int) -> Bool {
  runs_fit(summary.perfect, span)
    and runs_fit(summary.free, span)
    and (summary.has_free_flaw or summary.free == summary.perfect)
}

pub spec fn runs_join(whole: Runs, left: Runs, right: Runs, span: Int) -> Bool {
  whole.first == (if left.first == span { span + right.first } else { left.first })
    and whole.last == (if right.last == span { span + left.last } else { right.last })
    and whole.longest == max(max(left.longest, right.longest), left.last + right.first)
}

pub spec fn joins(whole: Summary, left: Summary, right: Summary, span: Int) -> Bool {
  runs_join(whole.perfect, left.perfect, right.perfect, span)
    and runs_join(whole.free, left.free, right.free, span)
    and whole.has_free_flaw == (left.has_free_flaw or right.has_free_flaw)
}

// Whether this sums up a node's children.
pub spec fn CellMap.is_join(self, whole: Summary, level: Int, index: Int) -> Bool {
  joins(
    whole,
    @summary(level - 1, 2 * index),
    @summary(level - 1, 2 * index + 1),
    span_at(level - 1),
  )
}

spec fn CellMap.is_fresh(self, level: Int, index: Int) -> Bool {
  opaque
  @is_join(@summary(level, index), level, index)
}

spec fn CellMap.node_fits(self, level: Int, index: Int) -> Bool {
  opaque
  fits(@summary(level, index), span_at(level))
}

// The nodes from..to at this level may be stale, and so may the parents of first..to.
spec fn CellMap.is_fresh_except(self, level: Int, first: Int, from: Int, to: Int) -> Bool {
  every l in 1..@levels.size {
    every i in 0..@levels[l].nodes {
      @node_fits(l, i)
        and (@is_fresh(l, i)
          or (l == level and from <= i < to)
          or (l == level + 1 and first < to and first / 2 <= i <= (to - 1) / 2))
    }
  }
}

// Only the parents of first..=last may be stale.
spec fn CellMap.is_fresh_above(self, level: Int, first: Int, last: Int) -> Bool {
  @is_fresh_except(level, first, last + 1, last + 1)
}

spec fn CellMap.has_other_nodes_of(self, before: CellMap, level: Int, index: Int) -> Bool {
  every l: Int {
    every i: Int {
      (l == level and i == index) or @summary(l, i) == before.summary(l, i)
    }
  }
}

spec fn Space.only_changed_tree(self, before: Ledger, ledger: Ledger) -> Bool {
  ledger.differs_only_in(before, 2 * @rows, @pages * page_words)
}

// Whether those of the cells that are in the rows before `row` have been freed, or else occupied.
spec fn CellMap.has_set_free(self, before: CellMap, cells: Cells, row: Int, is_free: Bool) -> Bool {
  every cell: Int {
    @is_free(cell)
        == (if cells.has(cell) and cell < row * 64 { is_free } else { before.is_free(cell) })
      and @is_flawed(cell) == before.is_flawed(cell)
  }
}

proof fn unpacks(lengths: Runs, flag: u64, level: Int) {
  require runs_fit(lengths, if level < first_wide_level { 1 << 20 } else { 1 << 28 })
  require flag == 0 or flag == free_flaw_flag
  claim unpack_runs(
    pack(lengths, 0) | flag,
    if level < first_wide_level { 0 } else { pack(lengths, length_bits) },
  ) == lengths
  claim ((pack(lengths, 0) | flag) & free_flaw_flag) == flag
}

pub proof fn row_bits(map: CellMap, row: Int) {
  require 0 <= row < map.rows
  claim every cell in row * 64..row * 64 + 64 {
    map.is_free(cell) == has_bit(map.words.at(2 * row), cell - row * 64)
      and map.is_flawed(cell) == has_bit(map.words.at(2 * row + 1), cell - row * 64)
  }
}

pub proof fn only_real_cells(map: CellMap) {
  claim every cell: Int {
    if map.is_free(cell) or map.is_flawed(cell) { 0 <= cell < map.rows * 64 }
  }
}

proof fn node_stays(before: CellMap, after: CellMap, level: Int, index: Int) {
  require before.is_laid_out(), after.has_layout_of(before)
  require if before.has_node(level, index) {
    every at in before.first_word(level, index)..before.first_word(level, index + 1) {
      after.words.at(at) == before.words.at(at)
    }
  }

  claim after.summary(level, index) == before.summary(level, index)
}

proof fn other_nodes_stay(before: CellMap, after: CellMap, level: Int, index: Int) {
  require before.is_laid_out(), after.has_layout_of(before), before.has_node(level, index)
  require every at: Int {
    before.first_word(level, index) <= at < before.first_word(level, index + 1)
      or after.words.at(at) == before.words.at(at)
  }

  claim after.has_other_nodes_of(before, level, index)

  prove every l: Int {
    every i: Int {
      (l == level and i == index) or after.summary(l, i) == before.summary(l, i)
    }
  } by {
    node_stays(before, after, l, i)
  }
}

proof fn cells_stay(before: CellMap, after: CellMap) {
  require after.rows == before.rows
  require every at: Int {
    if 0 <= at < 2 * before.rows { after.words.at(at) == before.words.at(at) }
  }

  claim after.has_cells_of(before)
}

proof fn sets_one_more_row(
  before: CellMap,
  earlier: CellMap,
  after: CellMap,
  cells: Cells,
  row: Int,
  is_free: Bool,
) {
  spec was = earlier.words.at(2 * row)

  require earlier.has_set_free(before, cells, row, is_free), earlier.has_cells(cells)
  require after.rows == earlier.rows, cells.start / 64 <= row <= (cells.end - 1) / 64
  require every at: Int { at == 2 * row or after.words.at(at) == earlier.words.at(at) }
  require after.words.at(2 * row)
    == if is_free { was | cells.mask_in(row) } else { was & ~cells.mask_in(row) }

  claim after.has_set_free(before, cells, row + 1, is_free)
}

proof fn flaws_one_cell(before: CellMap, after: CellMap, cell: Int, bit: u64) {
  spec word = 2 * (cell / 64) + 1

  require after.rows == before.rows, 0 <= cell < before.rows * 64
  require every at in 0..64 { has_bit(bit, at) == (at == cell % 64) }
  require every at: Int { at == word or after.words.at(at) == before.words.at(at) }
  require after.words.at(word) == (before.words.at(word) | bit)

  claim every other: Int {
    after.is_free(other) == before.is_free(other)
      and after.is_flawed(other) == (before.is_flawed(other) or other == cell)
  }
}

proof fn only_rows_changed(before: CellMap, after: CellMap, cells: Cells) {
  spec first = cells.start / 64
  spec last = (cells.end - 1) / 64

  require before.is_valid(), after.has_layout_of(before), before.has_cells(cells)
  require every at: Int {
    2 * first <= at < 2 * last + 2 or after.words.at(at) == before.words.at(at)
  }

  claim after.is_laid_out(),
    after.is_fresh_above(0, first, last),
    2 * before.rows <= before.pages * page_words

  unfold before.is_valid()
  prove every l in 0..after.levels.size {
    every i in 0..1 << 24 {
      (l == 0 and first <= i <= last) or after.summary(l, i) == before.summary(l, i)
    }
  } by {
    node_stays(before, after, l, i)
  }

  prove every l in 1..after.levels.size {
    every i in 0..after.levels[l].nodes {
      after.node_fits(l, i) and (after.is_fresh(l, i) or (l == 1 and first / 2 <= i <= last / 2))
    }
  } by {
    prove before.is_fresh(l, i), before.node_fits(l, i)
  }
}

proof fn any_node_fits(map: CellMap, level: Int, index: Int) {
  require level >= 0, level == 0 or not map.has_node(level, index) or map.node_fits(level, index)
  claim fits(map.summary(level, index), span_at(level))
}

proof fn children_fit(map: CellMap, level: Int, first: Int, from: Int, to: Int, index: Int) {
  require map.is_laid_out(), map.is_fresh_except(level, first, from, to)
  require level > 0, map.has_node(level, index)
  claim fits(map.summary(level - 1, 2 * index), span_at(level - 1))
  claim fits(map.summary(level - 1, 2 * index + 1), span_at(level - 1))
  claim span_at(level) == 2 * span_at(level - 1)

  any_node_fits(map, level - 1, 2 * index)
}

proof fn moves_up(map: CellMap, level: Int, first: Int, last: Int) {
  require map.is_laid_out(), map.has_node(level, first), map.has_node(level, last), first <= last
  require first != last or level + 1 < map.levels.size
  require map.is_fresh_above(level, first, last)
  claim map.has_node(level + 1, first / 2), map.has_node(level + 1, last / 2)
  claim map.is_fresh_except(level + 1, first / 2, first / 2, last / 2 + 1)
}

proof fn one_more_is_fresh(
  before: CellMap,
  after: CellMap,
  level: Int,
  first: Int,
  index: Int,
  to: Int,
) {
  require before.is_laid_out(), after.has_layout_of(before), level > 0, 0 <= first <= index < to
  require before.has_node(level, index), before.is_fresh_except(level, first, index, to)
  require after.has_other_nodes_of(before, level, index)
  require before.is_join(after.summary(level, index), level, index)
  require fits(after.summary(level, index), span_at(level))
  claim after.is_fresh_except(level, first, index + 1, to)

  prove every l in 1..after.levels.size {
    every i in 0..after.levels[l].nodes {
      after.node_fits(l, i)
        and (after.is_fresh(l, i)
          or (l == level and index + 1 <= i < to)
          or (l == level + 1 and first / 2 <= i <= (to - 1) / 2))
    }
  } by {
    unfold before.node_fits(l, i)
  }
}

proof fn ends_fresh(map: CellMap, level: Int, index: Int) {
  require map.is_laid_out(), map.has_node(level, index), map.is_fresh_above(level, index, index)
  require level == map.levels.size - 1
    or map.is_join(map.summary(level + 1, index / 2), level + 1, index / 2)
  claim map.is_valid()
}

// The map doesn't mind what's written to later pages.
pub proof fn stays_valid(before: CellMap, after: CellMap) {
  require before.is_valid(), after.has_layout_of(before)
  require every at: Int {
    at >= before.pages * page_words or after.words.at(at) == before.words.at(at)
  }

  claim after.is_valid(), after.has_cells_of(before)

  unfold before.is_valid()
  prove every l: Int {
    every i: Int { after.summary(l, i) == before.summary(l, i) }
  } by {
    node_stays(before, after, l, i)
  }

  prove every l in 1..after.levels.size {
    every i in 0..after.levels[l].nodes { after.node_fits(l, i) and after.is_fresh(l, i) }
  }
}

// Pages of zeros say that no cell is free.
pub proof fn starts_valid(map: CellMap) {
  require map.is_laid_out(), every at: Int { map.words.at(at) == 0 }
  claim map.is_valid(), every cell: Int { not map.is_free(cell) and not map.is_flawed(cell) }

  prove Runs.of_word(0) == Runs {}
  prove every l: Int {
    every i: Int { map.summary(l, i) == Summary {} }
  } by {
    unfold map.summary(l, i)
  }
}
