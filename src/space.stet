// Which cells are free and which have a known flaw, kept in the first words of the ledger.
//
// Each row has two bitmaps. Above the rows is a binary tree that sums up their runs of free cells,
// so that a search can pass over any part that has no room. Its size is fixed, so freeing a cell or
// marking one as flawed never needs memory, and neighboring holes merge by themselves.
import ./cells { Cells, row_cells }
import ./ledger { Ledger, page_words }
import ./runs { Runs }

// Level 0 is the rows themselves.
pub data Node { level: Int, index: Int }

pub fn Node.span(self) -> Int { row_cells << @level }
pub fn Node.start(self) -> Int { @index * @span() }
pub fn Node.left(self) -> Node { Node { level: @level - 1, index: @index * 2 } }
pub fn Node.right(self) -> Node { Node { level: @level - 1, index: @index * 2 + 1 } }
fn Node.sibling(self) -> Node { Node { level: @level, index: @index ^ 1 } }
fn Node.parent(self) -> Node { Node { level: @level + 1, index: @index >> 1 } }

// The free cells under a node. `perfect` leaves out those that are flawed.
pub data Summary { perfect: Runs = Runs {}, free: Runs = Runs {}, has_free_flaw: Bool = false }

inline fn Summary.followed_by(self, next: Summary, span: Int) -> Summary {
  Summary {
    perfect: @perfect.followed_by(next.perfect, span),
    free: @free.followed_by(next.free, span),
    has_free_flaw: @has_free_flaw or next.has_free_flaw,
  }
}

// A node has a word for `perfect` and one for `free`, each with three lengths. The first also has
// the flag, and without that the two are the same, so the second is neither written nor read. Nodes
// that span too many cells for this have two more words, for the lengths' high bits.
const length_bits = 21
const length_mask = (1 << length_bits) - 1
const free_flaw_flag: u64 = 1 << 63
const first_wide_level = 15

fn words_per_node(level: Int) -> Int {
  if level < first_wide_level { 2 } else { 4 }
}

inline fn pack(lengths: Runs, shift: Int) -> u64 {
  first = (lengths.first >> shift) & length_mask
  last = (lengths.last >> shift) & length_mask
  longest = (lengths.longest >> shift) & length_mask
  u64(first | (last << length_bits) | (longest << (2 * length_bits)))
}

inline fn unpack(low: u64, high: u64, field: Int) -> Int {
  shift = field * length_bits
  Int((low >> shift) & length_mask) | (Int((high >> shift) & length_mask) << length_bits)
}

data Level { first_word: Int, nodes: Int }

pub type Space {
  levels: List<Level>,
  pub readonly rows: Int,
  pub readonly pages: Int,
  pub readonly free_cells: Int = 0,
}

// No cell is free at first, which is what pages of zeros say.
pub fn Space.new(cell_count: Int) -> Space {
  require cell_count > 0

  rows = cell_count.ceil_div(row_cells)
  var levels = List<Level>(), words = 0, nodes = rows
  loop {
    levels.push(Level { first_word: words, nodes })
    words += nodes * words_per_node(levels.size - 1)
    if nodes == 1 {
      return Space { levels, rows, pages: words.ceil_div(page_words) }
    }

    nodes = nodes.ceil_div(2)
  }
}

pub fn Space.root(self) -> Node { Node { level: @levels.size - 1, index: 0 } }

pub fn free_bits(ledger: Ledger, row: Int) -> u64 { ledger.get(2 * row) }
pub fn flawed_bits(ledger: Ledger, row: Int) -> u64 { ledger.get(2 * row + 1) }

pub fn are_free(ledger: Ledger, cells: Cells) -> Bool {
  for row in cells.first_row()..=cells.last_row() {
    if (~free_bits(ledger, row) & cells.mask_in(row)) != 0 { return false }
  }

  true
}

pub fn Space.summary(self, ledger: Ledger, node: Node) -> Summary {
  if node.index >= @levels[node.level].nodes { return Summary {} }
  if node.level == 0 { return row_summary(ledger, node.index) }

  at = @first_word(node)
  word = ledger.get(at)
  perfect = load_runs(ledger, node, at, word)
  if (word & free_flaw_flag) == 0 { return Summary { perfect, free: perfect } }
  Summary {
    perfect,
    free: load_runs(ledger, node, at + 1, ledger.get(at + 1)),
    has_free_flaw: true,
  }
}

fn row_summary(ledger: Ledger, row: Int) -> Summary {
  (free, flawed) = (free_bits(ledger, row), flawed_bits(ledger, row))
  perfect = Runs.of_word(free & ~flawed)
  if (free & flawed) == 0 { return Summary { perfect, free: perfect } }
  Summary { perfect, free: Runs.of_word(free), has_free_flaw: true }
}

inline fn load_runs(ledger: Ledger, node: Node, at: Int, low: u64) -> Runs {
  high = if node.level < first_wide_level { 0 } else { ledger.get(at + 2) }
  Runs { first: unpack(low, high, 0), last: unpack(low, high, 1), longest: unpack(low, high, 2) }
}

inline fn store_runs(edit ledger: Ledger, node: Node, at: Int, lengths: Runs, flag: u64) {
  ledger.set(at, pack(lengths, 0) | flag)
  if node.level >= first_wide_level { ledger.set(at + 2, pack(lengths, length_bits)) }
}

fn Space.store(self, edit ledger: Ledger, node: Node, summary: Summary) {
  at = @first_word(node)
  flag = if summary.has_free_flaw { free_flaw_flag } else { 0 }
  store_runs(edit ledger, node, at, summary.perfect, flag)
  if summary.has_free_flaw { store_runs(edit ledger, node, at + 1, summary.free, 0) }
}

fn Space.first_word(self, node: Node) -> Int {
  @levels[node.level].first_word + node.index * words_per_node(node.level)
}

pub fn Space.occupy(edit self, edit ledger: Ledger, cells: Cells) {
  for row in cells.first_row()..=cells.last_row() {
    (free, wanted) = (free_bits(ledger, row), cells.mask_in(row))
    if (free & wanted) != wanted { panic("a cell can't have two owners") }
    ledger.set(2 * row, free & ~wanted)
  }

  @free_cells -= cells.count()
  @refresh(edit ledger, cells)
}

pub fn Space.release(edit self, edit ledger: Ledger, cells: Cells) {
  for row in cells.first_row()..=cells.last_row() {
    ledger.set(2 * row, free_bits(ledger, row) | cells.mask_in(row))
  }

  @free_cells += cells.count()
  @refresh(edit ledger, cells)
}

pub fn Space.mark_flawed(self, edit ledger: Ledger, cell: Int) {
  cells = Cells.starting(cell, 1)
  row = cells.first_row()
  ledger.set(2 * row + 1, flawed_bits(ledger, row) | cells.mask_in(row))
  @refresh(edit ledger, cells)
}

// Brings the nodes above these cells up to date.
fn Space.refresh(self, edit ledger: Ledger, cells: Cells) {
  var level = 0, first = cells.first_row(), last = cells.last_row()
  while first != last {
    (level, first, last) = (level + 1, first / 2, last / 2)
    for index in first..=last {
      node = Node { level, index }
      (left, right) = (@summary(ledger, node.left()), @summary(ledger, node.right()))
      @store(edit ledger, node, left.followed_by(right, node.left().span()))
    }
  }

  @refresh_ancestors(edit ledger, Node { level, index: first })
}

fn Space.refresh_ancestors(self, edit ledger: Ledger, changed: Node) {
  var node = changed, summary = @summary(ledger, changed)
  for _ in changed.level..@root().level {
    other = @summary(ledger, node.sibling())
    (left, right) = if node.index % 2 == 0 { (summary, other) } else { (other, summary) }
    summary = left.followed_by(right, node.span())
    node = node.parent()
    if summary == @summary(ledger, node) { return }
    @store(edit ledger, node, summary)
  }
}
