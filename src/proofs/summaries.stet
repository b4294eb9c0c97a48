// What a node's summary says about the cells under it, once the tree is valid.
part of space

pub spec fn start_of(level: Int, index: Int) -> Int {
  opaque
  index * span_at(level)
}

pub spec fn end_of(level: Int, index: Int) -> Int { start_of(level, index) + span_at(level) }

pub spec fn CellMap.runs(self, kind: Kind, level: Int, index: Int) -> Runs {
  if kind is :free { @summary(level, index).free } else { @summary(level, index).perfect }
}

// A node's right child may be past the last row, and then has no free cells.
pub spec fn CellMap.can_visit(self, level: Int, index: Int) -> Bool {
  0 <= level < @levels.size and index >= 0
}

// The bitmap of a row's cells of this kind.
pub spec fn CellMap.bits(self, kind: Kind, row: Int) -> u64 {
  if kind is :free { @words.at(2 * row) } else { @words.at(2 * row) & ~@words.at(2 * row + 1) }
}

pub proof fn halves(level: Int, index: Int) {
  require 0 <= level <= 22
  claim if level == 0 {
    span_at(level) == 64 and start_of(level, index) == 64 * index
  } else {
    span_at(level) == 2 * span_at(level - 1)
      and start_of(level - 1, 2 * index) == start_of(level, index)
      and start_of(level - 1, 2 * index + 1) == start_of(level, index) + span_at(level - 1)
  }
}

pub proof fn valid_layout(map: CellMap) {
  require map.is_valid()
  claim map.is_laid_out(), 1 <= map.height() <= 23, map.has_node(map.height() - 1, 0)
  claim 1 <= map.rows <= 1 << 22, 2 * map.rows <= map.pages * page_words
}

proof fn past_the_end(map: CellMap, level: Int, index: Int) {
  require map.is_valid(), map.can_visit(level, index), not map.has_node(level, index)
  decreases level
  claim start_of(level, index) >= map.rows * 64

  if level > 0 { past_the_end(map, level - 1, 2 * index) }
}

pub proof fn root_has_all(map: CellMap) {
  spec root = map.height() - 1

  require map.is_valid()

  claim start_of(root, 0) == 0
  claim every cell: Int {
    if map.is_free(cell) { 0 <= cell < end_of(root, 0) }
  }

  past_the_end(map, root, 1)
}

// A node is empty, or a row, or the sum of its children.
pub proof fn node_is(map: CellMap, kind: Kind, level: Int, index: Int) {
  spec summary = map.summary(level, index)

  require map.is_valid(), map.can_visit(level, index)

  claim level <= 22
  claim if not map.has_node(level, index) {
    summary == Summary {}
      and every cell: Int { cell < start_of(level, index) or not map.is_free(cell) }
  } else if level == 0 {
    index < map.rows
      and map.runs(kind, 0, index) == Runs.of_word(map.bits(kind, index))
      and summary.has_free_flaw == ((map.words.at(2 * index) & map.words.at(2 * index + 1)) != 0)
  } else {
    map.is_join(summary, level, index)
  }

  if not map.has_node(level, index) {
    past_the_end(map, level, index)
  } else if level == 0 {
    spec free = map.words.at(2 * index)
    spec flawed = map.words.at(2 * index + 1)
    prove (free & flawed) != 0 or (free & ~flawed) == free
  } else {
    prove map.is_fresh(level, index)
  }
}

pub proof fn row_kinds(map: CellMap, kind: Kind, row: Int) {
  require 0 <= row < map.rows
  claim every cell in row * 64..row * 64 + 64 {
    map.is_kind(kind, cell) == has_bit(map.bits(kind, row), cell - row * 64)
  }
}

pub proof fn row_run(map: CellMap, kind: Kind, row: Int, from: Int, to: Int) {
  require 0 <= row < map.rows, 0 <= from, to <= 64
  claim map.is_run(kind, row * 64 + from, row * 64 + to)
    == runs.is_run(map.bits(kind, row), from, to)

  row_kinds(map, kind, row)
}

// `first` and `last` are exact.
pub proof fn ends_are(map: CellMap, kind: Kind, level: Int, index: Int) {
  spec lengths = map.runs(kind, level, index)
  spec start = start_of(level, index)
  spec end = end_of(level, index)

  require map.is_valid(), map.can_visit(level, index)
  decreases level

  claim 0 <= lengths.first <= end - start, 0 <= lengths.last <= end - start
  claim lengths.longest <= end - start
  claim map.is_run(kind, start, start + lengths.first), map.is_run(kind, end - lengths.last, end)
  claim start + lengths.first == end or not map.is_kind(kind, start + lengths.first)
  claim end - lengths.last == start or not map.is_kind(kind, end - lengths.last - 1)

  node_is(map, kind, level, index)
  halves(level, index)
  if map.has_node(level, index) {
    if level == 0 {
      row_kinds(map, kind, index)
    } else {
      ends_are(map, kind, level - 1, 2 * index)
      ends_are(map, kind, level - 1, 2 * index + 1)
    }
  }
}

// No run is longer than `longest`.
pub proof fn longest_is(map: CellMap, kind: Kind, level: Int, index: Int, from: Int, to: Int) {
  require map.is_valid(), map.can_visit(level, index)
  decreases level
  claim if start_of(level, index) <= from < to <= end_of(level, index)
      and map.is_run(kind, from, to) {
    to - from <= map.runs(kind, level, index).longest
  }

  node_is(map, kind, level, index)
  halves(level, index)
  if start_of(level, index) <= from < to <= end_of(level, index) and map.is_run(kind, from, to) {
    if level == 0 {
      spec longest = map.runs(kind, 0, index).longest
      if to - from > longest {
        row_run(map, kind, index, from - index * 64, from - index * 64 + longest + 1)
      }
    } else {
      longest_is(map, kind, level - 1, 2 * index, from, to)
      longest_is(map, kind, level - 1, 2 * index + 1, from, to)
      ends_are(map, kind, level - 1, 2 * index)
      ends_are(map, kind, level - 1, 2 * index + 1)
    }
  }
}

// No free flaw is missed.
pub proof fn free_flaw_shows(map: CellMap, level: Int, index: Int, cell: Int) {
  require map.is_valid(), map.can_visit(level, index)
  require start_of(level, index) <= cell < end_of(level, index),
    map.is_free(cell),
    map.is_flawed(cell)
  decreases level
  claim map.summary(level, index).has_free_flaw

  node_is(map, :free, level, index)
  if level == 0 {} else if cell < end_of(level - 1, 2 * index) {
    free_flaw_shows(map, level - 1, 2 * index, cell)
  } else {
    free_flaw_shows(map, level - 1, 2 * index + 1, cell)
  }
}
