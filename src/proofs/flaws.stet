// Facts about counting and listing bad bytes.
part of flaws

// Whether `bits` has just those cells of start..end that are in this row and are flawed.
spec fn marks_flawed(map: CellMap, bits: u64, row: Int, start: Int, end: Int) -> Bool {
  every at in 0..64 {
    has_bit(bits, at) == (start <= row * 64 + at < end and map.is_flawed(row * 64 + at))
  }
}

pub spec fn is_unflawed(map: CellMap, start: Int, end: Int) -> Bool {
  every cell in start..end { not map.is_flawed(cell) }
}

proof fn takes_next(map: CellMap, bits: u64, row: Int, start: Int, end: Int) {
  spec next = row * 64 + bits.trailing_zeros()

  require marks_flawed(map, bits, row, start, end), row * 64 <= start, end <= row * 64 + 64

  claim if bits == 0 {
    is_unflawed(map, start, end)
  } else {
    start <= next < end
      and map.is_flawed(next)
      and is_unflawed(map, start, next)
      and marks_flawed(map, bits & (bits - 1), row, next + 1, end)
  }

  if bits != 0 { runs.without_lowest_bit(bits) }
}

pub proof fn splits(map: CellMap, start: Int, middle: Int, end: Int) {
  require start <= middle <= end
  decreases end - middle
  claim flaws_between(map, start, end)
    == flaws_between(map, start, middle) + flaws_between(map, middle, end)

  if middle < end { splits(map, start, middle, end - 1) }
}

pub proof fn is_zero_if_unflawed(map: CellMap, start: Int, end: Int) {
  decreases end - start
  claim (flaws_between(map, start, end) == 0) == is_unflawed(map, start, end)

  if start < end { is_zero_if_unflawed(map, start, end - 1) }
}

proof fn skips_unflawed(map: CellMap, start: Int, middle: Int, end: Int) {
  require start <= middle <= end, is_unflawed(map, middle, end)
  claim flaws_between(map, start, end) == flaws_between(map, start, middle)
}

proof fn lists_skip(map: CellMap, addresses: [Int], start: Int, middle: Int, end: Int) {
  require start <= middle <= end,
    is_unflawed(map, middle, end),
    lists(map, addresses, start, middle)
  claim lists(map, addresses, start, end)
}

proof fn lists_one_more(map: CellMap, before: [Int], after: [Int], start: Int, cell: Int) {
  require 0 <= start <= cell, lists(map, before, start, cell)
  require every address: Int {
    after.has(address)
      == (before.has(address) or has_bit(bad_bytes(map, cell), address - cell * 16))
  }

  require after.size == before.size + bad_bytes(map, cell).count_ones()
  claim lists(map, after, start, cell + 1)
}

proof fn adds_to_lane(word: u64, lane: Int, other: Int, bits: u16) {
  require 0 <= lane < 4, 0 <= other < 4
  claim u16.wrap((word | (u64(bits) <<% (lane * 16))) >> (other * 16))
    == (u16.wrap(word >> (other * 16)) | if lane == other { bits } else { 0 })
}

proof fn adds_to_one_cell(before: CellMap, after: CellMap, cell: Int, bits: u16) {
  spec word = before.pages * 16 + cell / 4

  require after.has_layout_of(before), 0 <= cell < before.rows * 64
  require after.words.at(word) == (before.words.at(word) | (u64(bits) <<% (cell % 4 * 16)))
  require every at: Int { at == word or after.words.at(at) == before.words.at(at) }

  claim every other: Int {
    detail(after, other)
      == if other == cell { detail(before, other) | bits } else { detail(before, other) }
  } by {
    if other >= 0 {
      adds_to_lane(before.words.at(word), cell % 4, other % 4, bits)
    }
  }
}

pub proof fn details_stay(before: CellMap, after: CellMap) {
  require after.has_layout_of(before)
  require every at: Int {
    if before.pages * 16 <= at < (before.pages + before.rows) * 16 {
      after.words.at(at) == before.words.at(at)
    }
  }

  claim every cell: Int { detail(after, cell) == detail(before, cell) }
}

pub spec fn names(addresses: [Int], cell: Int) -> Bool {
  any address in addresses { address / 16 == cell }
}

pub spec fn CellFlaws.has(self, address: Int) -> Bool {
  @cell == address / 16 and has_bit(@bad_bytes, address % 16)
}

// Whether there's one item for each cell of these bytes, and it has them all.
pub spec fn groups(items: [CellFlaws], addresses: [Int]) -> Bool {
  (every i in 0..items.size {
    every j in 0..i { items[j].cell < items[i].cell }
  })
    and (every item in items { names(addresses, item.cell) })
    and every address in addresses {
      any item in items { item.has(address) }
    }
}

pub proof fn count_stays(before: CellMap, after: CellMap, start: Int, end: Int) {
  require every cell in start..end {
    after.is_flawed(cell) == before.is_flawed(cell) and detail(after, cell) == detail(before, cell)
  }

  decreases end - start
  claim flaws_between(after, start, end) == flaws_between(before, start, end)

  if start < end { count_stays(before, after, start, end - 1) }
}

proof fn more_bits_count_more(fewer: u16, more: u16) {
  require every at in 0..16 { has_bit(more, at) or not has_bit(fewer, at) }
  claim fewer.count_ones() <= more.count_ones() by bits
}

proof fn count_grows(before: CellMap, after: CellMap, start: Int, end: Int) {
  require before.is_valid(), knows_all_of(after, before)
  decreases end - start
  claim flaws_between(before, start, end) <= flaws_between(after, start, end)

  unfold flaws_between(after, start, end)
  if start < end {
    spec cell = end - 1
    count_grows(before, after, start, cell)
    spaces.valid_layout(before)
    if before.is_flawed(cell) {
      prove every at in 0..16 {
        has_bit(bad_bytes(after, cell), at) or not has_bit(bad_bytes(before, cell), at)
      } by {
        unfold is_known_bad(before, cell * 16 + at)
        unfold is_known_bad(after, cell * 16 + at)
      }

      more_bits_count_more(bad_bytes(before, cell), bad_bytes(after, cell))
    }
  }
}

pub proof fn counts_grow(before: CellMap, after: CellMap) {
  require before.is_valid(), knows_all_of(after, before)
  claim every cells: Cells {
    flaws_between(before, cells.start, cells.end) <= flaws_between(after, cells.start, cells.end)
  } by {
    count_grows(before, after, cells.start, cells.end)
  }
}

pub proof fn bad_splits(map: CellMap, start: Int, middle: Int, end: Int) {
  require start <= middle <= end
  decreases end - middle
  claim bad_between(map, start, end)
    == bad_between(map, start, middle) + bad_between(map, middle, end)

  if middle < end { bad_splits(map, start, middle, end - 1) }
}

pub proof fn counts_each_bad(map: CellMap, start: Int, end: Int) {
  decreases end - start
  claim every address in start..end {
    not is_known_bad(map, address) or bad_between(map, start, end) > 0
  }

  if start < end { counts_each_bad(map, start, end - 1) }
}

// A list that has the offset of each bad byte is at least as long as their count.
pub proof fn counts_listed(map: CellMap, start: Int, size: Int, offsets: [Int]) {
  require every offset in 0..size { offsets.has(offset) == is_known_bad(map, start + offset) }
  decreases size
  claim bad_between(map, start, start + size) <= offsets.count(offset => offset < size)
  claim every offset in 0..size {
    not offsets.has(offset) or bad_between(map, start, start + size) > 0
  }

  if size > 0 { counts_listed(map, start, size - 1, offsets) }
}

proof fn bad_count_stays(before: CellMap, after: CellMap, start: Int, end: Int) {
  require has_flaws_of(after, before)
  decreases end - start
  claim bad_between(after, start, end) == bad_between(before, start, end)

  if start < end { bad_count_stays(before, after, start, end - 1) }
}

pub proof fn bad_counts_stay(before: CellMap, after: CellMap) {
  require has_flaws_of(after, before)
  claim every start: Int, end: Int {
    bad_between(after, start, end) == bad_between(before, start, end)
  } by {
    bad_count_stays(before, after, start, end)
  }
}
