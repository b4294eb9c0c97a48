// Why the search for a flawed hole misses none.
part of placement

// Whether a hole at `start` suits the request, and has its first flaw in the cell `flaw`.
spec fn is_hole(map: CellMap, request: Request, start: Int, flaw: Int) -> Bool {
  opaque
  start <= flaw < start + request.cell_count
    and map.is_flawed(flaw)
    and map.is_run(:perfect, start, flaw)
    and map.is_run(:free, start, start + request.cell_count)
    and flaws_between(map, start, start + request.cell_count) <= request.allowance
}

spec fn has_no_hole(map: CellMap, request: Request, from: Int, to: Int) -> Bool {
  every start: Int {
    every flaw: Int {
      not (from <= flaw < to and is_hole(map, request, start, flaw))
    }
  }
}

spec fn are_exact(map: CellMap, margins: Margins, start: Int, end: Int) -> Bool {
  ends_with_perfect(map, start, margins.perfect_before)
    and starts_with_free(map, end, margins.free_after)
}

// Whether just this many perfect cells come before `end`.
spec fn ends_with_perfect(map: CellMap, end: Int, count: Int) -> Bool {
  count >= 0
    and map.is_run(:perfect, end - count, end)
    and not map.is_kind(:perfect, end - count - 1)
}

spec fn starts_with_free(map: CellMap, start: Int, count: Int) -> Bool {
  count >= 0 and map.is_run(:free, start, start + count) and not map.is_kind(:free, start + count)
}

spec fn Search.has_count(self, map: CellMap) -> Bool {
  0 <= @counted.start <= @counted.end
    and @flaw_count == flaws_between(map, @counted.start, @counted.end)
}

// What it has counted starts at a flaw before `position`, and is no larger than the block.
spec fn Search.is_ready(self, map: CellMap, position: Int) -> Bool {
  @request.cell_count > 0
    and @has_count(map)
    and (@counted.end == 0
      or (map.is_flawed(@counted.start)
        and @counted.start < position
        and @counted.end <= @counted.start + @request.cell_count))
}

spec fn Search.has_searched(self, map: CellMap, found: Cells?, from: Int, to: Int) -> Bool {
  if found is some(home) {
    suits(map, home, @request) and has_flaws(map, home)
  } else {
    @is_ready(map, to) and has_no_hole(map, @request, from, to)
  }
}

spec fn marks_untried(map: CellMap, bits: u64, row: Int, from: Int) -> Bool {
  every at in 0..64 {
    has_bit(bits, at)
      == (row * 64 + at >= from and map.is_free(row * 64 + at) and map.is_flawed(row * 64 + at))
  }
}

proof fn first_flaw(map: CellMap, start: Int, end: Int) {
  require not flaws.is_unflawed(map, start, end)
  decreases end - start
  claim any flaw in start..end { map.is_flawed(flaw) and flaws.is_unflawed(map, start, flaw) }

  if flaws.is_unflawed(map, start, end - 1) {} else { first_flaw(map, start, end - 1) }
}

proof fn searches_from_root(map: CellMap, request: Request) {
  spec root = map.height() - 1

  require map.is_valid()

  claim map.is_laid_out(), flaws_between(map, 0, 0) == 0, start_of(root, 0) == 0
  claim ends_with_perfect(map, 0, 0), starts_with_free(map, end_of(root, 0), 0)
  claim if has_no_hole(map, request, 0, end_of(root, 0)) {
    every other: Cells { not (suits(map, other, request) and has_flaws(map, other)) }
  }

  spaces.root_has_all(map)
  if has_no_hole(map, request, 0, end_of(root, 0)) {
    prove every other: Cells { not (suits(map, other, request) and has_flaws(map, other)) } by {
      flaws.is_zero_if_unflawed(map, other.start, other.end)
      first_flaw(map, other.start, other.end)
      prove every flaw in other.start..other.end {
        not (map.is_flawed(flaw) and flaws.is_unflawed(map, other.start, flaw))
      } by {
        prove is_hole(map, request, other.start, flaw)
      }
    }
  }
}

proof fn may_pass_over(map: CellMap, request: Request, level: Int, index: Int, margins: Margins) {
  spec from = start_of(level, index)
  spec to = end_of(level, index)
  spec summary = map.summary(level, index)
  spec first = summary.free.first
    + if summary.free.first == to - from { margins.free_after } else { 0 }
  spec largest = max(
    max(margins.perfect_before + first, summary.free.longest),
    summary.free.last + margins.free_after,
  )

  require map.is_valid(), map.can_visit(level, index), are_exact(map, margins, from, to)

  claim map.is_laid_out()
  claim if not summary.has_free_flaw or largest < request.cell_count {
    has_no_hole(map, request, from, to)
  }

  claim if summary.has_free_flaw and level == 0 {
    index < map.rows and from == index * 64 and to == from + 64
  }

  spaces.ends_are(map, :free, level, index)
  prove every start: Int {
    every flaw: Int {
      if from <= flaw < to and is_hole(map, request, start, flaw) {
        summary.has_free_flaw and largest >= request.cell_count
      }
    }
  } by {
    spaces.free_flaw_shows(map, level, index, flaw)
    spaces.longest_is(map, :free, level, index, start, start + request.cell_count)
  }
}

proof fn margins_of_halves(
  map: CellMap,
  level: Int,
  index: Int,
  margins: Margins,
  perfect_before: Int,
  free_after: Int,
) {
  spec half = spaces.span_at(level - 1)
  spec last = map.summary(level - 1, 2 * index).perfect.last
  spec first = map.summary(level - 1, 2 * index + 1).free.first
  spec middle = start_of(level - 1, 2 * index + 1)

  require map.is_valid(), level > 0, map.can_visit(level, index)
  require are_exact(map, margins, start_of(level, index), end_of(level, index))
  require perfect_before == last + if last == half { margins.perfect_before } else { 0 }
  require free_after == first + if first == half { margins.free_after } else { 0 }

  claim ends_with_perfect(map, middle, perfect_before), starts_with_free(map, middle, free_after)
  claim start_of(level - 1, 2 * index) == start_of(level, index),
    end_of(level - 1, 2 * index) == middle
  claim end_of(level - 1, 2 * index + 1) == end_of(level, index)

  spaces.halves(level, index)
  spaces.ends_are(map, :perfect, level - 1, 2 * index)
  spaces.ends_are(map, :free, level - 1, 2 * index + 1)
}

proof fn tries_next(map: CellMap, request: Request, bits: u64, row: Int, from: Int) {
  spec next = row * 64 + bits.trailing_zeros()

  require marks_untried(map, bits, row, from), row * 64 <= from <= row * 64 + 64

  claim from <= next, has_no_hole(map, request, from, next)
  claim if bits == 0 {
    next == row * 64 + 64
  } else {
    next < row * 64 + 64
      and map.is_free(next)
      and map.is_flawed(next)
      and marks_untried(map, bits & (bits - 1), row, next + 1)
  }

  runs.lowest_bit(bits)
  if bits != 0 { runs.without_lowest_bit(bits) }
}

proof fn reaches_back(
  map: CellMap,
  row: Int,
  at: Int,
  margins: Margins,
  obstacles: u64,
  reach: Int,
) {
  spec run = at - obstacles.bit_width()

  require 0 <= row < map.rows,
    0 <= at < 64,
    ends_with_perfect(map, row * 64, margins.perfect_before)
  require obstacles
    == ((~map.words.at(2 * row) | map.words.at(2 * row + 1)) & ((u64(1) <<% at) -% 1))
  require reach == run + if run == at { margins.perfect_before } else { 0 }

  claim ends_with_perfect(map, row * 64 + at, reach)

  runs.highest_bit(obstacles)
  prove every i in 0..64 {
    has_bit(obstacles, i)
      == (i < at
        and (not has_bit(map.words.at(2 * row), i) or has_bit(map.words.at(2 * row + 1), i)))
  }
}

proof fn reaches_on(map: CellMap, row: Int, at: Int, margins: Margins, run: Int, onward: Int) {
  require 0 <= row < map.rows,
    0 <= at < 64,
    starts_with_free(map, row * 64 + 64, margins.free_after)
  require run == (~(map.words.at(2 * row) >> at)).trailing_zeros()
  require onward == run + if run == 64 - at { margins.free_after } else { 0 }
  claim starts_with_free(map, row * 64 + at, onward)

  spec ahead = map.words.at(2 * row) >> at
  runs.lowest_bit(~ahead)
  prove at == 0 or has_bit(~ahead, 64 - at)
}

// Of the holes that have this first flaw, the earliest suits if any does.
proof fn earliest_is_best(map: CellMap, request: Request, flaw: Int, reach: Int, onward: Int) {
  spec earliest = flaw - min(reach, request.cell_count - 1)
  spec end = earliest + request.cell_count

  require request.cell_count > 0, map.is_flawed(flaw)
  require ends_with_perfect(map, flaw, reach), starts_with_free(map, flaw, onward)

  claim every other: Int {
    if other < flaw and map.is_flawed(other) { other < earliest }
  }

  claim flaws_between(map, earliest, end) == flaws_between(map, flaw, end),
    flaws_between(map, flaw, end) > 0
  claim if end <= flaw + onward { map.is_run(:free, earliest, end) and map.is_free(end - 1) }
  claim if end > flaw + onward or flaws_between(map, flaw, end) > request.allowance {
    has_no_hole(map, request, flaw, flaw + 1)
  }

  flaws.is_zero_if_unflawed(map, earliest, flaw)
  prove every start: Int {
    if is_hole(map, request, start, flaw) {
      end <= flaw + onward and flaws_between(map, flaw, end) <= request.allowance
    }
  }
}

pub proof fn perfect_means(map: CellMap, start: Int, count: Int) {
  claim is_perfect_at(map, start, count)
    == (map.is_run(:free, start, start + count) and flaws_between(map, start, start + count) == 0)

  flaws.is_zero_if_unflawed(map, start, start + count)
}

proof fn falls_back(map: CellMap, found: Cells?, request: Request) {
  require request.allowance >= 0, is_best_perfect(map, found, request.cell_count, :lowest)
  require every other: Cells { not (suits(map, other, request) and has_flaws(map, other)) }
  claim is_best(map, found, request)

  if found is some(home) {} else {
    prove every other: Cells { not suits(map, other, request) } by {
      perfect_means(map, other.start, request.cell_count)
    }
  }
}

// A hole that the block could have had was there to be chosen.
pub proof fn hole_was_there(
  before: CellMap,
  chosen_in: CellMap,
  after: CellMap,
  home: Cells,
  request: Request,
) {
  require before.is_valid(), chosen_in.is_valid()
  require flaws.knows_all_of(chosen_in, before), flaws.knows_all_of(after, chosen_in)
  require suits(chosen_in, home, request),
    every cell: Int { chosen_in.is_free(cell) or not after.is_free(cell) }
  claim has_flaws(after, home) or not has_flaws(chosen_in, home)
  claim every hole: Cells {
    if could_have_had(before, after, home, hole, request) {
      suits(chosen_in, hole, request) and has_flaws(chosen_in, hole)
    }
  }

  flaws.counts_grow(before, chosen_in)
}

pub proof fn best_is_flawed_first(
  before: CellMap,
  chosen_in: CellMap,
  after: CellMap,
  home: Cells,
  request: Request,
) {
  require before.is_valid(), chosen_in.is_valid()
  require flaws.knows_all_of(chosen_in, before), flaws.knows_all_of(after, chosen_in)
  require is_best(chosen_in, home, request),
    every cell: Int { chosen_in.is_free(cell) or not after.is_free(cell) }
  claim took_flawed_first(before, after, home, request)

  hole_was_there(before, chosen_in, after, home, request)
}
