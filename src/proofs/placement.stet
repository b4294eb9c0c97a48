// Why the search for a perfect place finds the best one.
part of placement

// The node has a perfect place, and none on the preferred side of it is better.
spec fn is_best_under(
  map: CellMap,
  level: Int,
  index: Int,
  count: Int,
  preference: Preference,
) -> Bool {
  map.can_visit(level, index)
    and map.summary(level, index).perfect.longest >= count
    and every start: Int {
      if is_perfect_at(map, start, count) {
        if preference is :lowest {
          start >= start_of(level, index)
        } else {
          start + count <= end_of(level, index)
        }
      }
    }
}

proof fn starts_at_root(map: CellMap, count: Int, preference: Preference) {
  spec root = map.height() - 1

  require map.is_valid(), count > 0

  claim map.is_laid_out()
  claim if map.summary(root, 0).perfect.longest < count {
    every start: Int { not is_perfect_at(map, start, count) }
  } else {
    is_best_under(map, root, 0, count, preference)
  }

  spaces.valid_layout(map)
  spaces.root_has_all(map)
  prove every start: Int {
    if is_perfect_at(map, start, count) {
      0 <= start
        and start + count <= end_of(root, 0)
        and count <= map.summary(root, 0).perfect.longest
    }
  } by {
    spaces.longest_is(map, :perfect, root, 0, start, start + count)
  }
}

proof fn goes_down(map: CellMap, level: Int, index: Int, count: Int, preference: Preference) {
  spec left = map.summary(level - 1, 2 * index).perfect
  spec right = map.summary(level - 1, 2 * index + 1).perfect
  spec middle = start_of(level - 1, 2 * index + 1)
  spec near = if preference is :lowest { 2 * index } else { 2 * index + 1 }
  spec far = if preference is :lowest { 2 * index + 1 } else { 2 * index }
  spec across = if preference is :lowest {
    middle - left.last
  } else {
    middle + right.first - count
  }

  require map.is_valid(), count > 0, level > 0, is_best_under(map, level, index, count, preference)

  claim if map.summary(level - 1, near).perfect.longest >= count {
    is_best_under(map, level - 1, near, count, preference)
  } else if left.last + right.first >= count {
    is_best_start(map, across, count, preference)
  } else {
    is_best_under(map, level - 1, far, count, preference)
  }

  spaces.node_is(map, :perfect, level, index)
  spaces.halves(level, index)
  if map.summary(level - 1, near).perfect.longest < count {
    spaces.ends_are(map, :perfect, level - 1, 2 * index)
    spaces.ends_are(map, :perfect, level - 1, 2 * index + 1)
    prove every start: Int {
      if is_perfect_at(map, start, count) {
        (if preference is :lowest { start >= middle } else { start + count <= middle })
          or (middle - left.last <= start and start + count <= middle + right.first)
          or (if preference is :lowest {
            start >= middle - left.last and middle + right.first == end_of(level, index)
          } else {
            start + count <= middle + right.first and middle - left.last == start_of(level, index)
          })
      }
    } by {
      spaces.longest_is(map, :perfect, level - 1, near, start, start + count)
    }
  }
}

proof fn ends_in_row(
  map: CellMap,
  row: Int,
  count: Int,
  preference: Preference,
  starts: u64,
  offset: Int,
) {
  require map.is_valid(), count > 0, is_best_under(map, 0, row, count, preference)
  require runs.marks_runs(starts, map.bits(:perfect, row), count)
  require offset
    == if preference is :lowest { starts.trailing_zeros() } else { starts.bit_width() - 1 }
  claim is_best_start(map, start_of(0, row) + offset, count, preference)

  spec bits = map.bits(:perfect, row)
  spaces.node_is(map, :perfect, 0, row)
  spaces.halves(0, row)
  prove starts != 0
  runs.lowest_bit(starts)
  runs.highest_bit(starts)
  prove has_bit(bits, offset + count - 1)
  prove every start in row * 64..row * 64 + 65 - count {
    is_perfect_at(map, start, count) == has_bit(starts, start - row * 64)
  } by {
    spaces.row_run(map, :perfect, row, start - row * 64, start - row * 64 + count)
  }
}
