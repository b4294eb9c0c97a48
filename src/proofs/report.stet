// Why holding the proposed homes for a moment leaves no trace.
part of report

spec fn is_in(homes: [Cells], cell: Int) -> Bool {
  any home in homes { home.has(cell) }
}

// Whether all that has changed is that these homes, which don't overlap, were occupied.
spec fn has_only_held(before: Arena, arena: Arena, homes: [Cells]) -> Bool {
  opaque
  before.is_valid()
    and arena.follows(before)
    and arena.has_table_of(before)
    and arena.has_pages_of(before)
    and arena.has_held_bytes_of(before, 0, 0)
    and known.has_flaws_of(arena.map(), before.map())
    and (every cell: Int {
      arena.map().is_free(cell) == (before.map().is_free(cell) and not is_in(homes, cell))
    })
    and every i in 0..homes.size {
      before.map().has_cells(homes[i])
        and before.map().is_run(:free, homes[i].start, homes[i].end)
        and every j in 0..i {
          homes[j].end <= homes[i].start or homes[i].end <= homes[j].start
        }
    }
}

proof fn holds_one_more(before: Arena, earlier: Arena, arena: Arena, homes: [Cells], home: Cells) {
  require has_only_held(before, earlier, homes), arena.has_only_set(earlier, home, false)
  require earlier.map().has_cells(home), earlier.map().is_run(:free, home.start, home.end)
  claim has_only_held(before, arena, homes + [home])

  unfold has_only_held(before, earlier, homes)
  prove every other in homes { other.end <= home.start or home.end <= other.start } by {
    prove earlier.map().is_kind(:free, max(home.start, other.start))
  }

  prove every cell: Int {
    is_in(homes + [home], cell) == (is_in(homes, cell) or home.has(cell))
  }

  unfold has_only_held(before, arena, homes + [home])
}

proof fn holds_first(before: Arena, arena: Arena, homes: [Cells]) {
  require has_only_held(before, arena, homes), homes.size > 0
  claim arena.is_valid(), arena.holds(homes[0])

  unfold has_only_held(before, arena, homes)
  prove every cell in homes[0].start..homes[0].end {
    before.map().is_kind(:free, cell) and is_in(homes, cell)
  }
}

proof fn holds_one_less(before: Arena, earlier: Arena, arena: Arena, homes: [Cells]) {
  require has_only_held(before, earlier, homes),
    homes.size > 0,
    arena.has_only_set(earlier, homes[0], true)
  claim has_only_held(before, arena, homes[1..])

  unfold has_only_held(before, earlier, homes)
  prove every cell: Int {
    is_in(homes[1..], cell) == (is_in(homes, cell) and not homes[0].has(cell))
  }

  prove every cell in homes[0].start..homes[0].end { before.map().is_kind(:free, cell) }
  unfold has_only_held(before, arena, homes[1..])
}

proof fn holds_none(before: Arena, arena: Arena) {
  require has_only_held(before, arena, [])
  claim arena.is_as_it_was(before)

  unfold has_only_held(before, arena, [])
}
