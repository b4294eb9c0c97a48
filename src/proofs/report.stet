// Why holding the proposed homes for a moment leaves no trace.
part of report

spec fn is_in(homes: [Cells], cell: Int) -> Bool {
  any home in homes { home.has(cell) }
}

// Whether all that has changed is that these homes, which don't overlap, were occupied.
spec fn has_only_held(before: Arena, arena: Arena, homes: [Cells]) -> Bool {
  opaque
  before.is_valid()
    and arena.follows(before)
    and arena.has_table_of(before)
    and arena.has_pages_of(before)
    and arena.has_held_bytes_of(before, 0, 0)
    and known.has_flaws_of(arena.map(), before.map())
    and (every cell: Int {
      arena.map().is_free(cell) == (before.map().is_free(cell) and not is_in(homes, cell))
    })
    and every i in 0..homes.size {
      before.map().has_cells(homes[i])
        and before.map().is_run(:free, homes[i].start, homes[i].end)
        and every j in 0..i {
          homes[j].end <= homes[i].start or homes[i].end <= homes[j].start
        }
    }
}

proof fn holds_one_more(before: Arena, earlier: Arena, arena: Arena, homes: [Cells], home: Cells) {
  require has_only_held(before, earlier, homes), arena.has_only_set(earlier, home, false)
  require earlier.map().has_cells(home), earlier.map().is_run(:free, home.start, home.end)
  claim has_only_held(before, arena, homes + [home])

  prove every other in homes { other.end <= home.start or home.end <= other.start } by {
    prove earlier.map().is_kind(:free, max(home.start, other.start))
  }
}

proof fn holds_one_less(before: Arena, earlier: Arena, arena: Arena, homes: [Cells]) {
  require has_only_held(before, earlier, homes),
    homes.size > 0,
    arena.has_only_set(earlier, homes[0], true)
  claim has_only_held(before, arena, homes[1..])
}
