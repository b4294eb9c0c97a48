// Setting up an arena: finding sound memory for the map of its cells, and writing that map.
part of arena

// Returns none if the region doesn't have enough sound memory for the map of its cells.
pub fn Arena.set_up(take region: Region, known_bad: [Int]) -> Arena? {
  claim if succeeds and result is some(arena) and are_in(known_bad, 0, region.bytes.size) {
    arena.is_valid()
      and arena.blamed.is_empty()
      and arena.has_no_table()
      and arena.holds_none_of(0, region.bytes.size / 16)
      and arena.ledger.region.bytes.size == region.bytes.size
      and every address in known_bad {
        flaws.is_known_bad(arena.map(), address) and not arena.is_paged(address / 16)
      }
  }

  size = region.bytes.size
  if size < page_bytes { return none }

  var arena = Arena { ledger: Ledger(region), space: Space(size.ceil_div(cell_bytes)) }
  usable = Cells { start: 0, end: size / cell_bytes }
  var found = List<Int>()
  homes = try arena.find_map_homes(usable, known_bad, edit found)
  arena.place_map(usable, homes)
  arena.record(known_bad + found)
  arena.confirm_blame()
  given = Set.of(known_bad)
  arena.unreported.retain(address => not given.has(address))
  arena
}

// There's no map to search yet, so this walks down from the top. It adds the faults that it meets
// to `found`.
fn Arena.find_map_homes(
  edit self,
  usable: Cells,
  known_bad: [Int],
  edit found: List<Int>,
) -> List<Cells>? {
  spec size = old @ledger.region.bytes.size
  claim @ledger.region.bytes.size == size, identical(@space, old @space)
  claim @ledger.directory == old @ledger.directory, identical(@ledger.words, old @ledger.words)
  claim if are_in(old found, 0, size) { are_in(found, 0, size) }
  claim if result is some(homes) {
    homes.size == @space.pages
      and are_page_homes(homes, usable.start, usable.end)
      and every address in known_bad {
        every home in homes { not home.has(address / 16) }
      }
  }

  bad_cells = Set.of(known_bad.map(address => address / cell_bytes))
  var homes = List<Cells>(), sound_run = 0
  for cell in reverse usable.start..usable.end {
    invariant if are_in(old found, 0, size) { are_in(found, 0, size) }
    invariant sound_run >= 0, sound_run == 0 or cell + sound_run <= usable.end
    invariant are_page_homes(homes, max(usable.start, cell + sound_run), usable.end)
    invariant every other in cell..cell + sound_run { not bad_cells.has(other) }
    invariant every home in homes {
      every other in home.start..home.end { not bad_cells.has(other) }
    }

    faults = march_cells(edit @ledger.region, Cells.starting(cell, 1))
    found.extend(faults)
    sound_run = if faults.is_empty() and not bad_cells.has(cell) { sound_run + 1 } else { 0 }
    if sound_run == page_cells {
      homes.push(Cells.starting(cell, page_cells))
      sound_run = 0
      if homes.size == @space.pages { return homes }
    }
  }

  none
}

fn Arena.place_map(edit self, usable: Cells, homes: [Cells]) {
  spec before = old self
  spec applies = before.is_blank()
    and before.ledger.directory.size == 0
    and usable.start == 0
    and before.map().has_cells(usable)
    and homes.size == before.space.pages
    and are_page_homes(homes, 0, usable.end)
  claim if succeeds and applies {
    @is_valid()
      and @has_no_table()
      and @has_shape_of(before)
      and @holds_none_of(0, usable.end)
      and every cell: Int {
        not @is_paged(cell) or any home in homes { home.has(cell) }
      }
  }

  for page, home in homes {
    invariant if applies {
      @is_blank() and @has_shape_of(before) and @ledger.is_valid() and @has_pages_at(homes[..page])
    }

    spec earlier = @ledger
    @ledger.place_page(page, home.address())
    proof if applies { ledgers.stays_valid_after_placing(earlier, @ledger, page) }
  }

  proof if applies { spaces.starts_valid(@map()) }

  spec placed = self
  @space.release(edit @ledger, usable)
  for done, home in homes {
    invariant if applies {
      @has_shape_of(before)
        and @space.only_changed_map(placed.ledger, @ledger)
        and (every cell in 0..usable.end { @map().is_free(cell) or placed.is_paged(cell) })
        and every earlier in homes[..done] {
          every cell in earlier.start..earlier.end { not @map().is_free(cell) }
        }
    }

    @space.occupy(edit @ledger, home)
  }

  proof if applies { ends_setting_up(self, homes) }
}
