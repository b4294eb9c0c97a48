// What claiming a place for a block does, and why two places for its record's page are enough.
part of arena

pub spec fn Arena.holds_bytes(self, address: Int, size: Int) -> Bool {
  address >= 0
    and size >= 0
    and every cell in address / 16..(address + size + 15) / 16 { @is_held(cell) }
}

// Whether these bytes have been written, and their faults recorded. Only a fault can move a page.
pub spec fn Arena.has_only_filled(self, before: Arena, address: Int, size: Int) -> Bool {
  @spares_all_but(before, address / 16, (address + size + 15) / 16)
    and @has_taken_or_rescued(before)
    and (@has_freed_nothing(before)
      or not flaws.is_unflawed(@map(), address / 16, (address + size + 15) / 16))
    and every cell: Int { @is_held(cell) == before.is_held(cell) }
}

// Whether it now also holds these cells, which it didn't before, and which suit the request.
pub spec fn Arena.has_claimed(
  self,
  before: Arena,
  cells: Cells,
  request: placement.Request,
) -> Bool {
  cells.end == cells.start + request.cell_count
    and @spares_all_but(before, cells.start, cells.end)
    and @holds(cells)
    and (every cell in cells.start..cells.end { not before.is_held(cell) })
    and flaws.flaws_between(@map(), cells.start, cells.end) <= request.allowance
}

pub spec fn is_alike(map: CellMap, other: CellMap) -> Bool {
  map.has_cells_of(other) and flaws.has_flaws_of(map, other)
}

pub spec fn Arena.is_as_it_was(self, before: Arena) -> Bool {
  @spares(before) and @has_pages_of(before) and is_alike(@map(), before.map())
}

// Whether these cells suit the request, and a page would fit somewhere else.
pub spec fn suits_beside_page(map: CellMap, cells: Cells, request: placement.Request) -> Bool {
  placement.suits(map, cells, request) and any page: Int {
    placement.is_perfect_at(map, page, 12) and (page + 12 <= cells.start or cells.end <= page)
  }
}

pub spec fn is_best_beside_page(map: CellMap, found: Cells?, request: placement.Request) -> Bool {
  if found is some(home) {
    placement.suits(map, home, request) and every other: Cells {
      if suits_beside_page(map, other, request) and placement.has_flaws(map, other) {
        placement.has_flaws(map, home)
      }
    }
  } else {
    every other: Cells { not suits_beside_page(map, other, request) }
  }
}

spec fn suits_outside(
  map: CellMap,
  cells: Cells,
  request: placement.Request,
  reserved: Cells,
) -> Bool {
  placement.suits(map, cells, request)
    and (reserved.end <= cells.start or cells.end <= reserved.start)
}

spec fn is_best_outside(
  map: CellMap,
  found: Cells?,
  request: placement.Request,
  reserved: Cells,
) -> Bool {
  if found is some(home) {
    placement.suits(map, home, request) and every other: Cells {
      if suits_outside(map, other, request, reserved) and placement.has_flaws(map, other) {
        placement.has_flaws(map, home)
      }
    }
  } else {
    every other: Cells { not suits_outside(map, other, request, reserved) }
  }
}

proof fn best_while_reserved(
  before: CellMap,
  map: CellMap,
  found: Cells?,
  request: placement.Request,
  reserved: Cells,
) {
  require placement.is_best(map, found, request), flaws.has_flaws_of(map, before)
  require every cell: Int {
    map.is_free(cell) == (before.is_free(cell) and not reserved.has(cell))
  }

  claim is_best_outside(before, found, request, reserved)
}

proof fn alike_maps_agree(a: CellMap, b: CellMap, request: placement.Request) {
  require is_alike(b, a)
  claim every other: Cells {
    placement.suits(b, other, request) == placement.suits(a, other, request)
      and placement.has_flaws(b, other) == placement.has_flaws(a, other)
  }

  claim every page: Int {
    placement.is_perfect_at(b, page, 12) == placement.is_perfect_at(a, page, 12)
  }
}

proof fn two_places_are_enough(
  before: CellMap,
  between: CellMap,
  map: CellMap,
  request: placement.Request,
  highest: Cells,
  lowest: Cells,
  first: Cells?,
  second: Cells?,
) {
  require request.is_valid(), is_alike(between, before), is_alike(map, between)
  require placement.is_best_perfect(before, highest, 12, :highest),
    placement.is_best_perfect(before, lowest, 12, :lowest)
  require is_best_outside(before, first, request, highest),
    is_best_outside(between, second, request, lowest)
  claim is_best_outside(map, first, request, highest), is_best_outside(map, second, request, lowest)
  claim every other: Cells {
    if suits_beside_page(map, other, request) {
      suits_outside(map, other, request, highest) or suits_outside(map, other, request, lowest)
    }
  }

  claim if first is some(home) { map.has_cells(home) }
  claim if second is some(home) { map.has_cells(home) }

  alike_maps_agree(before, map, request)
  alike_maps_agree(between, map, request)
  if first is some(home) { free_cells_are_real(map, home) }
}

pub spec fn Arena.has_held_flaws_outside(self, before: Arena, cells: Cells) -> Bool {
  every cell: Int {
    not before.is_held(cell)
      or cells.has(cell)
      or (@map().is_flawed(cell) == before.map().is_flawed(cell)
        and flaws.detail(@map(), cell) == flaws.detail(before.map(), cell))
  }
}

spec fn has_taken_page(before: CellMap, map: CellMap, page: Int) -> Bool {
  every cell in page..page + 12 { before.is_kind(:perfect, cell) and not map.is_free(cell) }
}

pub spec fn took_a_page(before: CellMap, map: CellMap) -> Bool {
  opaque
  any page: Int { has_taken_page(before, map, page) }
}

pub proof fn took_this_page(before: CellMap, map: CellMap, page: Size) {
  require has_taken_page(before, map, page)
  claim took_a_page(before, map)
}

spec fn only_fills_up(before: CellMap, after: CellMap) -> Bool {
  flaws.knows_all_of(after, before)
    and every cell: Int { before.is_free(cell) or not after.is_free(cell) }
}

// The block was placed by the usual search, or else beside the page that its record then took.
pub proof fn stays_flawed_first(
  before: CellMap,
  chosen_in: CellMap,
  placed: CellMap,
  after: CellMap,
  home: Cells,
  request: placement.Request,
  proposed: Cells?,
) {
  require before.is_valid(), chosen_in.is_valid(), placed.is_valid(), request.is_valid()
  require flaws.knows_all_of(chosen_in, before),
    flaws.knows_all_of(placed, chosen_in),
    only_fills_up(placed, after)
  require every cell in home.start..home.end { not placed.is_free(cell) }
  require placement.took_flawed_first(chosen_in, placed, home, request)
    or (proposed == home
      and only_fills_up(chosen_in, placed)
      and is_best_beside_page(chosen_in, proposed, request)
      and took_a_page(placed, after))
  claim placement.took_flawed_first(before, after, home, request)

  if placement.took_flawed_first(chosen_in, placed, home, request) {
    flaws.counts_grow(before, chosen_in)
  } else {
    placement.hole_was_there(before, chosen_in, after, home, request)
    prove every page: Int {
      if has_taken_page(placed, after, page) {
        every hole: Cells {
          not placement.could_have_had(before, after, home, hole, request)
            or suits_beside_page(chosen_in, hole, request)
        }
      }
    } by {
      prove placement.is_perfect_at(chosen_in, page, 12)
      prove every hole: Cells {
        not placement.could_have_had(before, after, home, hole, request)
          or page + 12 <= hole.start
          or hole.end <= page
      } by {
        prove not placed.is_kind(:perfect, max(page, hole.start))
          or after.is_free(max(page, hole.start))
      }
    }
  }
}

// The block was copied to the best place there was, and then only its old one was freed.
pub proof fn moves_flawed_first(
  before: CellMap,
  copied: CellMap,
  after: CellMap,
  home: Cells,
  request: placement.Request,
) {
  require before.is_valid(), copied.is_valid(), only_fills_up(before, copied)
  require flaws.knows_all_of(after, copied)
  require every cell: Int {
    copied.is_free(cell) or not (before.is_free(cell) and after.is_free(cell))
  }

  require placement.took_flawed_first(before, copied, home, request)
  claim placement.has_flaws(after, home) or every hole: Cells {
    not before.is_run(:free, hole.start, hole.end)
      or not placement.could_have_had(before, after, home, hole, request)
  }

  flaws.counts_grow(copied, after)
}

pub proof fn keeps_page(before: CellMap, taken: CellMap, after: CellMap) {
  require after.has_cells_of(taken)
  claim not took_a_page(before, taken) or took_a_page(before, after)
}

pub proof fn spares_in_turn(first: Arena, second: Arena, third: Arena) {
  require second.spares(first), third.spares(second)
  claim third.spares(first)
}

pub proof fn gives_back(
  before: Arena,
  claimed: Arena,
  later: Arena,
  after: Arena,
  cells: Cells,
  request: placement.Request,
) {
  require before.is_valid(), claimed.has_claimed(before, cells, request), later.spares(claimed)
  require after.has_only_set(later, cells, true)
  claim after.spares(before)
}

// A hole that was known to be flawed when the call began still was when the place was chosen.
pub proof fn was_flawed_first(
  before: CellMap,
  chosen_in: CellMap,
  after: CellMap,
  home: Cells,
  request: placement.Request,
  proposed: Cells?,
) {
  require before.is_valid(), chosen_in.is_valid(), flaws.knows_all_of(chosen_in, before)
  require placement.took_flawed_first(chosen_in, after, home, request)
    or (proposed == home
      and placement.is_best(chosen_in, proposed, request)
      and only_fills_up(chosen_in, after))
  claim placement.took_flawed_first(before, after, home, request)

  if placement.took_flawed_first(chosen_in, after, home, request) {
    flaws.counts_grow(before, chosen_in)
  } else {
    // It took the proposed place, which had been weighed against the flawed holes.
    placement.best_is_flawed_first(before, chosen_in, after, home, request)
  }
}

// Whether it has claimed the best home for a block that's moving, or else holds nothing more.
pub spec fn Arena.has_claimed_next(
  self,
  before: Arena,
  found: Home?,
  request: placement.Request,
) -> Bool {
  @has_taken_or_rescued(before)
    and if found is some(home) {
      @has_claimed(before, home.cells, request)
        and placement.took_flawed_first(before.map(), @map(), home.cells, request)
    } else {
      @spares(before)
    }
}

pub proof fn claims_in_turn(
  before: Arena,
  earlier: Arena,
  after: Arena,
  found: Home?,
  request: placement.Request,
) {
  require before.is_valid(), earlier.spares(before), earlier.has_taken_or_rescued(before)
  require after.has_claimed_next(earlier, found, request)
  claim after.has_claimed_next(before, found, request)

  if found is some(home) {
    was_flawed_first(before.map(), earlier.map(), after.map(), home.cells, request, none)
  }
}
