// Why recording a fault never loses one, though a cell is marked before its bytes are filed.
part of arena

pub spec fn Arena.has_freed_nothing(self, before: Arena) -> Bool {
  every cell: Int { before.map().is_free(cell) or not @map().is_free(cell) }
}

// Unlike `puts_stranded_first` alone, this holds of two changes in turn if it holds of each.
pub spec fn Arena.serves_stranded(self, before: Arena) -> Bool {
  @stranded.size <= before.stranded.size and @puts_stranded_first(before)
}

// Whether it has also freed no cell, unless a stranded page has moved.
pub spec fn Arena.has_taken_or_rescued(self, before: Arena) -> Bool {
  @serves_stranded(before) and (@stranded.size < before.stranded.size or @has_freed_nothing(before))
}

// Whether each held cell has the flaws that it had, unless one of these bytes is in it.
pub spec fn Arena.has_held_flaws_of(self, before: Arena, addresses: [Int]) -> Bool {
  every cell: Int {
    not before.is_held(cell)
      or flaws.names(addresses, cell)
      or (@map().is_flawed(cell) == before.map().is_flawed(cell)
        and flaws.detail(@map(), cell) == flaws.detail(before.map(), cell))
  }
}

// Like `spares`, except that a cell may count as wholly bad until it's filed.
spec fn Arena.is_tidy(self, before: Arena) -> Bool {
  @is_valid()
    and @has_shape_of(before)
    and @has_pages_clear_of_flaws_in(before)
    and @has_table_of(before)
    and @has_held_bytes_of(before, 0, 0)
    and @has_taken_or_rescued(before)
    and every cell: Int {
      @is_held(cell) == before.is_held(cell)
        and (@map().is_flawed(cell) or not before.map().is_flawed(cell))
    }
}

pub spec fn Arena.has_only_lifted_blame(self, before: Arena) -> Bool {
  @is_tidy(before) and @keeps_faults_of(before)
}

spec fn is_only_blamed(blamed: Map<Int, u16>, address: Int) -> Bool {
  opaque
  address >= 0 and blamed.get(address / 16) is some(failed) and not has_bit(failed, address % 16)
}

spec fn Arena.blames_no_more_than(self, before: Arena) -> Bool {
  every address: Int {
    is_only_blamed(before.blamed, address) or not is_only_blamed(@blamed, address)
  }
}

spec fn Arena.has_details_of(self, before: Arena) -> Bool {
  every cell: Int {
    flaws.detail(@map(), cell) == flaws.detail(before.map(), cell)
  }
}

spec fn Arena.has_only_marked(self, before: Arena) -> Bool {
  @is_tidy(before)
    and @has_pages_of(before)
    and @has_details_of(before)
    and @blames_no_more_than(before)
}

spec fn Arena.has_only_filed(self, before: Arena, found: CellFlaws) -> Bool {
  spec now = flaws.detail(@map(), found.cell)
  spec was = flaws.detail(before.map(), found.cell)
  @is_tidy(before)
    and @has_pages_of(before)
    and @map().has_cells_of(before.map())
    and (now == (was | found.bad_bytes) or (now == 0 and was == 0))
    and (every address: Int {
      is_only_blamed(before.blamed, address)
        or not is_only_blamed(@blamed, address)
        or (address / 16 == found.cell and was == 0 and not found.has(address))
    })
    and every cell: Int {
      cell == found.cell or flaws.detail(@map(), cell) == flaws.detail(before.map(), cell)
    }
}

// A search for a page's place only touches cells that had no flaw and weren't held.
spec fn Arena.has_searched_for_page(self, before: Arena, found: [CellFlaws]) -> Bool {
  @is_tidy(before)
    and @has_details_of(before)
    and @blames_no_more_than(before)
    and (every item in found { before.could_take_page(item.cell) })
    and every cell: Int {
      before.could_take_page(cell)
        or (@map().is_flawed(cell) == before.map().is_flawed(cell)
          and (before.is_paged(cell) or not @is_paged(cell)))
    }
}

// Whether nothing has moved that would end a search with this purpose.
spec fn Arena.is_still_waiting(self, before: Arena, purpose: Purpose) -> Bool {
  match purpose {
    :records => @stranded.size == before.stranded.size
    :rescue(page) => @stranded.has(page) or not before.stranded.has(page)
  }
}

spec fn Arena.could_take_page(self, cell: Int) -> Bool {
  0 <= cell < @space.rows * 64 and not @map().is_flawed(cell) and not @is_held(cell)
}

// Whether this byte is sure to be known as bad once these items have been filed.
spec fn will_be_bad(map: CellMap, unfiled: [CellFlaws], address: Int) -> Bool {
  opaque
  spec cell = address / 16
  address >= 0
    and map.is_flawed(cell)
    and (flaws.is_known_bad(map, address) or any item in unfiled { item.cell == cell })
    and every item in unfiled {
      item.cell != cell
        or has_bit(flaws.detail(map, cell), address % 16)
        or has_bit(item.bad_bytes, address % 16)
    }
}

// Whether no page has landed on a flawed cell, and no held cell but these items' has new flaws.
spec fn Arena.has_only_touched(self, before: Arena, items: [CellFlaws]) -> Bool {
  @is_tidy(before)
    and (every cell: Int {
      not before.map().is_flawed(cell) or before.is_paged(cell) or not @is_paged(cell)
    })
    and every cell: Int {
      not before.is_held(cell)
        or (any item in items { item.cell == cell })
        or (@map().is_flawed(cell) == before.map().is_flawed(cell)
          and flaws.detail(@map(), cell) == flaws.detail(before.map(), cell))
    }
}

spec fn Arena.is_filing(self, before: Arena, items: [CellFlaws], unfiled: [CellFlaws]) -> Bool {
  opaque
  @has_only_touched(before, items)
    and (every item in unfiled {
      0 <= item.cell < @space.rows * 64 and (items.has(item) or not before.is_held(item.cell))
    })
    and every address: Int {
      if will_be_bad(before.map(), items, address) {
        will_be_bad(@map(), unfiled, address)
          and (is_only_blamed(before.blamed, address) or not is_only_blamed(@blamed, address))
      }
    }
}

spec fn Arena.has_filed(self, before: Arena, items: [CellFlaws]) -> Bool {
  @has_only_touched(before, items) and every address: Int {
    if will_be_bad(before.map(), items, address) {
      flaws.is_known_bad(@map(), address)
        and (is_only_blamed(before.blamed, address) or not is_only_blamed(@blamed, address))
    }
  }
}

spec fn news_of(before: CellMap, group: CellFlaws) -> u16 {
  group.bad_bytes & ~flaws.bad_bytes(before, group.cell)
}

// Whether just these groups' cells have been marked, and `marked` has what's new in each.
spec fn has_marked(
  before: CellMap,
  map: CellMap,
  groups: [CellFlaws],
  marked: [CellFlaws],
) -> Bool {
  (every cell: Int {
    map.is_flawed(cell) == (before.is_flawed(cell) or any group in groups { group.cell == cell })
  })
    and (every item in marked {
      item.bad_bytes != 0 and any group in groups {
        group.cell == item.cell and item.bad_bytes == news_of(before, group)
      }
    })
    and every group in groups {
      news_of(before, group) == 0 or any item in marked { item.cell == group.cell }
    }
}

proof fn only_cell_marked(before: Arena, after: Arena, cell: Int) {
  require before.is_valid(), after.differs_only_in_map(before)
  require after.space.only_changed_map(before.ledger, after.ledger)
  require every other: Int {
    after.map().is_free(other) == before.map().is_free(other)
      and after.map().is_flawed(other) == (before.map().is_flawed(other) or other == cell)
  }

  claim after.has_only_marked(before)

  only_words_changed(before, after)
}

proof fn marks_one_more(
  before: CellMap,
  earlier: CellMap,
  map: CellMap,
  groups: [CellFlaws],
  group: CellFlaws,
  had: [CellFlaws],
  marked: [CellFlaws],
) {
  spec news = group.bad_bytes & ~flaws.bad_bytes(earlier, group.cell)

  require has_marked(before, earlier, groups, had),
    every other in groups { other.cell != group.cell }
  require flaws.detail(earlier, group.cell) == flaws.detail(before, group.cell)
  require every cell: Int {
    map.is_flawed(cell) == (earlier.is_flawed(cell) or cell == group.cell)
  }

  require marked
    == if news == 0 { had } else { had + [CellFlaws { cell: group.cell, bad_bytes: news }] }

  claim has_marked(before, map, groups + [group], marked)
}

proof fn new_bits(bits: u16, known: u16, at: Int) {
  require 0 <= at < 16
  claim has_bit(bits & ~known, at) == (has_bit(bits, at) and not has_bit(known, at))
  claim (bits & ~u16(0xffff)) == 0, has_bit(u16(0xffff), at), not has_bit(u16(0), at)
}

proof fn marks_all(
  before: CellMap,
  map: CellMap,
  addresses: [Int],
  groups: [CellFlaws],
  marked: [CellFlaws],
) {
  require has_marked(before, map, groups, marked), flaws.groups(groups, addresses)
  require every address in addresses { address >= 0 }
  require every cell: Int { flaws.detail(map, cell) == flaws.detail(before, cell) }
  claim every cell: Int {
    map.is_flawed(cell) == (before.is_flawed(cell) or flaws.names(addresses, cell))
  }

  claim every item in marked { flaws.names(addresses, item.cell) }
  claim every address: Int {
    if addresses.has(address) or flaws.is_known_bad(before, address) {
      will_be_bad(map, marked, address)
    }
  } by {
    spec cell = address / 16
    spec known = flaws.bad_bytes(before, cell)
    unfold flaws.is_known_bad(before, address)
    new_bits(0, 0, address % 16)

    prove every group in groups {
      if group.cell == cell {
        (known != 0xffff or news_of(before, group) == 0)
          and (has_bit(known, address % 16) or has_bit(news_of(before, group), address % 16))
      }
    } by {
      new_bits(group.bad_bytes, known, address % 16)
    }
  }
}

proof fn filed_without_page(before: Arena, after: Arena, found: CellFlaws) {
  require before.is_valid(), 0 <= found.cell < before.space.rows * 64
  require identical(after.space, before.space), identical(after.ledger, before.ledger)
  require identical(after.stranded, before.stranded)
  require every cell: Int {
    after.blamed.get(cell) == before.blamed.get(cell)
      or (cell == found.cell and after.blamed.get(cell) == found.bad_bytes)
  }

  require not before.ledger.is_placed(before.space.pages + found.cell / 64)
  claim after.has_only_filed(before, found)
}

proof fn is_sound_place(arena: Arena, home: Cells) {
  require placement.is_perfect_at(arena.map(), home.start, 12), home.end == home.start + 12
  claim arena.map().is_run(:perfect, home.start, home.end), arena.map().has_cells(home)
  claim arena.map().is_run(:free, home.start, home.end),
    flaws.is_unflawed(arena.map(), home.start, home.end)
}

pub proof fn only_page_added(occupied: Arena, after: Arena, page: Size, home: Cells) {
  require occupied.is_valid(),
    occupied.holds(home),
    home.end == home.start + 12,
    not occupied.ledger.is_placed(page)
  require after.differs_only_in_ledger(occupied),
    after.ledger.has_placed(occupied.ledger, page, home.start * 16)
  claim after.is_valid(), identical(after.map(), occupied.map()), after.has_shape_of(occupied)
  claim after.has_held_bytes_of(occupied, home.start, home.end)
  claim every cell: Int {
    after.is_paged(cell) == (home.has(cell) or occupied.is_paged(cell))
  }

  only_page_placed(occupied, after, page, home.start * 16)
}

proof fn cell_is_real(
  arena: Arena,
  before: Arena,
  items: [CellFlaws],
  rest: [CellFlaws],
  found: CellFlaws,
) {
  require arena.is_filing(before, items, rest + [found])
  claim arena.is_valid(), 0 <= found.cell < arena.space.rows * 64, arena.space.pages > 0
}

proof fn finds_more(
  before: Arena,
  earlier: Arena,
  after: Arena,
  items: [CellFlaws],
  rest: [CellFlaws],
  found: CellFlaws,
  more: [CellFlaws],
) {
  spec unfiled = rest + more + [found]

  require earlier.is_filing(before, items, rest + [found]),
    after.has_searched_for_page(earlier, more)

  claim after.is_filing(before, items, unfiled), after.is_valid()

  prove every address: Int {
    if will_be_bad(earlier.map(), rest + [found], address) {
      will_be_bad(after.map(), unfiled, address)
    }
  }
}

proof fn joined_bits(a: u16, b: u16, at: Int) {
  require 0 <= at < 16
  claim has_bit(a | b, at) == (has_bit(a, at) or has_bit(b, at))
  claim has_bit(u16(0xffff), at), not has_bit(u16(0), at)
}

proof fn files_one(
  before: Arena,
  earlier: Arena,
  after: Arena,
  items: [CellFlaws],
  rest: [CellFlaws],
  found: CellFlaws,
) {
  require earlier.is_filing(before, items, rest + [found]), after.has_only_filed(earlier, found)
  claim after.is_filing(before, items, rest)

  prove every address: Int {
    if will_be_bad(earlier.map(), rest + [found], address) {
      will_be_bad(after.map(), rest, address)
    }
  } by {
    joined_bits(flaws.detail(earlier.map(), found.cell), found.bad_bytes, address % 16)
  }
}

proof fn ends_filing(before: Arena, after: Arena, items: [CellFlaws]) {
  require after.is_filing(before, items, [])
  claim after.has_filed(before, items)

  unfold after.is_filing(before, items, [])
}

// Nothing was blamed at the start, so lifting blame forgets nothing that was known then.
pub proof fn still_follows(start: Arena, tried: Arena, after: Arena) {
  require start.blamed.is_empty(), tried.follows(start), after.has_only_lifted_blame(tried)
  claim after.follows(start)
}
