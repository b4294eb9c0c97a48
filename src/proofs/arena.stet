// What each kind of write does to an arena.
part of arena

pub spec fn are_in(addresses: [Int], start: Int, end: Int) -> Bool {
  every address in addresses { start <= address < end }
}

spec fn has_page_on(ledger: Ledger, cell: Int) -> Bool {
  opaque
  ledger.is_on_a_page(cell * cell_bytes)
}

spec fn Arena.has_aligned_pages(self) -> Bool {
  every page: Int { not @ledger.is_placed(page) or @ledger.start(page) % 16 == 0 }
}

pub spec fn is_unflawed_page(map: CellMap, address: Int) -> Bool {
  flaws.is_unflawed(map, address / 16, address / 16 + 12)
}

pub spec fn Arena.has_shape_of(self, before: Arena) -> Bool {
  @map().has_layout_of(before.map())
    and @ledger.region.bytes.size == before.ledger.region.bytes.size
}

// Whether every field but the ledger is as it was.
pub spec fn Arena.differs_only_in_ledger(self, before: Arena) -> Bool {
  identical(self, Arena { ..before, ledger: @ledger })
}

// Whether every field but the ledger and the space is as it was, and the map has the same layout.
spec fn Arena.differs_only_in_map(self, before: Arena) -> Bool {
  identical(self, Arena { ..before, ledger: @ledger, space: @space })
    and @map().has_layout_of(before.map())
}

// The table's pages come after the map's and the flaws'.
pub spec fn Arena.first_table_page(self) -> Int { @space.pages + @space.rows }

pub spec fn Arena.has_table_of(self, before: Arena) -> Bool {
  (every index: Int {
    index < @first_table_page() * 16 or @ledger.words.at(index) == before.ledger.words.at(index)
  })
    and every page: Int {
      page < @first_table_page() or @ledger.is_placed(page) == before.ledger.is_placed(page)
    }
}

pub spec fn Arena.has_held_bytes_of(self, before: Arena, start: Int, end: Int) -> Bool {
  @ledger.region.bytes.size == before.ledger.region.bytes.size
    and every at in 0..@ledger.region.bytes.size {
      start <= at / 16 < end
        or not before.is_held(at / 16)
        or @ledger.region.bytes[at] == before.ledger.region.bytes[at]
    }
}

pub spec fn Arena.has_pages_of(self, before: Arena) -> Bool {
  @ledger.directory == before.ledger.directory
    and every cell: Int { @is_paged(cell) == before.is_paged(cell) }
}

// Whether all that has changed is that these cells were freed, or else occupied.
pub spec fn Arena.has_only_set(self, before: Arena, cells: Cells, is_free: Bool) -> Bool {
  @spares_all_but(before, cells.start, cells.end)
    and @has_held_bytes_of(before, 0, 0)
    and @has_pages_of(before)
    and flaws.has_flaws_of(@map(), before.map())
    and every cell: Int {
      @map().is_free(cell) == if cells.has(cell) { is_free } else { before.map().is_free(cell) }
    }
}

// Whether all that has changed is what the cells in start..end hold.
pub spec fn Arena.has_only_written(self, before: Arena, start: Int, end: Int) -> Bool {
  @spares_all_but(before, start, end) and identical(@map(), before.map()) and @has_pages_of(before)
}

// Whether it now also holds a page's worth of cells there, which were perfect.
pub spec fn Arena.has_claimed_page(self, before: Arena, address: Int) -> Bool {
  spec start = address / 16
  address % 16 == 0
    and address >= 0
    and @spares_all_but(before, start, start + 12)
    and @has_freed_nothing(before)
    and @has_held_bytes_of(before, 0, 0)
    and every cell in start..start + 12 { @is_held(cell) and before.map().is_kind(:perfect, cell) }
}

// Whether all that has changed is that a page has moved to these cells.
spec fn Arena.has_only_moved_page(self, before: Arena, home: Cells) -> Bool {
  @spares(before)
    and @stranded.size < before.stranded.size
    and flaws.has_flaws_of(@map(), before.map())
    and (every page: Int { @ledger.is_placed(page) == before.ledger.is_placed(page) })
    and every cell: Int {
      home.has(cell) or before.is_paged(cell) or not @is_paged(cell)
    }
}

pub proof fn free_cells_are_real(map: CellMap, cells: Cells) {
  require cells.start < cells.end, map.is_run(:free, cells.start, cells.end)
  claim map.has_cells(cells)
}

proof fn same_pages(before: Arena, after: Arena) {
  require before.has_aligned_pages(), after.ledger.directory == before.ledger.directory
  claim after.has_pages_of(before), after.has_aligned_pages()
  claim every at in 0..before.ledger.region.bytes.size {
    before.ledger.is_on_a_page(at) == before.is_paged(at / 16)
  }
}

// Words of bookkeeping were written, and no cell of a page was freed.
pub proof fn only_words_changed(before: Arena, after: Arena) {
  require before.is_valid(), after.differs_only_in_map(before), after.space.is_valid(after.ledger)
  require after.ledger.is_rewrite_of(before.ledger)
  require every cell: Int { not (after.map().is_free(cell) and before.is_paged(cell)) }
  claim after.is_valid(), after.has_shape_of(before), after.has_pages_of(before)
  claim after.has_held_bytes_of(before, 0, 0)
}

proof fn only_map_changed(before: Arena, after: Arena, cells: Cells, is_free: Bool) {
  require before.is_valid(), after.differs_only_in_map(before)
  require after.space.only_changed_map(before.ledger, after.ledger),
    not is_free or before.holds(cells)
  require every cell: Int {
    after.map().is_free(cell)
        == (if cells.has(cell) { is_free } else { before.map().is_free(cell) })
      and after.map().is_flawed(cell) == before.map().is_flawed(cell)
  }

  claim after.has_only_set(before, cells, is_free)

  only_words_changed(before, after)
  flaws.details_stay(before.map(), after.map())
}

proof fn only_bytes_changed(before: Arena, after: Arena, start: Int, end: Int) {
  require before.is_valid(), after.differs_only_in_ledger(before)
  require identical(after.ledger.words, before.ledger.words),
    after.ledger.directory == before.ledger.directory
  require after.ledger.has_bytes_of(before.ledger, start * 16, end * 16)
  require every cell in start..end { not before.is_paged(cell) }
  claim after.has_only_written(before, start, end)

  same_pages(before, after)
  ledgers.stays_valid(before.ledger, after.ledger)
}

pub spec fn page_has(address: Int, cell: Int) -> Bool { address / 16 <= cell < address / 16 + 12 }

pub proof fn page_is_paged(arena: Arena, page: Int) {
  spec start = arena.ledger.start(page)

  require arena.is_valid(), arena.ledger.is_placed(page)

  claim start % 16 == 0, 0 <= start, start + page_bytes <= arena.ledger.region.bytes.size
  claim every cell in start / 16..start / 16 + 12 { arena.is_paged(cell) }
}

// A page was written again where it was, or on cells that were held for it.
pub proof fn only_page_placed(before: Arena, after: Arena, page: Size, address: Int) {
  spec was = before.ledger.start(page)

  require before.is_valid(),
    after.differs_only_in_ledger(before),
    after.ledger.has_placed(before.ledger, page, address)
  require address % 16 == 0
  require address == was or every cell in address / 16..address / 16 + 12 { before.is_held(cell) }

  claim after.is_valid(), identical(after.map(), before.map()), after.has_shape_of(before)
  claim after.has_held_bytes_of(before, address / 16, address / 16 + 12)
  claim every cell: Int {
    after.is_paged(cell)
      == (page_has(address, cell)
        or (before.is_paged(cell) and not (before.ledger.is_placed(page) and page_has(was, cell))))
  }

  prove every other in 0..before.ledger.directory.size {
    if other != page and before.ledger.is_placed(other) {
      before.ledger.start(other) + page_bytes <= address
        or address + page_bytes <= before.ledger.start(other)
    }
  } by {
    prove before.is_paged(max(address, before.ledger.start(other)) / 16)
  }

  ledgers.stays_valid_after_placing(before.ledger, after.ledger, page)
}

pub spec fn Arena.holds_none_of(self, start: Int, end: Int) -> Bool {
  every cell in start..end { not @is_held(cell) }
}

pub spec fn Arena.has_no_table(self) -> Bool {
  every page: Int { page < @first_table_page() or not @ledger.is_placed(page) }
}

// Whether each has room for a page in start..end, below the one before it.
spec fn are_page_homes(homes: [Cells], start: Int, end: Int) -> Bool {
  every i in 0..homes.size {
    start <= homes[i].start
      and homes[i].end == homes[i].start + 12
      and homes[i].end <= end
      and every j in 0..i { homes[i].end <= homes[j].start }
  }
}

spec fn Arena.is_blank(self) -> Bool {
  @space.is_laid_out()
    and @blamed.is_empty()
    and @ledger.region.bytes.size <= @space.rows * 1024
    and every index: Int { @ledger.words.at(index) == 0 }
}

spec fn Arena.has_pages_at(self, homes: [Cells]) -> Bool {
  every page: Int {
    if 0 <= page < homes.size {
      @ledger.is_placed(page) and @ledger.start(page) == homes[page].start * 16
    } else {
      not @ledger.is_placed(page)
    }
  }
}

proof fn ends_setting_up(arena: Arena, homes: [Cells]) {
  require arena.has_pages_at(homes), every home in homes { home.end == home.start + 12 }
  require every home in homes {
    every cell in home.start..home.end { not arena.map().is_free(cell) }
  }

  claim arena.has_aligned_pages()
  claim every cell: Int {
    not arena.is_paged(cell)
      or (not arena.map().is_free(cell) and any home in homes { home.has(cell) })
  }
}

// Like `spares`, except that it says nothing of the table.
pub spec fn Arena.keeps_held_cells(self, before: Arena) -> Bool {
  @follows(before)
    and @has_held_bytes_of(before, 0, 0)
    and every cell: Int { @is_held(cell) == before.is_held(cell) }
}

// Like `spares`, except that the table's words may have changed.
pub spec fn Arena.spares_cells(self, before: Arena) -> Bool {
  @keeps_held_cells(before) and every page: Int {
    page < @first_table_page() or @ledger.is_placed(page) == before.ledger.is_placed(page)
  }
}

// Whether the table is as it was, except that this page is gone.
pub spec fn Arena.has_table_without(self, before: Arena, gone: Int) -> Bool {
  (every index: Int {
    index < @first_table_page() * 16
      or @ledger.words.at(index)
        == if index / 16 == gone { 0 } else { before.ledger.words.at(index) }
  })
    and every page: Int {
      @ledger.is_placed(page) == (before.ledger.is_placed(page) and page != gone)
    }
}

proof fn only_page_removed(before: Arena, after: Arena, page: Size) {
  require before.is_valid(), after.differs_only_in_ledger(before)
  require page >= before.first_table_page(), before.ledger.is_placed(page)
  require after.ledger.is_valid(), after.ledger.has_removed(before.ledger, page)
  claim after.follows(before), is_alike(after.map(), before.map())
  claim every cell: Int {
    after.is_paged(cell)
      == (before.is_paged(cell) and not page_has(before.ledger.start(page), cell))
  }

  spaces.stays_valid(before.map(), after.map())
  flaws.details_stay(before.map(), after.map())
}

pub proof fn only_table_changed(before: Arena, after: Arena) {
  require before.is_valid(), after.differs_only_in_ledger(before)
  require after.ledger.differs_only_in(before.ledger, before.first_table_page() * 16, 1 << 60)
  claim after.spares_cells(before), after.has_pages_of(before), is_alike(after.map(), before.map())

  spaces.stays_valid(before.map(), after.map())
  only_words_changed(before, after)
  flaws.details_stay(before.map(), after.map())
}

pub proof fn held_cells_are_clear(arena: Arena, address: Int) {
  require arena.is_valid(), address % 16 == 0
  require every cell in address / 16..address / 16 + 12 { arena.is_held(cell) }
  claim arena.ledger.is_clear_for_page(address)

  prove every page in 0..arena.ledger.directory.size {
    if arena.ledger.is_placed(page) {
      arena.ledger.start(page) + page_bytes <= address
        or address + page_bytes <= arena.ledger.start(page)
    }
  } by {
    spec cell = max(address, arena.ledger.start(page)) / 16
    prove not (arena.is_held(cell) and page_has(arena.ledger.start(page), cell))
  }
}

// A page of the table was placed on cells that were held for it, and then the table was written.
pub proof fn only_table_grew(before: Arena, after: Arena, page: Size, address: Int) {
  spec start = address / 16
  spec has_grown = after.is_valid()
    and after.has_shape_of(before)
    and is_alike(after.map(), before.map())
    and flaws.knows_all_of(after.map(), before.map())
    and after.has_held_bytes_of(before, start, start + 12)
    and after.ledger.start(page) == address
    and (every other: Int {
      other == page or after.ledger.start(other) == before.ledger.start(other)
    })
    and every cell: Int {
      after.is_paged(cell) == (page_has(address, cell) or before.is_paged(cell))
    }

  require before.is_valid(), after.differs_only_in_ledger(before), not before.ledger.is_placed(page)
  require after.ledger.has_placed_and_written(
    before.ledger,
    page,
    address,
    before.first_table_page() * 16,
  )
  require address % 16 == 0, every cell in start..start + 12 { before.is_held(cell) }

  claim has_grown

  prove every ledger: Ledger {
    if ledger.has_placed(before.ledger, page, address)
        and after.ledger.differs_only_in(ledger, before.first_table_page() * 16, 1 << 60) {
      has_grown
    }
  } by {
    spec placed = Arena { ..before, ledger }
    only_page_placed(before, placed, page, address)
    only_table_changed(placed, after)
  }
}

// A bit got stuck, and the bookkeeping still reads true.
pub proof fn only_region_changed(before: Arena, after: Arena) {
  require before.is_valid(), after.ledger.is_valid(), after.differs_only_in_ledger(before)
  require identical(after.ledger.words, before.ledger.words),
    after.ledger.directory == before.ledger.directory
  require after.ledger.region.bytes.size == before.ledger.region.bytes.size
  claim after.is_valid(), after.has_pages_of(before)
}
