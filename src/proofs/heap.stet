// Why each call leaves the heap valid, and its other blocks alone.
part of badheap

spec fn Heap.entry(self, slot: Int) -> blocks.Entry { @table.entry(@arena.ledger, slot) }
spec fn Heap.is_live(self, slot: Int) -> Bool { @table.is_live(@arena.ledger, slot) }

spec fn Heap.has_record(self, block: Block, record: Record) -> Bool {
  @has(block) and @entry(blocks.slot_of(block)).is_for(record)
}

spec fn Heap.has_valid_parts(self) -> Bool {
  @arena.is_valid()
    and @table.first_page == @arena.first_table_page()
    and @table.is_valid(@arena.ledger)
}

spec fn Heap.holds_blocks(self) -> Bool {
  every slot in 0..@table.slot_limit {
    if @is_live(slot) {
      @entry(slot).address % 16 == 0
        and @entry(slot).end() <= @arena.space.rows * 64
        and every cell in @entry(slot).start()..@entry(slot).end() { @arena.is_held(cell) }
    }
  }
}

spec fn Heap.has_separate_blocks(self) -> Bool {
  every slot in 0..@table.slot_limit {
    every other in 0..@table.slot_limit {
      if slot != other and @is_live(slot) and @is_live(other) {
        @entry(slot).end() <= @entry(other).start() or @entry(other).end() <= @entry(slot).start()
      }
    }
  }
}

spec fn Heap.has_block_on(self, cell: Int) -> Bool {
  opaque
  any slot in 0..@table.slot_limit { @slot_has(slot, cell) }
}

// Whether each whole cell is free, a page's or a block's, and no page of records is empty.
spec fn Heap.wastes_nothing(self) -> Bool {
  opaque
  @table.has_no_empty_page(@arena.ledger)
    and every cell in 0..@arena.ledger.region.bytes.size / 16 {
      not @arena.is_held(cell) or @has_block_on(cell)
    }
}

spec fn Heap.is_valid(self) -> Bool {
  @has_valid_parts() and @holds_blocks() and @has_separate_blocks() and @wastes_nothing()
}

spec fn Heap.follows(self, before: Heap, but: Block?) -> Bool {
  @is_valid()
    and @knows_all_of(before)
    and @places_no_page_on_faults_of(before)
    and @keeps_blocks_of(before, but)
    and @revives_none_of(before)
}

spec fn Heap.has_entries_but(self, before: Heap, slot: Int) -> Bool {
  @table.first_page == before.table.first_page
    and @table.has_entries_but(before.arena.ledger, @arena.ledger, slot)
}

spec fn Heap.has_blocks_of(self, before: Heap) -> Bool {
  @has_valid_parts()
    and @arena.keeps_held_cells(before.arena)
    and @table.slot_limit == before.table.slot_limit
    and @has_entries_but(before, -1)
}

// Whether the table has no new page, apart from the one that its next record goes on.
spec fn Heap.has_only_grown_table(self, before: Heap) -> Bool {
  @has_blocks_of(before) and every page: Int {
    page < @table.first_page
      or page == @table.open_page()
      or @arena.ledger.is_placed(page) == before.arena.ledger.is_placed(page)
  }
}

spec fn Heap.has_only_shrunk_table(self, before: Heap, gone: Int) -> Bool {
  @has_blocks_of(before) and every page: Int {
    @arena.ledger.is_placed(page) == (before.arena.ledger.is_placed(page) and page != gone)
  }
}

spec fn Heap.slot_has(self, slot: Int, cell: Int) -> Bool {
  @is_live(slot) and @entry(slot).start() <= cell < @entry(slot).end()
}

// Only one slot has changed, and both its page and its cells have kept up with it.
proof fn still_wastes_nothing(before: Heap, after: Heap, slot: Int) {
  spec first = before.table.first_page

  require before.wastes_nothing(), after.has_entries_but(before, slot)
  require after.table.slot_limit >= before.table.slot_limit
  require after.arena.ledger.region.bytes.size == before.arena.ledger.region.bytes.size
  require every cell: Int {
    if after.arena.is_held(cell) {
      after.slot_has(slot, cell) or (before.arena.is_held(cell) and not before.slot_has(slot, cell))
    }
  }

  require every page: Int {
    if page >= first and after.arena.ledger.is_placed(page) {
      if slot >= 0 and page == first + slot / 3 {
        after.table.uses_page(after.arena.ledger, slot / 3)
      } else {
        before.arena.ledger.is_placed(page)
      }
    }
  }

  claim after.wastes_nothing()
}

// Only the cells in start..end, and one slot, have been touched. They're no other block's.
proof fn others_stay(before: Heap, after: Heap, slot: Int, but: Block?, start: Int, end: Int) {
  require before.is_valid(), after.has_entries_but(before, slot)
  require after.arena.is_valid(), after.arena.has_pages_clear_of_flaws_in(before.arena)
  require after.table.slot_limit >= before.table.slot_limit
  require after.arena.has_held_bytes_of(before.arena, start, end)
  require not before.is_live(slot)
    or (but is some(block) and before.has(block) and blocks.slot_of(block) == slot)
  require start == end
    or (before.is_live(slot)
      and before.entry(slot).start() == start
      and before.entry(slot).end() == end)
  require after.table.last_serial >= before.table.last_serial
  require not after.is_live(slot)
    or after.entry(slot).serial == before.entry(slot).serial
    or after.entry(slot).serial > before.table.last_serial
  claim after.keeps_blocks_of(before, but), after.places_no_page_on_faults_of(before)
  claim after.revives_none_of(before)
}

proof fn only_tested(before: Heap, after: Heap) {
  require before.is_valid(), identical(after.table, before.table)
  require patrol.has_only_tested(before.arena, after.arena, before.table)
  claim every but: Block? { after.follows(before, but) }

  others_stay(before, after, -1, none, 0, 0)
  still_wastes_nothing(before, after, -1)
  prove after.is_valid()
}

proof fn only_spared(before: Heap, after: Heap) {
  require before.is_valid(), identical(after.table, before.table), after.arena.spares(before.arena)
  claim every but: Block? { after.follows(before, but) }

  only_tested(before, after)
}

proof fn only_bit_stuck(before: Heap, after: Heap, address: Int) {
  spec (was, now) = (before.arena.ledger, after.arena.ledger)

  require before.is_valid(),
    identical(after.table, before.table),
    after.arena.differs_only_in_ledger(before.arena)
  require identical(now.words, was.words),
    now.directory == was.directory,
    now.has_bytes_of(was, address, address + 1)

  claim if now.is_valid() or not now.is_on_a_page(address) { after.is_valid() }

  if not now.is_on_a_page(address) { ledger.stays_valid(was, now) }
  if now.is_valid() { arenas.only_region_changed(before.arena, after.arena) }
}

proof fn only_block_added(before: Heap, placed: Heap, ready: Heap, after: Heap, block: Block) {
  spec slot = blocks.slot_of(block)
  spec start = after.entry(slot).start()
  spec end = after.entry(slot).end()

  require before.is_valid(),
    identical(placed.table, before.table),
    placed.has_entries_but(before, -1)
  require placed.arena.spares_all_but(before.arena, start, end), after.entry(slot).address % 16 == 0
  require every cell in start..end {
    placed.arena.is_held(cell) and not before.arena.is_held(cell)
  }

  require ready.has_only_grown_table(placed), after.arena.spares_cells(ready.arena)
  require after.table.is_valid(after.arena.ledger), after.has_entries_but(ready, slot)
  require not ready.is_live(slot), after.has(block), not before.table.has_numbered(block)
  require ready.table.first_page + slot / 3 == ready.table.open_page()
  require after.table.slot_limit == max(ready.table.slot_limit, slot + 1)

  claim after.follows(before, none)

  others_stay(before, after, slot, none, 0, 0)
  still_wastes_nothing(before, after, slot)
  prove after.arena.is_held(end - 1)
  prove every other in 0..before.table.slot_limit {
    if before.is_live(other) {
      before.entry(other).end() <= start or end <= before.entry(other).start()
    }
  } by {
    prove before.arena.is_held(max(start, before.entry(other).start()))
  }

  prove after.holds_blocks()
  prove after.has_separate_blocks()
}

proof fn only_block_removed(before: Heap, vacated: Heap, removed: Heap, after: Heap, block: Block) {
  spec slot = blocks.slot_of(block)
  spec start = before.entry(slot).start()
  spec end = before.entry(slot).end()

  require before.is_valid(), before.has(block), vacated.arena.spares_cells(before.arena)
  require vacated.has_entries_but(before, slot), not vacated.is_live(slot)
  require vacated.table.slot_limit == before.table.slot_limit, vacated.has_valid_parts()
  require if vacated.table.uses_page(vacated.arena.ledger, slot / 3) {
    identical(removed, vacated)
  } else {
    removed.has_only_shrunk_table(vacated, before.table.first_page + slot / 3)
  }

  require identical(after.table, removed.table),
    after.arena.spares_all_but(removed.arena, start, end)
  require after.arena.holds_none_of(start, end), after.table.last_serial == before.table.last_serial

  claim after.follows(before, block), after.has_freed(block)

  blocks.entries_stay(after.table, removed.arena.ledger, after.arena.ledger)
  others_stay(before, after, slot, block, start, end)
  still_wastes_nothing(before, after, slot)
  prove after.holds_blocks()
  prove after.has_separate_blocks()
}

proof fn only_block_written(before: Heap, written: Heap, updated: Heap, after: Heap, block: Block) {
  spec slot = blocks.slot_of(block)
  spec start = before.entry(slot).start()
  spec end = before.entry(slot).end()

  require before.is_valid(), before.has(block), identical(after.table, before.table)
  require identical(written.table, before.table), identical(updated.table, before.table)
  require written.arena.spares_all_but(before.arena, start, end)
  require every cell: Int { written.arena.is_held(cell) == before.arena.is_held(cell) }
  require updated.arena.spares_cells(written.arena), updated.has_entries_but(written, slot)
  require updated.entry(slot) == before.entry(slot), after.arena.spares(updated.arena)

  claim after.follows(before, block)

  blocks.entries_stay(after.table, before.arena.ledger, written.arena.ledger)
  blocks.entries_stay(after.table, updated.arena.ledger, after.arena.ledger)
  prove after.has_entries_but(before, -1)
  others_stay(before, after, slot, block, start, end)
  still_wastes_nothing(before, after, slot)
  prove after.holds_blocks()
  prove after.has_separate_blocks()
}

proof fn only_block_moved(
  before: Heap,
  copied: Heap,
  updated: Heap,
  after: Heap,
  block: Block,
  home: Cells,
) {
  spec slot = blocks.slot_of(block)
  spec start = before.entry(slot).start()
  spec end = before.entry(slot).end()
  spec moved = updated.entry(slot)

  require before.is_valid(), before.has(block), identical(after.table, before.table)
  require identical(copied.table, before.table), identical(updated.table, before.table)
  require copied.arena.spares_all_but(before.arena, home.start, home.end), copied.arena.holds(home)
  require every cell in home.start..home.end { not before.arena.is_held(cell) }
  require updated.arena.spares_cells(copied.arena), updated.has_entries_but(copied, slot)
  require moved.address == home.start * 16,
    moved.end() == home.end,
    moved.serial == before.entry(slot).serial
  require after.arena.spares_all_but(updated.arena, start, end),
    after.arena.holds_none_of(start, end)

  claim after.follows(before, block), after.entry(slot) == moved

  blocks.entries_stay(after.table, before.arena.ledger, copied.arena.ledger)
  blocks.entries_stay(after.table, updated.arena.ledger, after.arena.ledger)
  others_stay(before, after, slot, block, start, end)
  still_wastes_nothing(before, after, slot)
  prove every other in 0..before.table.slot_limit {
    if before.is_live(other) {
      before.entry(other).end() <= home.start or home.end <= before.entry(other).start()
    }
  } by {
    prove before.arena.is_held(max(home.start, before.entry(other).start()))
  }

  prove before.is_live(slot)
  prove after.holds_blocks()
  prove after.has_separate_blocks()
}

// The block's entry has a new size, and just the cells that it gained or lost have changed hands.
proof fn only_block_resized(before: Heap, after: Heap, block: Block, size: Int) {
  spec slot = blocks.slot_of(block)
  spec (was, now) = (before.entry(slot), after.entry(slot))

  require before.is_valid(), before.has(block), identical(after.table, before.table)
  require after.arena.follows(before.arena), after.has_entries_but(before, slot)
  require now.serial == was.serial, now.address == was.address, now.allowance == was.allowance
  require now.size == size
  require every page: Int {
    page < before.table.first_page
      or after.arena.ledger.is_placed(page) == before.arena.ledger.is_placed(page)
  }

  require every cell in was.end()..now.end() { not before.arena.is_held(cell) }
  require every cell: Int {
    after.arena.is_held(cell)
      == (after.slot_has(slot, cell)
        or (before.arena.is_held(cell) and not before.slot_has(slot, cell)))
  }

  require after.arena.has_held_bytes_of(before.arena, was.start(), was.end())

  claim after.follows(before, block)

  others_stay(before, after, slot, block, was.start(), was.end())
  still_wastes_nothing(before, after, slot)
  prove after.arena.is_held(now.end() - 1)
  prove every other in 0..before.table.slot_limit {
    if other != slot and before.is_live(other) {
      before.entry(other).end() <= now.start() or now.end() <= before.entry(other).start()
    }
  } by {
    prove before.is_live(slot), before.arena.is_held(before.entry(other).start())
  }

  prove after.holds_blocks()
  prove after.has_separate_blocks()
}

// A block that was refused a larger size only had the rest of its last cell written.
proof fn only_tail_written(before: Heap, after: Heap, block: Block) {
  spec slot = blocks.slot_of(block)
  spec was = before.entry(slot)

  require before.is_valid(), before.has(block), identical(after.table, before.table)
  require after.arena.spares_all_but(before.arena, was.start(), was.end())
  require after.arena.holds(before.cells_of(block))
  require after.has_bytes_of(before, was.address, was.size)

  claim after.follows(before, block), after.keeps_blocks_of(before, none)

  blocks.entries_stay(after.table, before.arena.ledger, after.arena.ledger)
  only_block_resized(before, after, block, was.size)
}

proof fn stays_within_allowance(placed_in: spaces.CellMap, heap: Heap, block: Block) {
  spec cells = heap.cells_of(block)
  spec map = heap.arena.map()

  require flaws.flaws_between(placed_in, cells.start, cells.end) <= heap.allowance_of(block)
  require every cell in cells.start..cells.end {
    map.is_flawed(cell) == placed_in.is_flawed(cell)
      and flaws.detail(map, cell) == flaws.detail(placed_in, cell)
  }

  claim heap.is_within_allowance(block)

  flaws.is_zero_if_unflawed(map, cells.start, cells.end)
}
