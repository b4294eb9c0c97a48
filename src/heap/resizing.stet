// Growing and shrinking a block where it is.
part of badheap

fn Heap.resize_block(edit self, block: Block, size: Size) {
  record = @record(block)
  if size < record.size { @shrink(block, record, size) }
  if size > record.size { @grow(block, record, size) }
}

fn Heap.grow(edit self, block: Block, record: Record, size: Size) {
  spec before = old self
  spec applies = before.is_sound() and before.has_record(block, record) and size > record.size
  claim if applies and not fails BookkeepingLost {
    @follows(before, block) and @arena.puts_stranded_first(before.arena)
  }

  claim if applies and fails Problem {
    @keeps_blocks_of(before, none)
      and (not before.has_cells_for(block, size) or @gains_flaw(before, block, size))
  }

  claim if applies and succeeds {
    @has_resized(before, block, size)
      and (not @gains_flaw(before, block, size) or @flaws_within(block, size) <= record.allowance)
  }

  further = Record { ..record, size }.cells_beyond(record)
  (end, added) = (record.address + record.size, size - record.size)
  prove if applies {
    before.is_live(blocks.slot_of(block)) and @arena.holds(record.cells())
  }

  // The rest of its last cell goes first, while there's room for a fault's details. Without those,
  // the whole cell would count as bad, and so would bytes that the block keeps.
  if further.count() > 0 and @arena.has_room_at(further) {
    _ = @arena.clear(end, further.address() - end)
  }

  spec checked = @arena.map()
  if not @arena.has_room_at(further) or @gains_too_many_flaws(record, size) {
    proof if applies {
      only_tail_written(before, self, block)
      flaws.counts_each_bad(checked, end, end + added)
    }

    fail Problem.no_room
  }

  if further.count() > 0 { @arena.occupy(further) }
  proof if applies { flaws.bad_counts_stay(checked, @arena.map()) }

  are_zeros = @arena.clear(end, added)
  if not are_zeros and @gains_too_many_flaws(record, size) {
    if further.count() > 0 { @arena.release(further) }
    spec tried = @arena
    prove if applies {
      tried.spares_all_but(before.arena, record.cells().start, record.cells().end)
    }

    // As in `try_room`, details get the room that was tried. There's no other place to try again.
    _ = @arena.lift_blame()
    proof if applies {
      arenas.still_follows(before.arena, tried, @arena)
      only_tail_written(before, self, block)
      flaws.counts_each_bad(@arena.map(), end, end + added)
    }

    fail Problem.no_room
  }

  grown = upkeep.grown(@arena, record, size, are_zeros)
  spec cleared = self
  @table.update(edit @arena.ledger, block, grown)
  proof if applies {
    arenas.only_table_changed(cleared.arena, @arena)
    blocks.entries_stay(@table, before.arena.ledger, cleared.arena.ledger)
    only_block_resized(before, self, block, size)
  }

  @patrol.after_resize(@arena, block, grown, record.size)
}

// Whether growing to this size would give a block a known flaw, and leave it more than it allows.
fn Heap.gains_too_many_flaws(self, record: Record, size: Size) -> Bool {
  spec map = @arena.map()
  spec start = record.address
  spec end = record.address + record.size
  spec applies = @arena.is_valid() and size >= record.size and start + size <= map.rows * 1024
  claim if succeeds and applies {
    if flaws.bad_between(map, end, start + size) > 0 {
      result or flaws.bad_between(map, start, start + size) <= record.allowance
    } else {
      not result
    }
  }

  gained = @arena.flaws_in(record.address + record.size, size - record.size)
  proof if applies { flaws.counts_listed(map, end, size - record.size, gained) }
  if gained.is_empty() { return false }

  kept = @arena.flaws_in(record.address, record.size)
  proof if applies {
    flaws.counts_listed(map, start, record.size, kept)
    flaws.bad_splits(map, start, end, start + size)
    prove gained.has(gained[0])
  }

  kept.size + gained.size > record.allowance
}

fn Heap.shrink(edit self, block: Block, record: Record, size: Size) {
  spec before = old self
  spec applies = before.is_valid() and before.has_record(block, record) and size < record.size
  claim if applies and succeeds {
    @follows(before, block)
      and @arena.puts_stranded_first(before.arena)
      and @has_resized(before, block, size)
  }

  Change { record: shrunk, faults } = upkeep.shrunk(@arena, record, size)
  @table.update(edit @arena.ledger, block, shrunk)
  spec updated = self
  proof if applies { arenas.only_table_changed(before.arena, @arena) }
  prove if applies {
    before.is_live(blocks.slot_of(block)) and @arena.holds(record.cells())
  }

  spare = record.cells_beyond(shrunk)
  if spare.count() > 0 { @arena.release(spare) }
  @arena.record(faults)
  @arena.rescue_pages()
  proof if applies {
    blocks.entries_stay(@table, updated.arena.ledger, @arena.ledger)
    only_block_resized(before, self, block, size)
  }

  @patrol.after_resize(@arena, block, shrunk, size)
}
