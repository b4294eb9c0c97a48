// Moving a block to a new home.
part of badheap

fn Heap.move_block(edit self, block: Block, proposed: Int?) -> Report {
  spec before = old self
  spec applies = before.is_sound()
  claim if applies and not fails BookkeepingLost {
    @follows(before, block) and @arena.puts_stranded_first(before.arena)
  }

  claim if applies and fails Problem { @keeps_blocks_of(before, none) }
  claim if applies and succeeds {
    before.has(block)
      and @has(block)
      and @size_of(block) == before.size_of(block)
      and @allowance_of(block) == before.allowance_of(block)
      and @is_within_allowance(block)
      and @moved_to_flawed_first(before, block)
  }

  record = @record(block)
  home = @copy_to_next_home(record, proposed) else {
    proof if applies { only_spared(before, self) }
    fail Problem.no_room
  }

  spec copied = self
  Change { record: moved, faults } = upkeep.moved(@arena, record, home.cells.address())
  @table.update(edit @arena.ledger, block, moved)
  spec updated = self
  proof if applies { arenas.only_table_changed(copied.arena, @arena) }
  prove if applies {
    before.is_live(blocks.slot_of(block)) and @arena.holds(record.cells())
  }

  leave_home(edit @arena, record.cells(), faults)
  @patrol.forget(block)
  outcome = if moved.checksum == record.checksum { @report([]) } else { @report([block]) }
  proof if applies {
    only_block_moved(before, copied, updated, self, block, home.cells)
    stays_within_allowance(copied.arena.map(), self, block)
    if not before.has_stranded_bookkeeping() {
      arenas.moves_flawed_first(
        before.arena.map(),
        copied.arena.map(),
        @arena.map(),
        home.cells,
        record.request(),
      )
    }
  }

  outcome
}

// Claims a new home for a block, and copies its bytes there.
fn Heap.copy_to_next_home(edit self, record: Record, proposed: Int?) -> Home? {
  spec before = old self
  spec applies = before.is_sound()
  claim if succeeds and applies {
    identical(@table, before.table)
      and @arena.has_claimed_next(before.arena, result, record.request())
  }

  @try_room(
    (edit heap) => {
      spec earlier = heap.arena
      contents = Contents { size: record.size, source: record.address }
      home = heap.arena.claim_next_home(record.request(), proposed, contents)
      proof if applies {
        arenas.claims_in_turn(before.arena, earlier, heap.arena, home, record.request())
      }

      home
    },
    (edit heap, home) => heap.arena.release(home.cells),
  )
}

// Frees the place that a block has moved from, and records the faults that were found there.
fn leave_home(edit arena: Arena, cells: Cells, faults: [Int]) {
  spec before = old arena
  spec applies = before.is_valid()
    and before.holds(cells)
    and arenas.are_in(faults, cells.start * 16, cells.end * 16)
    and arenas.are_in(faults, 0, before.ledger.region.bytes.size)
  claim if succeeds and applies {
    arena.spares_all_but(before, cells.start, cells.end)
      and arena.serves_stranded(before)
      and arena.holds_none_of(cells.start, cells.end)
      and arena.has_held_flaws_outside(before, cells)
  }

  claim if succeeds and applies and before.stranded.is_empty() {
    every cell: Int {
      before.map().is_free(cell) or cells.has(cell) or not arena.map().is_free(cell)
    }
  }

  arena.release(cells)
  arena.record(faults)
  arena.rescue_pages()
}
