// Giving a new block its cells and its record, and taking them back.
part of badheap

fn Heap.allocate_block(edit self, size: Size, allowance: Size) -> Block {
  spec before = old self
  spec applies = before.is_sound()
  claim if applies and not fails BookkeepingLost {
    @is_trying_room(before)
      and @has_answered(before, size, allowance, if succeeds { result } else { none })
  }

  // An attempt makes a whole block, so that its record gets room ahead of any details. Freeing the
  // block then gives back both.
  block = @try_room(
    (edit heap) => {
      spec earlier = heap
      added = heap.try_to_add_block(size, allowance)
      proof if applies {
        answers_in_turn(before, earlier, heap, size, allowance, added)
      }

      added
    },
    (edit heap, added) => heap.remove_block(added),
  )

  block else fail Problem.no_room
}

// One attempt at adding a block, in which a blamed cell counts as wholly bad. It returns none if
// there's no room for the block and its record.
fn Heap.try_to_add_block(edit self, size: Size, allowance: Size) -> Block? {
  spec before = old self
  spec applies = before.is_valid()
  claim if succeeds and applies {
    @follows(before, none)
      and @arena.follows(before.arena)
      and @arena.serves_stranded(before.arena)
      and @has_answered(before, size, allowance, result)
  }

  claim if succeeds and applies {
    if result is none { @has_only_tried_cells(before) } else { @has_made_block(before) }
  }

  request = Request { cell_count: blocks.cells_for(0, size).count(), allowance }
  prove request == request_for(size, allowance)
  var proposed: Cells? = none
  loop {
    invariant identical(@table, before.table)
    invariant if applies { @arena.spares(before.arena) and @follows(before, none) }
    invariant if applies { @arena.has_taken_or_rescued(before.arena) }
    invariant if applies and proposed is not none {
      @table.is_full() and arenas.is_best_beside_page(@arena.map(), proposed, request)
    }

    spec chosen_in = @arena
    record = @place_zeros(size, request, proposed?.address()) else {
      proof if applies { only_spared(before, self) }
      return none
    }

    spec placed = self
    proof if applies {
      blocks.entries_stay(@table, before.arena.ledger, @arena.ledger)
    }

    if @make_room_for_record() {
      spec ready = self
      block = @table.insert(edit @arena.ledger, record)
      proof if applies {
        arenas.only_table_changed(ready.arena, @arena)
        only_block_added(before, placed, ready, self, block)
        stays_within_allowance(placed.arena.map(), self, block)
        arenas.keeps_page(placed.arena.map(), ready.arena.map(), @arena.map())
        arenas.stays_flawed_first(
          before.arena.map(),
          chosen_in.map(),
          placed.arena.map(),
          @arena.map(),
          @cells_of(block),
          request,
          proposed,
        )
      }

      return block
    }

    // The block may be in the way of its own record, or a page that moved may have left it a flawed
    // hole. The place that's proposed now is only given up for a new fault, so this ends.
    spec refused = @arena
    @arena.release(record.cells())
    spec released = @arena
    proposed = @arena.home_beside_page(request)
    proof if applies {
      arenas.gives_back(chosen_in, placed.arena, refused, released, record.cells(), request)
      arenas.spares_in_turn(before.arena, chosen_in, released)
      only_spared(before, self)
    }

    if proposed is none { return none }
  }
}

fn Heap.place_zeros(edit self, size: Size, request: Request, proposed: Int?) -> Record? {
  spec before = old @arena
  spec applies =
    before.is_valid() and request.cell_count == (max(size, 1) + 15) / 16 and request.allowance >= 0
  claim if applies and succeeds {
    @arena.has_taken_or_rescued(before)
      and if result is some(record) {
        record.address == record.cells().start * 16
          and record.size == size
          and record.allowance == request.allowance
          and @arena.has_claimed(before, record.cells(), request)
          and ((proposed == record.address and @arena.has_freed_nothing(before))
            or placement.took_flawed_first(before.map(), @arena.map(), record.cells(), request))
      } else {
        @arena.spares(before) and placement.is_best(@arena.map(), none, request)
      }
  }

  home = try @arena.claim_home(request, proposed, Contents { size })
  empty = Record {
    address: home.cells.address(),
    size: 0,
    allowance: request.allowance,
    checksum: Checksum {},
  }

  upkeep.grown(@arena, empty, size, home.is_intact)
}

// Returns false if the table is full, and it got no place for another page.
fn Heap.make_room_for_record(edit self) -> Bool {
  spec before = old self
  spec applies = before.has_valid_parts()
  claim if succeeds and applies {
    @arena.has_taken_or_rescued(before.arena)
      and @arena.has_held_flaws_of(before.arena, [])
      and if result {
        @has_only_grown_table(before) and @arena.has_freed_nothing(before.arena)
      } else {
        identical(@table, before.table) and @arena.spares(before.arena)
      }
  }

  claim if succeeds and applies {
    if result {
      not before.table.is_full() or arenas.took_a_page(before.arena.map(), @arena.map())
    } else {
      @table.is_full()
    }
  }

  if not @table.is_full() { return true }
  page = @arena.claim_page() else return false
  spec claimed = self
  proof if applies {
    blocks.entries_stay(@table, before.arena.ledger, @arena.ledger)
    arenas.held_cells_are_clear(@arena, page)
  }

  @table.add_page(edit @arena.ledger, page)
  proof if applies {
    arenas.only_table_grew(claimed.arena, @arena, @table.open_page(), page)
    arenas.took_this_page(before.arena.map(), @arena.map(), page / 16)
  }

  true
}

fn Heap.remove_block(edit self, block: Block) {
  spec before = old self
  spec applies = before.is_valid()
  claim if applies and not fails BookkeepingLost {
    @follows(before, block)
      and @arena.follows(before.arena)
      and @arena.serves_stranded(before.arena)
  }

  claim if applies and fails Problem(_) { not before.has(block) and @keeps_blocks_of(before, none) }
  claim if applies and succeeds { before.has(block) and @has_freed(block) }
  claim if applies and succeeds { @table.last_serial == before.table.last_serial }

  record = @record(block)
  emptied = @table.remove(edit @arena.ledger, block)
  proof if applies { arenas.only_table_changed(before.arena, @arena) }
  spec vacated = self
  if emptied is some(page) { @give_back(page) }
  spec removed = self
  @arena.release(record.cells())
  @patrol.forget(block)
  @arena.rescue_pages()
  proof if applies { only_block_removed(before, vacated, removed, self, block) }
}

fn Heap.give_back(edit self, empty_page: u32) {
  spec before = old self
  spec gone = before.table.first_page + empty_page
  spec applies = before.has_valid_parts()
    and before.arena.ledger.is_placed(gone)
    and not before.table.uses_page(before.arena.ledger, empty_page)
  claim if succeeds and applies {
    @has_only_shrunk_table(before, gone) and @arena.serves_stranded(before.arena)
  }

  page = @table.drop_page(edit @arena.ledger, empty_page)
  spec dropped = @arena
  proof if applies { arenas.only_table_changed(before.arena, dropped) }
  @arena.free_page(page)
  proof if applies {
    blocks.entries_outlast_empty_page(@table, dropped.ledger, @arena.ledger, empty_page)
  }
}
