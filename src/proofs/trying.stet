// Why trying room, lifting blame and giving the room back leave a heap ready to try again.
part of badheap

// Whether it follows, and has only been trying room since the call began.
spec fn Heap.is_trying_room(self, before: Heap) -> Bool {
  before.arena.blamed.is_empty()
    and @follows(before, none)
    and @arena.follows(before.arena)
    and @arena.serves_stranded(before.arena)
}

spec fn Heap.has_made_block(self, before: Heap) -> Bool {
  @table.last_serial > before.table.last_serial
}

// Whether it has no new block, and holds the cells that it did.
spec fn Heap.has_only_tried_cells(self, before: Heap) -> Bool {
  identical(@table, before.table)
    and @arena.spares(before.arena)
    and @arena.has_taken_or_rescued(before.arena)
}

// Whether it has added this block as `allocate` claims, or else has no room for one.
spec fn Heap.has_answered(self, before: Heap, size: Size, allowance: Size, added: Block?) -> Bool {
  spec request = request_for(size, allowance)
  if added is some(block) {
    @has(block)
      and not before.has(block)
      and @size_of(block) == size
      and @allowance_of(block) == allowance
      and @is_within_allowance(block)
      and placement.took_flawed_first(before.arena.map(), @arena.map(), @cells_of(block), request)
  } else {
    @has_no_room_for(request)
  }
}

proof fn answers_in_turn(
  before: Heap,
  earlier: Heap,
  after: Heap,
  size: Size,
  allowance: Size,
  added: Block?,
) {
  require before.is_valid(), earlier.is_trying_room(before), after.follows(earlier, none)
  require after.arena.follows(earlier.arena), after.arena.serves_stranded(earlier.arena)
  require after.has_answered(earlier, size, allowance, added)
  claim after.is_trying_room(before), after.has_answered(before, size, allowance, added)

  if added is some(block) {
    arenas.was_flawed_first(
      before.arena.map(),
      earlier.arena.map(),
      after.arena.map(),
      after.cells_of(block),
      request_for(size, allowance),
      none,
    )
  }
}

// Whether the table is as it was, and the arena holds all that it did, and perhaps more.
spec fn Heap.has_only_taken_cells(self, before: Heap) -> Bool {
  identical(@table, before.table)
    and @arena.follows(before.arena)
    and @arena.has_table_of(before.arena)
    and @arena.has_held_bytes_of(before.arena, 0, 0)
    and @arena.serves_stranded(before.arena)
    and every cell: Int { @arena.is_held(cell) or not before.arena.is_held(cell) }
}

// Whether it follows `earlier` for all of the blocks that `before` had.
spec fn Heap.follows_for(self, earlier: Heap, before: Heap) -> Bool {
  @is_valid()
    and @arena.follows(earlier.arena)
    and @arena.serves_stranded(earlier.arena)
    and @places_no_page_on_faults_of(earlier)
    and @revives_none_of(earlier)
    and every block: Block {
      if before.has(block) {
        @keeps_place_of(earlier, block)
          and @has_bytes_of(earlier, earlier.address_of(block), earlier.size_of(block))
      }
    }
}

// An attempt makes a whole block, or else only takes cells.
proof fn tries_in_turn(before: Heap, earlier: Heap, tried: Heap) {
  require if tried.has_made_block(before) {
    earlier.is_trying_room(before) and tried.follows_for(earlier, before)
  } else {
    earlier.has_only_tried_cells(before) and tried.has_only_taken_cells(earlier)
  }

  claim if tried.has_made_block(before) {
    tried.is_trying_room(before)
  } else {
    tried.has_only_taken_cells(before)
  }
}

proof fn only_blame_lifted(before: Heap, tried: Heap, after: Heap) {
  require before.arena.blamed.is_empty(), identical(after.table, tried.table)
  require after.arena.has_only_lifted_blame(tried.arena)
  claim if tried.has_only_taken_cells(before) { after.has_only_taken_cells(before) }
  claim if tried.is_trying_room(before) {
    after.is_trying_room(before) and after.keeps_blocks_of(tried, none)
  }

  if tried.arena.follows(before.arena) {
    arenas.still_follows(before.arena, tried.arena, after.arena)
  }

  if tried.is_trying_room(before) {
    blocks.entries_stay(after.table, tried.arena.ledger, after.arena.ledger)
    others_stay(tried, after, -1, none, 0, 0)
    still_wastes_nothing(tried, after, -1)
    prove after.is_valid()
  }
}

// What an attempt took has been given back.
proof fn starts_again(before: Heap, lifted: Heap, after: Heap) {
  require before.is_sound()
  require if after.has_made_block(before) {
    lifted.is_trying_room(before) and after.follows_for(lifted, before)
  } else {
    lifted.has_only_taken_cells(before)
      and identical(after.table, lifted.table)
      and after.arena.follows(lifted.arena)
      and after.arena.has_table_of(lifted.arena)
      and after.arena.has_held_bytes_of(lifted.arena, 0, 0)
      and after.arena.has_taken_or_rescued(before.arena)
      and every cell: Int { after.arena.is_held(cell) == before.arena.is_held(cell) }
  }

  claim after.is_trying_room(before)
  claim after.has_made_block(before) or after.has_only_tried_cells(before)

  if not after.has_made_block(before) { only_spared(before, after) }
}
