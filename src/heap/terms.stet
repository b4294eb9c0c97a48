// The terms that the heap's claims use.
part of badheap

// The claims are about a sound heap. Its bookkeeping reads true, and no two of its blocks and pages
// share a byte with each other or with its free space. Nothing is wasted: every usable byte is one
// of those three, and every page of records has a live block's.
pub spec fn Heap.is_sound(self) -> Bool {
  @lost is none and @is_valid() and @arena.blamed.is_empty()
}

pub spec fn Heap.is_known_bad(self, address: Int) -> Bool {
  flaws.is_known_bad(@arena.map(), address)
}

pub spec fn Heap.knows_all_of(self, before: Heap) -> Bool {
  every address: Int { @is_known_bad(address) or not before.is_known_bad(address) }
}

pub spec fn Heap.places_no_page_on_faults_of(self, before: Heap) -> Bool {
  spec pages = @arena.ledger
  every page: Int {
    pages.start(page) == before.arena.ledger.start(page)
      or not pages.is_placed(page)
      or every address in pages.start(page)..pages.start(page) + 192 {
        not before.is_known_bad(address)
      }
  }
}

pub spec fn Heap.has(self, block: Block) -> Bool { @table.has(@arena.ledger, block) }

// Whether its serial number has been given out, and the heap doesn't have it.
pub spec fn Heap.has_freed(self, block: Block) -> Bool {
  @table.has_numbered(block) and not @has(block)
}

pub spec fn Heap.revives_none_of(self, before: Heap) -> Bool {
  every block: Block { @has_freed(block) or not before.has_freed(block) }
}

pub spec fn Heap.address_of(self, block: Block) -> Int {
  Int(@entry(blocks.slot_of(block)).address)
}

pub spec fn Heap.size_of(self, block: Block) -> Int { Int(@entry(blocks.slot_of(block)).size) }

pub spec fn Heap.allowance_of(self, block: Block) -> Int {
  Int(@entry(blocks.slot_of(block)).allowance)
}

// A block has whole cells of 16 bytes, and its flaws are counted over all of them.
spec fn Heap.cells_of(self, block: Block) -> Cells {
  Cells { start: @entry(blocks.slot_of(block)).start(), end: @entry(blocks.slot_of(block)).end() }
}

pub spec fn Heap.flaw_count(self, block: Block) -> Int {
  flaws.flaws_between(@arena.map(), @cells_of(block).start, @cells_of(block).end)
}

// Whether it has no more known bad bytes than it allowed, and so none at all if it's strict.
pub spec fn Heap.is_within_allowance(self, block: Block) -> Bool {
  @flaw_count(block) <= @allowance_of(block)
    and every address in @address_of(block)..@address_of(block) + @size_of(block) {
      @allowance_of(block) > 0 or not @is_known_bad(address)
    }
}

spec fn request_for(size: Size, allowance: Size) -> Request {
  Request { cell_count: (max(size, 1) + 15) / 16, allowance }
}

spec fn allowance_for(need: Need) -> Size {
  if need is :tolerates(count) { count } else { 0 }
}

// Whether no free place suits, or each that does leaves no room for a page that the table needs.
spec fn Heap.has_no_room_for(self, request: Request) -> Bool {
  placement.is_best(@arena.map(), none, request)
    or (@table.is_full() and arenas.is_best_beside_page(@arena.map(), none, request))
}

// Whether the block's new place is flawed, or there was no free flawed hole that it could have had.
// This leaves out a heap with stranded pages, since those may move and free cells afterward.
spec fn Heap.moved_to_flawed_first(self, before: Heap, block: Block) -> Bool {
  spec request = request_for(before.size_of(block), before.allowance_of(block))
  @flaw_count(block) > 0 or before.has_stranded_bookkeeping() or every hole: Cells {
    not before.arena.map().is_run(:free, hole.start, hole.end)
      or not placement.could_have_had(
        before.arena.map(),
        @arena.map(),
        @cells_of(block),
        hole,
        request,
      )
  }
}

// Whether each of the blocks that `before` had is still where it was, with the same bytes.
pub spec fn Heap.keeps_blocks_of(self, before: Heap, but: Block?) -> Bool {
  every block: Block {
    if before.has(block) and block != but {
      @keeps_place_of(before, block)
        and @has_bytes_of(before, before.address_of(block), before.size_of(block))
    }
  }
}

spec fn Heap.keeps_place_of(self, before: Heap, block: Block) -> Bool {
  @has(block)
    and @address_of(block) == before.address_of(block)
    and @size_of(block) == before.size_of(block)
    and @allowance_of(block) == before.allowance_of(block)
}

// Whether the block has this size, and is otherwise as it was, as are the bytes that it kept.
spec fn Heap.has_resized(self, before: Heap, block: Block, size: Int) -> Bool {
  @has(block)
    and @size_of(block) == size
    and @address_of(block) == before.address_of(block)
    and @allowance_of(block) == before.allowance_of(block)
    and @has_bytes_of(before, before.address_of(block), min(size, before.size_of(block)))
}

// Whether the further cells that the block needs at this size are in the region, and are free.
spec fn Heap.has_cells_for(self, block: Block, size: Int) -> Bool {
  every cell in @cells_of(block).end..(@address_of(block) + size + 15) / 16 {
    cell < @arena.ledger.region.bytes.size / 16 and @arena.map().is_free(cell)
  }
}

// Whether any of the bytes that this size adds to the block is now known to be bad.
spec fn Heap.gains_flaw(self, before: Heap, block: Block, size: Int) -> Bool {
  spec start = before.address_of(block)
  flaws.bad_between(@arena.map(), start + before.size_of(block), start + size) > 0
}

spec fn Heap.flaws_within(self, block: Block, size: Int) -> Int {
  flaws.bad_between(@arena.map(), @address_of(block), @address_of(block) + size)
}

spec fn Heap.has_bytes_of(self, before: Heap, address: Int, size: Int) -> Bool {
  every at in address..address + size {
    @arena.ledger.region.bytes.get(at) == before.arena.ledger.region.bytes.get(at)
  }
}
