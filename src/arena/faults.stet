// Recording bad bytes. A cell is first marked as flawed, and then its bad bytes are filed on a page
// of details. If there's no room for that page, the whole cell is blamed.
part of arena

// Remembers that these bytes are bad. They may come in any order, and may be known already. A page
// that's on one has to be stranded first, so that it gets room ahead of their details.
pub fn Arena.record(edit self, addresses: [Int]) {
  spec before = old self
  spec applies = before.is_valid() and are_in(addresses, 0, before.ledger.region.bytes.size)
  claim if succeeds and applies {
    @spares(before)
      and @has_taken_or_rescued(before)
      and @has_held_flaws_of(before, addresses)
      and every address in addresses {
        @is_bad_for_good(address) and (before.is_paged(address / 16) or not @is_paged(address / 16))
      }
  }

  claim if addresses.is_empty() { identical(self, before) }

  if addresses.is_empty() { return }

  // All of the cells are marked first, so that no page for their details lands on one of them.
  @file_all(@mark(addresses))
}

// Like `record`, for bytes that may be under a page.
pub fn Arena.record_anywhere(edit self, addresses: [Int]) {
  spec before = old self
  claim if succeeds
      and before.is_valid()
      and are_in(addresses, 0, before.ledger.region.bytes.size) {
    @spares(before)
      and @puts_stranded_first(before)
      and every address in addresses { flaws.is_known_bad(@map(), address) }
  }

  in_order = addresses.sorted()
  for page in 0..@ledger.page_limit() {
    if @ledger.page_address(page) is some(start) and has_any(start, page_bytes, in_order) {
      @stranded.add(page)
    }
  }

  @record(addresses)
}

// Marks the cells of these bytes as flawed, and returns the bytes that are new, by cell.
fn Arena.mark(edit self, addresses: [Int]) -> List<CellFlaws> {
  spec before = old self
  spec applies = before.is_valid() and are_in(addresses, 0, before.ledger.region.bytes.size)
  claim if succeeds and applies {
    @has_only_marked(before)
      and (every cell: Int {
        @map().is_flawed(cell) == (before.map().is_flawed(cell) or flaws.names(addresses, cell))
      })
      and (every item in result { flaws.names(addresses, item.cell) })
      and (every address in addresses { not is_only_blamed(@blamed, address) })
      and every address: Int {
        if addresses.has(address) or flaws.is_known_bad(before.map(), address) {
          will_be_bad(@map(), result, address)
        }
      }
  }

  grouped = flaws.by_cell(addresses)
  var marked = List<CellFlaws>()
  for done, group in grouped {
    invariant if applies {
      @has_only_marked(before) and has_marked(before.map(), @map(), grouped[..done], marked)
    }

    invariant every address: Int {
      not is_only_blamed(@blamed, address)
        or every other in grouped[..done] { not other.has(address) }
    }

    spec earlier = self
    spec earlier_marked = marked
    known = flaws.of_cell(@space, @ledger, group.cell)
    if known == 0 {
      @space.mark_flawed(edit @ledger, group.cell)
      proof if applies { only_cell_marked(earlier, self, group.cell) }
      @flawed_cells += 1
    }

    add_if_blamed(edit @blamed, group)
    bad_bytes = group.bad_bytes & ~known
    if bad_bytes != 0 { marked.push(CellFlaws { cell: group.cell, bad_bytes }) }
    proof if applies {
      marks_one_more(
        before.map(),
        earlier.map(),
        @map(),
        grouped[..done],
        group,
        earlier_marked,
        marked,
      )
    }

    prove grouped[..done + 1] == grouped[..done] + [group]
  }

  proof if applies { marks_all(before.map(), @map(), addresses, grouped, marked) }
  marked
}

// Files the bad bytes of these cells, which are marked already, and finds pages for them if it can.
fn Arena.file_all(edit self, take unfiled: List<CellFlaws>) {
  spec before = old self
  spec items = old unfiled
  spec applies = before.is_valid()
    and every item in items { 0 <= item.cell < before.space.rows * 64 }
  claim if succeeds and applies { @has_filed(before, items) }

  var misses_left = max_misses * unfiled.chunks_by(found => flaws.page_of(@space, found.cell)).size
  spec var pending = unfiled
  while unfiled.pop() is some(found) {
    invariant pending == unfiled
    invariant if applies { @is_filing(before, items, unfiled) }

    spec earlier = self
    spec rest = unfiled
    prove pending == rest + [found]
    proof if applies { cell_is_real(earlier, before, items, rest, found) }
    page = flaws.page_of(@space, found.cell)
    needs_page = found.bad_bytes != flaws.whole_cell and @ledger.page_address(page) is none
    if needs_page {
      more = @place_detail_page(page, edit misses_left)
      unfiled.extend(more)
      proof if applies { finds_more(before, earlier, self, items, rest, found, more) }
    }

    spec placed = self
    @file(found)
    proof if applies { files_one(before, placed, self, items, unfiled, found) }
    spec pending = unfiled
  }

  proof if applies { ends_filing(before, self, items) }
}

// Without a page for the details, the whole cell counts as bad, and is reported as such.
fn Arena.file(edit self, found: CellFlaws) {
  spec before = old self
  spec applies = before.is_valid() and 0 <= found.cell < before.space.rows * 64
  claim if succeeds and applies { @has_only_filed(before, found) }

  if @ledger.page_address(flaws.page_of(@space, found.cell)) is none {
    start = found.cell * cell_bytes
    for address in start..min(start + cell_bytes, @ledger.region.bytes.size) {
      @unreported.push(address)
    }

    if found.bad_bytes != flaws.whole_cell { @blamed[found.cell] = found.bad_bytes }
    proof if applies { filed_without_page(before, self, found) }
  } else {
    flaws.add_detail(@space, edit @ledger, found)
    proof if applies { only_words_changed(before, self) }
    found.add_addresses(edit @unreported)
  }
}

// The bytes that have become known as bad since the last call, in order.
pub fn Arena.take_new_faults(edit self) -> List<Int> {
  @unreported.sort()
  replace(edit @unreported, [])
}
