// Finding places for pages of bookkeeping, testing them, and moving those whose memory has failed.
part of arena

// The search for a stranded page's place, or for a page of details, gives up once this many places
// have failed for each page. Otherwise one small step could go on to test a whole failed bank.
const max_misses = 8

// A free place for a page, which can be used if its march found no faults.
data TriedPlace { home: Cells, faults: List<Int> }

// Marches the highest place for a page. The caller has to mark its faults before it tries another.
fn Arena.try_page_place(edit self) -> TriedPlace? {
  spec before = old self
  claim if succeeds and before.is_valid() {
    if result is some(tried) {
      tried.home.end == tried.home.start + 12
        and before.map().has_cells(tried.home)
        and before.map().is_run(:perfect, tried.home.start, tried.home.end)
        and are_in(tried.faults, tried.home.start * 16, tried.home.end * 16)
        and tried.home.end * 16 <= @ledger.region.bytes.size
        and @has_only_written(before, tried.home.start, tried.home.end)
        and @spares(before)
    } else {
      identical(self, before)
    }
  }

  home = try placement.for_page(@space, @ledger, page_cells)
  TriedPlace { home, faults: @march_free(home) }
}

// What a place is wanted for: a new page of records, or this stranded page.
type Purpose = records | rescue(Int)

// Tries places until one passes, and records the faults of the others. That one is still free.
fn Arena.find_page_home(edit self, purpose: Purpose) -> Cells? {
  spec before = old self
  spec applies = before.is_valid()
  claim if succeeds and applies {
    @spares(before) and @has_taken_or_rescued(before) and @has_held_flaws_of(before, [])
  }

  claim if succeeds and applies and result is some(home) {
    home.end == home.start + 12
      and @map().has_cells(home)
      and @map().is_run(:perfect, home.start, home.end)
      and @is_still_waiting(before, purpose)
  }

  waiting = @stranded.size
  var misses = 0
  loop {
    invariant if applies {
      @spares(before)
        and @has_taken_or_rescued(before)
        and @has_held_flaws_of(before, [])
        and @is_still_waiting(before, purpose)
    }

    TriedPlace { home, faults } = try @try_page_place()
    if faults.is_empty() { return home }

    // This may move stranded pages.
    @record(faults)
    misses += 1
    gives_up = match purpose {
      // There's no limit, since a block mustn't be refused while there's room. But its place has to
      // be chosen again if a page has left a flawed hole.
      :records => @stranded.size != waiting
      :rescue(page) => misses == max_misses or not @stranded.has(page)
    }

    if gives_up { return none }
  }
}

// Finds a place for a page of records, and occupies it.
pub fn Arena.claim_page(edit self) -> Int? {
  spec before = old self
  spec applies = before.is_valid()
  claim if succeeds and applies {
    @has_taken_or_rescued(before)
      and @has_held_flaws_of(before, [])
      and if result is some(address) { @has_claimed_page(before, address) } else { @spares(before) }
  }

  home = try @find_page_home(:records)
  @occupy(home)
  home.address()
}

// Places this page if it can, once each stranded page has had one of the places that it finds. It's
// called while faults are being filed, so it only marks those that it meets, and returns them.
fn Arena.place_detail_page(edit self, page: Size, edit misses_left: Int) -> List<CellFlaws> {
  spec before = old self
  spec applies = before.is_valid()
    and page < before.first_table_page()
    and not before.ledger.is_placed(page)
    and page >= before.space.pages
  claim if succeeds and applies { @has_searched_for_page(before, result) }

  var unfiled = List<CellFlaws>()
  while misses_left > 0 {
    invariant if applies {
      @has_searched_for_page(before, unfiled) and not @ledger.is_placed(page)
    }

    TriedPlace { home, faults } = @try_page_place() else {
      @gave_up_at = none
      break
    }

    if not faults.is_empty() {
      unfiled.extend(@mark(faults))
      misses_left -= 1
      if misses_left == 0 { @gave_up_at = home.start }
    } else if not @stranded.is_empty() {
      @move_page(@stranded.key_at(0), home)
      misses_left += max_misses
    } else {
      @occupy(home)
      spec occupied = self
      proof if applies { ledgers.new_page_is_blank(@ledger, page) }
      @ledger.place_page(page, home.address())
      proof if applies { only_page_added(occupied, self, page, home) }
      break
    }
  }

  unfiled
}

// Moves stranded pages to sound memory, for as long as there's room. Planner.rescue_pages has to
// foresee what this does.
pub fn Arena.rescue_pages(edit self) {
  spec before = old self
  spec applies = before.is_valid()
  claim if succeeds and applies {
    @spares(before) and @has_held_flaws_of(before, []) and @serves_stranded(before)
  }

  claim if before.stranded.is_empty() { identical(self, before) }

  if @stranded.is_empty() { return }
  var moved = 0
  while not @stranded.is_empty() {
    invariant if applies {
      @spares(before) and @has_held_flaws_of(before, []) and @serves_stranded(before)
    }

    // This keeps to the set's first order without copying it, which would slow every step. Each
    // page that moves is replaced by the last, so the later half then come off the end.
    page = @stranded.key_at(min(moved, @stranded.size - 1))
    if @find_page_home(:rescue(page)) is some(home) { @move_page(page, home) }
    if @stranded.has(page) { return }
    moved += 1
  }
}

// Moves a stranded page to a free place that has passed its test.
fn Arena.move_page(edit self, page: Int, home: Cells) {
  spec before = old self
  spec applies = before.is_valid()
    and before.stranded.has(page)
    and home.end == home.start + 12
    and before.map().is_run(:perfect, home.start, home.end)
  claim if succeeds and applies { @has_only_moved_page(before, home) }

  old_home = @page_home(page) else panic("a stranded page has a place")
  @occupy(home)

  // Occupying the place may have changed this very page, so it's only read now.
  spec claimed = self
  @ledger.place_page(page, home.address(), @ledger.read_page(page))
  proof if applies {
    page_is_paged(claimed, page)
    only_page_placed(claimed, self, page, home.start * 16)
  }

  @release(old_home)
  @stranded.swap_remove(page)
}

// Makes a page's memory free space, even if the page was stranded.
pub fn Arena.free_page(edit self, page: Size) {
  spec before = old self
  spec applies = before.is_valid() and page >= before.first_table_page()
  claim if succeeds and applies {
    @keeps_held_cells(before) and @has_table_without(before, page) and @serves_stranded(before)
  }

  home = @page_home(page) else panic("a page that's freed has a place")
  proof if applies { page_is_paged(before, page) }
  @ledger.remove_page(page)
  proof if applies { only_page_removed(before, self, page) }
  @stranded.swap_remove(page)
  @release(home)
}

pub fn Arena.page_home(self, page: Int) -> Cells? {
  Cells.covering(try @ledger.page_address(page), page_bytes)
}

// Marches a page's memory, and then puts its words back. A page that fails is stranded. Returns the
// faults, which the caller has to record, or none if the page has no memory.
pub fn Arena.march_page(edit self, page: Int) -> List<Int>? {
  spec before = old self
  spec applies = before.is_valid()
  claim if succeeds and applies { @spares(before) and @has_no_new_detail_page(before) }
  claim if succeeds and result is some(found) { are_in(found, 0, @ledger.region.bytes.size) }

  home = try @page_home(page)
  proof if applies { page_is_paged(self, page) }
  words = @ledger.read_page(page)
  faults = march_cells(edit @ledger.region, home)
  @ledger.place_page(page, home.address(), words)
  proof if applies { only_page_placed(before, self, page, home.start * 16) }
  if not faults.is_empty() { @stranded.add(page) }
  faults
}
