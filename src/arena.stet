// A region with its bookkeeping set up inside it. This is where faults are recorded, and where
// pages of bookkeeping get their memory. It knows nothing about blocks.
part proofs/arena, proofs/recording, proofs/homes

import ./cells { Cells, cell_bytes, has_any, row_cells }
import ./flaws { CellFlaws }
import ./ledger as ledgers { Ledger, page_bytes }
import ./march { march }
import ./placement
import ./region { Region }
import ./space as spaces { CellMap, Space }

pub const page_cells = page_bytes / cell_bytes

// A page's place is tested before it's used. The search stops once this many have failed, or one
// small step could go on to test a whole failed bank.
const max_misses = 8

pub type Arena {
  pub ledger: Ledger,
  pub readonly space: Space,
  pub readonly unreported: List<Int> = [],
  // Pages whose memory has failed under them, and which are waiting for room to move.
  pub readonly stranded: Set<Int> = Set(),
  // The cells that count as wholly bad for want of a page, each with the bytes that really failed.
  // They only matter until the call ends, since it may yet give back room that it has tried.
  pub readonly blamed: Map<Int, u16> = Map(),
  // Where the last failed search for such a page gave up, or none if it ran out of room.
  gave_up_at: Int? = none,
  flawed_cells: Int = 0,
}

pub spec fn Arena.map(self) -> CellMap { @space.map(@ledger) }

pub spec fn Arena.is_paged(self, cell: Int) -> Bool { has_page_on(@ledger, cell) }

// A cell that's neither free nor under a page is held by the arena's caller, as for a block.
pub spec fn Arena.is_held(self, cell: Int) -> Bool {
  0 <= cell < @space.rows * 64 and not @map().is_free(cell) and not @is_paged(cell)
}

pub spec fn Arena.holds(self, cells: Cells) -> Bool {
  @map().has_cells(cells) and every cell in cells.start..cells.end { @is_held(cell) }
}

// The bookkeeping reads true, and each page has whole cells that aren't free.
pub spec fn Arena.is_valid(self) -> Bool {
  @space.is_valid(@ledger)
    and @ledger.region.bytes.size <= @space.rows * 1024
    and @has_aligned_pages()
    and (every cell: Int { not @blamed.has(cell) or 0 <= cell < @space.rows * 64 })
    and every cell: Int { not (@map().is_free(cell) and @is_paged(cell)) }
}

// Whether each page is where it was, or gone, or else on cells that had no known flaw.
pub spec fn Arena.has_pages_clear_of_flaws_in(self, before: Arena) -> Bool {
  every page: Int {
    @ledger.start(page) == before.ledger.start(page)
      or not @ledger.is_placed(page)
      or is_unflawed_page(before.map(), @ledger.start(page))
  }
}

pub spec fn Arena.has_no_new_detail_page(self, before: Arena) -> Bool {
  every page in @space.pages..@first_table_page() {
    before.ledger.is_placed(page) or not @ledger.is_placed(page)
  }
}

// Whether fault details have had no new room, if a page is still waiting for some.
pub spec fn Arena.puts_stranded_first(self, before: Arena) -> Bool {
  @stranded.is_empty() or @has_no_new_detail_page(before)
}

// Whether this byte is known to be bad, and isn't just blamed along with its cell.
pub spec fn Arena.is_bad_for_good(self, address: Int) -> Bool {
  flaws.is_known_bad(@map(), address) and not is_only_blamed(@blamed, address)
}

pub spec fn Arena.keeps_faults_of(self, before: Arena) -> Bool {
  every address: Int {
    @is_bad_for_good(address) or not before.is_bad_for_good(address)
  }
}

// What every change keeps, apart from `lift_blame`.
pub spec fn Arena.follows(self, before: Arena) -> Bool {
  @is_valid()
    and @has_shape_of(before)
    and flaws.knows_all_of(@map(), before.map())
    and @keeps_faults_of(before)
    and @has_pages_clear_of_flaws_in(before)
}

// Whether it follows, and has left alone the table, and all that was held outside start..end.
pub spec fn Arena.spares_all_but(self, before: Arena, start: Int, end: Int) -> Bool {
  @follows(before)
    and @has_table_of(before)
    and (every cell: Int {
      start <= cell < end or @is_held(cell) == before.is_held(cell)
    })
    and @has_held_bytes_of(before, start, end)
}

pub spec fn Arena.spares(self, before: Arena) -> Bool { @spares_all_but(before, 0, 0) }

// Returns none if the region doesn't have enough sound memory for the map of its cells.
pub fn Arena.set_up(take region: Region, known_bad: [Int]) -> Arena? {
  claim if succeeds and result is some(arena) and are_in(known_bad, 0, region.bytes.size) {
    arena.is_valid()
      and arena.has_no_table()
      and arena.holds_none_of(0, region.bytes.size / 16)
      and arena.ledger.region.bytes.size == region.bytes.size
      and every address in known_bad {
        flaws.is_known_bad(arena.map(), address) and not arena.is_paged(address / 16)
      }
  }

  size = region.bytes.size
  if size < page_bytes { return none }

  var arena = Arena { ledger: Ledger(region), space: Space(size.ceil_div(cell_bytes)) }
  usable = Cells { start: 0, end: size / cell_bytes }
  var found = List<Int>()
  homes = try arena.find_map_homes(usable, known_bad, edit found)
  arena.place_map(usable, homes)
  arena.record(known_bad + found)
  given = Set.of(known_bad)
  arena.unreported.retain(address => not given.has(address))
  arena
}

// There's no map to search yet, so this walks down from the top. It adds the faults that it meets
// to `found`.
fn Arena.find_map_homes(
  edit self,
  usable: Cells,
  known_bad: [Int],
  edit found: List<Int>,
) -> List<Cells>? {
  spec size = old @ledger.region.bytes.size
  claim @ledger.region.bytes.size == size, identical(@space, old @space)
  claim @ledger.directory == old @ledger.directory, identical(@ledger.words, old @ledger.words)
  claim if are_in(old found, 0, size) { are_in(found, 0, size) }
  claim if result is some(homes) {
    homes.size == @space.pages
      and are_page_homes(homes, usable.start, usable.end)
      and every address in known_bad {
        every home in homes { not home.has(address / 16) }
      }
  }

  bad_cells = Set.of(known_bad.map(address => address / cell_bytes))
  var homes = List<Cells>(), sound_run = 0
  for cell in reverse usable.start..usable.end {
    invariant if are_in(old found, 0, size) { are_in(found, 0, size) }
    invariant sound_run >= 0, sound_run == 0 or cell + sound_run <= usable.end
    invariant are_page_homes(homes, max(usable.start, cell + sound_run), usable.end)
    invariant every other in cell..cell + sound_run { not bad_cells.has(other) }
    invariant every home in homes {
      every other in home.start..home.end { not bad_cells.has(other) }
    }

    faults = march_cells(edit @ledger.region, Cells.starting(cell, 1))
    found.extend(faults)
    sound_run = if faults.is_empty() and not bad_cells.has(cell) { sound_run + 1 } else { 0 }
    if sound_run == page_cells {
      homes.push(Cells.starting(cell, page_cells))
      sound_run = 0
      if homes.size == @space.pages { return homes }
    }
  }

  none
}

fn Arena.place_map(edit self, usable: Cells, homes: [Cells]) {
  spec before = old self
  spec applies = before.is_blank()
    and before.ledger.directory.size == 0
    and usable.start == 0
    and before.map().has_cells(usable)
    and homes.size == before.space.pages
    and are_page_homes(homes, 0, usable.end)
  claim if succeeds and applies {
    @is_valid()
      and @has_no_table()
      and @has_shape_of(before)
      and @holds_none_of(0, usable.end)
      and every cell: Int {
        not @is_paged(cell) or any home in homes { home.has(cell) }
      }
  }

  for page, home in homes {
    invariant if applies {
      @is_blank() and @has_shape_of(before) and @ledger.is_valid() and @has_pages_at(homes[..page])
    }

    spec earlier = @ledger
    @ledger.place_page(page, home.address())
    proof if applies { ledgers.stays_valid_after_placing(earlier, @ledger, page) }
  }

  proof if applies { spaces.starts_valid(@map()) }

  spec placed = self
  @space.release(edit @ledger, usable)
  for done, home in homes {
    invariant if applies {
      @has_shape_of(before)
        and @space.only_changed_map(placed.ledger, @ledger)
        and (every cell in 0..usable.end { @map().is_free(cell) or placed.is_paged(cell) })
        and every earlier in homes[..done] {
          every cell in earlier.start..earlier.end { not @map().is_free(cell) }
        }
    }

    @space.occupy(edit @ledger, home)
  }

  proof if applies { ends_setting_up(self, homes) }
}

pub fn Arena.occupy(edit self, cells: Cells) {
  spec before = old self
  spec applies = before.is_valid()
    and cells.start < cells.end
    and before.map().is_run(:free, cells.start, cells.end)
  claim if succeeds and applies { @has_only_set(before, cells, false) and @holds(cells) }

  proof if applies { free_cells_are_real(before.map(), cells) }
  @space.occupy(edit @ledger, cells)
  proof if applies { only_map_changed(before, self, cells, false) }
}

pub fn Arena.release(edit self, cells: Cells) {
  spec before = old self
  spec applies = before.is_valid() and before.holds(cells)
  claim if succeeds and applies { @has_only_set(before, cells, true) }

  @space.release(edit @ledger, cells)
  proof if applies { only_map_changed(before, self, cells, true) }
}

// Whether each of these cells is in the region and is free. There may be none.
pub fn Arena.has_room_at(self, cells: Cells) -> Bool {
  claim if succeeds and @is_valid() and 0 <= cells.start <= cells.end {
    result == every cell in cells.start..cells.end {
      cell < @ledger.region.bytes.size / 16 and @map().is_free(cell)
    }
  }

  cells.count() == 0
    or (cells.end <= @ledger.region.bytes.size / cell_bytes and @space.are_free(@ledger, cells))
}

pub fn Arena.flaw_count(self, cells: Cells) -> Int { flaws.count(@space, @ledger, cells) }

// A write may meet thousands of known flaws, so those in one cell share a look at the bookkeeping.
pub fn Arena.are_known_bad(self, addresses: [Int]) -> Bool {
  var known = CellFlaws { cell: -1, bad_bytes: 0 }
  for address in addresses {
    cell = address / cell_bytes
    if cell != known.cell {
      known = CellFlaws { cell, bad_bytes: flaws.of_cell(@space, @ledger, cell) }
    }

    if ((known.bad_bytes >> (address % cell_bytes)) & 1) == 0 { return false }
  }

  true
}

// The known bad bytes of a stretch, as offsets from its start.
pub fn Arena.flaws_in(self, address: Int, size: Int) -> List<Int> {
  spec end = (address + size + 15) / 16
  spec applies = @is_valid() and address >= 0 and size >= 0 and end <= @space.rows * 64
  claim if succeeds and applies {
    result.size <= flaws.flaws_between(@map(), address / 16, end) and every offset in 0..size {
      result.has(offset) == flaws.is_known_bad(@map(), address + offset)
    }
  }

  claim if succeeds { are_in(result, 0, size) }

  addresses = flaws.list(@space, @ledger, Cells.covering(address, size))
  proof unfold flaws.lists(@map(), addresses, address / 16, end)

  addresses.map(bad => bad - address).filter(offset => 0 <= offset < size)
}

// The bytes that have become known as bad since the last call, in order.
pub fn Arena.take_new_faults(edit self) -> List<Int> {
  // A byte that has been reported as bad can't be taken back.
  @confirm_blame()
  @unreported.sort()
  replace(edit @unreported, [])
}

// Returns the addresses that fail a march, which destroys what the cells held.
fn march_cells(edit region: Region, cells: Cells) -> List<Int> {
  claim region.bytes.size == old region.bytes.size
  claim 0 <= cells.start <= cells.end, cells.end * 16 <= region.bytes.size
  claim are_in(result, cells.start * 16, cells.end * 16)
  claim every at in 0..region.bytes.size {
    cells.start * 16 <= at < cells.end * 16 or region.bytes[at] == (old region).bytes[at]
  }

  var wrong = List.filled(cells.byte_count(), u8(0))
  march(edit region, cells.address(), edit wrong)
  nonzero_addresses(wrong, cells.address())
}

simd fn nonzero_addresses(bytes: [u8], start: Int) -> List<Int> {
  claim are_in(result, start, start + bytes.size)

  // There are usually none, and this first loop is vectorized.
  var any_bits: u8 = 0, addresses = List<Int>()
  for byte in bytes { any_bits |= byte }
  if any_bits == 0 { return addresses }

  for at, byte in bytes {
    if byte != 0 { addresses.push(start + at) }
  }

  addresses
}

// Returns the faults, which the caller has to record.
pub fn Arena.march_free(edit self, cells: Cells) -> List<Int> {
  spec before = old self
  spec applies = before.is_valid()
  claim if succeeds { are_in(result, cells.start * 16, cells.end * 16) }
  claim if succeeds and applies {
    before.map().is_run(:free, cells.start, cells.end)
      and cells.start >= 0
      and cells.end * 16 <= @ledger.region.bytes.size
      and @has_only_written(before, cells.start, cells.end)
      and @spares(before)
  }

  if not @space.are_free(@ledger, cells) { panic("a march would destroy memory that's in use") }
  faults = march_cells(edit @ledger.region, cells)
  proof if applies { only_bytes_changed(before, self, cells.start, cells.end) }
  faults
}

fn Arena.test_free(edit self, cells: Cells) {
  claim if succeeds and (old self).is_valid() {
    @spares(old self) and @has_taken_or_rescued(old self)
  }

  @record(@march_free(cells))
}

// Tests the free cells among these, and those within `reach` of them.
fn Arena.test_around(edit self, cells: Cells, reach: Int) {
  spec before = old self
  claim if succeeds and before.is_valid() { @spares(before) and @has_taken_or_rescued(before) }

  var cell = max(cells.start - reach, 0)
  end = min(cells.end + reach, @space.rows * row_cells)
  while cell < end {
    invariant if before.is_valid() { @spares(before) and @has_taken_or_rescued(before) }

    if spaces.next_free_in_row(@ledger, cell) is some(run) and run.start < end {
      @test_free(Cells { start: run.start, end: min(run.end, end) })
      cell = run.end
    } else {
      cell = (cell + 1).round_up(row_cells)
    }
  }
}

// Remembers that these bytes are bad. They may come in any order, and may be known already. A page
// that's on one has to be stranded first, so that it gets room ahead of their details.
pub fn Arena.record(edit self, addresses: [Int]) {
  spec before = old self
  spec applies = before.is_valid() and are_in(addresses, 0, before.ledger.region.bytes.size)
  claim if succeeds and applies {
    @spares(before)
      and @has_taken_or_rescued(before)
      and @has_held_flaws_of(before, addresses)
      and every address in addresses {
        @is_bad_for_good(address) and (before.is_paged(address / 16) or not @is_paged(address / 16))
      }
  }

  claim if addresses.is_empty() { identical(self, before) }

  if addresses.is_empty() { return }

  // All of the cells are marked first, so that no page for their details lands on one of them.
  @file_all(@mark(addresses))
}

// Files the bad bytes of these cells, which are marked already, and finds pages for them if it can.
fn Arena.file_all(edit self, take unfiled: List<CellFlaws>) {
  spec before = old self
  spec items = old unfiled
  spec applies = before.is_valid()
    and every item in items { 0 <= item.cell < before.space.rows * 64 }
  claim if succeeds and applies { @has_filed(before, items) }

  var misses_left = max_misses * unfiled.chunks_by(found => flaws.page_of(@space, found.cell)).size
  spec var pending = unfiled
  while unfiled.pop() is some(found) {
    invariant pending == unfiled
    invariant if applies { @is_filing(before, items, unfiled) }

    spec earlier = self
    spec rest = unfiled
    prove pending == rest + [found]
    proof if applies { cell_is_real(earlier, before, items, rest, found) }
    page = flaws.page_of(@space, found.cell)
    needs_page = found.bad_bytes != flaws.whole_cell and @ledger.page_address(page) is none
    if needs_page {
      more = @place_detail_page(page, edit misses_left)
      unfiled.extend(more)
      proof if applies { finds_more(before, earlier, self, items, rest, found, more) }
    }

    spec placed = self
    @file(found)
    proof if applies { files_one(before, placed, self, items, unfiled, found) }
    spec pending = unfiled
  }

  proof if applies { ends_filing(before, self, items) }
}

// The cells that have been blamed so far stay wholly bad. A call that tries room starts with this.
pub fn Arena.confirm_blame(edit self) {
  claim @blamed.is_empty()
  claim if (old self).is_valid() {
    @is_as_it_was(old self) and identical(@map(), (old self).map())
  }

  if not @blamed.is_empty() { @blamed = Map() }
}

// If room has been given back since cells were blamed, this files their details, so that only their
// bad bytes count. It then returns true, and a place that was chosen may no longer be the best.
pub fn Arena.lift_blame(edit self) -> Bool {
  spec before = old self
  claim if succeeds and before.is_valid() {
    if result { @has_only_lifted_blame(before) } else { identical(self, before) }
  }

  if @blamed.is_empty() or not @has_new_room_for_details() { return false }

  blamed = replace(edit @blamed, Map())
  @unreported.retain(address => not blamed.has(address / cell_bytes))
  found = blamed.keys().sorted().map(cell => CellFlaws { cell, bad_bytes: blamed[cell] })
  prove every item in found { blamed.get(item.cell) == item.bad_bytes }
  prove every address: Int {
    will_be_bad(@map(), found, address) or not before.is_bad_for_good(address)
  }

  @file_all(found)
  true
}

// A search that gave up is only made again for a place that it would have come to first.
fn Arena.has_new_room_for_details(self) -> Bool {
  place = placement.for_page(@space, @ledger, page_cells)
  if @gave_up_at is some(last_tried) { return place is some(home) and home.start > last_tried }
  place is not none
    or @blamed.any((cell, _) => @ledger.page_address(flaws.page_of(@space, cell)) is not none)
}

// Places this page if it can, once each stranded page has had one of the places that it finds. It
// returns the faults that it met, which are marked but not filed.
fn Arena.place_detail_page(edit self, page: Size, edit misses_left: Int) -> List<CellFlaws> {
  spec before = old self
  spec applies = before.is_valid()
    and page < before.first_table_page()
    and not before.ledger.is_placed(page)
    and page >= before.space.pages
  claim if succeeds and applies { @has_searched_for_page(before, result) }

  var unfiled = List<CellFlaws>()
  while misses_left > 0 {
    invariant if applies {
      @has_searched_for_page(before, unfiled) and not @ledger.is_placed(page)
    }

    home = placement.for_page(@space, @ledger, page_cells) else {
      @gave_up_at = none
      break
    }

    proof if applies { is_sound_place(self, home) }
    faults = @march_free(home)
    if not faults.is_empty() {
      unfiled.extend(@mark(faults))
      misses_left -= 1
      if misses_left == 0 { @gave_up_at = home.start }
    } else if not @stranded.is_empty() {
      @move_page(@stranded.key_at(0), home)
      misses_left += max_misses
    } else {
      @occupy(home)
      spec occupied = self
      proof if applies { ledgers.new_page_is_blank(@ledger, page) }
      @ledger.place_page(page, home.address())
      proof if applies { only_page_added(occupied, self, page, home) }
      break
    }
  }

  unfiled
}

// Marks the cells of these bytes as flawed, and returns the bytes that are new, by cell.
fn Arena.mark(edit self, addresses: [Int]) -> List<CellFlaws> {
  spec before = old self
  spec applies = before.is_valid() and are_in(addresses, 0, before.ledger.region.bytes.size)
  claim if succeeds and applies {
    @has_only_marked(before)
      and (every cell: Int {
        @map().is_flawed(cell) == (before.map().is_flawed(cell) or flaws.names(addresses, cell))
      })
      and (every item in result { flaws.names(addresses, item.cell) })
      and (every address in addresses { not is_only_blamed(@blamed, address) })
      and every address: Int {
        if addresses.has(address) or flaws.is_known_bad(before.map(), address) {
          will_be_bad(@map(), result, address)
        }
      }
  }

  grouped = flaws.by_cell(addresses)
  var marked = List<CellFlaws>()
  for done, group in grouped {
    invariant if applies {
      @has_only_marked(before) and has_marked(before.map(), @map(), grouped[..done], marked)
    }

    invariant every address: Int {
      not is_only_blamed(@blamed, address)
        or every other in grouped[..done] { not other.has(address) }
    }

    spec earlier = self
    spec earlier_marked = marked
    known = flaws.of_cell(@space, @ledger, group.cell)
    if known == 0 {
      @space.mark_flawed(edit @ledger, group.cell)
      @flawed_cells += 1
      proof if applies { only_cell_marked(earlier, self, group.cell) }
    }

    add_if_blamed(edit @blamed, group)
    bad_bytes = group.bad_bytes & ~known
    if bad_bytes != 0 { marked.push(CellFlaws { cell: group.cell, bad_bytes }) }
    proof if applies {
      marks_one_more(
        before.map(),
        earlier.map(),
        @map(),
        grouped[..done],
        group,
        earlier_marked,
        marked,
      )
    }

    prove grouped[..done + 1] == grouped[..done] + [group]
  }

  proof if applies { marks_all(before.map(), @map(), addresses, grouped, marked) }
  marked
}

// A fault in a blamed cell isn't new, but has to stay known if the blame is lifted.
fn add_if_blamed(edit blamed: Map<Int, u16>, found: CellFlaws) {
  claim every cell: Int { blamed.has(cell) == (old blamed).has(cell) }
  claim every address: Int {
    is_only_blamed(blamed, address)
      == (is_only_blamed(old blamed, address) and not found.has(address))
  }

  if edit blamed.get(found.cell) is some(bad_bytes) { bad_bytes |= found.bad_bytes }
}

// Without a page for the details, the whole cell counts as bad, and is reported as such.
fn Arena.file(edit self, found: CellFlaws) {
  spec before = old self
  spec applies = before.is_valid() and 0 <= found.cell < before.space.rows * 64
  claim if succeeds and applies { @has_only_filed(before, found) }

  if @ledger.page_address(flaws.page_of(@space, found.cell)) is none {
    start = found.cell * cell_bytes
    for address in start..min(start + cell_bytes, @ledger.region.bytes.size) {
      @unreported.push(address)
    }

    if found.bad_bytes != flaws.whole_cell { @blamed[found.cell] = found.bad_bytes }
    proof if applies { filed_without_page(before, self, found) }
  } else {
    flaws.add_detail(@space, edit @ledger, found)
    found.add_addresses(edit @unreported)
    proof if applies { only_words_changed(before, self) }
  }
}

// Finds a place for a page, tests it and occupies it. It gives up if a stranded page moves
// meanwhile, so that the caller can take account of the hole that this leaves.
pub fn Arena.claim_page(edit self) -> Int? {
  spec before = old self
  spec applies = before.is_valid()
  claim if succeeds and applies {
    @has_taken_or_rescued(before)
      and @has_held_flaws_of(before, [])
      and if result is some(address) { @has_claimed_page(before, address) } else { @spares(before) }
  }

  waiting = @stranded.size
  while @stranded.size == waiting {
    invariant if applies {
      @spares(before) and @has_taken_or_rescued(before) and @has_held_flaws_of(before, [])
    }

    home = try placement.for_page(@space, @ledger, page_cells)
    proof if applies { is_sound_place(self, home) }
    faults = @march_free(home)
    if faults.is_empty() {
      @occupy(home)
      return home.address()
    }

    @record(faults)
  }

  none
}

// Makes a page's memory free space, even if the page was stranded.
pub fn Arena.free_page(edit self, page: Size) {
  spec before = old self
  spec applies = before.is_valid() and page >= before.first_table_page()
  claim if succeeds and applies {
    @keeps_held_cells(before) and @has_table_without(before, page) and @serves_stranded(before)
  }

  home = @page_home(page) else panic("a page that's freed has a place")
  proof if applies { page_is_paged(before, page) }
  @ledger.remove_page(page)
  @stranded.swap_remove(page)
  proof if applies { only_page_removed(before, self, page) }
  @release(home)
}

pub fn Arena.page_home(self, page: Int) -> Cells? {
  Cells.covering(try @ledger.page_address(page), page_bytes)
}

// Marches a page's memory, and then puts its words back. A page that fails is stranded. Returns the
// faults, which the caller has to record, or none if the page has no memory.
pub fn Arena.march_page(edit self, page: Int) -> List<Int>? {
  spec before = old self
  spec applies = before.is_valid()
  claim if succeeds and applies { @spares(before) and @has_no_new_detail_page(before) }
  claim if succeeds and result is some(found) { are_in(found, 0, @ledger.region.bytes.size) }

  home = try @page_home(page)
  proof if applies { page_is_paged(self, page) }
  words = @ledger.read_page(page)
  faults = march_cells(edit @ledger.region, home)
  @ledger.place_page(page, home.address(), words)
  proof if applies { only_page_placed(before, self, page, home.start * 16) }
  if not faults.is_empty() { @stranded.add(page) }
  faults
}

// Like `record`, for bytes that may be under a page.
pub fn Arena.record_anywhere(edit self, addresses: [Int]) {
  spec before = old self
  claim if succeeds
      and before.is_valid()
      and are_in(addresses, 0, before.ledger.region.bytes.size) {
    @spares(before)
      and @puts_stranded_first(before)
      and every address in addresses { flaws.is_known_bad(@map(), address) }
  }

  in_order = addresses.sorted()
  for page in 0..@ledger.page_limit() {
    if @ledger.page_address(page) is some(start) and has_any(start, page_bytes, in_order) {
      @stranded.add(page)
    }
  }

  @record(addresses)
}

// Moves stranded pages to sound memory, for as long as there's room. Planner.rescue_pages has to
// foresee what this does.
pub fn Arena.rescue_pages(edit self) {
  spec before = old self
  spec applies = before.is_valid()
  claim if succeeds and applies {
    @spares(before) and @has_held_flaws_of(before, []) and @serves_stranded(before)
  }

  claim if before.stranded.is_empty() { identical(self, before) }

  if @stranded.is_empty() { return }
  var moved = 0
  while not @stranded.is_empty() {
    invariant if applies {
      @spares(before) and @has_held_flaws_of(before, []) and @serves_stranded(before)
    }

    // This keeps to the set's first order without copying it, which would slow every step. Each
    // page that moves is replaced by the last, so the later half then come off the end.
    page = @stranded.key_at(min(moved, @stranded.size - 1))

    // Recording a place's faults may move the page too.
    var misses = 0
    while @stranded.has(page) {
      if misses == max_misses { return }
      home = placement.for_page(@space, @ledger, page_cells) else return
      proof if applies { is_sound_place(self, home) }
      faults = @march_free(home)
      if faults.is_empty() {
        @move_page(page, home)
      } else {
        @record(faults)
        misses += 1
      }
    }

    moved += 1
  }
}

// Moves a stranded page to a free place that has passed its test.
fn Arena.move_page(edit self, page: Int, home: Cells) {
  spec before = old self
  spec applies = before.is_valid()
    and before.stranded.has(page)
    and home.end == home.start + 12
    and before.map().is_run(:perfect, home.start, home.end)
  claim if succeeds and applies { @has_only_moved_page(before, home) }

  old_home = @page_home(page) else panic("a stranded page has a place")
  @occupy(home)

  // Occupying the place may have changed this very page, so it's only read now.
  spec claimed = self
  @ledger.place_page(page, home.address(), @ledger.read_page(page))
  proof if applies {
    page_is_paged(claimed, page)
    only_page_placed(claimed, self, page, home.start * 16)
  }

  @release(old_home)
  @stranded.swap_remove(page)
}

pub fn Arena.bytes(self, address: Int, size: Int) -> [u8] {
  @ledger.region.bytes[address..address + size]
}

// Writes zeros, and records any byte that doesn't read back as zero. Returns whether they all did.
pub fn Arena.clear(edit self, address: Int, size: Int) -> Bool {
  spec before = old self
  spec applies = before.is_valid() and before.holds_bytes(address, size)
  claim if succeeds and applies { @has_only_filled(before, address, size) }
  claim if succeeds and applies {
    if result {
      identical(@map(), before.map())
    } else {
      any bad in address..address + size { @is_bad_for_good(bad) }
    }
  }

  claim if succeeds and applies {
    every at in 0..address {
      not before.is_held(at / 16) or @ledger.region.bytes[at] == before.ledger.region.bytes[at]
    }
  }

  @ledger.region.clear(address, size)
  proof if applies {
    only_bytes_changed(before, self, address / 16, (address + size + 15) / 16)
  }

  failed = nonzero_addresses(@bytes(address, size), address)
  @record(failed)
  prove if applies and failed.first() is some(bad) { @map().is_flawed(bad / 16) }
  failed.is_empty()
}

// Writes bytes, and returns the addresses of those that don't read back.
pub fn Arena.write(edit self, address: Int, bytes: [u8]) -> List<Int> {
  spec before = old self
  spec applies = before.is_valid() and before.holds_bytes(address, bytes.size)
  claim are_in(result, 0, @ledger.region.bytes.size), are_in(result, address, address + bytes.size)
  claim if applies {
    @has_only_written(before, address / 16, (address + bytes.size + 15) / 16)
  }

  @ledger.region.write(address, bytes)
  proof if applies {
    only_bytes_changed(before, self, address / 16, (address + bytes.size + 15) / 16)
  }

  stored = @bytes(address, bytes.size)
  if stored == bytes { return [] }
  nonzero_addresses(List.filled_by(bytes.size, at => stored[at] ^ bytes[at]), address)
}

// Copies between places that don't overlap, and records any byte that doesn't hold. Returns whether
// they all did.
fn Arena.copy_bytes(edit self, from: Int, to: Int, size: Int) -> Bool {
  spec before = old self
  spec applies = before.is_valid() and before.holds_bytes(to, size)
  claim if succeeds and applies { @has_only_filled(before, to, size) }

  var buffer = [u8(0); 512], is_intact = true, done = 0
  while done < size {
    invariant done >= 0
    invariant if applies { @has_only_filled(before, to, size) }

    count = min(buffer.size, size - done)
    buffer[..count].copy_from(@bytes(from + done, count))
    failed = @write(to + done, buffer[..count])
    @record(failed)
    prove if applies and failed.first() is some(bad) { @map().is_flawed(bad / 16) }
    is_intact = is_intact and failed.is_empty()
    done += count
  }

  is_intact
}

// The cells at an address that a caller gave, if they're free and suit the request.
fn Arena.home_at(self, address: Int, request: placement.Request) -> Cells? {
  claim if succeeds and @is_valid() and request.cell_count > 0 and result is some(home) {
    home.start * 16 == address and placement.suits(@map(), home, request)
  }

  highest = @ledger.region.bytes.size - request.cell_count * cell_bytes
  if not 0 <= address <= highest or address % cell_bytes != 0 { return none }
  home = Cells.starting(address / cell_bytes, request.cell_count)
  if @space.are_free(@ledger, home) and @flaw_count(home) <= request.allowance {
    home
  } else {
    none
  }
}

// The proposed place if it suits the request, except that a perfect one gives way to a flawed hole.
fn Arena.weigh_proposal(self, proposed: Int?, request: placement.Request) -> Cells? {
  claim if succeeds and @is_valid() and request.is_valid() and result is not none {
    placement.is_best(@map(), result, request)
  }

  home = try @home_at(try proposed, request)
  if @flaw_count(home) > 0 { return home }
  placement.lowest_flawed(@space, @ledger, request) else home
}

// The best place for a block among those that leave room for a page. If a page fits above a block,
// it also fits at its highest place, and likewise below, so only those two have to be tried.
pub fn Arena.home_beside_page(edit self, request: placement.Request) -> Cells? {
  spec before = old self
  spec applies = before.is_valid() and request.is_valid()
  claim if succeeds and applies {
    @is_as_it_was(before) and is_best_beside_page(@map(), result, request)
  }

  highest = placement.for_page(@space, @ledger, page_cells) else return none
  lowest = placement.lowest_for_page(@space, @ledger, page_cells) else panic("a page has a place")
  proof if applies {
    is_sound_place(self, highest)
    is_sound_place(self, lowest)
  }

  first = @home_outside(highest, request)
  spec between = @map()
  second = @home_outside(lowest, request)
  proof if applies {
    two_places_are_enough(before.map(), between, @map(), request, highest, lowest, first, second)
  }

  one = first else return second
  other = second else return first
  if @rank(one) <= @rank(other) { one } else { other }
}

fn Arena.home_outside(edit self, reserved: Cells, request: placement.Request) -> Cells? {
  spec before = old self
  spec applies = before.is_valid()
    and request.is_valid()
    and reserved.start < reserved.end
    and before.map().is_run(:free, reserved.start, reserved.end)
  claim if succeeds and applies {
    @is_as_it_was(before) and is_best_outside(before.map(), result, request, reserved)
  }

  @occupy(reserved)
  home = placement.for_block(@space, @ledger, request)
  proof if applies {
    best_while_reserved(before.map(), @map(), home, request, reserved)
  }

  @release(reserved)
  home
}

// A flawed place comes before a perfect one, and then a lower before a higher.
fn Arena.rank(self, home: Cells) -> (Bool, Int) {
  claim if succeeds and @is_valid() and @map().has_cells(home) {
    result.0 == not placement.has_flaws(@map(), home)
  }

  (@flaw_count(home) == 0, home.start)
}

// What a block's new place is filled with: `size` bytes from `source`, or else zeros.
pub data Contents { size: Size, source: Int? = none }

// It `is_intact` if every byte of the contents held.
pub data Home { cells: Cells, is_intact: Bool }

// Finds, occupies and fills a place for a block, trying the proposed address first. Filling it may
// uncover more flaws, and if it then has too many, the next one is tried.
pub fn Arena.claim_home(
  edit self,
  request: placement.Request,
  proposed: Int?,
  contents: Contents,
) -> Home? {
  spec before = old self
  spec applies =
    before.is_valid() and request.is_valid() and contents.size <= request.cell_count * 16
  claim if succeeds and applies {
    @has_taken_or_rescued(before)
      and if result is some(home) {
        @has_claimed(before, home.cells, request)
          and (@stranded.size < before.stranded.size
            or before.map().is_run(:free, home.cells.start, home.cells.end))
          and ((proposed == home.cells.start * 16 and @has_freed_nothing(before))
            or placement.took_flawed_first(before.map(), @map(), home.cells, request))
      } else {
        @spares(before) and placement.is_best(@map(), none, request)
      }
  }

  var first_choice = if proposed is some(address) { @home_at(address, request) } else { none }
  var has_missed = false, reach = 0
  loop {
    invariant if applies { @spares(before) and @has_taken_or_rescued(before) }
    invariant if applies and first_choice is some(cells) {
      proposed == cells.start * 16
        and @has_freed_nothing(before)
        and placement.suits(@map(), cells, request)
    }

    // A place is only turned down for a new fault, so this ends.
    spec chosen_in = @map()
    spec is_proposed = first_choice is not none
    cells = first_choice.take() else (try placement.for_block(@space, @ledger, request))
    prove if applies {
      every cell in cells.start..cells.end { chosen_in.is_kind(:free, cell) }
    }

    @occupy(cells)
    is_intact = @fill(cells.address(), contents)
    if @flaw_count(cells) <= request.allowance {
      proof if applies {
        flaws.is_zero_if_unflawed(@map(), cells.start, cells.end)
        if not is_proposed and not placement.has_flaws(@map(), cells) {
          placement.best_is_flawed_first(before.map(), chosen_in, @map(), cells, request)
        }
      }

      return Home { cells, is_intact }
    }

    @release(cells)

    // A tolerant block's next place may be just one flaw further on, so it would creep through a
    // failed bank if nothing around it were tested.
    if request.allowance > 0 and has_missed {
      reach = @next_reach(reach, cells.count())
      @test_around(cells, reach)
    }

    has_missed = true
  }
}

// How many cells to test on each side of a block's next miss. The search after each miss may go
// over every flawed cell, so the reach keeps up with their number, and soon grows by a quarter each
// time. All the searches together then cost about as much as the testing.
fn Arena.next_reach(self, reach: Int, cell_count: Int) -> Int {
  max(reach + max(cell_count, reach / 4), @flawed_cells / 16)
}

// Claims a home for a block that's moving. Fault details can have the room that it tried and
// doesn't keep. They may show that a place suits after all, so the home is then chosen again.
pub fn Arena.claim_next_home(
  edit self,
  request: placement.Request,
  proposed: Int?,
  contents: Contents,
) -> Home? {
  spec before = old self
  spec applies =
    before.is_valid() and request.is_valid() and contents.size <= request.cell_count * 16
  claim if succeeds and applies {
    @has_taken_or_rescued(before)
      and if result is some(home) {
        @has_claimed(before, home.cells, request)
          and placement.took_flawed_first(before.map(), @map(), home.cells, request)
      } else {
        @spares(before)
      }
  }

  @confirm_blame()
  spec start = self
  loop {
    invariant if applies { @spares(start) and @has_taken_or_rescued(start) }

    spec chosen_in = self
    first_choice = @weigh_proposal(proposed, request)
    home = @claim_home(request, first_choice?.address(), contents)
    spec tried = self
    prove if applies { tried.follows(start) }
    if not @lift_blame() {
      proof if applies and home is some(kept) {
        was_flawed_first(start.map(), chosen_in.map(), @map(), kept.cells, request, first_choice)
      }

      return home
    }

    proof if applies { still_follows(start, tried, self) }
    spec lifted = self
    if home is some(kept) {
      @release(kept.cells)
      proof if applies {
        starts_again(start, chosen_in, tried, lifted, self, kept.cells, request)
      }
    }
  }
}

fn Arena.fill(edit self, address: Int, contents: Contents) -> Bool {
  claim if succeeds and (old self).is_valid() and (old self).holds_bytes(address, contents.size) {
    @has_only_filled(old self, address, contents.size)
  }

  source = contents.source else return @clear(address, contents.size)
  @copy_bytes(source, address, contents.size)
}
