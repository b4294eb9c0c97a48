// Choosing a home for a block, and filling it. The arena only knows a block as a request for cells,
// and the caller keeps its record.
part of arena

// What a block's new place is filled with: `size` bytes from `source`, or else zeros.
pub data Contents { size: Size, source: Int? = none }

// It `is_intact` if every byte of the contents held.
pub data Home { cells: Cells, is_intact: Bool }

// Finds, occupies and fills a place for a block, trying the proposed address first. Filling it may
// uncover more flaws, and if it then has too many, the next one is tried.
pub fn Arena.claim_home(
  edit self,
  request: placement.Request,
  proposed: Int?,
  contents: Contents,
) -> Home? {
  spec before = old self
  spec applies =
    before.is_valid() and request.is_valid() and contents.size <= request.cell_count * 16
  claim if succeeds and applies {
    @has_taken_or_rescued(before)
      and if result is some(home) {
        @has_claimed(before, home.cells, request)
          and (@stranded.size < before.stranded.size
            or before.map().is_run(:free, home.cells.start, home.cells.end))
          and ((proposed == home.cells.start * 16 and @has_freed_nothing(before))
            or placement.took_flawed_first(before.map(), @map(), home.cells, request))
      } else {
        @spares(before) and placement.is_best(@map(), none, request)
      }
  }

  var first_choice = if proposed is some(address) { @home_at(address, request) } else { none }
  var has_missed = false, reach = 0
  loop {
    invariant if applies { @spares(before) and @has_taken_or_rescued(before) }
    invariant if applies and first_choice is some(cells) {
      proposed == cells.start * 16
        and @has_freed_nothing(before)
        and placement.suits(@map(), cells, request)
    }

    // A place is only turned down for a new fault, so this ends.
    spec chosen_in = @map()
    spec is_proposed = first_choice is not none
    cells = first_choice.take() else (try placement.for_block(@space, @ledger, request))
    prove if applies {
      every cell in cells.start..cells.end { chosen_in.is_kind(:free, cell) }
    }

    @occupy(cells)
    is_intact = @fill(cells.address(), contents)
    if @flaw_count(cells) <= request.allowance {
      proof if applies {
        flaws.is_zero_if_unflawed(@map(), cells.start, cells.end)
        if not is_proposed and not placement.has_flaws(@map(), cells) {
          placement.best_is_flawed_first(before.map(), chosen_in, @map(), cells, request)
        }
      }

      return Home { cells, is_intact }
    }

    @release(cells)

    // A tolerant block's next place may be just one flaw further on, so it would creep through a
    // failed bank if nothing around it were tested.
    if request.allowance > 0 and has_missed {
      reach = @next_reach(reach, cells.count())
      @test_around(cells, reach)
    }

    has_missed = true
  }
}

// How many cells to test on each side of a block's next miss. The search after each miss may go
// over every flawed cell, so the reach keeps up with their number, and soon grows by a quarter each
// time. All the searches together then cost about as much as the testing.
fn Arena.next_reach(self, reach: Int, cell_count: Int) -> Int {
  max(reach + max(cell_count, reach / 4), @flawed_cells / 16)
}

// Tests the free cells among these, and those within `reach` of them.
fn Arena.test_around(edit self, cells: Cells, reach: Int) {
  spec before = old self
  claim if succeeds and before.is_valid() { @spares(before) and @has_taken_or_rescued(before) }

  var cell = max(cells.start - reach, 0)
  end = min(cells.end + reach, @space.rows * row_cells)
  while cell < end {
    invariant if before.is_valid() { @spares(before) and @has_taken_or_rescued(before) }

    if spaces.next_free_in_row(@ledger, cell) is some(run) and run.start < end {
      @test_free(Cells { start: run.start, end: min(run.end, end) })
      cell = run.end
    } else {
      cell = (cell + 1).round_up(row_cells)
    }
  }
}

fn Arena.test_free(edit self, cells: Cells) {
  claim if succeeds and (old self).is_valid() {
    @spares(old self) and @has_taken_or_rescued(old self)
  }

  @record(@march_free(cells))
}

// Like `claim_home`, for a block that's moving. Its proposal is weighed against the flawed holes.
pub fn Arena.claim_next_home(
  edit self,
  request: placement.Request,
  proposed: Int?,
  contents: Contents,
) -> Home? {
  spec before = old self
  spec applies =
    before.is_valid() and request.is_valid() and contents.size <= request.cell_count * 16
  claim if succeeds and applies { @has_claimed_next(before, result, request) }

  first_choice = @weigh_proposal(proposed, request)
  home = @claim_home(request, first_choice?.address(), contents)
  proof if applies and home is some(kept) {
    was_flawed_first(before.map(), before.map(), @map(), kept.cells, request, first_choice)
  }

  home
}

// The cells at an address that a caller gave, if they're free and suit the request.
fn Arena.home_at(self, address: Int, request: placement.Request) -> Cells? {
  claim if succeeds and @is_valid() and request.cell_count > 0 and result is some(home) {
    home.start * 16 == address and placement.suits(@map(), home, request)
  }

  highest = @ledger.region.bytes.size - request.cell_count * cell_bytes
  if not 0 <= address <= highest or address % cell_bytes != 0 { return none }
  home = Cells.starting(address / cell_bytes, request.cell_count)
  if @space.are_free(@ledger, home) and @flaw_count(home) <= request.allowance {
    home
  } else {
    none
  }
}

// The proposed place if it suits the request, except that a perfect one gives way to a flawed hole.
fn Arena.weigh_proposal(self, proposed: Int?, request: placement.Request) -> Cells? {
  claim if succeeds and @is_valid() and request.is_valid() and result is not none {
    placement.is_best(@map(), result, request)
  }

  home = try @home_at(try proposed, request)
  if @flaw_count(home) > 0 { return home }
  placement.lowest_flawed(@space, @ledger, request) else home
}

// The best place for a block among those that leave room for a page. If a page fits above a block,
// it also fits at its highest place, and likewise below, so only those two have to be tried.
pub fn Arena.home_beside_page(edit self, request: placement.Request) -> Cells? {
  spec before = old self
  spec applies = before.is_valid() and request.is_valid()
  claim if succeeds and applies {
    @is_as_it_was(before) and is_best_beside_page(@map(), result, request)
  }

  highest = placement.for_page(@space, @ledger, page_cells) else return none
  lowest = placement.lowest_for_page(@space, @ledger, page_cells) else panic("a page has a place")
  proof if applies {
    is_sound_place(self, highest)
    is_sound_place(self, lowest)
  }

  first = @home_outside(highest, request)
  spec between = @map()
  second = @home_outside(lowest, request)
  proof if applies {
    two_places_are_enough(before.map(), between, @map(), request, highest, lowest, first, second)
  }

  one = first else return second
  other = second else return first
  if @rank(one) <= @rank(other) { one } else { other }
}

fn Arena.home_outside(edit self, reserved: Cells, request: placement.Request) -> Cells? {
  spec before = old self
  spec applies = before.is_valid()
    and request.is_valid()
    and reserved.start < reserved.end
    and before.map().is_run(:free, reserved.start, reserved.end)
  claim if succeeds and applies {
    @is_as_it_was(before) and is_best_outside(before.map(), result, request, reserved)
  }

  @occupy(reserved)
  home = placement.for_block(@space, @ledger, request)
  proof if applies {
    best_while_reserved(before.map(), @map(), home, request, reserved)
  }

  @release(reserved)
  home
}

// A flawed place comes before a perfect one, and then a lower before a higher.
fn Arena.rank(self, home: Cells) -> (Bool, Int) {
  claim if succeeds and @is_valid() and @map().has_cells(home) {
    result.0 == not placement.has_flaws(@map(), home)
  }

  (@flaw_count(home) == 0, home.start)
}

fn Arena.fill(edit self, address: Int, contents: Contents) -> Bool {
  claim if succeeds and (old self).is_valid() and (old self).holds_bytes(address, contents.size) {
    @has_only_filled(old self, address, contents.size)
  }

  source = contents.source else return @clear(address, contents.size)
  @copy_bytes(source, address, contents.size)
}

// Copies between places that don't overlap, and records any byte that doesn't hold. Returns whether
// they all did.
fn Arena.copy_bytes(edit self, from: Int, to: Int, size: Int) -> Bool {
  spec before = old self
  spec applies = before.is_valid() and before.holds_bytes(to, size)
  claim if succeeds and applies { @has_only_filled(before, to, size) }

  var buffer = [u8(0); 512], is_intact = true, done = 0
  while done < size {
    invariant done >= 0
    invariant if applies { @has_only_filled(before, to, size) }

    count = min(buffer.size, size - done)
    buffer[..count].copy_from(@bytes(from + done, count))
    failed = @write(to + done, buffer[..count])
    @record(failed)
    prove if applies and failed.first() is some(bad) { @map().is_flawed(bad / 16) }
    is_intact = is_intact and failed.is_empty()
    done += count
  }

  is_intact
}
