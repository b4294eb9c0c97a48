// A fault with no room for its details gets its whole cell blamed. But a call may be holding room
// that it's only trying, so the blame can be lifted until that call ends.
part of arena

// Makes the blame that's left permanent.
pub fn Arena.confirm_blame(edit self) {
  spec before = old self
  claim @blamed.is_empty(), not before.blamed.is_empty() or identical(self, before)
  claim if before.is_valid() { @is_as_it_was(before) and identical(@map(), before.map()) }

  if not @blamed.is_empty() { @blamed = Map() }
}

// If room has been given back since cells were blamed, this files their details, so that only their
// bad bytes count. It then returns true, and a place that was chosen may no longer be the best.
pub fn Arena.lift_blame(edit self) -> Bool {
  spec before = old self
  claim if succeeds and before.is_valid() {
    if result { @has_only_lifted_blame(before) } else { identical(self, before) }
  }

  if @blamed.is_empty() or not @has_new_room_for_details() { return false }

  blamed = replace(edit @blamed, Map())
  @unreported.retain(address => not blamed.has(address / cell_bytes))
  found = blamed.keys().sorted().map(cell => CellFlaws { cell, bad_bytes: blamed[cell] })
  prove every item in found { blamed.get(item.cell) == item.bad_bytes }
  prove every address: Int {
    will_be_bad(@map(), found, address) or not before.is_bad_for_good(address)
  }

  @file_all(found)
  true
}

// A search that gave up is only made again for a place that it would have come to first.
fn Arena.has_new_room_for_details(self) -> Bool {
  place = placement.for_page(@space, @ledger, page_cells)
  if @gave_up_at is some(last_tried) { return place is some(home) and home.start > last_tried }
  place is not none
    or @blamed.any((cell, _) => @ledger.page_address(flaws.page_of(@space, cell)) is not none)
}

// A fault in a blamed cell isn't new, but has to stay known if the blame is lifted.
fn add_if_blamed(edit blamed: Map<Int, u16>, found: CellFlaws) {
  claim every cell: Int { blamed.has(cell) == (old blamed).has(cell) }
  claim every address: Int {
    is_only_blamed(blamed, address)
      == (is_only_blamed(old blamed, address) and not found.has(address))
  }

  if edit blamed.get(found.cell) is some(bad_bytes) { bad_bytes |= found.bad_bytes }
}
