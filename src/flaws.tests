import ./ledger { page_bytes }
import ./samples { free_space }

test "a flawed cell is wholly bad until its bad bytes are named" {
  var (space, ledger) = free_space(128, spare_pages: 1)
  everything = Cells.starting(0, 128)
  for cell in [3, 70, 71] { space.mark_flawed(edit ledger, cell) }
  expect count(space, ledger, everything) == 48

  ledger.place_page(page_of(space, 70), space.pages * page_bytes)
  add_detail(space, edit ledger, CellFlaws { cell: 70, bad_bytes: 0x0001 })
  add_detail(space, edit ledger, CellFlaws { cell: 70, bad_bytes: 0x8000 })
  expect count(space, ledger, everything) == 34
  expect list(space, ledger, Cells { start: 4, end: 71 }) == [1120, 1135]
  expect of_cell(space, ledger, 71) == whole_cell and of_cell(space, ledger, 72) == 0
}
