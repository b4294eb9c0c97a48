import random
import ./ledger { page_bytes }
import ./samples { free_space }

fn flawed_space(edit rng: random.Rng, size: Int) -> (Space, Ledger) {
  var (space, ledger) = free_space(size, spare_pages: 12)
  for page in space.pages..known.page_limit(space) { ledger.place_page(page, page * page_bytes) }

  flaw_odds = 2 << rng.below(8)
  for cell in 0..size {
    if rng.below(flaw_odds) == 0 {
      space.mark_flawed(edit ledger, cell)
      bad_bytes = u16((1 << rng.between(1, 4)) - 1)
      known.add_detail(space, edit ledger, known.CellFlaws { cell, bad_bytes })
    }
  }

  (space, ledger)
}

fn set_free(edit space: Space, edit ledger: Ledger, cells: Cells, is_free: Bool) {
  space.release(edit ledger, cells)
  if not is_free { space.occupy(edit ledger, cells) }
}

fn any_cells(edit rng: random.Rng, size: Int) -> Cells {
  start = rng.below(size)
  Cells { start, end: min(start + 1 + rng.below(1 << rng.below(9)), size) }
}

test "a sketch chooses the same places as the heap, as cells come and go" (seed: u32) {
  var rng = random.new(seed)
  size = if rng.below(4) == 0 { rng.between(1, 11) * row_cells } else { rng.between(1, 700) }
  var (space, ledger) = flawed_space(edit rng, size)
  taken = List.filled_by(rng.below(12), _ => any_cells(edit rng, size))
  for cells in taken { set_free(edit space, edit ledger, cells, false) }

  var sketch = Sketch(space, ledger)
  for _ in 0..100 {
    if rng.below(10) == 0 {
      sketch.rewind()
      set_free(edit space, edit ledger, Cells.starting(0, size), true)
      for cells in taken { set_free(edit space, edit ledger, cells, false) }
    } else {
      (cells, is_free) = (any_cells(edit rng, size), rng.below(2) == 0)
      if is_free { sketch.release(cells) } else { sketch.occupy(cells) }
      set_free(edit space, edit ledger, cells, is_free)
    }

    for _ in 0..rng.below(4) {
      (cell_count, allowance) = (1 + rng.below(2 << rng.below(9)), rng.below(2 << rng.below(7)))
      request = Request { cell_count, allowance }
      expect sketch.for_block(request) == placement.for_block(space, ledger, request)
      if cell_count <= row_cells {
        expect sketch.for_page(cell_count) == placement.for_page(space, ledger, cell_count)
      }
    }
  }
}
