import random
import ./ledger { page_bytes }
import ./samples { free_space }

// The plain version: a list of cells, in which every place is tried.
data PlainCell { is_free: Bool = true, bad_bytes: Int = 0 }

fn plain_places(plain: [PlainCell], count: Int, least_bad: Int, most_bad: Int) -> List<Cells> {
  var places = List<Cells>()
  for end in count..=plain.size {
    place = plain[end - count..end]
    if place.all(cell => cell.is_free)
        and least_bad <= place.sum(cell => cell.bad_bytes) <= most_bad {
      places.push(Cells { start: end - count, end })
    }
  }

  places
}

test "placement agrees with trying every place" (seed: u32) {
  var rng = random.new(seed)
  size = rng.between(1, 450)
  var (space, ledger) = free_space(size, spare_pages: 8)
  var plain = List.filled(size, PlainCell {})
  for page in space.pages..flaws.page_limit(space) { ledger.place_page(page, page * page_bytes) }

  (flaw_odds, use_odds) = (2 << rng.below(8), 4 << rng.below(8))
  for cell in 0..size {
    if rng.below(flaw_odds) == 0 {
      plain[cell].bad_bytes = rng.between(1, 4)
      space.mark_flawed(edit ledger, cell)
      bad_bytes = u16((1 << plain[cell].bad_bytes) - 1)
      flaws.add_detail(space, edit ledger, flaws.CellFlaws { cell, bad_bytes })
    }

    if rng.below(use_odds) == 0 {
      plain[cell].is_free = false
      space.occupy(edit ledger, Cells.starting(cell, 1))
    }
  }

  for _ in 0..12 {
    (cell_count, allowance) = (1 + rng.below(2 << rng.below(9)), rng.below(2 << rng.below(5)))
    flawless = plain_places(plain, cell_count, 0, 0)
    places = plain_places(plain, cell_count, 1, allowance) + flawless
    expect for_block(space, ledger, Request { cell_count, allowance }) == places.first()
    expect for_page(space, ledger, cell_count) == flawless.last()
    expect lowest_for_page(space, ledger, cell_count) == flawless.first()
  }
}
