import ./checksum { Checksum }
import ./flaws
import ./region { Region }

// A region of 64 cells, with pages from cell 40 up. Each block is an address, a size and an
// allowance.
fn survey_of(placed: [(Size, Size, Size)], staying: [Int] = []) -> Survey {
  var arena = Arena.set_up(Region(1024), []) else panic("the region has room")
  var table = Table(flaws.page_limit(arena.space)), handles = List<Block>()
  page = arena.claim_page() else panic("the region has room")
  table.add_page(edit arena.ledger, page)
  for (address, size, allowance) in placed {
    record = Record { address, size, allowance, checksum: Checksum {} }
    handles.push(table.insert(edit arena.ledger, record))
  }

  Survey(arena, table, staying.map(at => handles[at]))
}

fn Survey.spans(self, cell_count: Int, allowance: Int, extra_cells: Int = 0) -> List<(Int, Int)> {
  flawed = [FlawedCell { cell: 25, below: 0, through: 2 }]
  @sites(flawed, Request { cell_count, allowance }, extra_cells).map(site => (site.start, site.end))
}

test "sites come cheapest first, then lowest, then shortest" {
  survey = survey_of([(0, 128, 0), (160, 32, 0)])
  expect survey.spans(10, 0) == [(12, 22), (26, 36), (8, 18), (0, 10)]
  expect survey.spans(10, 0, extra_cells: 4)
    == [(12, 22), (26, 36), (26, 40), (8, 18), (8, 22), (0, 10), (0, 14)]
}

test "a site avoids pages, blocks that stay, and more flaws than are allowed" {
  survey = survey_of([(0, 128, 0), (160, 32, 0)], staying: [1])
  expect survey.spans(14, 1) == [(26, 40)]
  expect survey.spans(15, 2) == [(12, 27)]
}

test "the least tolerant leaves first, then the larger, then the lower" {
  site = Cells { start: 1, end: 5 }
  mixed = survey_of([(0, 32, 1), (32, 17, 0), (64, 18, 0)])
  expect mixed.tenants_of(site).map(tenant => tenant.cells.address()) == [64, 32, 0]
  alike = survey_of([(64, 16, 0), (0, 16, 0), (32, 16, 0)])
  expect alike.tenants_of(site).map(tenant => tenant.cells.address()) == [32, 64]
}
