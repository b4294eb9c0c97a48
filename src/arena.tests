import ./samples { is_on_page }

fn arena_with(size: Int, stuck: [Int], known_bad: [Int] = []) -> Arena {
  var region = Region(size)
  for address in stuck { region.stick(address, 2, :one) }
  Arena.set_up(region, known_bad) else panic("the region has room")
}

test "bookkeeping avoids the faults that it's told of, and those that it finds" {
  var arena = arena_with(4096, stuck: [4090, 3500], known_bad: [3900, 7])
  expect not is_on_page(each(4090, 3900, 3500, 7), arena.ledger.page_addresses())
  expect arena.flaws_in(0, 4096) == [7, 3500, 3900, 4090]
  expect arena.take_new_faults() == [3500, 4090]
  expect arena.space.free_cells == 256 - 3 * 12
}

test "a region with no room for bookkeeping is refused" {
  expect Arena.set_up(Region(each(0, 191)), []) is none
  expect Arena.set_up(Region(1000), List.filled_by(10, n => n * 100)) is none
  expect Arena.set_up(Region(192), []) is not none
}

test "a fault is only new once" {
  var arena = arena_with(4096, stuck: [20, 21])
  arena.record([21, 5, 21])
  expect arena.take_new_faults() == [5, 21]
  arena.test_free(Cells.starting(0, 4))
  expect arena.take_new_faults() == [20]
}

test "with no room for the details, a fault condemns its whole cell" {
  var arena = arena_with(256, stuck: [])
  arena.record([20])
  whole_cell = List.filled_by(16, at => 16 + at)
  expect arena.take_new_faults() == whole_cell and arena.flaws_in(0, 256) == whole_cell
}

test "a condemned cell ends where the region does" {
  var arena = arena_with(259, stuck: [])
  arena.record([257])
  expect arena.take_new_faults() == [256, 257, 258]
}

test "a dead stretch takes no pages" {
  var arena = arena_with(4096, stuck: [])
  arena.record(List.filled_by(2048, address => address))
  expect arena.flaw_count(Cells.starting(0, 256)) == 2048
    and arena.ledger.page_addresses().size == 1
}

test "recording one fault doesn't go on to test a whole failed bank" {
  var arena = arena_with(32_768, stuck: [])
  for address in 8192..arena.space.free_cells * 16 by 32 {
    arena.ledger.region.stick(address, 0, :one)
  }

  arena.record([100])
  expect arena.flaw_count(Cells.covering(100, 1)) > 0
  expect arena.flaw_count(Cells { start: 512, end: arena.space.free_cells - 8 * 13 }) == 0
}

test "a page moves away from a fault in any of its bytes" {
  var arena = arena_with(2048, stuck: [])
  address = 2048 - page_bytes + each(0..page_bytes)
  arena.ledger.region.stick(address, address % 8, each(:zero, :one))
  arena.record(arena.march_page(0) else panic("the map has a page"))
  arena.rescue_pages()
  expect arena.take_new_faults() == [address]
    and not is_on_page(address, arena.ledger.page_addresses())
  expect arena.space.free_cells == 128 - 2 * 12
    and arena.space.are_free(arena.ledger, Cells.covering(address, 1))
}

test "a page with nowhere to go waits for room" {
  var arena = arena_with(2048, stuck: [])
  rest = Cells.starting(0, arena.space.free_cells)
  arena.occupy(rest)
  arena.ledger.region.stick(1860, 0, :one)
  arena.record_anywhere([1860])
  arena.rescue_pages()
  expect arena.stranded.size == 1

  arena.release(rest)
  arena.rescue_pages()
  expect arena.stranded.is_empty() and not is_on_page(1860, arena.ledger.page_addresses())
}

test "stranded pages get room in the order in which they failed" {
  var arena = arena_with(32_768, stuck: [])
  rest = Cells.starting(0, arena.space.free_cells)
  arena.occupy(rest)
  pages = [5, 0, 3, 6, 1, 4, 2].first_items(each(1..8))
  for page in pages {
    arena.record_anywhere([arena.ledger.page_address(page) else panic("the map has this page")])
  }

  arena.release(rest)
  arena.rescue_pages()
  for turn, page in pages { expect arena.page_home(page)?.end == rest.end - turn * 12 }
}

test "a stranded page gets past a failed bank a few places at a time" {
  var arena = arena_with(8192, stuck: [])
  for address in 2048..arena.space.free_cells * 16 { arena.ledger.region.stick(address, 0, :one) }
  arena.record_anywhere([8100])
  arena.rescue_pages()
  expect arena.stranded.size == 1

  for _ in 0..2 { arena.rescue_pages() }
  expect arena.stranded.is_empty() and arena.ledger.page_address(0) == 2048 - page_bytes
}
