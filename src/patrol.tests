import ./flaws
import ./region { Region }

// These tests spell out the costs, since they're promises: 192 for a page that's marched, and 16
// for a row, a slot or a page that has nothing to test.
const budgets = [192, 200, 383, 384, 1024]

fn empty_heap(size: Int) -> (Arena, Table) {
  arena = Arena.set_up(Region(size), []) else panic("the region has room")
  table = Table(flaws.page_limit(arena.space))
  (arena, table)
}

// A step goes on while it could still afford a page.
fn most_skips(budget: Int) -> Int { (budget - 192) / 16 + 1 }

test "a step marches as many pages as its budget pays for" {
  var (arena, table) = empty_heap(65_536), patrol = Patrol { stage: :pages }
  for address in arena.ledger.page_addresses() { arena.ledger.region.stick(address, 0, :one) }
  budget = each(budgets)
  _ = patrol.step(edit arena, table, budget)
  expect arena.take_new_faults().size == budget / 192
}

test "a step passes over only a few rows that have nothing free" {
  var (arena, table) = empty_heap(131_072), patrol = Patrol()
  arena.occupy(Cells.starting(0, arena.space.free_cells))
  budget = each(budgets)
  _ = patrol.step(edit arena, table, budget)
  expect patrol.stage == :free_cells and patrol.position == 64 * most_skips(budget)
}

test "a step passes over only a few vacant slots or empty blocks" {
  var (arena, table) = empty_heap(65_536), patrol = Patrol { stage: :blocks }
  var filled = List<Block>()
  for _ in 0..100 {
    if table.is_full() {
      table.add_page(edit arena.ledger, arena.claim_page() else panic("the region has room"))
    }

    record = Record { address: 0, size: 0, allowance: 0, checksum: Checksum {} }
    filled.push(table.insert(edit arena.ledger, record))
  }

  if each(true, false) {
    for block in filled { _ = table.remove(edit arena.ledger, block) }
  }

  budget = each(budgets)
  _ = patrol.step(edit arena, table, budget)
  expect patrol.stage == :blocks and patrol.position == most_skips(budget)
}

test "a step passes over only a few pages that have no place" {
  var (arena, table) = empty_heap(131_072)
  table.add_page(edit arena.ledger, arena.claim_page() else panic("the region has room"))
  var patrol = Patrol { stage: :pages, position: arena.space.pages }
  budget = each(budgets)
  _ = patrol.step(edit arena, table, budget)
  expect patrol.stage == :pages and patrol.position == arena.space.pages + most_skips(budget)
}

test "small blocks share one budget" {
  var (arena, table) = empty_heap(65_536), patrol = Patrol { stage: :blocks }
  table.add_page(edit arena.ledger, arena.claim_page() else panic("the region has room"))
  for address in [0, 400, 800] {
    record = Record { address, size: 400, allowance: 0, checksum: Checksum {} }
    _ = table.insert(edit arena.ledger, record)
  }

  _ = patrol.step(edit arena, table, 1024)
  expect patrol.position == 2 and patrol.scan?.offset == 1024 - 800
}

// Scans a block at address 0 from `offset` on, with the map wiped for each of its rows that the
// step doesn't test. So a step that looks at one of those fails.
fn step_with_other_rows_wiped(size: Int, offset: Int) -> List<Block> {
  var (arena, table) = empty_heap(131_072)
  table.add_page(edit arena.ledger, arena.claim_page() else panic("the region has room"))
  record = Record { address: 0, size, allowance: 0, checksum: Checksum {} }
  block = table.insert(edit arena.ledger, record)
  for row in 0..size.ceil_div(1024) {
    if offset / 1024 <= row <= (offset + 191) / 1024 { continue }
    page = arena.ledger.page_address(row / 8) else panic("the map has all its pages")
    arena.ledger.region.clear(page + (row % 8) * 24, 24)
  }

  var patrol = Patrol { stage: :blocks, scan: Scan { block, offset } }
  patrol.step(edit arena, table, 192)
}

test "the last step on a large block doesn't go over all of it" {
  expect step_with_other_rows_wiped(60_000, 59_900) == []
}

test "a step on a healthy block only looks at the rows that it tests" (done: u16, left: u8) {
  expect step_with_other_rows_wiped(Int(done) + left + each(0, 30_000), done) == []
}
