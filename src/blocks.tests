import ./region { Region }

const sample = Record { address: 32, size: 5, allowance: 0, checksum: Checksum {} }

fn one_page_table() -> (Table, Ledger) {
  var table = Table(2), ledger = Ledger(Region(192))
  table.add_page(edit ledger, 0)
  (table, ledger)
}

test "a record reads back" (
  address: u32,
  size: u32,
  allowance: Size,
  checksum: Checksum,
  is_suspect: Bool,
) {
  var (table, ledger) = one_page_table()
  record = Record { address, size, allowance, checksum, is_suspect }
  inserted = [sample, record, sample].map(one => (table.insert(edit ledger, one), one))
  expect table.is_full()
  for (block, expected) in inserted { expect table.get(ledger, block) == expected }
}

test "a freed block isn't mistaken for the one that takes its slot" {
  var (table, ledger) = one_page_table()
  first = table.insert(edit ledger, sample)
  _ = table.remove(edit ledger, first)
  expect table.block_in(ledger, 0) is none

  second = table.insert(edit ledger, sample)
  expect table.block_in(ledger, 0) == second and table.get(ledger, first) is none
}

test "however many blocks there have been, a slot is reused and its old handles stay unknown" {
  var (table, ledger) = one_page_table()
  first = table.insert(edit ledger, sample)
  _ = table.remove(edit ledger, first)

  // The next number is the same as the first in all its bits but one.
  table.last_serial = 1 << each(1..63)
  late = table.insert(edit ledger, sample)
  expect table.block_in(ledger, 0) == late and table.get(ledger, late) == sample
  expect table.get(ledger, first) is none
}

test "a page comes and goes without a look at any but its neighbors and the first open one" {
  var table = Table(0), ledger = Ledger(Region(10 * 192)), inserted = List<Block>()
  for page in 0..10 {
    table.add_page(edit ledger, page * 192)
    for _ in 0..3 { inserted.push(table.insert(edit ledger, sample)) }
  }

  // Every page is opened, and then those that shouldn't be looked at are made unreadable.
  for page in 0..10 { _ = table.remove(edit ledger, inserted[page * 3]) }
  emptied = each(0..10)
  for page in 0..9 {
    if (page - emptied).abs() > 1 { ledger.region.clear(page * 192, 192) }
  }

  expect table.remove(edit ledger, inserted[emptied * 3 + 1]) is none
  expect table.remove(edit ledger, inserted[emptied * 3 + 2]) == u32(emptied)
  dropped = table.drop_page(edit ledger, u32(emptied))
  ledger.remove_page(dropped)
  table.add_page(edit ledger, emptied * 192)
  expect table.insert(edit ledger, sample).slot == emptied * 3 and ledger.page_limit() == 10
}
