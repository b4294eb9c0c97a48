import ./samples { free_space }

test "holes split and merge" {
  var (space, ledger) = free_space(300)
  cells = Cells { start: 60, end: 200 }
  space.occupy(edit ledger, cells)
  expect space.summary(ledger, space.root()).free == Runs { first: 60, longest: 100 }
  expect space.are_free(ledger, Cells.starting(200, 100))
    and not space.are_free(ledger, Cells.starting(0, 61))
  expect space.free_cells == 160

  space.release(edit ledger, cells)
  expect space.summary(ledger, space.root()).free == Runs { first: 300, longest: 300 }
}

test "a flaw splits a perfect run, and only counts while it's free" {
  var (space, ledger) = free_space(256)
  space.mark_flawed(edit ledger, 100)
  root = space.summary(ledger, space.root())
  expect root.perfect == Runs { first: 100, last: 155, longest: 155 }
  expect root.free.longest == 256 and root.has_free_flaw

  space.occupy(edit ledger, Cells.starting(100, 1))
  expect not space.summary(ledger, space.root()).has_free_flaw
}

test "runs can be too long for one word" {
  count = 1 << 22
  var (space, ledger) = free_space(count)
  space.mark_flawed(edit ledger, 5)
  root = space.summary(ledger, space.root())
  expect root.perfect == Runs { first: 5, last: count - 6, longest: count - 6 }
  expect root.free == Runs { first: count, last: count, longest: count }
}
