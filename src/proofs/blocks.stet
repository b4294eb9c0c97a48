// Why a write to one slot leaves the others alone.
part of blocks

spec fn first_word(first_page: Int, slot: Int) -> Int {
  (first_page + slot / 3) * 16 + slot % 3 * 5
}

spec fn entry_at(words: Words, first_page: Int, slot: Int) -> Entry {
  opaque

  claim result.serial >= 0

  at = first_word(first_page, max(slot, 0))
  serial = Int(words.at(at) / 2)
  if serial == 0 { return Entry { serial, address: 0, size: 0, allowance: 0 } }
  (address, size) = split(words.at(at + 1))
  Entry { serial, address, size, allowance: words.at(at + 2) }
}

pub spec fn Table.next_page(self, ledger: Ledger) -> Int {
  if @dropped.last() is some(page) {
    @first_page + page
  } else {
    max(ledger.directory.size, @first_page)
  }
}

// The ledger's number for the page that the next record goes on.
pub spec fn Table.open_page(self) -> Int { @first_page + @first_open }

pub spec fn Table.is_unused(self) -> Bool { @last_serial == 0 and @dropped.is_empty() }

// This takes the page's number in the ledger.
pub spec fn Table.has_dropped(self, page: Int) -> Bool {
  any number in @dropped { @first_page + number == page }
}

spec fn Table.has_dropped_each_once(self) -> Bool {
  every i in 0..@dropped.size {
    every j in 0..i { @dropped[i] != @dropped[j] }
  }
}

// Whether only the table's words have been written, and every entry but one is as it was.
pub spec fn Table.has_only_changed(self, before: Ledger, ledger: Ledger, slot: Int) -> Bool {
  ledger.differs_only_in(before, @first_page * 16, 1 << 60)
    and @has_entries_but(before, ledger, slot)
}

pub spec fn Table.has_entries_but(self, before: Ledger, ledger: Ledger, slot: Int) -> Bool {
  every other: Int {
    other < 0 or other == slot or @entry(ledger, other) == @entry(before, other)
  }
}

proof fn other_entries_stay(before: Words, after: Words, first_page: Int, slot: Size) {
  require every at: Int {
    first_word(first_page, slot) <= at < first_word(first_page, slot) + 5
      or after.at(at) == before.at(at)
  }

  claim every other: Int {
    other < 0
      or other == slot
      or entry_at(after, first_page, other) == entry_at(before, first_page, other)
  }
}

pub proof fn entries_stay(table: Table, before: Ledger, after: Ledger) {
  require every at: Int {
    at < table.first_page * 16 or after.words.at(at) == before.words.at(at)
  }

  claim table.has_entries_but(before, after, -1)
}

pub proof fn entries_outlast_empty_page(table: Table, before: Ledger, after: Ledger, page: Size) {
  require every slot in page * 3..page * 3 + 3 { not table.entry(before, slot).is_live() }
  require every at: Int {
    at < table.first_page * 16
      or after.words.at(at)
        == if at / 16 == table.first_page + page { 0 } else { before.words.at(at) }
  }

  claim table.has_entries_but(before, after, -1)
}

pub proof fn starts_valid(table: Table, ledger: Ledger) {
  require table.is_unused(), table.slot_limit == 0, ledger.is_valid()
  require every page: Int { page < table.first_page or not ledger.is_placed(page) }
  claim table.is_valid(ledger)

  prove every slot: Int {
    if slot >= 0 { table.entry(ledger, slot).serial == 0 }
  } by {
    ledgers.unplaced_is_zero(ledger, first_word(table.first_page, slot))
  }
}
