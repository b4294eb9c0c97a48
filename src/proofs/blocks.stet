// Why a write to one slot leaves the others alone.
part of blocks

spec fn first_word(first_page: Int, slot: Int) -> Int {
  (first_page + slot / 3) * 16 + slot % 3 * 5
}

spec fn entry_at(words: Words, first_page: Int, slot: Int) -> Entry {
  opaque
  at = first_word(first_page, max(slot, 0))
  serial = Int(words.at(at) / 2)
  (address, size) = split(words.at(at + 1))
  Entry {
    serial,
    link: if serial > 0 { 0 } else { address },
    address,
    size,
    allowance: words.at(at + 2),
  }
}

pub spec fn Table.next_page(self) -> Int { @first_page + @capacity / slots_per_page }

pub spec fn Table.is_unused(self) -> Bool { @capacity == 0 and @first_vacant == no_slot }

spec fn Table.is_link(self, link: u32) -> Bool { link == no_slot or link < @slot_limit }

// Whether only the table's words have been written, and every entry but one is as it was.
pub spec fn Table.has_only_changed(self, before: Ledger, ledger: Ledger, slot: Int) -> Bool {
  ledger.differs_only_in(before, @first_page * 16, 1 << 60)
    and @has_entries_but(before, ledger, slot)
}

pub spec fn Table.has_entries_but(self, before: Ledger, ledger: Ledger, slot: Int) -> Bool {
  every other: Int {
    other < 0 or other == slot or @entry(ledger, other) == @entry(before, other)
  }
}

proof fn other_entries_stay(before: Words, after: Words, first_page: Int, slot: Size) {
  require every at: Int {
    first_word(first_page, slot) <= at < first_word(first_page, slot) + 5
      or after.at(at) == before.at(at)
  }

  claim every other: Int {
    other < 0
      or other == slot
      or entry_at(after, first_page, other) == entry_at(before, first_page, other)
  }
}

pub proof fn entries_stay(table: Table, before: Ledger, after: Ledger) {
  require every at: Int {
    at < table.first_page * 16 or after.words.at(at) == before.words.at(at)
  }

  claim table.has_entries_but(before, after, -1)
}
