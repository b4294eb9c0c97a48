// Why a write to one place leaves the ledger's other words as they were.
part of ledger

proof fn stays_valid_after_set(before: Ledger, after: Ledger, index: Size) {
  spec changed = index / page_words
  spec start = before.start(changed) + (index % page_words) * 12

  require before.is_valid(), before.is_placed(changed), after.directory == before.directory
  require after.region.bytes.size == before.region.bytes.size
  require every at in 0..after.region.bytes.size {
    start <= at < start + 12 or after.region.bytes[at] == before.region.bytes[at]
  }

  require every other: Int {
    other == index or after.words.at(other) == before.words.at(other)
  }

  require can_only_read_as(after.region.bytes, start, after.words.at(index))

  claim after.is_valid()
}

// The ledger doesn't mind what's written outside its pages.
pub proof fn stays_valid(before: Ledger, after: Ledger) {
  require before.is_valid(), after.directory == before.directory
  require identical(after.words, before.words), after.region.bytes.size == before.region.bytes.size
  require every at in 0..before.region.bytes.size {
    if before.is_on_a_page(at) { after.region.bytes[at] == before.region.bytes[at] }
  }

  claim after.is_valid()
}

// A page may be written again where it is, or anywhere that's clear of the others.
pub proof fn stays_valid_after_placing(before: Ledger, after: Ledger, page: Size) {
  spec start = after.start(page)

  require before.is_valid(), after.has_placed(before, page, start)
  require every other in 0..before.directory.size {
    if other != page and before.is_placed(other) {
      before.start(other) + page_bytes <= start or start + page_bytes <= before.start(other)
    }
  }

  claim after.is_valid()
}

pub proof fn unplaced_is_zero(ledger: Ledger, index: Int) {
  require ledger.is_valid(), index >= 0
  claim ledger.is_placed(index / page_words) or ledger.words.at(index) == 0
}

pub proof fn new_page_is_blank(ledger: Ledger, page: Int) {
  require ledger.is_valid(), page >= 0, not ledger.is_placed(page)
  claim every at in 0..16 { ledger.words.at(page * 16 + at) == 0 }
}

pub spec fn Ledger.is_clear_for_page(self, address: Int) -> Bool {
  every page in 0..@directory.size {
    if @is_placed(page) {
      @start(page) + page_bytes <= address or address + page_bytes <= @start(page)
    }
  }
}

// Whether this page was placed, and then only the words from `from` on were written.
pub spec fn Ledger.has_placed_and_written(
  self,
  before: Ledger,
  page: Int,
  address: Int,
  from: Int,
) -> Bool {
  opaque
  any placed: Ledger {
    placed.has_placed(before, page, address) and @differs_only_in(placed, from, 1 << 60)
  }
}
