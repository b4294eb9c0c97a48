// Why a write to one place leaves the ledger's other words as they were.
part of ledger

proof fn reads_the_same(before: [u8], after: [u8], address: Int, word: u64) {
  require can_only_read_as(before, address, word), after.size == before.size
  require every at in 0..before.size {
    if address <= at < address + 12 { after[at] == before[at] }
  }

  claim can_only_read_as(after, address, word)

  unfold can_only_read_as(before, address, word)
  prove after[address..address + 12] == before[address..address + 12]
}

pub proof fn stays_faithful(before: Ledger, after: Ledger, page: Int) {
  require before.is_faithful(page), after.start(page) == before.start(page)
  require after.region.bytes.size == before.region.bytes.size
  require every at in 0..page_words {
    after.words.at(page * page_words + at) == before.words.at(page * page_words + at)
  }

  require every at in 0..before.region.bytes.size {
    if before.is_placed(page) and before.start(page) <= at < before.start(page) + page_bytes {
      after.region.bytes[at] == before.region.bytes[at]
    }
  }

  claim after.is_faithful(page)

  if before.is_placed(page) {
    prove every at in 0..page_words {
      can_only_read_as(
        after.region.bytes,
        before.start(page) + at * 12,
        before.words.at(page * page_words + at),
      )
    } by {
      reads_the_same(
        before.region.bytes,
        after.region.bytes,
        before.start(page) + at * 12,
        before.words.at(page * page_words + at),
      )
    }
  }
}

proof fn stays_valid_after_set(before: Ledger, after: Ledger, index: Size) {
  spec changed = index / page_words
  spec start = before.start(changed) + (index % page_words) * 12

  require before.is_valid(), before.is_placed(changed), after.directory == before.directory
  require after.region.bytes.size == before.region.bytes.size
  require every at in 0..after.region.bytes.size {
    start <= at < start + 12 or after.region.bytes[at] == before.region.bytes[at]
  }

  require every other: Int {
    other == index or after.words.at(other) == before.words.at(other)
  }

  require can_only_read_as(after.region.bytes, start, after.words.at(index))

  claim after.is_valid()

  unfold before.is_valid()
  prove before.is_faithful(changed)
  prove every at in 0..page_words {
    can_only_read_as(
      after.region.bytes,
      before.start(changed) + at * 12,
      after.words.at(changed * page_words + at),
    )
  } by {
    if at != index % page_words {
      reads_the_same(
        before.region.bytes,
        after.region.bytes,
        before.start(changed) + at * 12,
        before.words.at(changed * page_words + at),
      )
    }
  }

  prove every page in 0..1 << 56 { after.is_faithful(page) } by {
    if page != changed { stays_faithful(before, after, page) }
  }
}

// The ledger doesn't mind what's written outside its pages.
pub proof fn stays_valid(before: Ledger, after: Ledger) {
  require before.is_valid(), after.directory == before.directory
  require identical(after.words, before.words), after.region.bytes.size == before.region.bytes.size
  require every at in 0..before.region.bytes.size {
    if before.is_on_a_page(at) { after.region.bytes[at] == before.region.bytes[at] }
  }

  claim after.is_valid()

  unfold before.is_valid()
  prove every page in 0..1 << 56 { after.is_faithful(page) } by {
    stays_faithful(before, after, page)
  }
}

// A page may be written again where it is, or anywhere that's clear of the others.
pub proof fn stays_valid_after_placing(before: Ledger, after: Ledger, page: Size) {
  spec start = after.start(page)

  require before.is_valid(), after.has_placed(before, page, start)
  require every other in 0..before.directory.size {
    if other != page and before.is_placed(other) {
      before.start(other) + page_bytes <= start or start + page_bytes <= before.start(other)
    }
  }

  claim after.is_valid()

  unfold before.is_valid()
  prove after.has_separate_pages()
  prove every other in 0..1 << 56 { after.is_faithful(other) } by {
    if other != page { stays_faithful(before, after, other) }
  }
}

pub proof fn unplaced_is_zero(ledger: Ledger, index: Int) {
  require ledger.is_valid(), index >= 0
  claim ledger.is_placed(index / page_words) or ledger.words.at(index) == 0

  unfold ledger.is_valid()
  if index <= 1 << 56 { prove ledger.is_faithful(index / page_words) }
}

pub proof fn page_fits(ledger: Ledger, page: Int) {
  require ledger.is_valid(), ledger.is_placed(page)
  claim ledger.start(page) + page_bytes <= ledger.region.bytes.size

  unfold ledger.is_valid()
  prove ledger.is_faithful(page)
  prove can_only_read_as(
    ledger.region.bytes,
    ledger.start(page) + 15 * 12,
    ledger.words.at(page * page_words + 15),
  )
}

pub proof fn new_page_is_blank(ledger: Ledger, page: Int) {
  require ledger.is_valid(), page >= 0, not ledger.is_placed(page)
  claim every at in 0..16 { ledger.words.at(page * 16 + at) == 0 } by {
    unplaced_is_zero(ledger, page * 16 + at)
  }
}
