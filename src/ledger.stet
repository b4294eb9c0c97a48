// The heap's bookkeeping is an array of words that's kept in the failing region itself. It's cut
// into small pages, so that it fits between faults, and so that one page can move away from a new
// fault without any other word changing.
part proofs/ledger

import ./codeword
import ./region { Region }

pub const page_words = 16
pub const page_bytes = page_words * codeword.stored_size

// No page starts here, since it wouldn't fit in a region.
const unplaced = u32.max_value()

// A word is damaged beyond correction.
pub data BookkeepingLost { address: Int }

BookkeepingLost is Shown {
  fn text(self) -> LogLine {
    "the heap's bookkeeping at address {@address} is beyond repair"
  }
}

// The directory has each page's address. It's the root of the bookkeeping, and so it has to be
// outside the region. `words` is what has been written, which only proofs can see.
pub type Ledger {
  pub region: Region,
  pub readonly directory: List<u32>,
  pub readonly words: ProofOnly<Words>,
}

pub spec type Words { written: SpecMap<Int, u64> }

// A word is zero until it's written.
pub spec fn Words.at(self, index: Int) -> u64 {
  if 0 <= index <= 1 << 56 { @written.get(index) else 0 } else { 0 }
}

pub spec fn Ledger.is_placed(self, page: Int) -> Bool {
  0 <= page < @directory.size and @directory[page] != unplaced
}

pub spec fn Ledger.start(self, page: Int) -> Int {
  if 0 <= page < @directory.size { Int(@directory[page]) } else { Int(unplaced) }
}

pub spec fn Ledger.is_on_a_page(self, address: Int) -> Bool {
  any page in 0..@directory.size {
    @is_placed(page) and @start(page) <= address < @start(page) + page_bytes
  }
}

// Whether each of a page's words would read as what was written, or else not at all.
pub spec fn Ledger.is_faithful(self, page: Int) -> Bool {
  every at in 0..page_words {
    if @is_placed(page) {
      can_only_read_as(@region.bytes, @start(page) + at * 12, @words.at(page * page_words + at))
    } else {
      @words.at(page * page_words + at) == 0
    }
  }
}

spec fn can_only_read_as(bytes: [u8], address: Int, word: u64) -> Bool {
  opaque
  0 <= address <= bytes.size - 12 and codeword.can_only_read_as(bytes[address..address + 12], word)
}

pub spec fn Ledger.has_separate_pages(self) -> Bool {
  every page in 0..@directory.size {
    every other in 0..@directory.size {
      if page != other and @is_placed(page) and @is_placed(other) {
        @start(page) + page_bytes <= @start(other) or @start(other) + page_bytes <= @start(page)
      }
    }
  }
}

pub spec fn Ledger.is_valid(self) -> Bool {
  opaque
  @has_separate_pages() and every page in 0..1 << 56 { @is_faithful(page) }
}

// Whether no page has moved since `before`, and nothing but pages has been written.
pub spec fn Ledger.is_rewrite_of(self, before: Ledger) -> Bool {
  @directory == before.directory
    and @region.bytes.size == before.region.bytes.size
    and every address in 0..@region.bytes.size {
      before.is_on_a_page(address) or @region.bytes[address] == before.region.bytes[address]
    }
}

// Whether it's still valid, and only the words in from..to may have changed since `before`.
pub spec fn Ledger.differs_only_in(self, before: Ledger, from: Int, to: Int) -> Bool {
  @is_valid() and @is_rewrite_of(before) and every index: Int {
    from <= index < to or @words.at(index) == before.words.at(index)
  }
}

pub type PageWords = [u64; page_words]

pub spec fn Ledger.has_words(self, page: Int, words: PageWords) -> Bool {
  every at in 0..page_words { words[at] == @words.at(page * page_words + at) }
}

// Whether all that has happened since `before` is that this page was written at this address.
pub spec fn Ledger.has_placed(self, before: Ledger, page: Int, address: Int) -> Bool {
  identical(@words, before.words)
    and @is_placed(page)
    and @is_faithful(page)
    and @start(page) == address
    and (every other: Int { other == page or @start(other) == before.start(other) })
    and @has_bytes_of(before, address, address + page_bytes)
}

// Whether all that has happened since `before` is that this page was removed.
pub spec fn Ledger.has_removed(self, before: Ledger, page: Int) -> Bool {
  identical(@region, before.region)
    and not @is_placed(page)
    and (every other: Int { other == page or @start(other) == before.start(other) })
    and every index: Int {
      @words.at(index) == if index / page_words == page { 0 } else { before.words.at(index) }
    }
}

// Whether the region is as it was, outside start..end.
pub spec fn Ledger.has_bytes_of(self, before: Ledger, start: Int, end: Int) -> Bool {
  @region.bytes.size == before.region.bytes.size and every at in 0..@region.bytes.size {
    start <= at < end or @region.bytes[at] == before.region.bytes[at]
  }
}

pub fn Ledger.new(take region: Region) -> Ledger {
  claim result.is_valid(), result.directory.size == 0
  claim result.region.bytes.size == region.bytes.size
  claim every index: Int { result.words.at(index) == 0 }

  Ledger { region, directory: [], words: proof_only(Words { written: SpecMap<Int, u64>() }) }
}

// Every placed page has a number below this.
pub fn Ledger.page_limit(self) -> Int { @directory.size }

pub fn Ledger.page_address(self, page: Int) -> Int? {
  address = try @directory.get(page)
  if address == unplaced { none } else { Int(address) }
}

pub fn Ledger.page_addresses(self) -> List<Int> {
  claim every page in 0..@directory.size { not @is_placed(page) or result.has(@start(page)) }
  claim every address in result {
    any page in 0..@directory.size { @is_placed(page) and @start(page) == address }
  }

  @directory.filter(address => address != unplaced).map(address => Int(address))
}

// Gives a page an address, and writes its words there.
pub fn Ledger.place_page(edit self, page: Size, address: Int, words: PageWords = [0; page_words]) {
  spec before = old self
  claim if succeeds and @has_words(page, words) { @has_placed(before, page, address) }

  if page >= @directory.size { @directory.grow_to(page + 1, unplaced) }
  @directory[page] = u32(address)
  for at, word in words {
    invariant every i in 0..at { can_only_read_as(@region.bytes, address + i * 12, words[i]) }

    @store(page * page_words + at, word)
  }
}

// Takes a page's address away, and forgets its words.
pub fn Ledger.remove_page(edit self, page: Size) {
  claim if (old self).is_valid() { @is_valid() and @has_removed(old self, page) }

  @directory[page] = unplaced
  @words =
    proof_only(Words { written: @words.written.filter((index, _) => index / page_words != page) })
}

pub fn Ledger.read_page(self, page: Int) -> PageWords {
  claim if succeeds and @is_valid() { @has_words(page, result) }

  var words: PageWords = [0; page_words]
  for at in 0..page_words { words[at] = @get(page * page_words + at) }

  words
}

pub fn Ledger.get(self, index: Size) -> u64 {
  claim if succeeds and @is_valid() { result == @words.at(index) }

  address = @word_address(index)
  stored = @region.bytes[address..address + codeword.stored_size]
  prove if @is_valid() { can_only_read_as(@region.bytes, address, @words.at(index)) }

  codeword.decode(stored) else fail BookkeepingLost { address }
}

pub fn Ledger.set(edit self, index: Size, word: u64) {
  claim if succeeds and (old self).is_valid() {
    @words.at(index) == word and @differs_only_in(old self, index, index + 1)
  }

  // A write that doesn't hold changes nothing, so whatever could be read before it still can be.
  claim if fails { identical(self, old self) }

  spec before = self
  @store(index, word)
  @words = proof_only(Words { written: @words.written.with_entry(index, word) })
  proof if before.is_valid() { stays_valid_after_set(before, self, index) }
}

// Fails if the word doesn't read back, even with correction. It then puts back the old bytes, which
// the stuck bits agree with, since what's there might be unreadable or pass for another word.
fn Ledger.store(edit self, index: Size, word: u64) {
  spec start = (old self).start(index / page_words) + (index % page_words) * 12
  claim @is_placed(index / page_words)
  claim @directory == old @directory, identical(@words, old @words)
  claim @region.bytes.size == old @region.bytes.size
  claim every at in 0..@region.bytes.size {
    start <= at < start + 12 or @region.bytes[at] == (old @region.bytes)[at]
  }

  claim if succeeds { can_only_read_as(@region.bytes, start, word) }
  claim if fails { identical(self, old self) }

  (address, encoded) = (@word_address(index), codeword.encode(word))
  var replaced = [u8(0); codeword.stored_size]
  replaced.copy_from(@region.bytes[address..address + codeword.stored_size])
  @region.write(address, encoded)
  stored = @region.bytes[address..address + codeword.stored_size]

  // Comparing the parts as they were stored is faster than one load that straddles them.
  is_intact = stored[..8] == encoded[..8] and stored[8..] == encoded[8..]
  if not is_intact and codeword.decode(stored) != word {
    @region.write(address, replaced)
    prove every at in 0..@region.bytes.size { @region.bytes[at] == (old @region.bytes)[at] }
    fail BookkeepingLost { address }
  }
}

inline fn Ledger.word_address(self, index: Size) -> Int {
  Int(@directory[index / page_words]) + (index % page_words) * codeword.stored_size
}
