// The heap's bookkeeping is an array of words that's kept in the failing region itself. It's cut
// into small pages, so that it fits between faults, and so that one page can move away from a new
// fault without any other word changing.
import ./codeword
import ./region { Region }

pub const page_words = 16
pub const page_bytes = page_words * codeword.stored_size

// No page starts here, since it wouldn't fit in a region.
const unplaced = u32.max_value()

// A word is damaged beyond correction.
pub data BookkeepingLost { address: Int }

BookkeepingLost is Shown {
  fn text(self) -> LogLine {
    "the heap's bookkeeping at address {@address} is beyond repair"
  }
}

// The directory has each page's address. It's the root of the bookkeeping, and so it has to be
// outside the region.
pub type Ledger { pub region: Region, directory: List<u32> }

pub type PageWords = [u64; page_words]

pub fn Ledger.new(take region: Region) -> Ledger { Ledger { region, directory: [] } }

// Every placed page has a number below this.
pub fn Ledger.page_limit(self) -> Int { @directory.size }

pub fn Ledger.page_address(self, page: Int) -> Int? {
  address = try @directory.get(page)
  if address == unplaced { none } else { Int(address) }
}

pub fn Ledger.page_addresses(self) -> List<Int> {
  @directory.filter(address => address != unplaced).map(address => Int(address))
}

// Gives a page an address, and writes its words there.
pub fn Ledger.place_page(edit self, page: Int, address: Int, words: PageWords = [0; page_words]) {
  if page >= @directory.size { @directory.grow_to(page + 1, unplaced) }
  @directory[page] = u32(address)
  for at, word in words { @set(page * page_words + at, word) }
}

pub fn Ledger.read_page(self, page: Int) -> PageWords {
  var words: PageWords = [0; page_words]
  for at in 0..page_words { words[at] = @get(page * page_words + at) }
  words
}

pub fn Ledger.get(self, index: Size) -> u64 {
  address = @word_address(index)
  stored = @region.bytes[address..address + codeword.stored_size]
  codeword.decode(stored) else fail BookkeepingLost { address }
}

// Fails if stuck bits make the word pass for another, since no later read could tell.
pub fn Ledger.set(edit self, index: Size, word: u64) {
  (address, encoded) = (@word_address(index), codeword.encode(word))
  @region.write(address, encoded)
  stored = @region.bytes[address..address + codeword.stored_size]
  if stored != encoded and codeword.decode(stored) is some(other) and other != word {
    fail BookkeepingLost { address }
  }
}

inline fn Ledger.word_address(self, index: Size) -> Int {
  Int(@directory[index / page_words]) + (index % page_words) * codeword.stored_size
}
