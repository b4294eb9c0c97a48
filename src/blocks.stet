// The table of blocks, which is kept in the ledger's last pages. Pages come and go one at a time,
// and are counted here from the table's first. One that has a vacant slot is open.
part proofs/blocks

import ./cells { Cells }
import ./checksum { Checksum }
import ./ledger as ledgers { Ledger, Words, page_words }
import ./placement { Request }

// Names a block, wherever it moves, until it's freed. Use it only with the heap that it came from.
pub type Block { slot: u32, serial: Int } where serial > 0

Block is Equal

pub data Record {
  address: Size,
  size: Size,
  allowance: Size,
  checksum: Checksum,
  // Several of its bytes have changed, so it may have flaws that can't be located or counted.
  is_suspect: Bool = false,
}

// Even an empty block takes a cell, so that it has an address of its own.
pub fn cells_for(address: Int, size: Int) -> Cells { Cells.covering(address, max(size, 1)) }

pub fn Record.cells(self) -> Cells { cells_for(@address, @size) }

// The cells that a block has at this size, and not at a smaller one. There may be none.
pub fn Record.cells_beyond(self, smaller: Record) -> Cells {
  Cells { start: smaller.cells().end, end: @cells().end }
}

pub fn Record.has_to_move(self, flaw_count: Int) -> Bool { @is_suspect or flaw_count > @allowance }

pub fn Record.request(self) -> Request {
  Request { cell_count: @cells().count(), allowance: @allowance }
}

// A slot's words. Where one has two halves, the low one is named first.
//
// The `tag` is twice the block's serial number, plus one if it's suspect. A vacant slot's is zero.
type Field = tag | address_and_size | allowance | weighted_sum | plain_and_hashed

const slot_words = 5
const slots_per_page = page_words / slot_words

// The open pages are in a list that's linked both ways, so that any of them can leave it at once. A
// page's links are in the word after its slots.
data Links { previous: u32, next: u32 }

const no_page = u32.max_value()

pub type Table {
  pub readonly first_page: Size,
  first_open: u32 = no_page,
  // The numbers of the pages that were given back. Reusing them keeps the ledger's directory short.
  dropped: List<u32> = [],
  // Slots from this one on have never been used.
  pub readonly slot_limit: Int = 0,
  pub readonly block_count: Int = 0,
  // Each block gets the next number, so a slot needn't remember its old handles. At a block every
  // microsecond, the numbers last for 290,000 years.
  pub readonly last_serial: Int = 0,
}

// What proofs see of a slot.
pub spec data Entry { serial: Int, address: u32, size: u32, allowance: u64 }

pub spec fn Entry.is_live(self) -> Bool { @serial > 0 }
pub spec fn Entry.start(self) -> Int { @address / 16 }
pub spec fn Entry.end(self) -> Int { (Int(@address) + max(Int(@size), 1) + 15) / 16 }

pub spec fn Entry.is_for(self, record: Record) -> Bool {
  @address == record.address and @size == record.size and @allowance == record.allowance
}

pub spec fn Table.entry(self, ledger: Ledger, slot: Int) -> Entry {
  entry_at(ledger.words, @first_page, slot)
}

pub spec fn Table.is_live(self, ledger: Ledger, slot: Int) -> Bool {
  0 <= slot < @slot_limit and @entry(ledger, slot).is_live()
}

pub spec fn slot_of(block: Block) -> Int { Int(block.slot) }

pub spec fn Table.has(self, ledger: Ledger, block: Block) -> Bool {
  block.slot < @slot_limit and @entry(ledger, block.slot).serial == block.serial
}

pub spec fn Table.has_numbered(self, block: Block) -> Bool { block.serial <= @last_serial }

// Whether a live block has its record on this page, counting from the table's first.
pub spec fn Table.uses_page(self, ledger: Ledger, page: Int) -> Bool {
  @is_live(ledger, page * 3) or @is_live(ledger, page * 3 + 1) or @is_live(ledger, page * 3 + 2)
}

pub spec fn Table.has_no_empty_page(self, ledger: Ledger) -> Bool {
  every page: Int {
    page < @first_page or not ledger.is_placed(page) or @uses_page(ledger, page - @first_page)
  }
}

// No dropped page has a place, and no entry is beyond the slots and serial numbers given so far.
pub spec fn Table.is_valid(self, ledger: Ledger) -> Bool {
  @slot_limit >= 0
    and @last_serial >= 0
    and @has_dropped_each_once()
    and (every page: Int { not (@has_dropped(page) and ledger.is_placed(page)) })
    and every slot: Int {
      slot < 0 or @entry(ledger, slot).serial <= if slot < @slot_limit { @last_serial } else { 0 }
    }
}

pub fn Table.new(first_page: Size) -> Table {
  claim result.first_page == first_page, result.slot_limit == 0
  claim result.is_unused()

  Table { first_page }
}

pub fn Table.is_full(self) -> Bool { @first_open == no_page }

pub fn Table.add_page(edit self, edit ledger: Ledger, address: Int) {
  spec added = (old self).next_page(old ledger)
  spec applies = (old ledger).is_valid()
    and (old self).is_valid(old ledger)
    and (old ledger).is_clear_for_page(address)
  claim if succeeds and applies {
    not (old ledger).is_placed(added)
      and added == @open_page()
      and @is_valid(ledger)
      and @has_entries_but(old ledger, ledger, -1)
      and ledger.has_placed_and_written(old ledger, added, address, @first_page * 16)
  }

  page = @dropped.pop() else u32(max(ledger.page_limit() - @first_page, 0))
  proof if applies { ledgers.new_page_is_blank(ledger, added) }
  ledger.place_page(@first_page + page, address)
  proof if applies { ledgers.stays_valid_after_placing(old ledger, ledger, added) }
  @link(edit ledger, page)
}

// Forgets a page that's empty, and returns its number in the ledger. The caller has to free its
// memory.
pub fn Table.drop_page(edit self, edit ledger: Ledger, page: u32) -> Int {
  spec before = old self
  spec applies = (old ledger).is_valid()
    and before.is_valid(old ledger)
    and (old ledger).is_placed(before.first_page + page)
  claim if succeeds and applies {
    result == @first_page + page
      and @has_only_changed(old ledger, ledger, -1)
      and @has_dropped_each_once()
      and every other: Int {
        not @has_dropped(other) or other == result or before.has_dropped(other)
      }
  }

  @unlink(edit ledger, page)
  @dropped.push(page)
  @first_page + page
}

pub fn Table.insert(edit self, edit ledger: Ledger, record: Record) -> Block {
  spec before = old self
  require not @is_full()
  claim if succeeds and (old ledger).is_valid() and before.is_valid(old ledger) {
    @is_valid(ledger)
      and @has_only_changed(old ledger, ledger, slot_of(result))
      and @has(ledger, result)
      and @entry(ledger, slot_of(result)).is_for(record)
      and not before.is_live(old ledger, slot_of(result))
      and not before.has_numbered(result)
      and @slot_limit == max(before.slot_limit, slot_of(result) + 1)
      and @first_page + slot_of(result) / 3 == before.open_page()
  }

  page = @first_open
  vacant = @vacancies(ledger, page)
  slot =
    Int(page) * slots_per_page + (vacant.find(true) else panic("an open page has a vacant slot"))
  if vacant.count(is_vacant => is_vacant) == 1 { @unlink(edit ledger, page) }

  @last_serial += 1
  block = Block { slot: u32(slot), serial: @last_serial }
  @update(edit ledger, block, record)
  @slot_limit = max(@slot_limit, slot + 1)
  @block_count += 1
  block
}

// The block has to be live. Returns its page if that's now empty.
pub fn Table.remove(edit self, edit ledger: Ledger, block: Block) -> u32? {
  spec before = old self
  spec applies =
    (old ledger).is_valid() and before.is_valid(old ledger) and before.has(old ledger, block)
  claim if succeeds and applies {
    @is_valid(ledger)
      and @has_only_changed(old ledger, ledger, slot_of(block))
      and not @is_live(ledger, slot_of(block))
      and ledger.is_placed(@first_page + slot_of(block) / 3)
      and result == if @uses_page(ledger, slot_of(block) / 3) { none } else { block.slot / 3 }
  }

  spec earlier = ledger.words
  page = block.slot / slots_per_page
  ledger.set(@word(block.slot, :tag), 0)
  proof if applies {
    other_entries_stay(earlier, ledger.words, @first_page, block.slot)
    unfold entry_at(ledger.words, @first_page, block.slot)
  }

  @block_count -= 1

  vacant = @vacancies(ledger, page)
  if vacant.count(is_vacant => is_vacant) == 1 { @link(edit ledger, page) }
  if vacant.has(false) { none } else { page }
}

// Whether each of a page's slots is vacant.
fn Table.vacancies(self, ledger: Ledger, page: u32) -> [Bool; slots_per_page] {
  claim if succeeds and ledger.is_valid() {
    every at in 0..3 { result[at] != @entry(ledger, Int(page) * 3 + at).is_live() }
  }

  var vacant = [false; slots_per_page]
  for at in 0..slots_per_page {
    vacant[at] = @block_in(ledger, Int(page) * slots_per_page + at) is none
  }

  vacant
}

// Puts a page at the front of the open ones.
fn Table.link(edit self, edit ledger: Ledger, page: u32) {
  claim if succeeds and (old ledger).is_valid() { @has_only_changed(old ledger, ledger, -1) }

  next = @first_open
  @set_links(edit ledger, page, Links { previous: no_page, next })
  if next != no_page {
    @set_links(edit ledger, next, Links { ..@links(ledger, next), previous: page })
  }

  @first_open = page
}

fn Table.unlink(edit self, edit ledger: Ledger, page: u32) {
  claim if succeeds and (old ledger).is_valid() { @has_only_changed(old ledger, ledger, -1) }

  Links { previous, next } = @links(ledger, page)
  if next != no_page {
    @set_links(edit ledger, next, Links { ..@links(ledger, next), previous })
  }

  if previous == no_page {
    @first_open = next
  } else {
    @set_links(edit ledger, previous, Links { ..@links(ledger, previous), next })
  }
}

fn Table.links(self, ledger: Ledger, page: u32) -> Links {
  (previous, next) = split(ledger.get(@links_word(page)))
  Links { previous, next }
}

fn Table.set_links(self, edit ledger: Ledger, page: u32, links: Links) {
  claim if succeeds and (old ledger).is_valid() { @has_only_changed(old ledger, ledger, -1) }

  ledger.set(@links_word(page), join(links.previous, links.next))
}

fn Table.links_word(self, page: u32) -> Int {
  (@first_page + page) * page_words + slots_per_page * slot_words
}

// The slots of a page that was given back are vacant.
fn Table.tag(self, ledger: Ledger, slot: Size) -> u64 {
  spec applies = ledger.is_valid()
  claim if succeeds and applies { Int(result / 2) == @entry(ledger, slot).serial }

  proof if applies {
    ledgers.unplaced_is_zero(ledger, first_word(@first_page, slot))
  }

  if ledger.page_address(@first_page + slot / slots_per_page) is none { return 0 }
  ledger.get(@word(slot, :tag))
}

pub fn Table.block_in(self, ledger: Ledger, slot: Int) -> Block? {
  serial = Int(@tag(ledger, slot) / 2)
  if serial > 0 { Block { slot: u32(slot), serial } } else { none }
}

pub fn Table.get(self, ledger: Ledger, block: Block) -> Record? {
  claim if succeeds and ledger.is_valid() {
    if result is some(record) {
      @has(ledger, block) and @entry(ledger, slot_of(block)).is_for(record)
    } else {
      not @has(ledger, block)
    }
  }

  if block.slot >= @slot_limit { return none }
  tag = @tag(ledger, block.slot)
  if Int(tag / 2) != block.serial { return none }

  (address, size) = split(ledger.get(@word(block.slot, :address_and_size)))
  (plain, hashed) = split(ledger.get(@word(block.slot, :plain_and_hashed)))
  Record {
    address,
    size,
    allowance: Int(ledger.get(@word(block.slot, :allowance))),
    checksum: Checksum { plain, hashed, weighted: ledger.get(@word(block.slot, :weighted_sum)) },
    is_suspect: tag % 2 == 1,
  }
}

pub fn Table.live(self, ledger: Ledger, block: Block) -> Record {
  @get(ledger, block) else panic("the block was just seen to be live")
}

// Looks at every slot.
pub fn Table.blocks_where<E>(
  self,
  ledger: Ledger,
  matches: fn(Record) -> Bool fails E,
) -> List<Block> {
  claim if succeeds { result.all_distinct(block => block) }
  claim if succeeds and ledger.is_valid() {
    every block in result { @has(ledger, block) }
  }

  var found = List<Block>()
  for slot in 0..@slot_limit {
    invariant every block in found {
      block.slot < slot and (@has(ledger, block) or not ledger.is_valid())
    }

    if @block_in(ledger, slot) is some(block) and matches(@live(ledger, block)) {
      found.push(block)
    }
  }

  found
}

pub fn Table.update(self, edit ledger: Ledger, block: Block, record: Record) {
  spec applies = (old ledger).is_valid()
  claim if succeeds and applies {
    @has_only_changed(old ledger, ledger, slot_of(block))
      and @entry(ledger, slot_of(block)).is_for(record)
      and @entry(ledger, slot_of(block)).serial == block.serial
  }

  spec earlier = ledger.words
  (slot, checksum) = (block.slot, record.checksum)
  ledger.set(@word(slot, :tag), u64(block.serial) * 2 + u64(record.is_suspect))
  ledger.set(@word(slot, :address_and_size), join(u32(record.address), u32(record.size)))
  ledger.set(@word(slot, :allowance), u64(record.allowance))
  ledger.set(@word(slot, :weighted_sum), checksum.weighted)
  ledger.set(@word(slot, :plain_and_hashed), join(checksum.plain, checksum.hashed))
  proof if applies { other_entries_stay(earlier, ledger.words, @first_page, slot) }
}

inline fn Table.word(self, slot: Size, field: Field) -> Int {
  page = @first_page + slot / slots_per_page
  page * page_words + (slot % slots_per_page) * slot_words + Int(field)
}

fn join(low: u32, high: u32) -> u64 {
  claim split(result) == (low, high)

  u64(low) | (u64(high) << 32)
}

fn split(word: u64) -> (u32, u32) { (u32.wrap(word), u32(word >> 32)) }
