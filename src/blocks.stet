// The table of blocks, which is kept in the ledger's last pages and grows a page at a time.
part proofs/blocks

import ./cells { Cells }
import ./checksum { Checksum }
import ./ledger as ledgers { Ledger, Words, page_words }
import ./placement { Request }

// Names a block, wherever it moves, until it's freed. Use it only with the heap that it came from.
pub type Block { slot: u32, serial: Int } where serial > 0

Block is Equal

pub data Record {
  address: Size,
  size: Size,
  allowance: Size,
  checksum: Checksum,
  // Several of its bytes have changed, so it may have flaws that can't be located or counted.
  is_suspect: Bool = false,
}

// Even an empty block takes a cell, so that it has an address of its own.
pub fn cells_for(address: Int, size: Int) -> Cells { Cells.covering(address, max(size, 1)) }

pub fn Record.cells(self) -> Cells { cells_for(@address, @size) }

pub fn Record.has_to_move(self, flaw_count: Int) -> Bool { @is_suspect or flaw_count > @allowance }

pub fn Record.request(self) -> Request {
  Request { cell_count: @cells().count(), allowance: @allowance }
}

// A slot's words. Where one has two halves, the low one is named first.
//
// The `tag` is twice the block's serial number, plus one if it's suspect. A vacant slot's is zero,
// and its next word is the link to another.
type Field = tag | address_and_size | allowance | weighted_sum | plain_and_hashed

const slot_words = 5
const slots_per_page = page_words / slot_words

// Ends the list of vacant slots.
const no_slot = u32.max_value()

pub type Table {
  pub readonly first_page: Int,
  capacity: Int = 0,
  first_vacant: u32 = no_slot,
  // Slots from this one on have never been used.
  pub readonly slot_limit: Int = 0,
  pub readonly block_count: Int = 0,
  // Each block gets the next number, so a slot needn't remember its old handles. At a block every
  // microsecond, the numbers last for 290,000 years.
  pub readonly last_serial: Int = 0,
}

// What proofs see of a slot. `link` is zero while it has a block.
pub spec data Entry { serial: Int, link: u32, address: u32, size: u32, allowance: u64 }

pub spec fn Entry.is_live(self) -> Bool { @serial > 0 }
pub spec fn Entry.start(self) -> Int { @address / 16 }
pub spec fn Entry.end(self) -> Int { (Int(@address) + max(Int(@size), 1) + 15) / 16 }

pub spec fn Entry.is_for(self, record: Record) -> Bool {
  @address == record.address and @size == record.size and @allowance == record.allowance
}

pub spec fn Table.entry(self, ledger: Ledger, slot: Int) -> Entry {
  entry_at(ledger.words, @first_page, slot)
}

pub spec fn Table.is_live(self, ledger: Ledger, slot: Int) -> Bool {
  0 <= slot < @slot_limit and @entry(ledger, slot).is_live()
}

pub spec fn slot_of(block: Block) -> Int { Int(block.slot) }

pub spec fn Table.has(self, ledger: Ledger, block: Block) -> Bool {
  block.slot < @slot_limit and @entry(ledger, block.slot).serial == block.serial
}

// Whether a live block has its record on this page, counting from the table's first.
pub spec fn Table.uses_page(self, ledger: Ledger, page: Int) -> Bool {
  @is_live(ledger, page * 3) or @is_live(ledger, page * 3 + 1) or @is_live(ledger, page * 3 + 2)
}

pub spec fn Table.has_no_empty_page(self, ledger: Ledger) -> Bool {
  every page: Int {
    page < @first_page or not ledger.is_placed(page) or @uses_page(ledger, page - @first_page)
  }
}

// The pages that it has yet to add have no place, and each link is to a slot that has been used.
pub spec fn Table.is_valid(self, ledger: Ledger) -> Bool {
  @first_page >= 0
    and @capacity >= 0
    and @capacity % slots_per_page == 0
    and @slot_limit >= 0
    and (every page: Int { page < @next_page() or not ledger.is_placed(page) })
    and @is_link(@first_vacant)
    and every slot in 0..@slot_limit { @is_link(@entry(ledger, slot).link) }
}

pub fn Table.new(first_page: Int) -> Table {
  claim result.first_page == first_page, result.slot_limit == 0
  claim result.is_unused()

  Table { first_page }
}

pub fn Table.is_full(self) -> Bool { @first_vacant == no_slot and @slot_limit == @capacity }

pub fn Table.add_page(edit self, edit ledger: Ledger, address: Int) {
  spec before = old self
  claim if succeeds and (old ledger).is_valid() and before.is_valid(old ledger) {
    ledger.has_placed(old ledger, before.next_page(), address)
      and not (old ledger).is_placed(before.next_page())
      and before.next_page() >= @first_page
      and @is_valid(ledger)
  }

  proof if ledger.is_valid() and @is_valid(ledger) {
    ledgers.new_page_is_blank(ledger, @next_page())
  }

  ledger.place_page(@first_page + @capacity / slots_per_page, address)
  @capacity += slots_per_page
}

pub fn Table.insert(edit self, edit ledger: Ledger, record: Record) -> Block {
  spec before = old self
  require not @is_full()
  claim if succeeds and (old ledger).is_valid() and before.is_valid(old ledger) {
    @is_valid(ledger)
      and @has_only_changed(old ledger, ledger, slot_of(result))
      and @has(ledger, result)
      and @entry(ledger, slot_of(result)).is_for(record)
      and not before.is_live(old ledger, slot_of(result))
      and @slot_limit == max(before.slot_limit, slot_of(result) + 1)
      and slot_of(result) <= before.slot_limit
  }

  @last_serial += 1
  var block = Block { slot: @first_vacant, serial: @last_serial }
  if block.slot == no_slot {
    block.slot = u32(@slot_limit)
    @slot_limit += 1
  } else {
    (next, _) = split(ledger.get(@word(block.slot, :address_and_size)))
    proof unfold entry_at(ledger.words, @first_page, block.slot)
    @first_vacant = next
  }

  @update(edit ledger, block, record)
  @block_count += 1
  block
}

// The block has to be live.
pub fn Table.remove(edit self, edit ledger: Ledger, block: Block) {
  spec before = old self
  spec applies =
    (old ledger).is_valid() and before.is_valid(old ledger) and before.has(old ledger, block)
  claim if succeeds and applies {
    @is_valid(ledger)
      and @has_only_changed(old ledger, ledger, slot_of(block))
      and not @is_live(ledger, slot_of(block))
  }

  spec earlier = ledger.words
  ledger.set(@word(block.slot, :tag), 0)
  ledger.set(@word(block.slot, :address_and_size), join(@first_vacant, 0))
  proof if applies {
    other_entries_stay(earlier, ledger.words, @first_page, block.slot)
    unfold entry_at(ledger.words, @first_page, block.slot)
  }

  @first_vacant = block.slot
  @block_count -= 1
}

pub fn Table.block_in(self, ledger: Ledger, slot: Int) -> Block? {
  serial = Int(ledger.get(@word(slot, :tag)) / 2)
  if serial > 0 { Block { slot: u32(slot), serial } } else { none }
}

pub fn Table.get(self, ledger: Ledger, block: Block) -> Record? {
  claim if succeeds and ledger.is_valid() {
    if result is some(record) {
      @has(ledger, block) and @entry(ledger, slot_of(block)).is_for(record)
    } else {
      not @has(ledger, block)
    }
  }

  if block.slot >= @slot_limit { return none }
  tag = ledger.get(@word(block.slot, :tag))
  if Int(tag / 2) != block.serial { return none }

  (address, size) = split(ledger.get(@word(block.slot, :address_and_size)))
  (plain, hashed) = split(ledger.get(@word(block.slot, :plain_and_hashed)))
  Record {
    address,
    size,
    allowance: Int(ledger.get(@word(block.slot, :allowance))),
    checksum: Checksum { plain, hashed, weighted: ledger.get(@word(block.slot, :weighted_sum)) },
    is_suspect: tag % 2 == 1,
  }
}

pub fn Table.live(self, ledger: Ledger, block: Block) -> Record {
  @get(ledger, block) else panic("the block was just seen to be live")
}

// Looks at every slot.
pub fn Table.blocks_where<E>(
  self,
  ledger: Ledger,
  matches: fn(Record) -> Bool fails E,
) -> List<Block> {
  var found = List<Block>()
  for slot in 0..@slot_limit {
    if @block_in(ledger, slot) is some(block) and matches(@live(ledger, block)) {
      found.push(block)
    }
  }

  found
}

pub fn Table.update(self, edit ledger: Ledger, block: Block, record: Record) {
  spec applies = (old ledger).is_valid()
  claim if succeeds and applies {
    @has_only_changed(old ledger, ledger, slot_of(block))
      and @entry(ledger, slot_of(block)).is_for(record)
      and @entry(ledger, slot_of(block)).serial == block.serial
      and @entry(ledger, slot_of(block)).link == 0
  }

  spec earlier = ledger.words
  (slot, checksum) = (block.slot, record.checksum)
  ledger.set(@word(slot, :tag), u64(block.serial) * 2 + u64(record.is_suspect))
  ledger.set(@word(slot, :address_and_size), join(u32(record.address), u32(record.size)))
  ledger.set(@word(slot, :allowance), u64(record.allowance))
  ledger.set(@word(slot, :weighted_sum), checksum.weighted)
  ledger.set(@word(slot, :plain_and_hashed), join(checksum.plain, checksum.hashed))
  proof if applies { other_entries_stay(earlier, ledger.words, @first_page, slot) }
}

inline fn Table.word(self, slot: Size, field: Field) -> Int {
  page = @first_page + slot / slots_per_page
  page * page_words + (slot % slots_per_page) * slot_words + Int(field)
}

fn join(low: u32, high: u32) -> u64 {
  claim split(result) == (low, high)

  u64(low) | (u64(high) << 32)
}

fn split(word: u64) -> (u32, u32) { (u32.wrap(word), u32(word >> 32)) }
