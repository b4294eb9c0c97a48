// The table of blocks, which is kept in the ledger's last pages and grows a page at a time.
import ./cells { Cells }
import ./checksum { Checksum }
import ./ledger { Ledger, page_words }
import ./placement { Request }

// Names a block, wherever it moves, until it's freed. Use it only with the heap that it came from.
pub type Block { slot: u32, generation: u32 }

Block is Equal

pub data Record {
  address: Int,
  size: Int,
  allowance: Int,
  checksum: Checksum,
  // Several of its bytes have changed, so it has flaws that can't be located or counted.
  is_suspect: Bool = false,
}

// Even an empty block takes a cell, so that it has an address of its own.
pub fn cells_for(address: Int, size: Int) -> Cells { Cells.covering(address, max(size, 1)) }

pub fn Record.cells(self) -> Cells { cells_for(@address, @size) }

pub fn Record.request(self) -> Request {
  Request { cell_count: @cells().count(), allowance: @allowance }
}

// A slot's words. Where one has two halves, the low one is named first.
//
// The generation goes up when the slot is filled and when it's emptied, so it's odd while there's a
// block. `state` is `is_suspect` then, and otherwise the link to the next vacant slot.
type Field = generation_and_state | address_and_size | allowance | weighted_sum | plain_and_hashed

const slot_words = 5
const slots_per_page = page_words / slot_words

// Ends the list of vacant slots.
const no_slot = u32.max_value()

// A slot that gets this far is never used again, since starting over would revive old handles.
const last_generation = u32.max_value() - 1

pub type Table {
  first_page: Int,
  capacity: Int = 0,
  first_vacant: u32 = no_slot,
  // Slots from this one on have never been used.
  pub readonly slot_limit: Int = 0,
  pub readonly block_count: Int = 0,
}

pub fn Table.new(first_page: Int) -> Table { Table { first_page } }

pub fn Table.is_full(self) -> Bool { @first_vacant == no_slot and @slot_limit == @capacity }

pub fn Table.add_page(edit self, edit ledger: Ledger, address: Int) {
  ledger.place_page(@first_page + @capacity / slots_per_page, address)
  @capacity += slots_per_page
}

pub fn Table.insert(edit self, edit ledger: Ledger, record: Record) -> Block {
  require not @is_full()

  var block = Block { slot: @first_vacant, generation: 1 }
  if block.slot == no_slot {
    block.slot = u32(@slot_limit)
    @slot_limit += 1
  } else {
    (generation, next) = split(ledger.get(@word(block.slot, :generation_and_state)))
    block.generation = generation + 1
    @first_vacant = next
  }

  @update(edit ledger, block, record)
  @block_count += 1
  block
}

// The block has to be live.
pub fn Table.remove(edit self, edit ledger: Ledger, block: Block) {
  generation = block.generation + 1
  ledger.set(@word(block.slot, :generation_and_state), join(generation, @first_vacant))
  if generation < last_generation { @first_vacant = block.slot }
  @block_count -= 1
}

pub fn Table.block_in(self, ledger: Ledger, slot: Int) -> Block? {
  (generation, _) = split(ledger.get(@word(slot, :generation_and_state)))
  if generation % 2 == 1 { Block { slot: u32(slot), generation } } else { none }
}

pub fn Table.get(self, ledger: Ledger, block: Block) -> Record? {
  if block.slot >= @slot_limit { return none }
  (generation, state) = split(ledger.get(@word(block.slot, :generation_and_state)))
  if generation != block.generation { return none }

  (address, size) = split(ledger.get(@word(block.slot, :address_and_size)))
  (plain, hashed) = split(ledger.get(@word(block.slot, :plain_and_hashed)))
  Record {
    address,
    size,
    allowance: Int(ledger.get(@word(block.slot, :allowance))),
    checksum: Checksum { plain, hashed, weighted: ledger.get(@word(block.slot, :weighted_sum)) },
    is_suspect: state == 1,
  }
}

pub fn Table.live(self, ledger: Ledger, block: Block) -> Record {
  @get(ledger, block) else panic("the block was just seen to be live")
}

// Looks at every slot.
pub fn Table.blocks_where<E>(
  self,
  ledger: Ledger,
  matches: fn(Record) -> Bool fails E,
) -> List<Block> {
  var found = List<Block>()
  for slot in 0..@slot_limit {
    if @block_in(ledger, slot) is some(block) and matches(@live(ledger, block)) {
      found.push(block)
    }
  }

  found
}

pub fn Table.update(self, edit ledger: Ledger, block: Block, record: Record) {
  (slot, checksum) = (block.slot, record.checksum)
  ledger.set(@word(slot, :generation_and_state), join(block.generation, u32(record.is_suspect)))
  ledger.set(@word(slot, :address_and_size), join(u32(record.address), u32(record.size)))
  ledger.set(@word(slot, :allowance), u64(record.allowance))
  ledger.set(@word(slot, :weighted_sum), checksum.weighted)
  ledger.set(@word(slot, :plain_and_hashed), join(checksum.plain, checksum.hashed))
}

inline fn Table.word(self, slot: Size, field: Field) -> Int {
  page = @first_page + slot / slots_per_page
  page * page_words + (slot % slots_per_page) * slot_words + Int(field)
}

fn join(low: u32, high: u32) -> u64 {
  claim split(result) == (low, high)

  u64(low) | (u64(high) << 32)
}

fn split(word: u64) -> (u32, u32) { (u32.wrap(word), u32(word >> 32)) }
