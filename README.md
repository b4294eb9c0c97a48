# badheap
A heap for a controller that has to keep working while its memory fails. It manages a simulated region with stuck bits, keeps strict data off the bad bytes, gives flawed stretches to data that can tolerate them, and tests for new faults a little at a time.

Add it to a program with `stet add PATH/TO/THIS/FOLDER local/badheap`.

```stet
import local/badheap { Heap, Region }

fn main() {
  var heap = Heap(Region(65_536), known_bad: [5000])
  settings = heap.allocate(13)
  preview = heap.allocate(4096, :tolerates(3))
  Console.print("the preview has flaws at {heap.flaws(preview)}")

  // Calls that can find faults return a Report. This one lists the block if a byte didn't hold.
  if not heap.write(settings, "heat at 04:00").affected.is_empty() { Log.line("bad write") }

  heap.simulate_fault(heap.address(settings) + 2, 7, :one)
  while heap.passes() == 0 {
    for affected in heap.test_step().affected {
      if affected.advice is :move_to(address) {
        Console.print("flaws at {affected.flaws}, so moving to {address}")
        _ = heap.relocate(affected.block, address)  // This copies the damage too, so write it again.
      }
    }
  }
}
```
```text
the preview has flaws at [4088]
flaws at [2], so moving to 16
```

demo/main.stet is a fuller program, which draws a weather station's memory as it fails. Build it with `stet build demo/main.stet -o tmp/demo`, and run `tmp/demo`.

## Resizing
`resize` gives a block a new size where it is. It keeps its handle, its address and its need.

```stet
import local/badheap { Heap, Problem, Region }

fn main() {
  var heap = Heap(Region(65_536), known_bad: [50_000])
  log = heap.allocate(40_000)
  heap.resize(log, 41_000)
  heap.resize(log, 51_000) catch Problem.no_room { Console.print("a bad byte is in the way") }
  Console.print("the log has {heap.read(log).size} bytes, at {heap.address(log)}")
}
```
```text
a bad byte is in the way
the log has 41000 bytes, at 0
```

A block grows if the further cells that it needs are free, and the added bytes are zeros, as in a new block. It's `no_room` if they aren't free, or if the added bytes have a flaw and the block would then have more than it allows. A block can always shrink, and the cells that it gives up are free at once. There's no report, so any fault that a resize finds is in the next one.

## Making room
A `no_room` may only mean that the free space is in pieces. `plan_room` lists the moves that would make room, and you carry them out, in order.

```stet
import local/badheap { Heap, Problem, Region }

fn main() {
  var heap = Heap(Region(2048))
  blocks = [320, 160, 320, 64, 320, 288].map(size => heap.allocate(size))
  for at in [0, 2, 4] { heap.free(blocks[at]) }
  radio_buffer = blocks[3]

  log = heap.allocate(600) catch Problem.no_room {
    Console.print("no room, with {heap.free_bytes()} bytes free")
    for move in heap.plan_room(:new_block(600, :perfect), staying: [radio_buffer]) {
      Console.print("moving from {heap.address(move.block)} to {move.address}")
      if not heap.relocate(move.block, move.address).affected.is_empty() { Log.line("bad move") }
    }

    heap.allocate(600)
  }

  Console.print("the log is at {heap.address(log)}")
}
```
```text
no room, with 960 bytes free
moving from 320 to 608
the log is at 0
```

| Goal | Its plan |
|-|-|
| `:new_block(size, need)` | Makes room for the block and its record. Allocate it afterward. |
| `:live_block(block)` | Ends with the block's own move. Ask for this when a report's advice is `:no_room`. |
| `:bookkeeping` | Makes room for one stranded page, which then moves by itself. It's empty if nothing is stranded. |

If there's room already, no other block moves. Otherwise the plan clears one stretch, the one that moves the fewest cells, and leaves suspect blocks and the `staying` ones where they are. If no stretch works, it fails with `no_room`. NOTES.md has the exact rules.

## Calls
| Call | What it does |
|-|-|
| `Region(size)`, `stick(address, bit, value)` | Make simulated memory of under 4 GiB, and break a bit before the heap takes it. |
| `Heap(region, known_bad)` | Sets up a heap. It only tests the memory that its bookkeeping takes. |
| `allocate(size, need)`, `free(block)` | `need` is `:perfect`, the default, or `:tolerates(n)` for up to n known bad bytes. |
| `resize(block, size)` | Grows or shrinks a block where it is. No block moves. |
| `read(block)`, `write(block, bytes, offset)` | A write is read back. A read isn't checked. |
| `test_step(budget)`, `passes()` | Tests up to `budget` more bytes: 1,024 by default, and at least 192. |
| `report_faults(addresses)` | Takes bad bytes that you found some other way. |
| `plan_moves()` | Lists every block that should move and hasn't. |
| `plan_room(goal, staying)` | Lists the moves that make room, each a `block` and an `address`. It changes nothing. |
| `relocate(block, proposed)` | Moves a block, to somewhere else if the proposal no longer suits, or is perfect while a flawed hole suits. Its handle stays valid. |
| `simulate_fault(address, bit, value)` | Breaks a bit without telling the heap. |
| `address(block)`, `flaws(block)`, `known_faults()`, `free_bytes()`, `block_count()`, `page_addresses()`, `has_stranded_bookkeeping()` | Look at the heap. |

A `Report` has the `new_faults` and the `affected` blocks, each with the advice `:stay`, `:move_to(address)` or `:no_room`. The heap never moves a block by itself, and never repairs its contents. A call fails with a `Problem` (`no_room`, `unknown_block` or `out_of_range`), or with `BookkeepingLost`.

## How it works
- **Testing.** A pass runs March C- over the free space and the bookkeeping. Live blocks are only read, against a checksum that locates one changed byte. If several changed, the block is suspect and is advised to move. Telling those apart rests on a 32-bit hash, so it can be fooled by chance.
- **Bookkeeping lives in the failing region,** in movable pages of 192 bytes. It takes 5% of the region, a page for each KiB that has flaws, and a page for every three blocks' records. `free` gives a page of records back as soon as it's empty. A directory of the pages is outside the region and is assumed to be sound. It takes 4 bytes a page and doesn't shrink, with 4 more for each that's been given back and not yet taken again.
- **Each 12-byte word of it survives** two wrong bits, or any damage to one byte. A call that meets worse fails with `BookkeepingLost`, though about two scrambled words in a million would pass for correctable ones. Each word is read back as it's written, and put back as it was if it didn't hold, so that can only fool the heap if a word is damaged afterward.
- **If a loss interrupts a change, the heap stops** and refuses all further ones. Every block that could be read before that call still gives its address and its bytes, unless the call was freeing it. The block that the call was given may have its old or its new place, size and contents.
- **A failing page gets room first,** ahead of a new page of fault details. If the details then have no place, or the search for one gives up on bad places, all 16 bytes of the cell count as bad. Room that a call only tried, and doesn't keep, is room for details.
- **Pages need perfect stretches.** With faults scattered through more than about one byte in 200, those run out before the free space does.

Freeing and allocating a block takes 1 to 2 µs in a region of 1 MiB, and about 9 µs in one of 4 GiB. A default test step takes about 2 µs. A tolerant request may have to try every free flaw, at up to 0.5 µs each. To measure these, build bench/main.stet and give it a size in bytes.

A tolerant block that meets a failed bank which hasn't been tested has to test its way past. That takes up to about twice as long as a whole pass and then the same call. test/speed.sh measures that.

With 2,000 blocks and 500 known faults in 1 MiB, a plan takes a few milliseconds if one of the first stretches works. In heaps that were built to make thousands of them fail late, it took up to 0.5 s. test/speed.sh measures that too.

## Limits
- **One live block may keep a whole page of records,** since records don't move between pages. So a block's bookkeeping costs 64 bytes at best, and 192 at worst.
- **A handle is only for the heap that it came from.** With another heap, it may name a different block. A heap has 2^63 handles, which is 290,000 years of one every microsecond.
- **`report_faults`, `plan_moves` and `plan_room` read every record,** so report many faults at once.
- **A cleverer shuffle may exist where there's no plan.** A plan only moves the blocks of one stretch, once each, and never moves a sound page.
- **A new fault or any other change calls for a new plan,** since a plan reserves nothing. That includes a fault that one of its own moves finds.
- **Planning is one call, and not small steps.** It may try every stretch, so when those are long, its time can grow with the square of the number of blocks. While it runs, it needs sound memory outside the region, for copies of the free space and a list of the blocks, pages and flaws.
- **Proposed homes aren't reserved.** A page of fault details may take the room that a block could have moved to.
- **A step that lists a block finds its home too,** beyond its budget, and again each pass until the block moves. That took 7 ms for a tolerant block among 16,000 free flaws.
- **A dead word of bookkeeping stops the heap** when it's met, even if it's a spare one. Two dead bytes can be enough.
- **Two changed bytes between scans make a block suspect,** even if both are known flaws that it tolerates.
- **A block may be listed later for damage that a partial write has replaced.** If just one byte had changed unnoticed, and the write finds it as a new fault, later calls answer as after a write of the whole block. To tell, a partial write that finds a new fault reads the whole block. Other writes don't, so the change still counts later if that byte held what was written, if it was already known to be bad, or if several had changed.
- **A shrink reads the whole block,** to tell whether any damage is in the part that's cut off. If several bytes had changed, it can't tell, and the block becomes suspect unless it keeps none. Growing doesn't read the bytes that it keeps.
- **A suspect block's old place is free at once.** Until testing marches it, a strict block may land on its unlocated faults.

## What's proved
The claims are in badheap.stet, and their lemmas are in src/proofs/. They're about a *sound* heap: its bookkeeping reads as it was written or not at all, no byte has two owners, and none is wasted. A new heap is sound, and every call keeps it so, with two exceptions. One is a call that fails with `BookkeepingLost`. The other is a new fault that makes a word of bookkeeping pass for another. Nothing is proved of the heap after either, or about a call that panics or never ends.

A call is *refused* if it fails with a `Problem`. One that fails with `BookkeepingLost` may be half done, so a block may already have its new size. A byte is *known* to be bad if the heap has it on record. That it really is bad isn't proved, and the record can take in the other 15 bytes of a bad byte's cell. A page is *stranded* if its memory has failed and it has yet to move.

**Proved:**
- **Bookkeeping avoids known bad bytes.** No page is placed on a byte in `known_bad`, or on one that was known to be bad when the call began. That it also avoids those found during the same call is only tested.
- **A block gets no more known flaws than it allowed,** and a strict one gets none, when it's allocated and when it's moved. It only grows over a known flaw if it then has no more than it allowed.
- **A flawed hole comes before a perfect one.** `allocate` only gives a perfect place if each free hole that was known to be flawed has too many flaws, or went to bookkeeping in that call. The same goes for `relocate`, whatever was proposed. The rule is only tested for a move that's made while a page is stranded, and for the homes that a report proposes.
- **Testing leaves every byte of every live block as it was.** Nor does any other call, apart from `simulate_fault`, change or move a block that it wasn't given.
- **A refused call leaves every block's address, size, allowance and bytes as they were.** It may still add known faults, even in the block that it was given, and use free space to record them.
- **A freed block is gone,** a written one stays where it is, and a moved one keeps its size and its allowance.
- **A resized block has the size that was asked for,** and keeps its address, its allowance and the bytes that fit. Asking for the size that it has changes nothing.
- **A live block can always shrink,** and is only refused a larger size if a further cell isn't free, or an added byte is known to be bad by the end of the call. That a tolerant block does grow over the flaws that it allows is only tested.
- **`allocate` doesn't refuse a block while the free space has room** for it and its record, counting the faults that the call itself finds. That a new page of records waits until the others are full is only tested.
- **A freed block's handle never names a block again,** and no call succeeds with it. That they fail with `unknown_block` in particular is only tested.
- **No memory goes missing.** Every byte of a whole cell is free, a block's or a page's, and every page of records holds a live block's record. That `free_bytes` counts them rightly is only tested.
- **A call that leaves a page stranded has taken no new page for fault details.** That each failing page counts as stranded until it moves, and that details are kept where there's room for both, are only tested.
- **No plan moves a block that must stay, or moves one twice.** It only moves live blocks, and a live block's plan ends with a move of that block.
- **Planning changes nothing.** `plan_room` is only given the heap to read, which the compiler enforces.
- **A bad byte isn't forgotten.** Those in `known_bad` or given to `report_faults` become known, a known one stays so, and `known_faults` and `flaws` list them.
- **A write to a word of bookkeeping that doesn't hold leaves that word as it was.** That a call which stops the heap leaves its blocks readable is only tested.
- **A march finds exactly the stuck bits** in the stretch that it's given, and changes no byte outside it.

**Checked on every call,** even in a heap that isn't sound: a stretch that's marched as free is free in the map, no cell is handed out twice, a block's new place has no more flaws on record than it allows, and a word of bookkeeping reads back as it was written.

**Only tested:**
- That steps are small, that a pass ends and covers the region, and that the faults which a march, a write or a checksum finds are recorded, and no sound cell is blamed.
- That no sound byte is blamed for want of room that a call only tried.
- That a write hides no damage in the bytes that it doesn't write, and when the damage that it reports isn't counted again.
- That `free`, `read`, `write`, `relocate` and `report_faults` only refuse what they should.
- The reports, their proposed homes, and that `relocate` takes a proposal that suits.
- That a block takes the lowest place, how long finding it takes, and that stranded bookkeeping moves once there's room and doesn't slow other calls meanwhile.
- That a plan works when it's carried out, that it's the one that the rules choose, and that there's only `no_room` if no stretch works.
- What a block holds after it's allocated, written or moved, and in the bytes that a resize adds.
- That a resize doesn't count as damage or hide any, and that a suspect block stays so.
- How much damage the error correction survives, and that `BookkeepingLost` only comes after worse.

Placement is compared with trying every address, planning with trying every stretch, and the whole heap with a plain model while bits fail at random.
