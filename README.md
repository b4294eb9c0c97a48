# badheap
badheap is a heap for a controller that has to keep working while its memory fails. It manages a simulated region of memory, in which any bit can get stuck at zero or one. It keeps important data off the bad bytes, gives flawed stretches to data that can tolerate them, and tests for new faults a little at a time. When it finds one, it tells you which block is affected, and where that block could move.

## Words
- A **fault** is a bad byte, however many of its bits are stuck, and a **flaw** is one that the heap knows of. Once a byte is known to be bad it stays so, even if it later passes a test.
- A **block** is memory that you've allocated. A **strict** block needs perfect bytes. A **tolerant** one, such as a preview image, says how many flaws it allows.
- A **cell** is 16 bytes, and blocks get whole cells. Even an empty block takes one. Any bytes after the region's last whole cell aren't used or tested.
- A **page** is 192 bytes of the heap's own bookkeeping, which is kept in the failing region too. A page holds part of the map of the cells, or the **records** of three blocks, or the **details** of which bytes are bad in one KiB.
- A page is **stranded** if its memory has failed and it hasn't yet found room to move.
- A block is **suspect** if several of its bytes changed between two checks, so that the heap can't tell which. It stays so until it moves, even if it's resized or written again.
- A **march** tests memory by writing patterns of zeros and ones over it. A **pass** tests the whole region once, in many small **steps**.

## Getting started
The heap's main job is to hold your blocks while you call `test_step` now and then, and to tell you when one should move. To try it, make a program and add this package to it:

```sh
stet new station tool empty
cd station
stet add PATH/TO/THIS/FOLDER local/badheap
```

Put the following in src/main.stet, and run it with `stet run src/main.stet`. It allocates two blocks, breaks a bit in one of them, and tests until the heap finds that.

```stet
import local/badheap { Heap, Region }

fn main() {
  var heap = Heap(Region(65_536), known_bad: [5000])
  settings = heap.allocate(13)
  preview = heap.allocate(4096, :tolerates(3))
  Console.print("the preview has flaws at {heap.flaws(preview)}")

  // Calls that can find faults return a Report. This one lists the block if a byte didn't hold.
  if not heap.write(settings, "heat at 04:00").affected.is_empty() { Log.line("bad write") }

  heap.simulate_fault(heap.address(settings) + 2, 7, :one)
  while heap.passes() == 0 {
    for affected in heap.test_step().affected {
      if affected.advice is :move_to(address) {
        Console.print("flaws at {affected.flaws}, so moving to {address}")
        _ = heap.relocate(affected.block, address)  // This copies the damage too, so write it again.
      }
    }
  }
}
```
```text
the preview has flaws at [4088]
flaws at [2], so moving to 16
```

The preview was put over the bad byte, which leaves the perfect memory for blocks that need it. The settings were moved away from the new fault.

demo/main.stet is a fuller program, which draws a weather station's memory as it fails. In this folder, build it with `stet build demo/main.stet -o tmp/demo`, and run `tmp/demo`.

## Resizing
`resize` gives a block a new size where it is. It keeps its handle, its address and its need.

```stet
import local/badheap { Heap, Problem, Region }

fn main() {
  var heap = Heap(Region(65_536), known_bad: [50_000])
  log = heap.allocate(40_000)
  heap.resize(log, 41_000)
  heap.resize(log, 51_000) catch Problem.no_room { Console.print("a bad byte is in the way") }
  Console.print("the log has {heap.read(log).size} bytes, at {heap.address(log)}")
}
```
```text
a bad byte is in the way
the log has 41000 bytes, at 0
```

A block grows if the further cells that it needs are free, and the added bytes are zeros, as in a new block. It's `no_room` if they aren't free, or if the added bytes have a flaw and the block would then have more than it allows. A block can always shrink, and the cells that it gives up are free at once. There's no report, so any fault that a resize finds is in the next one.

## Making room
A `no_room` may only mean that the free space is in pieces. `plan_room` lists the moves that would make room, and you carry them out, in order.

```stet
import local/badheap { Heap, Problem, Region }

fn main() {
  var heap = Heap(Region(2048))
  blocks = [320, 160, 320, 64, 320, 288].map(size => heap.allocate(size))
  for at in [0, 2, 4] { heap.free(blocks[at]) }
  radio_buffer = blocks[3]

  log = heap.allocate(600) catch Problem.no_room {
    Console.print("no room, with {heap.free_bytes()} bytes free")
    for move in heap.plan_room(:new_block(600, :perfect), staying: [radio_buffer]) {
      Console.print("moving from {heap.address(move.block)} to {move.address}")
      if not heap.relocate(move.block, move.address).affected.is_empty() { Log.line("bad move") }
    }

    heap.allocate(600)
  }

  Console.print("the log is at {heap.address(log)}")
}
```
```text
no room, with 960 bytes free
moving from 320 to 608
the log is at 0
```

| Goal | Its plan |
|-|-|
| `:new_block(size, need)` | It makes room for the block and its record. Allocate the block afterward. |
| `:live_block(block)` | It ends with the block's own move. Ask for this when a report's advice is `:no_room`. |
| `:bookkeeping` | It makes room for one stranded page, which then moves by itself. It's empty if nothing is stranded. |

If there's room already, no other block moves. Otherwise the plan clears one stretch, the one that moves the fewest cells, and leaves suspect blocks and the `staying` ones where they are. If no stretch works, it fails with `no_room`. NOTES.md has the exact rules.

## Calls
| Call | What it does |
|-|-|
| `Region(size)`, `stick(address, bit, value)` | These make simulated memory of under 4 GiB, and break a bit before the heap takes it. |
| `Heap(region, known_bad)` | It sets up a heap. It only tests the memory that its bookkeeping takes. |
| `allocate(size, need)`, `free(block)` | These make a block of zeros, and give it back. `need` is `:perfect`, the default, or `:tolerates(n)` for up to n flaws. |
| `resize(block, size)` | It grows or shrinks a block where it is. No block moves. |
| `read(block)`, `write(block, bytes, offset)` | A write is read back. A read isn't checked. |
| `test_step(budget)`, `passes()` | A step tests up to `budget` more bytes, which is 1,024 by default and at least 192. `passes` counts the finished passes. |
| `report_faults(addresses)` | It takes bad bytes that you found some other way. |
| `plan_moves()` | It lists every block that should move and hasn't. |
| `plan_room(goal, staying)` | It lists the moves that make room, each a `block` and an `address`. It changes nothing. |
| `relocate(block, proposed)` | It moves a block, to somewhere else if the proposal no longer suits, or is perfect while a flawed hole suits. Its handle stays valid. |
| `simulate_fault(address, bit, value)` | It breaks a bit without telling the heap. |
| `address(block)`, `flaws(block)`, `known_faults()`, `free_bytes()`, `block_count()`, `page_addresses()`, `has_stranded_bookkeeping()` | These only look at the heap. |

A `Report` has the `new_faults` and the `affected` blocks, each with the advice `:stay`, `:move_to(address)` or `:no_room`. The heap never moves a block by itself, and never repairs its contents. A call fails with a `Problem` (`no_room`, `unknown_block` or `out_of_range`), or with `BookkeepingLost`.

## How it works
- **A pass marches the free space and the pages,** with March C-. It only reads live blocks, against a checksum that locates one changed byte. If several changed, the block is suspect and is advised to move.
- **A fault in a live block is found in one of three ways.** A write is read back, a pass reads the block, or you report its address.
- **The bookkeeping takes 5% of the region,** a page for each KiB that has flaws, and a page for every three blocks. A new page of records is only taken when the others are full, and `free` gives one back as soon as it's empty.
- **A directory of the pages is outside the region,** and is assumed to be sound. It takes 4 bytes a page and doesn't shrink, with 4 more for each that's been given back and not yet taken again.
- **Each 12-byte word of a page survives two wrong bits,** or any damage to one byte. A word with worse damage is *dead*, and a call that meets one fails with `BookkeepingLost`. Each word is read back as it's written, and put back as it was if it didn't hold.
- **If a dead word interrupts a change, the heap stops** and refuses all further ones. Every block that could be read before that call still gives its address and its bytes, unless the call was freeing it. The block that the call was given may have its old or its new place, size and contents.
- **A failing page gets room ahead of a new page of details.** If the details then have no place, or the search for one gives up, the heap *blames* the whole cell: all 16 bytes count as bad, and are reported. Where there's room for both, only the bad byte counts.

## Speed
Freeing and allocating a block takes 1 to 2 µs in a region of 1 MiB, and about 9 µs in one of 4 GiB. A default test step takes about 2 µs. A tolerant request may have to try every free flaw, at up to 0.5 µs each. To measure these, build bench/main.stet and give it a size in bytes.

A tolerant block that meets a failed bank of memory which hasn't been tested has to test its way past. That takes up to about twice as long as a whole pass and then the same call.

With 2,000 blocks and 500 known faults in 1 MiB, a plan takes a few milliseconds if one of the first stretches works. In heaps that were built to make thousands of them fail late, it took about half a second. test/speed.sh checks both of these times.

## Limits
### Damage to blocks
- **A stuck bit in a live block isn't noticed while it agrees with the data.**
- **Two changed bytes between checks make a block suspect,** even if both are known flaws that it tolerates. Telling one changed byte from several rests on a 32-bit hash, so it can be fooled by chance.
- **A suspect block's old place is free at once.** Until testing marches it, a strict block may land on its unlocated faults.
- **Each move can add to a tolerant block's damage, past what it allows.** Its bytes are copied as they are, and its new place may have flaws at other offsets.
- **A changed byte that's given to `report_faults` still counts as damage** at the block's next move, or when a pass next reads it.
- **A block may be listed later for damage that a partial write has replaced.** That doesn't happen if just one byte had changed unnoticed, and the write finds it as a new fault. It does if that byte held what was written, if it was already known to be bad, or if several had changed.
- **A shrink can make a block suspect.** If several bytes had changed, it can't tell whether they're all cut off, so the block becomes suspect unless it keeps none.

### Bookkeeping
- **A dead word stops the heap** when it's met, even if it's a spare one. Two dead bytes can be enough.
- **About two scrambled words in a million would pass for correctable ones.** That can only fool the heap if a word is damaged after it was written.
- **Pages need perfect stretches.** With faults scattered through more than about one byte in 200, those run out before the free space does.
- **The search for a page can give up among scattered untested faults, and blame sound bytes.** In 1 MiB, that was seen at one fault in 350 bytes, and not at one in 500.
- **One live block may keep a whole page of records,** since records don't move between pages. So a block's bookkeeping costs 64 bytes at best, and 192 at worst.
- **A handle is only for the heap that it came from.** With another heap, it may name a different block. A heap has 2^63 handles, which is 290,000 years of one every microsecond.

### Finding room
- **Proposed homes aren't reserved.** Those of different reports may overlap, and a page of details may take the room that a block could have moved to.
- **A new fault or any other change calls for a new plan,** since a plan reserves nothing. That includes a fault that one of its own moves finds.
- **A cleverer shuffle may exist where there's no plan.** A plan only moves the blocks of one stretch, once each, and never moves a sound page.
- **Pages of records don't move for a plan,** so 13 blocks of one byte can keep a block of 13,000 bytes out of 64 KiB.

### Slow calls
- **A known dead bank slows every tolerant allocation,** to milliseconds with 4 MiB dead.
- **Some work takes time by the square of the flaws.** That goes for writing a flawed block in pieces, growing it over flaws, and reporting many faults.
- **`report_faults`, `plan_moves` and `plan_room` read every record,** so one call that reports several faults is quicker than a call for each.
- **A shrink reads the whole block,** and so does a partial write that finds a new fault. Other writes don't, and growing doesn't read the bytes that it keeps.
- **A step that lists a block finds its home too,** beyond its budget, and again each pass until the block moves. That took 7 ms for a tolerant block among 16,000 free flaws.
- **Planning is one call, and not small steps.** It may try every stretch, so when those are long, its time can grow with the square of the number of blocks. While it runs, it needs sound memory outside the region, for copies of the free space and a list of the blocks, pages and flaws.

## What's proved and what's tested
The compiler proves the claims in badheap.stet for every input. They're about a *sound* heap: its bookkeeping reads as it was written or not at all, no byte has two owners, and none is wasted. A new heap is sound, and every call keeps it so, with two exceptions. One is a call that fails with `BookkeepingLost`. The other is a new fault that makes a word of bookkeeping pass for another. Nothing is proved of the heap after either, or about a call that panics or never ends.

A call is *refused* if it fails with a `Problem`. One that fails with `BookkeepingLost` may be half done, so a block may already have its new size. A byte is *known* to be bad if the heap has it on record. That it really is bad isn't proved, and the record can take in the other 15 bytes of a bad byte's cell.

### Proved
- **Bookkeeping avoids known bad bytes.** No page is placed on a byte in `known_bad`, or on one that was known to be bad when the call began. That it also avoids those found during the same call is only tested.
- **A block gets no more known flaws than it allowed,** and a strict one gets none, when it's allocated and when it's moved. It only grows over a known flaw if it then has no more than it allowed.
- **A flawed hole comes before a perfect one.** `allocate` only gives a perfect place if each free hole that was known to be flawed has too many flaws, or went to bookkeeping in that call. The same goes for `relocate`, whatever was proposed. The rule is only tested for a move that's made while a page is stranded, and for the homes that a report proposes.
- **Testing leaves every byte of every live block as it was.** Nor does any other call, apart from `simulate_fault`, change or move a block that it wasn't given.
- **A refused call leaves every block's address, size, allowance and bytes as they were.** It may still add known faults, even in the block that it was given, and use free space to record them.
- **A freed block is gone,** a written one stays where it is, and a moved one keeps its size and its allowance.
- **A resized block has the size that was asked for,** and keeps its address, its allowance and the bytes that fit. Asking for the size that it has changes nothing.
- **A live block can always shrink,** and is only refused a larger size if a further cell isn't free, or an added byte is known to be bad by the end of the call. That a tolerant block does grow over the flaws that it allows is only tested.
- **`allocate` doesn't refuse a block while the free space has room** for it and its record, counting the faults that the call itself finds. That a new page of records waits until the others are full is only tested.
- **A freed block's handle never names a block again,** and no call succeeds with it. That they fail with `unknown_block` in particular is only tested.
- **No memory goes missing.** Every byte of a whole cell is free, a block's or a page's, and every page of records holds a live block's record. That `free_bytes` counts them rightly is only tested.
- **A call that leaves a page stranded has taken no new page for fault details.** That each failing page counts as stranded until it moves, and that details are kept where there's room for both, are only tested.
- **No plan moves a block that must stay, or moves one twice.** It only moves live blocks, and a live block's plan ends with a move of that block.
- **Planning changes nothing.** `plan_room` is only given the heap to read, which the compiler enforces.
- **A bad byte isn't forgotten.** Those in `known_bad` or given to `report_faults` become known, a known one stays so, and `known_faults` and `flaws` list them.
- **A write to a word of bookkeeping that doesn't hold leaves that word as it was.** That a call which stops the heap leaves its blocks readable is only tested.
- **A march finds exactly the stuck bits** in the stretch that it's given, and changes no byte outside it.

### Checked on every call
Four rules are checked as the heap runs, even if it isn't sound. A stretch that's marched as free is free in the map, no cell is handed out twice, a block's new place has no more flaws on record than it allows, and a word of bookkeeping reads back as it was written.

### Only tested
The tests compare placement with trying every address, planning with trying every stretch, and the whole heap with a plain model while bits fail at random. They check these rules, which aren't proved:
- Steps are small, and a pass ends and covers the region. The faults that a march, a write or a checksum finds are recorded, and no sound cell is blamed.
- No sound byte is blamed for want of room that a call only tried.
- A write hides no damage in the bytes that it doesn't write, and the damage that it reports is only counted again as the limits above say.
- `free`, `read`, `write`, `relocate` and `report_faults` only refuse what they should.
- The reports list the right blocks and propose homes that suit, and `relocate` takes a proposal that suits.
- A block takes the lowest place, and finds it in time. A stranded page moves once there's room, and doesn't slow other calls meanwhile.
- A plan works when it's carried out, and is the one that the rules choose. There's only `no_room` if no stretch works.
- A block holds the right bytes after it's allocated, written or moved, and in the part that a resize adds.
- A resize doesn't count as damage or hide any, and a suspect block stays so.
- The error correction survives the damage that's given above, and `BookkeepingLost` only comes after worse.

## Working on the heap
To check a change, run `stet prove --thorough` and then `stet test --thorough --scripts`. NOTES.md has the rules that it must keep.

| Where | What's there |
|-|-|
| badheap.stet | It has the public calls and their claims. |
| src/heap/ | These files do the work of those calls, and terms.stet defines the words of the claims. |
| src/arena.stet, src/arena/ | The arena owns the region. It records faults, and finds places for pages and blocks. |
| src/upkeep.stet | It keeps a block's checksum up with each change to the block. |
| The rest of src/ | Each module says what it's for, and has its own tests beside it. The lemmas are in src/proofs/. |
| tests/ | It has the heap's tests, by subject. drawn.tests compares random heaps with the two models. |
| test/, speed/, support/ | The scripts in test/ try large regions, and one runs the timed checks in speed/. They share support/. |
