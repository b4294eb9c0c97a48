# Reviews

## 2027-01-08, at 8da13bb
Two bugs. Neither loses a block's data or breaks a rule of SPEC.md.

**Tried,** through callers that aren't committed:
- 100,000 random heaps of 1 to 10 KB, with up to 500 actions each, mixing resizes, partial writes, moves, plans, test steps and new faults. Each was checked against the bits that were really stuck. No damage was hidden, no sound cell was blamed, no block was given too many flaws, no memory went missing, and every plan that met no new fault worked (89,038 plans had several moves).
- Every region of under 1,300 bytes, sizes and allowances up to 2^56, and the extreme offsets, addresses and budget.
- The same call with one argument changed, which showed both bugs.
- Times for growing, shrinking, planning and reporting, and for allocating in a failed bank, in regions of up to 256 MiB.
- The gaps that README.md and NOTES.md name, which are listed below.

### Bugs
**1. A refused resize marks sound bytes as bad for good, so a size that fitted before is refused too.**
```stet
var heap = Heap(Region(65_536))
log = heap.allocate(40_000, :tolerates(3))
heap.simulate_fault(40_500, 0, :one)
heap.resize(log, 40_000 + heap.free_bytes()) catch Problem.no_room {}
heap.resize(log, 41_000)
```
- **Right:** the last call succeeds, and `known_faults()` is `[40500]`, as happens without the first resize. One byte is bad, and the log allows three. NOTES.md only counts a whole cell as bad if no page can be found for its details, and 22,272 bytes are free both before and after the refused call.
- **Seen:** 40496 to 40511 are all known bad, and the last call is `no_room`. It still is after a pass of testing.

A first size of 62,081 does it too, and 62,080 doesn't. With 20 stuck bits in the free space, one such resize of a strict block left 320 known faults. A refused `allocate(62_464, :tolerates(3))` in the empty heap also blames those 16 bytes, with 62,464 free.

**2. A move reports a stuck bit again after a write to part of the block has reported it.**
```stet
var heap = Heap(Region(2048))
block = heap.allocate(100)
heap.simulate_fault(5, 3, :one)
_ = heap.write(block, List.filled(99, u8(7)))  // This reports byte 5, and advises a move to 112.
report = heap.relocate(block)
```
- **Right:** an empty report, as there is if the write has 100 bytes. NOTES.md says, "A stuck bit that disagrees with a write is reported by that write. A later move doesn't report it again."
- **Seen:** the report lists the block, with no flaws and the advice `:stay`. README.md's example takes that for a "bad move".

It can also list a block that's intact. Stick bit 0 instead, and write 100 sevens in two halves. Both writes hold, and the moved block has 100 sevens, but the move lists it.

### For the owner to decide
README.md or NOTES.md allows each of these, but each could hurt a user. Regions are of 2,048 bytes unless a size is given.
1. **Trimming a log often takes minutes,** since each shrink reads the whole block. In 32 MiB, growing a log by 256 bytes and handing back 156, until it had 16 MiB, took 308 s. Only growing, 100 bytes at a time, reaches 128 MiB in 0.8 s.
2. **A refused resize can leave a healthy strict block needing to move, with nowhere to go.** Allocate 1,655 bytes, stick a bit of byte 1660 at one, and resize to 1,664. It's `no_room`, the sound bytes 1648 to 1654 become the block's flaws, and testing lists it with `:no_room`.
3. **A resize that fails with `BookkeepingLost` may have happened.** Allocate 200 bytes, stick bits 0 to 3 of bytes 1856 and 1857 at one, and resize to 20. It fails, and `read` then gives only 20 bytes to save. Does rule 15, on refused resizes, cover that?
4. **Damage that's cut off can make a block suspect.** Fill 200 bytes with sevens, stick bit 0 of bytes 150 and 160 at zero, and resize to 20. A pass finds both faults in free space, and still tells the intact block to move.
5. **A fault that a block tolerates can stop it growing.** Allocate 1,460 bytes with `:tolerates(3)`, stick a bit of byte 1465 at one, and resize to 1,480. The fault's details take the free cells, and it's `no_room`.
6. **Growth over free cells is refused at a known bad byte,** though the ticket doesn't say so. With byte 150 bad, a strict block at 0 grows to 150 and not to 151. SPEC.md supports that.
7. **An untested failed bank under the pages turns one flaw into 16.** In 65,536 bytes, allocate 4,096 with `:tolerates(3)`, stick a bit in each byte from 60000 to 62271, and report byte 100. The search for a page gives up with 58,176 bytes free, so bytes 96 to 111 are bad for good and the block is told to move.
8. **Two calls slow down with the square of the flaws.** Reporting 93,952 faults that affect 14,620 tolerant blocks took 33 s in 128 MiB. Growing a tolerant log to 128 MiB over 32,768 flaws took 16 s, against 0.8 s over two, and README.md doesn't give that limit.
9. **A word of bookkeeping that passes for another gives wrong data with no warning.** With all 96 bits of a record's address word stuck to a valid pattern, `read` returned another block's bytes. README.md puts the chance at two scrambled words in a million.

These still happen, and the owner has already accepted them: a strict block lands on a suspect block's old place, a dead spare word stops the heap, and another heap's handle reads a different block.

## 2027-01-08, at f30f7a3
Two more bugs, both of time. The code is the same as above, so that review's findings still stand.

**Tried,** where that review didn't look, from a separate program that added the package. None of these showed a bug but the last:
- README.md's examples and the demo, handles as keys of a map, and writing a block or the known faults back into the heap.
- 200,000 random heaps of up to 70 KB whose caller follows each report. Each fault was reported once, and none of 421,550 advised moves was refused without a new fault.
- Saving the blocks of the 93,942 of those that stopped with `BookkeepingLost`, and starting new heaps from `known_faults`. No read gave another block's bytes, and no fault was forgotten.
- 17,220 plans for a live block in 16 to 127 KiB, with up to 40 allowances. Each matched a separate model of NOTES.md's rules, and worked.
- A copy of the error-correcting code, with every error of three or four bits, of two bytes, or of one bit position in a word. None passes for a correctable one.
- Times for small blocks in a failed bank, for writing in pieces, and with many stranded pages, in up to 1 GiB.

### Bugs
**1. One small tolerant allocation takes minutes to get past a failed bank that hasn't been tested.** Here a data line is stuck in the lower of two chips.
```stet
size = 256 << 20
var heap = Heap(Region(size))
for address in 0..size / 2 by 4 { heap.simulate_fault(address, 0, :one) }
_ = heap.allocate(64, :tolerates(3))
```
- **Right:** seconds. NOTES.md says that this costs "as much as a few passes". A whole pass and then the same call take 9.6 s together, and a strict block takes 9.5 s. Both end at the same address.
- **Seen:** 202 s, or about 21 passes. It grows faster than the region: 7.6 s in 32 MiB, and 58 s in 128 MiB. Smaller blocks are worse, and 16 bytes took 99 s in 128 MiB.

**2. Every test step slows down with the number of stranded pages, so a pass that finds nothing new takes minutes.** Here the heap is full when the bank under its bookkeeping starts to fail.
```stet
var heap = Heap(Region(1 << 30))
_ = heap.allocate(heap.free_bytes() - 192)
for page in heap.page_addresses() { heap.simulate_fault(page, 0, :one) }
while heap.passes() < 2 { _ = heap.test_step() }
```
- **Right:** about a second for the second pass, as before the faults (0.9 s), or when the pages had room to move (0.8 s). SPEC.md asks for small steps, and README.md gives 2 µs. These have no fault to record, no block to list and no free byte to try.
- **Seen:** 266 s for that pass, or 240 µs a step, and 9 s in 256 MiB. With 256 MiB full of 16-byte blocks, and a bit stuck in every 128th byte, a pass took 351 s in place of 0.4 s.

### For the owner to decide
README.md or NOTES.md allows each of these, but each could hurt a user. The numbers go on from the list above.

10. **Each move can add to a tolerant block's damage, past what it allows.** In 4,096 bytes, stick bit 0 of bytes 100 to 102 and 1100 to 1102 at zero, and run a pass. Fill 208 bytes that tolerate 3 with sevens, and relocate them. Six bytes are wrong, `flaws` has three, and the advice is `:stay`. A plan may move any such block to make room for another.
11. **A failed write or move can make a readable block unreadable,** so it can't be saved. In 2,048 bytes, allocate 100, and stick bits 0 to 2 of bytes 1712 and 1713 at zero. It reads well. Writing 99 thirteens fails with `BookkeepingLost`, and then so do `read` and `address`, though only its checksum's word failed.
12. **A known dead bank slows every tolerant allocation for good.** With the lowest 4 MiB of 16 dead and tested, 30,000 blocks of 256 bytes took 183 s with `:tolerates(3)`, and 0.03 s if strict.
13. **Writing a flawed block in pieces takes time by the square of its size,** and README.md doesn't give that limit. A tolerant block of 64 MiB, with a flaw in each KiB, took 221 s in writes of 256 bytes, and 0.3 s in one.
14. **Gap 7 doesn't need a failed bank.** In 1 MiB with one random byte in 250 stuck, which is within README.md's limit, a pass blamed 253 to 1,228 sound bytes, with 800 KB free. Nor does it need eight bad places for one page. In 65,536 bytes, stick a bit at 61050, 61200, 61350, 61500, 61800, 61950, 62100 and 62300, and report byte 100. Two pages meet four bad places each, and 120 sound bytes are blamed.
15. **A few small blocks can keep any large one out, even with a plan.** In 65,536 bytes, allocate 780 of one byte, and keep every 60th. With 13 bytes in use and 59,760 free, a plan for 13,000 is `no_room`, since pages of records don't move.
16. **Planning can take minutes on an ordinary heap.** With 190,000 random blocks of up to 200 bytes, 5,000 faults and 3 MB free in 41 MB, a plan for a tolerant block of 827 KB took 154 s to fail with `no_room`.
