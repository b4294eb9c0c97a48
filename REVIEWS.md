# Reviews

## 2027-01-08, at 8da13bb
Two bugs. Neither loses a block's data or breaks a rule of SPEC.md.

**Tried,** through callers that aren't committed:
- 100,000 random heaps of 1 to 10 KB, with up to 500 actions each, mixing resizes, partial writes, moves, plans, test steps and new faults. Each was checked against the bits that were really stuck. No damage was hidden, no sound cell was blamed, no block was given too many flaws, no memory went missing, and every plan that met no new fault worked (89,038 plans had several moves).
- Every region of under 1,300 bytes, sizes and allowances up to 2^56, and the extreme offsets, addresses and budget.
- The same call with one argument changed, which showed both bugs.
- Times for growing, shrinking, planning and reporting, and for allocating in a failed bank, in regions of up to 256 MiB.
- The gaps that README.md and NOTES.md name, which are listed below.

### Bugs
**1. A refused resize marks sound bytes as bad for good, so a size that fitted before is refused too.**
```stet
var heap = Heap(Region(65_536))
log = heap.allocate(40_000, :tolerates(3))
heap.simulate_fault(40_500, 0, :one)
heap.resize(log, 40_000 + heap.free_bytes()) catch Problem.no_room {}
heap.resize(log, 41_000)
```
- **Right:** the last call succeeds, and `known_faults()` is `[40500]`, as happens without the first resize. One byte is bad, and the log allows three. NOTES.md only counts a whole cell as bad if no page can be found for its details, and 22,272 bytes are free both before and after the refused call.
- **Seen:** 40496 to 40511 are all known bad, and the last call is `no_room`. It still is after a pass of testing.

A first size of 62,081 does it too, and 62,080 doesn't. With 20 stuck bits in the free space, one such resize of a strict block left 320 known faults. A refused `allocate(62_464, :tolerates(3))` in the empty heap also blames those 16 bytes, with 62,464 free.

**2. A move reports a stuck bit again after a write to part of the block has reported it.**
```stet
var heap = Heap(Region(2048))
block = heap.allocate(100)
heap.simulate_fault(5, 3, :one)
_ = heap.write(block, List.filled(99, u8(7)))  // This reports byte 5, and advises a move to 112.
report = heap.relocate(block)
```
- **Right:** an empty report, as there is if the write has 100 bytes. NOTES.md says, "A stuck bit that disagrees with a write is reported by that write. A later move doesn't report it again."
- **Seen:** the report lists the block, with no flaws and the advice `:stay`. README.md's example takes that for a "bad move".

It can also list a block that's intact. Stick bit 0 instead, and write 100 sevens in two halves. Both writes hold, and the moved block has 100 sevens, but the move lists it.

### For the owner to decide
README.md or NOTES.md allows each of these, but each could hurt a user. Regions are of 2,048 bytes unless a size is given.
1. **Trimming a log often takes minutes,** since each shrink reads the whole block. In 32 MiB, growing a log by 256 bytes and handing back 156, until it had 16 MiB, took 308 s. Only growing, 100 bytes at a time, reaches 128 MiB in 0.8 s.
2. **A refused resize can leave a healthy strict block needing to move, with nowhere to go.** Allocate 1,655 bytes, stick a bit of byte 1660 at one, and resize to 1,664. It's `no_room`, the sound bytes 1648 to 1654 become the block's flaws, and testing lists it with `:no_room`.
3. **A resize that fails with `BookkeepingLost` may have happened.** Allocate 200 bytes, stick bits 0 to 3 of bytes 1856 and 1857 at one, and resize to 20. It fails, and `read` then gives only 20 bytes to save. Does rule 15, on refused resizes, cover that?
4. **Damage that's cut off can make a block suspect.** Fill 200 bytes with sevens, stick bit 0 of bytes 150 and 160 at zero, and resize to 20. A pass finds both faults in free space, and still tells the intact block to move.
5. **A fault that a block tolerates can stop it growing.** Allocate 1,460 bytes with `:tolerates(3)`, stick a bit of byte 1465 at one, and resize to 1,480. The fault's details take the free cells, and it's `no_room`.
6. **Growth over free cells is refused at a known bad byte,** though the ticket doesn't say so. With byte 150 bad, a strict block at 0 grows to 150 and not to 151. SPEC.md supports that.
7. **An untested failed bank under the pages turns one flaw into 16.** In 65,536 bytes, allocate 4,096 with `:tolerates(3)`, stick a bit in each byte from 60000 to 62271, and report byte 100. The search for a page gives up with 58,176 bytes free, so bytes 96 to 111 are bad for good and the block is told to move.
8. **Two calls slow down with the square of the flaws.** Reporting 93,952 faults that affect 14,620 tolerant blocks took 33 s in 128 MiB. Growing a tolerant log to 128 MiB over 32,768 flaws took 16 s, against 0.8 s over two, and README.md doesn't give that limit.
9. **A word of bookkeeping that passes for another gives wrong data with no warning.** With all 96 bits of a record's address word stuck to a valid pattern, `read` returned another block's bytes. README.md puts the chance at two scrambled words in a million.

These still happen, and the owner has already accepted them: a strict block lands on a suspect block's old place, a dead spare word stops the heap, and another heap's handle reads a different block.
