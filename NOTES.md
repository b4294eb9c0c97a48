# Notes

## Rules that must always hold
1. Bookkeeping and strict blocks are never placed on known bad bytes.
2. A tolerant block receives no more known flaws than it allowed.
3. A tolerant block takes a suitable flawed hole before a perfect one.
4. Testing never writes into a live block, and goes in small steps. A pass ends, however the heap is used between them.
5. A newly found fault names the block that it affects, and a proposed home suits that block.
6. No byte has two owners, and a block isn't refused while there's room for it and its record.
7. The heap never acts on damaged bookkeeping: it corrects it, or stops and says so.
8. Every page of records holds a live block's record, and every usable byte is free, a block's or a page's.
9. A freed block's handle never names a block again.
10. No call leaves a page stranded for want of room that it gave to fault details.
11. A plan that's carried out at once and in order, and meets no new fault, works: each block lands at its planned address, and then the new block is accepted, or a stranded page has moved if the plan cleared a site for one.
12. No plan moves a block that must stay, or moves one twice.
13. Planning changes nothing that a caller can see, including later reports and the progress of testing.
14. A resize never moves the block, and changes neither the bytes that it keeps nor any other block.
15. A refused resize leaves the block's size and contents as they were. One that fails with `BookkeepingLost` isn't refused, and may have happened.
16. A call that stops the heap leaves every readable block readable, apart from one that it was freeing. A read never gives another block's bytes.
17. No sound byte counts as bad for want of room that the call tried and then gave back.
18. A write never hides damage in the bytes that it doesn't write.

## Other rules
- A fault in a live block is found in three ways: a write is read back, testing reads the block against a checksum, and the caller can report an address.
- A flaw is a bad byte, so two stuck bits in one byte are one flaw.
- A suitable flawed hole is any free place that would give the block at least one known flaw, and no more than it allows. One that would leave no room for the block's own record doesn't suit, so the block then takes a perfect place and isn't refused.
- A new page of records is taken only when every record on the others is in use.
- Memory goes out in cells of 16 bytes, and an empty block takes one. Bytes after the region's last whole cell aren't used or tested.
- A block takes the lowest place that suits it and leaves room for its record. A page of bookkeeping takes the highest that's left.
- Placement counts the flaws in all of a block's cells. After that, only those inside its size affect it.
- A byte that's known to be bad stays so, even if it later passes a march.
- If no page can be found to record which byte of a cell failed, all 16 count as bad and are reported. A failing page gets room first, and where there's room for both, only the bad byte counts.
- Room that an allocation, a growth or a move only tried is room for details, once the block and its record have what they keep. The place that a block moves from isn't. If details get some, a new or moving block's place is chosen again. A search for a page that gave up is only made again if that room is above the last place that it tried.
- Each bad byte is in one report's `new_faults`, apart from those in `known_bad`. One that's found by a call that returns no report is in the next.
- A stuck bit in a live block isn't noticed while it agrees with the data.
- A suspect block stays so until it moves, even if it's resized or all of it is written again.
- A stuck bit that disagrees with a write is reported by that write. Later calls don't count that damage again if the write was of the whole block, or if it found a new fault and no other byte had changed unnoticed. A fault that an allocation or a growth found isn't new to a write, even if the write's report is the first to give it.
- A step records its faults as it ends, so one that fails with `BookkeepingLost` may not have recorded them.
- A step that has faults to record, or bookkeeping to move, also marches the places for those pages, beyond its budget. Each search stops after eight bad places a page.
- Filling a block's new place may uncover faults. If that makes a tolerant block turn down two places or more, the call also marches the free space around them, further each time, and further if many cells are flawed. Getting a small one past an untested failed bank takes at most three times as long as a pass and then the same call.
- A flaw that's found as a block is allocated or resized is in the next report's `new_faults`, but doesn't list the block. `flaws` shows it.
- Bookkeeping whose memory fails stays there if it has nowhere to go, and tries again at each free, shrink, move, step and reported fault. It also gets any place that's found for fault details, so a write, an allocation or a growth that meets a fault may move it.
- However many pages are stranded, a pass that finds nothing new and lists no block takes at most three times as long as before they failed.
- Proposed homes aren't reserved, so those of different reports may overlap. `relocate` takes any proposed address that's aligned, free and within the block's allowance, unless it's perfect and a flawed hole suits the block.
- A new home never overlaps the old one, so a block needs as much room again to move.
- A block that already has too many flaws can grow over sound bytes, and a flaw past its new size doesn't count, even in a further cell.
- A resize isn't damage, and hides none in the bytes that are kept, which testing reports as usual. If just one byte had changed and a shrink cuts it off, it becomes a known fault, and the block isn't listed for it.
- If a resize finds a fault in the block's last cell and there's no page for its details, the bytes that it keeps there count as bad too. Testing then lists the block if it has to move.
- The details of a fault that a growing block finds may take the further cells, if it's in the block's own last cell, or if the block can't put up with the whole cell. The resize is then `no_room`.
- A block that's resized partway through its test is still tested in that pass.
- A plan's site has as many cells as are wanted, and no more known flaws than are allowed. It starts at 0, or right after a block's cells, a page or a flawed cell. It's within the usable region, and overlaps no page, no suspect block, no block that must stay, and not the block that the room is for.
- If a new block's record needs a page, each site is also tried with the next 192 bytes, if they have no known flaw and overlap none of those.
- A site's blocks move once each: the least tolerant first, then the one with more bytes, then the lower. Each goes where a new block would if none of the site were free, counting room that earlier moves left. It needs no room for a record.
- A site works if each of its blocks has such a place, `relocate` would take that place, and there's then room for what was asked, with its record if it's new. In a plan for a block, no move that clears the site may leave room for a stranded page, even room that was there before.
- A stranded page may take room partway through a plan for bookkeeping. The rest of the site is still cleared, counting the room that the page took and left.
- Of the sites that work, a plan takes the one that moves the fewest cells, then the lowest, then the shorter.
- A request for a plan fails with `unknown_block` if it has a freed handle, then with `BookkeepingLost` if the heap has stopped, and only then with `no_room`. A dead word that planning meets fails that call, but doesn't stop the heap.
- A page may be stranded while there's room, if its last search gave up. The plan for bookkeeping is then empty, and the page tries again as usual.
