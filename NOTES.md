# Notes
README.md explains the words that are used here.

## Rules that must always hold
1. Bookkeeping and strict blocks are never placed on known bad bytes.
2. A tolerant block receives no more known flaws than it allowed, and takes a suitable flawed hole before a perfect one.
3. Testing never writes into a live block, and goes in small steps. A pass ends, however the heap is used between them.
4. A newly found fault names the block that it affects, and a proposed home suits that block.
5. Every usable byte is just one of free, a block's or a page's, and every page of records holds a live block's record.
6. A block isn't refused while there's room for it and its record.
7. A freed block's handle never names a block again.
8. The heap never acts on damaged bookkeeping: it corrects it, or stops and says so. A call that stops it leaves every readable block readable, apart from one that it was freeing, and a read never gives another block's bytes.
9. No call leaves a page stranded for want of room that it gave to fault details.
10. No sound byte counts as bad for want of room that the call tried and then gave back.
11. A write never hides damage in the bytes that it doesn't write.
12. A resize never moves the block, and changes neither the bytes that it keeps nor any other block. A refused one leaves the block's size and contents as they were. One that fails with `BookkeepingLost` isn't refused, and may have happened.
13. A plan that's carried out at once and in order, and meets no new fault, works: each block lands at its planned address, and then the new block is accepted, or a stranded page has moved if the plan cleared a site for one.
14. No plan moves a block that must stay, or moves one twice.
15. Planning changes nothing that a caller can see, including later reports and the progress of testing.

## Other rules
### Placing and moving
- A block takes the lowest place that suits it and leaves room for its record, and a page takes the highest that's left. A flawed hole suits if it would give the block at least one known flaw, and no more than it allows. If none leaves room for the record, the block takes a perfect place.
- Placement counts the flaws in all of a block's cells. After that, only those inside its size affect it.
- A proposed address suits if it's aligned, free and within the block's allowance. A new home never overlaps the old one, so a block needs as much room again to move.
- Filling a block's new place may uncover faults. If that makes a tolerant block turn down two places or more, the call also marches the free space around them, further each time, and further if many cells are flawed. Getting a small one past an untested failed bank takes at most three times as long as a pass and then the same call.

### Reports and testing
- Each bad byte is in one report's `new_faults`, apart from those in `known_bad`. One that an allocation, a resize or a free finds is in the next report. That doesn't list a block for a flaw that was found as it was allocated or resized, though `flaws` shows it.
- A stuck bit that disagrees with a write is reported by that write. Later calls don't count that damage again if the write was of the whole block, or if it found a new fault and no other byte had changed unnoticed. A fault that an allocation or a growth found isn't new to a write, even if the write's report is the first to give it.
- A step records its faults as it ends, so one that fails with `BookkeepingLost` may not have recorded them.

### Pages
- A step that has faults to record, or pages to move, also marches the places for those pages, beyond its budget.
- The search for a stranded page's place, or for a page of details, gives up after eight bad places a page. The search for a page of records has no such limit.
- A stranded page tries again at each free, shrink, move, step and reported fault. It also gets any place that's found for fault details, so a write, an allocation or a growth that meets a fault may move it. If its last search gave up, it may be stranded while there's room, and the plan for bookkeeping is then empty.
- However many pages are stranded, a pass that finds nothing new and lists no block takes at most three times as long as before they failed.
- Room that an allocation, a growth or a move only tried is room for details, once the block and its record have what they keep. The place that a block moves from isn't. If details get some, a new or moving block's place is chosen again. A search for a page that gave up is only made again if that room is above the last place that it tried.

### Resizing
- A block that already has too many flaws can grow over sound bytes, and a flaw past its new size doesn't count, even in a further cell.
- A resize isn't damage and hides none in the bytes that are kept, and a block that's resized partway through its test is still tested in that pass. If just one byte had changed and a shrink cuts it off, it becomes a known fault, and the block isn't listed for it.
- The details of a fault that a growing block finds may take the further cells, if it's in the block's own last cell, or if the block can't put up with the whole cell. The resize is then `no_room`.
- If a resize finds a fault in the block's last cell and there's no page for its details, the bytes that it keeps there count as bad too. Testing then lists the block if it has to move.

### Plans
- A request for a plan fails with `unknown_block` if it has a freed handle, then with `BookkeepingLost` if the heap has stopped, and only then with `no_room`. A dead word that planning meets fails that call, but doesn't stop the heap.
- A plan's site has as many cells as are wanted, and no more known flaws than are allowed. It starts at 0, or right after a block's cells, a page or a flawed cell. It's within the usable region, and overlaps no page, no suspect block, no block that must stay, and not the block that the room is for. If a new block's record needs a page, each site is also tried with the next 192 bytes, if they have no known flaw and overlap none of those.
- A site's blocks move once each: the least tolerant first, then the one with more bytes, then the lower. Each goes where a new block would if none of the site were free, counting room that earlier moves left. It needs no room for a record.
- A site works if each of its blocks has such a place, `relocate` would take that place, and there's then room for what was asked, with its record if it's new.
- In a plan for a block, no move that clears the site may leave room for a stranded page, even room that was there before. In a plan for bookkeeping, a stranded page may take room partway through. The rest of the site is still cleared, counting the room that the page took and left.
- Of the sites that work and move the fewest cells, a plan takes the lowest, and then the shorter.
