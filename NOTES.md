# Notes

## Open questions
- **Does "none may have to look through all the records" cover `report_faults` and `plan_moves`?** We take it to be about taking and giving back pages. Those two calls still read every record to find their blocks. Sparing them would take an index by address, and more bookkeeping for each block.

## Rules that must always hold
1. Bookkeeping and strict blocks are never placed on known bad bytes.
2. A tolerant block receives no more known flaws than it allowed.
3. A tolerant block takes a suitable flawed hole before a perfect one.
4. Testing never writes into a live block, and goes in small steps. A pass ends, however the heap is used between them.
5. A newly found fault names the block that it affects, and a proposed home suits that block.
6. No byte has two owners, and a block isn't refused while there's room for it and its record.
7. The heap never acts on damaged bookkeeping: it corrects it, or stops and says so.
8. Every page of records holds a live block's record, and every usable byte is free, a block's or a page's.
9. A freed block's handle never names a block again.
10. No call leaves a page stranded for want of room that it gave to fault details.

## Other rules
- A fault in a live block is found in three ways: a write is read back, testing reads the block against a checksum, and the caller can report an address.
- A flaw is a bad byte, so two stuck bits in one byte are one flaw.
- A suitable flawed hole is any free place that would give the block at least one known flaw, and no more than it allows. One that would leave no room for the block's own record doesn't suit, so the block then takes a perfect place and isn't refused.
- A new page of records is taken only when every record on the others is in use.
- Memory goes out in cells of 16 bytes, and an empty block takes one. Bytes after the region's last whole cell aren't used or tested.
- A block takes the lowest place that suits it and leaves room for its record. A page of bookkeeping takes the highest that's left.
- Placement counts the flaws in all of a block's cells. After that, only those inside its size affect it.
- A byte that's known to be bad stays so, even if it later passes a march.
- If no page can be found to record which byte of a cell failed, all 16 count as bad and are reported. A failing page gets room first, and where there's room for both, only the bad byte counts.
- Each bad byte is in one report's `new_faults`, apart from those in `known_bad`. One that's found by a call that returns no report is in the next.
- A stuck bit in a live block isn't noticed while it agrees with the data.
- A suspect block stays so until it moves, even if all of it is written again.
- A stuck bit that disagrees with a write is reported by that write. A later move doesn't report it again.
- A step records its faults as it ends, so one that fails with `BookkeepingLost` may not have recorded them.
- A step that has faults to record, or bookkeeping to move, also marches the places for those pages, beyond its budget. Each search stops after eight bad places a page.
- Filling a block's new place may uncover faults. If that makes a tolerant block turn down two places or more, the call also marches the free space around them, which can cost as much as a few passes.
- A flaw that's found as a block is allocated is in the next report's `new_faults`, but doesn't list the block. `flaws` shows it.
- Bookkeeping whose memory fails stays there if it has nowhere to go, and tries again at each free, move, step and reported fault. It also gets any place that's found for fault details, so a write or an allocation that meets a fault may move it.
- Proposed homes aren't reserved, so those of different reports may overlap. `relocate` takes any proposed address that's aligned, free and within the block's allowance, unless it's perfect and a flawed hole suits the block.
- A new home never overlaps the old one, so a block needs as much room again to move.
