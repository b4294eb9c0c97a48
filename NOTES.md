# Notes

## Open questions
- **How can a fault affect a block, if only free space is marched?** The spec doesn't say. We find such faults in three ways: a write is read back, testing reads each live block against a checksum, and the caller can report an address.
- **Is a flaw a bit or a byte?** We count bad bytes. Two stuck bits in one byte are one flaw.
- **What's a suitable flawed hole?** We take it to be any free place that would give the block at least one known flaw, and no more than it allows. A place that would leave no room for the block's own record doesn't suit it, so the block then takes a perfect one and isn't refused.

## Rules that must always hold
1. Bookkeeping and strict blocks are never placed on known bad bytes.
2. A tolerant block receives no more known flaws than it allowed.
3. A tolerant block takes a suitable flawed hole before a perfect one.
4. Testing never writes into a live block, and goes in small steps. A pass ends, however the heap is used between them.
5. A newly found fault names the block that it affects, and a proposed home suits that block.
6. No byte has two owners, and a block isn't refused while there's room for it and its record.
7. The heap never acts on damaged bookkeeping: it corrects it, or stops and says so.

## Other rules
- Memory goes out in cells of 16 bytes, and an empty block takes one. Bytes after the region's last whole cell aren't used or tested.
- A block takes the lowest place that suits it and leaves room for its record. A page of bookkeeping takes the highest that's left.
- Placement counts the flaws in all of a block's cells. After that, only those inside its size affect it.
- A byte that's known to be bad stays so, even if it later passes a march.
- If no page can be found to record which byte of a cell failed, all 16 count as bad and are reported.
- Each bad byte is in one report's `new_faults`, apart from those in `known_bad`. One that's found by a call that returns no report is in the next.
- A stuck bit in a live block isn't noticed while it agrees with the data.
- A suspect block stays so until it moves, even if all of it is written again.
- A stuck bit that disagrees with a write is reported by that write. A later move doesn't report it again.
- A step that has faults to record, or bookkeeping to move, also marches the places for those pages, beyond its budget. Each search stops after eight bad places a page.
- Bookkeeping whose memory fails stays there if it has nowhere to go, and tries again at each free, move, step and reported fault.
- Proposed homes aren't reserved, so those of different reports may overlap. `relocate` takes any proposed address that's aligned, free and within the block's allowance, unless it's perfect and a flawed hole suits the block.
- A new home never overlaps the old one, so a block needs as much room again to move.
- A `Block` isn't tied to its heap. Used with another, it may name a different block.
