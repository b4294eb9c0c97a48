# Notes

## Open questions
- **How can a fault affect a block, if only free space is marched?** The spec doesn't say. We find such faults in three ways: a write is read back, testing reads each live block against a checksum, and the caller can report an address.
- **Is a flaw a bit or a byte?** We count bad bytes. Two stuck bits in one byte are one flaw.
- **What's a suitable flawed hole?** We take it to be any free place that would give the block at least one known flaw, and no more than it allows. A place that would leave no room for the block's own record doesn't suit it, so the block then takes a perfect one and isn't refused.
- **May a step that lists a block take longer?** It finds the block's flaws and a home at once, beyond its budget, and again each pass until the block moves. That took 7 ms for a tolerant block among 16,000 free flaws. Steps could leave the homes to `plan_moves` instead.
- **Who gets the last perfect stretch?** Today the page that says which byte of a cell failed, even if a strict block or a failing page then has nowhere to go. Putting those first would condemn the whole cell, and 15 sound bytes with it.
- **Should the heap outlive a dead word that it doesn't use?** Two dead bytes in any word of a page stop it when they're met, even in a spare word. It could skip the spare ones, or keep a second copy of everything at twice the cost.
- **Should pages of records be given back?** They aren't, so 780 one-byte blocks that are all freed leave 12 KiB of 64 free. Giving them back needs another way to recognize stale handles.
- **Should a suspect block's old place be marched before it's reused?** It's free at once, so a strict block may land on its unlocated faults, and only learn of them from a write. Marching it would make `free` and `relocate` slow on a large block.
- **Should known flaws make a block suspect?** If two of its bytes change between scans, it's told to move, even if a partial write or the caller has located both and it tolerates them. The checksum can't rule out a third. Letting it stay would risk that one going unreported.
- **Should a `Block` be tied to its heap?** It isn't, so with another heap it may name a different block. Each heap would need an id, from the caller or a port.

## Rules that must always hold
1. Bookkeeping and strict blocks are never placed on known bad bytes.
2. A tolerant block receives no more known flaws than it allowed.
3. A tolerant block takes a suitable flawed hole before a perfect one.
4. Testing never writes into a live block, and goes in small steps. A pass ends, however the heap is used between them.
5. A newly found fault names the block that it affects, and a proposed home suits that block.
6. No byte has two owners, and a block isn't refused while there's room for it and its record.
7. The heap never acts on damaged bookkeeping: it corrects it, or stops and says so.

## Other rules
- Memory goes out in cells of 16 bytes, and an empty block takes one. Bytes after the region's last whole cell aren't used or tested.
- A block takes the lowest place that suits it and leaves room for its record. A page of bookkeeping takes the highest that's left.
- Placement counts the flaws in all of a block's cells. After that, only those inside its size affect it.
- A byte that's known to be bad stays so, even if it later passes a march.
- If no page can be found to record which byte of a cell failed, all 16 count as bad and are reported.
- Each bad byte is in one report's `new_faults`, apart from those in `known_bad`. One that's found by a call that returns no report is in the next.
- A stuck bit in a live block isn't noticed while it agrees with the data.
- A suspect block stays so until it moves, even if all of it is written again.
- A stuck bit that disagrees with a write is reported by that write. A later move doesn't report it again.
- A step that has faults to record, or bookkeeping to move, also marches the places for those pages, beyond its budget. Each search stops after eight bad places a page.
- Filling a block's new place may uncover faults. If that makes a tolerant block turn down two places or more, the call also marches the free space around them, which can cost as much as a few passes.
- A flaw that's found as a block is allocated is in the next report's `new_faults`, but doesn't list the block. `flaws` shows it.
- Bookkeeping whose memory fails stays there if it has nowhere to go, and tries again at each free, move, step and reported fault.
- Proposed homes aren't reserved, so those of different reports may overlap. `relocate` takes any proposed address that's aligned, free and within the block's allowance, unless it's perfect and a flawed hole suits the block.
- A new home never overlaps the old one, so a block needs as much room again to move.
