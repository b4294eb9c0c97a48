# Notes

## Open questions
- **How can a fault affect a block, if only free space is marched?** The spec doesn't say. We find such faults in three ways: a write is read back, testing reads each live block against a checksum, and the caller can report an address.
- **Is a flaw a bit or a byte?** We count bad bytes. Two stuck bits in one byte are one flaw.
- **What's a suitable flawed hole?** We take it to be any free place that would give the block at least one known flaw, and no more than it allows.

## Rules that must always hold
1. Bookkeeping and strict blocks are never placed on known bad bytes.
2. A tolerant block receives no more known flaws than it allowed.
3. A tolerant block takes a suitable flawed hole before a perfect one.
4. Testing never writes into a live block, and goes in small steps.
5. A newly found fault names the block that it affects, and a proposed home suits that block.
6. No byte has two owners, and a block isn't refused while there's room for it and its record.
7. The heap never acts on damaged bookkeeping: it corrects it, or stops and says so.
