// Writing to a block.
part of badheap

fn Heap.write_block(edit self, block: Block, bytes: [u8], offset: Int) -> Report {
  spec before = old self
  spec applies = before.is_valid()
  claim if applies and not fails BookkeepingLost {
    @follows(before, block) and @arena.puts_stranded_first(before.arena)
  }

  claim if applies and fails Problem { @keeps_blocks_of(before, none) }
  claim if applies and succeeds { before.has(block) and @keeps_place_of(before, block) }

  var record = @record(block)
  if not 0 <= offset <= record.size - bytes.size { fail Problem.out_of_range }

  // The checksum is adjusted, since working it out again would hide damage in the rest of the
  // block.
  address = record.address + offset
  replaced = @arena.bytes(address, bytes.size)
  @patrol.before_write(block, replaced, offset)
  rest = if bytes.size == record.size {
    Checksum {}
  } else {
    record.checksum.minus(Checksum.of(replaced, offset))
  }

  failed = @arena.write(address, bytes)
  stored = @arena.bytes(address, bytes.size)
  @patrol.after_write(block, stored, offset)
  record.checksum = rest.plus(Checksum.of(stored, offset))
  if bytes.size < record.size and @is_damage_among(failed, record) {
    whole = @arena.bytes(record.address, record.size)
    record.checksum = Checksum.of(whole)
    @patrol.reread(block, whole)
  }

  spec written = self
  @table.update(edit @arena.ledger, block, record)
  spec updated = self
  proof if applies { arenas.only_table_changed(written.arena, @arena) }
  @arena.record(failed)
  outcome = if failed.is_empty() { @report([]) } else { @report([block]) }
  proof if applies { only_block_written(before, written, updated, self, block) }
  outcome
}

// Whether just one of the block's bytes has changed unnoticed, and it's among those that a write is
// about to report. That takes a read of the whole block, so it only looks if one of them is new.
fn Heap.is_damage_among(self, failed: [Int], record: Record) -> Bool {
  if @arena.are_known_bad(failed) { return false }

  found = Checksum.of(@arena.bytes(record.address, record.size))
  diagnose(found, record.checksum, record.size) is :one_byte(offset)
    and failed.has(record.address + offset)
}
