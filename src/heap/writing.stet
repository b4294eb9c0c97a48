// Writing to a block.
part of badheap

fn Heap.write_block(edit self, block: Block, bytes: [u8], offset: Int) -> Report {
  spec before = old self
  spec applies = before.is_valid()
  claim if applies and not fails BookkeepingLost {
    @follows(before, block) and @arena.puts_stranded_first(before.arena)
  }

  claim if applies and fails Problem { @keeps_blocks_of(before, none) }
  claim if applies and succeeds { before.has(block) and @keeps_place_of(before, block) }

  var record = @record(block)
  if not 0 <= offset <= record.size - bytes.size { fail Problem.out_of_range }

  var scanned = @patrol.scanned(block)
  faults = upkeep.write(edit @arena, edit record, edit scanned, bytes, offset)
  @patrol.after_write(block, scanned)

  spec written = self
  @table.update(edit @arena.ledger, block, record)
  spec updated = self
  proof if applies { arenas.only_table_changed(written.arena, @arena) }
  @arena.record(faults)
  outcome = if faults.is_empty() { @report([]) } else { @report([block]) }
  proof if applies { only_block_written(before, written, updated, self, block) }
  outcome
}
