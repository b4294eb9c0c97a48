// The calls that look for damaged blocks, and report them.
part of badheap

fn Heap.take_step(edit self, budget: Budget) -> Report {
  spec before = old self
  claim if succeeds and before.is_valid() {
    @follows(before, none) and @arena.puts_stranded_first(before.arena)
  }

  damaged = @patrol.step(edit @arena, @table, budget)
  spec tested = @arena.ledger
  @arena.rescue_pages()
  outcome = @report(damaged)
  proof if before.is_valid() {
    blocks.entries_stay(@table, tested, @arena.ledger)
    only_tested(before, self)
  }

  outcome
}

// Records these bad bytes, and lists the owners of those that are new.
fn Heap.learn_faults(edit self, addresses: [Int]) -> Report {
  spec before = old self
  spec applies =
    before.is_valid() and arenas.are_in(addresses, 0, before.arena.ledger.region.bytes.size)
  claim if succeeds and applies {
    @follows(before, none)
      and @arena.puts_stranded_first(before.arena)
      and every address in addresses { @is_known_bad(address) }
  }

  earlier = @arena.unreported.size
  @arena.record_anywhere(addresses)
  @arena.rescue_pages()
  new_faults = @arena.unreported[earlier..].sorted()
  owners =
    @table.blocks_where(@arena.ledger, record => has_any(record.address, record.size, new_faults))
  outcome = @report(owners)
  proof if applies { only_spared(before, self) }
  outcome
}

fn Heap.report_unfit(edit self) -> Report {
  spec before = old self
  claim if succeeds and before.is_valid() {
    @follows(before, none) and @arena.puts_stranded_first(before.arena)
  }

  unfit = @table.blocks_where(@arena.ledger, record => report.is_unfit(@arena, record))
  outcome = @report(unfit)
  proof if before.is_valid() { only_spared(before, self) }
  outcome
}

fn Heap.report(edit self, damaged: [Block]) -> Report {
  claim if succeeds and (old self).arena.is_valid() { @arena.is_as_it_was(old @arena) }

  report.prepare(edit @arena, @table, damaged)
}
