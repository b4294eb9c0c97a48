// The calls that look for damaged blocks, and report them.
part of badheap

fn Heap.report(edit self, damaged: [Block]) -> Report {
  claim if succeeds and (old self).arena.is_valid() { @arena.is_as_it_was(old @arena) }

  report.prepare(edit @arena, @table, damaged)
}
