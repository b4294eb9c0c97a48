// What the programs in test/, speed/ and bench/ share.
import badheap { Budget, Heap, Report }

pub fn check(holds: Bool, what: Str) {
  if not holds { panic("expected that {what}") }
}

// The size in bytes that the first argument gives, if there is one.
pub fn region_size(default: Int) -> Int { Env.args().first()?.to_int() else default }

// Tests to the end of the pass, and shows `watch` each step's report.
pub fn watch_pass(edit heap: Heap, budget: Budget, watch: fn(Report)) {
  pass = heap.passes()
  while heap.passes() == pass { watch(heap.test_step(budget)) }
}

// This keeps nothing of the reports, so it suits a pass that's timed.
pub fn finish_pass(edit heap: Heap) {
  watch_pass(edit heap, 1024, _ => {})
}

// Tests to the end of the pass in large steps, and returns the new faults.
pub fn faults_of_pass(edit heap: Heap) -> List<Int> {
  var found = List<Int>()
  watch_pass(edit heap, 65_536, report => found.extend(report.new_faults))
  found
}
