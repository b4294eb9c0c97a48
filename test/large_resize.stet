// Grows a log a line at a time until it fills a large region, and then cuts it back. Reading all of
// the log for each line would take hours. The size is 96 MiB, unless an argument gives another.
import badheap { Heap, Problem, Region }
import ../support/scripts { check, faults_of_pass, region_size }

const line_size = 100

fn main() {
  size = region_size(default: 96 << 20)
  var heap = Heap(Region(size))
  log = heap.allocate(0)
  free = heap.free_bytes()

  // These steps pass over the rows and start on the log, so each resize has a scan to keep up.
  heap.resize(log, free + 16)
  for _ in 0..size / 32_768 { _ = heap.test_step() }
  heap.resize(log, 0)

  var length = 0
  loop {
    heap.resize(log, length + line_size) catch Problem.no_room { break }
    _ = heap.write(log, "summit", offset: length)
    length += line_size
  }

  check(heap.address(log) == 0 and heap.free_bytes() < line_size, "the log fills the region")

  fault = length - line_size - 1
  heap.simulate_fault(fault, 0, :one)
  heap.resize(log, length - line_size)
  var found = List<Int>()
  while heap.passes() < 2 { found += faults_of_pass(edit heap) }
  check(found.has(fault), "testing finds the fault in the last byte that was kept")

  heap.resize(log, 6)
  check(heap.read(log) == "summit" and heap.free_bytes() == free, "the rest is free again")
  check(heap.plan_moves().affected.is_empty(), "the log has no flaw left")
}
