// When a fault's details get room, and when its whole cell is blamed for want of any.
import badheap { Heap, Region, Report }
import ./helpers { affected, fail_bank_below, finish_pass, whole_cell }

test "a refused growth leaves the room that it tried to its fault's details" {
  var heap = Heap(Region(65_536))
  log = heap.allocate(40_000, :tolerates(3))
  heap.simulate_fault(40_500, 0, :one)
  expect heap.resize(log, 62_272) fails :no_room
  expect heap.known_faults() == [40_500] and heap.free_bytes() == 22_080
  expect heap.plan_moves() == Report { new_faults: [40_500] }
  heap.resize(log, 41_000)
  expect heap.flaws(log) == [40_500]
}

test "a refused allocation leaves the room that it tried to its fault's details" {
  var heap = Heap(Region(65_536))
  heap.simulate_fault(40_500, 0, :one)

  // The last of these would put up with the whole cell, and is only refused for its record.
  expect heap.allocate(62_464, :tolerates(each(3, 0, 16))) fails :no_room
  expect heap.known_faults() == [40_500] and heap.free_bytes() == 62_272
  expect heap.plan_moves() == Report { new_faults: [40_500] }
}

test "a refused move leaves the room that it tried to its fault's details" {
  var heap = Heap(Region(65_536))
  heap.simulate_fault(40_500, 0, :one)
  block = heap.allocate(31_136)
  expect heap.relocate(block) fails :no_room
  expect heap.known_faults() == [40_500] and heap.free_bytes() == 30_944
}

test "room that a call keeps isn't room for details" {
  var heap = Heap(Region(2048))
  log = heap.allocate(16, :tolerates(16))
  heap.simulate_fault(20, 0, :one)
  if each(true, false) {
    heap.resize(log, 1664)
  } else {
    expect heap.address(heap.allocate(1600)) == 32
  }

  expect heap.known_faults() == whole_cell(16)
}

test "the place that a block moves from isn't room for the details of a fault in its new one" {
  var heap = Heap(Region(2048))
  block = heap.allocate(832, :tolerates(16))
  heap.simulate_fault(1000, 0, :one)
  _ = heap.relocate(block)
  expect heap.address(block) == 832
  expect heap.known_faults() == whole_cell(992) and heap.free_bytes() == 832
}

test "with no room for details, a refused growth blames the bytes that it keeps in its last cell" {
  var heap = Heap(Region(2048))
  block = heap.allocate(1655)
  heap.simulate_fault(1660, 0, :one)
  expect heap.resize(block, 1664) fails :no_room
  expect finish_pass(edit heap) == Report {
    new_faults: whole_cell(1648),
    affected: [affected(block, whole_cell(1648).first_items(7).list(), :no_room)],
  }
}

test "a cell that an earlier call blamed stays wholly bad when there's room again" {
  var heap = Heap(Region(2048))
  log = heap.allocate(16)
  heap.simulate_fault(1000, 0, :one)
  heap.free(heap.allocate(1648, :tolerates(16)))
  heap.simulate_fault(20, 0, :one)
  match each(0..3) {
    0 => _ = heap.allocate(16)
    1 => _ = heap.relocate(log)
    else => expect heap.resize(log, 32) fails :no_room
  }

  expect heap.known_faults() == [20] + whole_cell(992)
}

test "room that a block gives up goes to its record ahead of any details" {
  var heap = Heap(Region(1024), known_bad: whole_cell(192) + whole_cell(384) + whole_cell(576))
  heap.simulate_fault(700, 0, :zero)
  expect heap.address(heap.allocate(16)) == 208 and heap.page_addresses() == [832, 0]
}

test "a fault that's met on the way to a record's page gets the room that the block gives back" {
  var heap = Heap(Region(2048))
  heap.simulate_fault(1800, 0, :zero)
  expect heap.allocate(1664) fails :no_room
  expect heap.known_faults() == [1800]
}

test "a place that was turned down for a whole cell is taken once only its bad byte counts" {
  var heap = Heap(Region(2048))
  (gap, icon) = (heap.allocate(320), heap.allocate(32, :tolerates(1)))
  _ = heap.allocate(heap.free_bytes())
  heap.free(gap)
  heap.simulate_fault(120, 0, :one)
  expect heap.relocate(icon, 112).new_faults == [120]
  expect heap.address(icon) == 96 and heap.page_addresses().has(128)
}

test "a new block is placed again once only the bad byte of a cell that it tried counts" {
  var heap = Heap(Region(2048), known_bad: [1030])
  owned = [64, 752, 432].map(size => heap.allocate(size))
  expect owned.map(block => heap.address(block)) == [0, 64, 1040]
  heap.free(owned[0])
  heap.simulate_fault(1010, 0, :one)
  expect heap.address(heap.allocate(64, :tolerates(1))) == 0
  expect heap.page_addresses().has(816) and heap.known_faults() == [1010, 1030]
}

test "a refused call doesn't take up a search that gave up on bad places" {
  var heap = Heap(Region(8192))
  log = heap.allocate(16)
  fail_bank_below(edit heap, 16 + heap.free_bytes())
  heap.simulate_fault(20, 0, :one)
  expect heap.resize(log, 1000) fails :no_room
  expect heap.known_faults().starts_with(whole_cell(16))
}

test "a search that gave up is made again if the room that was tried comes before its bad places" {
  var heap = Heap(Region(8192))
  (gap, log) = (heap.allocate(1920), heap.allocate(16))
  size = 16 + heap.free_bytes()
  heap.free(gap)
  fail_bank_below(edit heap, 1920)
  heap.simulate_fault(3000, 0, :one)
  expect heap.resize(log, size) fails :no_room
  expect heap.known_faults().filter(address => address >= 1920) == [3000]
}

test "the room that a refused call tried goes to a stranded page first" {
  var heap = Heap(Region(4096))
  room = each(208, 400)
  block = heap.allocate(1792 - room)
  fail_bank_below(edit heap, 3712)
  _ = heap.report_faults(whole_cell(4000))
  expect heap.has_stranded_bookkeeping()

  fault = 1792 - room
  heap.simulate_fault(fault, 0, :one)
  expect heap.resize(block, 1792) fails :no_room
  expect not heap.has_stranded_bookkeeping()
  expect heap.known_faults().filter(address => address < 1792)
    == if room == 208 { whole_cell(fault) } else { [fault] }
}
