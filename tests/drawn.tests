// Random heaps and random calls, compared with the models after each one.
import badheap {
  Block, BookkeepingLost, Goal, Heap, Region, Report, StuckAt, detail_pages, record_pages,
  region_bytes,
}
import random
import ./model as models { Model }
import ./places { Place }
import ./plan_model { plain_plan }

fn Model.act(edit self, edit heap: Heap, edit rng: random.Rng) {
  action = if @owned.is_empty() { 0 } else { rng.below(15) }
  index = rng.below(max(@owned.size, 1))
  match action {
    0..=2 => @allocate(
      edit heap,
      rng.below(32 << rng.below(7)),
      rng.below(2) * rng.below(2 << rng.below(5)),
    )
    3 | 4 => @free(edit heap, index)
    5 | 6 => {
      size = @owned[index].bytes.size
      count = if action == 5 { size } else { rng.below(size + 1) }
      @write(edit heap, index, rng.below(size - count + 1), rng.bytes(count))
    }
    7 => @relocate(edit heap, index, @propose(heap, edit rng))
    8 | 9 => {
      address = rng.below(@size)
      @break_bit(edit heap, address, rng.below(8), StuckAt.all[rng.below(2)])
      if rng.below(3) == 0 { @report_fault(edit heap, address) }
    }
    10 => @plan_moves(edit heap)
    11 | 12 => @resize(edit heap, index, other_size(@owned[index].bytes.size, edit rng))
    else => @test_step(edit heap, 192 + rng.below(1500))
  }
}

// No address, any cell's, or one that's on or just before a known fault.
fn Model.propose(self, heap: Heap, edit rng: random.Rng) -> Int? {
  known = heap.known_faults()
  match rng.below(3) {
    0 => none
    1 => rng.below(@size / 16) * 16
    else => ((try rng.choice(known)) / 16 - rng.below(3)) * 16
  }
}

// A size that's within two cells of this one, or any up to three times it.
fn other_size(size: Int, edit rng: random.Rng) -> Int {
  if rng.below(2) == 0 { max(size + rng.below(65) - 32, 0) } else { rng.below(3 * size + 1) }
}

fn run_model(seed: Int) {
  var rng = random.new(seed)
  size = rng.between(400, 7000)
  var heap = Heap(Region(size)), model = Model { size }
  {
    for _ in 0..150 {
      pages = heap.page_addresses()
      model.act(edit heap, edit rng)
      model.check(heap, pages)
    }

    model.check_whole_pass(edit heap)
    model.plan_moves(edit heap)
  } catch BookkeepingLost(loss) {
    model.check_loss(loss)
  }
}

test "a heap keeps its rules while its memory fails" (seed: u32) { run_model(seed) }

test "blocks keep their rules when they're resized among faults, and between steps" (seed: u32) {
  var rng = random.new(seed), heap = Heap(Region(4096)), model = Model { size: 4096 }
  for allowance in [0, 2, 20] { model.allocate(edit heap, 600, allowance) }

  {
    for _ in 0..100 {
      (pages, index) = (heap.page_addresses(), rng.below(3))
      one = model.owned[index]
      match rng.below(12) {
        0 => model.break_bit(edit heap, rng.below(2400), rng.below(8), StuckAt.all[rng.below(2)])
        1 | 2 => model.write(edit heap, index, 0, rng.bytes(rng.below(one.bytes.size + 1)))
        3..=6 => model.resize(edit heap, index, rng.below(700))
        else => model.test_step(edit heap, 192)
      }

      model.check(heap, pages)
    }

    model.check_whole_pass(edit heap)
    model.plan_moves(edit heap)
  } catch BookkeepingLost(loss) {
    model.check_loss(loss)
  }
}

test "a crowded heap only refuses a block that has no room beside its record" (seed: u32) {
  var rng = random.new(seed)
  for _ in 0..20 {
    known_bad = List.filled_by(rng.below(7), _ => rng.below(640))
    var heap = Heap(Region(1024), known_bad), model = Model { size: 1024 }
    for _ in 0..rng.below(3) { model.break_bit(edit heap, rng.below(640), 0, :one) }
    for _ in 0..4 {
      pages = heap.page_addresses()
      model.allocate(edit heap, rng.below(32 << rng.below(5)), rng.below(3))
      model.check(heap, pages)
    }
  }
}

test "pages of records come and go with their blocks, in any order" (seed: u32) {
  var rng = random.new(seed), heap = Heap(Region(4096)), model = Model { size: 4096 }
  free = heap.free_bytes()
  for goal in List.filled_by(6, _ => rng.below(40)) + [0] {
    while model.owned.size != goal {
      pages = heap.page_addresses()
      if model.owned.size < goal {
        model.allocate(edit heap, rng.below(17), 0)
      } else {
        model.free(edit heap, rng.below(model.owned.size))
      }

      expect heap.test_step(192) == Report {}
      model.check(heap, pages)
    }
  }

  expect heap.free_bytes() == free
}

// A heap with room for three pages at most. That may be below a bank of places that fail their
// test.
fn crowded_model(edit rng: random.Rng) -> (Heap, Model) {
  var heap = Heap(Region(6144)), model = Model { size: 6144 }
  for _ in 0..4 {
    model.allocate(edit heap, rng.below(260), rng.below(2) * rng.below(40))
  }

  (top, bad_places) = (6144 - heap.page_addresses().size * 192, rng.below(2) * rng.below(20))
  model.allocate(edit heap, heap.free_bytes() - bad_places * 192 - rng.below(600), 0)
  dead_bytes = if rng.below(2) == 0 { 1 } else { 16 }
  for place in 1..=bad_places {
    for at in 0..dead_bytes { model.break_bit(edit heap, top - place * 192 + at, 0, :one) }
  }

  (heap, model)
}

// Breaks bits under a page, in a block and anywhere, and has them found in one call or left for
// later.
fn Model.break_several(edit self, edit heap: Heap, edit rng: random.Rng) {
  var addresses = List<Int>()
  for Place { start, size } in @taken(heap) + [Place { start: 0, size: @size }] {
    if rng.below(5) == 0 { addresses.push(start + rng.below(size)) }
  }

  for address in addresses { @break_bit(edit heap, address, rng.below(8), :one) }
  earlier_faults = heap.known_faults()
  outcome = match rng.below(3) {
    0 => heap.report_faults(addresses)
    1 => heap.test_step(8192)
    else => return
  }

  @check_report(heap, outcome)
  @check_rescue(heap, earlier_faults)
  @check_blame(heap, earlier_faults)
}

test "however a fault is found, its details get no room while a page is stranded" (seed: u32) {
  var rng = random.new(seed)
  var (heap, model) = crowded_model(edit rng)
  {
    for turn in 0..16 {
      (pages, details) = (heap.page_addresses(), detail_pages(heap).size)
      if turn % 4 == 0 {
        model.break_several(edit heap, edit rng)
      } else {
        model.act(edit heap, edit rng)
      }

      model.check(heap, pages)
      expect detail_pages(heap).size == details or not heap.has_stranded_bookkeeping()
    }
  } catch BookkeepingLost(loss) {
    model.check_loss(loss)
  }
}

// A heap with two holes, which may be too small for a page, and a few faults that nobody has found.
fn model_with_holes(edit rng: random.Rng) -> (Heap, Model) {
  var heap = Heap(Region(4096)), model = Model { size: 4096 }
  for largest in [1000, 250, 500, 700] {
    model.allocate(edit heap, rng.below(largest), [0, 3, 20][rng.below(3)])
  }

  for _ in 0..rng.below(2) { model.allocate(edit heap, 16, 0) }
  model.allocate(edit heap, heap.free_bytes(), 0)
  for index in [3, 1] {
    Place { start, size } = model.owned[index].place()
    model.free(edit heap, index)
    for _ in 0..rng.below(4) {
      model.break_bit(edit heap, start + rng.below(size), rng.below(8), StuckAt.all[rng.below(2)])
    }
  }

  // With two of these, the table may be full.
  for _ in 0..rng.below(3) { model.allocate(edit heap, 16, rng.below(3)) }
  (heap, model)
}

test "no sound byte is blamed for want of room that a call only tried" (seed: u32) {
  var rng = random.new(seed)
  for _ in 0..20 {
    var (heap, model) = model_with_holes(edit rng)
    for _ in 0..4 {
      (pages, index) = (heap.page_addresses(), rng.below(model.owned.size))
      room = max(heap.free_bytes() - rng.below(500), 0)
      match rng.below(3) {
        0 => model.allocate(edit heap, room, [0, 3, 20][rng.below(3)])
        1 => model.resize(edit heap, index, model.owned[index].bytes.size + room)
        else => model.relocate(edit heap, index, model.propose(heap, edit rng))
      }

      model.check(heap, pages)
    }

    model.plan_moves(edit heap)
  }
}

// Sticks a few bytes of a page as they are, so their word reads well until it has to change.
fn Model.freeze_bytes(edit self, edit heap: Heap, edit rng: random.Rng) {
  pages = heap.page_addresses()
  word = pages[rng.below(pages.size)] + rng.below(16) * 12
  for _ in 0..rng.between(1, 12) {
    address = word + rng.below(12)
    byte = region_bytes(heap)[address]
    for bit in 0..8 {
      @break_bit(edit heap, address, bit, StuckAt.all[(byte >> bit) & 1])
    }
  }
}

// The block that the failed call was given may have its new place or size.
fn Model.check_saved(self, heap: Heap, given: Block) {
  places = @owned.map(one => Place.of_block(heap.address(one.block), heap.read(one.block).size))
  for one in @owned {
    (address, bytes) = (heap.address(one.block), heap.read(one.block))
    expect places.count(place => place.overlaps(Place.of_block(address, bytes.size))) == 1
    expect one.block == given or (address == one.address and bytes.size == one.bytes.size)
    expect bytes.starts_with(@as_stored(address, one.bytes.first_items(bytes.size)))
  }
}

test "whichever call stops the heap, each block that it wasn't freeing can be saved" (seed: u32) {
  var rng = random.new(seed)
  for _ in 0..10 {
    var heap = Heap(Region(4096)), model = Model { size: 4096 }
    for _ in 0..5 { model.allocate(edit heap, rng.between(1, 300), rng.below(3)) }
    for index in 0..5 {
      model.write(edit heap, index, 0, rng.bytes(model.owned[index].bytes.size))
    }

    while not model.owned.is_empty() {
      model.freeze_bytes(edit heap, edit rng)
      index = rng.below(model.owned.size)
      one = model.owned[index]
      fault = one.address + rng.below(one.place().size)
      if rng.below(3) == 0 { model.break_bit(edit heap, fault, rng.below(8), :one) }
      model.check(heap, heap.page_addresses())

      {
        match rng.below(8) {
          0 => model.allocate(edit heap, rng.below(300), rng.below(3))
          1 => model.free(edit heap, index)
          2 => model.write(edit heap, index, 0, rng.bytes(rng.below(one.bytes.size + 1)))
          3 => model.resize(edit heap, index, other_size(one.bytes.size, edit rng))
          4 => model.relocate(edit heap, index, model.propose(heap, edit rng))
          5 => model.report_fault(
            edit heap,
            model.stuck.keys()[rng.below(model.stuck.size)].address,
          )
          6 => model.plan_moves(edit heap)
          else => model.test_step(edit heap, 2048)
        }
      } catch BookkeepingLost(loss) {
        model.check_loss(loss)
        model.check_saved(heap, one.block)
        expect heap.plan_moves() fails BookkeepingLost { .. }
        break
      }
    }
  }
}

// Compares the plan with the plain one, and then carries it out.
fn Model.check_plan(edit self, edit heap: Heap, goal: Goal, staying: [Block]) {
  expected = plain_plan(self, heap, goal, staying)
  plan = heap.plan_room(goal, staying) catch :no_room {
    expect expected is none
    return
  }

  expect plan == expected
  moved = Set.of(plan.map(move => move.block))
  expect moved.size == plan.size and not staying.any(block => moved.has(block))

  (known, pages) = (heap.known_faults(), heap.page_addresses())
  for move in plan {
    @relocate(edit heap, @index_of(move.block), move.address)
    if heap.known_faults() != known { return }
    expect heap.address(move.block) == move.address
  }

  if goal is :bookkeeping { expect plan.is_empty() or heap.page_addresses() != pages }
  if goal is :new_block(size, :tolerates(allowance)) {
    count = heap.block_count()
    @allocate(edit heap, size, allowance)
    expect heap.block_count() == count + 1 or heap.known_faults() != known
    if heap.block_count() > count { @free(edit heap, count) }
  }
}

// Fills the heap, with faults before and after it's full, and then frees some of its blocks.
fn Model.fragment(edit self, edit heap: Heap, edit rng: random.Rng) {
  (largest, tolerance) = (64 << rng.below(4), rng.below(4))
  for turn in 0..50 {
    allowance = if rng.below(3) < tolerance { rng.below(2 << rng.below(6)) } else { 0 }
    @allocate(edit heap, rng.below(largest), allowance)
    if turn is 2 | 49 and rng.below(3) > 0 {
      for _ in 0..rng.below(12) {
        address = rng.below(@size)
        @break_bit(edit heap, address, 0, :zero)
        @report_fault(edit heap, address)
      }
    }
  }

  for _ in 0..rng.below(@owned.size / 2 + 1) { @free(edit heap, rng.below(@owned.size)) }

  // This fills the table, so that a new block needs a page.
  if rng.below(3) == 0 {
    for _ in @owned.size..3 * record_pages(heap).size { @allocate(edit heap, 1, 0) }
  }
}

fn Model.any_goal(self, heap: Heap, edit rng: random.Rng) -> Goal {
  if rng.below(8) == 0 { return :bookkeeping }
  if rng.below(3) == 0 and rng.choice(@owned) is some(one) { return :live_block(one.block) }
  :new_block(
    rng.below(heap.free_bytes() + 1),
    :tolerates(rng.below(2) * rng.below(2 << rng.below(6))),
  )
}

test "a plan is the one that trying every site gives, and it works" (seed: u32) {
  var rng = random.new(seed)
  size = rng.between(1500, 5000)
  var heap = Heap(Region(size)), model = Model { size }
  {
    model.fragment(edit heap, edit rng)
    for _ in 0..12 {
      pages = heap.page_addresses()
      staying = model.owned.filter(_ => rng.below(12) == 0).map(one => one.block)
      model.check_plan(edit heap, model.any_goal(heap, edit rng), staying)
      model.check(heap, pages)
      if rng.below(3) == 0 { model.act(edit heap, edit rng) }
    }
  } catch BookkeepingLost(loss) {
    model.check_loss(loss)
  }
}
