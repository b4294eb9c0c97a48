// A call may be holding room when it finds a fault, and then not keep that room. The fault's
// details get it then, so that no sound byte is blamed for want of it.
part of badheap

// Takes room for a block with `attempt`, which returns none if it finds none. Fault details only
// get what's left after that. If they do get some, a place that was turned down may suit after all,
// so what the attempt took is given back, and it's made again.
//
// This ends, since each lifting of blame does something that can only be done so often in one call:
// it adds a page of details or files a cell on one, moves a stranded page, or finds a new fault.
fn Heap.try_room<Room, E>(
  edit self,
  attempt: fn(edit Heap) -> Room? fails BookkeepingLost,
  give_back: fn(edit Heap, Room) fails E | BookkeepingLost,
) -> Room? {
  spec before = old self
  spec applies = before.is_sound()
  loop {
    invariant if applies { @is_trying_room(before) }
    invariant if applies { @has_made_block(before) or @has_only_tried_cells(before) }

    spec earlier = self
    taken = attempt(edit self)
    spec tried = self
    proof if applies { tries_in_turn(before, earlier, tried) }
    if not @arena.lift_blame() { return taken }

    spec lifted = self
    proof if applies { only_blame_lifted(before, tried, lifted) }
    if taken is some(room) { give_back(edit self, room) }
    proof if applies { starts_again(before, lifted, self) }
  }
}

// The cells that are still blamed when a call ends stay wholly bad.
fn Heap.confirm_blame(edit self) {
  spec before = old self
  claim @arena.blamed.is_empty(), not before.arena.blamed.is_empty() or identical(self, before)
  claim if before.is_valid() { @is_valid() }

  @arena.confirm_blame()
  proof if before.is_valid() { only_spared(before, self) }
}
