// What the heap tells its caller about new faults: whom they affect, and where those could go.
part proofs/report

import ./arena { Arena }
import ./blocks { Block, Record, Table }
import ./cells { Cells }
import ./flaws as known
import ./placement

// `move_to` has the address of a proposed home. `no_room` means that the block should move, but
// that no free place suits it.
pub type Advice = stay | move_to(Int) | no_room

// A block that may not hold what was written to it. `flaws` has the offsets of all its known bad
// bytes. If it `is_suspect`, several of its bytes changed at once, so it may have others too.
pub data Affected { block: Block, flaws: List<Int>, is_suspect: Bool, advice: Advice }

pub data Report {
  // The bytes that have become known as bad since the last report, in order of address.
  new_faults: List<Int> = [],
  // The least tolerant come first. No two of the proposed homes overlap.
  affected: List<Affected> = [],
}

pub fn is_unfit(arena: Arena, record: Record) -> Bool {
  record.has_to_move(arena.flaws_in(record.address, record.size).size)
}

// The blocks have to be live, and each may be given only once.
pub fn prepare(edit arena: Arena, table: Table, damaged: [Block]) -> Report {
  spec before = old arena
  spec applies = before.is_valid()
  claim if succeeds and applies { arena.is_as_it_was(before) }

  // If room is short, it goes to those that need it most, and then to the hardest to place.
  var records = damaged.map(block => (block, table.live(arena.ledger, block)))
  records.sort_by(((_, record)) => (record.allowance, -record.size))

  // Each home is held while the rest are chosen.
  var affected = List<Affected>(), held = List<Cells>()
  for (block, record) in records {
    invariant if applies { has_only_held(before, arena, held) }

    spec earlier = arena
    spec earlier_held = held
    flaws = arena.flaws_in(record.address, record.size)
    advice: Advice = if not is_unfit(arena, record) {
      :stay
    } else if placement.for_block(arena.space, arena.ledger, record.request()) is some(home) {
      arena.occupy(home)
      held.push(home)
      proof if applies { holds_one_more(before, earlier, arena, earlier_held, home) }
      :move_to(home.address())
    } else {
      :no_room
    }

    affected.push(Affected { block, flaws, is_suspect: record.is_suspect, advice })
  }

  for done, home in held {
    invariant if applies { has_only_held(before, arena, held[done..]) }

    spec earlier = arena
    arena.release(home)
    proof if applies { holds_one_less(before, earlier, arena, held[done..]) }
  }

  Report { new_faults: arena.take_new_faults(), affected }
}
