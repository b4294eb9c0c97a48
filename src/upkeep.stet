// Keeps a block's checksum up with the calls that change the block.
//
// Damage that nobody has noticed shows as a difference between the checksum and the bytes. Working
// the checksum out again would hide it, so that's only done when the damage is gone or is about to
// be reported. Otherwise the checksum is adjusted by just what the call changed.
import ./arena as arenas { Arena }
import ./blocks { Record }
import ./checksum { Checksum, Tally, diagnose }

// A block's new record, and the bad bytes that the change showed. The caller has to store the one
// and record the others.
pub data Change { record: Record, faults: List<Int> }

// The block once it has this larger size. The added bytes have been cleared, and `are_zeros` if all
// of them held.
pub fn grown(arena: Arena, record: Record, size: Size, are_zeros: Bool) -> Record {
  if are_zeros { return Record { ..record, size } }

  added = arena.bytes(record.address + record.size, size - record.size)
  Record { ..record, size, checksum: record.checksum.plus(Checksum.of(added, record.size)) }
}

// The block once it has this smaller size. Its damage stays, unless that's sure to be cut off.
pub fn shrunk(arena: Arena, record: Record, size: Size) -> Change {
  bytes = arena.bytes(record.address, record.size)
  (kept, cut) = (Checksum.of(bytes[..size]), Checksum.of(bytes[size..], size))
  faults = changed_byte(record, kept.plus(cut)).filter(address => address >= record.address + size)
  checksum = if size == 0 or not faults.is_empty() { kept } else { record.checksum.minus(cut) }
  Change { record: Record { ..record, size, checksum }, faults }
}

// The block once it has been copied to this address. The caller has to report it if its checksum is
// now different. This is the last chance to locate damage in the place that it leaves.
pub fn moved(arena: Arena, record: Record, address: Size) -> Change {
  checksum = Checksum.of(arena.bytes(address, record.size))
  left_behind = Checksum.of(arena.bytes(record.address, record.size))
  Change {
    record: Record { ..record, address, checksum, is_suspect: false },
    faults: changed_byte(record, left_behind),
  }
}

// Writes to a block, and returns the addresses that didn't hold, which the caller has to record.
// `scanned` is the part of the block that testing has read, which has to keep up too.
pub fn write(
  edit arena: Arena,
  edit record: Record,
  edit scanned: Tally,
  bytes: [u8],
  offset: Size,
) -> List<Int> {
  address = record.address + offset
  replaced = arena.bytes(address, bytes.size)
  is_whole = bytes.size == record.size
  rest = if is_whole { Checksum {} } else { record.checksum.minus(Checksum.of(replaced, offset)) }
  scanned.remove(replaced, offset)

  faults = arena.write(address, bytes)
  stored = arena.bytes(address, bytes.size)
  adjusted = Record { ..record, checksum: rest.plus(Checksum.of(stored, offset)) }
  if not is_whole and not faults.is_empty() and is_damage_among(faults, arena, adjusted) {
    // This write reports that damage, so both checksums start afresh and don't count it again.
    whole = arena.bytes(record.address, record.size)
    record.checksum = Checksum.of(whole)
    scanned.checksum = Checksum.of(whole[..scanned.size])
  } else {
    record = adjusted
    scanned.add(stored, offset)
  }

  faults
}

// Whether just one of the block's bytes has changed unnoticed, and it's among these. That takes a
// read of the whole block, so it only looks if one of them is new.
fn is_damage_among(faults: [Int], arena: Arena, record: Record) -> Bool {
  if arena.are_known_bad(faults) { return false }

  found = Checksum.of(arena.bytes(record.address, record.size))
  changed_byte(record, found).any(address => faults.has(address))
}

// The address of the byte that has changed, if this checksum of the block shows just one.
fn changed_byte(record: Record, found: Checksum) -> List<Int> {
  :one_byte(offset) = diagnose(found, record.checksum, record.size) else return []
  [record.address + offset]
}
