test "pages can be anywhere, and only take room once they're placed" {
  var ledger = Ledger(Region(1024))
  ledger.place_page(2, 0)
  ledger.place_page(0, 512)
  ledger.set(15, 7)
  ledger.set(32, 9)
  expect ledger.get(15) == 7 and ledger.get(32) == 9 and ledger.get(33) == 0
  expect ledger.page_address(0) == 512 and ledger.page_address(each(1, 3)) is none
}

test "a word outlives a stuck bit, and moves with its page" {
  var ledger = Ledger(Region(1024))
  ledger.place_page(0, 0)
  ledger.set(1, 0xff)
  ledger.region.stick(12, 3, :zero)
  expect ledger.get(1) == 0xff

  ledger.place_page(0, 256, ledger.read_page(0))
  ledger.region.write(0, [0; page_bytes])
  expect ledger.get(1) == 0xff
}

test "a word with too many stuck bits is refused" {
  var ledger = Ledger(Region(1024))
  ledger.place_page(0, 0)
  for address in 12..15 { ledger.region.stick(address, 0, :one) }
  expect ledger.get(1) fails BookkeepingLost { address: 12 }
}

test "a word that stuck bits would turn into another is refused as it's written" {
  var ledger = Ledger(Region(1024))
  ledger.place_page(0, 0)

  // Every bit in which the two differ is stuck as it is in a zero.
  (zero, one) = (codeword.encode(0), codeword.encode(1))
  for at in 0..12 {
    for bit in 0..8 {
      if (((zero[at] ^ one[at]) >> bit) & 1) == 1 {
        ledger.region.stick(12 + at, bit, if ((zero[at] >> bit) & 1) == 1 { :one } else { :zero })
      }
    }
  }

  ledger.set(1, 0)
  expect ledger.set(1, 1) fails BookkeepingLost { address: 12 }
  expect ledger.get(1) == 0
}

test "a write succeeds just if its word can be read, and otherwise changes nothing" (
  word: u64,
  other: u64,
  stuck: List<u8>,
) {
  var ledger = Ledger(Region(1024))
  ledger.place_page(0, 0)

  // Some of its bits, or all but those, are stuck as they are in the other word.
  (pattern, sticks_listed) = (codeword.encode(other), each(true, false))
  for bit in 0..96 {
    if stuck.any(listed => listed % 96 == bit) == sticks_listed {
      is_one = ((pattern[bit / 8] >> (bit % 8)) & 1) == 1
      ledger.region.stick(12 + bit / 8, bit % 8, if is_one { :one } else { :zero })
    }
  }

  before = copy ledger.region.bytes
  ledger.set(1, word) catch _ {
    expect ledger.region.bytes == before
    ledger.region.write(12, codeword.encode(word))
    expect codeword.decode(ledger.region.bytes[12..24]) != word
    return
  }

  expect ledger.get(1) == word
}
