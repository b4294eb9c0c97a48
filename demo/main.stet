// A weather station keeps working through three nights, while its memory fails.
import badheap { Block, Heap, Need, Region, Report, page_bytes }

const memory_size = 4096
const bytes_per_mark = 64

// The station can make each of its contents again, as it has to once they've been damaged.
type Item { name: Text, block: Block, contents: Text }
type Station { heap: Heap, items: List<Item> = [] }

fn Station.keep(edit self, name: Str, contents: Str, need: Need) {
  block = @heap.allocate(contents.size, need)
  @items.push(Item { name, block, contents })
  Console.print("  The {name} goes at {@heap.address(block)}, with flaws at {@heap.flaws(block)}.")
  @respond(@heap.write(block, contents))
}

fn Station.respond(edit self, report: Report) {
  for address in report.new_faults { Console.print("  Byte {address} has failed.") }
  for affected in report.affected {
    item =
      @items.first_where(kept => kept.block == affected.block) else panic("each block is an item's")
    match affected.advice {
      :stay => Console.print("  The {item.name} can stay, with flaws at {affected.flaws}.")
      :no_room => Console.print("  The {item.name} has nowhere to go.")
      :move_to(address) => {
        // A move copies the damage too. If the new home fails as well, the next pass will say so.
        _ = @heap.relocate(item.block, address)
        _ = @heap.write(item.block, item.contents)
        Console.print(
          "  The {item.name} moves to {@heap.address(item.block)}, and is written again."
        )
      }
    }
  }
}

// A real controller would take one step whenever it's idle.
fn Station.test_memory(edit self) {
  pass = @heap.passes()
  while @heap.passes() == pass { @respond(@heap.test_step(256)) }
  @draw()
}

fn Station.draw(self) {
  var marks = List.filled(memory_size / bytes_per_mark, u8('.'))
  for page in @heap.page_addresses() { paint(edit marks, page, page_bytes, '#') }
  for item in @items {
    paint(edit marks, @heap.address(item.block), item.contents.size, item.name[0])
  }

  for address in @heap.known_faults() { paint(edit marks, address, 1, 'X') }
  Console.print("  [{marks.utf8_lossy()}]\n")
}

fn paint(edit marks: [u8], address: Int, size: Int, mark: u8) {
  marks[address / bytes_per_mark..(address + size).ceil_div(bytes_per_mark)].fill(mark)
}

fn main() {
  Console.print("Key: s schedule, l log, p preview, # bookkeeping, X bad byte, . free\n")
  Console.print("The station starts up, knowing that byte 1720 is bad.")
  var region = Region(memory_size)
  region.stick(1720, 7, :zero)
  var station = Station { heap: Heap(region, known_bad: [1720]) }
  station.keep("schedule", "heat at 04:00.  ".repeat(16), :perfect)
  station.keep("log", "wind 40, -12 C. ".repeat(24), :perfect)
  station.keep("preview", "snow".repeat(160), :tolerates(3))
  station.test_memory()

  Console.print("Night 1: bits stick in free space and under the preview.")
  for address in [2400, 1300] { station.heap.simulate_fault(address, 7, :one) }
  station.test_memory()

  Console.print("Night 2: a bit sticks under the schedule.")
  station.heap.simulate_fault(100, 7, :one)
  station.test_memory()

  Console.print("Night 3: a bit sticks under the heap's own bookkeeping.")
  station.heap.simulate_fault(4000, 7, :one)
  station.test_memory()

  for item in station.items {
    is_intact = station.heap.read(item.block) == item.contents
    Console.print("The {item.name} is {if is_intact { "intact" } else { "speckled" }}.")
  }
}
