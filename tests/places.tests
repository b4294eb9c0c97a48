// Stretches of the region, as the models see them. None of this uses the heap's own arithmetic.
import badheap { Heap }

// A stretch of the region, in bytes.
pub data Place { start: Int, size: Int }

pub fn Place.of_block(address: Int, size: Int) -> Place {
  Place { start: address, size: footprint(size) }
}

pub fn Place.of_page(address: Int) -> Place { Place { start: address, size: 192 } }

pub fn Place.end(self) -> Int { @start + @size }
pub fn Place.has(self, address: Int) -> Bool { @start <= address < @end() }
pub fn Place.count(self, addresses: [Int]) -> Int { count_in(addresses, @start, @size) }
pub fn Place.overlaps(self, other: Place) -> Bool { @start < other.end() and other.start < @end() }

pub fn footprint(size: Int) -> Int { max(size, 1).round_up(16) }

pub fn count_in(addresses: [Int], start: Int, size: Int) -> Int {
  addresses.count(address => start <= address < start + size)
}

pub fn pages_of(heap: Heap) -> List<Place> {
  heap.page_addresses().map(address => Place.of_page(address))
}
