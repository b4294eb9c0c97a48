import ./cells { Cells }
import ./ledger { Ledger, page_bytes }
import ./region { Region }
import ./space { Space }

// A map with every cell free. The ledger's region only has room for its pages.
pub fn free_space(cell_count: Int, spare_pages: Int = 0) -> (Space, Ledger) {
  var space = Space(cell_count)
  var ledger = Ledger(Region((space.pages + spare_pages) * page_bytes))
  for page in 0..space.pages { ledger.place_page(page, page * page_bytes) }
  space.release(edit ledger, Cells.starting(0, cell_count))
  (space, ledger)
}

// Whether this byte is under one of the pages that start at these addresses.
pub fn is_on_page(address: Int, pages: [Int]) -> Bool {
  pages.any(start => start <= address < start + 192)
}
