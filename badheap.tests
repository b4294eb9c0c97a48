// The heap's tests are in tests/, by subject. These let them see what its public calls don't show.

// The addresses of the pages that the ledger numbers first..end.
fn Heap.pages_in(self, first: Int, end: Int) -> List<Int> {
  List
    .filled_by(max(end - first, 0), n => first + n)
    .filter_map(page => @arena.ledger.page_address(page))
}

pub fn detail_pages(heap: Heap) -> List<Int> {
  heap.pages_in(heap.arena.space.pages, heap.table.first_page)
}

pub fn record_pages(heap: Heap) -> List<Int> {
  heap.pages_in(heap.table.first_page, heap.arena.ledger.page_limit())
}

// These are in the order in which they would get room.
pub fn stranded_pages(heap: Heap) -> List<Int> {
  heap.arena.stranded.filter_map(page => heap.arena.ledger.page_address(page))
}

pub fn region_bytes(heap: Heap) -> [u8] { heap.arena.ledger.region.bytes }
