// A slow, plain model of planning.
import badheap { Block, Goal, Heap, Move, stranded_pages }
import ./model as models { Model, Wanted }
import ./places { Place, count_in, footprint, pages_of }

// The heap as it would be after some moves. `stranded` has the addresses of the pages that still
// wait for room.
data Outlook { taken: List<Place>, stranded: Set<Int>, moves: List<Move> = [] }

// The plain version of planning, which tries every site, and every address for each move.
pub fn plain_plan(model: Model, heap: Heap, goal: Goal, staying: [Block]) -> List<Move>? {
  match goal {
    :new_block(size, need) => {
      allowance = if need is :tolerates(count) { count } else { 0 }
      model.make_room(
        heap,
        Wanted { size, allowance, needs_page: model.needs_page(heap) },
        staying,
      )?.moves
    }
    :live_block(block) => {
      if staying.has(block) { return none }
      one = model.owned[model.index_of(block)]
      (size, allowance) = (one.bytes.size, one.allowance)
      after = try model.make_room(heap, Wanted { size, allowance }, staying + [block])
      address = try model.best_home(after.taken, heap.known_faults(), size, allowance)
      after.moves + [Move { block, address }]
    }
    :bookkeeping => {
      if not heap.has_stranded_bookkeeping() { return [] }
      model.make_room(heap, Wanted { size: 192, is_page: true }, staying)?.moves
    }
  }
}

fn Model.make_room(self, heap: Heap, wanted: Wanted, staying: [Block]) -> Outlook? {
  known = heap.known_faults()
  now = Outlook { taken: @taken(heap), stranded: Set.of(stranded_pages(heap)) }
  if @home_for(now.taken, known, wanted) is not none { return now }

  working =
    @sites(heap, wanted, staying).filter(site => @clear(now, known, wanted, site) is not none)
  best = try working.min_by(site => {
    (
      @owned.filter(one => one.place().overlaps(site)).sum(one => one.place().size),
      site.start,
      site.size,
    )
  })

  @clear(now, known, wanted, best)
}

fn Model.sites(self, heap: Heap, wanted: Wanted, staying: [Block]) -> List<Place> {
  (known, length) = (heap.known_faults(), footprint(wanted.size))
  starts = @taken(heap).map(place => place.end()) + known.map(bad => bad / 16 * 16 + 16) + [0]
  var sites = List<Place>()
  for start in Set.of(starts) {
    if count_in(known, start, length) > wanted.allowance { continue }
    sites.push(Place { start, size: length })
    if wanted.needs_page and count_in(known, start + length, 192) == 0 {
      sites.push(Place { start, size: length + 192 })
    }
  }

  fixed = @owned.filter(one => one.is_suspect or staying.has(one.block)).map(one => one.place())
    + pages_of(heap)
  sites.filter(site => site.end() <= @size and not fixed.any(place => place.overlaps(site)))
}

fn Model.clear(self, now: Outlook, known: [Int], wanted: Wanted, site: Place) -> Outlook? {
  var after = now
  leaving = @owned.filter(one => one.place().overlaps(site))
  for one in leaving.sorted_by(one => (one.allowance, -one.bytes.size, one.address)) {
    address = try @best_home(after.taken + [site], known, one.bytes.size, one.allowance)
    if @landing(after.taken, known, one, address) != address { return none }
    after.shift(one.address, address)
    after.moves.push(Move { block: one.block, address })
    for page in after.stranded.keys() {
      home = @homes(after.taken, known, 192, 0).last() else break
      if not wanted.is_page { return none }
      after.shift(page, home)
      after.stranded.swap_remove(page)
    }
  }

  works = if wanted.is_page {
    after.stranded != now.stranded
  } else {
    @home_for(after.taken, known, wanted) is not none
  }

  if works { after } else { none }
}

fn Outlook.shift(edit self, from: Int, to: Int) {
  for edit place in @taken {
    if place.start == from { place.start = to }
  }
}
