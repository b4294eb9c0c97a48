// Plans the moves that make room, by trying them on sketches of the free space. It only reads the
// heap.
import ./arena { Arena, page_cells }
import ./blocks { Block, Table }
import ./cells { Cells }
import ./placement { Request }
import ./sites { Survey, Tenant }
import ./sketch { Sketch }

// To carry it out, relocate the block to the address.
pub data Move { block: Block, address: Int }

// Whether it only moves live blocks that needn't stay, and each of them once.
pub spec fn is_permitted(moves: [Move], arena: Arena, table: Table, staying: [Block]) -> Bool {
  moves.all_distinct(move => move.block)
    and every move in moves { sites.may_move(move.block, arena, table, staying) }
}

// These return none if no site works.

pub fn for_new_block(
  arena: Arena,
  table: Table,
  request: Request,
  staying: [Block],
) -> List<Move>? {
  claim if succeeds and result is some(plan) { is_permitted(plan, arena, table, staying) }

  var planner = Planner(arena, request, if table.is_full() { :block_and_page } else { :block })
  planner.make_room(arena, table, staying)
}

// The block has to be live.
pub fn for_live_block(arena: Arena, table: Table, block: Block, staying: [Block]) -> List<Move>? {
  claim if succeeds and result is some(plan) { is_permitted(plan, arena, table, staying) }
  claim if succeeds and result is some(plan) { plan.last()?.block == block }

  if staying.has(block) { return none }

  request = table.live(arena.ledger, block).request()
  var planner = Planner(arena, request, :block)
  var moves = try planner.make_room(arena, table, staying + [block])
  home = planner.actual.for_block(request) else panic("the moves have made room")
  moves.push(Move { block, address: home.address() })
  moves
}

pub fn for_stranded_page(arena: Arena, table: Table, staying: [Block]) -> List<Move>? {
  claim if succeeds and result is some(plan) { is_permitted(plan, arena, table, staying) }

  if arena.stranded.is_empty() { return [] }

  var planner = Planner(arena, Request { cell_count: page_cells, allowance: 0 }, :stranded_page)
  planner.make_room(arena, table, staying)
}

// What the room is for. A new block may need a page for its record too.
type Purpose = block | block_and_page | stranded_page

// Both sketches have the moves that have been tried so far.
type Planner {
  request: Request,
  purpose: Purpose,
  // Where the stranded pages are before any move, in the arena's order.
  stranded: List<Cells>,
  // The free space as the heap would have it.
  actual: Sketch,
  // The same, but with none of the site free.
  outside: Sketch,
}

fn Planner.new(arena: Arena, request: Request, purpose: Purpose) -> Planner {
  actual = Sketch(arena.space, arena.ledger)
  stranded =
    arena.stranded.map(page => arena.page_home(page) else panic("a stranded page has a place"))
  Planner { request, purpose, stranded, actual, outside: actual }
}

fn Planner.make_room(edit self, arena: Arena, table: Table, staying: [Block]) -> List<Move>? {
  claim if succeeds and result is some(plan) { is_permitted(plan, arena, table, staying) }

  if @has_room() { return [] }

  extra_cells = if @purpose is :block_and_page { page_cells } else { 0 }
  if arena.space.free_cells < @request.cell_count + extra_cells { return none }

  survey = Survey(arena, table, staying)
  for site in survey.sites(@actual.flawed, @request, extra_cells) {
    if @clear(site, survey.tenants_of(site)) is some(moves) { return moves }
    @actual.rewind()
    @outside.rewind()
  }

  none
}

// As in Arena.home_beside_page, only the highest and lowest places for a page have to be tried.
fn Planner.has_room(edit self) -> Bool {
  if @purpose is not :block_and_page { return @actual.for_block(@request) is not none }

  highest = @actual.for_page(page_cells) else return false
  lowest = @actual.lowest_perfect(page_cells) else panic("a page has a place")
  @has_room_beside(highest) or @has_room_beside(lowest)
}

fn Planner.has_room_beside(edit self, page: Cells) -> Bool {
  @actual.occupy(page)
  home = @actual.for_block(@request)
  @actual.release(page)
  home is not none
}

// Returns the moves, or none if the site doesn't work.
fn Planner.clear(edit self, site: Cells, tenants: [Tenant]) -> List<Move>? {
  claim if result is some(plan) {
    plan.size == tenants.size and every at in 0..plan.size { plan[at].block == tenants[at].block }
  }

  @outside.occupy(site)

  // The stranded pages are only copied once one has room, since they and the sites may be many.
  var moves = List<Move>(), waiting: Set<Cells>? = none
  for tenant in tenants {
    home = try @home_for(tenant.request())
    @shift(tenant.cells, home, site)
    moves.push(Move { block: tenant.block, address: home.address() })
    if not @stranded.is_empty() and @actual.lowest_perfect(page_cells) is not none {
      if @purpose is not :stranded_page { return none }
      waiting = @rescue_pages(waiting.take() else Set.of(@stranded), site)
    }
  }

  is_page_rescued = waiting is not none
  if is_page_rescued or @has_room() { moves } else { none }
}

// A page may get room before the site is clear, and later moves have to allow for where it goes and
// what it leaves. So this takes the pages in just the order that Arena.rescue_pages does. It
// returns those that still wait.
fn Planner.rescue_pages(edit self, take waiting: Set<Cells>, site: Cells) -> Set<Cells> {
  for page in waiting.keys() {
    home = @actual.for_page(page_cells) else break
    @shift(page, home, site)
    waiting.swap_remove(page)
  }

  waiting
}

// The best place outside the site, unless it's perfect and relocating would pass it over for a
// flawed hole that overlaps the site.
fn Planner.home_for(edit self, request: Request) -> Cells? {
  if @outside.lowest_flawed(request) is some(home) { return home }
  if @actual.lowest_flawed(request) is not none { return none }
  @outside.lowest_perfect(request.cell_count)
}

fn Planner.shift(edit self, from: Cells, to: Cells, site: Cells) {
  @actual.occupy(to)
  @actual.release(from)
  @outside.occupy(to)
  if from.start < site.start {
    @outside.release(Cells { ..from, end: min(from.end, site.start) })
  }

  if from.end > site.end {
    @outside.release(Cells { ..from, start: max(from.start, site.end) })
  }
}
