// The stretches that a plan could clear, and the blocks that would have to leave each.
import ./arena { Arena }
import ./blocks { Block, Record, Table }
import ./cells { Cells, cell_bytes }
import ./ledger { page_bytes }
import ./placement { Request }
import ./sketch { FlawedCell }

// A block that may move. Those of one site leave it in order of `turn`.
pub data Tenant { block: Block, cells: Cells, allowance: Int, turn: Int }

pub fn Tenant.request(self) -> Request {
  Request { cell_count: @cells.count(), allowance: @allowance }
}

pub type Survey {
  // These two are in order of address.
  pub readonly tenants: List<Tenant>,
  // The pages, the suspect blocks and those that must stay.
  obstacles: List<Cells>,
  usable_cells: Int,
}

pub spec fn may_move(block: Block, arena: Arena, table: Table, staying: [Block]) -> Bool {
  not staying.has(block) and (table.has(arena.ledger, block) or not arena.ledger.is_valid())
}

pub spec fn has_each_once(tenants: [Tenant]) -> Bool {
  tenants.all_distinct(tenant => tenant.block)
}

// Reads every record.
pub fn Survey.new(arena: Arena, table: Table, staying: [Block]) -> Survey {
  claim if succeeds {
    has_each_once(result.tenants)
      and every tenant in result.tenants { may_move(tenant.block, arena, table, staying) }
  }

  (records, pinned) = (records_in_turn(arena, table), Set.of(staying))
  var tenants = List<Tenant>()
  var obstacles = arena.ledger.page_addresses().map(address => Cells.covering(address, page_bytes))
  for turn, (block, record) in records {
    invariant has_each_once(tenants)
    invariant every tenant in tenants {
      0 <= tenant.turn < turn
        and tenant.block == records[tenant.turn].0
        and may_move(tenant.block, arena, table, staying)
    }

    if record.is_suspect or pinned.has(block) {
      obstacles.push(record.cells())
    } else {
      tenants.push(Tenant { block, cells: record.cells(), allowance: record.allowance, turn })
    }
  }

  tenants.sort_by_int(tenant => tenant.cells.start)
  obstacles.sort_by_int(cells => cells.start)
  Survey { tenants, obstacles, usable_cells: arena.ledger.region.bytes.size / cell_bytes }
}

// The least tolerant first, then the larger, then the lower.
fn records_in_turn(arena: Arena, table: Table) -> List<(Block, Record)> {
  claim if succeeds { result.all_distinct(pair => pair.0) }
  claim if succeeds and arena.ledger.is_valid() {
    every pair in result { table.has(arena.ledger, pair.0) }
  }

  live = table.blocks_where(arena.ledger, _ => true)
  var records = live.map(block => (block, table.live(arena.ledger, block)))
  records.sort_by(((_, record)) => (record.allowance, -record.size, record.address))
  records
}

// Every site for this request: those that move the fewest cells first, then the lowest, then the
// shorter. Each may also be lengthened by `extra_cells` perfect ones.
pub fn Survey.sites(self, flawed: [FlawedCell], request: Request, extra_cells: Int) -> List<Cells> {
  var starts = [0].list() + @tenants.map(tenant => tenant.cells.end)
  starts += @obstacles.map(cells => cells.end) + flawed.map(one => one.cell + 1)
  starts.sort()
  starts.dedup()

  var found = List<Cells>()
  for start in starts {
    site = Cells.starting(start, request.cell_count)
    if not @can_clear(flawed, site, request.allowance) { continue }
    found.push(site)
    if extra_cells > 0 and @can_clear(flawed, Cells.starting(site.end, extra_cells), 0) {
      found.push(Cells { start, end: site.end + extra_cells })
    }
  }

  @cheapest_first(found)
}

fn Survey.can_clear(self, flawed: [FlawedCell], cells: Cells, allowance: Int) -> Bool {
  obstacle = @obstacles.get(@obstacles.partition_point(one => one.end <= cells.start))
  cells.end <= (obstacle?.start else @usable_cells)
    and flaws_below(flawed, cells.end) - flaws_below(flawed, cells.start) <= allowance
}

fn flaws_below(flawed: [FlawedCell], cell: Int) -> Int {
  flawed[..flawed.partition_point(one => one.cell < cell)].last()?.through else 0
}

// Sites that cost the same keep their order.
fn Survey.cheapest_first(self, found: [Cells]) -> List<Cells> {
  var cells_below = [0].list()
  for at, tenant in @tenants { cells_below.push(cells_below[at] + tenant.cells.count()) }

  var priced = found.map(site => {
    (first, end) = @tenant_range(site)
    (cells_below[end] - cells_below[first], site)
  })

  priced.sort_by_int(((cost, _)) => cost)
  priced.map(((_, site)) => site)
}

// The blocks that overlap a site, in the order in which they leave it.
pub fn Survey.tenants_of(self, site: Cells) -> List<Tenant> {
  claim if has_each_once(@tenants) { has_each_once(result) }
  claim every tenant in result { @tenants.has(tenant) }

  (first, end) = @tenant_range(site)
  var leaving = copy @tenants[first..end]
  leaving.sort_by_int(tenant => tenant.turn)
  leaving
}

fn Survey.tenant_range(self, site: Cells) -> (Int, Int) {
  (
    @tenants.partition_point(tenant => tenant.cells.end <= site.start),
    @tenants.partition_point(tenant => tenant.cells.start < site.end),
  )
}
