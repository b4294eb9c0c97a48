// Remembers where searches for a place have failed, so that later ones can pass over those spots.
//
// Each spot has a ceiling on what fits there, and a binary tree has the highest of each group.
// Occupying cells leaves them all true, so it costs nothing here. Freeing a cell only voids the
// ceilings of the spots that it was in the way of.
import ./cells { Cells, row_cells }
import ./placement { Request }

// No more than `cell_count` cells fit, with an allowance that's below `until_allowance`.
pub data Ceiling { cell_count: Int, until_allowance: Int = Int.max_value() }

const unknown = Ceiling { cell_count: 0, until_allowance: 0 }

fn Ceiling.rules_out(self, request: Request) -> Bool {
  request.cell_count > @cell_count and request.allowance < @until_allowance
}

fn Ceiling.joined(self, other: Ceiling) -> Ceiling {
  Ceiling {
    cell_count: max(@cell_count, other.cell_count),
    until_allowance: min(@until_allowance, other.until_allowance),
  }
}

// The ceiling rules out the request that missed, and holds until one of the two `walls` is freed.
pub data Miss { ceiling: Ceiling, walls: [Int; 2] }

pub type Attempt = found(Cells) | missed(Miss)

// The spots in start..end.
data Spots { start: Int = Int.max_value(), end: Int = 0 }

// A group of fewer spots is as quick to search as to look up.
const large_group = 8

pub type Ceilings {
  spot_count: Int,
  // Node 1 is the root, and the children of node n are 2n and 2n + 1. The second half is the spots.
  nodes: List<Ceiling>,
  // For each row, the spots that may have a wall in it.
  walled: List<Spots>,
  // The ceilings that groups would have if every cell were free, by node and allowance. Without
  // them, a failed bank would be searched again each time that the allowance rose.
  best_cases: Map<(Int, Int), Ceiling> = Map(),
  // The last request and the node where it was met, unless a spot has opened since.
  last_found: (Request, Int)? = none,
}

pub fn Ceilings.new(spot_count: Size, rows: Size) -> Ceilings {
  leaves = 1 << max(spot_count - 1, 0).bit_width()
  var nodes = List.filled(2 * leaves, unknown)
  nodes[leaves + spot_count..].fill(Ceiling { cell_count: 0 })
  Ceilings { spot_count, nodes, walled: List.filled(rows, Spots {}) }
}

// Tries the spots that aren't ruled out, from the lowest up, until one has a place. `best_case`
// gives a ceiling that would hold for a spot even if every cell were free.
pub inline fn Ceilings.search(
  edit self,
  request: Request,
  attempt: fn(Int) -> Attempt,
  best_case: fn(Int) -> Ceiling,
) -> Cells? {
  leaves = @nodes.size / 2
  var node = if @last_found is some((last, found_at)) and last == request { found_at } else { 1 }
  loop {
    if node < @nodes.size / large_group and 0 < @nodes[node].until_allowance <= request.allowance {
      @renew(node, request, best_case)
    }

    if not @nodes[node].rules_out(request) {
      if node < leaves {
        node *= 2
        continue
      }

      match attempt(node - leaves) {
        :found(home) => {
          @last_found = (request, node)
          return home
        }
        :missed(miss) => @note(node - leaves, miss)
      }
    }

    while node % 2 == 1 {
      if node == 1 { return none }
      node /= 2
      @nodes[node] = @nodes[2 * node].joined(@nodes[2 * node + 1])
    }

    node += 1
  }
}

// Replaces a ceiling that the allowance has outgrown, if the group's best case rules out the
// request.
fn Ceilings.renew(edit self, node: Int, request: Request, best_case: fn(Int) -> Ceiling) {
  (leaves, count) = (@nodes.size / 2, @nodes.size >> node.bit_width())
  ceiling = @best_cases.get_or_insert_by((node, request.allowance), () => {
    var highest = Ceiling { cell_count: 0 }
    first = node * count - leaves
    for spot in first..min(first + count, @spot_count) { highest = highest.joined(best_case(spot)) }
    highest
  })

  if ceiling.rules_out(request) { @nodes[node] = ceiling }
}

fn Ceilings.note(edit self, spot: Int, miss: Miss) {
  @nodes[@nodes.size / 2 + spot] = miss.ceiling
  for wall in miss.walls {
    edit spots = @walled[wall / row_cells]
    spots = Spots { start: min(spots.start, spot), end: max(spots.end, spot + 1) }
  }
}

// Call this whenever a cell of the row is freed.
pub fn Ceilings.open_row(edit self, row: Int) {
  spots = replace(edit @walled[row], Spots {})
  for spot in spots.start..spots.end {
    @last_found = none
    var node = @nodes.size / 2 + spot
    while node > 0 and @nodes[node] != unknown {
      @nodes[node] = unknown
      node /= 2
    }
  }
}
