// Searches five spots, each with room for four cells and walls in its own row. More flaws would
// only help the last. Returns the spots that were tried.
fn Ceilings.tried(edit self, cell_count: Int, allowance: Int) -> List<Int> {
  var spots = List<Int>()
  _ = @search(
    Request { cell_count, allowance },
    spot => {
      spots.push(spot)
      if cell_count <= 4 { return :found(Cells.starting(spot * row_cells, cell_count)) }
      ceiling = Ceiling {
        cell_count: 4,
        until_allowance: if spot == 4 { allowance + 1 } else { 99 },
      }

      :missed(Miss { ceiling, walls: [spot * row_cells; 2] })
    },
    _ => Ceiling { cell_count: row_cells },
  )

  spots
}

test "a spot that has missed is only tried again if it might now have room" {
  var ceilings = Ceilings(5, 5)
  expect ceilings.tried(9, 1) == [0, 1, 2, 3, 4]
  expect ceilings.tried(5, 1).is_empty()
  expect ceilings.tried(4, 1) == [0]
  expect ceilings.tried(5, 2) == [4]
  ceilings.open_row(2)
  expect ceilings.tried(5, 2) == [2]
}

test "a failed bank isn't searched again each time that the allowance rises" {
  var ceilings = Ceilings(60, 1), attempts = 0
  for allowance in 1..10 {
    ceiling = Ceiling { cell_count: allowance, until_allowance: allowance + 1 }
    _ = ceilings.search(
      Request { cell_count: allowance + 1, allowance },
      _ => {
        attempts += 1
        :missed(Miss { ceiling, walls: [0, 0] })
      },
      _ => ceiling,
    )
  }

  expect attempts == 60
}
