// Searches five spots, each with room for four cells and walls in its own row. More flaws would
// only help the last. Returns the spots that were tried.
fn Ceilings.tried(edit self, cell_count: Int, allowance: Int) -> List<Int> {
  var spots = List<Int>()
  _ = @search(Request { cell_count, allowance }, spot => {
    spots.push(spot)
    if cell_count <= 4 { return :found(Cells.starting(spot * row_cells, cell_count)) }
    ceiling = Ceiling { cell_count: 4, until_allowance: if spot == 4 { allowance + 1 } else { 99 } }
    :missed(Miss { ceiling, walls: [spot * row_cells; 2] })
  })

  spots
}

test "a spot that has missed is only tried again if it might now have room" {
  var ceilings = Ceilings(5, 5)
  expect ceilings.tried(9, 1) == [0, 1, 2, 3, 4]
  expect ceilings.tried(5, 1).is_empty()
  expect ceilings.tried(4, 1) == [0]
  expect ceilings.tried(5, 2) == [4]
  ceilings.open_row(2)
  expect ceilings.tried(5, 2) == [2]
}
