fn neighbors(grid: Grid, cell: Cell) -> List<Int?> {
  Side.all.map(side => grid.partner(EdgeId { cell, side }).map(other => Int(other.cell)))
}

test "a piece's neighbors are above, beside and below it, and don't wrap round the rim" {
  expect neighbors(:twelve, 0) == [none, 1, 4, none]
  expect neighbors(:twelve, 3) == [none, none, 7, 2]
  expect neighbors(:twelve, 4) == [0, 5, 8, none]
  expect neighbors(:twelve, 6) == [2, 7, 10, 5]
  expect neighbors(:twelve, 11) == [7, none, none, 10]
}

test "the rim goes once round the board" (grid: Grid) {
  expect grid.edges().size == 4 * grid.size()
  expect grid.edges().count(edge => grid.partner(edge) is none) == 2 * (grid.rows + grid.columns)
}
