// Where pieces lie on the board, and which of their edges meet.
import json { Json }

pub table Grid | rows: Int | columns: Int {
  four         | 2         | 2
  six          | 2         | 3
  nine         | 3         | 3
  twelve       | 3         | 4
  sixteen      | 4         | 4
}

pub Grid is Json

// A place on the board, counted in reading order. A piece is known by the cell that it belongs in.
pub type Cell = Int where 0 <= it < 16

// These are in clockwise order.
pub type Side = top | right | bottom | left
pub Side is Json

// One edge of one piece, as that piece lies in the finished picture.
pub data EdgeId is Json { cell: Cell, side: Side }

pub table opposite(side: Side) -> Side {
  :top    => :bottom
  :right  => :left
  :bottom => :top
  :left   => :right
}

pub fn Grid.size(self) -> Int { @rows * @columns }
pub fn Grid.row_of(self, cell: Cell) -> Int { cell / @columns }
pub fn Grid.column_of(self, cell: Cell) -> Int { cell % @columns }

// The edge that this one meets in the finished picture. It's none for an edge on the rim.
pub fn Grid.partner(self, edge: EdgeId) -> EdgeId? {
  require edge.cell < @size()
  claim if result is some(other) { other.cell < @size() and other.cell != edge.cell }

  cell = edge.cell
  neighbor = match edge.side {
    :top if cell >= @columns => cell - @columns
    :right if @column_of(cell) < @columns - 1 => cell + 1
    :bottom if cell + @columns < @size() => cell + @columns
    :left if @column_of(cell) > 0 => cell - 1
    else => return none
  }

  EdgeId { cell: neighbor, side: opposite(edge.side) }
}

// Partners are one row or one column apart, and only the rim has none.
pub proof fn partners_are_side_by_side(grid: Grid, edge: EdgeId) {
  require edge.cell < grid.size()

  spec row = grid.row_of(edge.cell)
    + (if edge.side == :bottom { 1 } else if edge.side == :top { -1 } else { 0 })
  spec column = grid.column_of(edge.cell)
    + (if edge.side == :right { 1 } else if edge.side == :left { -1 } else { 0 })
  claim match grid.partner(edge) {
    none => not (0 <= row < grid.rows and 0 <= column < grid.columns)
    some(other) => grid.row_of(other.cell) == row and grid.column_of(other.cell) == column
  }
}

pub proof fn partners_are_mutual(grid: Grid, edge: EdgeId) {
  require edge.cell < grid.size()
  claim if grid.partner(edge) is some(other) { grid.partner(other) == edge }
}

// Every edge of every piece, in reading order.
pub fn Grid.edges(self) -> List<EdgeId> {
  claim every edge: EdgeId { result.has(edge) == (edge.cell < @size()) }

  var edges = List<EdgeId>()
  for cell in 0..@size() {
    for side in Side.all { edges.push(EdgeId { cell, side }) }
  }

  edges
}
