// A way for a loose piece to lie in an empty place. It's the same one at each of that place's open
// edges, though another edge of the piece faces each of them.
import json { Json }
import ./edge { is_straight }
import ./game { Pair }
import ./grid { Cell, EdgeId, Grid, Side }
import ./puzzle { Puzzle }

// `top` is the side of the piece that's at the top of the place.
pub data Placement is Json { place: Cell, piece: Cell, top: Side }

// The piece's edge that lies along one side of the place.
pub fn Placement.edge_along(self, side: Side) -> EdgeId {
  EdgeId { cell: @piece, side: Side.all[(Int(@top) + Int(side)) % 4] }
}

// How the held piece would lie if the two edges were joined.
pub fn placement_of(grid: Grid, pair: Pair) -> Placement {
  require pair.open.cell < grid.size() and grid.partner(pair.open) is not none
  claim if grid.partner(pair.open) is some(gap) {
    result.place == gap.cell and result.edge_along(gap.side) == pair.held
  }

  gap = grid.partner(pair.open) else panic("an open edge has no partner")
  top = Side.all[(Int(pair.held.side) + 4 - Int(gap.side)) % 4]
  Placement { place: gap.cell, piece: pair.held.cell, top }
}

// The piece's straight edges are on the puzzle's rim, and its other edges aren't.
pub fn Placement.suits_the_rim(self, puzzle: Puzzle) -> Bool {
  require @place < puzzle.pieces.size and @piece < puzzle.pieces.size

  Side.all.all(side => {
    is_on_rim = puzzle.recipe.grid.partner(EdgeId { cell: @place, side }) is none
    is_straight(puzzle.edge(@edge_along(side))) == is_on_rim
  })
}
