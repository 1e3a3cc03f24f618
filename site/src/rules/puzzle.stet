// A set of pieces that's been checked to be fair. There's no other way to get a Puzzle, so the
// maker is free to propose whatever it likes.
import json { Json }
import ./birds { Bird }
import ./edge { Edge, Height, fits, is_straight, misfit }
import ./grid { EdgeId, Side }
import ./recipe { Recipe }

// The player knows a piece's edges as 1 to 4, clockwise from `first_side`. That's chosen at random,
// so the numbers don't say which way up the piece goes.
pub data Piece is Json { bird: Bird, edges: [Edge; 4], first_side: Side }

pub type Puzzle { pub readonly recipe: Recipe, pub readonly pieces: List<Piece> }
  claim has_right_sizes(@recipe, @pieces)
  // An edge on the rim is straight, and any other fits its true partner.
  claim every id in @recipe.grid.edges() {
    match @recipe.grid.partner(id) {
      none => is_straight(edge_in(@pieces, id))
      some(partner) => fits(edge_in(@pieces, id), edge_in(@pieces, partner))
    }
  }
  // Every false partner, straight edges included, is out by at least the difficulty's margin.
  claim every id in @recipe.grid.edges() {
    every other in @recipe.grid.edges() {
      if @recipe.grid.partner(id) is some(partner) and other != partner {
        misfit(edge_in(@pieces, other), edge_in(@pieces, id)) >= @recipe.difficulty.margin
      }
    }
  }

pub Puzzle is Json

// Returns none unless the pieces make a fair puzzle.
pub fn Puzzle.checked(recipe: Recipe, take pieces: List<Piece>) -> Puzzle? {
  claim if result is some(puzzle) { puzzle.recipe == recipe and puzzle.pieces == pieces }

  if not has_right_sizes(recipe, pieces) { return none }
  if not recipe.grid.edges().all(id => is_fair(recipe, pieces, id)) { return none }
  Puzzle { recipe, pieces }
}

fn has_right_sizes(recipe: Recipe, pieces: [Piece]) -> Bool {
  pieces.size == recipe.grid.size()
    and pieces.all(piece => piece.edges.all(edge => edge.size == recipe.difficulty.steps))
}

fn is_fair(recipe: Recipe, pieces: [Piece], id: EdgeId) -> Bool {
  edge = edge_in(pieces, id)
  partner = recipe.grid.partner(id) else return is_straight(edge)
  fits(edge, edge_in(pieces, partner)) and recipe.grid.edges().all(other => {
    other == partner or misfit(edge_in(pieces, other), edge) >= recipe.difficulty.margin
  })
}

fn edge_in(pieces: [Piece], id: EdgeId) -> [Height] { pieces[id.cell].edges[Int(id.side)] }

pub fn Puzzle.edge(self, id: EdgeId) -> [Height] { edge_in(@pieces, id) }

// Shape alone is enough to solve a puzzle: only an edge's true partner fits it.
pub proof fn only_the_partner_fits(puzzle: Puzzle, id: EdgeId, other: EdgeId) {
  require id.cell < puzzle.pieces.size and other.cell < puzzle.pieces.size
  require puzzle.recipe.grid.partner(id) is not none
  claim fits(puzzle.edge(other), puzzle.edge(id)) == (puzzle.recipe.grid.partner(id) == other)
}

// A straight edge is a sure sign of the rim, since any other is too unlike the first piece's top.
pub proof fn only_the_rim_is_straight(puzzle: Puzzle, id: EdgeId) {
  require id.cell < puzzle.pieces.size
  claim is_straight(puzzle.edge(id)) == (puzzle.recipe.grid.partner(id) is none)
}
