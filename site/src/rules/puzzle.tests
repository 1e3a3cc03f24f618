import ./edge { answer_to }

pub const small_recipe = Recipe { grid: :four, difficulty: :gentle, number: 1 }

// Four pieces, given the seams along the top row, the bottom row, the left column and the right.
fn pieces_with(upper: Edge, lower: Edge, left: Edge, right: Edge) -> List<Piece> {
  rim: Edge = [0, 0, 0, 0, 0]
  [
    Piece { bird: :wren, edges: [rim, upper, left, rim], first_side: :top },
    Piece { bird: :robin, edges: [rim, rim, right, answer_to(upper)], first_side: :bottom },
    Piece { bird: :dove, edges: [answer_to(left), lower, rim, rim], first_side: :right },
    Piece { bird: :lark, edges: [answer_to(right), rim, rim, answer_to(lower)], first_side: :top },
  ]
}

fn pieces_with_right_seam(right: Edge) -> List<Piece> {
  pieces_with([1, 4, 2, 0, -1], [-3, 0, 4, -2, -4], [4, -1, -3, 2, -3], right)
}

// A puzzle that's small enough to work out by hand, which other files' tests use too.
pub fn small_puzzle() -> Puzzle {
  Puzzle.checked(small_recipe, pieces_with_right_seam([-2, -4, 1, 4, -3]))
    else panic("the small puzzle isn't fair")
}

test "a fair puzzle is accepted" {
  expect small_puzzle().edge(EdgeId { cell: 1, side: :left }) == [1, 0, -2, -4, -1]
}

test "a false partner may be out by the margin, but not by one less" {
  expect Puzzle.checked(small_recipe, pieces_with_right_seam([4, 4, 2, 4, -1])) is not none
  expect Puzzle.checked(small_recipe, pieces_with_right_seam([4, 4, 2, 3, -1])) is none
}

test "a seam that's too like a straight edge is rejected" {
  expect Puzzle.checked(small_recipe, pieces_with_right_seam([-2, 0, -2, 0, -2])) is none
}

test "a seam that doesn't fit, a bent rim, a short edge and a missing piece are all rejected" {
  var pieces = small_puzzle().pieces
  match each(0..4) {
    0 => pieces[1].edges[3][0] += 1
    1 => pieces[0].edges[0][2] = 1
    2 => pieces[0].edges[0].truncate(4)
    else => pieces.truncate(3)
  }

  expect Puzzle.checked(small_recipe, pieces) is none
}

// The small puzzle's birds, cut another way. With `keeps_first_seam`, Robin joins Wren just as it
// does there. Otherwise no seam is the same, and the loose pieces' edges are numbered differently.
pub fn recut_small_puzzle(keeps_first_seam: Bool) -> Puzzle {
  upper: Edge = if keeps_first_seam { [1, 4, 2, 0, -1] } else { [-4, 3, -1, 4, 2] }
  var pieces = pieces_with(upper, [3, 0, -4, 2, 4], [-4, 1, 3, -2, 3], [2, -4, -4, 0, 3])
  if not keeps_first_seam {
    for edit piece in pieces { piece.first_side = :left }
  }

  Puzzle.checked(small_recipe, pieces) else panic("the recut puzzle isn't fair")
}
