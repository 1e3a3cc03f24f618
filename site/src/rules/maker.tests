import ./grid { Grid }
import ./recipe { last_number }

// How far each false partner is from fitting. This goes by the brief, and uses none of the rules'
// own functions.
fn false_partner_distances(puzzle: Puzzle) -> List<Int> {
  columns = puzzle.recipe.grid.columns
  var distances = List<Int>()
  for cell, piece in puzzle.pieces {
    for side, edge in piece.edges {
      if edge.all(height => height == 0) { continue }
      partner = ([cell - columns, cell + 1, cell + columns, cell - 1][side], (side + 2) % 4)
      for other_cell, other_piece in puzzle.pieces {
        for other_side, other in other_piece.edges {
          var distance = 0
          for step, height in other.reversed() { distance += (edge[step] + height).abs() }
          if (other_cell, other_side) == partner {
            expect distance == 0
          } else {
            distances.push(distance)
          }
        }
      }
    }
  }

  distances
}

table least_distance(difficulty: Difficulty) -> Int {
  :gentle   => 7
  :keen     => 5
  :virtuoso => 2
}

test "no false partner is closer than its difficulty allows" (recipe: Recipe) {
  distances = false_partner_distances(make(recipe))
  expect distances.all(distance => distance >= least_distance(recipe.difficulty))
}

test "every recipe that can be chosen makes a puzzle" {
  set_time_limit(240s)
  for grid in Grid.all {
    for difficulty in Difficulty.all {
      for number in 1..=last_number {
        expect make(Recipe { grid, difficulty, number }).pieces.size == grid.size()
      }
    }
  }
}

test "a virtuoso puzzle has false partners that a gentle one would reject" {
  puzzle = make(Recipe { grid: :nine, difficulty: :virtuoso, number: each(1..=20) })
  expect false_partner_distances(puzzle).any(distance => distance <= 4)
}

test "a recipe always makes the same puzzle, with a different bird on each piece" (recipe: Recipe) {
  puzzle = make(recipe)
  expect make(recipe) == puzzle
  expect Set.of(puzzle.pieces.map(piece => piece.bird)).size == puzzle.pieces.size
}
