import crc
import ./grid { Grid }
import ./recipe { last_number }

// How far each false partner is from fitting. This goes by the brief, and uses none of the rules'
// own functions.
fn false_partner_distances(puzzle: Puzzle) -> List<Int> {
  columns = puzzle.recipe.grid.columns
  var distances = List<Int>()
  for cell, piece in puzzle.pieces {
    for side, edge in piece.edges {
      if edge.all(height => height == 0) { continue }
      partner = ([cell - columns, cell + 1, cell + columns, cell - 1][side], (side + 2) % 4)
      for other_cell, other_piece in puzzle.pieces {
        for other_side, other in other_piece.edges {
          var distance = 0
          for step, height in other.reversed() { distance += (edge[step] + height).abs() }
          if (other_cell, other_side) == partner {
            expect distance == 0
          } else {
            distances.push(distance)
          }
        }
      }
    }
  }

  distances
}

table least_distance(difficulty: Difficulty) -> Int {
  :gentle   => 7
  :keen     => 5
  :virtuoso => 2
}

test "no false partner is closer than its difficulty allows" (recipe: Recipe) {
  distances = false_partner_distances(make(recipe))
  expect distances.all(distance => distance >= least_distance(recipe.difficulty))
}

test "a virtuoso puzzle has false partners that a gentle one would reject" {
  puzzle = make(Recipe { grid: :nine, difficulty: :virtuoso, number: each(1..=20) })
  expect false_partner_distances(puzzle).any(distance => distance <= 4)
}

test "a recipe always makes the same puzzle, with a different bird on each piece" (recipe: Recipe) {
  puzzle = make(recipe)
  expect make(recipe) == puzzle
  expect Set.of(puzzle.pieces.map(piece => piece.bird)).size == puzzle.pieces.size
}

// A piece's bird, the side that's its edge 1, and its edges clockwise from the top.
fn written_out(piece: Piece) -> Text {
  edges = piece.edges.map(edge => edge.map(height => "{height}").join(" "))
  "{piece.bird.name}, {piece.first_side.name}: {edges.join(" | ")}"
}

pub fn linked_puzzle(code: Str) -> Puzzle {
  make(Recipe.from_code(code) else panic("that's no link"))
}

// Links that friends have shared name these very pieces, so never update the answers in the next
// two tests. A maker that cuts other pieces needs a new kind of link.
test "a link gives the pieces that it always has" {
  expect linked_puzzle("four-keen-42").pieces.map(written_out) == [
    "wren, right: 0 0 0 0 0 0 0 | 2 -3 2 -3 -2 2 4 | -3 -1 -1 4 1 -1 -2 | 0 0 0 0 0 0 0",
    "magpie, right: 0 0 0 0 0 0 0 | 0 0 0 0 0 0 0 | -1 1 4 4 0 -2 0 | -4 -2 2 3 -2 3 -2",
    "puffin, top: 2 1 -1 -4 1 1 3 | 1 3 -2 -2 3 2 -1 | 0 0 0 0 0 0 0 | 0 0 0 0 0 0 0",
    "thrush, top: 0 2 0 -4 -4 -1 1 | 0 0 0 0 0 0 0 | 0 0 0 0 0 0 0 | 1 -2 -3 2 2 -3 -1",
  ]
}

// This covers every piece of all 999 links that begin with `kind`.
fn checksum_of_links(kind: Str) -> u32 {
  var sum: u32 = 0
  for number in 1..=999 {
    for piece in linked_puzzle("{kind}-{number}").pieces {
      sum = crc.crc32(sum, "{written_out(piece)}\n")
    }
  }

  sum
}

test checksum_of_links {
  "four-gentle"      => 0xe159e845
  "four-keen"        => 0xa55c6d29
  "four-virtuoso"    => 0xb2aa690e
  "six-gentle"       => 0xed4f2c70
  "six-keen"         => 0xe7da441b
  "six-virtuoso"     => 0xa8495c5b
  "nine-gentle"      => 0xfaa7cfd0
  "nine-keen"        => 0x6b226601
  "nine-virtuoso"    => 0x943352b1
  "twelve-gentle"    => 0x133aad54
  "twelve-keen"      => 0x19a2ecb9
  "twelve-virtuoso"  => 0xd5159efb
  "sixteen-gentle"   => 0x62af6440
  "sixteen-keen"     => 0x6ce674ad
  "sixteen-virtuoso" => 0xd9d8e2e8
}

// Those rows make every puzzle that can be chosen, so a new size, difficulty or number needs more.
expect Grid.all.size == 5 and Difficulty.all.size == 3 and last_number == 999
