import random
import ../rules/edge { is_straight }
import ../rules/game { Direction }
import ../rules/grid { Cell, EdgeId, Side }
import ../rules/maker
import ../rules/puzzle { Piece, Puzzle, small_puzzle }
import ../rules/recipe { Number, Recipe }
import ./moves { make_move }
import ./verdict { reply_to_try }

fn answer(edit game: Game, move: Move) -> Reply {
  made = make_move(edit game, move)
  reply_to(made, game, :steady)
}

fn try_together(edit game: Game) -> Reply {
  pair = game.pair() else panic("the puzzle is complete")
  game.try_together()
  reply_to_try(game, pair)
}

pub fn pitches(score: Score) -> List<Int> {
  score.filter_map(beat => beat.notes.first().map(note => note.pitch))
}

test "the right edge's melody is the open edge's upside down" {
  var game = Game(small_puzzle())
  expect pitches(answer(edit game, :hear_open).score) == [69, 67, 69, 74, 79, 71]
  expect answer(edit game, :pick_up(1)).words == "Robin, edge 1."
  turned = answer(edit game, :turn(:forward))
  expect turned.words == "Robin, edge 2."
  expect pitches(turned.score) == [69, 71, 69, 64, 59, 67]
  expect pitches(answer(edit game, :hear_both).score)
    == [69, 67, 69, 74, 79, 71, 69, 71, 69, 64, 59, 67]
}

test "a miss says where the edges collide and gap, and is remembered" {
  var game = Game(small_puzzle())
  expect try_together(edit game).words
    == "No fit. Collides at steps 3 and 4. Gaps at steps 1 and 5."
  expect answer(edit game, :turn(:forward)).words == "Dove, edge 2."
  expect answer(edit game, :turn(:back)).words == "Dove, edge 1, tried."
}

test "a join says where the piece lands and what's next, and plays its phrase" {
  var game = Game(small_puzzle())
  expect answer(edit game, :hint).words == "Robin belongs here. Turn it until it answers."
  game.turn(:forward)
  joined = try_together(edit game)
  expect joined.words
    == "Joined! Robin lands in row 1, column 2. It's olive brown, with an orange breast. 2 to go. "
      + "Open edge: Below Wren. In hand: Dove, edge 1."
  expect joined.score == tune.whole_tune(game)
  expect answer(edit game, :next_open_edge(:forward)).words == "Below Robin, row 2, column 2."
  expect answer(edit game, :ask_board).words.ends_with("Row 1: Wren, Robin. Row 2: empty, empty.")
}

test "the player can ask where they are" {
  var game = Game(small_puzzle())
  expect answer(edit game, :next_nearby).words.starts_with("Nothing is nearby.")
  expect answer(edit game, :keep_or_put_back).words == "Dove is kept nearby."
  game.take_hint()
  game.keep_or_put_back()
  expect answer(edit game, :ask_where).words
    == "Open edge: Right of Wren. In hand: Robin, edge 1, nearby. Nearby: Dove and Robin. "
      + "3 to go, after 0 tries and 1 hint. 3 candidates."
  expect answer(edit game, :keep_or_put_back).words == "Robin is back in the box."
}

test "a miss is called close if it's out by no more than one for each step" {
  game = Game(maker.make(Recipe { grid: :sixteen, difficulty: :virtuoso, number: 1 }))
  open = EdgeId { cell: 0, side: :right }
  var close_misses = 0
  for held in game.grid().edges() {
    distance = game.contacts(Pair { open, held }).sum(overlap => overlap.abs())
    if distance == 0 { continue }
    is_close = words.miss(game, Pair { open, held }).starts_with("No fit, but close.")
    expect is_close == (distance <= 9)
    if is_close { close_misses += 1 }
  }

  expect close_misses > 0
}

// What's said when one of the small puzzle's edges is tried against the right of Wren, which goes
// −1, 0, 2, 4, 1 along the held edge.
fn words_of_miss(cell: Cell, side: Side) -> Text {
  words.miss(Game(small_puzzle()), Pair {
    open: EdgeId { cell: 0, side: :right },
    held: EdgeId { cell, side },
  })
}

test words_of_miss {
  1, :top    => "No fit. Collides at steps 3, 4 and 5. Gaps at step 1."
  1, :bottom => "No fit. Collides at steps 3 and 4. Gaps at steps 1, 2 and 5."
  3, :left   => "No fit. Collides at steps 1, 2, 4 and 5. Gaps at step 3."
}

test "A answers as J would with the right edge in hand, whatever is in hand" (recipe: Recipe) {
  var game = Game(maker.make(recipe))
  if each(true, false) { game.switch_lamp() }
  while not game.is_complete() {
    wanted = answer(edit game, :hear_wanted)
    game.take_hint()
    while game.pair() is some(pair) and not game.pair_fits(pair) { game.turn(:forward) }
    held = answer(edit game, :hear_held)
    expect wanted.words == held.words
    expect wanted.score.map(beat => (beat.notes, beat.wait_ms))
      == held.score.map(beat => (beat.notes, beat.wait_ms))
    game.try_together()
  }
}

// Which of a piece's edges 1 to 4 are straight.
fn straight_edges(piece: Piece) -> List<Bool> {
  List.filled_by(4, turns => is_straight(piece.edges[(Int(piece.first_side) + turns) % 4]))
}

// A puzzle whose birds have the same straight edges, but other shapes, places and ways up.
fn twin_of(puzzle: Puzzle, number: Number) -> Puzzle {
  var rng = random.new(number)
  var pieces = maker.make(Recipe { ..puzzle.recipe, number }).pieces
  var free = List.filled_by(pieces.size - 1, index => index + 1)
  pieces[0].bird = puzzle.pieces[0].bird
  for original in puzzle.pieces[1..] {
    ways = free.flat_map(cell => {
      Side.all.map(first_side => (cell, Piece { ..pieces[cell], bird: original.bird, first_side }))
    })

    alike = ways.filter(way => straight_edges(way.1) == straight_edges(original))
    (cell, piece) = alike[rng.below(alike.size)]
    pieces[cell] = piece
    free.retain(other => other != cell)
  }

  Puzzle.checked(puzzle.recipe, pieces) else panic("the twin isn't fair")
}

fn would_miss(game: Game) -> Bool { game.pair() is some(pair) and not game.pair_fits(pair) }

type Step = make(Move) | search(Direction) | rule_out | miss

test "the search says the same in two puzzles with the same straight edges and different answers" (
  recipe: Recipe,
  number: Number,
  steps: List<Step>,
) {
  var game = Game(maker.make(recipe))
  var twin = Game(twin_of(game.puzzle, number))
  for step in steps {
    move: Move = match step {
      // A hint and the lamp are meant to tell, and a cell is another bird in the twin.
      :make(:hint | :switch_lamp | :pick_up(_)) => continue
      :make(made) => made
      :search(direction) => :next_candidate(direction)
      :rule_out => :rule_out
      :miss => {
        if not (would_miss(game) and would_miss(twin)) { continue }
        game.try_together()
        twin.try_together()
        :ask_where
      }
    }

    expect answer(edit game, move).words == answer(edit twin, move).words
  }
}
