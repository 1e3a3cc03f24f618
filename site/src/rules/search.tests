import json
import ./birds { Bird }
import ./game { join_one }
import ./grid { EdgeId }
import ./maker { make }
import ./recipe { Recipe }

// The model knows pieces only as a player does. This is a piece in a place, with the numbers of its
// edges at the top, the right, the bottom and the left.
data Lying { row: Int, column: Int, bird: Bird, numbers: List<Int> }

data Model { misses: List<Lying> = [], marks: List<Lying> = [] }

// Turns a piece in the empty place until that edge faces the open one.
fn lay(game: Game, bird: Bird, number: Int) -> Lying {
  EdgeId { cell, side } = game.pair()?.open else panic("the puzzle is complete")
  (down, across, facing) = [(-1, 0, 2), (0, 1, 3), (1, 0, 0), (0, -1, 1)][Int(side)]
  var numbers: List<Int> = [1, 2, 3, 4]
  while numbers[facing] != number { numbers = numbers[1..] + [numbers[0]] }
  columns = game.grid().columns
  Lying { row: cell / columns + down, column: cell % columns + across, bird, numbers }
}

fn sounds_level(game: Game, bird: Bird, number: Int) -> Bool {
  piece = game.puzzle.pieces.first_where(piece => piece.bird == bird) else panic("no such bird")
  piece.edges[(Int(piece.first_side) + number - 1) % 4].all(height => height == 0)
}

fn Model.allows(self, game: Game, bird: Bird, number: Int) -> Bool {
  lying = lay(game, bird, number)
  rim: List<Bool> = [
    lying.row == 0,
    lying.column == game.grid().columns - 1,
    lying.row == game.grid().rows - 1,
    lying.column == 0,
  ]
  lying.numbers.map(other => sounds_level(game, bird, other)) == rim
    and not (@misses + @marks).has(lying)
}

fn loose_edges(game: Game) -> List<(Bird, Int)> {
  game.loose.flat_map(piece => List.filled_by(4, turns => (game.bird(piece.cell), turns + 1)))
}

fn in_hand(game: Game) -> (Bird, Int) {
  piece = game.held() else panic("the puzzle is complete")
  (game.bird(piece.cell), piece.turns + 1)
}

// Walks round from the edge in hand, one edge at a time.
fn Model.next(self, game: Game, direction: Direction) -> (Bird, Int) {
  edges = if direction == :forward { loose_edges(game) } else { loose_edges(game).reversed() }
  here = edges.find(in_hand(game)) else panic("the edge in hand isn't loose")
  (edges[here + 1..] + edges[..here + 1]).first_where(
    ((bird, number)) => @allows(game, bird, number)
  ) else in_hand(game)
}

fn Lying.shares_place(self, other: Lying) -> Bool { @row == other.row and @column == other.column }

type Step =
  | search(Direction)
  | rule_out
  | clear_marks
  | hint
  | turn
  | next_piece
  | next_open_edge
  | try_together
  | join

test "whatever is played, the candidates and their order are those of a plain model" (
  recipe: Recipe,
  steps: List<Step>,
) {
  var game = Game(make(recipe)), model = Model {}
  for step in steps {
    (bird, number) = in_hand(game)
    lying = lay(game, bird, number)
    expect game.is_ruled_out() == model.marks.has(lying)
    match step {
      :search(direction) => {
        (wanted, before) = (model.next(game, direction), copy game.loose)
        pick_up_candidate(edit game, direction)
        expect in_hand(game) == wanted
        expect before.all(piece => game.loose.has(piece) or game.bird(piece.cell) == wanted.0)
      }
      :rule_out => {
        is_allowed = model.allows(game, bird, number)
        if is_allowed { model.marks.push(lying) }
        wanted = model.next(game, :forward)
        expect rule_out(edit game) == is_allowed and in_hand(game) == wanted
      }
      :clear_marks => {
        game.clear_marks()
        model.marks.retain(mark => not mark.shares_place(lying))
      }
      :hint => {
        game.take_hint()
        model.marks.retain(mark => not mark.shares_place(lying) or mark.bird != in_hand(game).0)
      }
      :turn => game.turn(:forward)
      :next_piece => game.pick_up_next(:forward)
      :next_open_edge => game.choose_next_open_edge(:forward)
      :try_together => {
        joins = game.joins.size
        game.try_together()
        if game.joins.size == joins { model.misses.push(lying) }
      }
      :join => join_one(edit game)
    }

    if game.is_complete() { break }
    edges = loose_edges(game)
    expect candidates(game).map(rank => edges[rank])
      == edges.filter(((other, edge)) => model.allows(game, other, edge))
  }
}

test "with every candidate ruled out at every place, a puzzle is still finished without a miss" {
  var game = Game(make(Recipe { grid: :sixteen, difficulty: :virtuoso, number: 1 }))
  while not game.is_complete() {
    for open in game.open_edges().reversed() {
      game.choose_open_edge(open)
      while not candidates(game).is_empty() { _ = rule_out(edit game) }
    }

    join_one(edit game)
  }

  expect game.tries() == 15 and game.hinted.is_empty() and game.marks.size > 100
  expect json.try_decode<Game>(json.encode(game)) == game
}
