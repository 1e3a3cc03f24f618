import json
import ./maker { make }
import ./puzzle { small_puzzle }
import ./recipe { Recipe }

fn held_bird(game: Game) -> Bird? { game.held().map(piece => game.bird(piece.cell)) }

// Makes one join by listening alone: it looks at shapes, and not at where the pieces belong.
pub fn join_one(edit game: Game) {
  for _ in 0..game.loose.size {
    for _ in 0..4 {
      if game.pair() is some(pair) and game.pair_fits(pair) { return game.try_together() }
      game.turn(:forward)
    }

    game.pick_up_next(:forward)
  }

  panic("nothing fits the open edge")
}

test "the loose pieces are in alphabetical order, and go round in a circle" {
  var game = Game(small_puzzle())
  expect game.loose.map(piece => game.bird(piece.cell)) == [:dove, :lark, :robin]
  game.pick_up_next(:back)
  expect held_bird(game) == :robin
  game.pick_up_next(:forward)
  expect held_bird(game) == :dove
}

test "the right piece joins only when it's turned the right way" {
  var game = Game(small_puzzle())
  game.pick_up(1)
  game.try_together()
  expect game.joins.is_empty() and game.tries() == 1
  game.turn(:forward)
  game.try_together()
  expect game.is_placed(1) and game.tries() == 2
  expect game.pair()?.open == EdgeId { cell: 0, side: :bottom }
  expect game.open_edges() == [EdgeId { cell: 0, side: :bottom }, EdgeId { cell: 1, side: :bottom }]
}

test "a miss or a hint that's repeated counts once" {
  var game = Game(small_puzzle())
  for _ in 0..2 {
    game.take_hint()
    game.try_together()
  }

  expect held_bird(game) == :robin and game.tries() == 1 and game.hinted.size == 1
}

test "pieces that are kept nearby can be reached without the others, turned as they were left" {
  var game = Game(small_puzzle())
  game.turn(:back)
  game.keep_or_put_back()
  game.pick_up(1)
  game.keep_or_put_back()
  game.pick_up_next_nearby()
  expect game.held() == Loose { cell: 2, turns: 3, is_nearby: true }
  game.pick_up_next_nearby()
  expect held_bird(game) == :robin
  game.keep_or_put_back()
  expect game.loose.count(piece => piece.is_nearby) == 1
}

test "the rim and the edges of loose pieces can't be chosen as the open edge" {
  var game = Game(small_puzzle())
  game.choose_open_edge(each(EdgeId { cell: 0, side: :top }, EdgeId { cell: 3, side: :top }))
  expect game == Game(small_puzzle())
}

type Move =
  | turn(Direction)
  | pick_up(Cell)
  | next_piece(Direction)
  | keep
  | next_nearby
  | next_open_edge(Direction)
  | hint
  | try_together
  | join

test "whatever has been done, the puzzle can be saved, and finished without another miss" (
  recipe: Recipe,
  moves: List<Move>,
) {
  var game = Game(make(recipe))
  for move in moves {
    match move {
      :turn(direction) => game.turn(direction)
      :pick_up(cell) => game.pick_up(cell)
      :next_piece(direction) => game.pick_up_next(direction)
      :keep => game.keep_or_put_back()
      :next_nearby => game.pick_up_next_nearby()
      :next_open_edge(direction) => game.choose_next_open_edge(direction)
      :hint => game.take_hint()
      :try_together => game.try_together()
      :join => if not game.is_complete() { join_one(edit game) }
    }
  }

  expect json.try_decode<Game>(json.encode(game)) == game
  misses = game.misses.size
  while not game.is_complete() { join_one(edit game) }
  expect game.tries() == misses + recipe.grid.size() - 1
}
