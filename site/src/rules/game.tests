import json
import ./maker { make }
import ./puzzle { small_puzzle }
import ./recipe { Recipe }

fn held_bird(game: Game) -> Bird? { game.held().map(piece => game.bird(piece.cell)) }

// Makes one join by listening alone: it looks at shapes, and not at where the pieces belong.
pub fn join_one(edit game: Game) {
  for _ in 0..game.loose.size {
    for _ in 0..4 {
      if game.pair() is some(pair) and game.pair_fits(pair) { return game.try_together() }
      game.turn(:forward)
    }

    game.pick_up_next(:forward)
  }

  panic("nothing fits the open edge")
}

test "the loose pieces are in alphabetical order, and go round in a circle" {
  var game = Game(small_puzzle())
  expect game.loose.map(piece => game.bird(piece.cell)) == [:dove, :lark, :robin]
  game.pick_up_next(:back)
  expect held_bird(game) == :robin
  game.pick_up_next(:forward)
  expect held_bird(game) == :dove
}

test "the right piece joins only when it's turned the right way" {
  var game = Game(small_puzzle())
  game.pick_up(1)
  game.try_together()
  expect game.joins.is_empty() and game.tries() == 1
  game.turn(:forward)
  game.try_together()
  expect game.is_placed(1) and game.tries() == 2
  expect game.pair()?.open == EdgeId { cell: 0, side: :bottom }
  expect game.open_edges() == [EdgeId { cell: 0, side: :bottom }, EdgeId { cell: 1, side: :bottom }]
}

test "a miss or a hint that's repeated counts once" {
  var game = Game(small_puzzle())
  for _ in 0..2 {
    game.take_hint()
    game.try_together()
  }

  expect held_bird(game) == :robin and game.tries() == 1 and game.hinted.size == 1
}

test "pieces that are kept nearby can be reached without the others, turned as they were left" {
  var game = Game(small_puzzle())
  game.turn(:back)
  game.keep_or_put_back()
  game.pick_up(1)
  game.keep_or_put_back()
  game.pick_up_next_nearby()
  expect game.held() == Loose { cell: 2, turns: 3, is_nearby: true }
  game.pick_up_next_nearby()
  expect held_bird(game) == :robin
  game.keep_or_put_back()
  expect game.loose.count(piece => piece.is_nearby) == 1
}

test "the rim and the edges of loose pieces can't be chosen as the open edge" {
  var game = Game(small_puzzle())
  game.choose_open_edge(each(EdgeId { cell: 0, side: :top }, EdgeId { cell: 3, side: :top }))
  expect game == Game(small_puzzle())
}

type Move =
  | turn(Direction)
  | pick_up(Cell)
  | next_piece(Direction)
  | keep
  | next_nearby
  | next_open_edge(Direction)
  | hint
  | mark
  | try_together
  | join

test "whatever has been done, the puzzle can be saved, and finished without another miss" (
  recipe: Recipe,
  moves: List<Move>,
) {
  var game = Game(make(recipe))
  for move in moves {
    match move {
      :turn(direction) => game.turn(direction)
      :pick_up(cell) => game.pick_up(cell)
      :next_piece(direction) => game.pick_up_next(direction)
      :keep => game.keep_or_put_back()
      :next_nearby => game.pick_up_next_nearby()
      :next_open_edge(direction) => game.choose_next_open_edge(direction)
      :hint => game.take_hint()
      :mark => game.mark()
      :try_together => game.try_together()
      :join => if not game.is_complete() { join_one(edit game) }
    }
  }

  expect json.try_decode<Game>(json.encode(game)) == game
  misses = game.misses.size
  while not game.is_complete() { join_one(edit game) }
  expect game.tries() == misses + recipe.grid.size() - 1
}

// The small puzzle as the page saves it. Robin was hinted, missed by its edge 1, and then joined.
const saved_text = `{"puzzle":{"recipe":{"grid":"four","difficulty":"gentle","number":1},"pieces":[`
  + `{"bird":"wren","edges":[[0,0,0,0,0],[1,4,2,0,-1],[4,-1,-3,2,-3],[0,0,0,0,0]],"first_side":"top"},`
  + `{"bird":"robin","edges":[[0,0,0,0,0],[0,0,0,0,0],[-2,-4,1,4,-3],[1,0,-2,-4,-1]],"first_side":"bottom"},`
  + `{"bird":"dove","edges":[[3,-2,3,1,-4],[-3,0,4,-2,-4],[0,0,0,0,0],[0,0,0,0,0]],"first_side":"right"},`
  + `{"bird":"lark","edges":[[3,-4,-1,4,2],[0,0,0,0,0],[0,0,0,0,0],[4,2,-4,0,3]],"first_side":"top"}]},`
  + `"loose":[{"cell":2,"turns":3,"is_nearby":true},{"cell":3,"turns":0,"is_nearby":false}],`
  + `"hand":0,"open":{"cell":0,"side":"bottom"},`
  + `"joins":[{"open":{"cell":0,"side":"right"},"held":{"cell":1,"side":"left"}}],`
  + `"misses":[{"open":{"cell":0,"side":"right"},"held":{"cell":1,"side":"bottom"}}],`
  + `"hinted":[1],"lamp":"lit"}`

test "a game that was saved before misses and hints were checked still loads" {
  game = json.try_decode<Game>(saved_text) else panic("it didn't load")
  expect game.puzzle == small_puzzle() and game.tries() == 2 and game.hinted == [1]
}

fn loads_with_miss(open_cell: Cell, open_side: Side, held_cell: Cell, held_side: Side) -> Bool {
  miss = Pair {
    open: EdgeId { cell: open_cell, side: open_side },
    held: EdgeId { cell: held_cell, side: held_side },
  }

  text = saved_text.replace(`"misses":[`, `"misses":[` + "{json.encode(miss)},")
  json.try_decode<Game>(text) is not none
}

test loads_with_miss {
  0, :right, 3, :top    => true
  1, :bottom, 2, :left  => true
  0, :right, 15, :top   => false  // A puzzle of four has no such piece.
  15, :top, 2, :left    => false
  0, :right, 1, :bottom => false  // This one is counted already.
  0, :bottom, 2, :top   => false  // These fit.
  0, :top, 2, :left     => false  // The rim is never open.
  1, :left, 2, :left    => false  // Nor is the edge by which a piece was joined.
  2, :right, 3, :top    => false  // Nor is a loose piece's.
  1, :bottom, 0, :right => false  // The first piece is never in hand.
  1, :bottom, 1, :top   => false
}

fn loads_with_hints(hinted: Str) -> Bool {
  json.try_decode<Game>(saved_text.replace(`"hinted":[1]`, `"hinted":` + hinted)) is not none
}

test loads_with_hints {
  "[]"      => true
  "[1,3]"   => true
  "[1,1]"   => false
  "[1,2,1]" => false
  "[0]"     => false
  "[4]"     => false
}

test "a save in which a piece is joined before the one that it joins doesn't load" {
  var game = Game(small_puzzle())
  join_one(edit game)
  game.choose_open_edge(EdgeId { cell: 1, side: :bottom })
  join_one(edit game)
  text = json.encode(game)
  expect json.try_decode<Game>(text) == game
  swapped = text.replace(json.encode(game.joins), json.encode(game.joins.reversed()))
  expect json.try_decode<Game>(swapped) is none
}

// Tries every loose edge that doesn't fit against every open edge, before each join.
fn miss_everything(recipe: Recipe) -> Game {
  var game = Game(make(recipe))
  while game.pair() is some(Pair { open: first, .. }) {
    for open in game.open_edges() {
      game.choose_open_edge(open)
      for _ in 0..game.loose.size {
        for _ in 0..4 {
          if game.pair() is some(pair) and not game.pair_fits(pair) { game.try_together() }
          game.turn(:forward)
        }

        game.pick_up_next(:forward)
      }
    }

    game.choose_open_edge(first)
    join_one(edit game)
  }

  game
}

// A seam that opens with n pieces loose can be missed in 4n - 1 ways.
test "a game in which every miss was made counts each once, and still loads" {
  (grid, misses) = each((Grid.four, 32), (:sixteen, 816))
  game = miss_everything(Recipe { grid, difficulty: :virtuoso, number: 1 })
  expect game.misses.size == misses
  expect json.try_decode<Game>(json.encode(game)) == game
}
