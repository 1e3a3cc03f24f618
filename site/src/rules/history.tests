import ./game { Lamp, Loose, Pair, join_one }
import ./grid { Cell }
import ./maker { make }
import ./placement { Placement }
import ./puzzle { small_puzzle }
import ./recipe { Recipe }
import ./search

fn play(edit history: History, edit game: Game, change: fn(edit Game)) {
  before = copy game
  change(edit game)
  history.record(before, game)
}

test "only the last 50 moves can be taken back" {
  var game = Game(small_puzzle()), history = History(game)
  moves = each(0, 1, 50, 51, 103)
  for _ in 0..moves { play(edit history, edit game, it => it.turn(:forward)) }
  var taken_back = 0
  while history.take_back(edit game) { taken_back += 1 }
  expect taken_back == min(moves, 50) and game.held()?.turns == (moves - taken_back) % 4
}

test "a change that wasn't recorded is never undone, and nor is a move from before it" {
  var game = Game(small_puzzle()), history = History(game)
  play(edit history, edit game, it => it.turn(:forward))
  game.keep_or_put_back()
  theirs = copy game
  if each(true, false) {
    play(edit history, edit game, it => it.pick_up_next(:forward))
    expect history.take_back(edit game)
  }

  expect not history.take_back(edit game) and game == theirs
}

type Step =
  | turn
  | next_piece
  | keep
  | next_open_edge
  | rule_out
  | clear_marks
  | hint
  | lamp
  | try_together
  | join
  | listen
  | take_back
  | take_all_back

fn take_step(edit game: Game, step: Step) {
  match step {
    :turn => game.turn(:forward)
    :next_piece => game.pick_up_next(:forward)
    :keep => game.keep_or_put_back()
    :next_open_edge => game.choose_next_open_edge(:forward)
    :rule_out => _ = search.rule_out(edit game)
    :clear_marks => game.clear_marks()
    :hint => game.take_hint()
    :lamp => game.switch_lamp()
    :try_together => game.try_together()
    :join => if not game.is_complete() { join_one(edit game) }
    :listen | :take_back | :take_all_back => {}
  }
}

data Bench { pair: Pair?, loose: List<Loose>, marks: List<Placement> }
data Score { joins: List<Pair>, misses: List<Pair>, hinted: List<Cell>, lamp: Lamp }

fn bench_of(game: Game) -> Bench {
  Bench { pair: game.pair(), loose: game.loose, marks: game.marks }
}

fn score_of(game: Game) -> Score {
  Score { joins: game.joins, misses: game.misses, hinted: game.hinted, lamp: game.lamp }
}

test "whatever is played, taking back goes through the benches of a plain model, and keeps the score" (
  recipe: Recipe,
  steps: List<Step>,
) {
  var game = Game(make(recipe)), history = History(game), benches = List<Bench>()
  for step in steps {
    (bench, score) = (bench_of(game), score_of(game))
    if step is :take_back | :take_all_back {
      for _ in 0..if step == :take_back { 1 } else { benches.size + 1 } {
        now = bench_of(game)
        expect history.take_back(edit game) == not benches.is_empty()
        expect bench_of(game) == (benches.pop() else now) and score_of(game) == score
      }

      continue
    }

    play(edit history, edit game, it => take_step(edit it, step))
    if bench_of(game) != bench { benches.push(bench) }
    if benches.size > 50 { _ = benches.remove(0) }
    if game.joins != score.joins { benches.clear() }
  }
}
