// What U does and answers. rules/history.stet has the moves that it goes back through.
import ../rules/game { Game }
import ../rules/history { History, benches_match }
import ../sound/score { Lane, Pace }
import ./answers { reply_to }
import ./lanes { is_melody }
import ./moves { Move, make_move }
import ./reply { Reply }
import ./words

// Takes back the last move, and answers as going to where that leaves the player would.
pub fn go_back(edit game: Game, edit history: History, pace: Pace) -> Reply {
  spec can_go_back = old game == old history.latest and not (old history.earlier).is_empty()
  claim if not can_go_back {
    result.words == "Nothing to take back."
      and result.score.is_empty()
      and identical(game, old game)
  }

  claim if can_go_back {
    lane = if game.pair()?.open == old game.pair()?.open { Lane.held } else { Lane.open }
    result.words.starts_with("Taken back. ")
      and game.pair() is some(pair)
      and is_melody(result.score, game, pair, lane)
      and result.lane == lane
  }

  claim not result.is_one_step
  claim never panics

  open = game.pair()?.open
  if not history.take_back(edit game) { return Reply { words: words.nothing_to_take_back } }
  pair = game.pair() else panic("a move was taken back after the last join")
  move: Move = if pair.open == open {
    :pick_up(pair.held.cell)
  } else {
    :choose_open_edge(pair.open)
  }

  arrival = reply_to(move, game, pace)
  Reply { ..arrival, words: words.taken_back(arrival.words) }
}

// Whatever came before, U undoes any move that changed the bench, and says so.
pub fn can_take_back(edit game: Game, edit history: History, move: Move, pace: Pace) -> Bool {
  claim result
  claim benches_match(game, old game)

  before = copy game
  _ = make_move(edit game, move)
  history.record(before, game)
  if game.has_same_bench(before) { return true }
  go_back(edit game, edit history, pace).words.starts_with("Taken back.")
}
