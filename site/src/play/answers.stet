// The answer to each move. A try's is in verdict.stet, and U's is in take_back.stet.
import ../rules/game { Game, Pair }
import ../rules/search
import ../sound/score { Beat, Lane, Pace, Score, lead_in, level_pitch, rest }
import ../sound/tune
import ./lanes { heights_along, is_melody, steps_of }
import ./moves { Move }
import ./reply { Reply }
import ./words

// The open edge, a rest, and the held edge.
spec fn is_both_melodies(score: [Beat], game: Game, pair: Pair) -> Bool {
  middle = 1 + game.puzzle.recipe.difficulty.steps
  score.size > middle
    and is_melody(score[..middle], game, pair, :open)
    and score[middle].notes.is_empty()
    and is_melody(score[middle + 1..], game, pair, :held)
}

// `game` is as the move has left it.
pub fn reply_to(move: Move, game: Game, pace: Pace) -> Reply {
  // Each move plays the edge that it's about, and leaves that edge under the finger.
  claim match (move, game.pair()) {
    (:hear_tune, _) => result.score == tune.whole_tune(game)
    (_, none) | (:ask_where | :ask_board | :switch_lamp | :keep_or_put_back | :clear_marks, _) =>
      result.score.is_empty()
    (:next_nearby, _) if game.loose.all(piece => not piece.is_nearby) => result.score.is_empty()
    (:next_candidate(_) | :rule_out, some(pair)) => if search.position(game) is none {
      result.score.is_empty()
    } else {
      is_melody(result.score, game, pair, :held) and result.lane == :held
    }
    (:hear_open | :next_open_edge(_) | :choose_open_edge(_), some(pair)) =>
      is_melody(result.score, game, pair, :open) and result.lane == :open
    (:hear_held | :turn(_) | :next_piece(_) | :pick_up(_) | :next_nearby | :hint, some(pair)) =>
      is_melody(result.score, game, pair, :held) and result.lane == :held
    (:hear_both, some(pair)) => is_both_melodies(result.score, game, pair) and result.lane == :held
    (:hear_wanted, some(pair)) =>
      is_melody(result.score, game, pair, :wanted) and result.lane == :wanted
  }

  // No move goes unanswered, and none is let off the wait for its words.
  claim not result.words.is_empty() or not result.score.is_empty()
  claim not result.is_one_step
  claim never panics

  match (move, game.pair()) {
    (:ask_board, _) => Reply { words: words.board(game) }
    (:hear_tune, _) => Reply { words: words.tune_so_far(game), score: tune.whole_tune(game) }
    (:ask_where, _) | (_, none) => Reply { words: words.whereabouts(game) }
    (:hear_open, some(pair)) => hearing(game, pair, :open, pace, "")
    (:hear_held, some(pair)) => hearing(game, pair, :held, pace, "")
    (:hear_both, some(pair)) => call_and_answer(game, pair, pace)
    (:hear_wanted, some(pair)) => hearing(game, pair, :wanted, pace, "")
    (:switch_lamp, some(pair)) => Reply { words: words.lamp(game, pair) }
    (:keep_or_put_back, _) => Reply { words: words.kept_or_put_back(game) }
    (:next_nearby, _) if not game.loose.any(piece => piece.is_nearby) => Reply {
      words: words.nothing_nearby,
    }
    (:turn(_) | :next_piece(_) | :pick_up(_) | :next_nearby, some(pair)) => {
      hearing(game, pair, :held, pace, words.picked_up(game))
    }
    (:next_candidate(_), some(pair)) => candidate_found(game, pair, pace)
    (:rule_out, some(pair)) => {
      found = candidate_found(game, pair, pace)
      Reply { ..found, words: words.ruled_out(found.words) }
    }
    (:clear_marks, _) => Reply { words: words.marks_cleared(game) }
    (:hint, some(pair)) => hearing(game, pair, :held, pace, words.hint(game, pair.held.cell))
    (:next_open_edge(_) | :choose_open_edge(_), some(pair)) => {
      hearing(game, pair, :open, pace, words.gone_to(game, pair.open))
    }
  }
}

fn hearing(game: Game, pair: Pair, lane: Lane, pace: Pace, name: Str) -> Reply {
  var score: Score = [lead_in(pace)]
  score.append(steps_of(game, pair, lane, pace))
  shape = if game.lamp == :lit { words.shape(heights_along(game, pair, lane)) } else { "" }
  Reply { words: "{name} {shape}".trim(), score, lane }
}

fn call_and_answer(game: Game, pair: Pair, pace: Pace) -> Reply {
  call = hearing(game, pair, :open, pace, "")
  answer = hearing(game, pair, :held, pace, "")
  Reply {
    words: if game.lamp == :lit { words.both_shapes(game, pair) } else { "" },
    score: call.score + [rest(pace.step_ms)] + answer.score,
    lane: :held,
  }
}

// The search leaves a candidate in hand, if there is one.
fn candidate_found(game: Game, pair: Pair, pace: Pace) -> Reply {
  position = search.position(game) else return Reply { words: words.no_candidates }
  hearing(game, pair, :held, pace, words.candidate(game, position))
}

// The ear alone is enough. What J plays is what F plays upside down just when a try would join.
pub proof fn listening_tells_a_fit(game: Game, pace: Pace) {
  claim if game.pair() is some(pair) {
    (call, answer) =
      (reply_to(:hear_open, game, pace).score, reply_to(:hear_held, game, pace).score)
    game.pair_fits(pair) == every at, beat in call {
      beat.notes[0].pitch - level_pitch == level_pitch - answer[at].notes[0].pitch
    }
  }
}

// What A plays is what J plays just when the right edge is in hand.
pub proof fn the_wanted_edge_is_the_right_one(game: Game, pace: Pace) {
  claim if game.pair() is some(pair) {
    (wanted, held) = (reply_to(:hear_wanted, game, pace), reply_to(:hear_held, game, pace))
    game.pair_fits(pair) == every at, beat in wanted.score { beat.notes == held.score[at].notes }
  }
}
