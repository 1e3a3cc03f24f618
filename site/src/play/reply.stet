// What each of the player's moves does to the game, and the words and sounds that answer it.
import ../rules/edge { Edge, Height, answer_to }
import ../rules/game { Direction, Game, Pair }
import ../rules/grid { Cell, EdgeId }
import ../rules/history { History, benches_match }
import ../rules/search
import ../sound/preferences { Narration }
import ../sound/score {
  Beat, Lane, Pace, Score, lead_in, level_pitch, press, rest, sings, sounds_contact, trace,
}
import ../sound/tune
import ./words

pub type Move =
  | hear_open
  | hear_held
  | hear_both
  | hear_wanted
  | turn(Direction)
  | next_piece(Direction)
  | pick_up(Cell)
  | keep_or_put_back
  | next_nearby
  | next_candidate(Direction)
  | rule_out
  | clear_marks
  | next_open_edge(Direction)
  | choose_open_edge(EdgeId)
  | hint
  | switch_lamp
  | ask_where
  | ask_board
  | hear_tune

pub data Reply {
  words: Text = "",
  score: Score = [],
  // The edge that the reply leaves under the player's finger, if it changes that.
  lane: Lane? = none,
  // A step under a finger isn't a melody, so it doesn't wait for its words.
  is_one_step: Bool = false,
} where not is_one_step or score.size == 1

// What's played is the reply's whole score. If that's a melody with words before it, it comes after
// a silence of 40 ms a character for a screen reader, or 75 for the page's voice.
pub spec fn waits_for_its_words(played: [Beat], reply: Reply, narration: Narration) -> Bool {
  pause = reply.words.char_count() * match narration {
    :on_screen => 0
    :screen_reader => 40
    :aloud => 75
  }

  if pause == 0 or reply.score.is_empty() or reply.is_one_step { return played == reply.score }
  played.size > 0
    and played[0].notes.is_empty()
    and played[0].spot is none
    and played[0].wait_ms == pause
    and played[1..] == reply.score
}

pub fn Reply.score_to_play(self, narration: Narration) -> Score {
  claim waits_for_its_words(result, self, narration)

  wait_ms = @words.char_count() * narration.ms_per_letter
  if wait_ms == 0 or @score.is_empty() or @is_one_step { return @score }
  [rest(wait_ms)] + @score
}

// Returns the move to answer, since with nothing to rule out, X only does what S does.
pub fn make_move(edit game: Game, move: Move) -> Move {
  // Only a try can put a piece on the board or miss. A hint or the lamp has to be asked for.
  claim game.joins == old game.joins and game.misses == old game.misses
  claim game.puzzle == old game.puzzle
  claim move == :hint or game.hinted == old game.hinted
  claim move == :switch_lamp or game.lamp == old game.lamp
  claim move == :rule_out or every mark in game.marks { (old game.marks).has(mark) }
  claim move is :rule_out | :clear_marks | :hint or game.marks == old game.marks
  claim result
    == if move == :rule_out and game.marks == old game.marks {
      :next_candidate(:forward)
    } else {
      move
    }

  claim if move == :hear_wanted { identical(game, old game) }
  claim if move is :pick_up(cell) and not game.is_placed(cell) { game.held()?.cell == cell }
  claim never panics

  match move {
    :turn(direction) => game.turn(direction)
    :next_piece(direction) => game.pick_up_next(direction)
    :pick_up(cell) => game.pick_up(cell)
    :keep_or_put_back => game.keep_or_put_back()
    :next_nearby => game.pick_up_next_nearby()
    :next_candidate(direction) => search.pick_up_candidate(edit game, direction)
    :rule_out => if not search.rule_out(edit game) { return :next_candidate(:forward) }
    :clear_marks => game.clear_marks()
    :next_open_edge(direction) => game.choose_next_open_edge(direction)
    :choose_open_edge(edge) => game.choose_open_edge(edge)
    :hint => game.take_hint()
    :switch_lamp => game.switch_lamp()
    :hear_open | :hear_held | :hear_both | :hear_wanted | :ask_where | :ask_board | :hear_tune => {}
  }

  move
}

// The beat is one step of the seam, counted along the held edge. This reads the puzzle for itself.
spec fn is_step(beat: Beat, game: Game, pair: Pair, lane: Lane, step: Int) -> Bool {
  (held, open) = (game.puzzle.edge(pair.held), game.puzzle.edge(pair.open))
  0 <= step < held.size
    and held.size == open.size
    and beat.spot == :step(lane, step)
    and match lane {
      :held => sings(beat, held[step])
      :open => sings(beat, open[open.size - 1 - step])
      :wanted => sings(beat, -open[open.size - 1 - step])
      :together => sounds_contact(beat, held[step] + open[open.size - 1 - step])
    }
}

// The level note, and then every step of one edge in order.
spec fn is_melody(score: [Beat], game: Game, pair: Pair, lane: Lane) -> Bool {
  score.size == 1 + game.puzzle.recipe.difficulty.steps
    and sings(score[0], 0)
    and every at in 1..score.size { is_step(score[at], game, pair, lane, at - 1) }
}

// The open edge, a rest, and the held edge.
spec fn is_both_melodies(score: [Beat], game: Game, pair: Pair) -> Bool {
  middle = 1 + game.puzzle.recipe.difficulty.steps
  score.size > middle
    and is_melody(score[..middle], game, pair, :open)
    and score[middle].notes.is_empty()
    and is_melody(score[middle + 1..], game, pair, :held)
}

// `game` is as the move has left it.
pub fn reply_to(move: Move, game: Game, pace: Pace) -> Reply {
  // Each move plays the edge that it's about, and leaves that edge under the finger.
  claim match (move, game.pair()) {
    (:hear_tune, _) => result.score == tune.whole_tune(game)
    (_, none) | (:ask_where | :ask_board | :switch_lamp | :keep_or_put_back | :clear_marks, _) =>
      result.score.is_empty()
    (:next_nearby, _) if game.loose.all(piece => not piece.is_nearby) => result.score.is_empty()
    (:next_candidate(_) | :rule_out, some(pair)) => if search.position(game) is none {
      result.score.is_empty()
    } else {
      is_melody(result.score, game, pair, :held) and result.lane == :held
    }
    (:hear_open | :next_open_edge(_) | :choose_open_edge(_), some(pair)) =>
      is_melody(result.score, game, pair, :open) and result.lane == :open
    (:hear_held | :turn(_) | :next_piece(_) | :pick_up(_) | :next_nearby | :hint, some(pair)) =>
      is_melody(result.score, game, pair, :held) and result.lane == :held
    (:hear_both, some(pair)) => is_both_melodies(result.score, game, pair) and result.lane == :held
    (:hear_wanted, some(pair)) =>
      is_melody(result.score, game, pair, :wanted) and result.lane == :wanted
  }

  // No move goes unanswered, and none is let off the wait for its words.
  claim not result.words.is_empty() or not result.score.is_empty()
  claim not result.is_one_step
  claim never panics

  match (move, game.pair()) {
    (:ask_board, _) => Reply { words: words.board(game) }
    (:hear_tune, _) => Reply { words: words.tune_so_far(game), score: tune.whole_tune(game) }
    (:ask_where, _) | (_, none) => Reply { words: words.whereabouts(game) }
    (:hear_open, some(pair)) => hearing(game, pair, :open, pace, "")
    (:hear_held, some(pair)) => hearing(game, pair, :held, pace, "")
    (:hear_both, some(pair)) => call_and_answer(game, pair, pace)
    (:hear_wanted, some(pair)) => hearing(game, pair, :wanted, pace, "")
    (:switch_lamp, some(pair)) => Reply { words: words.lamp(game, pair) }
    (:keep_or_put_back, _) => Reply { words: words.kept_or_put_back(game) }
    (:next_nearby, _) if not game.loose.any(piece => piece.is_nearby) => Reply {
      words: words.nothing_nearby,
    }
    (:turn(_) | :next_piece(_) | :pick_up(_) | :next_nearby, some(pair)) => {
      hearing(game, pair, :held, pace, words.picked_up(game))
    }
    (:next_candidate(_), some(pair)) => candidate_found(game, pair, pace)
    (:rule_out, some(pair)) => {
      found = candidate_found(game, pair, pace)
      Reply { ..found, words: words.ruled_out(found.words) }
    }
    (:clear_marks, _) => Reply { words: words.marks_cleared(game) }
    (:hint, some(pair)) => hearing(game, pair, :held, pace, words.hint(game, pair.held.cell))
    (:next_open_edge(_) | :choose_open_edge(_), some(pair)) => {
      hearing(game, pair, :open, pace, words.gone_to(game, pair.open))
    }
  }
}

// Takes back the last move, and answers as going to where that leaves the player would.
pub fn go_back(edit game: Game, edit history: History, pace: Pace) -> Reply {
  spec can_go_back = old game == old history.latest and not (old history.earlier).is_empty()
  claim if not can_go_back {
    result.words == "Nothing to take back."
      and result.score.is_empty()
      and identical(game, old game)
  }

  claim if can_go_back {
    lane = if game.pair()?.open == old game.pair()?.open { Lane.held } else { Lane.open }
    result.words.starts_with("Taken back. ")
      and game.pair() is some(pair)
      and is_melody(result.score, game, pair, lane)
      and result.lane == lane
  }

  claim not result.is_one_step
  claim never panics

  open = game.pair()?.open
  if not history.take_back(edit game) { return Reply { words: words.nothing_to_take_back } }
  pair = game.pair() else panic("a move was taken back after the last join")
  move: Move = if pair.open == open {
    :pick_up(pair.held.cell)
  } else {
    :choose_open_edge(pair.open)
  }

  arrival = reply_to(move, game, pace)
  Reply { ..arrival, words: words.taken_back(arrival.words) }
}

// The steps of both edges are counted from the same end of the seam, so the open edge is reversed.
pub fn heights_along(game: Game, pair: Pair, lane: Lane) -> Edge {
  require pair.held.cell < game.puzzle.pieces.size and pair.open.cell < game.puzzle.pieces.size
  claim result.size == game.puzzle.recipe.difficulty.steps
  claim every step, height in result {
    height == match lane {
      :open => game.puzzle.edge(pair.open)[result.size - 1 - step]
      :wanted => -game.puzzle.edge(pair.open)[result.size - 1 - step]
      :held | :together => game.puzzle.edge(pair.held)[step]
    }
  }

  match lane {
    :open => game.puzzle.edge(pair.open).reversed()
    :wanted => answer_to(game.puzzle.edge(pair.open))
    :held | :together => game.puzzle.edge(pair.held)
  }
}

pub fn steps_of(game: Game, pair: Pair, lane: Lane, pace: Pace) -> Score {
  require pair.held.cell < game.puzzle.pieces.size and pair.open.cell < game.puzzle.pieces.size
  claim result.size == game.puzzle.recipe.difficulty.steps
  claim every step, beat in result { is_step(beat, game, pair, lane, step) }

  if lane != :together { return trace(heights_along(game, pair, lane), lane, pace) }
  press(game.puzzle.edge(pair.held), game.puzzle.edge(pair.open), pace)
}

// A finger on one step. Edges that haven't been tried can't be felt together, so it's then on the
// held one.
pub fn touch(game: Game, asked: Lane, step: Int, pace: Pace) -> Reply {
  claim never panics
  claim if game.pair() is some(pair) and 0 <= step < game.puzzle.recipe.difficulty.steps {
    felt = if asked == :together and not game.misses.has(pair) { Lane.held } else { asked }
    result.score.size == 1
      and is_step(result.score[0], game, pair, felt, step)
      and result.is_one_step
      and result.lane == felt
  } else {
    result.score.is_empty() and not result.words.is_empty()
  }

  // A gap or a collision is told in words too.
  claim if game.pair() is some(pair) and result.lane == :together {
    result.words == "Step {step + 1}, {words.contact(game.contacts(pair)[step])}."
  }

  pair = game.pair() else return Reply { words: words.whereabouts(game) }
  lane = if asked == :together and not game.has_missed() { Lane.held } else { asked }
  steps = steps_of(game, pair, lane, pace)
  beat = steps.get(step) else return Reply { words: words.no_such_step(steps.size) }
  told = if lane == :together {
    words.contact_at(step, game.contacts(pair)[step])
  } else if game.lamp == :lit {
    words.height_at(step, heights_along(game, pair, lane)[step])
  } else {
    ""
  }

  Reply { words: told, score: [beat], lane, is_one_step: true }
}

// The step that a finger slides to. Another tab may have changed the edges under it.
pub fn slide(game: Game, finger: Size?, direction: Direction) -> Int {
  claim 0 <= result < game.puzzle.recipe.difficulty.steps

  last_step = game.puzzle.recipe.difficulty.steps - 1
  match (direction, finger) {
    (:forward, none) => 0
    (:forward, some(last)) => min(last + 1, last_step)
    (:back, none) => last_step
    (:back, some(last)) => (last - 1).clamp(0, last_step)
  }
}

fn hearing(game: Game, pair: Pair, lane: Lane, pace: Pace, name: Str) -> Reply {
  var score: Score = [lead_in(pace)]
  score.append(steps_of(game, pair, lane, pace))
  shape = if game.lamp == :lit { words.shape(heights_along(game, pair, lane)) } else { "" }
  Reply { words: "{name} {shape}".trim(), score, lane }
}

fn call_and_answer(game: Game, pair: Pair, pace: Pace) -> Reply {
  call = hearing(game, pair, :open, pace, "")
  answer = hearing(game, pair, :held, pace, "")
  Reply {
    words: if game.lamp == :lit { words.both_shapes(game, pair) } else { "" },
    score: call.score + [rest(pace.step_ms)] + answer.score,
    lane: :held,
  }
}

// The search leaves a candidate in hand, if there is one.
fn candidate_found(game: Game, pair: Pair, pace: Pace) -> Reply {
  position = search.position(game) else return Reply { words: words.no_candidates }
  hearing(game, pair, :held, pace, words.candidate(game, position))
}

// The ear alone is enough. What J plays is what F plays upside down just when a try would join.
pub proof fn listening_tells_a_fit(game: Game, pace: Pace) {
  claim if game.pair() is some(pair) {
    (call, answer) =
      (reply_to(:hear_open, game, pace).score, reply_to(:hear_held, game, pace).score)
    game.pair_fits(pair) == every at, beat in call {
      beat.notes[0].pitch - level_pitch == level_pitch - answer[at].notes[0].pitch
    }
  }
}

// What A plays is what J plays just when the right edge is in hand.
pub proof fn the_wanted_edge_is_the_right_one(game: Game, pace: Pace) {
  claim if game.pair() is some(pair) {
    (wanted, held) = (reply_to(:hear_wanted, game, pace), reply_to(:hear_held, game, pace))
    game.pair_fits(pair) == every at, beat in wanted.score { beat.notes == held.score[at].notes }
  }
}

// A try never sounds smooth and then misses, or rough and then joins.
pub proof fn only_a_fit_is_smooth(game: Game, pace: Pace) {
  claim if game.pair() is some(pair) {
    game.pair_fits(pair)
      == every beat in steps_of(game, pair, :together, pace) { not beat.is_rough() }
  }
}

// Whatever came before, U undoes any move that changed the bench, and says so.
pub fn can_take_back(edit game: Game, edit history: History, move: Move, pace: Pace) -> Bool {
  claim result
  claim benches_match(game, old game)

  before = copy game
  _ = make_move(edit game, move)
  history.record(before, game)
  if game.has_same_bench(before) { return true }
  go_back(edit game, edit history, pace).words.starts_with("Taken back.")
}
