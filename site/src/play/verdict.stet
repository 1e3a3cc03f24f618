// How a try ends, and what that means for the key or button that cut it short.
import ../rules/game { Game, Pair }
import ../sound/tune
import ./reply { Reply }
import ./words

pub type Ending =
  // No try was under way.
  | no_try
  | joined(verdict: Text)
  | missed(verdict: Text)
  // Another tab had changed the bench, so nothing was tried or said. If the same two edges have
  // missed all the same, in either tab, `known_miss` has the words for that.
  | dropped(known_miss: Text?)

// The words that the try was answered with.
pub fn Ending.verdict(self) -> Text? {
  match self {
    :joined(verdict) | :missed(verdict) => verdict
    :no_try | :dropped(_) => none
  }
}

// A key that cuts a try short does nothing more unless that's a miss, since it was meant for a
// piece that may be gone.
pub fn Ending.uses_up_the_key(self) -> Bool { self is :joined(_) | :dropped(none) }

// The answer to a key that ended a try this way. It begins with a miss, which is given in full if
// the key has no words of its own.
pub fn Ending.followed_by(self, take reply: Reply) -> Reply {
  claim identical(result, Reply { ..old reply, words: result.words })
  claim result.words.ends_with(old reply.words)
  claim match self {
    :missed(miss) | :dropped(some(miss)) => if (old reply.words).is_empty() {
      result.words == miss
    } else {
      result.words.starts_with("No fit")
    }
    else => result.words == old reply.words
  }

  match self {
    :missed(miss) | :dropped(some(miss)) => Reply {
      ..reply,
      words: if reply.words.is_empty() { miss } else { words.after_a_miss(reply.words) },
    }
    :no_try | :joined(_) | :dropped(none) => reply
  }
}

// What a try came to. `game` is as the try has left it.
pub fn reply_to_try(game: Game, pair: Pair) -> Reply {
  require pair.held.cell < game.puzzle.pieces.size and pair.open.cell < game.puzzle.pieces.size
  claim never panics

  // A join plays its own phrase, and the last one plays the whole tune. A miss has only words.
  claim if game.joins.last() == pair {
    if game.is_complete() {
      result.score == tune.whole_tune(game)
    } else {
      tune.is_phrase_for(result.score, game.puzzle.edge(pair.held))
    }
  }

  claim if not game.joins.has(pair) {
    result.words == words.miss(game, pair) and result.score.is_empty()
  }

  claim result.words.starts_with(if game.joins.has(pair) { "Joined!" } else { "No fit" })
  claim not result.is_one_step

  if not game.joins.has(pair) {
    return Reply { words: words.miss(game, pair), lane: :together }
  }

  newest = tune.phrases(game).last() else panic("a join added no phrase")
  score = if game.is_complete() { tune.whole_tune(game) } else { newest.score() }
  Reply { words: words.join(game, pair.held.cell), score, lane: :open }
}
