// Feeling an edge a step at a time, by a finger, the number keys, or the comma and the period.
import ../rules/game { Direction, Game }
import ../sound/score { Lane, Pace }
import ./lanes { heights_along, is_step, steps_of }
import ./reply { Reply }
import ./words

// A finger on one step. Edges that haven't been tried can't be felt together, so it's then on the
// held one.
pub fn touch(game: Game, asked: Lane, step: Int, pace: Pace) -> Reply {
  claim never panics
  claim if game.pair() is some(pair) and 0 <= step < game.puzzle.recipe.difficulty.steps {
    felt = if asked == :together and not game.misses.has(pair) { Lane.held } else { asked }
    result.score.size == 1
      and is_step(result.score[0], game, pair, felt, step)
      and result.is_one_step
      and result.lane == felt
  } else {
    result.score.is_empty() and not result.words.is_empty()
  }

  // A gap or a collision is told in words too.
  claim if game.pair() is some(pair) and result.lane == :together {
    result.words == "Step {step + 1}, {words.contact(game.contacts(pair)[step])}."
  }

  pair = game.pair() else return Reply { words: words.whereabouts(game) }
  lane = if asked == :together and not game.pair_has_missed() { Lane.held } else { asked }
  steps = steps_of(game, pair, lane, pace)
  beat = steps.get(step) else return Reply { words: words.no_such_step(steps.size) }
  told = if lane == :together {
    words.contact_at(step, game.contacts(pair)[step])
  } else if game.lamp == :lit {
    words.height_at(step, heights_along(game, pair, lane)[step])
  } else {
    ""
  }

  Reply { words: told, score: [beat], lane, is_one_step: true }
}

// The step that a finger slides to. Another tab may have changed the edges under it.
pub fn slide(game: Game, finger: Size?, direction: Direction) -> Int {
  claim 0 <= result < game.puzzle.recipe.difficulty.steps

  last_step = game.puzzle.recipe.difficulty.steps - 1
  match (direction, finger) {
    (:forward, none) => 0
    (:forward, some(last)) => min(last + 1, last_step)
    (:back, none) => last_step
    (:back, some(last)) => (last - 1).clamp(0, last_step)
  }
}
