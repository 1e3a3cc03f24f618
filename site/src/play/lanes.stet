// The edges on the bench as heights and as notes, step by step along their seam.
import ../rules/edge { Edge, answer_to }
import ../rules/game { Game, Pair }
import ../sound/score { Beat, Lane, Pace, Score, press, sings, sounds_contact, trace }

// The beat is one step of the seam, counted along the held edge. This reads the puzzle for itself.
pub spec fn is_step(beat: Beat, game: Game, pair: Pair, lane: Lane, step: Int) -> Bool {
  (held, open) = (game.puzzle.edge(pair.held), game.puzzle.edge(pair.open))
  0 <= step < held.size
    and held.size == open.size
    and beat.spot == :step(lane, step)
    and match lane {
      :held => sings(beat, held[step])
      :open => sings(beat, open[open.size - 1 - step])
      :wanted => sings(beat, -open[open.size - 1 - step])
      :together => sounds_contact(beat, held[step] + open[open.size - 1 - step])
    }
}

// The level note, and then every step of one edge in order.
pub spec fn is_melody(score: [Beat], game: Game, pair: Pair, lane: Lane) -> Bool {
  score.size == 1 + game.puzzle.recipe.difficulty.steps
    and sings(score[0], 0)
    and every at in 1..score.size { is_step(score[at], game, pair, lane, at - 1) }
}

// The steps of both edges are counted from the same end of the seam, so the open edge is reversed.
pub fn heights_along(game: Game, pair: Pair, lane: Lane) -> Edge {
  require pair.held.cell < game.puzzle.pieces.size and pair.open.cell < game.puzzle.pieces.size
  claim result.size == game.puzzle.recipe.difficulty.steps
  claim every step, height in result {
    height == match lane {
      :open => game.puzzle.edge(pair.open)[result.size - 1 - step]
      :wanted => -game.puzzle.edge(pair.open)[result.size - 1 - step]
      :held | :together => game.puzzle.edge(pair.held)[step]
    }
  }

  match lane {
    :open => game.puzzle.edge(pair.open).reversed()
    :wanted => answer_to(game.puzzle.edge(pair.open))
    :held | :together => game.puzzle.edge(pair.held)
  }
}

pub fn steps_of(game: Game, pair: Pair, lane: Lane, pace: Pace) -> Score {
  require pair.held.cell < game.puzzle.pieces.size and pair.open.cell < game.puzzle.pieces.size
  claim result.size == game.puzzle.recipe.difficulty.steps
  claim every step, beat in result { is_step(beat, game, pair, lane, step) }

  if lane != :together { return trace(heights_along(game, pair, lane), lane, pace) }
  press(game.puzzle.edge(pair.held), game.puzzle.edge(pair.open), pace)
}

// A try never sounds smooth and then misses, or rough and then joins.
pub proof fn only_a_fit_is_smooth(game: Game, pace: Pace) {
  claim if game.pair() is some(pair) {
    game.pair_fits(pair)
      == every beat in steps_of(game, pair, :together, pace) { not beat.is_rough() }
  }
}
