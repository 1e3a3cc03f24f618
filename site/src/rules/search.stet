// Searching the box as a puzzler would, who passes over the edges that can't be right.
import ./game { Direction, Game, Pair, Rank }
import ./placement { placement_of }

fn is_candidate(game: Game, pair: Pair) -> Bool {
  placement = placement_of(game.grid(), pair)
  placement.suits_the_rim(game.puzzle)
    and not game.misses.any(miss => placement_of(game.grid(), miss) == placement)
    and not game.marks.has(placement)
}

// The candidates for the open edge, in order.
pub fn candidates(game: Game) -> List<Rank> {
  var found = List<Rank>()
  for rank in 0..4 * game.loose.size {
    if is_candidate(game, game.pair_with(rank)) { found.push(rank) }
  }

  found
}

// Where the edge in hand comes among the candidates, if it's one of them.
pub fn position(game: Game) -> Size? { candidates(game).find(try game.held_rank()) }

// Goes round from the edge in hand, which needn't be a candidate itself.
pub fn pick_up_candidate(edit game: Game, direction: Direction) {
  here = game.held_rank() else return
  all = candidates(game)
  next = match direction {
    :forward => all.first_where(rank => rank > here) else all.first()
    :back => all.last_where(rank => rank < here) else all.last()
  }

  if next is some(rank) { game.pick_up_edge(rank) }
}

// Marks the edge in hand and goes on. Returns false if that wasn't a candidate, and so has no mark
// to get.
pub fn rule_out(edit game: Game) -> Bool {
  was_candidate = position(game) is not none
  if was_candidate { game.mark() }
  pick_up_candidate(edit game, :forward)
  was_candidate
}
