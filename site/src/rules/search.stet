// Searching the box as a puzzler would, who passes over the edges that can't be right.
import ./edge { is_straight }
import ./game { Direction, Game, Rank }
import ./grid { EdgeId, Side }
import ./placement { Placement, placement_of }
import ./puzzle { only_the_partner_fits, only_the_rim_is_straight }

// How a piece would lie with that edge facing the open one.
spec fn lying(game: Game, rank: Rank) -> Placement {
  placement_of(game.grid(), game.pair_with(rank))
}

// Whether the piece has missed while lying this way in this place, at any of its open edges.
spec fn placement_has_missed(game: Game, rank: Rank) -> Bool {
  any miss in game.misses { placement_of(game.grid(), miss) == lying(game, rank) }
}

spec fn is_marked(game: Game, rank: Rank) -> Bool { game.marks.has(lying(game, rank)) }

// This is the rule for a candidate, as README.md gives it.
spec fn meets_the_rule(game: Game, rank: Rank) -> Bool {
  placement = lying(game, rank)
  not placement_has_missed(game, rank) and not is_marked(game, rank) and every side: Side {
    is_straight(game.puzzle.edge(placement.edge_along(side)))
      == (game.grid().partner(EdgeId { cell: placement.place, side }) is none)
  }
}

fn is_candidate(game: Game, rank: Rank) -> Bool {
  require rank < 4 * game.loose.size
  claim result == meets_the_rule(game, rank)

  placement = placement_of(game.grid(), game.pair_with(rank))
  placement.suits_the_rim(game.puzzle)
    and not game.misses.any(miss => placement_of(game.grid(), miss) == placement)
    and not game.marks.has(placement)
}

// The candidates for the open edge, in order.
pub fn candidates(game: Game) -> List<Rank> {
  claim every rank: Rank {
    result.has(rank) == (rank < 4 * game.loose.size and meets_the_rule(game, rank))
  }

  claim every later in 0..result.size {
    every earlier in 0..later { result[earlier] < result[later] }
  }

  var found = List<Rank>()
  for rank in 0..4 * game.loose.size {
    if is_candidate(game, rank) { found.push(rank) }
  }

  found
}

// Where the edge in hand comes among the candidates, if it's one of them.
pub fn position(game: Game) -> Size? { candidates(game).find(try game.held_rank()) }

// How many edges on from one rank another is, going round. A rank is a whole round from itself.
spec fn distance(from: Int, to: Int, direction: Direction, edges: Int) -> Int {
  ahead = if direction == :forward { to - from } else { from - to }
  if ahead > 0 { ahead } else { ahead + edges }
}

// Goes round from the edge in hand, which needn't be a candidate itself.
pub fn pick_up_candidate(edit game: Game, direction: Direction) {
  claim candidates(game) == old candidates(game)
  claim if candidates(game).is_empty() { identical(game, old game) }
  claim game.pair()?.open == old game.pair()?.open
  claim every piece in old game.loose { game.loose.has(piece) or game.held()?.cell == piece.cell }

  // It stops at the nearest one, and so passes over none.
  spec edges = 4 * (old game).loose.size
  claim if old game.held_rank() is some(from) {
    every other in candidates(game) {
      game.held_rank() is some(to)
        and candidates(game).has(to)
        and distance(from, to, direction, edges) <= distance(from, other, direction, edges)
    }
  }

  here = game.held_rank() else return
  all = candidates(game)
  next = match direction {
    :forward => all.first_where(rank => rank > here) else all.first()
    :back => all.last_where(rank => rank < here) else all.last()
  }

  rank = next else return
  spec before = game
  game.pick_up_edge(rank)
  prove every other in 0..edges { meets_the_rule(game, other) == meets_the_rule(before, other) }
  proof same_members_sorted(candidates(game), all, (a, b) => a < b)
}

// Marks the edge in hand and goes on. Returns false if that wasn't a candidate, and so has no mark
// to get.
pub fn rule_out(edit game: Game) -> Bool {
  claim match old game.held_rank() {
    some(rank) if old meets_the_rule(game, rank) =>
      result and game.marks == old game.marks + [old lying(game, rank)]
    else => not result and game.marks == old game.marks
  }

  was_candidate = position(game) is not none
  if was_candidate { game.mark() }
  pick_up_candidate(edit game, :forward)
  was_candidate
}

// Neither the rim nor a miss ever hides the edge that fits. Only the player's own mark can.
pub proof fn the_fit_is_a_candidate(game: Game, rank: Rank) {
  require rank < 4 * game.loose.size and game.pair_fits(game.pair_with(rank))
  claim candidates(game).has(rank) == not is_marked(game, rank)

  spec pair = game.pair_with(rank)
  spec cell = pair.held.cell
  only_the_partner_fits(game.puzzle, pair.open, pair.held)

  // The piece is in its own place, the right way up, and a try at any side of that would have
  // joined.
  prove lying(game, rank) == Placement { place: cell, piece: cell, top: :top }
  prove not placement_has_missed(game, rank)
  prove every side: Side {
    is_straight(game.puzzle.edge(EdgeId { cell, side }))
      == (game.grid().partner(EdgeId { cell, side }) is none)
  } by {
    only_the_rim_is_straight(game.puzzle, EdgeId { cell, side })
  }
}

// S reaches any candidate from any edge, in no more presses than there are candidates.
pub fn can_reach(edit game: Game, wanted: Rank) -> Bool {
  require candidates(game).has(wanted)
  claim result

  all = candidates(game)
  goal = all.find(wanted) else return false
  pick_up_candidate(edit game, :forward)
  first = position(game) else return false
  presses = if goal >= first { goal - first } else { goal + all.size - first }
  for done in 0..presses {
    invariant candidates(game) == all
    invariant game.held_rank()
      == all[if first + done < all.size { first + done } else { first + done - all.size }]

    pick_up_candidate(edit game, :forward)
  }

  game.held_rank() == wanted
}

// Which of a piece's edges lies along each side of the place follows from their numbers alone.
proof fn goes_by_edge_numbers(game: Game, rank: Rank) {
  require rank < 4 * game.loose.size
  claim every side: Side {
    turns = (rank % 4 + Int(side) + 6 - Int(game.pair_with(rank).open.side)) % 4
    lying(game, rank).edge_along(side) == game.pair_with(rank / 4 * 4 + turns).held
  }
}

// The candidates give nothing away. These two games may have other shapes and other answers, so
// long as the same edges are straight, and the same ones have missed or been marked.
pub proof fn candidates_tell_no_more(first: Game, second: Game) {
  require first.grid() == second.grid() and first.pair()?.open == second.pair()?.open
  require first.loose.size == second.loose.size
  require every rank in 0..4 * first.loose.size {
    is_straight(first.puzzle.edge(first.pair_with(rank).held))
        == is_straight(second.puzzle.edge(second.pair_with(rank).held))
      and placement_has_missed(first, rank) == placement_has_missed(second, rank)
      and is_marked(first, rank) == is_marked(second, rank)
  }

  claim candidates(first) == candidates(second)

  prove every rank in 0..4 * first.loose.size {
    every side: Side {
      is_straight(first.puzzle.edge(lying(first, rank).edge_along(side)))
        == is_straight(second.puzzle.edge(lying(second, rank).edge_along(side)))
    }
  } by {
    goes_by_edge_numbers(first, rank)
    goes_by_edge_numbers(second, rank)
  }

  prove every rank in 0..4 * first.loose.size {
    meets_the_rule(first, rank) == meets_the_rule(second, rank)
  }

  same_members_sorted(candidates(first), candidates(second), (a, b) => a < b)
}
