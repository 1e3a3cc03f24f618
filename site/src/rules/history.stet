// The moves that can still be taken back.
import ./game { Game }

must only panic explicitly

const most_moves = 50

pub type History {
  // The game as it was before each of those moves, oldest first.
  pub readonly earlier: List<Game> = [],
  // The game that they've led to. If any other turns up, it's someone else's work.
  pub readonly latest: Game,
}
  claim @earlier.size <= most_moves
  claim every game in @earlier { game.has_same_board(@latest) and not game.is_complete() }

pub fn History.new(take game: Game) -> History {
  claim result.earlier.is_empty() and result.latest == game

  History { latest: game }
}

// This doesn't lean on `has_same_bench`, and goes by what the rest of the page can see.
pub spec fn benches_match(first: Game, second: Game) -> Bool {
  first.pair() == second.pair() and first.loose == second.loose and first.marks == second.marks
}

// Only a change to the bench can be taken back, since the score is for good. So is a join, and no
// bench from before it can come back.
pub fn History.record(edit self, before: Game, after: Game) {
  spec kept = if before == old @latest { old @earlier } else { [] }
  claim @latest == after
  claim if after.puzzle != before.puzzle or after.joins != before.joins or after.is_complete() {
    @earlier.is_empty()
  } else if not benches_match(after, before) {
    @earlier == (if kept.size == 50 { kept[1..] } else { kept }) + [before]
  } else {
    @earlier == kept
  }

  can_return = after.has_same_board(before) and not after.is_complete()
  if before != @latest or not can_return { @earlier.clear() }
  if can_return and not after.has_same_bench(before) {
    if @earlier.size == most_moves { _ = @earlier.remove(0) }
    @earlier.push(before)
  }

  @latest = after
}

// Returns false if there's nothing that it can take back.
pub fn History.take_back(edit self, edit game: Game) -> Bool {
  claim result == (old game == old @latest and not (old @earlier).is_empty())
  claim if not result { identical(game, old game) and identical(self, old self) }
  claim if result and (old @earlier).last() is some(before) {
    benches_match(game, before) and @earlier + [before] == old @earlier and @latest == game
  }

  // It's no way to improve a score, or to lose a join.
  claim game.puzzle == old game.puzzle and game.joins == old game.joins
  claim game.misses == old game.misses and game.hinted == old game.hinted
  claim game.lamp == old game.lamp

  if game != @latest { return false }
  before = @earlier.pop() else return false
  game.put_bench_back(before)
  @latest = game
  true
}
