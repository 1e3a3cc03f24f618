// The moves that can still be taken back.
import ./game { Game }

must only panic explicitly

const most_moves = 50

pub type History {
  // The game as it was before each of those moves, oldest first.
  pub readonly earlier: List<Game> = [],
  // The game that they've led to. If any other turns up, it's someone else's work.
  pub readonly latest: Game,
}
  claim @earlier.size <= most_moves
  claim every game in @earlier { game.has_same_board(@latest) }

pub fn History.new(take game: Game) -> History { History { latest: game } }

// Only a change to the bench can be taken back, since the score is for good. So is a join, and no
// bench from before it can come back.
pub fn History.record(edit self, take before: Game, take after: Game) {
  is_same_board = after.has_same_board(before)
  if before != @latest or not is_same_board { @earlier.clear() }
  if is_same_board and not after.has_same_bench(before) {
    if @earlier.size == most_moves { _ = @earlier.remove(0) }
    @earlier.push(before)
  }

  @latest = after
}

// Returns false if there's nothing that it can take back.
pub fn History.take_back(edit self, edit game: Game) -> Bool {
  if game != @latest { return false }
  before = @earlier.pop() else return false
  game.put_bench_back(before)
  @latest = game
  true
}
