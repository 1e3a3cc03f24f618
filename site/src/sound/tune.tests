import ../rules/game { join_one }
import ../rules/maker { make }
import ../rules/puzzle { small_puzzle }
import ../rules/recipe { Recipe }

fn melody(score: Score) -> List<Int> {
  score.flat_map(beat => beat.notes.filter(note => note.voice == :bell).map(note => note.pitch))
}

test "the tune is the edges that were joined, each with a note to land on, and it ends on G" {
  var game = Game(small_puzzle())
  expect whole_tune(game).is_empty()
  while not game.is_complete() { join_one(edit game) }
  notes = melody(whole_tune(game))
  expect notes[..6] == [71, 69, 64, 59, 67, 76]
  expect notes[6..12] == [76, 64, 76, 71, 59, 69]
  expect notes[12..] == [79, 74, 59, 69, 76, 67]
}

test "each join adds one phrase, and leaves the tune before it as it was" (recipe: Recipe) {
  var game = Game(make(recipe))
  while not game.is_complete() {
    before = whole_tune(game)
    join_one(edit game)
    after = whole_tune(game)
    expect after[..before.size] == before
    expect melody(after[before.size..]).size == recipe.difficulty.steps + 1
    expect not after.any(beat => beat.is_rough())
  }
}
