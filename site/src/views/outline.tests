import ../rules/edge { answer_to }
import ../rules/game { join_one }
import ../rules/puzzle { small_puzzle }

// The points that a path's curves end on.
pub fn curve_ends(path: Str) -> List<Text> {
  words = path.words().list()
  var ends = List<Text>()
  for index, word in words {
    if word == "C" { ends.push("{words[index + 5]} {words[index + 6]}") }
  }

  ends
}

test "a top edge's bumps go up the screen, and its hollows go down" {
  path = profile([2, 0, -1], Point { x: 0.0, y: 50.0 }, Point { x: 100.0, y: 50.0 }, 10.0)
  expect curve_ends(path) == ["31.0 30.0", "50.0 50.0", "69.0 60.0", "88.0 50.0"]
}

test "an edge and its answer are the same line, drawn from opposite ends" {
  (top, bottom) = (Point { x: 100.0, y: 0.0 }, Point { x: 100.0, y: 100.0 })
  down = curve_ends(profile([4, -1, 2], top, bottom, 3.0))
  up = curve_ends(profile(answer_to([4, -1, 2]), bottom, top, 3.0))
  expect down[..3] == up[..3].reversed()
}

test "an edge's shape is drawn once it's joined or the lamp is lit, and not before" {
  var game = Game(small_puzzle())
  first_bump = "103.0 24.7"
  expect not curve_ends(piece_outline(game, 0)).has(first_bump)
  if each(true, false) { join_one(edit game) } else { game.switch_lamp() }
  expect curve_ends(piece_outline(game, 0)).has(first_bump)
}

test "each step is the nearest to its own position, and the corners go to the end steps" {
  steps = each(5, 7, 9)
  for step in 0..steps {
    expect nearest_step(step_position(step, steps), steps) == step
  }

  expect nearest_step(-0.2, steps) == 0 and nearest_step(1.2, steps) == steps - 1
}
