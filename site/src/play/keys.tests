// The rules are proved of their own functions. These check that the keys hand them the right game.
import test_tabs { wait }
import ../helpers {
  NoSight, QuietSpeaker, Step, facing_edges, last_score, play_step, progress, saved_game,
  start_puzzle,
}
import ../rules/game { Game }
import ../rules/recipe { Difficulty }
import ../sound/score { Score }
import ../sound/speaker { Speaker }
import ./sight { Sight }

with test_tabs, Speaker = QuietSpeaker {}, Sight = NoSight {}

test "each key is the one that README.md gives" {
  for (key, order) in [
    ("f", Order.move(:hear_open)),
    ("j", :move(:hear_held)),
    ("b", :move(:hear_both)),
    (",", :slide(:back)),
    (".", :slide(:forward)),
    ("left", :move(:next_piece(:back))),
    ("right", :move(:next_piece(:forward))),
    ("up", :move(:turn(:forward))),
    ("down", :move(:turn(:back))),
    ("t", :try_together),
    ("k", :move(:keep_or_put_back)),
    ("n", :move(:next_nearby)),
    ("e", :move(:next_open_edge(:forward))),
    ("shift+e", :move(:next_open_edge(:back))),
    ("h", :move(:hint)),
    ("l", :move(:switch_lamp)),
    ("w", :move(:ask_where)),
    ("d", :move(:ask_board)),
    ("m", :move(:hear_tune)),
    ("escape", :hush),
    ("?", :help),
    ("s", :move(:next_candidate(:forward))),
    ("shift+s", :move(:next_candidate(:back))),
    ("a", :move(:hear_wanted)),
    ("x", :move(:rule_out)),
    ("shift+x", :move(:clear_marks)),
    ("u", :take_back),
  ] {
    expect "{key_for(order)}" == key
  }
}

// The pitches of the heights from -4 to 4.
const scale = [59, 62, 64, 67, 69, 71, 74, 76, 79]

// Each step in the score has to be that step of the edges that face each other in the game.
fn expect_steps_of_the_bench(score: Score, game: Game) {
  for beat in score {
    some(:step(lane, step)) = beat.spot else continue
    pair = game.pair() else panic("an edge was played after the end")
    held = game.puzzle.pieces[pair.held.cell].edges[Int(pair.held.side)][step]
    open = game.puzzle.pieces[pair.open.cell].edges[Int(pair.open.side)].reversed()[step]
    height = match lane {
      :held => held
      :wanted => -open
      :open | :together => open
    }

    expect beat.notes[0].pitch == scale[4 + height]
    expect beat.is_rough() == (lane == :together and held + open != 0)
  }
}

fn is_a_try(score: Score) -> Bool { score.size > 1 and score[0].spot == :step(:together, 0) }

type Steps = List<Step> where it.size <= 12

test "whatever is played, it's the edges on the bench that sound, and each pair that's tried counts once" (
  difficulty: Difficulty,
  steps: Steps,
) {
  tab = start_puzzle("four-{difficulty.name}-1")
  var tried = Set<List<Text>>()
  for step in steps {
    if not play_step(tab, step).has_played { continue }
    expect_steps_of_the_bench(last_score(), saved_game(tab))
    if is_a_try(last_score()) { tried.add(facing_edges(tab)) }
  }

  wait(3s)
  expect progress(tab).contains("· {tried.size} tr")
}
