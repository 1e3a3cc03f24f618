// The game that's being played. It's saved after every move, and is the same in every tab.
import storage
import ../rules/game { Game, Pair }
import ../rules/maker
import ../rules/recipe { Recipe, first_recipe }
import ../sound/player
import ../sound/score { Pace, length_of }
import ./reply { Move, Reply, make_move, reply_to, steps_of, verdict }

live saved = storage.slot("game", Game(maker.make(first_recipe)))
pub live game = @saved.value

const pace = Pace.steady

// `number` tells a message from an earlier one with the same words, which has to be read out again.
pub data Message { words: Text = "", number: Int = 0 }

pub var message = Message {}

// The edges that are being pressed together. The verdict waits until they've been heard, so that a
// screen reader doesn't talk over them and nobody sees it early.
pub var pressed: Pair? = none

pub fn make(move: Move) {
  preface = cut_try_short() else return
  @saved.change(it => make_move(edit it, move))
  reply = reply_to(move, @game, pace)
  present(
    if reply.words.is_empty() { reply } else { Reply { ..reply, words: preface + reply.words } }
  )
}

pub fn try_together() {
  if @pressed is not none { return finish_try() }
  pair = @game.pair() else return make(:ask_where)
  score = steps_of(@game, pair, :together, pace)
  @pressed = pair
  present(Reply { score })
  finish_try_after(length_of(score))
}

pub fn hush() {
  if @pressed is none { player.hush() } else { finish_try() }
}

action finish_try_after(time: Duration) {
  restart if running

  await sleep(time)
  finish_try()
}

fn finish_try() {
  pair = @pressed else return
  @pressed = none

  // Another tab may have moved the pieces since these two were pressed together.
  was_tried = @saved.change(it => {
    if it.pair() != pair { return false }
    it.try_together()
    true
  })

  player.hush()
  if was_tried { present(verdict(@game, pair)) }
}

// A move that's made during a try gets its verdict at once. This returns the words to put before
// the move's own, or none if the try was a join, since the move was meant for a piece that's gone.
fn cut_try_short() -> Text? {
  pair = @pressed else return ""
  finish_try()
  if @game.joins.has(pair) { none } else { "No fit. " }
}

fn present(reply: Reply) {
  if not reply.words.is_empty() {
    @message = Message { words: reply.words, number: @message.number + 1 }
  }

  player.play(reply.score)
}
