// The game that's being played. It's saved after every move, and is the same in every tab.
import storage
import ../rules/game { Direction, Game, Pair }
import ../rules/history { History }
import ../rules/maker
import ../rules/recipe { Recipe, first_recipe }
import ../sound/player
import ../sound/preferences
import ../sound/score { Lane, length_of }
import ./answers { reply_to }
import ./finger { slide, touch }
import ./focus
import ./lanes { steps_of }
import ./moves { Move, make_move }
import ./reply { Reply, waits_for_its_words }
import ./sight { Sight }
import ./take_back { go_back }
import ./verdict { Ending, reply_to_try }
import ./words

live saved = storage.slot("game", Game(maker.make(first_recipe)), on.outside_change: catch_up())
pub live game = @saved.value
pub live has_game = @saved.found is not none

live pace = preferences.chosen.pace

// `number` tells a message from an earlier one with the same words, which has to be read out again.
pub data Message { words: Text = "", number: Int = 0 }

pub var message = Message { words: words.greeting(@game) }

// The edges that are being pressed together. The verdict waits until they've been heard, so that a
// screen reader doesn't talk over them and nobody sees it early.
pub var pressed: Pair? = none

// The edge that was heard last, and the step of it that was touched last.
var lane = Lane.open
var finger: Size? = none

// This isn't saved, so each tab can take back only its own moves.
var history = History(@game)

// Returns false, and starts nothing, if that would lose a game other than the one that the player
// has given up. This goes by the newest save, since another tab may have played in the meantime.
pub fn start(recipe: Recipe, given_up: Game?) -> Bool {
  fresh = Game(maker.make(recipe))
  has_started = @saved.change(it => {
    if it.is_under_way() and it != given_up { return false }
    it = fresh
    true
  })

  if has_started { @history = History(fresh) }
  has_started
}

pub fn greet() { present(Reply { words: words.greeting(@game), lane: :open }) }

// Another tab has moved the pieces, so the last message, its melody, any try and the history are
// out of date. The voice is left alone, since a browser may share it with that tab.
fn catch_up() {
  @pressed = none
  @history = History(@game)
  player.drop_music()
  show(words.greeting(@game))
  focus.keep()
}

pub fn make(move: Move) {
  ending = end_try()
  if ending.uses_up_the_key() { return }
  made = change_game(it => make_move(edit it, move))
  present(ending.followed_by(reply_to(made, @game, @pace)))
}

pub fn take_back() {
  ending = end_try()
  if ending.uses_up_the_key() { return }
  (known, chosen_pace) = (@history, @pace)
  (reply, left) = @saved.change(it => {
    var moves = known
    (go_back(edit it, edit moves, chosen_pace), moves)
  })

  @history = left
  present(ending.followed_by(reply))
}

// Changes the newest save, and records that in the history.
fn change_game<R: Owned>(make_change: pure fn(edit Game) -> R) -> R {
  (before, outcome) = @saved.change(it => (copy it, make_change(edit it)))
  @history.record(before, @game)
  outcome
}

// Sounds one step. Without `on_lane`, that's a step of the edge that was heard last.
pub fn touch_step(step: Int, on_lane: Lane? = none) { put_finger(step, on_lane, "") }

// A finger that slides has no number key to tell it where it is, so the step is named.
pub fn slide_finger(direction: Direction) {
  step = slide(@game, @finger, direction)
  put_finger(step, none, words.step_name(step))
}

fn put_finger(step: Int, on_lane: Lane?, default_words: Str) {
  ending = end_try()
  if ending.uses_up_the_key() { return }
  var reply = touch(@game, on_lane else @lane, step, @pace)
  if reply.words.is_empty() { reply.words = default_words }
  present(ending.followed_by(reply))
  if not reply.score.is_empty() { @finger = step }
}

// During a try, this only gets its verdict.
pub fn try_together() {
  if end_try() != :no_try { return }
  pair = @game.pair() else return make(:ask_where)
  score = steps_of(@game, pair, :together, @pace)
  @pressed = pair
  present(Reply { score })
  end_try_after(length_of(score))
}

// The first Escape during a try gets its verdict.
pub fn hush() {
  if end_try() == :no_try { player.hush() }
}

// Leaves nothing playing or pending, for when the player turns to something else. If a try was
// under way, its verdict is still read out, and is returned for the caller to show.
pub fn step_away() -> Text? {
  verdict = end_try().verdict()
  if verdict is none { player.hush() } else { player.drop_music() }
  verdict
}

pub fn announce(sentence: Str) { present(Reply { words: sentence }) }

action end_try_after(time: Duration) {
  restart if running

  await sleep(time)
  _ = end_try()
}

// Gives the verdict of the try that's under way, whether its sound is over or has been cut short.
fn end_try() -> Ending {
  pair = @pressed else return :no_try
  @pressed = none

  // Another tab may have moved the pieces, or started others, without this one having heard yet.
  puzzle = @game.puzzle
  was_tried = change_game(it => {
    if it.puzzle != puzzle or it.pair() != pair { return false }
    it.try_together()
    true
  })

  player.hush()
  is_miss = @game.misses.has(pair)
  if not was_tried {
    return :dropped(if is_miss { words.miss(@game, pair) } else { none })
  }

  reply = reply_to_try(@game, pair)
  present(reply)
  if is_miss { :missed(reply.words) } else { :joined(reply.words) }
}

fn present(reply: Reply) {
  claim before player.play(score) {
    waits_for_its_words(score, reply, preferences.chosen.narration)
  }

  claim before player.speak(spoken) { spoken == reply.words }
  claim player.play.calls.size == 1 and player.speak.calls.size == 1

  if not reply.words.is_empty() { show(reply.words) }
  if reply.lane is some(lane) {
    @lane = lane
    @finger = none
  }

  player.speak(reply.words)
  player.play(reply.score_to_play(preferences.chosen.narration))
  focus.keep()
}

fn show(sentence: Str) {
  @message = Message { words: sentence, number: @message.number + 1 }
  Sight.keep_message()
}
