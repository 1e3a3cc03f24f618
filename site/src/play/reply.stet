// The words and sounds that answer the player, and how long the sounds wait for the words.
import ../sound/preferences { Narration }
import ../sound/score { Beat, Lane, Score, rest }

pub data Reply {
  words: Text = "",
  score: Score = [],
  // The edge that the reply leaves under the player's finger, if it changes that.
  lane: Lane? = none,
  // A step under a finger isn't a melody, so it doesn't wait for its words.
  is_one_step: Bool = false,
} where not is_one_step or score.size == 1

// What's played is the reply's whole score. If that's a melody with words before it, it comes after
// a silence of 40 ms a character for a screen reader, or 75 for the page's voice.
pub spec fn waits_for_its_words(played: [Beat], reply: Reply, narration: Narration) -> Bool {
  pause = reply.words.char_count() * match narration {
    :on_screen => 0
    :screen_reader => 40
    :aloud => 75
  }

  if pause == 0 or reply.score.is_empty() or reply.is_one_step { return played == reply.score }
  played.size > 0
    and played[0].notes.is_empty()
    and played[0].spot is none
    and played[0].wait_ms == pause
    and played[1..] == reply.score
}

pub fn Reply.score_to_play(self, narration: Narration) -> Score {
  claim waits_for_its_words(result, self, narration)

  wait_ms = @words.char_count() * narration.ms_per_letter
  if wait_ms == 0 or @score.is_empty() or @is_one_step { return @score }
  [rest(wait_ms)] + @score
}
