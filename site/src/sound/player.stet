// Plays one score at a time, and keeps track of the part that's sounding. It has the page's voice
// too.
import ./preferences
import ./score { Score, Spot }
import ./speaker { Speaker }

pub var sounding: Spot? = none

pub action play(score: Score) {
  restart if running

  claim before Speaker.play(played, _) { played == score }

  Speaker.play(score, preferences.chosen.volume)

  // Each wait is measured from the start, so late timers don't add up over a long tune.
  var due = Clock.monotonic()
  for beat in score {
    @sounding = beat.spot
    due = due + Duration.from_ms(beat.wait_ms)
    await sleep(due - Clock.monotonic())
  }

  @sounding = none
}

// Reads the words aloud, if the player has asked for that. Whatever was being said stops, even if
// there are no words to take its place.
pub fn speak(words: Str) {
  if preferences.chosen.narration == :aloud { Speaker.say(words) }
}

pub fn stop_talking() { speak("") }

// Stops a score that's playing or waiting, and lets the voice go on. With no such score it leaves
// the speaker alone, so a note that outlasts its score rings on.
pub fn drop_music() {
  claim before play(score) { score.is_empty() }

  if play.running { play([]) }
}

// Stops all sound: the score, any note that's still ringing, and the voice.
pub fn hush() {
  claim play called
  claim before play(score) { score.is_empty() }

  play([])
  stop_talking()
}
