// All of the page's sound leaves by this port, so a test can hear what a player would.
import browser
import ./score { Score }
import ./synth

pub port Speaker {
  // Plays a score in place of whatever was playing. The volume is a percentage.
  play(score: Score, volume: Int)

  // Speaks in place of whatever was being said.
  say(words: Str)
}

pub data BrowserSpeaker {}

pub BrowserSpeaker is Speaker {
  fn play(self, score: Score, volume: Int) { perform(score, volume) }

  fn say(self, words: Str) {
    if not window.supports("speechSynthesis") { return }
    window.speech_synthesis.cancel()
    if words.is_empty() { return }
    utterance = SpeechSynthesisUtterance(words)
    utterance.lang = "en"
    window.speech_synthesis.speak(utterance)
  }
}

// A browser allows sound only after a click or a key press, so this is made for the first score.
var audio: AudioContext? = none

// Each score has a fader of its own, which lets the next one cut it off.
var fader: GainNode? = none

// Notes are handed to the browser this many seconds early. A whole tune at once would strain it.
const lookahead = 2.0

action perform(score: Score, volume: Int) {
  restart if running

  context = open_audio() else return
  if @fader is some(last) { last.gain.set_target_at_time(0, context.current_time, 0.015) }
  output = GainNode(context, gain: (F64(volume) / 100.0).pow(1.5))
  output.connect(context.destination)
  @fader = output
  if context.state != :running {
    await context.resume() catch _ { return }
  }

  var start = context.current_time + 0.03
  for beat in score {
    while start > context.current_time + lookahead { await sleep(250ms) }
    for note in beat.notes { synth.schedule(context, output, note, start) }
    start += F64(beat.wait_ms) / 1000.0
  }
}

fn open_audio() -> AudioContext? {
  if @audio is none and window.supports("AudioContext") { @audio = AudioContext() }
  @audio
}
