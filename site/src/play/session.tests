// How long music waits for the message that comes with it, and what drops it.
import test_tabs { BrowserTab, css, open_tab, wait }
import ../helpers {
  NoSight, QuietSpeaker, Step, heard, last_score, last_spoken, line_up_cardinal, line_up_magpie,
  magpie_joined, play_step, press_keys, progress, said, start_with, try_time,
}
import ../sound/preferences { Narration }
import ../sound/speaker { Speaker }
import ./sight { Sight }

with test_tabs, Speaker = QuietSpeaker {}, Sight = NoSight {}

fn join_magpie(tab: BrowserTab) {
  press_keys(tab, "{line_up_magpie} t")
  wait(try_time)
}

// The silence before the first note of the last thing that was played.
fn silence_ms() -> Int {
  score = last_score()
  first = score.find_where(beat => not beat.notes.is_empty()) else panic("no note was played")
  score[..first].sum(beat => beat.wait_ms)
}

// The phrases that are in the last thing that was played.
fn phrases_played() -> List<Int> {
  var indexes = List<Int>()
  for beat in last_score() {
    if beat.spot is some(:phrase(index, _)) and not indexes.has(index) { indexes.push(index) }
  }

  indexes
}

fn is_singing(tab: BrowserTab) -> Bool { tab.count(css(".singing")) > 0 }

test "a join's phrase waits for its message, and so does its bird" {
  (narration, ms) = each((Narration.screen_reader, 5560), (:aloud, 10425), (:on_screen, 0))
  tab = start_with(narration)
  join_magpie(tab)
  expect said(tab) == magpie_joined
  expect silence_ms() == ms and phrases_played() == [0]
  if ms > 0 {
    wait(Duration.from_ms(ms - 1))
    expect not is_singing(tab)
    wait(1ms)
  }

  expect is_singing(tab)
}

test "the phrase waits just as long when a key has cut the try short" {
  tab = start_with(:screen_reader)
  press_keys(tab, "{line_up_magpie} t {each("escape", "t", "f", "up", "1", ".")}")
  expect said(tab) == magpie_joined and silence_ms() == 5560
  wait(5559ms)
  expect not is_singing(tab)
  wait(1ms)
  expect is_singing(tab)
}

test "Escape drops a phrase that's waiting, and the piece stays joined" {
  tab = start_with(:screen_reader)
  press_keys(tab, "{line_up_magpie} t escape")
  wait(1s)
  tab.press("escape")
  wait(5s)
  expect heard().is_empty() and not is_singing(tab)
  expect progress(tab) == "2 of 4 pieces · 1 try"
}

test "another move drops a phrase that's waiting, and the tune still has it" {
  tab = start_with(:screen_reader)
  join_magpie(tab)
  wait(1s)
  tab.press("f")
  expect silence_ms() == 0 and last_score().last()?.spot == :step(:open, 4)
  wait(5s)
  expect phrases_played().is_empty() and not is_singing(tab)
  tab.press("m")
  expect phrases_played() == [0]
}

test "another tab's move drops a melody that's waiting, but its listening doesn't" {
  tab = start_with(:aloud)
  other = open_tab("/")
  (key, steps_lit) = each(("right", 0), ("w", 1))
  tab.press("up")
  other.press(key)
  wait(2s)
  expect tab.count(css(".stud.sounding")) == steps_lit
}

test "the finished tune waits for the last message" {
  tab = start_with(:screen_reader)
  join_magpie(tab)
  for keys in ["t", "{line_up_cardinal} t"] {
    press_keys(tab, keys)
    wait(try_time)
  }

  expect said(tab).char_count() == 114 and said(tab).ends_with("in 3 tries.")
  expect silence_ms() == 4560 and phrases_played() == [0, 1, 2]
}

test "a melody that cuts a miss short waits for the verdict, which is read in full" {
  (narration, ms_per_letter) = each((Narration.screen_reader, 40), (:aloud, 75), (:on_screen, 0))
  tab = start_with(narration)
  press_keys(tab, "t {each("f", "j", "b", "a")}")
  expect said(tab).starts_with("No fit. Collides at")
  expect silence_ms() == said(tab).char_count() * ms_per_letter
  if narration == :aloud { expect last_spoken() == said(tab) }
}

test "a step under a finger sounds at once, even as it's named" {
  tab = start_with(each(Narration.screen_reader, :aloud))
  press_keys(tab, each(".", "l 1", "t 1"))
  expect said(tab).contains("Step 1") and heard().size == 1 and silence_ms() == 0
}

type Steps = List<Step> where it.size <= 20

test "whatever is played, a melody waits just as long as the message that comes with it" (
  narration: Narration,
  steps: Steps,
) {
  tab = start_with(narration)
  for step in steps {
    response = play_step(tab, step)
    if not response.has_played or heard().is_empty() { continue }
    speech_ms = said(tab).char_count() * narration.ms_per_letter
    if heard().size == 1 {
      expect silence_ms() == 0
    } else if response.has_new_words {
      expect silence_ms() == speech_ms
      if narration == :aloud { expect last_spoken() == said(tab) }
    } else {
      // Either the same words were said again, or none were.
      expect silence_ms() == speech_ms or silence_ms() == 0
    }
  }
}
