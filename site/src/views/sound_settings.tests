import test_tabs { css, wait }
import ../helpers {
  NoSight, QuietSpeaker, choose_setting, heard, last_score, last_spoken, open_small_puzzle,
  press_keys, said, start_first_puzzle,
}
import ../play/sight { Sight }
import ../sound/speaker { Speaker }

with test_tabs, Speaker = QuietSpeaker {}, Sight = NoSight {}

fn spoken() -> List<Text> {
  Speaker.say.calls.map(call => call.args.words).filter(words => words != "")
}

test "the pace and the volume apply to the edges, and are remembered" {
  tab = open_small_puzzle()
  tab.click("Sound and speech")
  tab.click("Slow")
  tab.type("Volume of the tones", "30")
  tab.click("Done")
  tab.reload()
  tab.press("f")
  expect last_score().all(beat => beat.wait_ms == 480)
  expect Speaker.play.calls.last()?.args.volume == 30
}

test "a melody waits for a screen reader, but only when there are words before it" {
  tab = open_small_puzzle()
  choose_setting(tab, "Wait for my screen reader before a melody")
  tab.press("up")
  expect said(tab) == "Dove, edge 2."
  expect last_score()[0].notes.is_empty() and last_score()[0].wait_ms == 13 * 40
  tab.press("j")
  expect not last_score()[0].notes.is_empty()
  expect spoken().is_empty()
}

test "the page's own voice reads what the screen says, and Escape stops it" {
  tab = open_small_puzzle()
  choose_setting(tab, "Read messages aloud in this page's voice")
  press_keys(tab, "up down t")
  wait(2s)
  expect spoken()[1..] == ["Dove, edge 2.", "Dove, edge 1.", said(tab)]
  tab.press("escape")
  expect last_spoken() == ""
}

test "the arrow keys in a dialog don't move the pieces behind it" {
  tab = open_small_puzzle()
  tab.click("Sound and speech")
  press_keys(tab, "right up escape")
  expect tab.count(css("dialog")) == 0
  expect tab.texts(css(".lower .name strong")) == ["Dove, edge 1"]
}

test "a pace plays a sample of itself, and only the page's own voice introduces itself" {
  tab = start_first_puzzle()
  tab.click("Sound and speech")
  tab.click("Brisk")
  expect heard().size == 5 and last_score().all(beat => beat.wait_ms == 180)
  tab.click("Read messages aloud in this page's voice")
  tab.click("Wait for my screen reader before a melody")
  expect Speaker.say.calls.map(call => call.args.words) == ["Now you can play with your eyes shut."]
}
