import test_tabs { BrowserTab, css, open_tab, wait }
import ../helpers { NoSight, QuietSpeaker, Step, answer_to, heard, last_score, last_spoken, line_up_cardinal, line_up_magpie, line_up_the_last_join, play_step, press_keys, progress, said, saved_game, search_to_a_miss, search_to_magpie, start_first_puzzle, start_puzzle, start_with, store_game }
import ../sound/preferences { Narration }
import ../sound/speaker { Speaker }
import ./keys { commands }
import ./sight { Sight }

with test_tabs, Speaker = QuietSpeaker {}, Sight = NoSight {}

const magpie_joined =
  "Joined! Magpie lands in row 1, column 2. It's black and white, with a long tail. 2 to go. "
    + "Open edge: Below Puffin. In hand: Oriole, edge 1."

// A try of five steps takes this long.
const try_time = 1500ms

fn join_magpie(tab: BrowserTab) {
  press_keys(tab, "{line_up_magpie} t")
  wait(try_time)
}

// The silence before the first note of the last thing that was played.
fn silence_ms() -> Int {
  score = last_score()
  first = score.find_where(beat => not beat.notes.is_empty()) else panic("no note was played")
  score[..first].sum(beat => beat.wait_ms)
}

// The phrases that are in the last thing that was played.
fn phrases_played() -> List<Int> {
  var indexes = List<Int>()
  for beat in last_score() {
    if beat.spot is some(:phrase(index, _)) and not indexes.has(index) { indexes.push(index) }
  }

  indexes
}

fn is_singing(tab: BrowserTab) -> Bool { tab.count(css(".singing")) > 0 }

test "a join's phrase waits for its message, and so does its bird" {
  (narration, ms) = each((Narration.screen_reader, 5560), (:aloud, 10425), (:on_screen, 0))
  tab = start_with(narration)
  join_magpie(tab)
  expect said(tab) == magpie_joined
  expect silence_ms() == ms and phrases_played() == [0]
  if ms > 0 {
    wait(Duration.from_ms(ms - 1))
    expect not is_singing(tab)
    wait(1ms)
  }

  expect is_singing(tab)
}

test "the phrase waits just as long when a key has cut the try short" {
  tab = start_with(:screen_reader)
  press_keys(tab, "{line_up_magpie} t {each("escape", "t", "f", "up", "1", ".")}")
  expect said(tab) == magpie_joined and silence_ms() == 5560
  wait(5559ms)
  expect not is_singing(tab)
  wait(1ms)
  expect is_singing(tab)
}

test "Escape drops a phrase that's waiting, and the piece stays joined" {
  tab = start_with(:screen_reader)
  press_keys(tab, "{line_up_magpie} t escape")
  wait(1s)
  tab.press("escape")
  wait(5s)
  expect heard().is_empty() and not is_singing(tab)
  expect progress(tab) == "2 of 4 pieces · 1 try"
}

test "another move drops a phrase that's waiting, and the tune still has it" {
  tab = start_with(:screen_reader)
  join_magpie(tab)
  wait(1s)
  tab.press("f")
  expect silence_ms() == 0 and last_score().last()?.spot == :step(:open, 4)
  wait(5s)
  expect phrases_played().is_empty() and not is_singing(tab)
  tab.press("m")
  expect phrases_played() == [0]
}

test "another tab's move drops a melody that's waiting, but its listening doesn't" {
  tab = start_with(:aloud)
  other = open_tab("/")
  (key, steps_lit) = each(("right", 0), ("w", 1))
  tab.press("up")
  other.press(key)
  wait(2s)
  expect tab.count(css(".stud.sounding")) == steps_lit
}

test "the finished tune waits for the last message" {
  tab = start_with(:screen_reader)
  join_magpie(tab)
  for keys in ["t", "{line_up_cardinal} t"] {
    press_keys(tab, keys)
    wait(try_time)
  }

  expect said(tab).char_count() == 114 and said(tab).ends_with("in 3 tries.")
  expect silence_ms() == 4560 and phrases_played() == [0, 1, 2]
}

test "a melody that cuts a miss short waits for the verdict, which is read in full" {
  (narration, ms_per_letter) = each((Narration.screen_reader, 40), (:aloud, 75), (:on_screen, 0))
  tab = start_with(narration)
  press_keys(tab, "t {each("f", "j", "b", "a")}")
  expect said(tab).starts_with("No fit. Collides at")
  expect silence_ms() == said(tab).char_count() * ms_per_letter
  if narration == :aloud { expect last_spoken() == said(tab) }
}

test "a step under a finger sounds at once, even as it's named" {
  tab = start_with(each(Narration.screen_reader, :aloud))
  press_keys(tab, each(".", "l 1", "t 1"))
  expect said(tab).contains("Step 1") and heard().size == 1 and silence_ms() == 0
}

test "a join is still read aloud when the help is opened during its try" {
  tab = start_with(:aloud)
  press_keys(tab, "{line_up_magpie} t ?")
  expect last_spoken() == magpie_joined and heard().is_empty()
}

test "whichever key or button cuts a try short, its verdict is read aloud" {
  set_time_limit(120s)
  (keys, opening) = each(("{line_up_magpie} t", "Joined!"), ("t", "No fit"))
  tab = start_with(:aloud)
  press_keys(tab, keys)
  if each(true, false) {
    tab.click(css("nav > :nth-child({each(1..=tab.count(css("nav > *")))})"))
  } else {
    tab.press("{commands[each(0..commands.size)].keys}")
  }

  wait(try_time)
  expect last_spoken().starts_with(opening)
}

// What's in front begins with the words, and they have the focus, so a screen reader reads them.
fn begins_with(tab: BrowserTab, front: Str, words: Str) -> Bool {
  tab.texts(css(front)).join("").starts_with(words)
    and tab.is_focused(css("{front} p", text: words))
}

test "New puzzle during a try begins the first screen with its verdict, until the player leaves" {
  narration = each(Narration.screen_reader, :aloud)
  tab = start_with(narration)
  press_keys(tab, "{search_to_magpie} t")
  tab.click("New puzzle")
  wait(15s)
  expect begins_with(tab, "main", magpie_joined) and heard().is_empty()
  expect Speaker.say.calls.count(call => call.args.words == magpie_joined)
    == if narration == :aloud { 1 } else { 0 }
  tab.click("Back to my puzzle")
  tab.click("New puzzle")
  expect not tab.is_visible(magpie_joined) and tab.is_focused(css(".pitch h2"))
}

test "a dialog that's opened during a try begins with its verdict, and the next one doesn't" {
  (button, close, first) =
    each(("Help", "Close", css("#help-title")), ("Sound and speech", "Done", "Slow"))
  verdict = "No fit. Collides at steps 3 and 4. Gaps at steps 1 and 2."
  tab = start_first_puzzle()
  press_keys(tab, "{search_to_a_miss} t")
  tab.click(button)
  wait(try_time)
  expect begins_with(tab, "dialog", verdict)
  tab.click(close)
  expect progress(tab) == "1 of 4 pieces · 1 try" and tab.is_focused(button)
  tab.click(button)
  expect not tab.has_text(css("dialog"), verdict) and tab.is_focused(first)
}

test "whichever button at the top cuts a try short, the whole verdict is shown and given to a screen reader" {
  set_time_limit(120s)
  keys = each("t", "{search_to_magpie} t", "{line_up_the_last_join} t")

  // A friend hears the same try out.
  friend = start_puzzle("four-gentle-1", browser: "friend")
  press_keys(friend, keys)
  wait(try_time)
  verdict = said(friend)

  tab = start_first_puzzle()
  press_keys(tab, keys)
  button = each(0..=tab.count(css("nav > *")))
  if button == 0 { tab.press("?") } else { tab.click(css("nav > :nth-child({button})")) }
  wait(try_time)
  front = if tab.count(css("dialog")) > 0 { "dialog" } else { "main" }
  status = tab.texts(css("{front} [role=status]")).join("")
  expect status.starts_with(verdict) or begins_with(tab, front, verdict)
}

type Steps = List<Step> where it.size <= 20

test "whatever is played, a melody waits just as long as the message that comes with it" (
  narration: Narration,
  steps: Steps,
) {
  tab = start_with(narration)
  for step in steps {
    response = play_step(tab, step)
    if not response.has_played or heard().is_empty() { continue }
    speech_ms = said(tab).char_count() * narration.ms_per_letter
    if heard().size == 1 {
      expect silence_ms() == 0
    } else if response.has_new_words {
      expect silence_ms() == speech_ms
      if narration == :aloud { expect last_spoken() == said(tab) }
    } else {
      // Either the same words were said again, or none were.
      expect silence_ms() == speech_ms or silence_ms() == 0
    }
  }
}

test "Share during a try says the whole verdict first, and only once" {
  copied = "The link is copied. A friend who opens it gets the very same pieces."
  tab = start_first_puzzle()
  press_keys(tab, "{search_to_a_miss} t")
  tab.click("Share")
  expect said(tab) == "No fit. Collides at steps 3 and 4. Gaps at steps 1 and 2. {copied}"
  wait(try_time)
  expect progress(tab) == "1 of 4 pieces · 1 try"
  tab.click("Share")
  expect said(tab) == copied
}

test "a number key during a miss feels that step of the seam" {
  tab = start_first_puzzle()
  expect answer_to(tab, "{search_to_a_miss} t 3") == "No fit. Step 3, collision of 2."
  expect answer_to(tab, ".") == "Step 4, collision of 6."
}

test "a number that's past the edge's end cuts a try short too" {
  expect answer_to(start_first_puzzle(), "{search_to_a_miss} t 9")
    == "No fit. These edges have 5 steps."
}

test "0 is no step, so a try goes on to its verdict" {
  tab = start_first_puzzle()
  press_keys(tab, "{search_to_a_miss} t")
  (words, plays) = (said(tab), Speaker.play.calls.size)
  expect answer_to(tab, "0") == words and Speaker.play.calls.size == plays
  wait(try_time)
  expect said(tab) == "No fit. Collides at steps 3 and 4. Gaps at steps 1 and 2."
}

// Begins a try that would miss. Another tab then picks up Magpie, and this one doesn't hear of it.
fn lose_a_try_to_another_tab(tab: BrowserTab) {
  tab.press("t")
  var moved = saved_game(tab)
  moved.pick_up_next(:forward)
  store_game(tab, moved, is_heard: false)
}

test "a key that finds its try dropped does nothing, unless those edges have missed before" {
  has_missed_before = each(true, false)
  tab = start_first_puzzle()
  if has_missed_before { press_keys(tab, "t escape") }
  lose_a_try_to_another_tab(tab)
  tab.press("up")
  expect said(tab).starts_with("No fit. Magpie, edge 2.") == has_missed_before
  expect saved_game(tab).held()?.turns == if has_missed_before { 1 } else { 0 }
}

test "a button at the top that finds its try dropped has no verdict to show" {
  tab = start_first_puzzle()
  if each(true, false) { press_keys(tab, "t escape") }
  lose_a_try_to_another_tab(tab)
  tab.click("Help")
  expect tab.is_focused(css("#help-title")) and heard().is_empty()
}

test "a dialog over the first screen leaves the verdict on that screen, and doesn't repeat it" {
  tab = start_first_puzzle()
  press_keys(tab, "{search_to_magpie} t")
  tab.click("New puzzle")
  tab.click("Help")
  expect not tab.has_text(css("dialog"), magpie_joined) and tab.is_focused(css("#help-title"))
  tab.click("Close")
  expect tab.is_visible(magpie_joined)
}
