// What becomes of a try's verdict when a key or a button cuts the try short.
import test_tabs { BrowserTab, css, wait }
import ../helpers {
  NoSight, QuietSpeaker, Step, answer_to, heard, last_spoken, line_up_magpie, line_up_robin,
  line_up_the_last_join, magpie_joined, open_small_puzzle, press_keys, progress, said, saved_game,
  search_to_a_miss, search_to_magpie, start_first_puzzle, start_puzzle, start_with, store_game,
  try_time,
}
import ../sound/preferences { Narration }
import ../sound/speaker { Speaker }
import ./keys { commands }
import ./sight { Sight }

with test_tabs, Speaker = QuietSpeaker {}, Sight = NoSight {}

test "moving on during a miss still counts it, and says so" {
  tab = open_small_puzzle()
  press_keys(tab, "t up")
  wait(5s)
  expect said(tab) == "No fit. Dove, edge 2."
  tab.press("w")
  expect said(tab).ends_with("after 1 try. 2 candidates.")
}

test "a key during a fit makes the join, and isn't passed on to the next piece" {
  tab = open_small_puzzle()
  press_keys(tab, "{line_up_robin} t {each("up", "t", "escape", "k")}")
  wait(5s)
  expect said(tab).starts_with("Joined! Robin")
  tab.press("w")
  expect said(tab)
    .ends_with("In hand: Dove, edge 1. Nothing is nearby. 2 to go, after 1 try. 2 candidates.")
}

test "a number key during a miss feels that step of the seam" {
  tab = start_first_puzzle()
  expect answer_to(tab, "{search_to_a_miss} t 3") == "No fit. Step 3, collision of 2."
  expect answer_to(tab, ".") == "Step 4, collision of 6."
}

test "a number that's past the edge's end cuts a try short too" {
  expect answer_to(start_first_puzzle(), "{search_to_a_miss} t 9")
    == "No fit. These edges have 5 steps."
}

test "0 is no step, so a try goes on to its verdict" {
  tab = start_first_puzzle()
  press_keys(tab, "{search_to_a_miss} t")
  (words, plays) = (said(tab), Speaker.play.calls.size)
  expect answer_to(tab, "0") == words and Speaker.play.calls.size == plays
  wait(try_time)
  expect said(tab) == "No fit. Collides at steps 3 and 4. Gaps at steps 1 and 2."
}

test "a join is still read aloud when the help is opened during its try" {
  tab = start_with(:aloud)
  press_keys(tab, "{line_up_magpie} t ?")
  expect last_spoken() == magpie_joined and heard().is_empty()
}

test "whichever key or button cuts a try short, its verdict is read aloud" {
  set_time_limit(120s)
  (keys, opening) = each(("{line_up_magpie} t", "Joined!"), ("t", "No fit"))
  tab = start_with(:aloud)
  press_keys(tab, keys)
  if each(true, false) {
    tab.click(css("nav > :nth-child({each(1..=tab.count(css("nav > *")))})"))
  } else {
    tab.press("{commands[each(0..commands.size)].keys}")
  }

  wait(try_time)
  expect last_spoken().starts_with(opening)
}

test "Share during a try says the whole verdict first, and only once" {
  copied = "The link is copied. A friend who opens it gets the very same pieces."
  tab = start_first_puzzle()
  press_keys(tab, "{search_to_a_miss} t")
  tab.click("Share")
  expect said(tab) == "No fit. Collides at steps 3 and 4. Gaps at steps 1 and 2. {copied}"
  wait(try_time)
  expect progress(tab) == "1 of 4 pieces · 1 try"
  tab.click("Share")
  expect said(tab) == copied
}

// What's in front begins with the words, and they have the focus, so a screen reader reads them.
fn begins_with(tab: BrowserTab, front: Str, words: Str) -> Bool {
  tab.texts(css(front)).join("").starts_with(words)
    and tab.is_focused(css("{front} p", text: words))
}

test "New puzzle during a try begins the first screen with its verdict, until the player leaves" {
  narration = each(Narration.screen_reader, :aloud)
  tab = start_with(narration)
  press_keys(tab, "{search_to_magpie} t")
  tab.click("New puzzle")
  wait(15s)
  expect begins_with(tab, "main", magpie_joined) and heard().is_empty()
  expect Speaker.say.calls.count(call => call.args.words == magpie_joined)
    == if narration == :aloud { 1 } else { 0 }
  tab.click("Back to my puzzle")
  tab.click("New puzzle")
  expect not tab.is_visible(magpie_joined) and tab.is_focused(css(".pitch h2"))
}

test "a dialog that's opened during a try begins with its verdict, and the next one doesn't" {
  (button, close, first) =
    each(("Help", "Close", css("#help-title")), ("Sound and speech", "Done", "Slow"))
  verdict = "No fit. Collides at steps 3 and 4. Gaps at steps 1 and 2."
  tab = start_first_puzzle()
  press_keys(tab, "{search_to_a_miss} t")
  tab.click(button)
  wait(try_time)
  expect begins_with(tab, "dialog", verdict)
  tab.click(close)
  expect progress(tab) == "1 of 4 pieces · 1 try" and tab.is_focused(button)
  tab.click(button)
  expect not tab.has_text(css("dialog"), verdict) and tab.is_focused(first)
}

test "a dialog over the first screen leaves the verdict on that screen, and doesn't repeat it" {
  tab = start_first_puzzle()
  press_keys(tab, "{search_to_magpie} t")
  tab.click("New puzzle")
  tab.click("Help")
  expect not tab.has_text(css("dialog"), magpie_joined) and tab.is_focused(css("#help-title"))
  tab.click("Close")
  expect tab.is_visible(magpie_joined)
}

test "whichever button at the top cuts a try short, the whole verdict is shown and given to a screen reader" {
  set_time_limit(120s)
  keys = each("t", "{search_to_magpie} t", "{line_up_the_last_join} t")

  // A friend hears the same try out.
  friend = start_puzzle("four-gentle-1", browser: "friend")
  press_keys(friend, keys)
  wait(try_time)
  verdict = said(friend)

  tab = start_first_puzzle()
  press_keys(tab, keys)
  button = each(0..=tab.count(css("nav > *")))
  if button == 0 { tab.press("?") } else { tab.click(css("nav > :nth-child({button})")) }
  wait(try_time)
  front = if tab.count(css("dialog")) > 0 { "dialog" } else { "main" }
  status = tab.texts(css("{front} [role=status]")).join("")
  expect status.starts_with(verdict) or begins_with(tab, front, verdict)
}

// Begins a try that would miss. Another tab then picks up Magpie, and this one doesn't hear of it.
fn lose_a_try_to_another_tab(tab: BrowserTab) {
  tab.press("t")
  var moved = saved_game(tab)
  moved.pick_up_next(:forward)
  store_game(tab, moved, is_heard: false)
}

test "a key that finds its try dropped does nothing, unless those edges have missed before" {
  has_missed_before = each(true, false)
  tab = start_first_puzzle()
  if has_missed_before { press_keys(tab, "t escape") }
  lose_a_try_to_another_tab(tab)
  tab.press("up")
  expect said(tab).starts_with("No fit. Magpie, edge 2.") == has_missed_before
  expect saved_game(tab).held()?.turns == if has_missed_before { 1 } else { 0 }
}

test "a button at the top that finds its try dropped has no verdict to show" {
  tab = start_first_puzzle()
  if each(true, false) { press_keys(tab, "t escape") }
  lose_a_try_to_another_tab(tab)
  tab.click("Help")
  expect tab.is_focused(css("#help-title")) and heard().is_empty()
}
