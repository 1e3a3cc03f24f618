import test_tabs { BrowserTab, css, wait }
import ../helpers {
  NoSight, QuietSpeaker, answer_to, finish_small_puzzle, last_score, line_up_cardinal, line_up_dove,
  line_up_robin, line_up_the_last_join, open_small_puzzle, press_keys, said, start_first_puzzle,
}
import ../play/sight { Sight }
import ../sound/speaker { Speaker }

with test_tabs, Speaker = QuietSpeaker {}, Sight = NoSight {}

fn melody() -> List<Int> {
  last_score()
    .flat_map(beat => beat.notes.filter(note => note.voice == :bell).map(note => note.pitch))
}

fn note_levels(tab: BrowserTab) -> List<Text> {
  List.filled_by(5, step => {
    tab.attribute(css(".staff > :first-child .note:nth-of-type({step + 1})"), "cy") else ""
  })
}

test "a join writes its phrase on the staff, and its bird sings it" {
  tab = open_small_puzzle()
  tab.press("m")
  expect said(tab) == "There's no tune yet. Each join adds a phrase."
    and tab.count(css(".note")) == 0
  press_keys(tab, "{line_up_robin} t")
  wait(1600ms)
  expect note_levels(tab) == ["21", "26", "36", "46", "31"] and tab.count(css(".note")) == 5
  expect tab.count(css(".singing")) == 1 and tab.count(css(".note.sounding")) == 1
  expect (tab.attribute(css("g:has(> .singing)"), "transform") else "").starts_with("translate(150")
  wait(5s)
  expect tab.count(css(".singing")) == 0
  tab.click("Play it so far")
  expect said(tab) == "Your tune, 1 of 3 phrases." and melody() == [71, 69, 64, 59, 67, 76]
}

test "the last join plays the whole tune" {
  tab = open_small_puzzle()
  finish_small_puzzle(tab)
  expect said(tab).ends_with("The puzzle is complete, in 3 tries.")
  expect melody() == [71, 69, 64, 59, 67, 76, 76, 64, 76, 71, 59, 69, 79, 74, 59, 69, 76, 67]
  expect tab.is_visible("You joined 4 pieces in 3 tries. Not one try missed.")
  expect tab.is_focused(css(".finale h2")) and tab.count(css(".piece")) == 4
  expect tab.texts(css(".staff small")) == ["Robin", "Dove", "Lark"]
  tab.click("Stop")
  expect melody().is_empty()
  tab.click("Play your tune")
  expect melody().size == 18
}

test "a miss is counted at the end, and a stray key doesn't cut off the tune" {
  tab = open_small_puzzle()
  press_keys(tab, "t escape")
  finish_small_puzzle(tab)
  press_keys(tab, "t up right k n e h f j b 1 . ,")
  expect melody().size == 18
  wait(5s)
  expect tab.is_visible("You joined 4 pieces in 4 tries. It can be done in 3.")
}

test "a later join plays its own phrase" {
  tab = open_small_puzzle()
  press_keys(tab, "{line_up_robin} t escape {line_up_dove} t escape")
  expect melody() == [76, 64, 76, 71, 59, 69]
}

test "a finished puzzle's greeting names the key and the button, and both play its whole tune" {
  tab = start_first_puzzle()
  press_keys(tab, "{line_up_the_last_join} t escape")
  tune = melody()
  tab.click("Stop")
  tab.reload()
  expect said(tab)
    == "The puzzle is complete. To hear its tune, press M or the Play your tune button."
  expect melody().is_empty()
  if each(true, false) { tab.click("Play your tune") } else { tab.press("m") }
  expect melody() == tune and tune.size == 18
}

test "the closing screen and W count a hint and the lamp, and D names every bird" {
  tab = start_first_puzzle()
  press_keys(tab, "l l h up up up t escape t escape {line_up_cardinal} t escape")
  expect tab.is_visible(
    "You joined 4 pieces in 3 tries and 1 hint, with the lamp. Not one try missed."
  )
  expect answer_to(tab, "w") == "The puzzle is complete, in 3 tries and 1 hint, with the lamp."
  expect answer_to(tab, "d").ends_with("Row 1: Puffin, Magpie. Row 2: Oriole, Cardinal.")
}
