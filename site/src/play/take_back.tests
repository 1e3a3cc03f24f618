// Taking back a slip, as a player meets it at the bench.
import test_tabs { BrowserTab, css, open_tab, wait }
import ../helpers {
  NoSight, QuietSpeaker, answer_to, any_key, facing_edges, heard, last_score, line_up_a_fit,
  press_keys, progress, said, saved_game, search_to_magpie, start_first_puzzle, start_puzzle,
  start_with, store_game,
}
import ../rules/game { Game }
import ../sound/speaker { Speaker }
import ./sight { Sight }

with test_tabs, Speaker = QuietSpeaker {}, Sight = NoSight {}

fn expect_nothing_to_take_back(tab: BrowserTab) {
  save = tab.stored(:local, "game")
  expect answer_to(tab, "u") == "Nothing to take back." and heard().is_empty()
  expect tab.stored(:local, "game") == save
}

test "a fresh puzzle has nothing to take back, even after keys that change nothing" {
  tab = start_first_puzzle()
  expect_nothing_to_take_back(tab)
  press_keys(tab, "f j a 3 w shift+x")
  expect_nothing_to_take_back(tab)
}

test "U takes back one move at a time, and plays the piece that's then in hand" {
  tab = start_first_puzzle()
  expect answer_to(tab, "s x x u") == "Taken back. Magpie, edge 4."
  expect heard() == [69, 79, 69, 71, 59, 67]
  expect answer_to(tab, "w").ends_with(". 2 candidates.") and tab.is_visible("Oriole, edge 1")
  expect answer_to(tab, "u") == "Taken back. Cardinal, edge 4."
  expect answer_to(tab, "u") == "Taken back. Cardinal, edge 1."
  expect_nothing_to_take_back(tab)
}

test "U brings back cleared marks, and passes over an X that changed nothing" {
  tab = start_first_puzzle()
  expect answer_to(tab, "s x x x x shift+x u") == "Taken back. Oriole, edge 2, ruled out."
  expect answer_to(tab, "w").ends_with(". 0 candidates.")
  expect answer_to(tab, "u") == "Taken back. Oriole, edge 2."
}

test "U takes back a click as it does a key, and puts a kept piece back in the box" {
  tab = start_first_puzzle()
  tab.press("k")
  tab.click("Magpie, edge 1")
  expect answer_to(tab, "up f u") == "Taken back. Magpie, edge 1."
  expect answer_to(tab, "u") == "Taken back. Cardinal, edge 1, nearby."
  expect tab.count(css(".nearby .tile")) == 1
  expect answer_to(tab, "u") == "Taken back. Cardinal, edge 1."
  expect tab.count(css(".nearby .tile")) == 0
}

test "when U changes the open edge, it answers as going there does" {
  tab = start_puzzle("nine-keen-42")
  expect answer_to(tab, "s e u") == "Taken back. Right of Jay, row 1, column 2."
  expect heard() == [69, 62, 71, 62, 62, 64, 71, 79]
  expect facing_edges(tab) == ["Right of Jay", "Dove, edge 1"]
  tab.press("2")
  expect heard() == [71]
  expect answer_to(tab, "u") == "Taken back. Blackbird, edge 1."
}

test "U goes back as far as 50 moves" {
  tab = start_first_puzzle()
  expect answer_to(tab, "up ".repeat(51) + "u ".repeat(50)) == "Taken back. Cardinal, edge 2."
  expect_nothing_to_take_back(tab)
}

test "what U leaves is saved, and a reload leaves nothing to take back" {
  tab = start_first_puzzle()
  press_keys(tab, "s s u")
  tab.reload()
  expect facing_edges(tab) == ["Right of Puffin", "Cardinal, edge 4"]
  expect_nothing_to_take_back(tab)
}

test "a fresh start leaves nothing to take back, even if the bench looks the same" {
  tab = start_first_puzzle()
  keys = each("s", "up down")
  press_keys(tab, keys)
  tab.click("New puzzle")
  tab.type(css("[inputmode]"), "1")
  tab.click("Start listening")
  if keys == "s" { tab.click("Start the new one") }
  expect_nothing_to_take_back(tab)
}

test "a move after U is taken back too, and what was taken back doesn't return" {
  tab = start_first_puzzle()
  fresh = saved_game(tab)
  expect answer_to(tab, "s s u k u") == "Taken back. Cardinal, edge 4."
  expect answer_to(tab, "u") == "Taken back. Cardinal, edge 1." and saved_game(tab) == fresh
  expect_nothing_to_take_back(tab)
}

test "U passes over a miss, which still counts" {
  tab = start_first_puzzle()
  press_keys(tab, "t escape")
  expect_nothing_to_take_back(tab)
  expect answer_to(tab, "s t escape u") == "Taken back. Cardinal, edge 1, tried."
  expect answer_to(tab, "w").ends_with("after 2 tries. 2 candidates.")
}

test "U takes back what a hint did to the bench, but the hint still counts" {
  tab = start_first_puzzle()
  expect answer_to(tab, "s x x h u") == "Taken back. Oriole, edge 2."
  expect answer_to(tab, "w").ends_with("after 0 tries and 1 hint. 1 candidate.")
}

test "U passes over the lamp, and reads out the heights while that's lit" {
  tab = start_first_puzzle()
  expect answer_to(tab, "s s l u") == "Taken back. Cardinal, edge 4. Heights 1, −1, 3, 2, −1."
  expect answer_to(tab, "l u") == "Taken back. Cardinal, edge 1."
  expect progress(tab) == "1 of 4 pieces · 0 tries, with the lamp"
}

test "U goes back no further than the last join, and says so on the closing screen too" {
  tab = start_first_puzzle()
  press_keys(tab, "{search_to_magpie} t escape")
  expect_nothing_to_take_back(tab)
  expect answer_to(tab, "up u") == "Taken back. Oriole, edge 1."
  expect_nothing_to_take_back(tab)
  press_keys(tab, "t escape down t escape")
  expect_nothing_to_take_back(tab)
  expect tab.is_visible("The dawn chorus is complete")
}

test "U during a try gets the verdict, and does nothing else if that was a fit" {
  tab = start_first_puzzle()
  expect answer_to(tab, "t u") == "No fit. Nothing to take back."
  expect answer_to(tab, "s t u") == "No fit. Taken back. Cardinal, edge 1, tried."
  expect answer_to(tab, "s t u").starts_with("Joined! Magpie")
  wait(5s)
  expect progress(tab) == "2 of 4 pieces · 3 tries"
}

test "a tab can't take back another's move, or its own from before that" {
  tab = start_first_puzzle()
  other = open_tab("/")
  tab.press("s")
  press_keys(other, each("k", "l", "t escape", "up u"))
  wait(each(0s, 1s))
  expect_nothing_to_take_back(tab)
}

test "another tab's listening, or its U with nothing to take back, leaves this tab's moves" {
  tab = start_first_puzzle()
  other = open_tab("/")
  tab.press("s")
  press_keys(other, "f w")
  expect_nothing_to_take_back(other)
  expect answer_to(tab, "u") == "Taken back. Cardinal, edge 1."
  wait(1s)
  expect facing_edges(other) == ["Right of Puffin", "Cardinal, edge 1"]
}

test "U leaves another tab's move alone, even if this tab hasn't heard of it" {
  tab = start_first_puzzle()
  tab.press("s")
  var marked = saved_game(tab)
  marked.mark()
  store_game(tab, marked, is_heard: false)
  if each(true, false) {
    expect answer_to(tab, "up u") == "Taken back. Cardinal, edge 4, ruled out."
  }

  expect_nothing_to_take_back(tab)
  expect saved_game(tab) == marked
}

test "the moves are still there after the help, or after keeping the puzzle" {
  tab = start_first_puzzle()
  press_keys(tab, "s s ? u escape")
  tab.click("New puzzle")
  tab.press("u")
  tab.click("Start listening")
  tab.click("Keep it")
  tab.click("Back to my puzzle")
  expect answer_to(tab, "u") == "Taken back. Cardinal, edge 4."
}

test "U works while the browser has no room to save" {
  tab = start_first_puzzle()
  tab.set_storage_full(true)
  expect answer_to(tab, "s x x u") == "Taken back. Magpie, edge 4."
  expect answer_to(tab, "u") == "Taken back. Cardinal, edge 4."
}

test "the focus follows a piece that U moves" {
  tab = start_first_puzzle()
  tab.focus("Magpie, edge 1")
  press_keys(tab, "enter k u")
  expect tab.is_focused(css(".panel:not(.nearby) .tile", text: "Magpie"))
}

test "U's melody waits for all of its message, and the button does what U does" {
  tab = start_with(:screen_reader)
  expect answer_to(tab, "s s u") == "Taken back. Cardinal, edge 4."
  expect last_score()[0].notes.is_empty() and last_score()[0].wait_ms == 29 * 40
  for words in ["Taken back. Cardinal, edge 1.", "Nothing to take back."] {
    tab.click("Take back")
    expect said(tab) == words and tab.is_focused("Take back")
  }
}

fn has_moved(before: Game, after: Game) -> Bool {
  before.pair() != after.pair() or before.loose != after.loose or before.marks != after.marks
}

type Step = press(u8) | take_back | join | turn_in_other_tab
type Steps = List<Step> where it.size <= 10

test "whatever is pressed, U goes back through the saves that the bench's changes left" (
  steps: Steps,
) {
  set_time_limit(120s)
  tab = start_first_puzzle()
  other = open_tab("/")
  var saves = List<Game>()
  for step in steps + [:take_back, :take_back] {
    before = saved_game(tab)
    if step == :join { line_up_a_fit(tab) }
    key = match step {
      :press(number) => any_key(number)
      :take_back => "u"
      :join => "t"
      :turn_in_other_tab => "up"
    }

    // Escape gets a try's verdict, or closes the help.
    press_keys(if step == :turn_in_other_tab { other } else { tab }, "{key} escape")
    after = saved_game(tab)
    if key == "u" {
      expect said(tab)
        .starts_with(if saves.is_empty() { "Nothing to take back." } else { "Taken back." })
      expect not has_moved(saves.pop() else before, after)
      expect after.tries() == before.tries()
        and after.hinted == before.hinted
        and after.lamp == before.lamp
    } else if step == :turn_in_other_tab or after.joins != before.joins {
      saves.clear()
    } else if has_moved(before, after) {
      saves.push(before)
    }
  }
}
