import test_tabs { css, open_tab, wait }
import ./helpers {
  NoSight, QuietSpeaker, answer_to, facing_edges, heard, join_until, last_score, line_up_robin,
  open_small_puzzle, press_keys, progress, said, saved_game, start_puzzle, store_game, try_time,
}
import ./play/sight { Sight }
import ./rules/game { Game }
import ./rules/maker { linked_puzzle }
import ./sound/speaker { Speaker }

with test_tabs, Speaker = QuietSpeaker {}, Sight = NoSight {}

test "the first join goes as README.md shows" {
  tab = open_tab("/?puzzle=four-gentle-1")
  expect tab.is_visible("This link is for Gentle no. 1, 4 pieces.")
  tab.click("Start listening")
  expect facing_edges(tab) == ["Right of Puffin", "Cardinal, edge 1"]
  press_keys(tab, "f a")
  wanted = heard()
  expect answer_to(tab, "s") == "1 of 3. Cardinal, edge 4." and heard() != wanted
  expect answer_to(tab, "s") == "2 of 3. Magpie, edge 4." and heard() == wanted
  tab.press("t")
  expect not last_score().any(beat => beat.is_rough())
  wait(try_time)
  expect said(tab).starts_with("Joined! Magpie lands in row 1, column 2.")
}

test "F plays the open edge, and the arrows pick up, turn and play the pieces" {
  tab = open_small_puzzle()
  tab.press("f")
  expect heard() == [69, 67, 69, 74, 79, 71]
  tab.press("right")
  expect said(tab) == "Lark, edge 1." and heard() == [69, 76, 59, 67, 79, 74]
  press_keys(tab, "right up")
  expect said(tab) == "Robin, edge 2." and heard() == [69, 71, 69, 64, 59, 67]
}

test "a try is heard first, and its verdict comes when it's over" {
  tab = open_small_puzzle()
  tab.press("t")
  expect last_score().map(beat => beat.is_rough()) == [true, false, true, true, true]
  wait(1400ms)
  expect said(tab).starts_with("Open edge: Right of Wren. In hand: Dove, edge 1. Hear them")
  wait(200ms)
  expect said(tab) == "No fit. Collides at steps 3 and 4. Gaps at steps 1 and 5."
}

test "a fit is smooth, joins the piece and plays its phrase" {
  tab = open_small_puzzle()
  press_keys(tab, "{line_up_robin} t")
  expect last_score().size == 5 and not last_score().any(beat => beat.is_rough())
  expect tab.count(css(".piece")) == 1
  wait(2s)
  expect tab.count(css(".piece")) == 2
    and said(tab).starts_with("Joined! Robin lands in row 1, column 2.")
  expect last_score().size == 16
}

test "E and Shift+E go round the open edges in opposite directions" {
  tab = start_puzzle("nine-gentle-1")
  join_until(tab, 2)
  for (key, place) in [
    ("e", "row 2, column 2."), ("e", "row 2, column 1."), ("shift+e", "row 2, column 2."),
  ] {
    tab.press(key)
    expect said(tab).ends_with(place)
  }
}

test "a key that's held down acts once" {
  tab = open_small_puzzle()
  tab.key_down("up")
  tab.key_repeat("up")
  tab.key_up("up")
  expect said(tab) == "Dove, edge 2."
}

test "Escape stops the sound" {
  tab = open_small_puzzle()
  press_keys(tab, "f escape")
  expect last_score().is_empty()
}

test "a try is dropped if another tab moves the pieces in the middle of it" {
  tab = open_small_puzzle()
  other = open_tab("/")
  tab.press("t")
  other.press("right")
  wait(each(100ms, 5s))
  tab.press("w")
  expect said(tab)
    == "Open edge: Right of Wren. In hand: Lark, edge 1. Nothing is nearby. 3 to go, after 0 tries. "
      + "3 candidates."
}

test "a key acts on the newest save, even if this tab hasn't heard of it" {
  tab = open_small_puzzle()
  var moved = saved_game(tab)
  moved.pick_up(1)
  store_game(tab, moved, is_heard: false)
  tab.press("up")
  wait(1s)
  expect said(tab) == "Robin, edge 2." and heard() == [69, 71, 69, 64, 59, 67]
}

test "a try isn't counted in a puzzle that another tab has just started" {
  tab = open_small_puzzle()
  press_keys(tab, line_up_robin)
  var other = Game(linked_puzzle("nine-keen-1"))
  other.pick_up(1)
  while other.pair() != saved_game(tab).pair() { other.turn(:forward) }
  tab.press("t")
  store_game(tab, other, is_heard: false)
  wait(2s)
  expect saved_game(tab) == other
}

test "two tabs that try the same fit at once make one join" {
  tab = open_small_puzzle()
  press_keys(tab, line_up_robin)
  other = open_tab("/")
  tab.press("t")
  other.press("t")
  wait(5s)
  for each_tab in [tab, other] { expect progress(each_tab) == "2 of 4 pieces · 1 try" }
}
