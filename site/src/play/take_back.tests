// Taking back a slip, as a player meets it at the bench.
import test_tabs { BrowserTab, css }
import ../helpers {
  QuietSpeaker, answer_to, heard, press_keys, saved_game, start_first_puzzle, start_puzzle,
}
import ../sound/speaker { Speaker }

with test_tabs, Speaker = QuietSpeaker {}

fn expect_nothing_to_take_back(tab: BrowserTab) {
  save = tab.stored(:local, "game")
  expect answer_to(tab, "u") == "Nothing to take back." and heard().is_empty()
  expect tab.stored(:local, "game") == save
}

test "a fresh puzzle has nothing to take back, even after keys that change nothing" {
  tab = start_first_puzzle()
  expect_nothing_to_take_back(tab)
  press_keys(tab, "f j a 3 w shift+x")
  expect_nothing_to_take_back(tab)
}

test "U takes back one move at a time, and plays the piece that's then in hand" {
  tab = start_first_puzzle()
  expect answer_to(tab, "s x x u") == "Taken back. Magpie, edge 4."
  expect heard() == [69, 79, 69, 71, 59, 67]
  expect answer_to(tab, "w").ends_with(". 2 candidates.") and tab.is_visible("Oriole, edge 1")
  expect answer_to(tab, "u") == "Taken back. Cardinal, edge 4."
  expect answer_to(tab, "u") == "Taken back. Cardinal, edge 1."
  expect_nothing_to_take_back(tab)
}

test "U brings back cleared marks, and passes over an X that changed nothing" {
  tab = start_first_puzzle()
  expect answer_to(tab, "s x x x x shift+x u") == "Taken back. Oriole, edge 2, ruled out."
  expect answer_to(tab, "w").ends_with(". 0 candidates.")
  expect answer_to(tab, "u") == "Taken back. Oriole, edge 2."
}

test "U takes back a click as it does a key, and puts a kept piece back in the box" {
  tab = start_first_puzzle()
  tab.press("k")
  tab.click("Magpie, edge 1")
  expect answer_to(tab, "up f u") == "Taken back. Magpie, edge 1."
  expect answer_to(tab, "u") == "Taken back. Cardinal, edge 1, nearby."
  expect tab.count(css(".nearby .tile")) == 1
  expect answer_to(tab, "u") == "Taken back. Cardinal, edge 1."
  expect tab.count(css(".nearby .tile")) == 0
}

test "when U changes the open edge, it answers as going there does" {
  tab = start_puzzle("nine-keen-42")
  expect answer_to(tab, "s e u") == "Taken back. Right of Jay, row 1, column 2."
  expect heard() == [69, 62, 71, 62, 62, 64, 71, 79]
  expect tab.texts(css(".name strong")) == ["Right of Jay", "Dove, edge 1"]
  tab.press("2")
  expect heard() == [71]
  expect answer_to(tab, "u") == "Taken back. Blackbird, edge 1."
}

test "U goes back as far as 50 moves" {
  tab = start_first_puzzle()
  expect answer_to(tab, "up ".repeat(51) + "u ".repeat(50)) == "Taken back. Cardinal, edge 2."
  expect_nothing_to_take_back(tab)
}

test "what U leaves is saved, and a reload leaves nothing to take back" {
  tab = start_first_puzzle()
  press_keys(tab, "s s u")
  tab.reload()
  expect tab.texts(css(".name strong")) == ["Right of Puffin", "Cardinal, edge 4"]
  expect_nothing_to_take_back(tab)
}

test "a fresh start leaves nothing to take back, even if the bench looks the same" {
  tab = start_first_puzzle()
  keys = each("s", "up down")
  press_keys(tab, keys)
  tab.click("New puzzle")
  tab.type(css("[inputmode]"), "1")
  tab.click("Start listening")
  if keys == "s" { tab.click("Start the new one") }
  expect_nothing_to_take_back(tab)
}

test "a move after U is taken back too, and what was taken back doesn't return" {
  tab = start_first_puzzle()
  fresh = saved_game(tab)
  expect answer_to(tab, "s s u k u") == "Taken back. Cardinal, edge 4."
  expect answer_to(tab, "u") == "Taken back. Cardinal, edge 1." and saved_game(tab) == fresh
  expect_nothing_to_take_back(tab)
}
