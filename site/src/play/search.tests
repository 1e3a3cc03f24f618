// The search, as a player meets it at the bench.
import test_tabs { BrowserTab, css, open_blank_tab, open_tab, wait }
import ../helpers {
  NoSight, QuietSpeaker, Step, answer_to, heard, last_score, press_keys, progress, said, saved_game,
  start_first_puzzle, start_puzzle, start_with, store_game,
}
import ../sound/speaker { Speaker }
import ./sight { Sight }

with test_tabs, Speaker = QuietSpeaker {}, Sight = NoSight {}

fn count_shown(tab: BrowserTab) -> Text { tab.texts(css(".count")).join(" ") }

test "S goes round the candidates, and Shift+S goes back" {
  tab = start_first_puzzle()
  expect count_shown(tab) == "3 candidates"
  expect answer_to(tab, "s") == "1 of 3. Cardinal, edge 4." and heard() == [69, 71, 67, 76, 74, 67]
  expect answer_to(tab, "s") == "2 of 3. Magpie, edge 4."
  expect answer_to(tab, "s") == "3 of 3. Oriole, edge 2."
  tab.click("Next candidate")
  expect said(tab) == "1 of 3. Cardinal, edge 4."
  expect answer_to(tab, "shift+s") == "3 of 3. Oriole, edge 2."
}

test "in 16 pieces, only 8 of the 60 edges are candidates" {
  tab = start_puzzle("sixteen-gentle-3")
  expect answer_to(tab, "s") == "1 of 8. Cardinal, edge 3." and count_shown(tab) == "8 candidates"
}

test "S answers as picking up does, in its words and in its wait for them" {
  tab = start_with(:screen_reader)
  tab.press("s")
  expect last_score()[0].notes.is_empty() and last_score()[0].wait_ms == 25 * 40
  expect answer_to(tab, "k l s shift+s")
    == "1 of 3. Cardinal, edge 4, nearby. Heights 1, −1, 3, 2, −1."
  expect answer_to(tab, "3") == "Step 3, height 3."
}

// Gentle no. 1 as the page saved it before it had a search. Cardinal's edge 4 has missed.
const old_save = `{"puzzle":{"recipe":{"grid":"four","difficulty":"gentle","number":1},"pieces":[`
  + `{"bird":"puffin","edges":[[0,0,0,0,0],[1,4,-1,0,-4],[3,3,4,-1,3],[0,0,0,0,0]],"first_side":"bottom"},`
  + `{"bird":"magpie","edges":[[0,0,0,0,0],[0,0,0,0,0],[1,-2,-3,1,-1],[4,0,1,-4,-1]],"first_side":"top"},`
  + `{"bird":"oriole","edges":[[-3,1,-4,-3,-3],[-4,-2,1,-2,-1],[0,0,0,0,0],[0,0,0,0,0]],"first_side":"top"},`
  + `{"bird":"cardinal","edges":[[1,-1,3,2,-1],[0,0,0,0,0],[0,0,0,0,0],[1,2,-1,2,4]],"first_side":"right"}]},`
  + `"loose":[{"cell":3,"turns":3,"is_nearby":false},{"cell":1,"turns":0,"is_nearby":false},`
  + `{"cell":2,"turns":0,"is_nearby":false}],`
  + `"hand":0,"open":{"cell":0,"side":"right"},"joins":[],`
  + `"misses":[{"open":{"cell":0,"side":"right"},"held":{"cell":3,"side":"top"}}],`
  + `"hinted":[],"lamp":"never_lit"}`

test "a save from before the search keeps its try, and its miss isn't a candidate" {
  tab = open_blank_tab()
  tab.store(:local, "game", old_save)
  tab.visit("/")
  expect answer_to(tab, "w").ends_with("3 to go, after 1 try. 2 candidates.")
  expect saved_game(tab).marks.is_empty()
  expect answer_to(tab, "s") == "1 of 2. Magpie, edge 4."
}

test "S comes back to the only candidate, and the count waits for a try's verdict" {
  tab = start_first_puzzle()
  expect answer_to(tab, "s t shift+s t") == "No fit. 2 of 2. Oriole, edge 2."
  expect count_shown(tab) == "2 candidates"
  wait(2s)
  expect count_shown(tab) == "1 candidate"
  for key in ["s", "s", "shift+s"] { expect answer_to(tab, key) == "1 of 1. Magpie, edge 4." }
}

const none_left = "No candidates left. Press Shift X to clear your marks here."

test "X rules out only a candidate, and the marks last until they're cleared" {
  tab = start_first_puzzle()
  expect answer_to(tab, "x") == "1 of 3. Cardinal, edge 4." and saved_game(tab).marks.is_empty()
  expect answer_to(tab, "x") == "Ruled out. 1 of 2. Magpie, edge 4."
  expect heard() == [69, 79, 69, 71, 59, 67]
  tab.click("Rule out")
  expect said(tab) == "Ruled out. 1 of 1. Oriole, edge 2."
  expect answer_to(tab, "x") == "Ruled out. {none_left}" and heard().is_empty()
  stuck = saved_game(tab)
  for key in ["s", "shift+s", "x"] {
    expect answer_to(tab, key) == none_left and heard().is_empty() and saved_game(tab) == stuck
  }

  tab.reload()
  expect answer_to(tab, "w")
    == "Open edge: Right of Puffin. In hand: Oriole, edge 2, ruled out. Nothing is nearby. "
      + "3 to go, after 0 tries. 0 candidates."
  expect tab.is_visible("In your hand · ruled out") and count_shown(tab) == "0 candidates"
  expect answer_to(tab, "shift+x") == "Marks cleared. 3 candidates."
  expect saved_game(tab).pair() == stuck.pair() and not tab.is_visible("In your hand · ruled out")
}

test "a marked edge can still be reached, and joins if it fits" {
  tab = start_first_puzzle()
  expect answer_to(tab, "s x x left") == "Magpie, edge 4, ruled out."
  expect answer_to(tab, "t escape").starts_with("Joined! Magpie")
  expect progress(tab) == "2 of 4 pieces · 1 try"
}

test "a mark is named after nearby and tried, and clearing it leaves the miss" {
  tab = start_first_puzzle()
  expect answer_to(tab, "s k x left t escape right n")
    == "Cardinal, edge 4, nearby, tried, ruled out."
  expect tab.is_visible("In your hand · tried · ruled out")
  press_keys(tab, "shift+s t escape")
  tab.click("Clear marks")
  expect said(tab) == "Marks cleared. 1 candidate."
}

test "a hint clears its own piece's mark, and no other" {
  tab = start_first_puzzle()
  expect answer_to(tab, "s x x h").starts_with("Magpie belongs here.")
  expect answer_to(tab, "s") == "2 of 2. Oriole, edge 2."
}

test "X during a try gets the verdict, and marks nothing" {
  tab = start_first_puzzle()
  expect answer_to(tab, "s t x") == "No fit. 1 of 2. Magpie, edge 4."
  expect saved_game(tab).misses.size == 1 and saved_game(tab).marks.is_empty()
  expect answer_to(tab, "shift+x") == "Marks cleared. 2 candidates."
  expect answer_to(tab, "t x").starts_with("Joined! Magpie") and saved_game(tab).marks.is_empty()
}

test "marks hold at no other place, and aren't cleared from one" {
  tab = start_puzzle("nine-keen-42")
  expect answer_to(tab, "s") == "1 of 4. Dove, edge 1."
  expect answer_to(tab, "x") == "Ruled out. 1 of 3. Hoopoe, edge 4."
  expect answer_to(tab, "x") == "Ruled out. 1 of 2. Puffin, edge 3."
  expect answer_to(tab, "e").starts_with("Below Jay")
  expect answer_to(tab, "s") == "4 of 4. Thrush, edge 4."
  expect answer_to(tab, "shift+x") == "Marks cleared. 4 candidates."
  expect answer_to(tab, "shift+e w").ends_with(". 2 candidates.")
}

test "misses and marks hold at a place's other open edge" {
  tab = start_puzzle("nine-keen-42")
  expect answer_to(tab, "h up t escape").starts_with("Joined! Thrush")
  expect answer_to(tab, "shift+e h up up t escape").starts_with("Joined! Dove")
  expect answer_to(tab, "e").starts_with("Below Thrush")
  expect answer_to(tab, "s") == "1 of 4. Blackbird, edge 1."
  expect answer_to(tab, "t escape").starts_with("No fit")
  expect answer_to(tab, "s") == "1 of 3. Blackbird, edge 2."
  expect answer_to(tab, "x") == "Ruled out. 1 of 2. Blackbird, edge 3."
  expect answer_to(tab, "e") == "Right of Dove, row 2, column 2."
  expect answer_to(tab, "s") == "1 of 2. Blackbird, edge 2."
  expect answer_to(tab, "down") == "Blackbird, edge 1, ruled out."

  // This is the way that missed, but these two edges haven't been tried.
  expect answer_to(tab, "down") == "Blackbird, edge 4."
  expect answer_to(tab, "up s s t escape").starts_with("Joined! Blackbird")
}

test "tabs share their marks, and a fresh start clears them" {
  tab = start_first_puzzle()
  other = open_tab("/")
  press_keys(tab, "s x")
  expect answer_to(other, "x") == "Ruled out. 1 of 1. Oriole, edge 2."
  wait(1s)
  expect count_shown(tab) == "1 candidate"
  tab.click("New puzzle")
  tab.type(css("[inputmode]"), "1")
  tab.click("Start listening")
  tab.click("Start the new one")
  wait(1s)
  expect count_shown(tab) == "3 candidates" and count_shown(other) == "3 candidates"
}

test "X doesn't say that it ruled out an edge that another tab has just marked" {
  tab = start_first_puzzle()
  tab.press("s")
  var marked = saved_game(tab)
  marked.mark()
  store_game(tab, marked, is_heard: false)
  expect answer_to(tab, "x") == "1 of 2. Magpie, edge 4." and saved_game(tab).marks.size == 1
}

test "the greeting teaches the search" {
  tab = start_first_puzzle()
  expect said(tab).ends_with(
    "Or hear the wanted edge with A, and search for it with S. X rules an edge out, and Shift X "
      + "clears your marks."
  )
}
