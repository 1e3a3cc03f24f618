// The search, as a player meets it at the bench.
import test_tabs { BrowserTab, css, open_blank_tab, wait }
import ../helpers {
  QuietSpeaker, choose_setting, heard, last_score, press_keys, said, start_first_puzzle,
  start_puzzle,
}
import ../sound/speaker { Speaker }

with test_tabs, Speaker = QuietSpeaker {}

fn answer_to(tab: BrowserTab, keys: Str) -> Text {
  press_keys(tab, keys)
  said(tab)
}

fn count_shown(tab: BrowserTab) -> Text { tab.texts(css(".count")).join(" ") }

test "S goes round the candidates, and Shift+S goes back" {
  tab = start_first_puzzle()
  expect count_shown(tab) == "3 candidates"
  expect answer_to(tab, "s") == "1 of 3. Cardinal, edge 4." and heard() == [69, 71, 67, 76, 74, 67]
  expect answer_to(tab, "s") == "2 of 3. Magpie, edge 4."
  expect answer_to(tab, "s") == "3 of 3. Oriole, edge 2."
  tab.click("Next candidate")
  expect said(tab) == "1 of 3. Cardinal, edge 4."
  expect answer_to(tab, "shift+s") == "3 of 3. Oriole, edge 2."
}

test "in 16 pieces, only 8 of the 60 edges are candidates" {
  tab = start_puzzle("sixteen-gentle-3")
  expect answer_to(tab, "s") == "1 of 8. Cardinal, edge 3." and count_shown(tab) == "8 candidates"
}

test "S answers as picking up does, in its words and in its wait for them" {
  tab = start_first_puzzle()
  choose_setting(tab, "Wait for my screen reader before a melody")
  tab.press("s")
  expect last_score()[0].notes.is_empty() and last_score()[0].wait_ms == 25 * 40
  expect answer_to(tab, "k l s shift+s")
    == "1 of 3. Cardinal, edge 4, nearby. Heights 1, −1, 3, 2, −1."
  expect answer_to(tab, "3") == "Step 3, height 3."
}

// Gentle no. 1 as the page saved it before it had a search. Cardinal's edge 4 has missed.
const old_save = `{"puzzle":{"recipe":{"grid":"four","difficulty":"gentle","number":1},"pieces":[`
  + `{"bird":"puffin","edges":[[0,0,0,0,0],[1,4,-1,0,-4],[3,3,4,-1,3],[0,0,0,0,0]],"first_side":"bottom"},`
  + `{"bird":"magpie","edges":[[0,0,0,0,0],[0,0,0,0,0],[1,-2,-3,1,-1],[4,0,1,-4,-1]],"first_side":"top"},`
  + `{"bird":"oriole","edges":[[-3,1,-4,-3,-3],[-4,-2,1,-2,-1],[0,0,0,0,0],[0,0,0,0,0]],"first_side":"top"},`
  + `{"bird":"cardinal","edges":[[1,-1,3,2,-1],[0,0,0,0,0],[0,0,0,0,0],[1,2,-1,2,4]],"first_side":"right"}]},`
  + `"loose":[{"cell":3,"turns":3,"is_nearby":false},{"cell":1,"turns":0,"is_nearby":false},`
  + `{"cell":2,"turns":0,"is_nearby":false}],`
  + `"hand":0,"open":{"cell":0,"side":"right"},"joins":[],`
  + `"misses":[{"open":{"cell":0,"side":"right"},"held":{"cell":3,"side":"top"}}],`
  + `"hinted":[],"lamp":"never_lit"}`

test "a save from before the search keeps its try, and its miss isn't a candidate" {
  tab = open_blank_tab()
  tab.store(:local, "game", old_save)
  tab.visit("/")
  expect answer_to(tab, "w").ends_with("3 to go, after 1 try. 2 candidates.")
  expect answer_to(tab, "s") == "1 of 2. Magpie, edge 4."
}

test "S comes back to the only candidate, and the count waits for a try's verdict" {
  tab = start_first_puzzle()
  expect answer_to(tab, "s t shift+s t") == "No fit. 2 of 2. Oriole, edge 2."
  expect count_shown(tab) == "2 candidates"
  wait(2s)
  expect count_shown(tab) == "1 candidate"
  for key in ["s", "s", "shift+s"] { expect answer_to(tab, key) == "1 of 1. Magpie, edge 4." }
}
