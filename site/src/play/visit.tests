// What's asked before one puzzle replaces another.
import test_tabs { BrowserTab, css, open_tab }
import ../helpers { QuietSpeaker, press_keys, saved_game, start_first_puzzle }
import ../sound/speaker { Speaker }
import ./keys { commands }

with test_tabs, Speaker = QuietSpeaker {}

fn is_asking(tab: BrowserTab) -> Bool { tab.is_visible("Give up the puzzle that you're on?") }

fn follow_link(tab: BrowserTab, code: Str) {
  tab.visit("/?puzzle={code}")
  tab.click("Start listening")
}

test "pieces that were turned and kept before the first try aren't lost to a friend's link" {
  tab = start_first_puzzle()
  press_keys(tab, "up k right up up k")
  follow_link(tab, "six-keen-2")
  expect is_asking(tab)
  tab.click("Keep it")
  tab.click("Back to my puzzle")
  expect tab.texts(css(".nearby .tile")) == ["Cardinal", "Magpie"]
}

test "the page asks before it replaces whatever a key has changed, and only then" {
  tab = start_first_puzzle()
  untouched = saved_game(tab)
  press_keys(tab, "{commands[each(0..commands.size)].keys} escape")
  played = saved_game(tab)
  follow_link(tab, "six-keen-2")
  expect is_asking(tab) == (played != untouched)
  if is_asking(tab) {
    expect saved_game(tab) == played
    tab.click("Start the new one")
  }

  expect saved_game(tab).puzzle.recipe.code() == "six-keen-2"
}

test "a yes about one puzzle doesn't give up another that was begun while the question was open" {
  tab = start_first_puzzle()
  press_keys(tab, "t escape")
  follow_link(tab, "six-keen-2")
  other = open_tab("/?puzzle=sixteen-keen-2")
  other.click("Start listening")
  other.click("Start the new one")
  while other.count(css(".piece")) < 4 { press_keys(other, "h up t escape") }
  tab.click("Start the new one")
  expect other.texts(css(".progress")) == ["4 of 16 pieces · 7 tries and 3 hints"]
}
