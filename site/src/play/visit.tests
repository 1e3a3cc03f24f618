// What's asked before one puzzle replaces another.
import test_tabs { BrowserTab, css }
import ../helpers { QuietSpeaker, press_keys, saved_game, start_first_puzzle }
import ../sound/speaker { Speaker }
import ./keys { commands }

with test_tabs, Speaker = QuietSpeaker {}

fn is_asking(tab: BrowserTab) -> Bool { tab.is_visible("Give up the puzzle that you're on?") }

fn follow_link(tab: BrowserTab, code: Str) {
  tab.visit("/?puzzle={code}")
  tab.click("Start listening")
}

test "pieces that were turned and kept before the first try aren't lost to a friend's link" {
  tab = start_first_puzzle()
  press_keys(tab, "up k right up up k")
  follow_link(tab, "six-keen-2")
  expect is_asking(tab)
  tab.click("Keep it")
  tab.click("Back to my puzzle")
  expect tab.texts(css(".nearby .tile")) == ["Cardinal", "Magpie"]
}

test "the page asks before it replaces whatever a key has changed, and only then" {
  tab = start_first_puzzle()
  untouched = saved_game(tab)
  press_keys(tab, "{commands[each(0..commands.size)].keys} escape")
  played = saved_game(tab)
  follow_link(tab, "six-keen-2")
  expect is_asking(tab) == (played != untouched)
  if is_asking(tab) {
    expect saved_game(tab) == played
    tab.click("Start the new one")
  }

  expect saved_game(tab).puzzle.recipe.code() == "six-keen-2"
}
