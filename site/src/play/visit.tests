// What's asked before one puzzle replaces another, and which puzzle the address names.
import test_tabs { BrowserTab, css, open_tab, wait }
import ../helpers {
  NoSight, QuietSpeaker, broken_link, join_until, last_spoken, press_keys, progress, said,
  saved_game, start_first_puzzle, start_puzzle, start_with, store_game,
}
import ../rules/game { Game, join_one }
import ../rules/grid { Grid }
import ../rules/maker { linked_puzzle }
import ../rules/recipe { Difficulty, Recipe, first_recipe }
import ../sound/preferences { Narration }
import ../sound/speaker { Speaker }
import ./keys { commands }
import ./sight { Sight }

with test_tabs, Speaker = QuietSpeaker {}, Sight = NoSight {}

fn is_asking(tab: BrowserTab) -> Bool { tab.is_visible("Give up the puzzle that you're on?") }

fn follow_link(tab: BrowserTab, code: Str) {
  tab.visit("/?puzzle={code}")
  tab.click("Start listening")
}

test "pieces that were turned and kept before the first try aren't lost to a friend's link" {
  tab = start_first_puzzle()
  press_keys(tab, "up k right up up k")
  follow_link(tab, "six-keen-2")
  expect is_asking(tab)
  tab.click("Keep it")
  tab.click("Back to my puzzle")
  expect tab.texts(css(".nearby .tile")) == ["Cardinal", "Magpie"]
}

test "the page asks before it replaces whatever a key has changed, and only then" {
  tab = start_first_puzzle()
  untouched = saved_game(tab)
  press_keys(tab, "{commands[each(0..commands.size)].keys} escape")
  played = saved_game(tab)
  follow_link(tab, "six-keen-2")
  expect is_asking(tab) == (played != untouched)
  if is_asking(tab) {
    expect saved_game(tab) == played
    tab.click("Start the new one")
  }

  expect saved_game(tab).puzzle.recipe.code() == "six-keen-2"
}

test "a yes about one puzzle doesn't give up another that was begun while the question was open" {
  tab = start_first_puzzle()
  press_keys(tab, "t escape")
  follow_link(tab, "six-keen-2")
  other = start_puzzle("sixteen-keen-2")
  other.click("Start the new one")
  join_until(other, 4)
  tab.click("Start the new one")
  expect progress(other) == "4 of 16 pieces · 7 tries and 3 hints"
}

test "whenever another tab saves its work, that's replaced only after a question about it" {
  (was_asking, is_heard) = (each(true, false), each(true, false))
  tab = start_first_puzzle()
  if was_asking { tab.press("k") }
  tab.visit("/?puzzle=six-keen-2")
  if was_asking { tab.click("Start listening") }
  var theirs = Game(linked_puzzle(each("four-gentle-1", "nine-keen-3")))
  join_one(edit theirs)
  store_game(tab, theirs, is_heard: is_heard)
  tab.click(if was_asking { "Start the new one" } else { "Start listening" })
  wait(1s)
  expect saved_game(tab) == theirs
  expect tab.is_visible("It has 2 of its {theirs.grid().size()} pieces in place.")
  tab.click("Start the new one")
  expect saved_game(tab) == Game(linked_puzzle("six-keen-2")) and tab.is_focused(css("#bench"))
}

fn question_about(placed: Int, size: Int) -> Text {
  "Give up the puzzle that you're on? It has {placed} of its {size} pieces in place. "
    + "Press Escape to keep it, or Tab and Enter to start the new one."
}

test "the page's voice reads the question until it's answered, if it reads messages" {
  narration = Narration.all[each(0..Narration.all.size)]
  tab = start_with(narration)
  tab.press("s")
  played = saved_game(tab)
  follow_link(tab, "nine-keen-42")
  if narration == :aloud { expect last_spoken() == question_about(1, 4) }
  tab.press("escape")
  expect last_spoken() == "" and not is_asking(tab) and saved_game(tab) == played
  tab.click("Start listening")
  if narration == :aloud { expect last_spoken() == question_about(1, 4) }
  press_keys(tab, "tab enter")
  expect tab.is_visible("Keen no. 42, 9 pieces")
    and said(tab).starts_with("Open edge: Right of Jay.")
  if narration == :aloud {
    expect last_spoken() == said(tab)
  } else {
    expect Speaker.say.calls.is_empty()
  }
}

type Act = start | keep | give_up | escape | join_in_other_tab
type Acts = List<Act> where it.size <= 8

test "whatever is asked, the voice reads just what the dialog shows, and only while that's open" (
  acts: Acts,
) {
  tab = start_with(:aloud)
  tab.press("s")
  follow_link(tab, "nine-keen-42")
  for act in [Act.start] + acts {
    match act {
      :start => if not is_asking(tab) { tab.click("Start listening") }
      :keep => if is_asking(tab) { tab.click("Keep it") }
      :give_up => if is_asking(tab) { tab.click("Start the new one") }
      :escape => tab.press("escape")
      :join_in_other_tab => {
        var theirs = saved_game(tab)
        if theirs.loose.size > 1 { join_one(edit theirs) }
        store_game(tab, theirs)
      }
    }

    if tab.count(css("#bench")) > 0 {
      expect last_spoken() == said(tab)
      return
    }

    shown = tab.texts(css("dialog h2, dialog p")).join(" ")
    expect if shown.is_empty() { last_spoken() == "" } else { last_spoken().starts_with(shown) }
  }
}

test "work that couldn't be saved is asked about too" {
  tab = start_first_puzzle()
  tab.set_storage_full(true)
  tab.press("k")
  for label in ["New puzzle", "9", "Start listening", "Start the new one"] { tab.click(label) }
  expect progress(tab) == "1 of 9 pieces · 0 tries"
}

test "a save that can't be read makes way without a question" {
  tab = open_tab("/")
  tab.store(:local, "game", "not a game")
  code = each("four-gentle-1", "six-keen-2")
  follow_link(tab, code)
  tab.press("k")
  expect saved_game(tab).puzzle == linked_puzzle(code)
}

test "a reload stays at the bench after another tab has started a puzzle" {
  tab = start_first_puzzle()
  follow_link(open_tab("/"), "six-keen-2")
  expect tab.is_visible("Keen no. 2, 6 pieces")
  tab.reload()
  expect tab.is_visible("Keen no. 2, 6 pieces")
}

type Way = by_the_form | by_a_bare_address | by_a_broken_link | by_declining_a_link | by_another_tab

test "however a puzzle came to the bench, the address gives a friend its pieces" {
  tab = start_first_puzzle()
  match Way.all[each(0..Way.all.size)] {
    :by_the_form => for label in ["New puzzle", "9", "Start listening"] { tab.click(label) }
    :by_a_bare_address => tab.visit("/")
    :by_a_broken_link => {
      tab.visit("/?puzzle=nine-keen-")
      tab.click("Back to my puzzle")
    }
    :by_declining_a_link => {
      tab.visit("/?puzzle=six-keen-2")
      tab.click("Back to my puzzle")
    }
    :by_another_tab => follow_link(open_tab("/"), "six-keen-2")
  }

  friend = open_tab(tab.address(), browser: "friend")
  friend.click("Start listening")
  expect tab.count(css("#bench")) == 1 and saved_game(friend).puzzle == saved_game(tab).puzzle
}

// What a link may go through on its way to a friend. Each number picks a place in it, or a scrap.
type Mishap =
  | intact
  | cut_short(at: u8)
  | lost(at: u8)
  | gained(at: u8, scrap: u8)
  | trailed(scrap: u8)

const scraps: List<Text> = [
  ".", ",", ")", "/", "?", "=", "-", "0", "7", "x", "%20", "%", "%E2%80%A6",
]

fn after_mishap(code: Str, mishap: Mishap) -> Text {
  match mishap {
    :intact => code
    :cut_short(at) => code[..Int(at) % code.size]
    :lost(at) => "{code[..Int(at) % code.size]}{code[Int(at) % code.size + 1..]}"
    :gained(at, scrap) => {
      place = Int(at) % code.size
      "{code[..place]}{scraps[Int(scrap) % scraps.size]}{code[place..]}"
    }
    :trailed(scrap) => "{code}{scraps[Int(scrap) % scraps.size]}"
  }
}

// Looks through every puzzle, so as not to share a mistake with the page's way of reading a link.
fn puzzle_named(code: Str) -> Recipe? {
  for grid in Grid.all {
    for difficulty in Difficulty.all {
      digits = code.strip_prefix("{grid.name}-{difficulty.name}-") else continue
      for number in 1..=999 {
        if digits == number.zero_pad(digits.size) { return Recipe { grid, difficulty, number } }
      }
    }
  }

  none
}

test "whatever befalls a link, it opens the puzzle that it names or says that it names none, and the save stays" (
  friends: Recipe?,
  mishap: Mishap,
  has_save: Bool,
) {
  tab = if has_save { start_first_puzzle() } else { open_tab("/") }
  tab.press("right")
  save = tab.stored(:local, "game")
  code = after_mishap((friends else first_recipe).code(), mishap)
  tab.visit("/?puzzle={code}")
  named = puzzle_named(code)
  expect tab.is_visible(broken_link) == (named is none)
  expect match named {
    none => tab.is_focused(css("p", text: broken_link)) and tab.address() == "/?puzzle={code}"
    some(recipe) if has_save and recipe == first_recipe => tab.is_focused(css("#bench"))
    some(recipe) => tab.is_visible("This link is for {recipe.title()}.")
  }

  expect tab.stored(:local, "game") == save
}
