import test_tabs { BrowserTab, css, open_blank_tab, open_tab, wait }
import ../helpers {
  NoSight, QuietSpeaker, broken_link, finish_small_puzzle, heard, line_up_robin, open_small_puzzle,
  press_keys, progress, said, saved_game, start_first_puzzle, start_puzzle,
}
import ../play/sight { Sight }
import ../rules/grid { Grid }
import ../rules/maker { linked_puzzle }
import ../rules/recipe { Difficulty, Recipe, last_number }
import ../sound/speaker { Speaker }
import ./outline { piece_outline }

with test_tabs, Speaker = QuietSpeaker {}, Sight = NoSight {}

fn puzzle_title(tab: BrowserTab) -> List<Text> { tab.texts(css(".masthead p")) }

test "the form starts the puzzle that's chosen, with the focus on the bench" {
  tab = open_tab("/")
  tab.click("9")
  tab.click("Keen")
  expect tab.is_visible("7 notes to an edge. Some wrong edges sound rather like the right one.")
  tab.type("Puzzle number, 1 to 999", "42")
  tab.click("Start listening")
  expect puzzle_title(tab) == ["Keen no. 42, 9 pieces"] and tab.is_focused(css("#bench"))
  expect tab.count(css(".tile")) == 8 and tab.count(css(".stud.open")) == 7
  tab.reload()
  expect puzzle_title(tab) == ["Keen no. 42, 9 pieces"]
}

test "a number that's missing or out of range starts nothing" {
  tab = open_tab("/")
  tab.type("Puzzle number, 1 to 999", each("", "0", "1000", "x"))
  tab.click("Start listening")
  expect puzzle_title(tab).is_empty()
}

test "the number's field says which numbers it takes, and takes the first and the last" {
  tab = open_tab("/")
  field = css("input:not([type=radio])")
  expect tab.name_of(field) == "Puzzle number, 1 to 999"
  number = each("1", "999")
  tab.type(field, number)
  tab.click("Start listening")
  expect puzzle_title(tab) == ["Gentle no. {number}, 4 pieces"]
}

test "a friend who opens the link hears the same pieces" {
  tab = open_tab("/")
  tab.click("6")
  tab.click("Start listening")
  tab.press("b")
  mine = heard()
  tab.click("Share")
  expect said(tab).starts_with("The link is copied.")
  friend = open_tab("/?{(tab.copied() else "").cut('?').1 else ""}", browser: "friend")
  friend.click("Start listening")
  friend.press("b")
  expect heard() == mine and puzzle_title(friend) == puzzle_title(tab)
}

// The maker's own tests pin its native build, and the page runs it as JavaScript.
test "a link opens the very pieces that the maker's tests pin" {
  code = "{each("four", "sixteen")}-{each("gentle", "keen", "virtuoso")}-{each(1, 999)}"
  tab = start_puzzle("{code}")
  expect saved_game(tab).puzzle == linked_puzzle(code)
}

test "a link doesn't replace a puzzle that's under way without asking" {
  tab = open_small_puzzle()
  press_keys(tab, "{line_up_robin} t escape")
  tab.visit("/?puzzle=sixteen-virtuoso-999")
  expect tab.is_visible("This link is for Virtuoso no. 999, 16 pieces.")
  tab.click("Start listening")
  tab.click("Keep it")
  tab.click("Back to my puzzle")
  tab.reload()
  expect progress(tab) == "2 of 4 pieces · 1 try"
  tab.visit("/?puzzle=sixteen-virtuoso-999")
  tab.click("Start listening")
  tab.click("Start the new one")
  expect progress(tab) == "1 of 16 pieces · 0 tries"
}

test "leaving in the middle of a try settles it, and the keys rest until the player is back" {
  tab = open_small_puzzle()
  press_keys(tab, "{line_up_robin} t")
  tab.click("New puzzle")
  expect heard().is_empty()
  press_keys(tab, "t k")
  wait(5s)
  tab.click("Back to my puzzle")
  expect progress(tab) == "2 of 4 pieces · 1 try"
}

test "a finished puzzle makes way for another without a question" {
  tab = open_small_puzzle()
  finish_small_puzzle(tab)
  tab.click("Choose another")
  tab.click("Start listening")
  expect progress(tab) == "1 of 4 pieces · 0 tries"
}

test "a bad link, or a save that's been tampered with, leads to the first screen" {
  tab = open_small_puzzle()
  saved = tab.stored(:local, "game") else ""
  expect saved.contains("[1,4,2,0,-1]")
  tab.store(:local, "game", saved.replace("[1,4,2,0,-1]", "[1,4,2,0,0]"))
  tab.visit("/?puzzle=nonsense")
  expect tab.is_visible("Start listening") and not tab.is_visible("Back to my puzzle")
}

test "a save with a miss at a piece that isn't there, or a doubled hint, isn't counted" {
  tab = open_small_puzzle()
  miss = `"misses":[{"open":{"cell":0,"side":"right"},"held":{"cell":15,"side":"top"}}]`
  (honest, forged) = each((`"misses":[]`, miss), (`"hinted":[]`, `"hinted":[1,1]`))
  tab.store(:local, "game", (tab.stored(:local, "game") else "").replace(honest, forged))
  tab.reload()
  expect tab.is_visible("Start listening") and tab.count(css(".progress")) == 0
}

test "the puzzle can be played when nothing can be saved" {
  tab = open_blank_tab()
  tab.set_storage_full(true)
  tab.visit("/?puzzle=six-keen-5")
  tab.click("Start listening")
  press_keys(tab, "up up t escape")
  expect progress(tab) == "1 of 6 pieces · 1 try"
}

fn first_outline(tab: BrowserTab) -> Text {
  tab.attribute(css("#placed-pieces path:first-child"), "d") else panic("no board is drawn")
}

// The next test compares the page's picture with outlines that it works out itself, and would pass
// if the two were just written differently. Here the page draws both, and opens at the puzzle's
// link.
test "the picture on the first screen doesn't give away Gentle no. 7" {
  tab = open_tab("/?puzzle=twelve-gentle-7")
  pictured = first_outline(tab)
  tab.click("Start listening")
  tab.press("l")
  expect first_outline(tab) != pictured
}

test "the picture on the first screen is of no puzzle that can be played" {
  tab = open_tab("/")
  pictured = first_outline(tab)
  size = tab.count(css(".board .bird"))
  grid = Grid.all.first_where(grid => grid.size() == size) else panic("no grid is that size")
  for difficulty in Difficulty.all {
    for number in 1..=last_number {
      var game = Game(maker.make(Recipe { grid, difficulty, number }))
      game.switch_lamp()
      expect piece_outline(game, 0) != pictured
    }
  }
}

test "a link that has caught a period says that it's broken, until the player goes back" {
  tab = start_first_puzzle()
  tab.press("right")
  tab.visit("/?puzzle=nine-keen-42.")
  expect tab.is_visible(broken_link) and tab.is_focused(css("p", text: broken_link))
  tab.click("Back to my puzzle")
  expect said(tab).contains("In hand: Magpie, edge 1.") and tab.is_focused(css("#bench"))
  expect tab.address() == "/?puzzle=four-gentle-1"
  tab.click("New puzzle")
  expect not tab.is_visible(broken_link) and tab.is_focused(css(".pitch h2"))
}

test "with nothing saved, a broken link says so, and the form starts the puzzle that's chosen" {
  tab = open_tab("/?puzzle={each("nine-keen", "nine-keen-0", "ten-keen-1", "our-gentle-1", "")}")
  expect tab.is_visible(broken_link) and not tab.is_visible("Back to my puzzle")
  tab.click("6")
  tab.type("Puzzle number, 1 to 999", "5")
  tab.click("Start listening")
  expect puzzle_title(tab) == ["Gentle no. 5, 6 pieces"]
  tab.click("New puzzle")
  expect not tab.is_visible(broken_link)
}

test "an address without `puzzle=` opens the bench, and other parameters don't break a link" {
  tab = start_first_puzzle()
  tab.press("right")
  tab.visit(each("/?x=1", "/?puzzle", "/?mypuzzle=1"))
  expect said(tab).contains("In hand: Magpie, edge 1.") and not tab.is_visible(broken_link)
  tab.visit("/?puzzle=nine-keen-42&x=1")
  expect tab.is_visible("This link is for Keen no. 42, 9 pieces.")
  expect not tab.is_visible(broken_link) and tab.is_focused(css(".pitch h2"))
}

test "a link's number may have zeros in front, and the next puzzle is suggested like it" {
  invitation = "This link is for Keen no. 42, 9 pieces."
  tab = open_tab("/?puzzle=nine-keen-0042")
  expect tab.is_visible(invitation)
  tab.click("Start listening")
  expect tab.address() == "/?puzzle=nine-keen-42"
  tab.click("New puzzle")
  expect tab.is_checked("9") and tab.is_checked("Keen") and not tab.is_visible(invitation)
}
