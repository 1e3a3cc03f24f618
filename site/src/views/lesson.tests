import test_tabs { css, open_tab, role, wait }
import ../helpers { QuietSpeaker, heard, last_score, open_small_puzzle, said }
import ../sound/speaker { Speaker }

with test_tabs, Speaker = QuietSpeaker {}

test "each example sounds as its caption says" {
  tab = open_tab("/")
  tab.click("Hear it: Bumps rise, hollows fall")
  expect heard() == [74, 79, 69, 59, 67] and tab.count(css(".lesson circle")) == 1
  tab.click("Hear it: A partner sings it upside down")
  expect heard()[5..] == [64, 59, 69, 79, 71]
  tab.click("Hear it: A wrong edge is rough")
  expect last_score().map(beat => beat.notes[1].voice)
    == [:buzz, :marimba, :buzz, :marimba, :flutter]
  tab.click("Hear it: The right edge is smooth")
  expect last_score().size == 5 and not last_score().any(beat => beat.is_rough())
}

test "the question mark opens the help, and closing it goes back to the bench" {
  tab = open_small_puzzle()
  tab.press("?")
  expect tab.has_text(role(:dialog), "Try the two together")
  tab.click("Hear it: A wrong edge is rough")
  tab.press("escape")
  expect heard().is_empty() and tab.is_focused(css("#bench"))
  tab.press("up")
  expect said(tab) == "Dove, edge 2."
}

test "the help says how other keyboards work" {
  tab = open_small_puzzle()
  tab.press("?")
  expect tab.is_visible(
    "A key that types a letter from A to Z, a digit, a comma, a period or a question mark goes by "
      + "what it types, and one that types any other character does what the key in its place does "
      + "on a US keyboard."
  )
}

test "the help's examples stand clear of its list of keys" {
  tab = open_small_puzzle()
  tab.resize(each(1280, 340), 800)
  tab.press("?")
  wait(1s)
  keys = tab.bounding_box(css("dl.shortcuts"))
  expect tab.bounding_box(css(".lesson")).y - (keys.y + keys.height) >= 24.0
}
