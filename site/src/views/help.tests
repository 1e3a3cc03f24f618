import test_tabs { css, role, wait }
import ../helpers { NoSight, QuietSpeaker, heard, open_small_puzzle, said, start_first_puzzle }
import ../play/sight { Sight }
import ../sound/speaker { Speaker }

with test_tabs, Speaker = QuietSpeaker {}, Sight = NoSight {}

test "the question mark opens the help, and closing it goes back to the bench" {
  tab = open_small_puzzle()
  tab.press("?")
  expect tab.has_text(role(:dialog), "Try the two together")
  tab.click("Hear it: A wrong edge is rough")
  tab.press("escape")
  expect heard().is_empty() and tab.is_focused(css("#bench"))
  tab.press("up")
  expect said(tab) == "Dove, edge 2."
}

test "the help says how other keyboards work" {
  tab = open_small_puzzle()
  tab.press("?")
  expect tab.is_visible(
    "A key that types a letter from A to Z, a digit, a comma, a period or a question mark goes by "
      + "what it types, and one that types any other character does what the key in its place does "
      + "on a US keyboard."
  )
}

test "the help's examples stand clear of its list of keys" {
  tab = open_small_puzzle()
  tab.resize(each(1280, 340), 800)
  tab.press("?")
  wait(1s)
  keys = tab.bounding_box(css("dl.shortcuts"))
  expect tab.bounding_box(css(".lesson")).y - (keys.y + keys.height) >= 24.0
}

test "the help teaches the search" {
  tab = start_first_puzzle()
  tab.press("?")
  expect tab.has_text(css("dialog"), "To search the box, hear the wanted edge with A")
  for label in [
    "Hear the wanted edge", "Go to the next candidate", "Go to the previous candidate",
    "Rule this edge out, and go on", "Clear this place's marks",
  ] {
    expect tab.is_visible(label)
  }
}

test "the help teaches U" {
  tab = start_first_puzzle()
  tab.press("?")
  expect tab.has_text(css("dialog"), "If you slip, U takes back your last move")
  expect tab.is_visible("Take back your last move")
}
