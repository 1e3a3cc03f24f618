import test_tabs { BrowserTab, css, wait }
import ../helpers { NoSight, QuietSpeaker, open_small_puzzle, press_keys, said }
import ../play/sight { Sight }
import ../sound/speaker { Speaker }

with test_tabs, Speaker = QuietSpeaker {}, Sight = NoSight {}

fn in_box(tab: BrowserTab) -> List<Text> { tab.texts(css(".panel:not(.nearby) .tile")) }
fn nearby(tab: BrowserTab) -> List<Text> { tab.texts(css(".nearby .tile")) }

test "a piece moves between the box and nearby, and keeps its turn" {
  tab = open_small_puzzle()
  expect in_box(tab) == ["Dove", "Lark", "Robin"] and nearby(tab).is_empty()
  tab.click("Lark, edge 1")
  tab.click("Turn")
  tab.click("Keep")
  expect in_box(tab) == ["Dove", "Robin"] and nearby(tab) == ["Lark"]
  tab.click("Robin, edge 1")
  expect tab.texts(css(".tile[aria-current]")) == ["Robin"]
  tab.press("n")
  expect said(tab) == "Lark, edge 2, nearby."
  tab.click("Put back")
  expect in_box(tab) == ["Dove", "Lark", "Robin"]
}

test "a piece that's joined leaves the tray, and the rest stay put after a reload" {
  tab = open_small_puzzle()
  press_keys(tab, "k left k up t")
  wait(2s)
  tab.reload()
  expect in_box(tab) == ["Lark"] and nearby(tab) == ["Dove"]
}
