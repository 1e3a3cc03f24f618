import test_tabs { BrowserTab, css }
import ../helpers { QuietSpeaker, open_small_puzzle, press_keys, said }
import ../sound/speaker { Speaker }
import ./outline { curve_ends }

with test_tabs, Speaker = QuietSpeaker {}

fn chosen_ribbon(tab: BrowserTab) -> Text { tab.attribute(css(".chosen .ribbon"), "d") else "" }

test "the gold ribbon is on the open edge, and a click on another ribbon chooses that one" {
  tab = open_small_puzzle()
  expect tab.count(css(".place")) == 3 and tab.count(css(".ribbon:is(path)")) == 2
  expect chosen_ribbon(tab) == "M 100.0 15.0 L 100.0 85.0"
  tab.click(css(".open-edge:not(.chosen)"))
  expect chosen_ribbon(tab) == "M 85.0 100.0 L 15.0 100.0"
  expect said(tab) == "Below Wren, row 2, column 1."
}

test "a joined piece is drawn in its place, with only the joined edge's shape" {
  tab = open_small_puzzle()
  press_keys(tab, "left up t escape")
  expect tab.name_of(css(".board")) == "The board, with 2 of 4 pieces in place"
  outline = tab.attribute(css("#placed-pieces path:last-child"), "d") else ""
  expect outline.starts_with("M 100.0 0.0")
  points = curve_ends(outline)
  expect points.size == 18
  expect points[12..17] == ["97.0 75.3", "100.0 62.7", "106.0 50.0", "112.0 37.3", "103.0 24.7"]
  tab.click("Describe the board")
  expect said(tab).ends_with("Row 1: Wren, Robin. Row 2: empty, empty.")
}
