// The tests that need a layout. They run in Chromium, so the page measures itself as it does for a
// player.
import test_tabs { css, open_tab }
import ../helpers {
  QuietSpeaker, click_the_edge_below_puffin, press_keys, start_first_puzzle, start_puzzle,
}
import ../sound/speaker { Speaker }

with test_tabs, Speaker = QuietSpeaker {}

test "every screen fits a phone" {
  tab = open_tab("/?puzzle=sixteen-virtuoso-1")
  tab.resize(340, 700)
  expect not tab.overflows_horizontally(css("html"))
  tab.click("Start listening")
  expect not tab.overflows_horizontally(css("html"))
  press_keys(tab, "s x left t escape k")
  expect tab.is_visible("In your hand · tried · ruled out")
  expect not tab.overflows_horizontally(css("html"))
  tab.click("Help")
  expect not tab.overflows_horizontally(css("dialog"))
}

test "the bench and its longest messages fit in 1280 by 800" {
  tab = start_puzzle("sixteen-virtuoso-1")
  tab.resize(1280, 800)
  for keys in ["", "s x left t escape l", "k right ".repeat(15) + "h w"] {
    press_keys(tab, keys)
    message = tab.bounding_box(css(".message"))
    expect tab.bounding_box(css("#bench")).y >= 0.0 and message.y + message.height <= 800.0
  }
}

test "a tap on the board doesn't scroll a phone back to the bench" {
  tab = start_first_puzzle()
  tab.resize(340, 500)
  tab.focus("Where am I?")
  board = tab.bounding_box(css(".board"))
  click_the_edge_below_puffin(tab)
  expect tab.is_focused(css("#bench"))

  // The message above has got shorter, and the browser makes up for that in whole pixels.
  expect (tab.bounding_box(css(".board")).y - board.y).abs() < 1.0
}
