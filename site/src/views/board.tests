import test_tabs { BrowserTab, css, wait }
import ../helpers {
  NoSight, QuietSpeaker, line_up_robin, open_saved, open_small_puzzle, press_keys, said,
}
import ../play/sight { Sight }
import ../rules/game { Game }
import ../rules/puzzle { recut_small_puzzle, small_puzzle }
import ../sound/speaker { Speaker }
import ./outline { curve_ends }

with test_tabs, Speaker = QuietSpeaker {}, Sight = NoSight {}

fn chosen_ribbon(tab: BrowserTab) -> Text { tab.attribute(css(".chosen .ribbon"), "d") else "" }

test "the gold ribbon is on the open edge, and a click on another ribbon chooses that one" {
  tab = open_small_puzzle()
  expect tab.count(css(".place")) == 3 and tab.count(css(".ribbon:is(path)")) == 2
  expect chosen_ribbon(tab) == "M 100.0 15.0 L 100.0 85.0"
  tab.click(css(".open-edge:not(.chosen)"))
  expect chosen_ribbon(tab) == "M 85.0 100.0 L 15.0 100.0"
  expect said(tab) == "Below Wren, row 2, column 1."
}

test "a joined piece is drawn in its place, with only the joined edge's shape" {
  tab = open_small_puzzle()
  press_keys(tab, "{line_up_robin} t escape")
  expect tab.name_of(css(".board")) == "The board, with 2 of 4 pieces in place"
  outline = tab.attribute(css("#placed-pieces path:last-child"), "d") else ""
  expect outline.starts_with("M 100.0 0.0")
  points = curve_ends(outline)
  expect points.size == 18
  expect points[12..17] == ["97.0 75.3", "100.0 62.7", "106.0 50.0", "112.0 37.3", "103.0 24.7"]
  tab.click("Describe the board")
  expect said(tab).ends_with("Row 1: Wren, Robin. Row 2: empty, empty.")
}

// The text of the page, and the attributes by which its elements are drawn or named.
fn all_that_shows(tab: BrowserTab) -> List<Text> {
  var found: List<Text> = [tab.screen()]
  var paths: List<Text> = [".workshop"]
  while paths.pop() is some(path) {
    // The painting, the portraits and the icons are most of the elements, and draw no edges.
    if tab.count(css("{path}:is(g[clip-path], .unseen, .portrait > svg, button > *, .keys)")) > 0 {
      continue
    }

    for name in [
      "class", "style", "aria-label", "title", "transform", "d", "points", "y", "cy", "height",
    ] {
      if tab.attribute(css(path), name) is some(value) { found.push("{path} {name}={value}") }
    }

    for child in 1..=tab.count(css("{path} > *")) { paths.push("{path} > :nth-child({child})") }
  }

  found
}

test "until the lamp is lit, two puzzles that differ in their unjoined shapes look and read alike" {
  set_time_limit(120s)

  // The first keys line up a fit in one puzzle, and a straight edge in the other.
  (keys, is_joined) = each(
    ("{line_up_robin} b", false),
    ("right up k n e h j 2 . w d", false),
    ("{line_up_robin} t escape e down", true),
    ("{line_up_robin} t escape s x shift+s x left w shift+x a", true),
  )
  var views = List<List<Text>>(), lit_outlines = List<Text?>()
  for index, puzzle in [small_puzzle(), recut_small_puzzle(keeps_first_seam: is_joined)] {
    tab = open_saved(Game(puzzle), browser: "player {index}")
    var messages = List<Text>()
    for key in keys.words() {
      tab.press(key)
      messages.push(said(tab))
    }

    wait(400ms)
    views.push(messages + all_that_shows(tab))
    tab.press("l")
    lit_outlines.push(tab.attribute(css("#placed-pieces path:first-child"), "d"))
  }

  expect views[0] == views[1]
  expect lit_outlines[0] != lit_outlines[1]
}
