import test_tabs { BrowserTab, css, open_tab, role, wait }
import ../helpers { NoSight, QuietSpeaker, heard, last_score, open_small_puzzle, said }
import ../play/sight { Sight }
import ../sound/speaker { Speaker }
import ./outline { curve_ends }

with test_tabs, Speaker = QuietSpeaker {}, Sight = NoSight {}

test "each example sounds as its caption says" {
  tab = open_tab("/")
  tab.click("Hear it: Bumps rise, hollows fall")
  expect heard() == [74, 79, 69, 59, 67] and tab.count(css(".lesson circle")) == 1
  tab.click("Hear it: A partner sings it upside down")
  expect heard() == [64, 59, 69, 79, 71, 74, 79, 69, 59, 67]
  tab.click("Hear it: A wrong edge is rough")
  expect last_score().map(beat => beat.notes[1].voice)
    == [:buzz, :marimba, :buzz, :marimba, :flutter]
  tab.click("Hear it: The right edge is smooth")
  expect last_score().size == 5 and not last_score().any(beat => beat.is_rough())
}

// How far down the picture each step of a melody is drawn.
fn depths_of(tab: BrowserTab, line: Str) -> List<F64> {
  ends = curve_ends(tab.attribute(css(line), "d") else "")
  ends[..5].map(end => end.words().list()[1].to_float() else panic("that's no number"))
}

test "the second example draws each melody as the other's mirror, and a dot follows the sound" {
  tab = open_tab("/")
  (call, answer) = (depths_of(tab, ".call"), depths_of(tab, ".answer"))
  expect call == [31.0, 38.0, 24.0, 10.0, 20.5] and answer == call.map(depth => 90.0 - depth)
  tab.click("Hear it: A partner sings it upside down")
  wait(150ms)
  for line in [call, answer] {
    for depth in line {
      expect tab.attribute(css(".lesson circle"), "cy")?.to_float() == depth
      wait(300ms)
    }

    wait(300ms)
  }
}

test "the question mark opens the help, and closing it goes back to the bench" {
  tab = open_small_puzzle()
  tab.press("?")
  expect tab.has_text(role(:dialog), "Try the two together")
  tab.click("Hear it: A wrong edge is rough")
  tab.press("escape")
  expect heard().is_empty() and tab.is_focused(css("#bench"))
  tab.press("up")
  expect said(tab) == "Dove, edge 2."
}

test "the help says how other keyboards work" {
  tab = open_small_puzzle()
  tab.press("?")
  expect tab.is_visible(
    "A key that types a letter from A to Z, a digit, a comma, a period or a question mark goes by "
      + "what it types, and one that types any other character does what the key in its place does "
      + "on a US keyboard."
  )
}

test "the help's examples stand clear of its list of keys" {
  tab = open_small_puzzle()
  tab.resize(each(1280, 340), 800)
  tab.press("?")
  wait(1s)
  keys = tab.bounding_box(css("dl.shortcuts"))
  expect tab.bounding_box(css(".lesson")).y - (keys.y + keys.height) >= 24.0
}
