import test_tabs { BrowserTab, css, open_tab, wait }
import ../helpers { NoSight, QuietSpeaker, heard, last_score }
import ../play/sight { Sight }
import ../sound/speaker { Speaker }
import ./outline { curve_ends }

with test_tabs, Speaker = QuietSpeaker {}, Sight = NoSight {}

test "each example sounds as its caption says" {
  tab = open_tab("/")
  tab.click("Hear it: Bumps rise, hollows fall")
  expect heard() == [74, 79, 69, 59, 67] and tab.count(css(".lesson circle")) == 1
  tab.click("Hear it: A partner sings it upside down")
  expect heard() == [64, 59, 69, 79, 71, 74, 79, 69, 59, 67]
  tab.click("Hear it: A wrong edge is rough")
  expect last_score().map(beat => beat.notes[1].voice)
    == [:buzz, :marimba, :buzz, :marimba, :flutter]
  tab.click("Hear it: The right edge is smooth")
  expect last_score().size == 5 and not last_score().any(beat => beat.is_rough())
}

// How far down the picture each step of a melody is drawn.
fn depths_of(tab: BrowserTab, line: Str) -> List<F64> {
  ends = curve_ends(tab.attribute(css(line), "d") else "")
  ends[..5].map(end => end.words().list()[1].to_float() else panic("that's no number"))
}

test "the second example draws each melody as the other's mirror, and a dot follows the sound" {
  tab = open_tab("/")
  (call, answer) = (depths_of(tab, ".call"), depths_of(tab, ".answer"))
  expect call == [31.0, 38.0, 24.0, 10.0, 20.5] and answer == call.map(depth => 90.0 - depth)
  tab.click("Hear it: A partner sings it upside down")
  wait(150ms)
  for line in [call, answer] {
    for depth in line {
      expect tab.attribute(css(".lesson circle"), "cy")?.to_float() == depth
      wait(300ms)
    }

    wait(300ms)
  }
}
