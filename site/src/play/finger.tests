// Running along an edge by the keys. A pointer's tests are in views/bench.tests.
import test_tabs { wait }
import ../helpers {
  NoSight, QuietSpeaker, Step, heard, last_score, open_small_puzzle, press_keys, said,
  start_first_puzzle, start_puzzle,
}
import ../sound/speaker { Speaker }
import ./sight { Sight }

with test_tabs, Speaker = QuietSpeaker {}, Sight = NoSight {}

test "the number keys run along whichever edge was heard last" {
  tab = open_small_puzzle()
  tab.press("4")
  expect heard() == [79]
  press_keys(tab, "j 1")
  expect heard() == [62]
  tab.press("6")
  expect said(tab) == "These edges have 5 steps." and heard().is_empty()
}

test "the period and the comma slide a finger along, and it stops at the ends" {
  tab = open_small_puzzle()
  press_keys(tab, "f . . .")
  expect heard() == [74] and said(tab) == "Step 3."
  press_keys(tab, ". . .")
  expect heard() == [71]
  press_keys(tab, "2 , ,")
  expect heard() == [67]
  press_keys(tab, "f ,")
  expect heard() == [71]
}

test "the comma still works after another tab has started a puzzle with shorter edges" {
  tab = start_puzzle("four-virtuoso-1")
  tab.press("9")
  _ = start_first_puzzle()
  press_keys(tab, ", ,")
  expect said(tab) == "Step 4." and heard().size == 1
}

test "after a miss, a finger feels each gap and collision, until the piece is turned" {
  tab = open_small_puzzle()
  tab.press("t")
  wait(2s)
  for (key, words) in [("1", "gap of 4"), ("2", "smooth"), ("3", "collision of 6")] {
    tab.press(key)
    expect said(tab) == "Step {key}, {words}."
    expect last_score()[0].is_rough() == (words != "smooth")
  }

  press_keys(tab, "up 3")
  expect not last_score()[0].is_rough()
}
