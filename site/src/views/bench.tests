import test_tabs { BrowserTab, css, wait }
import ../helpers {
  NoSight, QuietSpeaker, Step, answer_to, facing_edges, heard, line_up_robin, open_small_puzzle,
  press_keys, progress, said, start_first_puzzle,
}
import ../play/sight { Sight }
import ../sound/speaker { Speaker }
import ./outline { curve_ends }

with test_tabs, Speaker = QuietSpeaker {}, Sight = NoSight {}

fn marks(tab: BrowserTab) -> List<Int> {
  [".mark.gap", ".mark.smooth", ".mark.collision"].map(kind => tab.count(css(kind)))
}

test "the buttons do what the keys do, and the bench names both edges" {
  tab = open_small_puzzle()
  expect facing_edges(tab) == ["Right of Wren", "Dove, edge 1"]
  tab.click("Next edge")
  tab.click("Turn")
  expect facing_edges(tab) == ["Below Wren", "Dove, edge 2"]
  tab.click("Listen to the open edge")
  expect heard() == [69, 62, 74, 62, 67, 79]
  tab.click("Hint")
  tab.click("Try together")
  wait(2s)
  expect progress(tab) == "1 of 4 pieces · 1 try and 1 hint"
}

test "each stud lights as its step sounds" {
  tab = open_small_puzzle()
  tab.press("j")
  wait(750ms)
  expect tab.texts(css(".held.sounding")) == ["2"] and tab.count(css(".sounding")) == 1
  wait(2s)
  expect tab.count(css(".sounding")) == 0
}

test "a try's marks appear as they're heard, and come back with that pair" {
  tab = open_small_puzzle()
  tab.press("t")
  wait(750ms)
  expect marks(tab) == [1, 1, 1]
  wait(2s)
  expect marks(tab) == [2, 1, 2]
  tab.press("up")
  expect marks(tab) == [0, 0, 0]
  tab.press("down")
  expect marks(tab) == [2, 1, 2] and said(tab) == "Dove, edge 1, tried."
}

test "the eye gets no clue: a straight edge and a shaped one are drawn alike" {
  tab = open_small_puzzle()
  shaped = tab.attribute(css(".cloth.held .slab"), "d")
  press_keys(tab, "up")
  expect heard() == [69, 69, 69, 69, 69, 69]
  expect tab.attribute(css(".cloth.held .slab"), "d") == shaped
}

test "a pressed pointer sounds each step that it runs over, until it's let go" {
  tab = open_small_puzzle()
  strip = css("[data-lane=held]")
  width = tab.bounding_box(strip).width
  tab.point_at(strip, width * 0.25, 30.0)
  tab.pointer_down()
  expect heard() == [62]
  tab.point_at(strip, width * 0.5, 30.0)
  expect heard() == [79]
  tab.pointer_up()
  tab.point_at(strip, width * 0.75, 30.0)
  expect heard() == [79]
}

test "the lamp gives the same heights to the eye and in words, and the score remembers it" {
  tab = open_small_puzzle()
  tab.click("Lamp")
  expect said(tab)
    == "The lamp is lit. Open edge: Heights −1, 0, 2, 4, 1. In hand: Heights −3, 0, 4, −2, −4."
  expect tab.texts(css(".stud.open")) == ["−1", "0", "2", "4", "1"]
  press_keys(tab, line_up_robin)
  expect said(tab) == "Robin, edge 2. Heights 1, 0, −2, −4, −1."
  expect tab.texts(css(".stud.held")) == ["1", "0", "−2", "−4", "−1"]
  levels =
    curve_ends(tab.attribute(css(".held .rim"), "d") else "").map(end => end.words().list()[1])
  expect levels == ["8.0", "14.0", "26.0", "38.0", "20.0", "14.0"]
  tab.press("4")
  expect said(tab) == "Step 4, height −4."
  press_keys(tab, "l up")
  expect said(tab) == "Robin, edge 3." and tab.count(css(".rim")) == 0
  expect progress(tab) == "1 of 4 pieces · 0 tries, with the lamp"
}

test "the bench shows the place to fill, the edge that faces it, and which step is which" {
  tab = open_small_puzzle()
  press_keys(tab, "up up t escape")
  expect tab.texts(css(".name small")) == ["Open edge · row 1, column 2", "In your hand · tried"]
  expect tab.texts(css(".dial .facing")) == ["3"]
  kinds =
    List.filled_by(5, step => tab.attribute(css(".mark:nth-child({step + 1})"), "class") else "")
  for step, kind in ["gap", "smooth", "collision", "collision", "collision"] {
    expect kinds[step].contains(kind)
  }
}

test "the listening buttons play the held edge, and then both" {
  tab = open_small_puzzle()
  tab.click("Listen to the piece in your hand")
  expect heard() == [69, 62, 69, 79, 64, 59]
  tab.click("Hear both")
  expect heard() == [69, 67, 69, 74, 79, 71, 69, 62, 69, 79, 64, 59]
}

test "A plays the wanted edge, leaves it under the finger, and changes nothing" {
  tab = start_first_puzzle()
  (greeting, save) = (said(tab), tab.stored(:local, "game"))
  tab.press("f")
  expect heard() == [69, 59, 69, 67, 79, 71]
  if each(true, false) { tab.press("a") } else { tab.click("Listen to the wanted edge") }
  expect heard() == [69, 79, 69, 71, 59, 67] and said(tab) == greeting
  wait(750ms)
  expect tab.texts(css(".open.sounding")) == ["2"] and tab.count(css(".sounding")) == 1
  for (key, pitch) in [("4", 59), (".", 67), (",", 59)] {
    tab.press(key)
    expect heard() == [pitch]
  }

  expect tab.stored(:local, "game") == save
  press_keys(tab, "l a")
  expect said(tab) == "Heights 4, 0, 1, −4, −1."
  tab.press("4")
  expect said(tab) == "Step 4, height −4."
}

test "with the lamp lit, B reads out both edges, and E and Shift+E the one that they go to" {
  tab = start_first_puzzle()
  expect answer_to(tab, "l b")
    == "Open edge: Heights −4, 0, −1, 4, 1. In hand: Heights 0, 0, 0, 0, 0."
  expect answer_to(tab, "e") == "Below Puffin, row 2, column 1. Heights 3, −1, 4, 3, 3."
  expect answer_to(tab, "shift+e") == "Right of Puffin, row 1, column 2. Heights −4, 0, −1, 4, 1."
}
