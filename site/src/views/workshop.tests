// Where the focus is after a move.
import test_tabs { BrowserTab, css, open_tab, wait }
import ../helpers {
  NoSight, QuietSpeaker, Step, click_the_edge_below_puffin, line_up_the_last_join, play_step,
  press_keys, saved_game, start_first_puzzle,
}
import ../play/sight { Sight }
import ../sound/speaker { Speaker }

with test_tabs, Speaker = QuietSpeaker {}, Sight = NoSight {}

fn is_on_piece_in_box(tab: BrowserTab, bird: Str) -> Bool {
  tab.is_focused(css(".panel:not(.nearby) .tile", text: bird))
}

fn is_on_piece_nearby(tab: BrowserTab, bird: Str) -> Bool {
  tab.is_focused(css(".nearby .tile", text: bird))
}

fn is_on_bench(tab: BrowserTab) -> Bool { tab.is_focused(css("#bench")) }
fn is_on_closing_heading(tab: BrowserTab) -> Bool { tab.is_focused(css(".finale h2")) }

// Cardinal is the last piece, and the next try joins it.
fn reach_the_last_try() -> BrowserTab {
  tab = start_first_puzzle()
  press_keys(tab, line_up_the_last_join)
  tab
}

test "the focus follows a piece to Nearby, and back to the box" {
  tab = start_first_puzzle()
  tab.focus("Magpie, edge 1")
  press_keys(tab, "enter k")
  expect is_on_piece_nearby(tab, "Magpie")
  tab.press("k")
  expect is_on_piece_in_box(tab, "Magpie")
}

test "the focus stays on its piece when another one moves" {
  tab = start_first_puzzle()
  tab.focus("Oriole, edge 1")
  tab.press("k")
  expect tab.texts(css(".nearby .tile")) == ["Cardinal"] and is_on_piece_in_box(tab, "Oriole")
}

test "the focus goes from a piece that's joined to the bench, however the verdict comes" {
  tab = start_first_puzzle()
  tab.focus("Magpie, edge 1")
  press_keys(tab, "enter up up up t")
  expect is_on_piece_in_box(tab, "Magpie")
  press_keys(tab, each("", "escape", "k", "enter", "? escape"))
  wait(2s)
  expect tab.count(css(".piece")) == 2 and is_on_bench(tab)
}

test "the last join takes the focus from whatever it removes to the closing heading" {
  tab = reach_the_last_try()
  tab.focus(each("Cardinal, edge 3", "Try together", "Play it so far", css("#bench")))
  press_keys(tab, each("t", "t escape", "t ? escape"))
  wait(2s)
  expect is_on_closing_heading(tab)
  tab.reload()
  expect is_on_closing_heading(tab)
}

test "the last join leaves the focus on a button that's still there" {
  tab = reach_the_last_try()
  button = each("Where am I?", "Share")
  tab.press_in(button, "t")
  wait(2s)
  expect tab.is_visible("The dawn chorus is complete") and tab.is_focused(button)
}

test "the focus is kept when it's another tab that moves the piece" {
  tab = start_first_puzzle()
  tab.focus("Magpie, edge 1")
  other = open_tab("/")
  press_keys(other, "right k")
  wait(1s)
  expect is_on_piece_nearby(tab, "Magpie")
  press_keys(other, "up up up t")
  wait(2s)
  expect is_on_bench(tab)
}

test "a click on the board, which can't take the focus, leaves it on the bench" {
  tab = start_first_puzzle()
  click_the_edge_below_puffin(tab)
  expect is_on_bench(tab)
}

// Places for the focus: the pieces, things that go with the last join, and things that stay.
type Place = cardinal | magpie | oriole | bench | turn | play_so_far | where_am_i | share

fn target_of(place: Place) -> Text {
  match place {
    :cardinal => css(".tile", text: "Cardinal")
    :magpie => css(".tile", text: "Magpie")
    :oriole => css(".tile", text: "Oriole")
    :bench => css("#bench")
    :turn => "Turn"
    :play_so_far => "Play it so far"
    :where_am_i => "Where am I?"
    :share => "Share"
  }
}

// The focus belongs on `target`, until that's gone from the page. Returns where it belongs now.
fn expect_focus(tab: BrowserTab, target: Str) -> Text {
  var heir: Text = target
  if tab.count(target) == 0 {
    heir = css(if saved_game(tab).is_complete() { ".finale h2" } else { "#bench" })
  }

  expect tab.is_focused(heir)
  heir
}

// What may come before a step: the focus is moved, or a piece that could have it.
type Shift = go_to(Place) | keep | keep_in_other_tab
type Rounds = List<(Shift?, Step?)> where it.size <= 20

test "whatever is played, the focus stays on a thing for as long as that's on the page" (
  first: Place,
  rounds: Rounds,
) {
  tab = start_first_puzzle()
  other = open_tab("/")
  var target = target_of(first)
  tab.focus(target)
  for (shift, step) in rounds {
    match shift {
      some(:go_to(place)) => if tab.count(target_of(place)) > 0 {
        target = target_of(place)
        tab.focus(target)
      }
      some(:keep) => tab.press("k")
      some(:keep_in_other_tab) => other.press("k")
      none => {}
    }

    target = expect_focus(tab, target)
    if step is some(played) { play_step(tab, played, by_escape: true) }
    target = expect_focus(tab, target)
  }
}
