// A player who clicks, types and reloads at random. The page keeps its own Sight here, so this runs
// in Chromium.
import test_tabs { open_tab }
import ./helpers { QuietSpeaker, open_small_puzzle }
import ./sound/speaker { Speaker }

with test_tabs, Speaker = QuietSpeaker {}

test "nothing that a player does at random breaks the page" {
  set_time_limit(120s)
  tab = if each(true, false) { open_small_puzzle() } else { open_tab("/") }
  tab.run_random_steps(120)
}
