// What the page's tests share. Most of them play one of two puzzles of four pieces.
//
//     Wren    Robin       open_small_puzzle opens this one, which rules/puzzle.tests cuts by hand.
//     Dove    Lark        Its box has Dove, Lark and Robin, in that order.
//
//     Puffin  Magpie      start_first_puzzle starts this one, which is Gentle no. 1.
//     Oriole  Cardinal    Its box has Cardinal, Magpie and Oriole, in that order.
import json
import test_tabs { BrowserTab, css, open_blank_tab, open_tab, wait }
import ./play/keys { commands }
import ./play/sight { Sight }
import ./rules/game { Game }
import ./rules/puzzle { small_puzzle }
import ./sound/preferences { Narration }
import ./sound/score { Score }
import ./sound/speaker { Speaker }

// Keys that leave the next fit in hand in Wren's puzzle, for T to join. Robin joins by edge 2, and
// then Dove and Lark by edge 4.
pub const line_up_robin = "left up"
pub const line_up_dove = "down"
const line_up_lark = "down"

// The same for Puffin's. Magpie joins by edge 4, Oriole by edge 1, which comes to hand by itself,
// and Cardinal by edge 3.
pub const line_up_magpie = "right up up up"
pub const line_up_cardinal = "up up"
pub const line_up_the_last_join = "{line_up_magpie} t escape t escape {line_up_cardinal}"

// In Puffin's puzzle, the first candidate is Cardinal's edge 4, and the second is Magpie's.
pub const search_to_a_miss = "s"
pub const search_to_magpie = "s s"

pub const magpie_joined =
  "Joined! Magpie lands in row 1, column 2. It's black and white, with a long tail. 2 to go. "
    + "Open edge: Below Puffin. In hand: Oriole, edge 1."

// A try of five steps takes this long.
pub const try_time = 1500ms

pub const broken_link =
  "This link doesn't name a puzzle. Ask your friend for it again, or choose one here."

pub data QuietSpeaker {}

pub QuietSpeaker is Speaker {
  fn play(self, _score: Score, _volume: Int) {}
  fn say(self, _words: Str) {}
}

// The simulated browser has no layout. test/taps.py looks at where the messages are.
pub data NoSight {}

pub NoSight is Sight {
  fn follow_player(self) {}
  fn keep_message(self) {}
}

pub fn open_small_puzzle() -> BrowserTab { open_saved(Game(small_puzzle())) }

pub fn open_saved(game: Game, browser: Str = "tab") -> BrowserTab {
  tab = open_blank_tab(browser: browser)
  store_game(tab, game)
  tab.visit("/")
  tab
}

pub fn start_first_puzzle() -> BrowserTab { start_puzzle("four-gentle-1") }

// Tabs share their save, unless they're given different browsers.
pub fn start_puzzle(code: Str, browser: Str = "tab") -> BrowserTab {
  tab = open_tab("/?puzzle={code}", browser: browser)
  tab.click("Start listening")
  tab
}

pub fn start_with(narration: Narration) -> BrowserTab {
  tab = start_first_puzzle()
  choose_setting(tab, narration.title)
  tab
}

pub fn choose_setting(tab: BrowserTab, label: Str) {
  tab.click("Sound and speech")
  tab.click(label)
  tab.click("Done")
}

pub fn press_keys(tab: BrowserTab, keys: Str) {
  for key in keys.words() { tab.press(key) }
}

pub fn said(tab: BrowserTab) -> Text { tab.texts(css(".message")).join(" ") }

pub fn answer_to(tab: BrowserTab, keys: Str) -> Text {
  press_keys(tab, keys)
  said(tab)
}

// The line above the board, such as "2 of 4 pieces · 1 try".
pub fn progress(tab: BrowserTab) -> Text {
  [line] = tab.texts(css(".progress")) else panic("the page doesn't have one line of progress")
  line
}

// What the bench calls the open edge and the edge in hand.
pub fn facing_edges(tab: BrowserTab) -> List<Text> { tab.texts(css(".name strong")) }

pub fn last_score() -> Score {
  call = Speaker.play.calls.last() else panic("nothing was played")
  call.args.score
}

// The pitch of each beat in the last thing that was played.
pub fn heard() -> List<Int> {
  last_score().filter_map(beat => beat.notes.first().map(note => note.pitch))
}

// What the page's voice is saying, or has finished saying without being cut off.
pub fn last_spoken() -> Text { Speaker.say.calls.last()?.args.words else "" }

pub fn finish_small_puzzle(tab: BrowserTab) {
  for keys in [line_up_robin, line_up_dove, line_up_lark] {
    press_keys(tab, "{keys} t")
    wait(2s)
  }
}

pub fn saved_game(tab: BrowserTab) -> Game {
  json.try_decode<Game>(tab.stored(:local, "game") else "") else panic("no game is saved")
}

// Saves a game as another tab would. Word of that can be slow to reach this one.
pub fn store_game(tab: BrowserTab, game: Game, is_heard: Bool = true) {
  tab.store(:local, "game", json.encode(game), is_heard: is_heard)
}

// Takes a hint, turns the piece and tries it, until that many pieces are on the board.
pub fn join_until(tab: BrowserTab, pieces: Int) {
  while tab.count(css(".piece")) < pieces { press_keys(tab, "h up t escape") }
}

// Takes hints and turns the piece until the next try will fit, unless the puzzle is complete.
pub fn line_up_a_fit(tab: BrowserTab) {
  loop {
    game = saved_game(tab)
    pair = game.pair() else return
    if game.pair_fits(pair) { return }
    press_keys(tab, "h up")
  }
}

// Turns a generated number into one of the game's keys. The numbers are a step and one too many.
pub fn any_key(number: u8) -> Text {
  var names: List<Text> = ["1", "6"]
  for command in commands { names.push("{command.keys}") }
  names[Int(number) % names.size]
}

// A generated step of play. A try lasts 1,500 ms in a gentle puzzle, and at most 2,700.
pub type Step = press(u8) | try_a_fit | try_as_it_is | pause(Pause)

pub table Pause | ms: Int {
  within_a_try  | 400
  past_a_try    | 1500
  past_any_try  | 3000
  past_a_phrase | 15000
}

// What a step's key or pause led to, leaving out the keys that lined up a fit.
pub data Response { has_played: Bool, has_new_words: Bool }

// If the step opens the help, this closes it again, by its button unless `by_escape` is set.
pub fn play_step(tab: BrowserTab, step: Step, by_escape: Bool = false) -> ignorable Response {
  if step == :try_a_fit { line_up_a_fit(tab) }
  (words, plays) = (said(tab), Speaker.play.calls.size)
  match step {
    :press(number) => tab.press(any_key(number))
    :try_a_fit | :try_as_it_is => tab.press("t")
    :pause(pause) => wait(Duration.from_ms(pause.ms))
  }

  if tab.count(css("dialog")) > 0 {
    if by_escape { tab.press("escape") } else { tab.click("Close") }
  }

  Response { has_played: Speaker.play.calls.size > plays, has_new_words: said(tab) != words }
}

pub fn click_the_edge_below_puffin(tab: BrowserTab) {
  tab.point_at(css(".board"), 50.0, 100.0)
  tab.pointer_down()
  tab.pointer_up()
  expect said(tab) == "Below Puffin, row 2, column 1."
}
