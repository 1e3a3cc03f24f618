// Which screen is showing, and the links by which friends share a puzzle.
import browser
import router
import widgets/dialog
import ../rules/game { Game }
import ../rules/recipe { Recipe }
import ../sound/player
import ./focus
import ./session
import ./words

pub type Screen = home | workshop
pub type Popup = help | sound

// The puzzle that the page's address names, unless that's the one being played already.
pub live invitation: Recipe? = match Recipe.from_code(router.query("puzzle") else "") {
  some(recipe) if not is_playing(recipe) => recipe
  else => none
}

// The router takes a bare `?puzzle` for an empty value, but that isn't a link.
pub live is_link_broken = match router.query("puzzle") {
  some(code) => Recipe.from_code(code) is none and router.url.contains("puzzle=")
  none => false
}

pub var screen: Screen = if session.has_game and @invitation is none and not @is_link_broken {
  :workshop
} else {
  :home
}

pub var popup: Popup? = none

// The verdict of the try that the player cut short when they last left the workshop, if they did.
// Whichever they left it for, the first screen or a popup, begins with this.
pub var verdict: Text? = none

live playing_code = session.game.puzzle.recipe.code()

// The address is what a reload opens and what a browser shares, so it follows the bench.
task name_the_puzzle {
  run while @screen == :workshop
  restart on @playing_code

  router.replace("?puzzle={@playing_code}")
}

fn is_playing(recipe: Recipe) -> Bool { session.has_game and session.game.puzzle.recipe == recipe }

pub fn open(popup: Popup) {
  step_away()
  @popup = popup
}

pub fn close_popup() {
  // An example or a sample may be playing. No try can start behind a dialog.
  player.hush()
  @popup = none

  // What had the focus before the dialog may have been joined since.
  focus.keep()
}

pub fn go_home() {
  step_away()
  @screen = :home
}

// A popup over the first screen leaves that screen's verdict where it is.
fn step_away() {
  cut_short = session.step_away()
  if @screen == :workshop { @verdict = cut_short }
}

pub fn carry_on() {
  session.greet()
  @screen = :workshop
}

pub action start(recipe: Recipe) {
  skip if running

  var given_up: Game? = none
  while not session.start(recipe, given_up) {
    game = session.game
    if not await ask_to_give_up(game) { return }
    given_up = game
  }

  carry_on()
}

fn ask_to_give_up(game: Game) -> Bool {
  player.speak(words.give_up_aloud(game))
  is_sure = await dialog.confirm(
    words.give_up_question,
    detail: words.give_up_detail(game),
    accept: "Start the new one",
    decline: "Keep it",
  )
  player.stop_talking()
  is_sure
}

pub action share() {
  skip if running

  cut_short = session.step_away()
  link = "{window.location.origin}{window.location.pathname}?puzzle={@playing_code}"
  outcome = if await Clipboard.write(link) { words.link_copied } else { words.link_to_send(link) }
  session.announce(if cut_short is some(verdict) { "{verdict} {outcome}" } else { outcome })
}
