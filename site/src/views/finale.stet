// Takes the bench's place when the last piece is in.
import icons { Icon }
import ../play/focus
import ../play/visit
import ../play/words
import ../rules/game { Game }
import ./controls { KeyButton }

pub view Finale(game: Game) {
  live fewest = game.grid().size() - 1

  <div class="finale">
    // play/focus.stet finds this by its id.
    <h2 id="finale" tabindex="-1" on.mount={focus.keep()}>"The dawn chorus is complete"</h2>
    <p>
      "You joined {game.grid().size()} pieces in {words.tally(game)}. "
      if game.tries() == @fewest { "Not one try missed." } else { "It can be done in {@fewest}." }
    </p>
    <div class="buttons">
      <KeyButton order={:move(:hear_tune)} class="primary" aria-label="Play your tune">
        <Icon name={icons.music}/>"Play your tune"
      </KeyButton>
      <KeyButton order={:hush} aria-label="Stop">"Stop"</KeyButton>
      <button type="button" on.click={visit.go_home()}>"Choose another"</button>
    </div>
  </div>
}
