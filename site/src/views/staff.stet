// The tune so far, with a bar for each phrase and an empty one for each that's still to be won.
import ../rules/game { Game }
import ../sound/player
import ../sound/tune { Phrase, phrases }
import ./outline { step_position }

pub view Staff(game: Game) {
  live won = phrases(game)
  live total = game.grid().size() - 1

  <div
    class="staff"
    class.whole={game.is_complete()}
    role="img"
    aria-label="The tune, with {@won.size} of {@total} phrases"
  >
    for index in 0..@total {
      <div>
        <svg viewBox="0 0 100 52">
          <path
            class="lines"
            d="M 0 6 h 100 M 0 16 h 100 M 0 26 h 100 M 0 36 h 100 M 0 46 h 100 M 99 6 V 46"
          />
          if @won.get(index) is some(phrase) { <Notes phrase={phrase}/> }
        </svg>
        if game.is_complete() {
          <small>{game.bird(game.joins[index].held.cell).title}</small>
        }
      </div>
    }
  </div>
}

view Notes(phrase: Phrase) {
  for step, height in phrase.heights key step {
    <circle
      class="note"
      class.sounding={player.sounding == :phrase(phrase.index, step)}
      cx={(step_position(step, phrase.heights.size) - 0.5) * 125.0 + 50.0}
      cy={26 - 5 * height}
      r="4"
    />
  }
}
