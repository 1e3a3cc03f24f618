// The bench, where the open edge and the piece in hand face each other.
import icons { Icon }
import ../play/lanes { heights_along }
import ../play/session
import ../play/words
import ../rules/edge { Edge }
import ../rules/game { Game, Loose, Pair }
import ../sound/player
import ../sound/score { Lane }
import ./bird_art { Portrait }
import ./controls { KeyButton }
import ./strip { Seam, Strip }

pub view Bench(game: Game, pair: Pair, piece: Loose) {
  live steps = game.puzzle.recipe.difficulty.steps
  live is_pressed = session.pressed == pair
  live steps_heard = match player.sounding {
    some(:step(:together, step)) if @is_pressed => step + 1
    else => if game.pair_has_missed() { @steps } else { 0 }
  }

  // play/landmarks.stet finds the two halves by the classes `upper` and `lower`.
  <div class="pair" class.pressed={@is_pressed}>
    <div class="upper">
      <OpenEdge game={game} pair={pair}/>
      <Strip lane={:open} steps={@steps} shape={lit_shape(game, pair, :open)}/>
    </div>
    <div class="seam">
      if @steps_heard > 0 {
        <Seam contacts={game.contacts(pair)} steps_heard={@steps_heard}/>
      }
    </div>
    <div class="lower">
      <Strip lane={:held} steps={@steps} shape={lit_shape(game, pair, :held)}/>
      <Hand game={game} piece={piece}/>
    </div>
  </div>
  <Search game={game}/>
  <div class="actions">
    <KeyButton order={:take_back} aria-label="Take back">"Take back"</KeyButton>
    <KeyButton order={:move(:hear_both)} aria-label="Hear both">"Hear both"</KeyButton>
    <KeyButton order={:try_together} class="primary" aria-label="Try together">
      "Try together"
    </KeyButton>
    <KeyButton order={:move(:hint)} aria-label="Hint">"Hint"</KeyButton>
    <KeyButton order={:move(:switch_lamp)} aria-label="Lamp" aria-pressed={game.lamp == :lit}>
      <Icon name={icons.lamp_desk}/>"Lamp"
    </KeyButton>
  </div>
}

fn lit_shape(game: Game, pair: Pair, lane: Lane) -> Edge? {
  if game.lamp == :lit { heights_along(game, pair, lane) } else { none }
}

view OpenEdge(game: Game, pair: Pair) {
  <div class="slab">
    <div class="portrait"><Portrait bird={game.bird(pair.open.cell)}/></div>
    <p class="name">
      <small>"Open edge · {words.place_beyond(game, pair.open)}"</small>
      <strong>{words.open_edge(game, pair.open)}</strong>
    </p>
    <div class="buttons">
      <KeyButton order={:move(:hear_open)} aria-label="Listen to the open edge">
        <Icon name={icons.ear}/>"Listen"
      </KeyButton>
      <KeyButton order={:move(:hear_wanted)} aria-label="Listen to the wanted edge">
        "Wanted"
      </KeyButton>
      <KeyButton order={:move(:next_open_edge(:forward))} aria-label="Next edge">
        "Next edge"
      </KeyButton>
    </div>
  </div>
}

view Hand(game: Game, piece: Loose) {
  live keep_label = if piece.is_nearby { "Put back" } else { "Keep" }

  <div class="slab">
    <div class="portrait">
      <div class="dial" key={piece.cell} aria-hidden="true" style.rotate="{piece.turns * -90}deg">
        for turns in 0..4 {
          <span class.facing={turns == piece.turns} style.rotate="{turns * 90}deg">
            "{turns + 1}"
          </span>
        }
      </div>
      <div class="unseen"><Portrait bird={game.bird(piece.cell)}/></div>
    </div>
    <p class="name">
      <small>
        if game.pair_has_missed() { "In your hand · tried" } else { "In your hand" }
        if game.is_ruled_out() { " · ruled out" }
      </small>
      <strong>{words.loose_piece(game, piece)}</strong>
    </p>
    <div class="buttons">
      <KeyButton order={:move(:hear_held)} aria-label="Listen to the piece in your hand">
        <Icon name={icons.ear}/>"Listen"
      </KeyButton>
      <KeyButton order={:move(:turn(:forward))} aria-label="Turn">"Turn"</KeyButton>
      <KeyButton order={:move(:keep_or_put_back)} aria-label={@keep_label}>{@keep_label}</KeyButton>
    </div>
  </div>
}

view Search(game: Game) {
  <div class="search">
    <p class="count">{words.candidates(game)}</p>
    <div class="buttons">
      <KeyButton order={:move(:next_candidate(:forward))} aria-label="Next candidate">
        "Next candidate"
      </KeyButton>
      <KeyButton order={:move(:rule_out)} aria-label="Rule out">"Rule out"</KeyButton>
      <KeyButton order={:move(:clear_marks)} aria-label="Clear marks">"Clear marks"</KeyButton>
    </div>
  </div>
}
