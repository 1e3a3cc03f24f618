// The loose pieces: those that are kept nearby, and the rest in the box.
import widgets/shortcuts { KeyCaps }
import ../play/session
import ../play/words
import ../rules/game { Game }
import ./bird_art { Portrait }

pub view Tray(game: Game) {
  <div class="tray">
    <section class="panel" aria-labelledby="box-title">
      <header>
        <h2 id="box-title">"In the box"</h2>
        <p class="keys"><KeyCaps keys="left"/><KeyCaps keys="right"/>"pick up"</p>
      </header>
      <Pieces game={game} are_nearby={false}>"The box is empty."</Pieces>
    </section>
    <section class="panel nearby" aria-labelledby="nearby-title">
      <header>
        <h2 id="nearby-title">"Nearby"</h2>
        <p class="keys"><KeyCaps keys="n"/>"pick up"</p>
      </header>
      <Pieces game={game} are_nearby={true}>"Keep a promising piece here, to come back to."</Pieces>
    </section>
  </div>
}

// The children are shown when there are no such pieces.
view Pieces(game: Game, are_nearby: Bool, children: view()) {
  pieces = game.loose.filter(piece => piece.is_nearby == are_nearby)

  if pieces.is_empty() {
    <p class="none">children()</p>
  } else {
    <ul>
      for piece in pieces {
        <li>
          // The id is the same in both lists, so the focus follows a piece from one to the other.
          <button
            id="piece-{game.bird(piece.cell).name}"
            type="button"
            class="plain tile"
            aria-label={words.loose_piece(game, piece)}
            aria-current={if game.held()?.cell == piece.cell { "true" }}
            on.click={session.make(:pick_up(piece.cell))}
          >
            <span class="unseen"><Portrait bird={game.bird(piece.cell)}/></span>
            {game.bird(piece.cell).title}
          </button>
        </li>
      }
    </ul>
  }
}
