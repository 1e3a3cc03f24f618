// The screen on which a puzzle is played.
import ../play/session
import ../play/words
import ../rules/game { Game }
import ../sound/player
import ./bench { Bench }
import ./board { Board }
import ./controls { KeyButton }
import ./finale { Finale }
import ./message { MessageLine }
import ./staff { Staff }
import ./tray { Tray }

pub view Workshop() {
  game = session.game

  <div class="workshop" class.complete={game.is_complete()}>
    <div class="column">
      if game.pair() is some(pair) and game.held() is some(piece) {
        // In an application, a screen reader passes keys on to the page. play/focus.stet finds
        // this by its id.
        <div
          id="bench"
          class="bench"
          role="application"
          tabindex="0"
          autofocus
          aria-label="The bench"
          aria-describedby="message"
        >
          <Bench game={game} pair={pair} piece={piece}/>
        </div>
      } else {
        <Finale game={game}/>
      }
      <MessageLine/>
      if game.is_complete() { <TunePanel game={game}/> } else { <Tray game={game}/> }
    </div>
    <div class="column">
      <BoardPanel game={game}/>
      if not game.is_complete() { <TunePanel game={game}/> }
    </div>
  </div>
}

view BoardPanel(game: Game) {
  live singer = match player.sounding {
    some(:phrase(index, _)) => game.joins.get(index)?.held.cell
    else => none
  }

  <section class="panel" aria-labelledby="board-title">
    <header>
      <h2 id="board-title">"The board"</h2>
      <p class="progress">
        "{game.placed().size} of {game.grid().size()} pieces · {words.tally(game)}"
      </p>
    </header>
    <Board game={game} singer={@singer} on.choose={session.make(:choose_open_edge(value))}/>
    <div class="asks">
      <KeyButton order={:move(:ask_board)} class="ghost small" aria-label="Describe the board">
        "Describe the board"
      </KeyButton>
      <KeyButton order={:move(:ask_where)} class="ghost small" aria-label="Where am I?">
        "Where am I?"
      </KeyButton>
    </div>
  </section>
}

view TunePanel(game: Game) {
  <section class="panel" aria-labelledby="tune-title">
    <header>
      <h2 id="tune-title">"Your tune"</h2>
      if not game.is_complete() {
        <KeyButton order={:move(:hear_tune)} class="ghost small" aria-label="Play it so far">
          "Play it so far"
        </KeyButton>
      }
    </header>
    <Staff game={game}/>
  </section>
}
