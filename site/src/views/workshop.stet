// The screen on which a puzzle is played.
import ../play/session
import ../play/words
import ./bench { Bench }
import ./board { Board }
import ./controls { KeyButton }
import ./tray { Tray }

pub view Workshop() {
  game = session.game

  <div class="workshop">
    <div class="work">
      // In an application, a screen reader passes keys on to the page, and doesn't use them itself.
      <div
        id="bench"
        class="bench"
        role="application"
        tabindex="0"
        autofocus
        aria-label="The bench"
      >
        if game.pair() is some(pair) and game.held() is some(piece) {
          <Bench game={game} pair={pair} piece={piece}/>
        }
      </div>
      <p class="message" role="status">
        <span key={session.message.number}>{session.message.words}</span>
      </p>
      <Tray game={game}/>
    </div>
    <section class="panel" aria-labelledby="board-title">
      <header>
        <h2 id="board-title">"The board"</h2>
        <p class="progress">
          "{game.placed().size} of {game.grid().size()} pieces · {words.tally(game)}"
        </p>
      </header>
      <Board
        game={game}
        is_lamp_lit={false}
        singer={none}
        on.choose={session.make(:choose_open_edge(value))}
      />
      <div class="asks">
        <KeyButton order={:move(:ask_board)} class="ghost small" aria-label="Describe the board">
          "Describe the board"
        </KeyButton>
        <KeyButton order={:move(:ask_where)} class="ghost small" aria-label="Where am I?">
          "Where am I?"
        </KeyButton>
      </div>
    </section>
  </div>
}
