import ./play/keys
import ./play/session
import ./sound/speaker { BrowserSpeaker, Speaker }
import ./views/board { Board }

with Speaker = BrowserSpeaker {}

view Page() {
  <main class="flow dark" on.keydown={keys.press(event)}>
    <h1>"A Jigsaw for Listening"</h1>
    <p class="message" role="status">
      <span key={session.message.number}>{session.message.words}</span>
    </p>
    <Board
      game={session.game}
      is_lamp_lit={false}
      singer={none}
      on.choose={session.make(:choose_open_edge(value))}
    />
  </main>
}
