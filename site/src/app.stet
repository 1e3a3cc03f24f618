import ./play/keys
import ./sound/speaker { BrowserSpeaker, Speaker }
import ./views/workshop { Workshop }

with Speaker = BrowserSpeaker {}

view Page() {
  <div class="page dark" on.keydown={keys.press(event)}>
    <header class="masthead"><h1>"A Jigsaw for Listening"</h1></header>
    <main><Workshop/></main>
  </div>
}
