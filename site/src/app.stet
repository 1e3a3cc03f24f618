import site
import widgets/dialog
import ./play/keys
import ./play/session
import ./play/sight { BrowserSight, Sight }
import ./play/visit
import ./sound/player
import ./sound/speaker { BrowserSpeaker, Speaker }
import ./views/controls { KeyButton }
import ./views/help { Help }
import ./views/home { Home }
import ./views/lesson
import ./views/sound_settings { SoundSettings }
import ./views/workshop { Workshop }

const config = site.Config { base: "./" }

with Speaker = BrowserSpeaker {}, Sight = BrowserSight {}

// No melody gets round the wait in `present`, but for the examples and samples, which have no
// words.
claim never uses session.show except [session.present, session.catch_up]
claim never uses Speaker.play except [player.play]

claim never uses player.play except [
  session.present,
  player.hush,
  player.drop_music,
  lesson.play_example,
  sound_settings.play_sample,
]

// No question gets round the page's voice.
claim never uses dialog.confirm except [visit.ask_to_give_up]

view Page() {
  // Over the first screen, a popup has cut no try short.
  live verdict = if visit.screen == :workshop { visit.verdict } else { none }

  <div class="page dark" on.keydown={keys.press(event)}>
    <Masthead/>
    <main>
      match visit.screen {
        :home => <Home/>
        :workshop => <Workshop/>
      }
    </main>
    if visit.popup == :help {
      <Help verdict={@verdict} on.close={visit.close_popup()}/>
    }
    if visit.popup == :sound {
      <SoundSettings verdict={@verdict} on.close={visit.close_popup()}/>
    }
    <dialog.ConfirmDialog/>
  </div>
}

view Masthead() {
  <header class="masthead">
    <h1>"A Jigsaw for Listening"</h1>
    if visit.screen == :workshop { <p>{session.game.puzzle.recipe.title()}</p> }
    <nav>
      if visit.screen == :workshop {
        <button type="button" class="ghost" on.click={visit.go_home()}>"New puzzle"</button>
        <button type="button" class="ghost" on.click={visit.share()}>"Share"</button>
      }
      <button type="button" class="ghost" on.click={visit.open(:sound)}>"Sound and speech"</button>
      <KeyButton order={:help} class="ghost" aria-label="Help">"Help"</KeyButton>
    </nav>
  </header>
}
