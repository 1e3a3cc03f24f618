// The dialog for the pace, the volume and speech. Each change plays a sample of itself.
import widgets/dialog
import ../play/words
import ../sound/player
import ../sound/preferences { Narration, Volume }
import ../sound/score { Pace, trace }
import ./controls { Choice }
import ./verdict { Verdict }

pub view SoundSettings(verdict: Text?, on.close) {
  live chosen = preferences.chosen

  <dialog.Dialog aria-labelledby="sound-title" on.close={on.close()}>
    <div class="stack">
      <Verdict words={verdict}/>
      <h2 id="sound-title">"Sound and speech"</h2>
      <fieldset>
        <legend>"Pace of an edge"</legend>
        <div class="choices">
          for pace in Pace.all {
            <Choice group="pace" is_chosen={pace == @chosen.pace} on.choose={choose_pace(pace)}>
              {pace.title}
            </Choice>
          }
        </div>
      </fieldset>
      <label>
        "Volume of the tones"
        <input
          type="range"
          min="10"
          max="100"
          step="10"
          value={@chosen.volume}
          on.change={choose_volume(value)}
        />
      </label>
      <fieldset>
        <legend>"Messages"</legend>
        for narration in Narration.all {
          <label>
            <input
              type="radio"
              name="narration"
              checked={narration == @chosen.narration}
              on.change={choose_narration(narration)}
            />
            {narration.title}
          </label>
        }
      </fieldset>
      <button type="button" class="primary" on.click={on.close()}>"Done"</button>
    </div>
  </dialog.Dialog>
}

fn choose_pace(pace: Pace) {
  preferences.set_pace(pace)
  play_sample()
}

fn choose_volume(volume: Volume) {
  preferences.set_volume(volume)
  play_sample()
}

fn choose_narration(narration: Narration) {
  preferences.set_narration(narration)
  player.speak(words.voice_sample)
}

fn play_sample() {
  player.play(trace([0, 2, 4, -1, -3], :held, preferences.chosen.pace))
}
