import widgets/dialog
import widgets/shortcuts
import ../play/keys
import ./lesson { Lesson }
import ./verdict { Verdict }

pub view Help(verdict: Text?, on.close) {
  <dialog.Dialog class="help" aria-labelledby="help-title" on.close={on.close()}>
    <div class="stack">
      <Verdict words={verdict}/>
      <header>
        <h2 id="help-title" tabindex="-1" autofocus={verdict is none}>"How to play"</h2>
        <button type="button" class="primary" on.click={on.close()}>"Close"</button>
      </header>
      <p>
        "The top left piece is on the board already. Listen to one of its open edges, then pick up "
        "and turn the loose pieces until one answers it, and try the two together. Listening is "
        "free, but tries are counted, and so are hints. A soft note before each edge gives its level."
      </p>
      <p>
        "To search the box, hear the wanted edge with A, and press S until you hear it again. S goes "
        "round the candidates, which are the edges that would put just a piece's straight sides on the "
        "rim, and haven't missed at this place. X marks one as ruled out here, and Shift+X clears those "
        "marks. None of that is counted, and a marked edge still joins if it fits."
      </p>
      <p>
        "If you slip, U takes back your last move, and each further U one more, as far as 50. It puts "
        "back the piece in hand, how the pieces are turned, what's nearby, the open edge and your marks. "
        "It passes over a miss or the lamp, leaves the score alone, and stops at your last join."
      </p>
      <h3>"Keys"</h3>
      <p>
        "The number keys run along the edge that you heard last, a step to a key. After a miss, they "
        "feel its gaps and collisions. With a screen reader, the keys work while the bench has the focus."
      </p>
      <p>
        "A key that types a letter from A to Z, a digit, a comma, a period or a question mark goes by "
        "what it types, and one that types any other character does what the key in its place does on "
        "a US keyboard."
      </p>
      <shortcuts.Sheet commands={keys.commands}/>
      <Lesson/>
    </div>
  </dialog.Dialog>
}
