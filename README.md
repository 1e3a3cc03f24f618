# A Jigsaw for Listening

A jigsaw that you solve by ear. Every edge is a short melody, in which bumps rise and hollows fall.
Find the piece that sings the open edge back upside down, and try the two together: a collision
buzzes, a gap flutters, and a fit is smooth. Each join puts a bird in the picture and adds a phrase
to a tune, which plays in full at the end. The shapes are hidden from everyone, so blind and sighted
friends play on equal terms, and a link gives a friend the very same pieces.

It's a web page that synthesizes its own sound, written in Stet. Stet's pages are experimental.

    stet run --watch    # serves it at http://127.0.0.1:8080, and needs Node 22.15 or later
    stet release        # writes the site to site/dist
    stet prove --thorough && stet test --thorough --scripts

## Playing

The first screen has four examples to hear, and puzzles of 4 to 16 pieces. The top left piece starts
on the board. There are buttons for a mouse or a finger too, and either can be dragged along an edge.

| Keys | |
|-|-|
| F, J, B | Hear the open edge, the piece in your hand, or both in turn |
| A | Hear the wanted edge, which is what J would play with the right edge in hand |
| 1 to 9, comma, period | Run along the edge that you heard last, a step at a time |
| Left, Right, Up, Down | Pick up another piece, or turn this one |
| S, Shift+S | Go to the next candidate, or the previous one |
| X, Shift+X | Rule out the edge in hand and go to the next candidate, or clear this place's marks |
| T | Try the two edges together |
| U | Take back your last move |
| K, N | Keep a piece nearby, or pick up the next nearby one |
| E, Shift+E | Go to the next open edge, or the previous one |
| H, L | Take a hint, or light the lamp, which shows the shapes and reads out their heights |
| W, D, M | Say where you are, describe the board, or play the tune so far |
| Escape, ? | Stop the sound, or show the help |

A key that types a letter from A to Z, a digit, a comma, a period or a question mark goes by what it
types. One that types any other character does what the key in its place does on a US keyboard, with
the same Shift. That leaves out combinations with Ctrl, Alt, AltGr or Meta, typing in the puzzle
number, and an accent's dead key, which types nothing by itself.

With a screen reader, the keys work while the bench has the focus. Under "Sound and speech", melodies
can be set to wait for it, or the page can read its messages aloud itself. Either way, a melody that
comes with a message waits for it, by 40 ms a character for a screen reader and 75 for the page's
voice. That includes a join's phrase and the finished tune. Escape or another move drops music that's
waiting, even a move in another tab. A single step under a finger always sounds at once.

The page's voice also reads the question about giving up a puzzle, with the keys that answer it, and
stops once you answer. But it isn't a screen reader. It doesn't read buttons or the first screen, nor
the greeting after a reload, when W says where you are.

The focus follows a piece between the box and nearby. If a move removes what had the focus, or nothing
had it, it goes to the bench, or to the closing heading once the puzzle is complete. Otherwise it
stays where it is, even at the last join.

### Seeing what the page says

- A new message is in sight however far you've scrolled, on screens from 320 by 568 up. If all of it
  can't be seen in its place under the bench, it's pinned to the top or the bottom of the screen,
  whichever leaves more room beside the button or edge that you're using. It doesn't move that, or the
  focus. A message that's too long for the room shows its beginning, and scrolls. It goes back to its
  place when you next scroll the page, tap the message, or Tab to a button that's under it.
- That has two limits. A button can shift when the bench or the box changes height and the page can't
  scroll to make up for it, and pinning takes no account of pinch zoom.
- If "New puzzle", Help or "Sound and speech" cuts a try short, the screen or dialog that opens begins
  with the whole verdict. That has the focus, so a screen reader reads it, and it's gone once you've
  left.
- Nothing scrolls sideways, at widths from 320 and with the browser's font at up to 32 pixels. Text
  keeps its size, so margins give way, labels and links wrap, and an edge's numbers may take two rows.
- In a high-contrast theme, light or dark, all text has a contrast of at least 4.5 to 1. The empty
  places, the birds' shadows and the tune take the theme's colors, and the lit Lamp button has them
  reversed.

### Searching the box

Hear the wanted edge with A, and press S until you hear it again. X sets aside an edge that isn't it.
None of this adds to the score.

- A loose piece's edge is a **candidate** for the open edge if, with the piece lying that way in the
  empty place, its straight edges are on the rim and its others aren't, it hasn't missed there, and
  you haven't ruled it out there. The bench shows how many there are, and W ends with that.
- Misses and marks count for the place and the way that the piece lies. So they hold at that place's
  other open edges, and at no other place. "Tried" and the count of tries still go by the two edges.
- S goes round in Right's order of pieces, and then by edges 1 to 4. It picks up and turns that piece
  alone, and says its position first. With no candidates left, it moves nothing and plays nothing.
- X marks the edge in hand if that's a candidate, and then does what S does. Shift+X clears this
  place's marks but not its misses, and a hint clears the hinted piece's marks there.
- A mark is only your opinion. The arrows, N and T still reach a marked edge, which is shown and
  spoken as "ruled out", and it joins if it fits.
- Marks are saved with the puzzle, and a fresh start clears them. An older save opens with none.

Three things always hold. The edge that fits is a candidate unless you've ruled it out, and S reaches
every candidate. The search depends on no unjoined shape beyond which edges are straight, unless the
lamp is lit. And no mark can stop you from finishing, or change your score.

### Taking back a slip

U puts the bench back as it was just before your last move: the piece in hand, how each piece is
turned, what's nearby, the open edge and the marks. Each further U goes back one more, as far as 50.

- It says "Taken back.", and then answers as picking up the piece that's now in hand does. If it
  changed the open edge, it answers as going to that edge does instead.
- It passes over whatever changed nothing, such as listening. It isn't a move itself, and there's no
  redo. What it leaves is saved, but the moves aren't, so a reload or a fresh start forgets them.
- It never changes the score or the board. It passes over a miss and the lamp, which leave those five
  things alone, and over a hint that moved nothing. It takes back what any other hint did to the bench,
  but the hint still counts. A join is for good, so U goes back no further than the last one.
- It takes back only this tab's moves, and none from before another tab last changed the game.
- When there's nothing that it can take back, it changes nothing, plays nothing, and says "Nothing to
  take back." It says that on the closing screen too.

Two things always hold. Once U has taken back a move, the bench is just as it was before that move.
And U always says in words what it did.

## The rules that it keeps

The proofs cover each rule by itself. That a key or a button uses the right rule, on the puzzle that's
showing, and does nothing more, is only tested. So is what a key does during a try, when the verdict
comes first and may be shortened, or may take the key's place. For sound, the proofs cover which notes
are asked for, and not what comes out of the speaker.

Proved, of the pieces and the game:

- Two edges fit just when one is the exact reversed complement of the other. A try joins them if they
  fit. Otherwise it adds that one miss, unless that's been counted already, and changes nothing else.
- In every puzzle, neighboring edges fit, and every false partner is out by at least the difficulty's
  margin. That's the heights of all its gaps and collisions added up, and is 7 for Gentle, 5 for Keen
  and 2 for Virtuoso. This holds because the maker's work is checked for it on every call.
- So a join always puts a piece in its right place, the right way up, against one that's on the board.
  No piece is lost or placed twice.
- No game is a dead end. Until the last piece is in, a hint and at most three turns lead to a join.
- A game holds no miss or hint twice. Each miss is a wrong pair that could have been tried, and each
  hint is a piece that began loose. Only a try adds a miss, and only a hint adds a hint. No move takes
  either back, or undoes a join, or forgets that the lamp was lit.

Proved, of the search:

- The candidates are just the edges that the rule above gives, in order. The edge that fits is one of
  them, unless the player has ruled out that way of lying in that place.
- S goes to the nearest candidate after the edge in hand, and Shift+S to the nearest before it. They
  turn no other piece, and leave the candidates as they were, so S reaches every one.
- The candidates give no answer away. They and their order depend only on where the open edge is, and
  on which edges are straight, have missed or are marked. That the words give no more away is only
  tested.
- Apart from what U puts back, only X adds a mark, and just for a candidate in hand. Only Shift+X and
  a hint take marks away, and just those that the rules above give. A, S, X and Shift+X leave the score
  alone, and what's proved of a try and of dead ends holds whatever is marked.

Proved, of taking back:

- After any move that changed the bench, other than a join, U puts the bench back as it was. Each
  further U goes back one more change, as far as 50 or the last join. That the page remembers every
  move, and forgets them at a reload or a fresh start, is only tested.
- U leaves the joins, the misses, the hints and the lamp as they are. It changes nothing if another tab
  has left the game different from how this one did.
- If U takes back a move, its words begin "Taken back.", and it plays the open edge if that changed,
  and otherwise the edge in hand. If not, it says "Nothing to take back.", and changes and plays
  nothing. The words after "Taken back." are only tested.

Proved, of the sounds and words that answer a move:

- Every move has an answer, in words or in sound. Neither the move nor its answer can crash.
- Hearing, turning, picking up, a hint and going to an open edge each play the edge that they're
  about, in full. A higher step has a higher pitch, and the two edges' melodies mirror each other just
  when they fit.
- Touching a step plays that step, and comma and period never run off the edge. Which step a key or a
  finger lands on is only tested.
- A plays the edge that would fit, and its notes are J's just when that edge is in hand. S and X play
  the candidate that they leave in hand, and nothing if there's none.
- A try flutters at just the steps that gap, and buzzes at just those that collide, so only a fit is
  smooth. The words of a miss name just those steps, each under the right heading.
- A phrase's melody is the joined edge's heights in order, and then a note to land on. A join plays its
  own phrase, and the last plays the whole tune, which is one phrase for each join, in order.
- With a speech setting, a melody that comes with a message waits for it, by 40 or 75 ms a character.
  The examples and the settings' sample have no message, and play at once. This proof assumes that
  pages run as Stet says they do, and they're experimental.

Proved, of the keyboard:

- A key isn't taken for the one in its US place if Ctrl, Alt or Meta is held, or if it types a letter
  from A to Z, a digit, a comma, a period or a question mark. What the other keys are taken for is
  only tested, and so is AltGr.

Checked as the page runs:

- A save is checked against the rules of the pieces and the game as it's read, and one that breaks them
  is set aside. That doesn't show that its pieces are the ones that its link gives, or that no miss has
  been taken out of it by hand.

Only tested:

- The maker succeeds for each of the 14,985 puzzles that can be chosen, and each link gives the pieces
  that it always has. The tests make them all, and compare them with fixed checksums.
- The keys and buttons reach those rules, the edges that sound are those on the bench, and the score
  that's shown counts each try once. Those are tested on generated keys and pauses too, as are the
  wait for a message and that no move leaves the page with nothing in focus.
- The search's words, and that X goes on as S does. Generated games are compared with a plain model
  of the search, and played beside a twin that has the same straight edges and other answers.
- U goes back through the benches that a player had, on generated games and on generated keys with a
  second tab playing too.
- The bench and its message fit in 1280 by 800. Every screen and dialog fits at widths from 320 and
  fonts up to 32 pixels, and test/large_text.py checks that no text is shrunk, cut off or overlapped.
- A new message is in sight, and neither moves nor hides what was tapped. test/taps.py taps buttons
  and edges at random in Chromium, on screens of many sizes.
- Text, the empty places, the shadows and the tune show in high contrast. test/contrast.py measures
  pictures of every screen in Chromium's light and dark themes.
- Other keyboards play as a US one does. test/other_keyboards.py presses Russian, French and Dvorak keys in
  Chromium, and every key of keyboards that are drawn at random.
- Escape or another move drops music that's waiting. No key, and no button at the top of the page,
  keeps the page's voice from starting a try's verdict. After any of those buttons, the whole verdict
  is on the screen or dialog that's in front, where it has the focus or is the message.
- An unfinished puzzle that's been played is replaced only after a question about that very game,
  even if another tab has saved it in the meantime. The page's voice reads that question until it's
  answered.
- Unless the lamp is lit, the page doesn't draw or read out an unjoined shape. Two puzzles that differ
  in their shapes are played side by side, and have to look and read alike. The first screen's
  picture is of no puzzle that can be played.
- A link opens the puzzle that it names, or says that it names none, and leaves the save alone. That's
  tested on generated links that are cut short, or have lost or gained a character.
- The other words, the drawings, saving, sharing, and two tabs at once.
- The sound itself. test/sound.py records the built page in Chromium, and measures pitch, roughness
  and clipping. Under both speech settings, it hears that waiting music starts on time and that
  dropped music stays silent, and reads what the browser's voice is given to say.

Not tried: a real screen reader, a real speech voice, a human ear, a real phone, a real keyboard with
another layout, or any browser but Chromium. So the wait for a screen reader is only an estimate.

## What was decided where the brief is silent

- The picture grows from one corner. Loose pieces join the board, and not each other.
- An edge on the rim is straight, and is never an open edge, so two straight edges can't be joined.
- Placing a piece is one join and one phrase, even if it closes two seams.
- A miss or a hint counts once, however often it's repeated. The score says if the lamp was ever lit.
- A score is on trust, since this is a game among friends. A try isn't counted if the page is reloaded,
  or another tab moves, before its sound ends. Starting the same puzzle again clears its misses, hints
  and lamp. A save that's edited by hand can lose a miss, or have other pieces than its link gives.
- A try's verdict comes when its sound ends, or at once on the next key. If that try was a fit, the
  key does nothing else, since it was meant for a piece that's no longer in hand. If it missed and
  the key has no words of its own, as F, J, B and A haven't, the verdict is the message that its
  melody waits for. Otherwise it's shortened to "No fit." Help and the other buttons at the top always
  work, and drop a join's music but not its words.
- Each step of a drag along an edge counts as a key, so a drag can cut a verdict short.
- The greeting is a message like any other, so on a phone it begins pinned over the bench's foot.
- The wanted edge has no strip on the bench, so it lights the open edge's steps as it plays.
- With no candidates left, Shift+S and X say what S does. The search's buttons are never disabled.
- U during a try is like any other key. It can't call the try off, and after a fit it does nothing else.
- On the closing screen, U has no button, and its answer stops the tune as W's does.
- A melody's wait counts only the message, and nothing else that a screen reader may be saying.
- The last join leaves the focus on a button that's still there.
- The closing screen has no bench, so a screen reader may keep M and Escape for itself. Both have
  buttons there, and the greeting names M's.
- Any change makes a puzzle worth asking about before it's replaced, even picking up another piece.
  A finished puzzle is replaced without a question, and its tune goes with it.
- One puzzle is saved in the browser, and every tab shows that one. A move in one tab stops the music
  in the others, and drops a try that's under way there, but leaves their voice alone. While a puzzle
  is showing, the page's address is its link.
- A save that can't be read is set aside without a word. A tab that's on an older version of the page
  isn't catered for.
- If the address has `puzzle=` and its value names no puzzle, even an empty value, the first screen
  says so, in a sentence that has the focus and is gone once the player has left. The page doesn't
  guess what was meant, though a number may have zeros in front. Opening a link never changes the save.

## The code

In site/src, rules/ has the edges, the maker, the game, the search and U's history, and sound/ has the
scores and the synthesizer. play/ turns keys into moves and answers them, and views/ draws the page.

It uses Stet's look, icons, dialogs and shortcuts. It leaves out toasts, since every message goes to
one line that stays until the next, keeps clear of what's in use and is read out once. It also leaves
out widgets/list_keys, since the arrows change the saved game, where the rules' claims cover them, and
don't move the focus.
