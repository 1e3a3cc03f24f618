# A Jigsaw for Listening

This web page is a jigsaw that you solve by ear. Every edge is a short melody, in which bumps rise
and hollows fall, and you look for the piece that sings the open edge back upside down. Each join
puts a bird in the picture and adds a phrase to a tune. The shapes are hidden from everyone, so
blind and sighted friends play on equal terms.

It's written in Stet, whose pages are experimental, and it synthesizes its own sound.

## Your first join

You need Stet, and Node 22.15 or later. Start the page from this folder:

    stet run --watch

1. Open <http://127.0.0.1:8080/?puzzle=four-gentle-1>. The first screen says "This link is for
   Gentle no. 1, 4 pieces." It also has four examples to hear, and offers puzzles of 4 to 16 pieces.
2. Click "Start listening". Puffin is on the board, and the loose pieces are in the box. On the
   bench, one of Puffin's open edges faces an edge of the piece that's in your hand.
3. Press F to hear the open edge, and then A to hear the edge that it wants.
4. Press S. The page says "1 of 3. Cardinal, edge 4.", and plays a melody that isn't the one you
   want.
5. Press S again. It says "2 of 3. Magpie, edge 4.", and this melody is the one that A played.
6. Press T to try the two edges together. They sound smooth, and the page then says "Joined! Magpie
   lands in row 1, column 2."

## The keys

| Keys | What they do |
|-|-|
| F, J, B | Hear the open edge, the piece in your hand, or both in turn |
| A | Hear the wanted edge |
| 1 to 9, comma, period | Run along the edge that you heard last, a step at a time |
| Left, Right, Up, Down | Pick up another piece, or turn this one |
| S, Shift+S | Go to the next candidate, or the previous one |
| X, Shift+X | Rule out the edge in hand and go on, or clear this place's marks |
| T | Try the two edges together |
| U | Take back your last move |
| K, N | Keep a piece nearby, or pick up the next nearby one |
| E, Shift+E | Go to the next open edge, or the previous one |
| H, L | Take a hint, or light the lamp |
| W, D, M | Say where you are, describe the board, or play the tune so far |
| Escape, ? | Stop the sound, or show the help |

There are buttons for a mouse or a finger too, and either can be dragged along an edge.

## What is proved, and what is only tested

**A rule below that begins with "Proved" holds for every input. The others are only tested,** apart
from two that say that they're checked as the page runs.

The proofs cover each rule by itself. That a key or a button uses the right rule, on the puzzle
that's showing, and does nothing more, is only tested. So is what a key does during a try. For
sound, the proofs cover which notes are asked for, and not what comes out of the speaker.

The tests play the page with generated keys, pauses and links, and in two tabs at once. They compare
the search and U with plain models, and all 14,985 puzzles with fixed checksums. Six scripts try the
built page in Chromium:

| Script in test/ | What it does |
|-|-|
| sound.py | Records the sound, and measures its pitch, roughness, clipping and timing |
| other_keyboards.py | Plays on Russian, French, Dvorak and random keyboards |
| messages.py, taps.py | Tap the page on many screens, by plan and at random, and look for each answer |
| large_text.py | Checks that no text is shrunk, cut off or overlapped on any screen or dialog |
| contrast.py | Measures pictures of every screen in both high-contrast themes |

It hasn't been tried with a human ear, a real screen reader, a real speech voice, a real phone, a
real keyboard other than a US one, or any browser but Chromium. So the wait for a screen reader is
only an estimate.

## The rules

### Pieces and score

- The top left piece starts on the board, and loose pieces join the board and not each other. An
  edge on the rim is straight and is never open, so two straight edges can't be joined.
- **Proved:** Two edges fit just when one is the exact reversed complement of the other. A try joins
  them if they fit. Otherwise it adds that miss, and changes nothing else.
- The maker's work is checked on every call, so in every puzzle neighboring edges fit, and every
  false partner is out by at least the difficulty's margin. That's its gaps and collisions added up,
  and is 7 for Gentle, 5 for Keen and 2 for Virtuoso. That the maker always succeeds is only tested.
- **Proved:** A join puts a piece in its right place, the right way up, against one that's on the
  board. It's one join even if it closes two seams, and no piece is lost or placed twice.
- **Proved:** Until the last piece is in, a hint and at most three turns lead to a join.
- **Proved:** Only a try adds a miss, and only a hint adds a hint. Each counts once, however often
  it's repeated. Each miss is a wrong pair that could have been tried, and each hint is a piece that
  began loose.
- **Proved:** No move, not even U, takes back a join, a miss or a hint, or forgets that the lamp was
  lit.
- The lamp shows the shapes and reads out their heights, and the score says if it was ever lit.
  Without it, nothing that's drawn or read out, even by the search, gives an unjoined shape away.
  The first screen's picture is of no puzzle that can be played.
- A score is on trust, since this is a game among friends. A try isn't counted if the page is
  reloaded before its sound ends, and starting the same puzzle again clears its misses, hints and
  lamp.

### Listening

- **Proved:** Every move has an answer, in words or in sound, and neither the move nor its answer
  can crash.
- **Proved:** Hearing, turning, picking up, a hint, the search and going to an open edge each play
  the edge that they're about, in full. A higher step has a higher pitch, and the two edges'
  melodies mirror each other just when they fit.
- **Proved:** A plays the edge that would fit, so its notes are J's just when that edge is in hand.
- The wanted edge has no strip on the bench, so it lights the open edge's steps as it plays.
- **Proved:** Touching a step plays that step, and comma and period never run off the edge. Which
  step a key or a finger lands on is only tested.
- **Proved:** A phrase's melody is the joined edge's heights in order, and then a note to land on. A
  join plays its own phrase, and the last plays the whole tune, which is one phrase for each join,
  in order.

### Trying two edges

- **Proved:** A try flutters at just the steps that gap, and buzzes at just those that collide, so
  only a fit is smooth. The words of a miss name just those steps, each under the right heading.
- The verdict comes when the try's sound ends, or at once on the next key, and no key calls a try
  off. Each step of a drag along an edge counts as a key, so a drag can cut a verdict short.
- After a fit, that key does nothing else, since it was meant for a piece that's gone. After a miss,
  its words begin "No fit." If it has none of its own, as F, J, B and A haven't, the whole verdict
  is its message.
- The buttons at the top always work. One that cuts a try short drops a join's music, but keeps the
  whole verdict. Share's message begins with it, and so does the screen or dialog that the others
  open. There it has the focus, so a screen reader reads it, and it's gone once you've left.
- No key, and no button at the top, keeps the page's voice from starting a verdict.

### Searching the box

- **Proved:** A loose piece's edge is a *candidate* just if, with the piece lying that way in the
  empty place, its straight edges are on the rim and its others aren't, it hasn't missed there, and
  you haven't ruled it out there. So misses and marks hold at that place's other open edges, and at
  no other place.
- The page calls an edge "tried", and counts a try, by the two edges alone and not by the place.
- **Proved:** The edge that fits is a candidate unless you've ruled it out. The candidates and their
  order depend only on where the open edge is, and on which edges are straight, have missed or are
  marked.
- **Proved:** S goes to the nearest candidate after the edge in hand, and Shift+S to the nearest
  before it, in Right's order of pieces and then by edges 1 to 4. They turn no other piece, and
  reach every candidate. With none left, they move nothing and play nothing.
- S says the candidate's position first. The bench shows how many there are, and W ends with that.
  With none left, Shift+S and X say what S does, and the search's buttons are never disabled.
- **Proved:** X marks the edge in hand just if that's a candidate. Shift+X clears this place's
  marks, and a hint clears the hinted piece's marks there. No other move but U changes a mark. That
  X then goes on as S does is only tested.
- **Proved:** A mark is only your opinion. It can't change your score or stop you from finishing,
  since a marked edge joins if it fits.
- The arrows, N and T reach a marked edge, which is shown and spoken as "ruled out". Marks are saved
  with the puzzle, and a fresh start clears them. A save from before there were marks opens with
  none.

### Taking back a slip

- **Proved:** U puts the bench back as it was before the last move that changed it: the piece in
  hand, how each piece is turned, what's nearby, the open edge and the marks. Each further U goes
  back one more change, as far as 50 or the last join.
- So it passes over listening, a miss, the lamp and a hint that moved nothing, and takes back what
  any other hint did to the bench. It isn't a move itself, and there's no redo.
- **Proved:** Its words begin "Taken back.", and it plays the open edge if that changed, and
  otherwise the edge in hand. If there's nothing that it can take back, it says "Nothing to take
  back.", and changes and plays nothing.
- The rest of its words are those of going to that open edge, or of picking up that piece.
- **Proved:** It changes nothing if another tab has left the game different from how this one did.
- It takes back only this tab's moves, and none from before another tab last changed the game. What
  it leaves is saved, but the moves aren't, so a reload or a fresh start forgets them.
- On the closing screen U has no button, but it answers, and that stops the tune as W does.

### Speech, focus and keyboards

- Under "Sound and speech", melodies can be set to wait for a screen reader, or the page can read
  its messages aloud in its own voice.
- **Proved,** if pages run as Stet says they do: A melody that comes with a message then waits for
  it, by 40 ms a character for a screen reader and 75 for the page's voice. That includes a join's
  phrase and the finished tune. The wait counts nothing else that a screen reader may be saying. A
  single step under a finger sounds at once.
- The examples and the settings' sample have no message, and play at once. Escape or another move
  drops music that's waiting.
- The page's voice also reads the question about giving up a puzzle, with the keys that answer it,
  and stops once you answer. It doesn't read buttons or the first screen, nor the greeting after a
  reload, when W says where you are.
- With a screen reader, the keys work while the bench has the focus. The closing screen has no
  bench, so a screen reader may keep M and Escape for itself. Both have buttons there, and the
  greeting names M's.
- The focus follows a piece between the box and nearby. If a move removes what had the focus, or
  nothing had it, it goes to the bench, or to the closing heading once the puzzle is complete.
  Otherwise it stays where it is, even at the last join.
- **Proved:** A key goes by what it types if that's a letter from A to Z, a digit, a comma, a period
  or a question mark, or if Ctrl, Alt or Meta is held.
- A key that types any other character does what the key in its place does on a US keyboard, with
  the same Shift. That leaves out combinations with AltGr, typing in the puzzle number, and an
  accent's dead key, which types nothing by itself.

### Seeing the page

- A new message is in sight however far you've scrolled, on screens from 320 by 568 up. If all of it
  can't be seen in its place under the bench, it's pinned to the top or the bottom of the screen,
  whichever leaves more room beside the button or edge that you're using. It doesn't move or hide
  that, or move the focus. A message that's too long for the room shows its beginning, and scrolls.
- A pinned message covers other things until you scroll the page, tap the message, or Tab to a
  button that's under it. The greeting is a message too, so on a phone it begins pinned over the
  bench's foot.
- Keeping a message in sight has two limits. A button can shift when the bench or the box changes
  height and the page can't scroll to make up for it, and pinning takes no account of pinch zoom.
- The bench and its message fit in 1280 by 800. Nothing scrolls sideways, at widths from 320 and
  with the browser's font at up to 32 pixels. Text keeps its size, so margins give way, labels and
  links wrap, an edge's numbers may take two rows, and on a narrow phone the finished tune has three
  bars to a row.
- In a high-contrast theme, light or dark, all text has a contrast of at least 4.5 to 1. The empty
  places, the birds' shadows and the tune take the theme's colors, and the lit Lamp button has them
  reversed.

### Saves, tabs and links

- One puzzle is saved in the browser, and every tab shows that one. A move in one tab stops the
  music in the others, even if it's waiting, but not their voice. A try that's under way there isn't
  counted. A tab that's on an older version of the page isn't catered for.
- A save is checked against the rules for pieces, joins, misses and hints each time that it's read.
  One that breaks them, or can't be read, is set aside without a word. One that's edited by hand can
  still lose a miss, or have other pieces than its link gives.
- An unfinished puzzle with any change, even picking up another piece, is replaced only after a
  question about that very game, even if another tab has saved it in the meantime. A finished puzzle
  is replaced without a question, and its tune goes with it.
- While a puzzle is showing, the page's address is its link, which Share copies. A link always gives
  the very same pieces, and opening one never changes the save.
- If the address has `puzzle=` and its value names no puzzle, even an empty value, the first screen
  says so, in a sentence that has the focus and is gone once you've left. The page doesn't guess
  what was meant, though a number may have zeros in front.

## The code

    stet prove --thorough && stet test --thorough --scripts    # checks everything
    stet release                                               # writes the site to site/dist

In site/src, rules/ has the edges, the maker, the game, the search and U's history, and sound/ has
the scores and the synthesizer. play/ turns keys into moves and answers them, in the sentences of
play/words.stet, and views/ draws the page. Tests are beside what they test, and share
helpers.tests. The scripts in test/ share test/helpers/.

The page uses Stet's look, icons, dialogs and shortcuts. It leaves out toasts, since every message
goes to one line that stays until the next, keeps clear of what's in use and is read out once. It
also leaves out widgets/list_keys, since the arrows change the saved game, where the rules' claims
cover them, and don't move the focus.
