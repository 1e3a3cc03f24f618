# A Jigsaw for Listening

A jigsaw that you solve by ear. Every edge is a short melody, in which bumps rise and hollows fall.
Find the piece that sings the open edge back upside down, and try the two together: a collision
buzzes, a gap flutters, and a fit is smooth. Each join puts a bird in the picture and adds a phrase
to a tune, which plays in full at the end. The shapes are hidden from everyone, so blind and sighted
friends play on equal terms, and a link gives a friend the very same pieces.

It's a web page that synthesizes its own sound, written in Stet. Stet's pages are experimental.

    stet run --watch    # serves it at http://127.0.0.1:8080, and needs Node 22.15 or later
    stet release        # writes the site to site/dist
    stet prove --thorough && stet test --thorough --scripts

## Playing

The first screen has four examples to hear, and puzzles of 4 to 16 pieces. The top left piece starts
on the board. There are buttons for a mouse or a finger too, and either can be dragged along an edge.

| Keys | |
|-|-|
| F, J, B | Hear the open edge, the piece in your hand, or both in turn |
| 1 to 9, comma, period | Run along the edge that you heard last, a step at a time |
| Left, Right, Up, Down | Pick up another piece, or turn this one |
| T | Try the two edges together |
| K, N | Keep a piece nearby, or pick up the next nearby one |
| E | Go to another open edge |
| H, L | Take a hint, or light the lamp, which shows the shapes and reads out their heights |
| W, D, M | Say where you are, describe the board, or play the tune so far |
| Escape, ? | Stop the sound, or show the help |

With a screen reader, the keys work while the bench has the focus. Under "Sound and speech", melodies
can be set to wait for it, or the page can read its messages aloud itself. Either way, a melody that
comes with a message waits for it, by 40 ms a character for a screen reader and 75 for the page's
voice. That includes a join's phrase and the finished tune. Escape or another move drops music that's
waiting, and a single step under a finger always sounds at once.

The focus follows a piece between the box and nearby. If a move removes what had the focus, or nothing
had it, it goes to the bench, or to the closing heading once the puzzle is complete. Otherwise it
stays where it is, even at the last join.

## The rules that it keeps

Proved:

- Two edges fit just when one is the exact reversed complement of the other. A try joins them if they
  fit, and otherwise only records the miss.
- In every puzzle, neighboring edges fit, and every false partner is out by at least the difficulty's
  margin. That's the heights of all its gaps and collisions added up, and is 7 for Gentle, 5 for Keen
  and 2 for Virtuoso. The maker's work is checked for this on every call, as is a saved puzzle.
- So a join always puts a piece in its right place, the right way up. No piece is lost or placed twice.
- Until the end, there's always an open edge whose partner is loose.
- In the notes that are written for an edge, a higher step has a higher pitch. In those for a try,
  there's a flutter at just the steps that gap, and a buzz at just those that collide.
- The tune has one phrase for each join, in order, which is given the heights of the joined edge.

Only tested:

- The maker succeeds for each of the 14,985 puzzles that can be chosen. The test makes them all.
- The keys and buttons reach those rules, and the page plays the right notes for them: the open
  edge in step with the held one, each phrase's melody, and the whole tune at the end.
- Every move is answered in words or in sound, and unjoined shapes aren't drawn unless the lamp is lit.
- A melody waits for its message, if that's been asked for, and no move leaves the page with nothing
  in focus. Both are tested on generated keys and pauses.
- The words, the drawings, saving, links, and two tabs at once.
- The sound itself. test/sound.py records the built page in Chromium, and measures pitch, roughness
  and clipping.

Not tried: a real screen reader, a real speech voice, a human ear, or any browser but Chromium.

## What was decided where the brief is silent

- The picture grows from one corner. Loose pieces join the board, and not each other.
- An edge on the rim is straight, and is never an open edge, so two straight edges can't be joined.
- Placing a piece is one join and one phrase, even if it closes two seams.
- A miss or a hint counts once, however often it's repeated. The score says if the lamp was ever lit.
- A try's verdict comes when its sound ends, or at once on the next key. If that try was a fit, the
  key does nothing else, since it was meant for a piece that's no longer in hand. If it missed and
  the key has no words of its own, as F hasn't, the verdict is the message that its melody waits for.
- One puzzle is saved in the browser, and every tab shows that one.

## The code

In site/src, rules/ has the edges, the maker and the game, and sound/ has the scores and the
synthesizer. play/ turns keys into moves and answers them, and views/ draws the page.

It uses Stet's look, icons, dialogs and shortcuts. It leaves out toasts, since every message goes to
one line that stays put and is read out once, and widgets/list_keys, since the arrows change the
saved game, where the rules' claims cover them, and don't move the focus.
