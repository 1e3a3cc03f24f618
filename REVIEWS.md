# Reviews

## 2027-01-09, of 34ae286

Two small bugs, and none in the joins, the search, U or the save.

### What was tried

All of it was on the built page, in Chromium.

- Ten whole puzzles of every size and difficulty, in about 4,400 random keys and clicks, beside a
  separate model of the candidates, S, a try's verdict and U. They always agreed. The focus was never
  lost, and nothing overflowed at widths from 320 to 1280.
- U after a miss, a hint, the lamp and a join, during a try, and past 50 moves with 188 misses saved.
- Two tabs, a move in one while the other asks about giving up, the Back button, full storage, and
  saves that were cut short or edited.
- Double clicks and taps on buttons that change the screen, dragging along and off an edge, Caps Lock,
  keys behind the help, odd links and puzzle numbers, and the site in a folder.

Not tried: a real screen reader, voice or phone, or another browser.

### Bugs, worst first

1. **"New puzzle" during a try loses the verdict, unless the page's own voice is on.**
   - Input: Gentle no. 1, 4 pieces, with melodies played at once or set to wait for a screen reader.
     Press S, S and T, and click "New puzzle" before the try's sound ends.
   - Right: "Joined! Magpie lands in row 1, column 2. …" is shown, and given to a screen reader.
     README.md says that the buttons at the top "drop a join's music but not its words", and SPEC.md
     that every result is available without sight.
   - Seen: the join is made and saved, but its words never appear on the page. "Back to my puzzle"
     gives only the greeting, now at "Below Puffin". A miss (S and T) is counted without its verdict too.
   - Help has a milder form of this. The words are drawn behind the dialog as it opens, and aren't in
     Chromium's accessibility tree while it's open.
2. **Share's message can overflow a phone.**
   - Input: a phone 320 to 360 pixels wide whose browser refuses the clipboard, with the site at an
     address that has 45 characters and no hyphen before `?puzzle=`. Start Keen no. 42, 9 pieces, and
     press Share.
   - Right: the link wraps. TICKET.md and README.md both say that nothing overflows a phone.
   - Seen: "Send a friend this link, …" makes the page 376 pixels wide. At 36 characters it fits.

### For the owner to decide

README.md says that each of these is meant, but each could hurt a player.

- **U after a slip on H, L or T can undo an earlier move that was wanted, and there's no redo.** The
  ticket has U pass over only what "changes nothing in the game". It also passes over the lamp, a miss,
  and a hint for the piece that's already in hand, though all three change the score. In Gentle no. 1,
  4 pieces, S, X, H and U says "Taken back. Cardinal, edge 4." The X's mark is gone, the right edge is
  no longer in hand, and the hint still counts.
- **U doesn't take back a join,** though the ticket makes no exception. It says "Nothing to take back."
  During a try that fits, it says only "Joined! …". On the closing screen it stops the tune.
- **A try can be had for free.** Press T, hear or see all five steps, and reload before the last one
  ends. W then says "0 tries", so friends' scores are on trust.
- **A finished puzzle is replaced without a question.** Open a friend's link and press "Start listening",
  and the finished tune and score are gone for good.
- **A save that can't be read is set aside without a word.** With one that's cut short, the page opens
  on the first screen as if nothing had been played.

## 2027-01-09, a second look, of a761a07

Three small bugs, all in what's shown, and none in the sound, the puzzles or the save. The code hasn't
changed since the review above, so what that found is still open.

### What was tried

All of it was on the built page, in Chromium.

- All 14,985 puzzles, each started from the first screen. They match the tests' checksums, which come
  from native code, and a separate count found no false partner inside its margin.
- The notes of 72 random keys and three whole tunes, on the real audio clock at each pace, against the
  saved heights. The tunes were played in a hidden tab. Nothing was wrong or late, and nothing clipped.
- Minutes of steady play. The sound kept up at five keys a second or fewer. It had dropouts in one of
  two runs at six a second, and at twenty. With 853 misses saved, a key took about 60 ms at most.
- Forty saves from two older builds, a restart of the browser, refused and cleared storage, a frozen
  tab, a hidden one beside 4,200 keys, and leaving the page during a try.
- A finger on every step at three widths, a drag whose release is lost, Enter held on a button, the
  settings by keyboard, short screens, large text and high contrast.

Not tried: a real screen reader, voice, ear or phone, or another browser.

### Bugs, worst first

1. **On a phone, Share, "Where am I?" and "Describe the board" seem to do nothing.**
   - Input: a touch screen of 390 by 664, with the settings as they come. Start Gentle no. 1, 4 pieces,
     scroll to the top and tap Share. Then scroll down to the other two, and tap each.
   - Right: the answer can be seen. These three answer only in words, and README.md offers the buttons
     for a finger.
   - Seen: no text on the screen changes, and nothing sounds. Share's answer is about 190 pixels below
     the screen, and the other two's are above it. If the clipboard is refused, the link to send is out
     of sight too, so the player can't tell that nothing was copied. With 16 pieces, Share's and "Where
     am I?"'s answers are out of sight even at 390 by 844.
2. **Large text overflows a phone.**
   - Input: set the browser's font size to 24 pixels, open Virtuoso no. 999, 16 pieces, and open Help.
   - Right: it fits. TICKET.md and README.md both say that nothing overflows a phone.
   - Seen: the help scrolls sideways, by 20 pixels at a width of 390, 50 at 360 and 90 at 320. At 320
     the first screen is 34 too wide. With a font of 32 at 360, so are the bench and the settings, by 16.
3. **In a light high-contrast theme, the lit Lamp button can hardly be read.**
   - Input: forced colors with a white background. Start any puzzle, and press L.
   - Right: its label is as clear as the other buttons', which are black on white.
   - Seen: it's pale gold on white, a contrast of about 1.6 to 1. The board's empty places and the
     loose birds' shadows vanish too.

### For the owner to decide

- **The page's own voice is silent at two points where a player may depend on it.** After a reload, it
  doesn't say the greeting, even at the first key. And it doesn't read "Give up the puzzle that you're
  on?", so "Start listening" seems to do nothing. README.md promises only that it reads messages.
- **One drag along an edge during a try wipes out the verdict.** In Gentle no. 1, 4 pieces, press S, S
  and T, and run a finger along the lower edge. The first step gets "Joined! …", and the next stops the
  page's voice. With the lamp lit, the words on the screen become a step's height, on another piece.
  README.md has a key do nothing else after a fit, but each step of a drag counts as a new key.
- **A tab that's still on a build from before X drops every mark.** One move there saves the game
  without them, and the newer tab doesn't say so. This matters only if such a build was published.
