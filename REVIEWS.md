# Reviews

## 2027-01-09, of 34ae286

Two small bugs, and none in the joins, the search, U or the save.

### What was tried

All of it was on the built page, in Chromium.

- Ten whole puzzles of every size and difficulty, in about 4,400 random keys and clicks, beside a
  separate model of the candidates, S, a try's verdict and U. They always agreed. The focus was never
  lost, and nothing overflowed at widths from 320 to 1280.
- U after a miss, a hint, the lamp and a join, during a try, and past 50 moves with 188 misses saved.
- Two tabs, a move in one while the other asks about giving up, the Back button, full storage, and
  saves that were cut short or edited.
- Double clicks and taps on buttons that change the screen, dragging along and off an edge, Caps Lock,
  keys behind the help, odd links and puzzle numbers, and the site in a folder.

Not tried: a real screen reader, voice or phone, or another browser.

### Bugs, worst first

1. **"New puzzle" during a try loses the verdict, unless the page's own voice is on.**
   - Input: Gentle no. 1, 4 pieces, with melodies played at once or set to wait for a screen reader.
     Press S, S and T, and click "New puzzle" before the try's sound ends.
   - Right: "Joined! Magpie lands in row 1, column 2. …" is shown, and given to a screen reader.
     README.md says that the buttons at the top "drop a join's music but not its words", and SPEC.md
     that every result is available without sight.
   - Seen: the join is made and saved, but its words never appear on the page. "Back to my puzzle"
     gives only the greeting, now at "Below Puffin". A miss (S and T) is counted without its verdict too.
   - Help has a milder form of this. The words are drawn behind the dialog as it opens, and aren't in
     Chromium's accessibility tree while it's open.
2. **Share's message can overflow a phone.**
   - Input: a phone 320 to 360 pixels wide whose browser refuses the clipboard, with the site at an
     address that has 45 characters and no hyphen before `?puzzle=`. Start Keen no. 42, 9 pieces, and
     press Share.
   - Right: the link wraps. TICKET.md and README.md both say that nothing overflows a phone.
   - Seen: "Send a friend this link, …" makes the page 376 pixels wide. At 36 characters it fits.

### For the owner to decide

README.md says that each of these is meant, but each could hurt a player.

- **U after a slip on H, L or T can undo an earlier move that was wanted, and there's no redo.** The
  ticket has U pass over only what "changes nothing in the game". It also passes over the lamp, a miss,
  and a hint for the piece that's already in hand, though all three change the score. In Gentle no. 1,
  4 pieces, S, X, H and U says "Taken back. Cardinal, edge 4." The X's mark is gone, the right edge is
  no longer in hand, and the hint still counts.
- **U doesn't take back a join,** though the ticket makes no exception. It says "Nothing to take back."
  During a try that fits, it says only "Joined! …". On the closing screen it stops the tune.
- **A try can be had for free.** Press T, hear or see all five steps, and reload before the last one
  ends. W then says "0 tries", so friends' scores are on trust.
- **A finished puzzle is replaced without a question.** Open a friend's link and press "Start listening",
  and the finished tune and score are gone for good.
- **A save that can't be read is set aside without a word.** With one that's cut short, the page opens
  on the first screen as if nothing had been played.
