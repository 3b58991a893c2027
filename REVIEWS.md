# Reviews

## 2027-01-09, at b549d4b

Two small bugs, both on phones or tablets. No wrong score, refused listed form, lost record or panic
was found.

### Bugs

**1. On a phone on its side, a tap on a new piece presses the toolbar.**

- Input: a 740 × 360 touch screen. Start a drizzle, tap span 5 to steer there, and about a second
  into the fall tap the middle of the piece, at (601, 43).
- Right answer: the piece drops. README.md says to drop by tapping the span that the piece is over,
  and that a drag steers. On an upright phone the same tap does drop it.
- What it did: the sound was muted, and nothing landed. At 844 × 390, a tap on the piece over span 4
  opened How to play. Over spans 1 to 3 a tap on the piece did nothing, and a drag from it on span 3
  didn't steer. Over span 1 the clock is also written across the piece, so "6:00" can't be read.
- The middle of a drizzle's first piece is out of reach for 0.8 s at 844 × 390, 1.9 s at 740 × 360
  and 2.8 s at 844 × 340. A tap lower down the span works.

**2. On an upright screen, the points for a row of full words are drawn over each other.**

- Input: a touch screen of 320 × 568, 390 × 664 or 768 × 1024. Knock off a row whose words each score
  1,000 or more, such as UNENJOYABLE, UNWILLINGLY and UNDENIABILITY on spans 3 to 5.
- Right answer: +1,650, +1,650 and +1,950, each readable. The hook's ticket asks that of two figures
  on one span, and these are the game's largest scores.
- What it did: each "+" covered part of the last 0 to its left, so that it read "+1,65C+1,65C+1,950".
  At 768 × 1024 the figures are 158 px wide and 147 px apart. The score itself was right.
- This was with DejaVu Sans as the system's font. Measured in Liberation Sans, they would fit.

### For the owner to decide

- **The hook can be tied up for most of a night.** README.md asks about this. In 60 simulated
  drizzles, a player who tried the hook on one turn in five found that its piece fitted no word on a
  third of their turns. In 16 of those nights that lasted 18 pieces or more in a row, and once for 67
  of the 72. The player can't empty the hook, so it may be no help before a gust.
- **Some real words are misfits.** UN on AGREEABLE or EXPECTING is refused, as README.md says, so it
  freezes to the wire as 4 kg of ice, while LY on REFLEX is accepted. Only a drizzle gives a hint.
- **A reload loses the night without asking.** The best score and the forms built are kept.
- **A finger can't see how a word peels in the report.** Neither a tap nor a long press showed it.
  README.md offers only pointing and the keys.

### What was tried

All of it was in Chromium, with no real phone or screen reader. The project's 169 tests pass.

- Sixteen nights on the built page, to dawn or a snap, in all three weathers and seven windows, by
  keys, mouse and touch. After each move the words, strains, score, visits, forecast, hook and hints
  matched a separate model, with its own spelling rules. That included rows, misfits, crew visits,
  gusts that snapped the wire, and refusals of the hook.
- Double clicks and taps on dialogs' buttons that lie over "Call crew", presses on a dialog's backdrop,
  a held Enter, repeated Escapes, Caps Lock, losing the focus, and turning the phone during a fall.
- Nights in two tabs at once, a worse night after a better one, reloads, and storage that was cut
  short, full or blocked.
- Searching the word book, and its count against the 1,093 forms in families.txt.
