# Reviews

Each is as it was written. Of their bugs, only the first review's second is still open, and a hooked
piece that fits no word is now thrown away.

## 2027-01-09, at b549d4b

Two small bugs, both on phones or tablets. No wrong score, refused listed form, lost record or panic
was found.

### Bugs

**1. On a phone on its side, a tap on a new piece presses the toolbar.**

- Input: a 740 × 360 touch screen. Start a drizzle, tap span 5 to steer there, and about a second
  into the fall tap the middle of the piece, at (601, 43).
- Right answer: the piece drops. README.md says to drop by tapping the span that the piece is over,
  and that a drag steers. On an upright phone the same tap does drop it.
- What it did: the sound was muted, and nothing landed. At 844 × 390, a tap on the piece over span 4
  opened How to play. Over spans 1 to 3 a tap on the piece did nothing, and a drag from it on span 3
  didn't steer. Over span 1 the clock is also written across the piece, so "6:00" can't be read.
- The middle of a drizzle's first piece is out of reach for 0.8 s at 844 × 390, 1.9 s at 740 × 360
  and 2.8 s at 844 × 340. A tap lower down the span works.

**2. On an upright screen, the points for a row of full words are drawn over each other.**

- Input: a touch screen of 320 × 568, 390 × 664 or 768 × 1024. Knock off a row whose words each score
  1,000 or more, such as UNENJOYABLE, UNWILLINGLY and UNDENIABILITY on spans 3 to 5.
- Right answer: +1,650, +1,650 and +1,950, each readable. The hook's ticket asks that of two figures
  on one span, and these are the game's largest scores.
- What it did: each "+" covered part of the last 0 to its left, so that it read "+1,65C+1,65C+1,950".
  At 768 × 1024 the figures are 158 px wide and 147 px apart. The score itself was right.
- This was with DejaVu Sans as the system's font. Measured in Liberation Sans, they would fit.

### For the owner to decide

- **The hook can be tied up for most of a night.** README.md asks about this. In 60 simulated
  drizzles, a player who tried the hook on one turn in five found that its piece fitted no word on a
  third of their turns. In 16 of those nights that lasted 18 pieces or more in a row, and once for 67
  of the 72. The player can't empty the hook, so it may be no help before a gust.
- **Some real words are misfits.** UN on AGREEABLE or EXPECTING is refused, as README.md says, so it
  freezes to the wire as 4 kg of ice, while LY on REFLEX is accepted. Only a drizzle gives a hint.
- **A reload loses the night without asking.** The best score and the forms built are kept.
- **A finger can't see how a word peels in the report.** Neither a tap nor a long press showed it.
  README.md offers only pointing and the keys.

### What was tried

All of it was in Chromium, with no real phone or screen reader. The project's 169 tests pass.

- Sixteen nights on the built page, to dawn or a snap, in all three weathers and seven windows, by
  keys, mouse and touch. After each move the words, strains, score, visits, forecast, hook and hints
  matched a separate model, with its own spelling rules. That included rows, misfits, crew visits,
  gusts that snapped the wire, and refusals of the hook.
- Double clicks and taps on dialogs' buttons that lie over "Call crew", presses on a dialog's backdrop,
  a held Enter, repeated Escapes, Caps Lock, losing the focus, and turning the phone during a fall.
- Nights in two tabs at once, a worse night after a better one, reloads, and storage that was cut
  short, full or blocked.
- Searching the word book, and its count against the 1,093 forms in families.txt.

## 2027-01-09, a second review, at d23f356

This one looked where the first didn't, and found three more small bugs in how the game is drawn. No
wrong score, lost record or panic was found. The code is the same, so the two bugs above still stand.

### Bugs

**1. With larger text on an upright phone, the gauges and their buttons lie over each other.**

- Input: a 390 × 664 touch screen, with the browser's font size set to 24 px in place of 16. Play a
  drizzle until a gust is forecast and a full word has a smaller one to its right. Here those were
  NATIONALIZING and RESISTIBLE, on spans 3 and 4.
- Right answer: each strain can be read, and each button is whole and under its own span. The wind's
  ticket says that everything must be readable on a phone, and the strains are what a player goes by.
- What it did: each strain was written over the "kg" to its left, and so was each strain in the gust.
  Span 4's "Call crew" covered the right quarter of span 3's "Knock off". A tap there, at (185, 635),
  spent a visit and took down RESISTIBLE. Most of the pause button was off the screen.
- The same happened with the usual font at 260 × 443, which is that phone zoomed to 150%. At 125%, and
  with a 20 px font at 360 × 640, nothing overlapped.

**2. On an upright phone or tablet, the drizzle's hint hides the end of a heavy word.**

- Input: a 375 × 553 touch screen, in a drizzle. Leave full words hanging, and steer to one that's
  under 33 kg of strain. Here it was UNATTRACTIVENESS, on span 2.
- Right answer: the whole word can be read, with the hint below it, as it is on a lighter span.
- What it did: "Doesn't fit" covered the NESS, so the word read UNATTRACTIVE until the player steered
  away. A wider hint hides a neighbor's last tile too, and UNMANAGEABLY read "UN MANAGE AB".
- It was also seen at 768 × 1024 with 35 kg, and at 320 × 568 with 40 kg, but only on full words.

**3. With reduced motion, a wire that a gust snaps still swings.**

- Input: ask for reduced motion, at 1280 × 800. In a drizzle, load the forecast span to 39 kg as the
  8 pm piece lands, so that the 4 kg gust snaps it.
- Right answer: the broken wire doesn't swing. README.md says of a gust, "With reduced motion nothing
  swings", and the wind's ticket asks to respect that setting.
- What it did: the broken wire swung to and fro for about 2 s. The left half's loose end went 106 px
  one way, 42 px back, and 12 px the first way again.

### For the owner to decide

- **Should it be playable with a screen reader?** The hook and the forecast are named, but a gauge's
  red warning is only a color, and isn't in the accessibility tree. A new piece is named only in the
  picture's label, which isn't a live region.
- **In a light high-contrast theme,** a full word's gauge shows three empty diamonds, the gauges' bars
  are gone, and the mute and pause icons are black on the dark sky.
- **On a phone on its side, loose ice is hard to read.** Its letters are 4 px at 568 × 320 and 6 px at
  844 × 390, and "No fit" is 6 px and 9 px. The caption does say that the piece froze.
- **The word book finds nothing for a piece as the game writes it,** such as "-ness" or "un-", nor
  for How to play's own example, "happy + ness".

### What was tried

All of it was on the built page in Chromium, with no real phone, screen reader or other browser.

- Larger fonts, zoomed and split-screen windows, high contrast, reduced motion, and the accessibility
  tree. A muted game started no sound through landings, a gust and a snap.
- All 44 pages of the word book against families.txt, for order and layers, and odd searches. No
  piece turns a word into a form that only another family lists.
- Four drizzles to dawn in one tab, with the best score right after each and under 4 MB of heap, and
  a report of 22 words in small windows.
- 3,000 random keys, clicks, taps, waits and resizes, from 150 × 150 to 2,500 × 160. Nothing panicked,
  and no word or figure changed under a dialog.
- The keys after a clicked button is disabled or a dialog closes, Back to a night under way, and
  records from before the word book or with unknown forms.
- A processor six times slower, on which a storm's first piece still took 7 s to fall.
- The 68 tests of the rules and captions, which pass as JavaScript too (`stet test --js`).
