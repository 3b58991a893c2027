# Ice on the Lines

A word game in a web page. Freezing rain is falling as prefixes and suffixes, and five root words
hang from a power line. Steer each piece onto a word that it fits, and knock the word off at three
layers, before its weight snaps the wire. Ride out the gusts, and keep the town's lights on until
dawn.

It's written in Stet, whose pages are experimental. It has been tried only in Chromium.

    stet run --watch    # serves it on port 8080, and needs Node 22.15 or later
    stet test           # the page tests need Chromium, and --scripts needs Python too
    stet prove
    stet release        # writes the site to site/dist

**The smallest window** that it's made for is 260 × 443 upright, which is a phone zoomed to 150%, or
568 × 280 on its side. Those grow with the browser's font, so 24 px in place of 16 needs 390 × 664
upright. In any window that's at least as wide and as high as one of them, every figure and button is
whole, each gauge is under its own span, and a tap on the piece or a button acts on that alone.

## How to play

| To | Keys | Mouse | Finger |
|-|-|-|-|
| Steer | ← → | Move | Tap a span, or drag |
| Drop | ↓ | Click | Tap the span that the piece is over |
| Knock off a full word | ↑ | Click it, or its button | Tap it, or its button |
| Call the crew for a smaller word | ↑ | Click its button | Tap its button |
| Use the hook | H | Click the hook | Tap the hook |
| Pause | Esc | The pause button | The pause button |

A tap counts when the finger lifts, and a drag only steers. A held key acts once, unless it steers.
For 0.3 s after a move or a dialog, a press on the picture only steers, and for as long after a dialog
a press on the hook does nothing. In the night's report, point at a word to see how it peels, or use
Tab and ← →.

A piece starts below the figures and the toolbar, large enough to read, and is never wider than its
span. A tap on it drops it wherever it has got to, even just above a full word. The drizzle's hint
and the forecast are below the lowest that a word can hang, so they hide none of its letters.

There are three weathers. A drizzle shows what each piece would make, and its wire bears 40 kg.
Freezing rain has no hints, and 36 kg. An ice storm is faster, with 32 kg and two crew visits in
place of three. The word book lists every form that's accepted, in alphabetical order. The browser
remembers your best scores and the forms that you've built, but not a night that's under way.

## Gusts

- **When.** In every weather, a gust strikes on the hour from 8 pm to 5 am, just after that hour's
  piece has landed and scored. The first has a force of 4 kg, and each later one has 2 kg more. Each
  strikes one span, chosen at random, and never the same span twice running.
- **The forecast** comes six pieces ahead. It marks the span in the picture, and gives its number
  from the left, the force and the pieces to go. It belongs to the span, whatever word hangs there.
- **The strike.** For that moment, the gust adds its force to its span's strain, and half to each
  neighbor's. If any span is then past the limit, the one under most strain snaps, and the gust does
  nothing else. Exactly at the limit, a span holds. If the landing snapped the wire, no gust comes.
- **Riding it out.** If the wire holds, the gust blows the loose ice off its own span, and scores 20
  times its force for each layer of the word there. The word stays hanging, even if it's full.
- **Warnings.** Each gauge that the gust will reach shows what its strain would be if it struck now,
  with a warning sign if that's past the limit. When it's one piece away, the red warning and the
  drizzle's hint count the wind too.
- **The report** gives the gusts ridden out and their points. If one snapped the wire, it gives the
  ice and the wind on the span that broke, which for a neighbor is half the force.
- **Seeing it.** The wire swings, the loose ice flies and the wind howls, unless it's muted. With
  reduced motion the ice fades where it sat, and nothing swings, in a gust or at any other time: a
  wire takes a load without bouncing, and a snapped one hangs still. The caption gives the gust's
  score after what the piece made.

These must always hold:

- Every gust strikes just as it was forecast six pieces earlier, whatever the player does meanwhile.
  No other wind ever strikes.
- A span's load is always the sum of the pieces on it, and the wind never changes a word.
- The wire snaps only when some span is past the limit, from ice alone or with a gust as it strikes.

## The hook

- **Using it** hangs the falling piece on it, in any weather. If it was empty, a new piece comes,
  chosen as usual. Otherwise the piece that hung there falls in its place. Either one starts from the
  top, over the span that you were aiming at, and lands and scores like any other.
- **A piece that fits no word** stays on the hook, since it may fit again. It turns gray, and the hook
  says "No fit", to a screen reader too. If the hook is used then, that piece is thrown away and a new
  one comes. That's a use like any other, and the caption says what was thrown away.
- **It can't be used** again until a piece has landed, or while nothing is falling. It's then dimmed,
  and trying it changes only the caption, which says why. While the game is paused, H does nothing.
- **A piece on the hook** weighs nothing, stays there through gusts, knocks and crew visits, and
  scores nothing at dawn. Each night starts with the hook empty.
- **It's beside the caption,** or at the right edge on a phone that's on its side, so it hides nothing.
- **It isn't a landing,** so a night is still 72 landings, and no gust comes any nearer.

These must always hold:

- The hook holds one piece at most, and is used at most once between one landing and the next.
- Using the hook never changes a word, a load, the score, the clock, the crew visits or the forecast,
  even when it throws a piece away.
- Every falling piece fits at least one word when it appears, even if it comes off the hook.
- A piece leaves the hook only when the player uses it.

## Where the brief was silent

- **Is HAPPY a root?** Here the root is HAP, since UNHAPPINESS would otherwise have only two layers.
- **A piece that doesn't fit** leaves the word alone, and freezes to the wire as dead weight.
- **A piece weighs** 2 kg a letter. A span's strain is its own load and half of each neighbor's.
- **A word takes three layers at most,** which score 10, 20 and 30. Knocking it off scores 50 a
  letter, and clears the span.
- **Full words side by side fall together.** The score is multiplied by how many there are, and each
  extra one earns a crew visit. So it pays to leave a heavy word hanging.
- **The rain is kind, when a piece appears.** If any unfinished word can then still reach three
  layers, the piece helps one of them. A piece stays through a knock so long as it fits some word,
  and may then help none: the crew may have taken the word that it helped, or a new root may have
  been hung among dead ends. If the crew takes the only word that it fits, a new piece replaces it.
  A piece that comes off the hook is the player's choice, so it has to fit a word but needn't help it.
- **If nothing fits anywhere,** the rain waits for a span to be cleared. If none can be, the line
  has frozen and the night is lost.
- **If two spans tie** for the most strain past the limit, the one on the left snaps.
- **A night is 72 pieces.** At dawn, each spare crew visit scores 250.

## What's proved

These hold in every game, with any word families. The claims are in site/src/rules and
site/src/captions.stet, and they leave two gaps:

- They cover the game's rules, and not the page. That the page passes on your move, and shows the
  right words, figures and warnings, is only tested.
- A piece "fits" when the game accepts it. That it's accepted when the spelling has to change, as in
  HAPPINESS, is only tested.

**Words**

- **Only listed forms are accepted.** A word is always its bare root or a form that its family
  lists, and so was each step on the way.
- **A word with under three layers never refuses a piece** that makes a listed form with no change of
  spelling.
- **Every word peels back** through its layers to its exact root. What comes off each time is that
  layer's piece, in its own spelling or as IM, IL or IR for IN, EM for EN, IBLE for ABLE, ATION for
  ION or ATIVE for IVE. The only changes to undo are before a suffix: Y to I, a dropped E, a doubled
  letter, and the LE of USABLY and USABILITY.

**Pieces and weight**

- **The falling piece fits at least one word,** when it appears and all the way down. A new piece
  also helps an unfinished word toward three layers, if any can get there. One off the hook needn't.
- **A piece that lands** becomes the word's next layer if it fits, for 10, 20 or 30 points. Otherwise
  it's added to the span's loose ice, for none. Nothing else on the line changes unless a gust strikes.
- **A span's load is the sum of the pieces on it,** whether they fit or not. Its strain is that and
  half of each neighbor's.
- **A span gets the red warning** when the heaviest kind of piece would take it past the limit, and
  only then. That counts a gust that's one piece away. No span goes past the limit unwarned.

**Gusts**

- **Every gust strikes just as it was forecast.** It's forecast six pieces ahead, with the force given
  under "Gusts", and never for the same span twice running. Each landing brings it one nearer, and no
  knock changes it. It strikes after the sixth, unless that snapped the wire, and at no other time.
- **The strain that a gust would cause** is worked out rightly for its span and each neighbor, and
  isn't given for any other span.
- **A gust that's ridden out** takes all the loose ice off its own span and nothing off any other,
  and scores 20 times its force for each layer there. One that snaps the wire takes nothing and
  scores nothing. Neither changes a word or the crew visits.

**Knocks and the crew**

- **A full word can always be knocked off** while the night goes on. That clears the unbroken row of
  full words that it's in, and no other span. It pays 50 a letter, times the number of words, and a
  visit for each extra word. No full word is taken down in any other way.
- **The crew** comes for any span that has ice but no full word, while the night goes on and a visit
  is left. It clears that span alone, for one visit and no points. Visits never go below zero.
- **Neither adds weight,** or replaces a falling piece that still fits. A refusal changes nothing.

**The hook**

- **It can be used** whenever a piece is falling and it hasn't been used since the last landing,
  whatever hangs on it. Otherwise it refuses for a true reason, and nothing changes.
- **Using it** takes the falling piece. The one that it held falls if it fits some word, and is thrown
  away only if it fits none. Then, or if the hook was empty, a new one falls. That changes no word,
  load, score, clock, crew visit or forecast, and never ends the night.
- **Its piece** stays through every landing, gust and knock, and counts toward no load or score. A
  night starts with the hook empty.

**The end of the night**

- **The wire snaps** when a span's strain is past the limit, from ice alone or with a gust as it
  strikes, and at no other time. No span is under more strain than the one that snaps.
- **Dawn comes** once 72 pieces have landed, the wire has held and no full word is left, and no sooner.
- **The line freezes** only if nothing fits and no span can be cleared. Until the night ends, there's
  always a move to make.

**The rules and the captions never crash,** so long as memory doesn't run out, and a landing, a knock
or a use of the hook never hangs. So that no score can overflow, the build refuses a form of over 40
letters.

## What's only tested

- That a listed form is accepted when its spelling changes, as in HAPPINESS. The proofs would pass
  if all of those were refused, so tests build every form in families.txt from each of its parents,
  and check that every root can reach three layers.
- Reading that file, and which change of spelling a word gets.
- Which words are dead ends. The claims go one piece at a time, and a test checks every listed word
  against the full words that it leads to.
- That each word gets pieces equally often, the order of the roots, the clock, the speed of the fall
  and each weather's figures. A careful and a reckless player each play many whole nights, and the
  reckless one's loads, gusts, hook and score are checked against a plain model.
- That gusts pick each span about equally often, and which span of a tie snaps.
- The page: its controls, figures, forecast, gauges' warnings, captions' wording, hints, saved
  records and phone layout. Tests play to each of the three endings, and in several tabs at once.
  Others read the canvas's pixels for the sag, the falling piece, the forecast's mark, the flying ice,
  the snapped wire and the blackout.
- That nothing swings with reduced motion. Sparks still fly then, and words still fall.
- The hook on the page: that its piece starts from the top and keeps the aim, its dimming, its
  "No fit", its name for a screen reader, and that a pause or a held key doesn't use it. With a
  touch screen, it's at least 44 pixels each way, and clear of the picture, the caption and the gauges.
- That nothing is drawn over a new piece, that a tap on the piece drops it, that the hint hides no
  letter, and that no figure or button is off the screen or over another. The tests of the layout try
  the windows that site/src/player.tests lists, and test/large_font.py tries a 24 px font in one.
- That the points which rise from one span are never drawn over each other. Those of neighboring
  spans can be, as REVIEWS.md says.

Outside the rules, some things are checked only as the page runs, such as that a deck has five roots
and that a word can be split into tiles. A test splits every listed word.

No test listens to the sounds or judges the animations. The word lists were written by hand and not
checked against a dictionary, so they have some rare words, and lack some real ones. UNAGREEABLE and
UNEXPECTING count as misfits, while a piece may fit only a rare word such as REFLEXLY.

## The code

In site/src, rules/ is the game, with no vars or views. session.stet has the state, controls.stet
the input, paint/ the canvas and views/ the markup. To add a family, add a paragraph to
rules/families.txt, and `stet test` says if any of its forms can't be built.

The page uses Stet's look, dialog, shortcuts, tooltips, icons and data_table. It leaves out toasts,
since there's a message for every move and they'd pile up over the gauges. The word book isn't a
tree_view, since a form such as UNHAPPINESS has two parents, and a table can be searched.
