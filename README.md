# Ice on the Lines

Ice on the Lines is a word game in a web page. Freezing rain is falling as prefixes and suffixes,
and five root words hang from a power line, one on each span. You steer each piece onto a word that
it fits, and knock the word off at three layers, before its weight snaps the wire. If the wire lasts
through the night's gusts, the town's lights stay on until dawn.

## Start a game

The game is written in Stet. With `stet` and Node 22.15 or later installed, run this at the top of a
fresh checkout:

    stet run --watch

Open http://127.0.0.1:8080 and press **Play Drizzle**. Steer with ← and →, drop the piece with ↓,
and knock off a full word with ↑.

## One word, from root to knock

Say that HAP hangs on the middle span, and the rest of the line is bare. A root weighs nothing.

| You drop | The word becomes | The piece weighs | The span bears | Each neighbor bears | You score |
|-|-|-|-|-|-|
| -Y | HAPPY | 2 kg | 2 kg | 1 kg | 10 |
| UN- | UNHAPPY | 4 kg | 6 kg | 3 kg | 20 |
| -NESS | UNHAPPINESS | 8 kg | 14 kg | 7 kg | 30 |

The word is now full, so you press ↑. It peels back to UNHAPPY, HAPPY and HAP as it falls, and its
11 letters score 550, which makes 610 in all. The span is clear, and a new root is hung there.

The root is HAP and not HAPPY, since UNHAPPINESS would otherwise have only two layers.

## The rules

### The weather

You begin each night by choosing its weather. A night runs from 6 pm to 6 am, and each piece that
lands moves the clock on by ten minutes, so there are 72 of them. By dawn they fall twice as fast.

| Weather | A span's limit | Crew visits | The first piece falls for | Hints |
|-|-|-|-|-|
| Drizzle | 40 kg | 3 | 14 seconds | A hint says what the piece would do where it's aimed |
| Freezing rain | 36 kg | 3 | 12 seconds | None |
| Ice storm | 32 kg | 2 | 7 seconds | None |

### The controls

| To | Keys | Mouse | Finger |
|-|-|-|-|
| Steer | ← → | Move | Tap a span, or drag |
| Drop | ↓ | Click | Tap the span that the piece is over |
| Knock off a full word | ↑ | Click it, or its button | Tap it, or its button |
| Call the crew for a smaller word | ↑ | Click its button | Tap its button |
| Use the hook | H | Click the hook | Tap the hook |
| Pause | Esc | Click the pause button | Tap the pause button |

- A tap counts when the finger lifts, and a drag only steers. A tap on the piece drops it wherever
  it has got to, even just above a full word.
- A held key acts once, unless it steers.
- Three things wait for 0.3 seconds, so that a double press makes one move. A new piece can't be
  dropped. After a move or a dialog, a press on the picture only steers. After a dialog, a press on
  the hook does nothing.
- The game waits while a dialog is open, and its keys, such as H, do nothing then.
- A move that's refused changes only the caption under the picture.

### Words

- A piece fits a word if the two make a listed form. The word book lists them all, in alphabetical
  order.
- A piece that fits becomes the word's next layer. The layers score 10, 20 and 30, and a word with
  three is full and takes no more.
- The spelling adjusts itself. IN can become IM, IL or IR, EN can become EM, ABLE can become IBLE,
  ION can become ATION, and IVE can become ATIVE. Before a suffix, a word can turn Y to I, drop an
  E, double its last letter, or change its LE as USABLY and USABILITY do.
- A piece that doesn't fit leaves the word alone, scores nothing, and freezes to the wire as loose
  ice.
- A word that can't reach three layers is a dead end. If any unfinished word can still get there, a
  new piece helps one of them, and each is equally likely to be picked.
- If no piece would fit anywhere, the rain waits for you to clear a span.

### Weight

- A piece weighs 2 kg a letter, as it's spelled while it falls.
- A span's strain is its own load and half of each neighbor's. Its gauge shows that under the
  picture.
- A span turns red when the heaviest kind of piece would take its strain past the limit.

### Clearing a span

Clearing a span takes down its word and its loose ice, and hangs the next root there.

- You can knock off a full word at any time until the night ends, and it scores 50 a letter.
- Full words that are side by side fall together. Their score is multiplied by how many there are,
  and each extra one earns a crew visit. So it pays to leave a heavy word hanging.
- The crew clears any other span that has a layer or loose ice, for one visit and no points. It
  doesn't come if you have no visits left.
- The falling piece stays so long as it still fits some word, even if it now helps none. Otherwise a
  new piece replaces it.

### The hook

The hook puts a piece by for later, in any weather. It's empty at the start of each night.

- Using the hook hangs the falling piece on it. The piece that hung there falls in its place, even
  if it helps no word, and if there was none, a new piece comes. Either one starts from the top,
  over the span that you were aiming at, and lands and scores like any other.
- A piece on the hook weighs nothing, and scores nothing at dawn.
- While that piece fits no word, it turns gray and the hook says "No fit", to a screen reader too.
  It may fit again later. If you use the hook before then, the piece is thrown away, a new one
  comes, and the caption says what was thrown away. That counts as a use like any other.
- The hook is dimmed from each use until the next landing, and while nothing is falling. If you try
  it then, the caption says why it can't be used.

### Gusts

In every weather, a gust strikes on each hour from 8 pm to 5 am, just after that hour's piece has
landed and scored, unless that piece snapped the wire. The first has a force of 4 kg, and each later
one has 2 kg more. Each strikes one span, which is chosen at random and is never the same twice
running.

- The forecast comes six pieces ahead. It marks the span in the picture, and gives its number from
  the left, the force and the pieces to go. It belongs to the span, whatever word hangs there.
- Each gauge that the gust will reach shows what its strain would be if it struck now, with a
  warning sign if that's past the limit. When the gust is one piece away, the red warning and the
  drizzle's hint count it too.
- As it strikes, the gust adds its force to its span's strain, and half of that to each neighbor's.
  If that snaps the wire, the gust does nothing else.
- If the wire holds, you've ridden the gust out. It blows the loose ice off its own span, and scores
  20 times its force for each layer of the word there. The caption gives that score after what the
  piece made.
- You see the wire swing and the loose ice fly, and you hear the wind howl unless the game is muted.

### The end of the night

A night ends in one of three ways.

- **The wire snaps** as soon as a span is past the limit. The span under most strain is the one that
  breaks, or the one on the left if two tie.
- **The line freezes,** and the night is lost, if no piece would fit and no span can be cleared.
- **Dawn comes** once the last piece has landed and no full word is left hanging. Each spare crew
  visit then scores 250.

The report then gives your score, the gusts that you rode out and their points. If a gust snapped
the wire, it gives the ice and the wind on the span that broke. To see how a word that you knocked
off peels, point at it, or use Tab and ← →.

The browser remembers your best score in each weather, and the forms that you've built.

### Windows and motion

- The smallest window is 260 × 443 upright, which is a phone zoomed to 150%, or 568 × 280 on its
  side. Those grow with the browser's font, so 24 px in place of 16 needs 390 × 664 upright.
- In any window that's at least as wide and as high as one of those, every figure and button is
  whole, each gauge is under its own span, and a tap on the piece or a button acts on that alone.
- A piece starts below the figures and the toolbar, is large enough to read, and is never wider than
  its span. The hint and the forecast hide no letter of a word. The points that rise from one span
  are never drawn over each other.
- The hook is beside the caption, or at the right edge of a phone on its side, so it hides nothing.
  On a touch screen it's at least 44 pixels each way.
- With reduced motion, nothing swings or bounces, even a snapped wire, and a gust's loose ice fades
  where it sat. Sparks still fly, and words still fall.

### Rules that must always hold

1. A word is always its bare root or a listed form, and it peels back through its layers, by listed
   forms, to its exact root.
2. Every falling piece fits at least one word, when it appears and all the way down, even if it came
   off the hook.
3. A span's load is always the sum of the pieces on it, whether they fit or not.
4. The wire snaps only when some span is past the limit, from ice alone or with a gust as it
   strikes. A span that's exactly at the limit holds.
5. Every gust strikes just as it was forecast, whatever you do meanwhile, and no other wind ever
   strikes.
6. The wind never changes a word or takes one down, even a full one.
7. The hook holds one piece at most, and is used at most once between one landing and the next.
8. Using the hook never changes a word, a load, the score, the clock, the crew visits or the
   forecast, even when it throws a piece away.
9. A piece leaves the hook only when you use it, so it stays through gusts, knocks and crew visits.

## Limits

- The points for neighboring spans can overlap on an upright screen.
- Loose ice is hard to read on a phone on its side.
- A finger can't see how a word peels in the report.
- The word book finds nothing for "-ness" or "happy + ness". Search for "ness" or "happiness".
- The word lists were written by hand, so some real words are misfits, such as UNAGREEABLE and
  UNEXPECTING. A piece may also fit only a rare word, such as REFLEXLY.
- A reload ends the night.
- Play by screen reader alone, or in high contrast, isn't promised.
- Stet's pages are experimental, and this one has been tried only in Chromium.

## What's proved and what's tested

    stet prove --thorough
    stet test --thorough --scripts

A change has to pass both of those. The tests take a few minutes, and need Node, Python 3, and
Chromium on the PATH as `chromium`. To run them as root, set `STET_NO_BROWSER_SANDBOX=1`.

### Proved

The claims are in site/src/rules and site/src/captions.stet, and hold in every game, with any word
families. They cover the game's rules and not the page, and in them a piece "fits" when the game
accepts it. These things are proved:

- All nine rules that must always hold are kept.
- A word that isn't full accepts any piece that makes a listed form with no change of spelling. Each
  layer is its piece's letters, with no change but those under "Words".
- A landing adds a layer or loose ice and scores as it should, and nothing else on the line changes
  unless a gust strikes. A new piece helps some word, if any can be helped.
- Weights, strains and the red warning are right, and no span goes past the limit unwarned.
- A knock and the crew are allowed just when the rules say, clear just the spans that they should,
  and give the right points and visits. They add no weight, and never replace a piece that still
  fits. No full word is taken down unpaid, and visits never go below zero.
- The hook can be used just when the rules say, whatever hangs on it, and never ends the night. It
  throws a piece away only if that fits no word. A refusal of the hook gives a true reason, and no
  refusal changes the game.
- The gusts have the right hours and forces, and never strike one span twice running. The strain
  that one would cause, the ice that it takes and its points are right.
- The wire snaps whenever a span is past the limit, at a span that's under the most strain. Dawn
  comes just when the rules say, and the line freezes no sooner than they say. Until then there's
  always a move to make.
- The rules and the captions never crash, so long as memory doesn't run out, and a landing, a knock
  or a use of the hook never hangs.

### Only tested

- That a listed form is accepted when its spelling changes, as in HAPPINESS, is only tested. The
  proofs would pass if all of those were refused, so tests build every listed form from each of its
  parents, and check that every root can reach three layers.
- Tests cover reading the word lists, which change of spelling a word gets, and which of the listed
  words are dead ends.
- They cover the order of the roots, the clock, the speed of the fall, each weather's figures, which
  span of a tie snaps, and that words and spans are picked about equally often. A careful and a
  reckless player each play many whole nights, and the reckless one's loads, gusts, hook and score
  are checked against a plain model.
- Everything on the page is only tested, including that it passes on your move and shows the right
  words, figures, warnings and captions. Tests play to each of the three endings, and in several
  tabs at once, and some read the canvas's pixels.
- The rules under "Windows and motion" are tried in the windows that site/src/window.tests lists,
  and test/large_font.py tries a 24 px font in one.

A few things are checked only as the page runs, such as that a deck has five roots and that a word
can be split into tiles, though a test splits every listed word. No test listens to the sounds or
judges the animations.

## The code

| In site/src | You'll find |
|-|-|
| rules/ | The game itself, with no vars or views |
| session.stet, timers.stet | The night that's being played, and the short waits between presses |
| controls.stet, captions.stet | The keys and the pointer, and the sentences under the picture |
| stage.stet, scene.stet, tiles.stet, paint/ | Where things are in the picture, how they move, and their painting |
| views/ | The markup |
| decks.tests, player.tests, window.tests | The page tests' shared decks, gestures and windows |
| layout.tests, rules/samples.tests | The tests of the whole page's layout, and the shared words and games |

Other tests are beside the file that they test, and `stet test site/src/session.tests` runs one file
of them. `stet release` writes the finished site to site/dist.

To add a family, add a paragraph to site/src/rules/families.txt, and `stet test` says if any of its
forms can't be built. So that no score can overflow, the build refuses a form of over 40 letters.

The page uses Stet's look, dialog, shortcuts, tooltips, icons and data_table. It leaves out toasts,
since there's a message for every move and they'd pile up over the gauges. The word book isn't a
tree_view, since a form such as UNHAPPINESS has two parents, and a table can be searched.
