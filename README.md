# Ice on the Lines

A word game in a web page. Freezing rain is falling as prefixes and suffixes, and five root words
hang from a power line. Steer each piece onto a word that it fits, and knock the word off at three
layers, before its weight snaps the wire. Keep the town's lights on until dawn.

It's written in Stet, whose pages are experimental. It has been tried only in Chromium.

    stet run --watch    # serves it on port 8080, and needs Node 22.15 or later
    stet test           # the page tests need Chromium
    stet prove
    stet release        # writes the site to site/dist

## How to play

| To | Keys | Mouse | Finger |
|-|-|-|-|
| Steer | ← → | Move | Tap a span, or drag |
| Drop | ↓ | Click | Tap the span that the piece is over |
| Knock off a full word | ↑ | Click it, or its button | Tap it, or its button |
| Call the crew for a smaller word | ↑ | Click its button | Tap its button |
| Pause | Esc | The pause button | The pause button |

There are three weathers. A drizzle shows what each piece would make, and its wire bears 40 kg.
Freezing rain has no hints, and 36 kg. An ice storm is faster, with 32 kg and two crew visits in
place of three. The word book lists every form that's accepted. The browser remembers your best
scores and the forms that you've built, but not a night that's under way.

## Where the brief was silent

- **Is HAPPY a root?** Here the root is HAP, since UNHAPPINESS would otherwise have only two layers.
- **A piece that doesn't fit** leaves the word alone, and freezes to the wire as dead weight.
- **A piece weighs** 2 kg a letter. A span's strain is its own load and half of each neighbor's.
- **A word takes three layers at most,** which score 10, 20 and 30. Knocking it off scores 50 a
  letter, and clears the span.
- **Full words side by side fall together.** The score is multiplied by how many there are, and each
  extra one earns a crew visit. So it pays to leave a heavy word hanging.
- **The rain is kind.** If any word can still reach three layers, the piece helps one of them. If
  the crew takes the only word that the falling piece fits, another piece replaces it.
- **If nothing fits anywhere,** the rain waits for a span to be cleared. If none can be, the line
  has frozen and the night is lost.
- **A night is 72 pieces.** At dawn, each spare crew visit scores 250.

## What's proved

These hold in every game, for calls that return. The claims are in site/src/rules.

- **Only listed forms are accepted.** A word is always its bare root or a form that its family
  lists, and so was each step on the way.
- **Every word peels back** through its layers to its exact root.
- **A span's load is the sum of the pieces on it,** whether they fit or not. A landing adds the
  piece's weight to that span's strain, half of it to each neighbor's, and nothing elsewhere.
- **The falling piece fits at least one word,** when it appears and all the way down.
- The wire snaps just when some span's strain is past the limit.
- While the night goes on, a word with three layers can always be knocked off, and costs no visit.
  Clearing a smaller one costs exactly one, and visits never go below zero.
- A knock never adds weight, or touches a half-built word on another span.
- A game that hasn't ended always has a move to make.

## What's only tested

- That the listed forms are all accepted. The proofs would pass if every piece were refused, so a
  test builds every form in families.txt, and checks that every root can reach three layers.
- Reading that file, the spelling changes, the scores, which words fall together, and the choice of
  a helpful piece.
- The page: its controls, figures, captions, hints, saved records and phone layout. One test plays a
  whole night. Others read the canvas's pixels for the sag, the falling piece and the blackout.

No test listens to the sounds or judges the animations. The word lists were written by hand and not
checked against a dictionary, so they have some rare words, and will lack some real ones.

## The code

In site/src, rules/ is the game, with no vars or views. session.stet has the state, controls.stet
the input, paint/ the canvas and views/ the markup. To add a family, add a paragraph to
rules/families.txt, and `stet test` says if any of its forms can't be built.

The page uses Stet's look, dialog, shortcuts, tooltips, icons and data_table. It leaves out toasts,
since there's a message for every move and they'd pile up over the gauges. The word book isn't a
tree_view, since a form such as UNHAPPINESS has two parents, and a table can be searched.
