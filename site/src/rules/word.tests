import ./samples { built }

test "a word peels back the way that it was built" {
  expect built("HAP", [:y, :ness, :un]).peelings().map(it => it.spelling)
    == ["UNHAPPINESS", "HAPPINESS", "HAPPY", "HAP"]
  expect built("HAP", [:y, :un, :ness]).peelings().map(it => it.spelling)
    == ["UNHAPPINESS", "UNHAPPY", "HAPPY", "HAP"]
  expect built("RELY", [:able, :ity]).peelings().map(it => it.spelling)
    == ["RELIABILITY", "RELIABLE", "RELY"]
}

test "each step has to be a listed form" {
  expect not built("HELP", []).takes(:un)
  expect built("HELP", [:ful]).takes(:un)
  expect not built("HELP", [:ful, :un]).takes(:un)
}

test "a word takes no fourth layer, even if it's listed" {
  var grown = Word(Family { root: "DO", forms: ["REDO", "REREDO", "REREREDO", "REREREREDO"] })
  for _ in 0..3 { grown = grown.plus(:re) else panic("it should fit") }
  expect grown.is_full() and not grown.takes(:re)
}

test "some words are dead ends, though they may take another piece" {
  expect built("HELP", [:ful]).can_fill()
  expect not built("HELP", [:less]).can_fill()
  expect built("HELP", [:less]).takes(:ness)
}

// This works down from the full words, where the game searches upward.
test "a listed word is a dead end just when no full word peels back through it" {
  for family in families.built_in {
    var all = List<Word>(), waiting: List<Word> = [Word(family)]
    while waiting.pop() is some(next) {
      waiting.append(Piece.all.filter_map(piece => next.plus(piece)))
      all.push(next)
    }

    on_the_way = all.filter(it => it.layers.size == 3).flat_map(it => it.peelings())
    for word in all {
      expect (word.spelling, word.can_fill()) == (word.spelling, on_the_way.has(word))
    }
  }
}

test "every built-in root can reach three layers" {
  for family in families.built_in { expect Word(family).can_fill() }
}

// A spelling change could let one piece pass for another, as Y would by doubling the L in HELPFUL.
test "a form has the same pieces however it's built" {
  for family in families.built_in {
    var known = Map<Text, List<Piece>>(), waiting: List<Word> = [Word(family)]
    while waiting.pop() is some(next) {
      used = next.pieces().sorted_by(piece => Int(piece))
      expect (next.spelling, known.get(next.spelling) else used) == (next.spelling, used)
      known[next.spelling] = used
      waiting.append(Piece.all.filter_map(piece => next.plus(piece)))
    }
  }
}

// A word's prefixes and its suffixes, each from the root outward.
fn recipe(pieces: [Piece]) -> (List<Piece>, List<Piece>) {
  (pieces.filter(it => it.side == :prefix), pieces.filter(it => it.side == :suffix))
}

// A form such as UNHAPPINESS has two parents, and being buildable from one says nothing of the
// other.
test "a piece makes a listed form from each of its listed parents, and fits nothing else" {
  for family in families.built_in {
    forms = every_form(family)
    by_recipe = Map.of(forms, form => (recipe(form.pieces()), form.spelling))
    expect by_recipe.size == family.forms.size
    var waiting: List<Word> = [Word(family)]
    while waiting.pop() is some(next) {
      for piece in Piece.all {
        grown = next.plus(piece)
        var listed = by_recipe.get(recipe(next.pieces() + [piece])) else ""

        // It has the pieces of ENFORCEABLE, but a prefix can't respell a suffix.
        if (next.spelling, piece) == ("FORCIBLE", :en) { listed = "" }
        expect (next.spelling, piece, grown?.spelling else "") == (next.spelling, piece, listed)
        if grown is some(word) { waiting.push(word) }
      }
    }
  }
}
