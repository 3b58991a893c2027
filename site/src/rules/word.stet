// A root, and the layers that have frozen onto it.
import ./families { Family, longest_form }
import ./pieces { Piece }
import ./spelling { Layer }

pub const full_layers = 3

// The layers are in the order that they were added.
pub type Word {
  pub readonly family: Family,
  pub readonly spelling: Text,
  pub readonly layers: List<Layer>,
} where layers.size <= full_layers
  claim peels_to_root(@family, @spelling, @layers)
  claim @layers.is_empty() or @spelling.size <= longest_form

// Taking the layers off one at a time passes only through listed forms, and ends at the exact root.
// What comes off each time is the letters of that layer's piece.
spec fn peels_to_root(family: Family, form: Str, layers: [Layer]) -> Bool {
  outer = layers.last() else return form == family.root
  inner = outer.peel(form) else return false
  family.forms.has(form)
    and outer.is_well_spelled(inner)
    and peels_to_root(family, inner, layers[..layers.size - 1])
}

pub fn Word.new(family: Family) -> Word { Word { family, spelling: family.root, layers: [] } }

pub fn Word.is_full(self) -> Bool { @layers.size == full_layers }

// Whether this is `inner` with just one more layer, made of that piece.
pub spec fn Word.is_grown_from(self, inner: Word, piece: Piece) -> Bool {
  outer = @layers.last() else return false
  @family == inner.family
    and @layers == inner.layers + [outer]
    and outer.piece == piece
    and outer.peel(@spelling) == inner.spelling
}

// Returns the word with one more layer, or none if the piece doesn't fit.
pub fn Word.plus(self, piece: Piece) -> Word? {
  claim if result is some(grown) {
    grown.is_grown_from(self, piece)
      and @family.forms.has(grown.spelling)
      and grown.pieces() == @pieces() + [piece]
  }

  // A word with room never refuses a piece that makes a listed form just as it's spelled.
  claim if @layers.size < 3 and @family.lists_plain_joining(@spelling, piece) { result is not none }

  if @is_full() { return none }
  (layer, form) = try @family.join(@spelling, piece)
  Word { family: @family, spelling: form, layers: @layers + [layer] }
}

pub fn Word.takes(self, piece: Piece) -> Bool { @plus(piece) is not none }

pub fn Word.pieces(self) -> List<Piece> { @layers.map(layer => layer.piece) }

// Returns the word without its outer layer, or none if it's a bare root.
pub fn Word.peeled(self) -> Word? {
  claim (result is none) == @layers.is_empty()
  claim never panics

  outer = try @layers.last()
  inner = outer.peel(@spelling) else panic("a word's outer layer always peels")
  Word { family: @family, spelling: inner, layers: @layers[..@layers.size - 1] }
}

// The word itself, and then what's left as each layer comes off.
pub fn Word.peelings(self) -> List<Word> {
  claim result.size == @layers.size + 1
  claim result[0].spelling == @spelling and result[@layers.size].spelling == @family.root
  decreases @layers.size

  var stages: List<Word> = [self]
  if @peeled() is some(inner) { stages.append(inner.peelings()) }
  stages
}

// Whether it has three layers, or some run of pieces would give it them.
pub fn Word.can_fill(self) -> Bool {
  claim result == (@is_full() or any piece: Piece { @is_helped_by(piece) })
  claim never panics except ["deep recursion"]
  claim terminates
  decreases 2 * (full_layers - @layers.size) + 1

  if @is_full() { return true }
  for piece in Piece.all {
    if @is_helped_by(piece) { return true }
  }

  false
}

// Whether the piece fits, and leaves a way to three layers.
pub fn Word.is_helped_by(self, piece: Piece) -> Bool {
  claim result == (@plus(piece) is some(grown) and grown.can_fill())
  decreases 2 * (full_layers - @layers.size)

  @plus(piece) is some(grown) and grown.can_fill()
}

// One way to build each of a family's forms, with those that have fewer layers first.
pub fn every_form(family: Family) -> List<Word> {
  var found: List<Word> = [Word(family)], next = 0
  while next < found.size {
    for piece in Piece.all {
      grown = found[next].plus(piece) else continue
      if not found.any(it => it.spelling == grown.spelling) { found.push(grown) }
    }

    next += 1
  }

  found[1..]
}
