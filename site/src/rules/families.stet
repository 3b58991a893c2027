// The built-in word families. In families.txt each is a paragraph: its root, and then a line each
// for the forms with one, two and three layers.
import ./pieces { Piece }
import ./spelling { Layer, possible_layers }

// This is far longer than any listed form, and keeps a score from overflowing.
pub const longest_form = 40

pub data Family { root: Text, forms: List<Text> } where forms.all(form => form.size <= longest_form)

pub data FormIsTooLong { root: Text }

const listing: Str = embed "families.txt"

pub const built_in: List<Family> = parse(listing)

pub fn parse(text: Str) -> List<Family> {
  var families = List<Family>()
  capitals = text.upper_ascii()
  for paragraph in capitals.split_text("\n\n") {
    var forms = List<Text>()
    for word in paragraph.words() { forms.push(word) }
    if forms.is_empty() { continue }
    root = forms.remove(0)
    if not forms.all(form => form.size <= longest_form) { fail FormIsTooLong { root } }
    families.push(Family { root, forms })
  }

  families
}

// Whether a listed form is just the piece's letters, put before or after `base`.
pub spec fn Family.lists_plain_joining(self, base: Str, piece: Piece) -> Bool {
  letters = piece.letters.bytes
  joined = if piece.side == :prefix { letters + base.bytes } else { base.bytes + letters }
  any form in @forms { form.bytes == joined }
}

// Finds the spelling by which the piece makes a listed form, and returns its layer and that form.
pub fn Family.join(self, base: Str, piece: Piece) -> (Layer, Text)? {
  claim if result is some((layer, form)) {
    @forms.has(form)
      and layer.piece == piece
      and layer.is_well_spelled(base)
      and layer.peel(form) == base
  }

  claim if @lists_plain_joining(base, piece) { result is not none }

  // The plain layer is among those that are tried, and the loop can't get past it if it's listed.
  spec plain = Layer { piece, written: piece.letters }
  prove if @lists_plain_joining(base, piece) {
    plain.attach(base) is some(form) and @forms.has(form)
  }

  layers = possible_layers(base, piece)
  for i, layer in layers {
    invariant if @lists_plain_joining(base, piece) {
      every earlier in 0..i { layers[earlier] != plain }
    }

    form = layer.attach(base) else continue
    if @forms.has(form) { return (layer, form) }
  }

  none
}
