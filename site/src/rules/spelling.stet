// How spelling changes where a piece joins a word, and how to undo that.
import ./pieces { Piece }

// A piece as it sits on a word. In HAPPINESS, NESS has `removed` a Y and `inserted` an I.
// `written` is the piece's own spelling there, such as IM for IN. A prefix leaves the word alone.
pub data Layer { piece: Piece, written: Text, removed: Text = "", inserted: Text = "" }

// Returns none if `base` doesn't end in the letters that the layer removes.
pub fn Layer.attach(self, base: Str) -> Text? {
  claim if result is some(form) { @peel(form) == base }

  match @piece.side {
    :prefix => "{@written}{base}"
    :suffix => "{try base.strip_suffix(@removed)}{@inserted}{@written}"
  }
}

// Returns none if this isn't the outer layer of `form`.
pub fn Layer.peel(self, form: Str) -> Text? {
  if @piece.side == :prefix { return "{try form.strip_prefix(@written)}" }
  adjusted = try form.strip_suffix(@written)
  "{try adjusted.strip_suffix(@inserted)}{@removed}"
}

// All the ways in which English might join the piece to `base`. Which one it does use depends on
// stress and history, as in FORGETTABLE, LOVABLE and NOTICEABLE, so the word's family decides.
pub fn possible_layers(base: Str, piece: Piece) -> List<Layer> {
  claim every layer in result { layer.piece == piece }

  var layers = List<Layer>()
  for written in spellings(piece).words() {
    layers.push(Layer { piece, written })
    for (removed, inserted) in ending_changes(base, piece) {
      layers.push(Layer { piece, written, removed, inserted })
    }
  }

  layers
}

fn spellings(piece: Piece) -> Text {
  match piece {
    :in_ => "IN IM IL IR"
    :en => "EN EM"
    :able => "ABLE IBLE"
    :ion => "ION ATION"
    :ive => "IVE ATIVE"
    else => piece.letters
  }
}

// Each change is the letters to take off the end of `base`, and those to put in their place.
fn ending_changes(base: Str, piece: Piece) -> List<(Text, Text)> {
  if piece.side == :prefix { return [] }
  last = base.bytes.last() else return []
  starts_with_vowel = is_vowel(piece.letters[0])

  // Otherwise Y would pass for LY, and make HELPFULLY and USABLY.
  if piece == :y and (last == 'L' or base.ends_with("BLE")) { return [] }
  if piece == :ly and base.ends_with("BLE") { return [("LE", "")] }
  if piece == :ity and base.ends_with("BLE") { return [("LE", "IL")] }
  if last == 'Y' and piece != :ing { return [("Y", "I")] }
  if last == 'E' and starts_with_vowel { return [("E", "")] }
  if not is_vowel(last) and starts_with_vowel { return [("", "{Char(last)}")] }
  []
}

fn is_vowel(letter: u8) -> Bool { letter is 'A' | 'E' | 'I' | 'O' | 'U' | 'Y' }
