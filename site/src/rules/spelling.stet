// How spelling changes where a piece joins a word, and how to undo that.
import ./pieces { Piece }

// A piece as it sits on a word. In HAPPINESS, NESS has `removed` a Y and `inserted` an I.
// `written` is the piece's own spelling there, such as IM for IN. A prefix leaves the word alone.
pub data Layer { piece: Piece, written: Text, removed: Text = "", inserted: Text = "" }

// Whether the layer's letters are its piece's, with no change to `base` but one that English makes.
// This is written apart from the code below, so that a slip in one isn't a slip in both.
pub spec fn Layer.is_well_spelled(self, base: Str) -> Bool {
  (@written == @piece.letters or is_other_spelling(@piece, @written)) and @changes_fairly(base)
}

table is_other_spelling(piece: Piece, written: Str) -> Bool {
  :in_  | "IM" or "IL" or "IR" => true
  :en   | "EM"                 => true
  :able | "IBLE"               => true
  :ion  | "ATION"              => true
  :ive  | "ATIVE"              => true
  _     | _                    => false
}

spec fn Layer.changes_fairly(self, base: Str) -> Bool {
  if @removed == "" and @inserted == "" { return true }
  if @piece.side == :prefix { return false }
  if @removed == "Y" { return @inserted == "I" }  // HAPPINESS
  if @removed == "E" { return @inserted == "" }   // LOVING
  if @removed == "LE" {
    // USABLY and USABILITY
    return (@piece == :ly and @inserted == "") or (@piece == :ity and @inserted == "IL")
  }

  @removed == "" and @inserted.size == 1 and base.ends_with(@inserted)  // FORGETTING
}

// Returns none if `base` doesn't end in the letters that the layer removes.
pub fn Layer.attach(self, base: Str) -> Text? {
  claim if result is some(form) { @peel(form) == base }

  match @piece.side {
    :prefix => "{@written}{base}"
    :suffix => "{try base.strip_suffix(@removed)}{@inserted}{@written}"
  }
}

// Returns none if this isn't the outer layer of `form`.
pub fn Layer.peel(self, form: Str) -> Text? {
  claim if result is some(base) {
    if @piece.side == :prefix {
      form.bytes == @written.bytes + base.bytes
    } else {
      base.ends_with(@removed)
        and form.bytes == base.bytes[..base.size - @removed.size] + @inserted.bytes + @written.bytes
    }
  }

  if @piece.side == :prefix { return "{try form.strip_prefix(@written)}" }
  adjusted = try form.strip_suffix(@written)
  "{try adjusted.strip_suffix(@inserted)}{@removed}"
}

// All the ways in which English might join the piece to `base`. Which one it does use depends on
// stress and history, as in FORGETTABLE, LOVABLE and NOTICEABLE, so the word's family decides.
pub fn possible_layers(base: Str, piece: Piece) -> List<Layer> {
  claim every layer in result { layer.piece == piece and layer.is_well_spelled(base) }
  claim result.has(Layer { piece, written: piece.letters })

  var layers = List<Layer>()
  for written in spellings(piece) {
    layers.push(Layer { piece, written })
    for (removed, inserted) in ending_changes(base, piece) {
      layers.push(Layer { piece, written, removed, inserted })
    }
  }

  layers
}

fn spellings(piece: Piece) -> List<Text> {
  match piece {
    :in_ => ["IN", "IM", "IL", "IR"]
    :en => ["EN", "EM"]
    :able => ["ABLE", "IBLE"]
    :ion => ["ION", "ATION"]
    :ive => ["IVE", "ATIVE"]
    else => [piece.letters]
  }
}

// Each change is the letters to take off the end of `base`, and those to put in their place.
fn ending_changes(base: Str, piece: Piece) -> List<(Text, Text)> {
  if piece.side == :prefix { return [] }
  last = base.bytes.last() else return []
  starts_with_vowel = is_vowel(piece.letters[0])

  // Otherwise Y would pass for LY, and make HELPFULLY and USABLY.
  if piece == :y and (last == 'L' or base.ends_with("BLE")) { return [] }
  if piece == :ly and base.ends_with("BLE") { return [("LE", "")] }
  if piece == :ity and base.ends_with("BLE") { return [("LE", "IL")] }
  if last == 'Y' and piece != :ing { return [("Y", "I")] }
  if last == 'E' and starts_with_vowel { return [("E", "")] }
  if last is 'A'..='Z' and not is_vowel(last) and starts_with_vowel {
    return [("", "{Char(last)}")]
  }

  []
}

fn is_vowel(letter: u8) -> Bool { letter is 'A' | 'E' | 'I' | 'O' | 'U' | 'Y' }
