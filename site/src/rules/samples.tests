// Helpers that several files' tests share.
import ./families { Family }
import ./game { Game, before_gust }
import ./line { Line, Span }
import ./pieces { Piece }
import ./wind { Track }
import ./word { Word }

pub fn family_of(root: Str) -> Family {
  families.built_in.first_where(it => it.root == root) else panic("there's no such family")
}

pub fn built(root: Str, added: [Piece]) -> Word {
  var grown = Word(family_of(root))
  for piece in added { grown = grown.plus(piece) else panic("a piece didn't fit") }
  grown
}

pub fn span_of(root: Str, added: List<Piece> = [], loose: List<Piece> = []) -> Span {
  Span { word: built(root, added), loose }
}

pub fn line_of(words: [Word]) -> Line { Line { spans: words.map(it => Span { word: it }) } }

// In this deck each root has just one way to three layers, and they all go FUL, UN, NESS.
pub fn plain_deck() -> List<Family> {
  ["HELP", "LAW", "FAITH", "GRACE", "TRUTH", "EVENT", "THANK", "MIND"].map(root => Family {
    root,
    forms: ["{root}FUL", "UN{root}FUL", "UN{root}FULNESS"],
  })
}

// The gusts at midnight, 2, 4 and 5 am are for the fifth, third, first and third spans.
pub fn plain_track() -> Track { Track { spans: [0, 1, 2, 3, 4, 3, 2, 1, 0, 2] } }

pub fn deck_of(listing: Str) -> List<Family> {
  families.parse(listing) catch _ { panic("a form is too long") }
}

// Dropping FUL on GRACE brings 16 kg down on UNFAITHFUL and its loose piece.
pub fn before_two_am(loose: Piece) -> Game {
  faith = span_of("FAITH", [:ful, :un], [loose])
  spans = [span_of("HELP"), span_of("LAW", [:ful]), faith, span_of("GRACE"), span_of("TRUTH")]
  before_gust(:rain, 48, spans, :ful)
}

// UN is falling, and 20 kg is about to strike HELP.
pub fn before_four_am() -> Game {
  (law, faith) = (span_of("LAW", [:ful, :un, :ness]), span_of("FAITH", [:ful]))
  before_gust(:storm, 60, [span_of("HELP"), law, faith, span_of("GRACE"), span_of("TRUTH")], :un)
}
