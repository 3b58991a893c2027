// Chooses the piece that falls next.
import random { Rng }
import ./line { Line }
import ./pieces { Piece }

// Whenever it can, it picks a piece that brings some word closer to three layers, so that a player
// is never forced into a dead end.
pub fn next_piece(wire: Line, edit rng: Rng) -> Piece? {
  claim if result is some(piece) { wire.takes(piece) }
  claim if result is none {
    every piece: Piece { not wire.takes(piece) }
  }

  fitting = Piece.all.filter(piece => wire.takes(piece))
  helpful = fitting.filter(piece => wire.spans.any(span => span.word.is_helped_by(piece)))
  choices = if helpful.is_empty() { fitting } else { helpful }
  if choices.is_empty() { return none }
  choices[rng.below(choices.size)]
}
