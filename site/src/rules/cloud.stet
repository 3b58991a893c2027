// Chooses the piece that falls next.
import random { Rng }
import ./line { Line }
import ./pieces { Piece }

// Whenever it can, it picks a piece that brings some word closer to three layers. It picks the word
// first, so that they all grow at one rate.
pub fn next_piece(wire: Line, edit rng: Rng) -> Piece? {
  claim if result is some(piece) { wire.takes(piece) and wire.finds_kind(piece) }
  claim if result is none {
    every piece: Piece { not wire.takes(piece) }
  }

  fitting = Piece.all.filter(piece => wire.takes(piece))
  favored = rng.choice(wire.spans.filter(span => not span.word.is_full() and span.word.can_fill()))
  helpful = fitting.filter(piece => favored is some(span) and span.word.is_helped_by(piece))
  choices = if helpful.is_empty() { fitting } else { helpful }

  // A piece that helps the favored word fits the line, so there's a helpful one to choose.
  prove every piece: Piece {
    if favored is some(span) and span.word.is_helped_by(piece) {
      span.word.takes(piece) and wire.takes(piece) and fitting.has(piece) and helpful.has(piece)
    }
  }

  // So it only falls back on the rest if no word can be filled.
  prove if favored is not none { not helpful.is_empty() }
  if choices.is_empty() { return none }
  choices[rng.below(choices.size)]
}
