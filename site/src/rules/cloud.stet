// Chooses the piece that falls next.
import random { Rng }
import ./line { Line }
import ./pieces { Piece }

// Whenever it can, it picks a piece that brings some word closer to three layers, so that a player
// is never forced into a dead end. It picks the word first, so that they all grow at one rate.
pub fn next_piece(wire: Line, edit rng: Rng) -> Piece? {
  claim if result is some(piece) { wire.takes(piece) and wire.finds_kind(piece) }
  claim if result is none {
    every piece: Piece { not wire.takes(piece) }
  }

  fitting = Piece.all.filter(piece => wire.takes(piece))
  favored = rng.choice(wire.spans.filter(span => not span.word.is_full() and span.word.can_fill()))
  helpful = fitting.filter(piece => favored is some(span) and span.word.is_helped_by(piece))
  choices = if helpful.is_empty() { fitting } else { helpful }
  prove if favored is some(span) {
    wire.spans.has(span) and not span.word.is_full() and span.word.can_fill()
  }

  prove if favored is some(span) {
    every piece: Piece {
      if span.word.is_helped_by(piece) { span.word.takes(piece) }
    }
  }

  prove if favored is some(span) {
    every piece: Piece {
      if span.word.takes(piece) { wire.takes(piece) }
    }
  }

  prove every piece: Piece {
    if wire.takes(piece) { fitting.has(piece) }
  }

  prove if favored is some(span) {
    every piece: Piece {
      if span.word.is_helped_by(piece) { helpful.has(piece) }
    }
  }

  prove if favored is not none { not helpful.is_empty() }
  prove if favored is none {
    every span in wire.spans { span.word.is_full() or not span.word.can_fill() }
  }

  if choices.is_empty() { return none }
  choices[rng.below(choices.size)]
}
