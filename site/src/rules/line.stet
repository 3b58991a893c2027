// The power line: what hangs on each span, and how hard that pulls. Weights are in kilograms.
import ./pieces { Piece }
import ./word { Word }

pub const span_count = 5

// A span's place in the line, from the left.
pub type Position = Int where 0 <= it < span_count

// The spans that one knock brings down.
pub type Row = List<Position> where it.size <= span_count

// A piece that doesn't fit the word freezes onto the wire as `loose` ice.
pub data Span { word: Word, loose: List<Piece> = [] }

pub fn Span.pieces(self) -> List<Piece> { @word.pieces() + @loose }

pub fn Span.is_bare(self) -> Bool {
  claim result == (@load() == 0)

  @word.layers.is_empty() and @loose.is_empty()
}

pub fn Span.load(self) -> Int {
  claim result
    == @word.layers.sum(layer => layer.piece.weight()) + @loose.sum(piece => piece.weight())
  claim result >= 0 and result % 2 == 0

  @pieces().sum(piece => piece.weight())
}

// Whether this is `before` with the piece added: as a layer if it fits, and otherwise as loose ice.
pub spec fn Span.has_received(self, before: Span, piece: Piece) -> Bool {
  if before.word.takes(piece) {
    @word.is_grown_from(before.word, piece) and @loose == before.loose
  } else {
    @word == before.word and @loose == before.loose + [piece]
  }
}

// Returns whether the piece joined the word.
pub fn Span.receive(edit self, piece: Piece) -> Bool {
  claim @has_received(old self, piece)
  claim @load() == old @load() + piece.weight()
  claim result == old @word.takes(piece)
  claim if result { @word.family.forms.has(@word.spelling) } else { @word == old @word }

  if @word.plus(piece) is some(grown) {
    @word = grown
    return true
  }

  @loose.push(piece)
  false
}

pub data Line { spans: List<Span> } where spans.size == span_count

// A span bears half the load of each neighbor.
pub fn Line.drag(self, at: Position) -> Int {
  left = if at > 0 { @spans[at - 1].load() } else { 0 }
  right = if at < span_count - 1 { @spans[at + 1].load() } else { 0 }
  (left + right) / 2
}

// This is from the ice alone. A function that counts a gust too says so in its name.
pub fn Line.strain(self, at: Position) -> Int {
  claim 2 * result == 2 * @load_at(at) + @load_at(at - 1) + @load_at(at + 1)

  @spans[at].load() + @drag(at)
}

// Nothing hangs beyond the end poles.
spec fn Line.load_at(self, at: Int) -> Int {
  if 0 <= at < span_count { @spans[at].load() } else { 0 }
}

// Returns whether the piece joined the word there.
pub fn Line.receive(edit self, at: Position, piece: Piece) -> Bool {
  claim @strain(at) == old @strain(at) + piece.weight()
  claim every other in 0..span_count {
    if (other - at).abs() == 1 {
      @strain(other) == (old self).strain(other) + piece.weight() / 2
    }
  }

  claim every other in 0..span_count {
    if (other - at).abs() > 1 { @strain(other) == (old self).strain(other) }
  }

  @spans[at].receive(piece)
}

pub spec fn Line.layer_count(self) -> Int {
  @spans[0].word.layers.size
    + @spans[1].word.layers.size
    + @spans[2].word.layers.size
    + @spans[3].word.layers.size
    + @spans[4].word.layers.size
}

pub fn Line.takes(self, piece: Piece) -> Bool { @spans.any(span => span.word.takes(piece)) }

// Whether the piece helps some word toward three layers, or else no piece could.
pub spec fn Line.finds_kind(self, piece: Piece) -> Bool {
  (any span in @spans { span.word.is_helped_by(piece) })
    or every span in @spans { span.word.is_full() or not span.word.can_fill() }
}

// Whether the words at two places are full, and so is every word between them.
pub spec fn Line.is_full_between(self, one: Position, another: Position) -> Bool {
  every at in 0..span_count {
    if one <= at <= another or another <= at <= one { @spans[at].word.layers.size == 3 }
  }
}

// A knock brings down a full word, and the unbroken row of full words on either side of it.
pub fn Line.full_row(self, at: Position) -> Row {
  claim every other in 0..span_count { result.has(other) == @is_full_between(at, other) }
  claim every later in 0..result.size {
    every earlier in 0..later { result[earlier] < result[later] }
  }

  claim every other in result { @spans[other].word.is_full() }

  positions()
    .filter(other => @spans[min(at, other)..max(at, other) + 1].all(span => span.word.is_full()))
}

pub fn positions() -> List<Position> {
  claim result.size == span_count and every at in 0..span_count { result[at] == at }

  [0, 1, 2, 3, 4]
}
