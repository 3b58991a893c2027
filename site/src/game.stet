// One night on the line, as a series of moves. It knows nothing of time or the screen.
import random { Rng }
import ./cloud
import ./families { Family }
import ./line { Line, Position, Span, positions, span_count }
import ./pieces { Piece }
import ./weather { Weather }
import ./word { Word }

// The night runs from 6 pm to 6 am, and a piece lands every ten minutes.
pub const pieces_per_night = 72
const minutes_per_piece = 10

const points_per_layer = 10

// The roots in the order that they're hung. After the last, they start again.
pub type Deck = List<Family> where it.size >= span_count

pub type Game {
  pub readonly weather: Weather,
  pub readonly line: Line,
  pub readonly falling: Piece?,
  pub readonly landed: Int = 0,
  points: Int = 0,
  rng: Rng,
}
  claim if @falling is some(piece) { @line.takes(piece) }
  claim 0 <= @landed <= pieces_per_night
  claim if @landed == pieces_per_night { @falling is none }

pub fn Game.new(weather: Weather, deck: Deck, seed: Int) -> Game {
  var rng = random.new(seed)
  wire = Line { spans: deck[..span_count].map(family => Span { word: Word(family) }) }
  falling = cloud.next_piece(wire, edit rng)
  Game { weather, line: wire, falling, rng }
}

pub fn Game.score(self) -> Int { @points }

// How much of the night has passed, from 0 to 1.
pub fn Game.progress(self) -> F64 { F64(@landed) / F64(pieces_per_night) }

pub fn Game.clock(self) -> Text {
  minutes = (18 * 60 + @landed * minutes_per_piece) % (24 * 60)
  hour = (minutes / 60 + 11) % 12 + 1
  "{hour}:{(minutes % 60).zero_pad(2)} {if minutes < 12 * 60 { "am" } else { "pm" }}"
}

// If several spans are past the limit, the one under most strain gives way.
pub fn Game.snapped_span(self) -> Position? {
  claim (result is none) == every at in 0..span_count { @line.strain(at) <= @weather.limit }
  claim if result is some(at) { @line.strain(at) > @weather.limit }

  positions().filter(at => @line.strain(at) > @weather.limit).max_by(at => @line.strain(at))
}

pub data Landing { piece: Piece, fits: Bool, points: Int }

// Lands the falling piece on a span, and starts the next. Returns none if there's none to land.
pub fn Game.land(edit self, at: Position) -> Landing? {
  claim (result is none) == (old @falling is none or old @snapped_span() is not none)
  claim if result is none { identical(self, old self) }
  claim if result is some(landing) {
    landing.piece == old @falling
      and @line.spans[at].load() == old @line.spans[at].load() + landing.piece.weight()
  }

  claim every other in 0..span_count {
    other == at or @line.spans[other] == (old @line).spans[other]
  }

  if @snapped_span() is not none { return none }
  piece = try @falling
  fits = @line.receive(at, piece)
  points = if fits { points_per_layer * @line.spans[at].word.layers.size } else { 0 }
  @points += points
  @landed += 1
  @falling = if @landed < pieces_per_night { cloud.next_piece(@line, edit @rng) } else { none }
  Landing { piece, fits, points }
}
