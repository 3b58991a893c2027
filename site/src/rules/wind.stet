// The night's gusts: when and where they strike, and how hard. Forces are in kilograms.
must not panic

import random
import ./line { Line, Position, positions, span_count }
import ./pieces { Piece }

// One strikes on each hour from 8 pm to 5 am, and is forecast as the hour before it begins.
pub const gusts_per_night = 10
const pieces_per_hour = 6

const first_force = 4
const force_added_hourly = 2

// A gust that's ridden out scores this for each layer of the word in its path.
const points_per_kilogram = 20

pub type Force = Int where 4 <= it <= 22 and it % 2 == 0

pub data Gust { at: Position, force: Force }

// What the gust adds to a span's strain.
pub fn Gust.push(self, at: Position) -> Int {
  claim if at == @at { result == @force }
  claim if (at - @at).abs() == 1 { 2 * result == @force }
  claim if (at - @at).abs() > 1 { result == 0 }

  match (at - @at).abs() {
    0 => @force
    1 => @force / 2
    else => 0
  }
}

// A span's strain at the moment that the gust strikes.
pub fn Gust.strain(self, wire: Line, at: Position) -> Int {
  claim result == wire.strain(at) + @push(at)

  wire.strain(at) + @push(at)
}

// `blown` is the loose ice that the gust took off its span.
pub data Strike { gust: Gust, is_ridden_out: Bool, blown: List<Piece> = [], points: Int = 0 }

pub fn Gust.strike(self, edit wire: Line, limit: Int) -> Strike {
  if positions().any(at => @strain(wire, at) > limit) {
    return Strike { gust: self, is_ridden_out: false }
  }

  blown = replace(edit wire.spans[@at].loose, [])
  points = points_per_kilogram * @force * wire.spans[@at].word.layers.size
  Strike { gust: self, is_ridden_out: true, blown, points }
}

// The span that each of a night's gusts strikes. It's drawn at dusk, so no move can change it.
pub data Track { spans: List<Position> }
  where spans.size == gusts_per_night and always_moves_on(spans)

fn always_moves_on(spans: [Position]) -> Bool {
  claim result == every i in 1..spans.size { spans[i] != spans[i - 1] }

  for i in 1..spans.size {
    if spans[i] == spans[i - 1] { return false }
  }

  true
}

pub fn random_track(seed: Int) -> Track {
  var rng = random.new(seed)
  var spans: List<Position> = [rng.below(span_count)]
  for last in 0..gusts_per_night - 1 {
    // Going round by one to four spans reaches each of the others equally often.
    spans.push((spans[last] + rng.between(1, span_count - 1)) % span_count)
  }

  Track { spans }
}

pub data Forecast { gust: Gust, pieces_away: Int } where 1 <= pieces_away <= pieces_per_hour

// The gust that's on its way once this many pieces have landed.
pub fn Track.forecast(self, landed: Size) -> Forecast? {
  claim (result is not none) == (6 <= landed < 66)
  claim if result is some(coming) {
    (landed + coming.pieces_away) % 6 == 0
      and coming.gust.force == 4 + 2 * ((landed + coming.pieces_away - 12) / 6)
      and coming.gust.at == @spans[(landed + coming.pieces_away - 12) / 6]
  }

  gusts_before = landed / pieces_per_hour - 1
  if not (0 <= gusts_before < gusts_per_night) { return none }
  gust = Gust { at: @spans[gusts_before], force: first_force + force_added_hourly * gusts_before }
  Forecast { gust, pieces_away: pieces_per_hour - landed % pieces_per_hour }
}

// Whether the last gust is over once this many pieces have landed.
pub fn has_dropped(landed: Int) -> Bool {
  claim result == (landed >= 66)

  landed / pieces_per_hour > gusts_per_night
}
