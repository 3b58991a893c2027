// The night's gusts: when and where they strike, and how hard. Forces are in kilograms.
must not panic

import random
import ./line { Line, Position, positions, span_count }
import ./pieces { Piece }

// One strikes on each hour from 8 pm to 5 am, and is forecast as the hour before it begins.
const gusts_per_night = 10
const pieces_per_hour = 6

const first_force = 4
const force_added_hourly = 2
pub const strongest_force = first_force + force_added_hourly * (gusts_per_night - 1)

// A gust that's ridden out scores this for each layer of the word in its path.
const points_per_kilogram = 20

pub type Force = Int where 4 <= it <= 22 and it % 2 == 0

pub data Gust { at: Position, force: Force }

// What the gust adds to a span's strain.
pub fn Gust.push(self, at: Position) -> Int {
  claim if at == @at { result == @force }
  claim if (at - @at).abs() == 1 { 2 * result == @force }
  claim if (at - @at).abs() > 1 { result == 0 }

  match (at - @at).abs() {
    0 => @force
    1 => @force / 2
    else => 0
  }
}

pub fn Gust.strain_as_it_strikes(self, wire: Line, at: Position) -> Int {
  wire.strain(at) + @push(at)
}

// `blown` is the loose ice that the gust took off its span.
pub data Strike { gust: Gust, is_ridden_out: Bool, blown: List<Piece> = [], points: Int = 0 }

// Whether this is what its gust does to the line `before`, which it leaves as `after`.
pub spec fn Strike.is_between(self, before: Line, after: Line, limit: Int) -> Bool {
  (struck, left) = (before.spans[@gust.at], after.spans[@gust.at])
  holds = every at in 0..span_count { before.strain(at) + @gust.push(at) <= limit }
  if not holds {
    return not @is_ridden_out and after == before and @blown.is_empty() and @points == 0
  }

  @is_ridden_out
    and @points == 20 * @gust.force * struck.word.layers.size
    and @blown == struck.loose
    and left.loose.is_empty()
    and left.word == struck.word
    and every at in 0..span_count { at == @gust.at or after.spans[at] == before.spans[at] }
}

fn Gust.strike(self, edit wire: Line, limit: Int) -> Strike {
  claim result.gust == self and result.is_between(old wire, wire, limit)
  claim every at in 0..span_count { wire.strain(at) <= (old wire).strain(at) }

  if positions().any(at => @strain_as_it_strikes(wire, at) > limit) {
    return Strike { gust: self, is_ridden_out: false }
  }

  blown = replace(edit wire.spans[@at].loose, [])
  points = points_per_kilogram * @force * wire.spans[@at].word.layers.size
  Strike { gust: self, is_ridden_out: true, blown, points }
}

// What a night's gusts have come to so far.
pub type Tally {
  pub readonly ridden_out: Int = 0,
  pub readonly points: Int = 0,
  // The gust that snapped the wire, if one did.
  pub readonly fatal: Gust? = none,
}
  claim 0 <= @points <= 20 * 22 * 3 * @ridden_out

pub fn Tally.new() -> Tally { Tally {} }

// The wind pulls on a span only as it strikes, so this is 0 unless the night ended at that moment.
pub fn Tally.fatal_push(self, at: Position) -> Int {
  if @fatal is some(gust) { gust.push(at) } else { 0 }
}

// Claims use this and not the game's own sum, so that a slip in one isn't a slip in both.
pub spec fn Tally.strain_with_fatal_gust(self, wire: Line, at: Position) -> Int {
  wire.strain(at) + @fatal_push(at)
}

// A gust is only blamed if the wire bore its ice, and couldn't bear the wind as well.
pub spec fn Tally.blames_fairly(self, wire: Line, limit: Int) -> Bool {
  gust = @fatal else return true
  (every at in 0..span_count { wire.strain(at) <= limit })
    and any at in 0..span_count { wire.strain(at) + gust.push(at) > limit }
}

// Whether this is `before` with the strike added, if there was one.
pub spec fn Tally.has_counted(self, before: Tally, struck: Strike?) -> Bool {
  strike = struck else return self == before
  @points == before.points + strike.points
    and @ridden_out == before.ridden_out + (if strike.is_ridden_out { 1 } else { 0 })
    and @fatal == (if strike.is_ridden_out { none } else { some(strike.gust) })
}

// Lets a gust that's due strike, unless the ice has already snapped the wire.
pub fn Tally.meet(edit self, due: Gust?, edit wire: Line, limit: Int) -> Strike? {
  // A night has 72 pieces, so the tally can't overflow.
  proved require 6 * @ridden_out <= 72 and @fatal is none
  spec bears_ice = every at in 0..span_count { (old wire).strain(at) <= limit }
  claim (result is not none) == (due is not none and bears_ice)
  claim @has_counted(old self, result)
  claim if result is some(strike) {
    due == strike.gust and strike.is_between(old wire, wire, limit)
  } else {
    identical(wire, old wire)
  }

  claim @blames_fairly(wire, limit)
  claim (every at in 0..span_count { @strain_with_fatal_gust(wire, at) <= limit })
    == if result is some(strike) { strike.is_ridden_out } else { bears_ice }

  // The wind never changes a word, or adds more to a span than it was forecast to.
  claim every at in 0..span_count { wire.spans[at].word == (old wire).spans[at].word }
  claim wire.layer_count() == (old wire).layer_count()
  claim every at in 0..span_count {
    @strain_with_fatal_gust(wire, at) <= (old wire).strain(at) + (due?.push(at) else 0)
  }

  gust = try due
  if positions().any(at => wire.strain(at) > limit) { return none }
  strike = gust.strike(edit wire, limit)
  if strike.is_ridden_out { @ridden_out += 1 } else { @fatal = gust }
  @points += strike.points
  strike
}

// The span that each of a night's gusts strikes. It's drawn at dusk, so no move can change it.
pub data Track { spans: List<Position> }
  where spans.size == gusts_per_night and always_moves_on(spans)

fn always_moves_on(spans: [Position]) -> Bool {
  claim result == every i in 1..spans.size { spans[i] != spans[i - 1] }

  for i in 1..spans.size {
    if spans[i] == spans[i - 1] { return false }
  }

  true
}

pub fn random_track(seed: Int) -> Track {
  var rng = random.new(seed)
  var spans: List<Position> = [rng.below(span_count)]
  for last in 0..gusts_per_night - 1 {
    // Going round by one to four spans reaches each of the others equally often.
    spans.push((spans[last] + rng.between(1, span_count - 1)) % span_count)
  }

  Track { spans }
}

pub data Forecast { gust: Gust, pieces_away: Int } where 1 <= pieces_away <= pieces_per_hour

// The gust that's on its way once this many pieces have landed.
pub fn Track.forecast(self, landed: Size) -> Forecast? {
  claim (result is not none) == (6 <= landed < 66)
  claim if result is some(coming) {
    (landed + coming.pieces_away) % 6 == 0
      and coming.gust.force == 4 + 2 * ((landed + coming.pieces_away - 12) / 6)
      and coming.gust.at == @spans[(landed + coming.pieces_away - 12) / 6]
  }

  claim if result is some(coming) and landed >= 12 { coming.gust.at != @spans[landed / 6 - 2] }

  gusts_before = landed / pieces_per_hour - 1
  if not (0 <= gusts_before < gusts_per_night) { return none }
  gust = Gust { at: @spans[gusts_before], force: first_force + force_added_hourly * gusts_before }
  Forecast { gust, pieces_away: pieces_per_hour - landed % pieces_per_hour }
}

// Whether the last gust is over once this many pieces have landed.
pub fn has_dropped(landed: Int) -> Bool {
  claim result == (landed >= 66)

  landed / pieces_per_hour > gusts_per_night
}
