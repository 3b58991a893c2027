// What the picture is of, and the parts of it that move smoothly toward that.
import ./rules/families
import ./rules/game { Ending }
import ./rules/line { Line, Position, Span, positions, span_count }
import ./rules/pieces { Piece }
import ./rules/wind { Strike, strongest_force }
import ./rules/word { Word }
import ./stage { Point, Stage, cloud_y, wire_y }
import ./tiles { Placed, Tile, kind_of }

// `descent` runs from 0 in the clouds to 1 at the wire.
pub data Falling { piece: Piece, descent: F64 }

// The piece is never wider than its span, so a tap on it is a tap on that span.
pub fn Falling.place(self, on: Stage) -> Placed {
  tile = Tile { letters: @piece.label(), kind: kind_of(@piece) }
  tile.place(
    min((on.span_width() / 8.0).clamp(22, 54), (on.span_width() - 2.0) / tile.place(1).width)
  )
}

pub data Subject {
  line: Line,
  limit: Int,
  progress: F64 = 0.0,
  falling: Falling? = none,
  aim: Position? = none,
  at_risk: List<Position> = [],
  // The span that a gust is forecast for.
  threatened: Position? = none,
  ending: Ending? = none,
}

// A span's strain, as a share of what it can bear.
pub fn Subject.stress(self, at: Position) -> F64 { F64(@line.strain(at)) / F64(@limit) }

// The first screen's line shows one word growing, a layer to a span.
pub fn showcase() -> Subject {
  growth: List<Piece> = [:y, :un, :ness]
  var spans = List.filled_by(4, layers => sample_span("HAP", growth[..layers]))
  spans.push(sample_span("RELY", [:able]))
  Subject { line: Line { spans }, limit: 40 }
}

fn sample_span(root: Str, added: [Piece]) -> Span {
  family = families.built_in.first_where(it => it.root == root) else panic("there's no such root")
  var span = Span { word: Word(family) }
  for piece in added { _ = span.receive(piece) }
  span
}

// A wire's sag follows its stress like a spring, so it bounces when the load changes.
data Spring { value: F64 = 0.0, speed: F64 = 0.0 }

fn Spring.follow(edit self, target: F64, seconds: F64) {
  // A longer step would make it swing ever wider.
  step = min(seconds, 0.05)
  @speed += ((target - @value) * 110.0 - @speed * 6.0) * step
  @value += @speed * step
}

pub type EffectKind =
  | landed(points: Int)
  | shed(word: Word, points: Int)
  | crew(word: Word)
  | gust(Strike)

pub data Effect { at: Position, kind: EffectKind, age: F64 = 0.0 }

const effect_seconds = 2.2

// A word hangs this far below its wire.
pub const hanger_length = 24.0

// `time` drives the rain, the clouds and the wind, and stands still for someone who has asked for
// less motion, which `is_calm` says. Nothing swings or bounces for them. `aim` glides from span to
// span.
pub type Scene {
  pub readonly time: F64 = 0.0,
  pub readonly is_calm: Bool = false,
  pub readonly aim: F64 = 2.0,
  pub readonly progress: F64 = 0.0,
  pub readonly seconds_since_ending: F64 = 0.0,
  pub readonly effects: List<Effect> = [],
  sags: List<Spring>,
}

pub fn Scene.new() -> Scene { Scene { sags: List.filled(span_count, Spring {}) } }

pub fn Scene.advance(edit self, subject: Subject, seconds: F64, is_calm: Bool = false) {
  @is_calm = is_calm
  if not is_calm { @time += seconds }
  @seconds_since_ending = if subject.ending is none { 0.0 } else { @seconds_since_ending + seconds }
  @progress = approach(@progress, subject.progress, seconds * 2.0)
  if subject.aim is some(at) { @aim = approach(@aim, F64(at), seconds * 18.0) }
  for at in positions() {
    if is_calm {
      @sags[at] = Spring { value: subject.stress(at) }
    } else {
      @sags[at].follow(subject.stress(at), seconds)
    }
  }

  for edit effect in @effects { effect.age += seconds }
  @effects.retain(effect => effect.age < effect_seconds)
}

pub fn Scene.show(edit self, at: Position, kind: EffectKind) { @effects.push(Effect { at, kind }) }

// A new root grows from 0 to 1, once the old word is out of its way.
pub fn Scene.word_size(self, at: Position) -> F64 {
  latest = @effects.last_where(effect => effect.at == at) else return 1.0
  delay = match latest.kind {
    :landed(_) | :gust(_) => return 1.0
    :shed(_, _) => 0.15
    :crew(_) => 0.7
  }

  ((latest.age - delay) / 0.2).clamp(0, 1)
}

// The loose ice that a gust has just taken off the span, and that may still be in sight.
pub fn Scene.blown_from(self, at: Position) -> List<Piece> {
  @effects.flat_map(it => if it.at == at and it.kind is :gust(strike) { strike.blown } else { [] })
}

// How far a gust has swung the span to the right, from -1 to 1. It has died away as the effect
// ends.
pub fn Scene.swing(self, at: Position) -> F64 {
  if @is_calm { return 0.0 }
  @effects.sum(effect => {
    :gust(strike) = effect.kind else return 0.0
    strength = (F64(strike.gust.push(at)) / F64(strongest_force)).sqrt()
    strength * (effect.age * 8.0).sin() * (1.0 - effect.age / effect_seconds).pow(2)
  })
}

// The angle at which each half of a snapped wire hangs, in radians.
pub fn Scene.dangle(self) -> F64 {
  (age, at_rest) = (@seconds_since_ending, 0.2)
  if @is_calm { at_rest } else { at_rest + 0.8 * (-age * 1.6).exp() * (age * 4.0).cos() }
}

// The angle of a word that was knocked off this many seconds ago, and is drifting down.
pub fn Scene.rocking(self, age: F64) -> F64 {
  if @is_calm { 0.0 } else { 0.09 * (age * 5.0).sin() }
}

fn Scene.swing_x(self, on: Stage, at: Position) -> F64 { @swing(at) * on.span_width() * 0.16 }

fn approach(from: F64, to: F64, pull: F64) -> F64 { to + (from - to) * (-pull).exp() }

// A pole leans toward whichever of its spans pulls harder.
pub fn Scene.pole_top(self, on: Stage, pole: Int) -> Point {
  left = if pole > 0 { @sags[pole - 1].value } else { 0.0 }
  right = if pole < span_count { @sags[pole].value } else { 0.0 }
  Point { x: on.x(F64(pole) + (right - left) * 0.04), y: wire_y }
}

// The point of a span's wire that's `along` it, from 0 to 1.
pub fn Scene.wire_point(self, on: Stage, at: Position, along: F64) -> Point {
  (left, right) = (@pole_top(on, at), @pole_top(on, at + 1))
  sag = (0.14 + @sags[at].value - 0.4 * @swing(at)) * min(on.span_width() * 0.5, 84.0)
  slack = 4.0 * along * (1.0 - along)
  Point {
    x: left.x + (right.x - left.x) * along + @swing_x(on, at) * slack,
    y: wire_y + sag * slack,
  }
}

// The anchor that a span's word hangs from, which is the middle of its top edge.
pub fn Scene.word_point(self, on: Stage, at: Position) -> Point {
  Point { x: on.middle(at) + @swing_x(on, at), y: @wire_point(on, at, 0.5).y + hanger_length }
}

// How far a span's word has turned about that point, in radians.
pub fn Scene.word_tilt(self, at: Position) -> F64 {
  0.016 * (@time * 1.3 + F64(at) * 1.7).sin() - 0.35 * @swing(at)
}

// The middle of the falling piece, which comes to rest on the wire of the span that it's aimed at.
pub fn Scene.piece_point(self, on: Stage, falling: Falling, aim: Position) -> Point {
  landing_y = @wire_point(on, aim, 0.5).y - falling.place(on).height / 2.0
  Point { x: on.x(@aim + 0.5), y: cloud_y + (landing_y - cloud_y) * falling.descent }
}
