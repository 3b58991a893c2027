// What each move sets off. An effect's look depends only on its age.
import browser
import math { tau }
import ../rules/line { Line, Position, positions }
import ../rules/pieces { Piece }
import ../rules/word { Word }
import ../scene { Effect, Scene, hanger_length }
import ../stage { Point, Stage, cloud_y, road_y, wire_y }
import ./brush { Pen, glow, mix, noise, phase, spike }
import ./lettering
import ./loose_ice { Perch }
import ./truck

// A word that's knocked off loses a layer this often, in seconds.
const peel_interval = 0.4

const note_size = 22.0
const note_rise = 44.0

// A comma hangs this far below the baseline, as a share of the size.
const note_descent = 0.2

pub fn paint(pen: Pen, on: Stage, scene: Scene, wire: Line) {
  for effect in scene.effects {
    (anchor, age) = (scene.word_point(on, effect.at), effect.age)
    match effect.kind {
      :landed(points) => {
        paint_streak(pen, anchor, age)
        paint_shards(pen, anchor, age, if points > 0 { "#e4fcff" } else { "#8d9ab3" })
      }
      :shed(word, _) => paint_peeling(pen, on, scene, anchor, word, age)
      :crew(word) => truck.paint(pen, on, anchor, word, age)
      :gust(_) => {}
    }
  }

  for at in positions() {
    for (note, y) in stack_notes(on, scene, at, wire.spans[at].loose) {
      paint_note(pen, note, on.middle(at), y)
    }
  }
}

fn paint_streak(pen: Pen, anchor: Point, age: F64) {
  pen.fill_style = "rgb(220 245 255 / {(0.4 * (1.0 - phase(age, 0, 0.3))).to_fixed(3)})"
  spike(pen, anchor.x, anchor.y - hanger_length, 44, cloud_y - anchor.y)
}

pub fn paint_shards(pen: Pen, from: Point, age: F64, color: Str) {
  if not (0.0 < age < 0.8) { return }
  pen.fill_style = color
  for shard in 0..22 {
    (angle, speed) = (noise(shard, 30) * tau, mix(60, 260, noise(shard, 31)))
    size = mix(5, 12, noise(shard, 32)) * (1.0 - age / 0.8)
    pen.save()
    pen.translate(
      from.x + angle.cos() * speed * age,
      from.y + (angle.sin() * speed + 320.0 * age) * age,
    )
    pen.rotate(angle + age * 9.0)
    spike(pen, 0, 0, size, size * 1.8)
    pen.restore()
  }
}

// A note starts above the wire and its loose ice. From a tall pile it would run into the next piece
// and the clouds, so it starts from the road instead.
fn note_y(pile: [Perch]) -> F64 {
  if pile.any(perch => perch.row > 4) { return road_y - 24.0 }
  var top = wire_y
  for perch in pile { top = min(top, perch.top.y) }
  top - 10.0
}

// It rises, and has faded by an `age` of 1.
data Note { text: Text, size: F64, age: F64, rise: F64 = note_rise }

fn note_of(on: Stage, effect: Effect, is_calm: Bool) -> Note? {
  (age, large_size) = (effect.age, min(44.0, on.span_width() / 3.6))
  match effect.kind {
    :landed(points) => Note {
      text: if points > 0 { "+{points}" } else { "No fit" },
      size: note_size,
      age,
    }
    :shed(_, points) => Note { text: "+{points.with_commas()}", size: large_size, age: age / 2.0 }
    // A gust's points follow the landing's, which may be on the same span.
    :gust(strike) if strike.points > 0 and age > 0.9 => Note {
      text: "+{strike.points.with_commas()}",
      size: large_size,
      age: (age - 0.9) / 1.3,
      rise: if is_calm { 0.0 } else { note_rise },
    }
    :gust(_) | :crew(_) => none
  }
}

// A span's notes and their baselines, from the newest. Each pushes the older ones up out of its
// way. One that has faded keeps its place, so that they don't drop back.
fn stack_notes(on: Stage, scene: Scene, at: Position, loose: [Piece]) -> List<(Note, F64)> {
  start = note_y(loose_ice.pile(on, scene, at, scene.blown_from(at) + loose))
  var stack = List<(Note, F64)>(), taken_from = stage.height
  for effect in reverse scene.effects {
    if effect.at != at { continue }
    note = note_of(on, effect, scene.is_calm) else continue
    y = min(start - note.rise * min(note.age, 1.0), taken_from - note.size * note_descent)
    taken_from = y - note.size
    stack.push((note, y))
  }

  stack
}

fn paint_note(pen: Pen, note: Note, x: F64, y: F64) {
  pen.save()
  pen.global_alpha = 1.0 - phase(note.age, 0.55, 1)
  pen.font = "800 {note.size.to_fixed(1)}px system-ui, sans-serif"
  pen.text_align = :center

  // The dark edge keeps it readable in front of the town's windows.
  pen.stroke_style = "#0b1126"
  pen.line_width = 4
  pen.stroke_text(note.text, x, y)
  pen.fill_style = "#ffde96"
  pen.fill_text(note.text, x, y)
  pen.restore()
}

// As the word falls, it's peeled back to its root.
fn paint_peeling(pen: Pen, on: Stage, scene: Scene, anchor: Point, word: Word, age: F64) {
  stages = word.peelings()
  for peel in 0..stages.size {
    moment = F64(peel) * peel_interval
    paint_shards(pen, fallen(anchor, moment).moved(0, 20), age - moment, "#cdeeff")
  }

  point = fallen(anchor, age)
  shown = stages[(age / peel_interval).floor().to_int_clamped(0, stages.size - 1)]
  glow(pen, anchor.x, anchor.y, 190, "200 240 255", 0.6 * (1.0 - phase(age, 0, 0.5)))
  pen.save()
  pen.global_alpha = 1.0 - phase(age, 1.6, 2)
  pen.translate(point.x, point.y)
  pen.rotate(scene.rocking(age))
  lettering.paint_word(pen, shown, on.span_width())
  pen.restore()
}

// It drops fast at first, to make room for the next root, and then drifts so that it can be read.
fn fallen(anchor: Point, age: F64) -> Point {
  anchor.moved(0, (road_y - 70.0 - anchor.y) * (age / 2.0).sqrt())
}
