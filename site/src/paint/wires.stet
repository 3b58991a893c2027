// The poles, the wire, and all that hangs on it.
import browser
import ../rules/line { Position, Span, positions, span_count }
import ../scene { Scene, Subject }
import ../stage { Point, Stage, road_y }
import ./brush { Pen, glow, mix, noise, phase, rounded_box, spike, stroke_through }
import ./effects
import ./lettering
import ./loose_ice

const segments = 20

pub fn paint(pen: Pen, on: Stage, scene: Scene, subject: Subject) {
  for pole in 0..=span_count { paint_pole(pen, on.x(F64(pole)), scene.pole_top(on, pole)) }
  paint_lead(pen, scene.pole_top(on, 0), 0)
  paint_lead(pen, scene.pole_top(on, span_count), on.width)
  for at in positions() {
    span = subject.line.spans[at]
    if subject.ending == :snapped(at) {
      paint_break(pen, on, scene, at, span)
      continue
    }

    wire = List.filled_by(segments + 1, i => scene.wire_point(on, at, F64(i) / F64(segments)))
    paint_hanging_word(pen, on, scene, at, span)
    paint_wire(pen, wire, span.load(), subject.at_risk.has(at), scene.time)
    loose_ice.paint(pen, loose_ice.pile(on, scene, at, span.loose))
  }

  for pole in 0..=span_count { paint_insulator(pen, scene.pole_top(on, pole)) }
}

fn paint_pole(pen: Pen, foot_x: F64, top: Point) {
  post = [Point { x: foot_x, y: road_y }, top.moved(0, 8)]
  stroke_through(pen, post, "#0b1022", 8)
  stroke_through(pen, post.map(point => point.moved(-3, 0)), "rgb(170 210 255 / 0.4)", 1.5)
  stroke_through(pen, [top.moved(-12, 20), top.moved(0, 38), top.moved(12, 20)], "#0b1022", 2.5)
  stroke_through(pen, [top.moved(-16, 19), top.moved(16, 19)], "#0b1022", 5)
  stroke_through(pen, [top.moved(-16, 16), top.moved(16, 16)], "#b5d6f5", 1.5)
}

fn paint_insulator(pen: Pen, top: Point) {
  pen.fill_style = "#6fd6c4"
  rounded_box(pen, top.x - 4.5, top.y - 7.0, 9, 9, 4)
  pen.fill_style = "#3fa79c"
  rounded_box(pen, top.x - 7.0, top.y + 1.0, 14, 6, 3)
}

// The wire goes on past the end poles, to the edge of the picture.
fn paint_lead(pen: Pen, top: Point, edge_x: F64) {
  paint_wire(pen, [top, Point { x: edge_x, y: top.y + 5.0 }], 0, false, 0)
}

// The glaze and the icicles grow with the load, and a wire that's at risk glows red.
fn paint_wire(pen: Pen, wire: [Point], load: Int, is_at_risk: Bool, time: F64) {
  pen.fill_style = "rgb(205 236 255 / 0.7)"
  for i in 1..wire.size - 1 {
    spike(pen, wire[i].x, wire[i].y, 4, (3.0 + F64(load)) * mix(0.2, 1.1, noise(i, 20)))
  }

  if is_at_risk {
    stroke_through(pen, wire, "rgb(255 70 60 / {0.32 + 0.14 * (time * 7.0).sin()})", 18)
  }

  stroke_through(pen, wire, if is_at_risk { "#ff7a66" } else { "#b5d6f5" }, 3.5 + F64(load) * 0.16)
  stroke_through(pen, wire, "#18203c", 1.6)
}

fn paint_hanging_word(pen: Pen, on: Stage, scene: Scene, at: Position, span: Span) {
  anchor = scene.word_point(on, at)
  hanger = [anchor.moved(-10, 3), scene.wire_point(on, at, 0.5), anchor.moved(10, 3)]
  stroke_through(pen, hanger, "#b5d6f5", 1.5)
  pen.save()
  pen.translate(anchor.x, anchor.y)
  pen.rotate(scene.word_tilt(at))
  pen.scale(scene.word_size(at), scene.word_size(at))
  if span.word.is_full() {
    lettering.paint_halo(pen, span.word, on.span_width(), scene.time)
  }

  lettering.paint_word(pen, span.word, on.span_width())
  pen.restore()
}

// The word and its ice crash to the road, and the halves of the wire swing down, spitting sparks.
fn paint_break(pen: Pen, on: Stage, scene: Scene, at: Position, span: Span) {
  age = scene.seconds_since_ending
  anchor = scene.word_point(on, at)
  glow(pen, anchor.x, anchor.y, 420, "190 230 255", 0.9 * (1.0 - phase(age, 0, 0.7)))
  for side, direction in [1.0, -1.0] {
    half = dangling_half(scene.pole_top(on, at + side), direction, on.span_width(), scene.dangle())
    paint_wire(pen, half, 0, false, 0)
    glow(pen, half[segments].x, half[segments].y, 40, "255 220 130", 0.7)
    effects.paint_shards(pen, half[segments], min(age, 2.7).floor_mod(0.9), "#ffe08a")
  }

  drop = min(age * age * 2.0, 1.0)
  var fallen = loose_ice.pile(on, scene, at, span.loose)
  for edit perch in fallen { perch.top.y += (road_y - 44.0 - anchor.y) * drop }
  loose_ice.paint(pen, fallen)

  pen.save()
  pen.translate(anchor.x, mix(anchor.y, road_y - 44.0, drop))
  pen.rotate(drop * 0.16)
  lettering.paint_word(pen, span.word, on.span_width())
  pen.restore()
}

fn dangling_half(top: Point, direction: F64, span_width: F64, swing: F64) -> List<Point> {
  length = min(span_width * 0.55, 260.0)
  List.filled_by(segments + 1, i => {
    along = F64(i) / F64(segments)
    top.moved(direction * swing.sin() * length * along.pow(0.6), swing.cos() * length * along)
  })
}
