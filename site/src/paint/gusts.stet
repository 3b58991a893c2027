// The mark on the span that a gust is forecast for, and the gust itself.
import browser
import math { tau }
import ../rules/line { Position }
import ../rules/wind { Strike }
import ../scene { Scene }
import ../stage { Point, Stage, cloud_y, road_y }
import ./brush { Pen, mix, noise, phase, stroke_through }
import ./loose_ice

// style.css has the same color.
const color = "#a5f3d5"

// A dashed frame round the span, with curls of wind at its top.
pub fn paint_mark(pen: Pen, on: Stage, at: Position, time: F64) {
  (left, width, top) = (on.x(F64(at)) + 9.0, on.span_width() - 18.0, cloud_y + 70.0)
  thickness = (width / 70.0).clamp(2.5, 6)
  pen.save()
  pen.begin_path()
  pen.round_rect(left, top, width, road_y - 16.0 - top, 14)
  pen.fill_style = "rgb(165 243 213 / 0.07)"
  pen.fill()
  pen.stroke_style = color
  pen.line_width = thickness
  pen.line_cap = :butt
  pen.set_line_dash([thickness * 4.0, thickness * 3.0])
  pen.stroke()
  pen.set_line_dash([])

  pen.global_alpha = 0.55
  length = min(width * 0.55, 150.0)
  for curl in 0..3 {
    x = on.middle(at) + length * (0.4 + 0.2 * (time * 2.0 + F64(curl) * 2.1).sin())
    paint_curl(pen, Point { x, y: top + 44.0 + 30.0 * F64(curl) }, length, thickness)
  }

  pen.restore()
}

pub fn paint_strikes(pen: Pen, on: Stage, scene: Scene) {
  for effect in scene.effects {
    if effect.kind is :gust(strike) { paint_strike(pen, on, scene, strike, effect.age) }
  }
}

// For someone who has asked for less motion, the wind and the ice fade where they are.
fn paint_strike(pen: Pen, on: Stage, scene: Scene, strike: Strike, age: F64) {
  (at, flight) = (strike.gust.at, if scene.is_calm { 0.0 } else { age })
  pen.save()
  pen.global_alpha = 0.8 * (1.0 - phase(age, 0.4, 1.1))
  for curl in 0..8 + strike.gust.force / 2 {
    along = F64(at) + mix(-0.3, 1, noise(curl, 40)) + flight * mix(1.2, 2.4, noise(curl, 41))
    head = Point { x: on.x(along), y: mix(200, 520, noise(curl, 42)) }
    paint_curl(pen, head, on.span_width() * mix(0.4, 0.9, noise(curl, 43)), 2.5)
  }

  pen.global_alpha = 1.0 - phase(age, 0.6, 1.1)
  var flying = loose_ice.pile(on, scene, at, strike.blown)
  for i, edit perch in flying {
    distance = flight * (flight + 0.4) * mix(1, 2, noise(i, 44))
    perch.top = perch.top.moved(distance * on.span_width(), distance * mix(0, 40, noise(i, 45)))
    perch.tilt += flight * mix(4, 9, noise(i, 46))
  }

  loose_ice.paint(pen, flying)
  pen.restore()
}

// A streak that blows to the right, and curls up at its head.
fn paint_curl(pen: Pen, head: Point, length: F64, thickness: F64) {
  radius = thickness * 3.0
  curl = List.filled_by(10, i => {
    angle = F64(i) / 13.0 * tau
    head.moved(radius * angle.sin(), radius * (angle.cos() - 1.0))
  })

  stroke_through(pen, [head.moved(-length, 0)][..] + curl, color, thickness)
}
