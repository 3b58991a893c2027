// Small helpers for painting.
import browser
import math { tau }
import ../stage { Point }

pub type Pen = CanvasRenderingContext2D

// A number from 0 to 1 that looks random, and is the same in every frame.
pub fn noise(index: Int, salt: Int) -> F64 {
  ((F64(index) * 12.9898 + F64(salt) * 78.233).sin() * 43758.5453).floor_mod(1.0)
}

pub fn mix(from: F64, to: F64, share: F64) -> F64 { from + (to - from) * share }

// Eases from 0 to 1 as `time` goes from `start` to `end`.
pub fn phase(time: F64, start: F64, end: F64) -> F64 {
  share = ((time - start) / (end - start)).clamp(0, 1)
  share * share * (3.0 - 2.0 * share)
}

// How many things it takes to cover a width, at this spacing.
pub fn count_across(width: F64, spacing: F64) -> Int {
  (width / spacing).to_int_clamped(0, 1000) + 2
}

pub fn disc(pen: Pen, x: F64, y: F64, radius: F64) {
  pen.begin_path()
  pen.arc(x, y, radius, 0, tau)
  pen.fill()
}

pub fn rounded_box(pen: Pen, x: F64, y: F64, width: F64, height: F64, radius: F64) {
  pen.begin_path()
  pen.round_rect(x, y, width, height, radius)
  pen.fill()
}

// A triangle whose base is centered on the point. It points up if `length` is negative.
pub fn spike(pen: Pen, x: F64, y: F64, width: F64, length: F64) {
  pen.begin_path()
  pen.move_to(x - width / 2.0, y)
  pen.line_to(x + width / 2.0, y)
  pen.line_to(x, y + length)
  pen.fill()
}

pub fn stroke_through(pen: Pen, points: [Point], color: Str, width: F64) {
  pen.stroke_style = color
  pen.line_width = width
  pen.line_cap = :round
  pen.line_join = :round
  pen.begin_path()
  for point in points { pen.line_to(point.x, point.y) }
  pen.stroke()
}

// A soft pool of light. `rgb` is written as in "255 200 90".
pub fn glow(pen: Pen, x: F64, y: F64, radius: F64, rgb: Str, strength: F64) {
  light = pen.create_radial_gradient(x, y, 0, x, y, radius)
  light.add_color_stop(0, "rgb({rgb} / {strength.to_fixed(3)})")
  light.add_color_stop(1, "rgb({rgb} / 0)")
  pen.fill_style = light
  disc(pen, x, y, radius)
}
