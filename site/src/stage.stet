// Where things are in the picture. Its height in units is fixed, and its width follows the window.
import ./rules/line { Position, span_count }

// style.css has this as `--picture-height`.
pub const height = 700.0

// A piece starts with its middle here. `--head` in style.css has to stay above the tallest one.
pub const cloud_y = 118.0

// `--foot` in style.css has to stay below the lowest that a word can hang from here.
pub const wire_y = 340.0
pub const road_y = 668.0

// The share of the width that's outside each end pole. views/dashboard.css has the same margin.
const margin = 0.02

pub data Point { x: F64, y: F64 }

pub fn Point.moved(self, right: F64, down: F64) -> Point { Point { x: @x + right, y: @y + down } }

pub data Stage { width: F64 }

pub fn Stage.span_width(self) -> F64 { @width * (1.0 - 2.0 * margin) / F64(span_count) }

// `along` counts spans from the first pole, so 1.5 is the middle of the second span.
pub fn Stage.x(self, along: F64) -> F64 { @width * margin + along * @span_width() }

pub fn Stage.middle(self, at: Position) -> F64 { @x(F64(at) + 0.5) }

// How far across the picture a span's middle is. On a stage 100 units wide, a unit is one percent.
pub fn percent_across(at: Position) -> F64 { Stage { width: 100.0 }.middle(at) }

// The span that's this share of the way across the picture.
pub fn span_under(share: F64) -> Position {
  along = (share - margin) / (1.0 - 2.0 * margin) * F64(span_count)
  along.floor().to_int_clamped(0, span_count - 1)
}

test "the pointer is over the span that's drawn under it" (at: Position) {
  phone = Stage { width: 400.0 }
  expect span_under(phone.x(F64(at) + each(0.01, 0.99)) / 400.0) == at
  expect span_under(-0.5) == 0 and span_under(1.0) == 4
}
