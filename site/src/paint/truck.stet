// The repair crew drives in, lifts a word down with its boom, and drives off with it.
import browser
import ../rules/word { Word }
import ../stage { Point, Stage, road_y }
import ./brush { Pen, disc, glow, mix, phase, rounded_box, stroke_through }
import ./lettering

pub fn paint(pen: Pen, on: Stage, anchor: Point, word: Word, age: F64) {
  driven_off = phase(age, 1.3, 2.2) * (on.width + 120.0 - anchor.x)
  bed = Point { x: mix(-120, anchor.x, phase(age, 0, 0.4)) + driven_off, y: road_y - 12.0 }
  lowered = phase(age, 0.55, 1.2)
  reach = phase(age, 0.3, 0.55) - lowered
  stowed_y = bed.y - 26.0
  tip = Point { x: bed.x, y: mix(stowed_y, anchor.y, reach) + 12.0 }
  elbow = Point { x: bed.x - mix(44, 26, reach), y: (bed.y + tip.y) / 2.0 }
  stroke_through(pen, [bed, elbow, tip], "#e8eef9", 6)
  paint_body(pen, bed, age)

  pen.save()
  pen.translate(anchor.x + driven_off, mix(anchor.y, stowed_y, lowered))
  pen.scale(mix(1, 0.4, lowered), mix(1, 0.4, lowered))
  lettering.paint_word(pen, word, on.span_width())
  pen.restore()
}

fn paint_body(pen: Pen, bed: Point, age: F64) {
  pen.save()
  pen.translate(bed.x, bed.y)
  glow(pen, 50, -20, 70, "255 170 40", 0.45 + 0.25 * (age * 14.0).sin())
  glow(pen, 96, 14, 44, "255 250 220", 0.5)
  pen.fill_style = "#ffe08a"
  rounded_box(pen, 45, -23, 10, 8, 3)
  pen.fill_style = "#f28c28"
  rounded_box(pen, -48, 0, 130, 24, 5)
  rounded_box(pen, 36, -17, 34, 24, 6)
  pen.fill_style = "#fff4dc"
  pen.fill_rect(-48, 9, 130, 3)
  pen.fill_style = "#1c2a50"
  rounded_box(pen, 47, -12, 19, 13, 3)
  for x in [-24.0, 56.0] {
    pen.fill_style = "#070b18"
    disc(pen, x, 25, 10)
    pen.fill_style = "#9fb0d0"
    disc(pen, x, 25, 4)
  }

  pen.restore()
}
