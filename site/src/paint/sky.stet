// The sky, its clouds and the rain. `progress` runs from 0 at dusk to 1 at dawn.
import browser
import math { tau }
import ../stage { Stage }
import ./brush { Pen, count_across, glow, mix, noise }

data Color { red: F64, green: F64, blue: F64 }

fn rgb(red: F64, green: F64, blue: F64) -> Color { Color { red, green, blue } }

// These are spread evenly through the night.
const overhead = [
  rgb(27, 30, 72), rgb(12, 19, 48), rgb(8, 14, 36), rgb(9, 16, 40), rgb(16, 28, 62),
  rgb(58, 92, 150),
]

const horizon = [
  rgb(190, 110, 128), rgb(70, 76, 132), rgb(42, 72, 114), rgb(40, 80, 118), rgb(84, 92, 144),
  rgb(255, 190, 132),
]

fn color_at(colors: [Color], progress: F64) -> Text {
  place = progress * F64(colors.size - 1)
  index = place.floor().to_int_clamped(0, colors.size - 2)
  (from, to, share) = (colors[index], colors[index + 1], place - F64(index))
  (red, green) = (mix(from.red, to.red, share), mix(from.green, to.green, share))
  "rgb({red} {green} {mix(from.blue, to.blue, share)})"
}

pub fn paint(pen: Pen, on: Stage, progress: F64) {
  shades = pen.create_linear_gradient(0, 60, 0, 620)
  shades.add_color_stop(0, color_at(overhead, progress))
  shades.add_color_stop(1, color_at(horizon, progress))
  pen.fill_style = shades
  pen.fill_rect(0, 0, on.width, stage.height)

  sunrise = (progress - 0.85) / 0.15
  if sunrise > 0.0 {
    glow(pen, on.width * 0.8, mix(640, 540, sunrise), 300, "255 236 180", sunrise)
  }
}

// Three banks of cloud drift at different speeds, with the nearest at the top.
pub fn paint_clouds(pen: Pen, on: Stage, time: F64) {
  spacing = 90.0
  for bank, color in ["rgb(74 88 134 / 0.3)", "rgb(38 48 88 / 0.8)", "#151c3a"] {
    drift = time * F64(4 + bank * 4) / spacing
    pen.fill_style = color
    pen.begin_path()
    y = 74.0 - F64(bank) * 24.0
    pen.rect(0, 0, on.width, y)
    for i in -1..count_across(on.width, spacing) + 1 {
      puff = i + drift.floor().to_int_clamped()
      (x, radius) = ((F64(puff) - drift) * spacing, mix(58, 92, noise(puff, bank)))
      pen.move_to(x + radius, y)
      pen.ellipse(x, y, radius, radius * 0.5, 0, 0, tau)
    }

    pen.fill()
  }
}

// `strength` is from 0 to 1.
pub fn paint_rain(pen: Pen, on: Stage, time: F64, strength: F64) {
  slant = 0.18
  pen.stroke_style = "rgb(190 220 255 / {(0.24 * strength).to_fixed(3)})"
  pen.line_width = 1.2
  pen.begin_path()
  for drop in 0..count_across(on.width, 9) {
    nearness = noise(drop, 1)
    y = (noise(drop, 2) * stage.height + time * mix(320, 640, nearness)).floor_mod(stage.height)
    x = (noise(drop, 3) * on.width - y * slant).floor_mod(on.width)
    length = mix(8, 22, nearness)
    pen.move_to(x, y)
    pen.line_to(x - length * slant, y + length)
  }

  pen.stroke()
}
