// The hills, and the town that the line feeds.
import browser
import ../stage { Stage, road_y }
import ./brush { Pen, count_across, glow, mix, noise, spike }

// `power` is how brightly the windows are lit, from 0 to 1.
pub fn paint(pen: Pen, on: Stage, power: F64) {
  paint_hill(pen, on, 545, "rgb(34 48 92 / 0.6)")
  paint_hill(pen, on, 600, "#1b2a52")
  for tree in 0..count_across(on.width, 24) {
    x = (F64(tree) + noise(tree, 4) - 1.0) * 24.0
    if noise(tree / 4, 5) > 0.3 {
      paint_pine(pen, x, hill_y(x, 600) + 4.0, mix(22, 48, noise(tree, 6)))
    }
  }

  pen.fill_style = "#344877"
  pen.fill_rect(0, road_y - 14.0, on.width, 14)
  for house in 0..count_across(on.width, 84) {
    paint_house(pen, house, (F64(house) + noise(house, 7) * 0.25) * 84.0, power)
  }

  pen.fill_style = "#141d38"
  pen.fill_rect(0, road_y, on.width, stage.height - road_y)
  pen.fill_style = "#5f77a8"
  pen.fill_rect(0, road_y, on.width, 2)
}

fn hill_y(x: F64, level: F64) -> F64 {
  level + 24.0 * (x / 190.0 + level).sin() + 9.0 * (x / 71.0 + level * 2.0).sin()
}

fn paint_hill(pen: Pen, on: Stage, level: F64, color: Str) {
  pen.fill_style = color
  pen.begin_path()
  pen.move_to(0, stage.height)
  for step in 0..count_across(on.width, 16) {
    pen.line_to(F64(step) * 16.0, hill_y(F64(step) * 16.0, level))
  }

  pen.line_to(on.width, stage.height)
  pen.fill()
}

fn paint_pine(pen: Pen, x: F64, y: F64, size: F64) {
  for tier in [0.0, 1.0, 2.0] {
    spike(pen, x, y - tier * size * 0.25, size * (0.6 - tier * 0.14), -size * 0.5)
  }
}

fn paint_house(pen: Pen, number: Int, x: F64, power: F64) {
  floors = if noise(number, 8) > 0.6 { 2 } else { 1 }
  (width, walls) = (mix(40, 54, noise(number, 9)), 10.0 + 16.0 * F64(floors))
  eaves = road_y - 10.0 - walls
  glow(pen, x, eaves + walls * 0.6, 56, "255 190 90", 0.3 * power)
  pen.fill_style = "#101833"
  pen.fill_rect(x - width / 2.0, eaves, width, walls)
  pen.fill_rect(x + width * 0.2, eaves - 20.0, 6, 16)
  pen.fill_style = "#6f87b8"
  spike(pen, x, eaves, width + 12.0, -19)

  for window_number in 0..floors * 2 {
    brightness = power * mix(0.45, 1, noise(number, 10 + window_number))
    pen.fill_style = "rgb(255 208 116 / {(0.04 + brightness).to_fixed(3)})"
    (column, floor) = (F64(window_number % 2), F64(window_number / 2))
    pen.fill_rect(x - 13.0 + column * 18.0, eaves + 7.0 + floor * 16.0, 8, 10)
  }
}
