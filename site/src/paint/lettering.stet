// Tiles and the words that they make. Everything is drawn round the pen's origin.
import browser
import ../rules/word { Word }
import ../tiles { Kind, Placed }
import ./brush { Pen, mix, noise, rounded_box, spike }

const tile_font = `ui-monospace, "SF Mono", Menlo, Consolas, "DejaVu Sans Mono", monospace`

// A tile's top, its bottom and its letters.
pub table colors(kind: Kind) -> (Str, Str, Str) {
  :root   => ("#ffe2a0", "#f2b04e", "#3c2406")
  :prefix => ("#e4fcff", "#7fdcf2", "#06364a")
  :suffix => ("#f4f0ff", "#b9adfa", "#261a63")
  :loose  => ("#aab6cb", "#7f8ca6", "#131a2c")
}

pub fn paint_word(pen: Pen, word: Word, span_width: F64) {
  // A stack is painted from the bottom, so that each tile's icicles lie over the next.
  for placed in reverse tiles.lay_out(word, span_width) { paint_tile(pen, placed) }
}

// The light round a word that's ready to be knocked off.
pub fn paint_halo(pen: Pen, word: Word, span_width: F64, time: F64) {
  pen.save()
  pen.shadow_color = "#b8f4ff"
  pen.shadow_blur = 24.0 + 10.0 * (time * 4.0).sin()
  pen.fill_style = "white"
  for it in tiles.lay_out(word, span_width) {
    rounded_box(pen, it.x - 2.0, it.y - 3.0, it.width + 4.0, it.height + 5.0, it.font_size * 0.32)
  }

  pen.restore()
}

pub fn paint_tile(pen: Pen, placed: Placed) {
  Placed { tile, x, y, width, height, font_size } = placed
  (top, bottom, ink) = colors(tile.kind)
  shades = pen.create_linear_gradient(0, y, 0, y + height)
  shades.add_color_stop(0, top)
  shades.add_color_stop(1, bottom)
  pen.fill_style = shades
  rounded_box(pen, x + 0.75, y, width - 1.5, height - 1.0, font_size * 0.24)
  if tile.kind != :root {
    for i in 0..tile.letters.size {
      along = (F64(i) + 1.0) / (F64(tile.letters.size) + 1.0)
      length = font_size * mix(0.2, 0.5, noise(i, Int(tile.letters[0])))
      spike(pen, x + width * along, y + height - 2.0, font_size * 0.26, length)
    }
  }

  pen.fill_style = ink
  pen.font = "700 {font_size.to_fixed(1)}px {tile_font}"
  pen.text_align = :center
  pen.text_baseline = :alphabetic
  pen.fill_text(tile.letters, x + width / 2.0, y + height / 2.0 + font_size * 0.34)
}
