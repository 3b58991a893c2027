// A word is shown as a tile for its root and one for each layer, in reading order.
import ./rules/pieces { Piece }
import ./rules/word { Word }

pub type Kind = root | prefix | suffix | loose

pub data Tile { letters: Text, kind: Kind }

pub fn kind_of(piece: Piece) -> Kind {
  if piece.side == :prefix { :prefix } else { :suffix }
}

// A change of spelling stays with the tile that it changed, as in HAPP I NESS.
pub fn of(word: Word) -> List<Tile> {
  var row: List<Tile> = [Tile { letters: word.family.root, kind: :root }]
  for layer in word.layers {
    tile = Tile { letters: layer.written, kind: kind_of(layer.piece) }
    if tile.kind == :prefix {
      row.insert(0, tile)
      continue
    }

    last = row.size - 1
    kept = row[last].letters.strip_suffix(layer.removed) else panic("a change spans two tiles")
    row[last].letters = "{kept}{layer.inserted}"
    row.push(tile)
  }

  row
}

// A tile's top left corner is measured from the middle of the word's top edge.
pub data Placed { tile: Tile, x: F64, y: F64, width: F64, height: F64, font_size: F64 }

// These are in font sizes. The font is monospaced, so nothing has to be measured.
const letter_width = 0.6
const padding = 0.56
const tile_height = 1.6

// A narrower span stacks its tiles. The `@container` rule in style.css depends on this.
pub const narrowest_row = 170.0

pub fn Tile.place(self, font_size: F64) -> Placed {
  width = (F64(@letters.size) * letter_width + padding) * font_size
  Placed { tile: self, x: -width / 2.0, y: 0, width, height: tile_height * font_size, font_size }
}

// Fits a word under its span: in a row if the span is wide enough, and otherwise in a stack.
pub fn lay_out(word: Word, span_width: F64) -> List<Placed> {
  row = of(word)
  widths = row.map(tile => tile.place(1).width)
  if span_width >= narrowest_row {
    return in_row(row, min(min(span_width / 8.5, 54.0), (span_width - 22.0) / widths.sum()))
  }

  widest = widths.max() else panic("a word has a root")
  var stack = row.map(tile => tile.place(min(22.0, (span_width - 6.0) / widest)))
  for i, edit placed in stack { placed.y = F64(i) * placed.height }
  stack
}

fn in_row(row: [Tile], font_size: F64) -> List<Placed> {
  var all = row.map(tile => tile.place(font_size))
  var x = -all.sum(placed => placed.width) / 2.0
  for edit placed in all {
    placed.x = x
    x += placed.width
  }

  all
}
