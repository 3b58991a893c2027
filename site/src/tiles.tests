import ./rules/families
import ./rules/samples { built }

test "each piece has its own tile" {
  expect of(built("HAP", [:y, :ness, :un])) == [
    Tile { letters: "UN", kind: :prefix },
    Tile { letters: "HAPP", kind: :root },
    Tile { letters: "I", kind: :suffix },
    Tile { letters: "NESS", kind: :suffix },
  ]
}

test "however a word is built, its tiles spell it and fit under its span" {
  span_width = each(70.0, 169.0, 170.0, 250.0, 500.0)
  var waiting = families.built_in.map(family => Word(family))
  while waiting.pop() is some(next) {
    placed = lay_out(next, span_width)
    expect placed.sorted_by(it => it.y * 1000.0 + it.x).map(it => it.tile.letters).join("")
      == next.spelling
    expect placed.all(it => -span_width / 2.0 < it.x and it.x + it.width < span_width / 2.0)
    waiting.append(Piece.all.filter_map(piece => next.plus(piece)))
  }
}
