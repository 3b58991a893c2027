// Loose pieces sit on top of the wire, and pile up when a row is full.
import browser
import ../rules/line { Position }
import ../rules/pieces { Piece }
import ../scene { Scene }
import ../stage { Point, Stage }
import ../tiles { Placed, Tile, narrowest_row }
import ./brush { Pen, mix, noise }
import ./lettering

// `row` counts from 1, and `top` is the middle of the tile's top edge.
pub data Perch { placed: Placed, row: Int, top: Point, tilt: F64 }

pub fn pile(on: Stage, scene: Scene, at: Position, loose: [Piece]) -> List<Perch> {
  places: List<F64> = if on.span_width() < narrowest_row { [0.5] } else { [0.5, 0.3, 0.7] }
  List.filled_by(loose.size, i => {
    along = places[i % places.size]
    (point, ahead) = (scene.wire_point(on, at, along), scene.wire_point(on, at, along + 0.01))
    placed = Tile { letters: loose[i].letters, kind: :loose }.place(15)
    row = 1 + i / places.size
    Perch {
      placed,
      row,
      top: point.moved(0, -placed.height * F64(row)),
      tilt: (ahead.y - point.y).atan2(ahead.x - point.x) + mix(-0.12, 0.12, noise(i, at)),
    }
  })
}

pub fn paint(pen: Pen, perches: [Perch]) {
  for perch in perches {
    pen.save()
    pen.translate(perch.top.x, perch.top.y)
    pen.rotate(perch.tilt)
    lettering.paint_tile(pen, perch.placed)
    pen.restore()
  }
}
