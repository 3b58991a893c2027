// The piece that's falling, and the beam that shows where it'll land.
import browser
import ../rules/line { Position }
import ../scene { Falling, Scene }
import ../stage { Stage, cloud_y }
import ./brush { Pen, glow }
import ./lettering

pub fn paint_beam(pen: Pen, on: Stage, scene: Scene) {
  beam = pen.create_linear_gradient(0, cloud_y - 40.0, 0, stage.wire_y)
  beam.add_color_stop(0, "rgb(143 220 247 / 0)")
  beam.add_color_stop(1, "rgb(143 220 247 / 0.1)")
  pen.fill_style = beam
  pen.fill_rect(on.x(scene.aim), 0, on.span_width(), stage.height)
}

pub fn paint_piece(pen: Pen, on: Stage, scene: Scene, falling: Falling, aim: Position) {
  (placed, point) = (falling.place(on), scene.piece_point(on, falling, aim))
  size = min(0.8 + falling.descent * 10.0, 1.0)
  pen.save()
  pen.translate(point.x, point.y)
  pen.rotate(0.05 * (scene.time * 2.2).sin() + (F64(aim) - scene.aim).clamp(-1, 1) * 0.3)
  pen.scale(size, size)
  glow(pen, 0, 0, placed.width, "170 225 255", 0.35)
  pen.translate(0, -placed.height / 2.0)
  lettering.paint_tile(pen, placed)
  pen.restore()
}
