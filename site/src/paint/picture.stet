// Paints one whole frame, from back to front.
import browser
import ../scene { Scene, Subject }
import ../stage { Stage }
import ./brush { Pen, phase }
import ./effects
import ./falling
import ./gusts
import ./sky
import ./town
import ./wires

pub fn paint(pen: Pen, scene: Scene, subject: Subject) {
  on = fit(pen) else return
  sky.paint(pen, on, scene.progress)
  has_failed = subject.ending is some(ending) and ending != :dawn
  blackout = if has_failed { phase(scene.seconds_since_ending, 0.2, 1) } else { 0.0 }
  town.paint(pen, on, 1.0 - blackout)
  if has_failed { dim(pen, on, blackout * 0.5) }
  sky.paint_rain(pen, on, scene.time, 1.0 - phase(scene.progress, 0.96, 1))
  if subject.aim is not none { falling.paint_beam(pen, on, scene) }
  if subject.threatened is some(at) { gusts.paint_mark(pen, on, at, scene.time) }
  wires.paint(pen, on, scene, subject)
  gusts.paint_strikes(pen, on, scene)
  effects.paint(pen, on, scene, subject.line)
  sky.paint_clouds(pen, on, scene.time)
  if subject.falling is some(piece) and subject.aim is some(aim) {
    falling.paint_piece(pen, on, scene, piece, aim)
  }
}

fn dim(pen: Pen, on: Stage, darkness: F64) {
  pen.fill_style = "rgb(4 7 20 / {darkness.to_fixed(3)})"
  pen.fill_rect(0, 0, on.width, stage.height)
}

// Gives the canvas a pixel for each of the screen's, and scales the pen to the stage's units.
fn fit(pen: Pen) -> Stage? {
  canvas = pen.canvas
  sharpness = min(window.device_pixel_ratio, 2.0)
  width = (F64(canvas.client_width) * sharpness).to_int_clamped(0, 8192)
  height = (F64(canvas.client_height) * sharpness).to_int_clamped(0, 8192)
  if width == 0 or height == 0 { return none }
  if canvas.width != width { canvas.width = width }
  if canvas.height != height { canvas.height = height }
  zoom = F64(height) / stage.height
  pen.set_transform(zoom, 0, 0, zoom, 0, 0)
  Stage { width: F64(width) / zoom }
}
