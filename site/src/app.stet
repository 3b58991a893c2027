// Ice on the Lines: a game of prefixes and suffixes, on a power line in freezing rain.
import browser
import ./paint/picture
import ./scene { Scene, showcase }

fn animate(canvas: HTMLCanvasElement) {
  pen = canvas.get_context("2d") else return
  subject = showcase()
  var moving = Scene(), last_frame = await Window.next_frame()
  loop {
    now = await Window.next_frame()
    moving.advance(subject, (now - last_frame) / 1000.0)
    last_frame = now
    picture.paint(pen, moving, subject)
  }
}

view Page() {
  <main class="dark">
    <canvas
      role="img"
      aria-label="A town in freezing rain"
      on.mount={await animate(element)}
    ></canvas>
  </main>
}
