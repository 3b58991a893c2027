// Ice on the Lines: a game of prefixes and suffixes, on a power line in freezing rain.
import browser
import ./paint/picture

fn animate(canvas: HTMLCanvasElement) {
  pen = canvas.get_context("2d") else return
  loop {
    now = await Window.next_frame()
    picture.paint(pen, now / 1000.0)
  }
}

view Page() {
  <main class="dark">
    <canvas
      role="img"
      aria-label="A town in freezing rain"
      on.mount={await animate(element)}
    ></canvas>
  </main>
}
