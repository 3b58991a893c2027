// Ice on the Lines: a game of prefixes and suffixes, on a power line in freezing rain.
import browser
import ./controls
import ./paint/picture
import ./roots { Roots, ShuffledRoots }
import ./session
import ./views/dashboard
import ./views/hint
import ./views/hook
import ./views/outlook
import ./views/report
import ./views/sheets
import ./views/welcome
import ./winds { RandomWinds, Winds }

with Roots = ShuffledRoots {}, Winds = RandomWinds {}

fn animate(canvas: HTMLCanvasElement) {
  pen = canvas.get_context("2d") else return
  var last_frame = await Window.next_frame()
  loop {
    now = await Window.next_frame()

    // A hidden tab gets no frames, so a long gap counts as a short one.
    session.advance(min(now - last_frame, 250.0) / 1000.0)
    last_frame = now
    picture.paint(pen, session.scene, session.subject)
  }
}

fn describe_picture() -> Text {
  falling = session.subject.falling else return "Words hang from a power line, above a town"
  "{falling.piece.label()} is falling toward {session.subject.line.spans[session.aim].word.spelling}"
}

view Page() {
  <main class="dark" on.keydown={controls.press_key(event)}>
    <div class="stage">
      <canvas
        role="img"
        aria-label={describe_picture()}
        on.mount={await animate(element)}
        on.pointermove={controls.move_pointer(event)}
        on.pointerdown={controls.press_pointer(event)}
        on.pointerup={controls.lift_pointer(event)}
      ></canvas>
      <header>
        if session.game is some(game) { <dashboard.Figures game={game}/> }
        <sheets.Toolbar/>
      </header>
      if session.game is none { <welcome.Title/> }
      <div class="notices">
        if session.game is some(game) {
          if game.weather.has_hints { <hint.Hint game={game} at={session.aim}/> }
          <outlook.Outlook game={game}/>
        }
      </div>
    </div>
    <p class="caption" role="status">{session.caption}</p>
    if session.game is some(game) {
      <hook.Hook game={game}/>
      <dashboard.Gauges game={game}/>
    } else {
      <welcome.WeatherChoice/>
    }
    <sheets.OpenSheet/>
    if session.shows_report and session.game is some(game) { <report.Report game={game}/> }
  </main>
}
