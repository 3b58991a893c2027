import test_tabs { BoundingBox, BrowserTab, css, wait }
import ../decks { echo_roots, wide_roots }
import ../player { begin_by_touch, figures, picture, tap_at, words }
import ../roots { Roots }
import ../tiles { Tile }
import ../window { is_inside, middle_x, span_box, windows }

with test_tabs, Roots = echo_roots()

// Finds the falling piece by its pixels, as the highest tile over the middle of the span. Its width
// is measured along its top edge, which may be tilted, and its height follows from that.
fn piece_box(tab: BrowserTab, at: Int, label: Str = "RE-") -> BoundingBox {
  canvas = tab.bounding_box(css("canvas"))
  var left = middle_x(span_box(tab, at)), right = left, top = 0.0
  while not is_tile(tab, left, top) { top += 1.0 }
  rows = [top + 1.0, top + 3.0, top - 1.0]
  while left >= 1.0 and rows.any(y => is_tile(tab, left - 1.0, y)) { left -= 1.0 }
  while right + 1.0 < canvas.width and rows.any(y => is_tile(tab, right + 1.0, y)) { right += 1.0 }
  shape = Tile { letters: label, kind: :prefix }.place(1)
  width = right - left
  BoundingBox { x: left, y: canvas.y + top, width, height: width * shape.height / shape.width }
}

fn is_tile(tab: BrowserTab, x: F64, y: F64) -> Bool {
  color = tab.color_at(css("canvas"), x, y)
  color.g > 165 and color.b > 225
}

fn is_covered(tab: BrowserTab, piece: BoundingBox) -> Bool {
  tab.bounding_boxes(css("header, dt, dd, main > :not(dialog) button"))
    .any(it => it.overlaps(piece))
}

const phones_on_their_sides: List<(Int, Int)> = [(568, 320), (740, 360), (844, 340), (844, 390)]

test "on a phone on its side, a tap on a new piece drops it" {
  set_time_limit(3m)
  (width, height) = each(phones_on_their_sides)
  tab = begin_by_touch("Drizzle", width, height)
  for at in 0..5 {
    tap_at(tab, middle_x(span_box(tab, at)), 100)
    wait(1s)
    piece = piece_box(tab, at)
    is_hidden = is_covered(tab, piece)
    tap_at(tab, middle_x(piece), piece.y + piece.height / 2.0)
    expect words(tab).split(' ').list()[at].starts_with("RE") and figures(tab)[0] == "{at + 1}0"
    expect not is_hidden and tab.is_visible("Mute") and tab.count(css("dialog")) == 0
  }
}

test "on a phone on its side, a drag from a new piece steers it, and the toolbar takes a tap" {
  set_time_limit(3m)
  (width, height) = each(phones_on_their_sides)
  tab = begin_by_touch("Drizzle", width, height)
  for (from, to, word) in [
    (2, 4, "RUN"), (4, 0, "DO"), (0, 3, "PAINT"), (3, 1, "TRY"), (1, 2, "MAKE"),
  ] {
    wait(250ms)
    piece = piece_box(tab, from)
    y = piece.y + piece.height / 2.0
    tab.finger_down(css("main"), middle_x(piece), y)
    tab.finger_move(css("main"), middle_x(span_box(tab, to)), y)
    tab.finger_up()
    expect picture(tab) == "RE- is falling toward {word}"
  }

  tab.tap("Mute")
  tab.tap("Unmute")
  for (opener, closer) in [("How to play", "Got it"), ("Word book", "Close"), ("Pause", "Resume")] {
    tab.tap(opener)
    tab.tap(closer)
  }

  expect figures(tab) == ["0", "6:00 pm", "3"]
}

test "in every window, a new piece is big enough to read, within its span and under nothing"
    with Roots = wide_roots() {
  set_time_limit(3m)
  age = each(0ms, 500ms)
  tab = begin_by_touch("Drizzle", 1280, 800)
  wait(age)

  // The pause holds the piece where it is.
  tab.press("escape")
  spoiled = windows.filter(((width, height)) => {
    tab.resize(width, height)
    wait(250ms)
    piece = piece_box(tab, 2, label: "-NESS")
    piece.height < 8.0 or not is_inside(piece, span_box(tab, 2)) or is_covered(tab, piece)
  })

  expect spoiled == []
}

test "in every window, a tap on the piece drops it, even just above a full word on a sagging wire" {
  set_time_limit(10m)
  tab = begin_by_touch("Drizzle", 1280, 800)
  for (width, height) in windows {
    tab.resize(width, height)
    for _ in 0..2 { tab.press("right") }

    // The last span is under the toolbar. Each RE is tapped later in its fall than the one before,
    // and at its top or its bottom in turn.
    for i, age in [500ms, 1s, 2s, 13.25s] {
      wait(age)
      piece = piece_box(tab, 4)
      tap_at(tab, middle_x(piece), piece.y + (if i % 2 == 0 { 1.0 } else { piece.height - 1.0 }))
      expect (width, height, figures(tab)[1]) == (width, height, "6:{i + 1}0 pm")
    }

    expect words(tab) == "DO TRY MAKE PAINT RERERERUN"
    tab.press("escape")
    tab.tap("Give up this night")
    tab.tap("Play Drizzle")
  }
}
