// Helpers for the page tests.
import test_tabs { BoundingBox, BrowserTab, css, open_blank_tab, open_tab, wait }

pub fn begin(weather: Str) -> BrowserTab {
  tab = open_tab("/")
  tab.set_frame_rate(4)
  tab.click("Play {weather}")
  wait(1s)
  tab
}

// These run from the smallest windows that the game is made for to very tall and very wide ones.
pub const windows: List<(Int, Int)> = [
  (260, 443), (260, 700), (290, 490), (312, 531), (479, 443), (480, 443),
  (320, 568), (320, 900), (360, 640), (375, 553), (390, 700), (768, 1024),
  (568, 280), (568, 320), (600, 280), (640, 300), (740, 360), (844, 340), (844, 390), (1024, 480),
  (1280, 800), (2000, 500),
]

pub fn is_inside(inner: BoundingBox, outer: BoundingBox) -> Bool {
  outer.x <= inner.x
    and outer.y <= inner.y
    and inner.x + inner.width <= outer.x + outer.width
    and inner.y + inner.height <= outer.y + outer.height
}

pub fn begin_by_touch(weather: Str, width: Int, height: Int) -> BrowserTab {
  tab = open_blank_tab()
  tab.add_touch_screen()
  tab.resize(width, height)
  tab.set_frame_rate(4)
  tab.visit("/")
  tab.tap("Play {weather}")
  tab
}

// Taps whatever is at this point of the window.
pub fn tap_at(tab: BrowserTab, x: F64, y: F64) {
  tab.finger_down(css("main"), x, y)
  tab.finger_up()
}

// The part of the window that a span's share of the picture takes up.
pub fn span_box(tab: BrowserTab, at: Int) -> BoundingBox {
  canvas = tab.bounding_box(css("canvas"))
  width = canvas.width * 0.96 / 5.0
  BoundingBox { ..canvas, x: canvas.x + canvas.width * 0.02 + width * F64(at), width }
}

// Lists whatever can't be read or tapped as it should: what's off the screen, over something else,
// out of its button, too small, or not under its own span.
pub fn layout_faults(tab: BrowserTab) -> List<Text> {
  var faults = List<Text>()
  parts = css("dt, dd, button, h1, hgroup p, .outlook, .hint, .caption, .layers, .strain, .in-gust")
  (window, boxes) =
    (tab.bounding_box(css("main")), tab.bounding_boxes(parts).map(box => trimmed(box)))
  for i, box in boxes {
    if not is_inside(box, window) { faults.push("part {i} is off the screen") }
    if boxes[..i].any(other => other.overlaps(box)) { faults.push("part {i} is over another") }
    if box.height < 9.0 { faults.push("part {i} is too small") }
  }

  buttons = tab.bounding_boxes(css("button"))
  for i, label in tab.bounding_boxes(css("button > *")) {
    if not buttons.any(it => is_inside(trimmed(label), it)) { faults.push("label {i} spills out") }
  }

  if tab.overflows_horizontally(css("html, dt, dd, button, .outlook, .hint, .caption, .reading")) {
    faults.push("some text spills out")
  }

  for at in 0..tab.count(css(".gauge")) {
    column = BoundingBox { ..span_box(tab, at), y: 0, height: window.height }
    gauge = css(".gauge:nth-child({at + 1}) :is(.layers, .strain, .in-gust, .bar, button)")
    if not tab.bounding_boxes(gauge).all(box => is_inside(trimmed(box), column)) {
      faults.push("gauge {at + 1} isn't under its span")
    }
  }

  faults
}

// Boxes that only touch can share a fraction of a pixel.
fn trimmed(box: BoundingBox) -> BoundingBox {
  BoundingBox { x: box.x + 0.25, y: box.y + 0.25, width: box.width - 0.5, height: box.height - 0.5 }
}

pub fn layout_faults_in_every_window(tab: BrowserTab) -> List<Text> {
  windows.flat_map(((width, height)) => {
    tab.resize(width, height)
    layout_faults(tab).map(fault => "{width} x {height}: {fault}")
  })
}

pub fn middle_x(box: BoundingBox) -> F64 { box.x + box.width / 2.0 }

pub fn words(tab: BrowserTab) -> Text { tab.texts(css(".gauge .word")).join(" ") }

// The score, the clock and the crew visits.
pub fn figures(tab: BrowserTab) -> List<Text> { tab.texts(css("header dd")) }

pub fn score(tab: BrowserTab) -> Int {
  figures(tab)[0].replace(",", "").to_int() else panic("there's no score")
}

pub fn picture(tab: BrowserTab) -> Text { tab.name_of(css("canvas")) }

// In the usual window, this is the middle of a span.
pub fn span_x(at: Int) -> F64 { 148.5 + 245.8 * F64(at) }

pub fn caption(tab: BrowserTab) -> Text { tab.texts(css(".caption")).join("") }

pub fn knock_button(at: Int) -> Text { css(".gauge:nth-child({at + 1}) button") }

pub fn steer(tab: BrowserTab, at: Int) { tab.point_at(css("canvas"), span_x(at), 250) }

pub fn drop_on(tab: BrowserTab, at: Int) {
  steer(tab, at)
  tab.press("down")
  wait(500ms)
}

pub fn press_h(tab: BrowserTab) {
  tab.press("h")
  wait(500ms)
}

// The rain is random, so this starts new drizzles until `play` says that one went as it needs.
pub fn retry_drizzle(tab: BrowserTab, play: fn() -> Bool) {
  for _ in 0..100 {
    if play() { return }
    tab.click("Pause")
    tab.click("Give up this night")
    tab.click("Play Drizzle")
    wait(1s)
  }

  panic("no night went that way")
}

// Builds the line, given the labels of each span's pieces in order. Any window will do.
pub fn build_line(tab: BrowserTab, plan: [Str]) {
  retry_drizzle(tab, () => {
    var wanted = plan.map(labels => labels.words().list())
    while wanted.any(labels => not labels.is_empty()) {
      falling = picture(tab)
      at = wanted.find_last_where(it => it.first() is some(next) and falling.starts_with("{next} "))
        else return false
      _ = wanted[at].remove(0)
      steer_by_keys(tab, at)
      tab.press("down")
      wait(500ms)
    }

    true
  })
}

pub fn steer_by_keys(tab: BrowserTab, at: Int) {
  aim = tab.count(css(".gauge:has(~ .aimed)"))
  for _ in 0..(at - aim).abs() {
    tab.press(if at < aim { "left" } else { "right" })
  }
}

pub fn is_town_lit(tab: BrowserTab) -> Bool {
  List.filled_by(30, i => tab.color_at(css("canvas"), F64(60 + i * 4), 600)).any(it => it.r > 120)
}

// This needs `late_roots`. It ends with FUL on the hook, NESS falling, and the last gust one piece
// away.
pub fn play_until_ten_to_five() -> BrowserTab {
  tab = begin("Drizzle")
  for _ in 0..4 {
    bare_do = if words(tab).starts_with("DO ") { 0 } else { 3 }
    drop_on(tab, if picture(tab).starts_with("RE-") { bare_do } else { 2 })
  }

  for _ in 0..20 {
    tab.click(knock_button(3))
    wait(500ms)
    for _ in 0..3 { drop_on(tab, 3) }
  }

  for at in [3, 0] { tab.click(knock_button(at)) }
  press_h(tab)
  drop_on(tab, 3)
  tab
}
