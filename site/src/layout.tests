// `layout_faults` is the one check of the whole page's layout, and each test here brings the page
// to a state that's hard to fit. test/large_font.py tries a 24 px font, which a tab can't be given.
import test_tabs { BoundingBox, BrowserTab, css, wait }
import ./decks { FixedRoots, PlainWinds, echo_roots, rich_roots, roots_of }
import ./player {
  begin, begin_by_touch, build_line, drop_on, figures, knock_button, steer, steer_by_keys, tap_at,
  words,
}
import ./roots { Roots }
import ./window { is_inside, span_box, windows }
import ./winds { Winds }

with test_tabs, Winds = PlainWinds {}

// Lists whatever can't be read or tapped as it should, in a window of each size.
fn layout_faults(tab: BrowserTab, sizes: [(Int, Int)] = windows) -> List<Text> {
  sizes.flat_map(((width, height)) => {
    tab.resize(width, height)
    screen = BoundingBox { x: 0, y: 0, width: F64(width), height: F64(height) }
    faults = part_faults(tab, screen) + text_faults(tab) + gauge_faults(tab, screen)
    faults.map(fault => "{width} x {height}: {fault}")
  })
}

// Each figure, button and sentence is on the screen, clear of the others and big enough to read.
fn part_faults(tab: BrowserTab, screen: BoundingBox) -> List<Text> {
  var faults = List<Text>()
  if tab.bounding_box(css("main")) != screen { faults.push("the page doesn't fill the window") }
  parts = tab.bounding_boxes(
    css("dt, dd, button, h1, hgroup p, .outlook, .hint, .caption, .layers, .strain, .in-gust")
  )
  for i, part in parts {
    if not is_inside(part, screen) { faults.push("part {i} is off the screen") }
    if parts[..i].any(other => trimmed(other).overlaps(trimmed(part))) {
      faults.push("part {i} is over another")
    }

    if trimmed(part).height < 9.0 { faults.push("part {i} is too small") }
  }

  rows = tab.bounding_boxes(css(".hint, .outlook, .caption, .gauge:first-child"))
  for i in 1..rows.size {
    if rows[i - 1].y + rows[i - 1].height > rows[i].y + 0.5 {
      faults.push("the hint, the forecast, the caption and the gauges aren't each above the next")
    }
  }

  faults
}

// No text is wider than what holds it.
fn text_faults(tab: BrowserTab) -> List<Text> {
  var faults = List<Text>()
  buttons = tab.bounding_boxes(css("button"))
  for i, label in tab.bounding_boxes(css("button > *")) {
    if not buttons.any(it => is_inside(label, it)) { faults.push("label {i} spills out") }
  }

  holders = "html, header, dt, dd, button, .outlook, .hint, .caption, .gauge, .reading"
  if tab.overflows_horizontally(css(holders)) { faults.push("some text spills out") }
  faults
}

// Each gauge is on the screen, and all that it shows is inside it and under its own span.
fn gauge_faults(tab: BrowserTab, screen: BoundingBox) -> List<Text> {
  var faults = List<Text>()
  for at in 0..tab.count(css(".gauge")) {
    selector = ".gauge:nth-child({at + 1})"
    gauge = tab.bounding_box(css(selector))
    if not is_inside(gauge, screen) { faults.push("gauge {at + 1} is off the screen") }
    column = BoundingBox { ..span_box(tab, at), y: 0, height: screen.height }
    for part in tab.bounding_boxes(
      css("{selector} :is(.layers, .strain, .in-gust, .bar, button)")
    ) {
      if not is_inside(part, gauge) { faults.push("something spills out of gauge {at + 1}") }
      if not is_inside(trimmed(part), column) { faults.push("gauge {at + 1} isn't under its span") }
    }
  }

  faults
}

// Boxes that only touch can share a fraction of a pixel.
fn trimmed(box: BoundingBox) -> BoundingBox {
  BoundingBox { x: box.x + 0.25, y: box.y + 0.25, width: box.width - 0.5, height: box.height - 0.5 }
}

test "a new night with the built-in families fits every window" {
  set_time_limit(3m)
  expect layout_faults(begin("Drizzle")) == []
}

test "every button and figure fits every window, with a high score" with Roots = rich_roots() {
  set_time_limit(3m)
  tab = begin("Drizzle")
  for piece in 1..=27 {
    tab.press("down")
    if piece % 3 == 0 and piece < 27 { tab.press("up") }
    wait(500ms)
  }

  // This takes the 40-letter word out of the caption, since no built-in word is half as long.
  tab.press("h")

  // The 8 kg gust finds a full word, and adds 480.
  expect figures(tab) == ["17,020", "10:30 pm", "3"]
  expect layout_faults(tab) == []
  tab.reload()
  expect tab.is_visible("Best: 17,020")
  expect layout_faults(tab) == []
}

test "a gust's warnings and its caption fit every window" with Roots = echo_roots() {
  set_time_limit(3m)
  tab = begin("Drizzle")

  // The first span bears 38 of its 40 kg, and its gust is one piece away.
  for _ in 0..9 { drop_on(tab, 0) }
  for at in [1, 4] { drop_on(tab, at) }
  steer(tab, 1)
  expect tab.is_visible("Would snap the wire (44 kg)") and tab.count(css(".past-limit")) == 1
  expect tab.count(css(".hint, .outlook")) == 2 and layout_faults(tab) == []

  tab.resize(1280, 800)
  tab.click(css(".gauge:nth-child(2) button"))
  drop_on(tab, 4)
  expect tab.has_text(css(".caption"), "gust blew the loose ice off")
  expect tab.count(css(".hint, .outlook")) == 2 and layout_faults(tab) == []
}

fn zoom_roots() -> FixedRoots {
  roots_of([
    "honor dishonor dishonorable",
    "attract attractive",
    "joy",
    "will willing unwilling unwillingly",
    "deny deniable undeniable",
    "law lawful",
  ])
}

test "on a zoomed phone, a tap at either end of Knock off does just that"
    with Roots = zoom_roots() {
  set_time_limit(2m)
  is_right_end = each(true, false)
  tab = begin_by_touch("Drizzle", 260, 443)
  wait(1s)
  build_line(tab, ["DIS- -ABLE", "-IVE", "", "-ING UN- -LY", "-ABLE UN-"])
  expect words(tab) == "DISHONORABLE ATTRACTIVE JOY UNWILLINGLY UNDENIABLE"
  expect figures(tab) == ["130", "7:20 pm", "3"] and tab.count(css(".outlook")) == 1
  expect layout_faults(tab, sizes: [(260, 443)]) == []
  button = tab.bounding_box(knock_button(3))
  tap_at(tab, button.x + (if is_right_end { button.width - 1.0 } else { 1.0 }), button.y + 15.0)
  expect figures(tab) == ["680", "7:20 pm", "3"] and words(tab).ends_with(" LAW UNDENIABLE")
}

test "every window has room for the widest figures, labels and warnings" with Roots = rich_roots() {
  set_time_limit(5m)
  tab = begin_by_touch("Drizzle", 320, 568)
  wait(1s)
  for piece in 1..=40 {
    at = if piece <= 30 { 4 } else if piece <= 31 { 0 } else if piece <= 34 { 2 } else { 3 }
    steer_by_keys(tab, at)
    tab.press("down")
    if piece <= 30 and piece % 3 == 0 { tab.press("up") }
    wait(500ms)
  }

  tab.press("h")
  expect figures(tab)[..2] == ["20,730", "12:40 am"] and tab.count(css(".past-limit")) == 1
  expect tab.has_text(knock_button(0), "dead end") and tab.has_text(knock_button(2), "+8,000")
  expect layout_faults(tab) == []
}
