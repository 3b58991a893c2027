// Most of these tests use the built-in families, as a player would.
import test_tabs { BoundingBox, BrowserTab, css, open_blank_tab, open_tab, wait }
import ../decks { PlainWinds, echo_roots, rich_roots, wide_roots }
import ../player {
  begin, drop_on, figures, is_inside, layout_faults_in_every_window, steer, windows, words,
}
import ../roots { Roots }
import ../winds { Winds }
import ../rules/families

with test_tabs

test "a real night starts with five listed roots, and a piece that fits one" {
  tab = begin("Drizzle")
  roots = tab.texts(css(".gauge .word"))
  expect families.built_in.count(family => roots.has(family.root)) == 5
  for _ in 0..2 { tab.press("left") }
  for _ in 0..4 {
    if tab.count(css(".hint.good")) == 0 { tab.press("right") }
  }

  promised = tab.texts(css(".hint.good"))[0].replace("✓ ", "")
  tab.press("down")
  expect words(tab).contains(promised) and figures(tab)[0] == "10"
}

test "the game and the word book fit a phone, either way up" {
  tab = open_tab("/")
  tab.set_frame_rate(4)
  (width, height) = each((360, 640), (740, 360))
  tab.resize(width, height)
  tab.click("Word book")
  expect not tab.overflows_horizontally(css("dialog"))
  table = tab.bounding_box(css("dialog tbody"))
  expect table.x + table.width < F64(width)
  tab.click("Close")
  tab.click("Play Drizzle")
  wait(1s)
  expect not tab.overflows_horizontally(css("html, .stage > header, .gauge"))
  expect tab.bounding_boxes(css(".gauge button")).all(box => box.y + box.height <= F64(height))
}

test "the knock buttons fit a small phone on its side" {
  tab = begin("Drizzle")
  tab.resize(568, 320)
  wait(1s)
  expect tab.bounding_boxes(css(".gauge button")).all(box => box.y + box.height <= 320.0)
}

// The windows in which a button or a figure is off the screen, or a label spills out of its button.
fn cramped_windows(tab: BrowserTab) -> List<(Int, Int)> {
  windows.filter(((width, height)) => {
    tab.resize(width, height)
    window = BoundingBox { x: 0, y: 0, width: F64(width), height: F64(height) }
    buttons = tab.bounding_boxes(css("button"))
    labels = tab.bounding_boxes(css("button > :is(span, strong, small):not(.wide-only)"))
    not tab.bounding_boxes(css("button, dd")).all(box => is_inside(box, window))
      or not labels.all(label => buttons.any(button => is_inside(label, button)))
  })
}

test "every button and figure fits every window, with a high score"
    with Roots = rich_roots(), Winds = PlainWinds {} {
  set_time_limit(3m)
  tab = begin("Drizzle")
  for piece in 1..=27 {
    tab.press("down")
    if piece % 3 == 0 and piece < 27 { tab.press("up") }
    wait(500ms)
  }

  // The 8 kg gust finds a full word, and adds 480.
  expect figures(tab) == ["17,020", "10:30 pm", "3"]
  in_play = cramped_windows(tab)
  tab.reload()
  expect tab.is_visible("Best: 17,020")
  expect (in_play, cramped_windows(tab)) == ([], [])
  expect layout_faults_in_every_window(tab) == []
}

// The windows in which the wind's words are off the screen, out of their gauge or over each other.
fn muddled_windows(tab: BrowserTab) -> List<(Int, Int)> {
  windows.filter(((width, height)) => {
    tab.resize(width, height)
    window = BoundingBox { x: 0, y: 0, width: F64(width), height: F64(height) }
    gauges = tab.bounding_boxes(css(".gauge"))
    lines = tab.bounding_boxes(css(".hint, .outlook, .caption")) + [gauges[0]]
    not lines.all(box => is_inside(box, window))
      or [1, 2, 3].any(i => lines[i - 1].y + lines[i - 1].height > lines[i].y + 0.5)
      or not tab.bounding_boxes(css(".in-gust")).all(box => gauges.any(it => is_inside(box, it)))
  })
}

test "a gust's warnings and its caption fit every window"
    with Roots = echo_roots(), Winds = PlainWinds {} {
  set_time_limit(3m)
  tab = begin("Drizzle")
  for at in [0; 9][..] + [1, 4] { drop_on(tab, at) }
  steer(tab, 1)
  expect tab.is_visible("Would snap the wire (44 kg)") and tab.count(css(".past-limit")) == 1
  expect muddled_windows(tab) == [] and layout_faults_in_every_window(tab) == []

  tab.resize(1280, 800)
  tab.click(css(".gauge:nth-child(2) button"))
  drop_on(tab, 4)
  expect tab.has_text(css(".caption"), "gust blew the loose ice off")
  expect muddled_windows(tab) == []
}

fn are_apart(one: BoundingBox, other: BoundingBox) -> Bool {
  one.x + one.width <= other.x
    or other.x + other.width <= one.x
    or one.y + one.height <= other.y
    or other.y + other.height <= one.y
}

test "in every window the hook is big enough to tap, shows its piece and covers nothing"
    with Roots = wide_roots() {
  set_time_limit(2m)
  tab = open_blank_tab()
  tab.add_touch_screen()
  tab.set_frame_rate(4)
  tab.visit("/")
  tab.click("Play Drizzle")
  tab.press("h")
  for (width, height) in windows {
    tab.resize(width, height)
    window = BoundingBox { x: 0, y: 0, width: F64(width), height: F64(height) }
    hook = tab.bounding_box(css(".hook"))
    expect hook.width >= 44.0 and hook.height >= 44.0 and is_inside(hook, window)
    expect is_inside(tab.bounding_box(css(".hook .tile")), hook)
    expect tab.bounding_boxes(css("canvas, .caption, .gauge")).all(box => are_apart(box, hook))
  }
}

test "clicking about at random breaks nothing" {
  set_time_limit(3m)
  tab = begin("Ice storm")
  tab.run_random_steps(40)
  expect tab.count(css("canvas")) == 1
}
