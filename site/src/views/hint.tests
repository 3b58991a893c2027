import test_tabs { BrowserTab, css, wait }
import ../decks { FixedRoots, PlainWinds, echo_roots, heavy_roots, roots_of }
import ../player {
  begin, begin_by_touch, build_heavy_line, drop_on, knock_button, picture, steer, steer_by_keys,
}
import ../roots { Roots }
import ../rules/line { Line, Span }
import ../rules/pieces { Piece }
import ../rules/samples { built }
import ../rules/wind { Gust, Strike }
import ../scene { Scene, Subject }
import ../stage { Stage }
import ../tiles
import ../window { middle_x, span_box, windows }
import ../winds { Winds }

// Only RE falls at first. It leads somewhere on DO, nowhere on TRY, and doesn't fit the rest.
fn mixed_roots() -> FixedRoots {
  roots_of(["do redo reredo rereredo", "try retry", "ice", "sleet", "hail"])
}

test "a drizzle says what the piece would make" with test_tabs, Roots = mixed_roots() {
  tab = begin("Drizzle")
  for at, expected in ["✓ REDO", "RETRY, a dead end", "Doesn’t fit"] {
    steer(tab, at)
    expect tab.texts(css(".hint")) == [expected]
  }

  drop_on(tab, 0)
  drop_on(tab, 1)
  expect tab.has_text(knock_button(1), "dead end") and not tab.has_text(knock_button(0), "dead end")
}

test "a drizzle warns of a snap, even on a neighbor" with test_tabs, Roots = echo_roots() {
  tab = begin("Drizzle")
  for _ in 0..10 { drop_on(tab, 0) }
  for at, expected in ["Would snap the wire", "Would snap the wire", "✓ REMAKE"] {
    steer(tab, at)
    expect tab.texts(css(".hint")) == [expected]
  }
}

test "the hint counts the wind only when it's one piece away"
    with test_tabs, Roots = echo_roots(), Winds = PlainWinds {} {
  tab = begin("Drizzle")

  // The first span bears 36 of its 40 kg, and its gust is two pieces away.
  for _ in 0..9 { drop_on(tab, 0) }
  drop_on(tab, 4)
  steer(tab, 0)
  expect tab.texts(css(".hint")) == ["Doesn’t fit"]
  drop_on(tab, 4)
  for at, expected in ["Would snap the wire (44 kg)", "Would snap the wire (42 kg)", "✓ REMAKE"] {
    steer(tab, at)
    expect tab.texts(css(".hint")) == [expected]
  }
}

test "the other weathers give no hints" with test_tabs, Roots = echo_roots() {
  expect begin(each("Freezing rain", "Ice storm")).count(css(".hint")) == 0
}

// On an upright screen a word is a stack of tiles, so the hint can only hide one by crossing it.
fn does_hint_cross_a_tile(tab: BrowserTab) -> Bool {
  y = tab.bounding_box(css(".hint")).y - tab.bounding_box(css("canvas")).y
  [0, 1, 2, 3, 4].any(at => {
    middle = middle_x(span_box(tab, at))
    [-6.0, -2.0, 2.0, 6.0].any(right => tab.color_at(css("canvas"), middle + right, y).g > 165)
  })
}

fn expect_clear_hints(tab: BrowserTab) {
  for (width, height) in [(320, 568), (375, 553), (768, 1024)] {
    tab.resize(width, height)
    for at in 0..5 {
      steer_by_keys(tab, at)
      wait(250ms)
      expect (width, at, does_hint_cross_a_tile(tab)) == (width, at, false)
      expect not tab.bounding_box(css(".hint")).overlaps(tab.bounding_box(css(".outlook")))
    }
  }
}

test "the hint hides no letter of a heavy line"
    with test_tabs, Roots = heavy_roots(), Winds = PlainWinds {} {
  set_time_limit(5m)
  tab = begin_by_touch("Drizzle", 320, 568)
  wait(1s)
  build_heavy_line(tab)
  expect tab.texts(css(".strain b")) == ["23", "33", "32", "31", "25"]
  steer_by_keys(tab, 1)
  wait(2s)
  expect picture(tab) == "-NESS is falling toward UNATTRACTIVENESS"
  expect tab.texts(css(".hint, .outlook"))
    == ["Would snap the wire", "Gust of 6 kg on span 2, in 4 pieces"]
  expect_clear_hints(tab)
}

test "the hint hides no letter of a full word under the whole 40 kg"
    with test_tabs, Roots = echo_roots() {
  set_time_limit(3m)
  tab = begin("Drizzle")
  for _ in 0..10 { drop_on(tab, 1) }
  wait(2s)
  expect_clear_hints(tab)
}

fn under(kilograms: Int) -> Subject {
  var spans = List.filled(5, Span { word: built("HAP", []) })
  spans[2].loose = List.filled(kilograms / 2, Piece.y)
  Subject { line: Line { spans }, limit: 40 }
}

// The heaviest piece lands on the middle span, and with any gust that takes it just to the limit.
fn heaviest_scenes() -> List<Scene> {
  var scenes = List<Scene>()
  for force in [0, 4, 8, 14, 22] {
    var moving = Scene()
    for _ in 0..60 { moving.advance(under(32 - force), 0.05) }
    if force > 0 {
      moving.show(2, :gust(Strike { gust: Gust { at: 2, force }, is_ridden_out: true }))
    }

    for _ in 0..60 {
      moving.advance(under(40 - force), 0.025)
      scenes.push(moving)
    }
  }

  scenes
}

// How far down the stage a letter of the middle span's word ever comes. These are the shortest full
// word, which has the largest letters, and one of the longest.
fn lowest_letter(on: Stage, scenes: [Scene]) -> F64 {
  var lowest = 0.0
  for word in [built("EASE", [:y, :un, :ly]), built("ATTRACT", [:ive, :un, :ness])] {
    for placed in tiles.lay_out(word, on.span_width()) {
      bottom = placed.y + placed.height - 0.3 * placed.font_size
      reach = max(-placed.x, placed.x + placed.width) - 0.28 * placed.font_size
      for it in scenes {
        tilt = it.word_tilt(2).abs()
        lowest = max(lowest, it.word_point(on, 2).y + bottom * tilt.cos() + reach * tilt.sin())
      }
    }
  }

  lowest
}

test "in every window, no letter can sag, bounce or swing down to the hint or the forecast"
    with test_tabs, Roots = echo_roots() {
  set_time_limit(3m)
  (tab, scenes) = (begin_by_touch("Drizzle", 1280, 800), heaviest_scenes())
  wait(1s)
  for _ in 0..6 { drop_on(tab, 0) }
  hiding = windows.filter(((width, height)) => {
    tab.resize(width, height)
    canvas = tab.bounding_box(css("canvas"))
    scale = canvas.height / stage.height
    lowest = canvas.y + scale * lowest_letter(Stage { width: canvas.width / scale }, scenes)
    tab.bounding_boxes(css(".hint, .outlook")).any(box => box.y < lowest)
  })

  expect hiding == []
}
