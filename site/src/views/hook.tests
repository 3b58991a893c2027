import test_tabs { BoundingBox, BrowserTab, css, wait }
import ../decks {
  FixedRoots, PlainWinds, echo_roots, late_roots, plain_roots, roots_of, wide_roots,
}
import ../player {
  begin, begin_by_touch, caption, drop_on, figures, knock_button, overload, picture,
  play_until_ten_to_five, press_h, retry_drizzle, score, steer, words,
}
import ../roots { Roots }
import ../window { is_inside, span_x, windows }
import ../winds { Winds }

with test_tabs, Roots = echo_roots(), Winds = PlainWinds {}

fn name(tab: BrowserTab) -> Text { tab.name_of(css(".hook")) }

fn is_dimmed(tab: BrowserTab) -> Bool { tab.attribute(css(".hook"), "aria-disabled") == "true" }

fn loads(tab: BrowserTab) -> List<Text> { tab.texts(css(".parts")).map(it => it.cut('+').0.trim()) }

test "H or a click hangs the falling piece on the empty hook, in every weather"
    with Roots = plain_roots() {
  (weather, visits, how) =
    each(("Drizzle", "3", "h"), ("Freezing rain", "3", "click"), ("Ice storm", "2", "shift+h"))
  tab = begin(weather)
  expect name(tab) == "Hook, empty" and not is_dimmed(tab)
  if how == "click" { tab.click("Hook, empty") } else { tab.press(how) }
  expect name(tab) == "Hook, holding -FUL" and tab.texts(css(".hook .tile")) == ["-FUL"]
  expect caption(tab) == "FUL is on the hook." and is_dimmed(tab)
  expect picture(tab) == "-FUL is falling toward FAITH"
  expect figures(tab) == ["0", "6:00 pm", visits]
  expect tab.texts(css(".strain b")) == ["0", "0", "0", "0", "0"]
}

// Only HELP can be filled, so the rain brings FUL, UN and NESS in turn. The crew hangs MIND.
fn help_roots() -> FixedRoots {
  roots_of([
    "help helpful unhelpful unhelpfulness",
    "law lawful unlawful",
    "faith",
    "grace",
    "truth",
    "mind",
  ])
}

// FUL is on the hook, and UN is falling toward HELPFUL.
fn play_until_ten_past_six() -> BrowserTab {
  tab = begin("Drizzle")
  press_h(tab)
  drop_on(tab, 0)
  tab
}

test "the hook swaps its piece for the falling one" with Roots = help_roots() {
  tab = play_until_ten_past_six()
  expect picture(tab) == "UN- is falling toward HELPFUL" and not is_dimmed(tab)
  press_h(tab)
  expect name(tab) == "Hook, holding UN-" and picture(tab) == "-FUL is falling toward HELPFUL"
  expect caption(tab) == "UN is on the hook, and FUL is falling."
  steer(tab, 1)
  expect tab.texts(css(".hint")) == ["LAWFUL, a dead end"]
  drop_on(tab, 1)
  press_h(tab)
  drop_on(tab, 0)
  expect words(tab) == "UNHELPFUL LAWFUL FAITH GRACE TRUTH"
  expect figures(tab) == ["40", "6:30 pm", "3"]
  expect loads(tab) == ["load 10", "load 6", "load 0", "load 0", "load 0"]
}

test "a landing frees the hook, and the crew doesn't" with Roots = help_roots() {
  is_click = each(false, true)
  tab = play_until_ten_past_six()
  press_h(tab)
  if is_click { tab.click(css(".hook")) } else { tab.press("h") }
  expect name(tab) == "Hook, holding UN-" and picture(tab) == "-FUL is falling toward HELPFUL"
  expect caption(tab) == "A piece must land before the hook can be used again." and is_dimmed(tab)
  tab.click(knock_button(0))
  press_h(tab)
  expect words(tab).starts_with("MIND ") and is_dimmed(tab)
  expect name(tab) == "Hook, holding UN-, which fits nothing"
  drop_on(tab, 1)
  expect not is_dimmed(tab)
}

// HELP and LAW can be filled, and each goes FUL, UN, NESS.
fn help_and_law_roots() -> FixedRoots {
  roots_of([
    "help helpful unhelpful unhelpfulness",
    "law lawful unlawful unlawfulness",
    "faith",
    "grace",
    "truth",
  ])
}

// One NESS is on the hook, another has filled the only word that took it, and FUL is falling.
fn play_until_half_past_six() -> BrowserTab {
  tab = begin("Drizzle")
  retry_drizzle(tab, () => {
    for _ in 0..2 { drop_on(tab, 0) }
    press_h(tab)
    drop_on(tab, 0)
    words(tab).starts_with("UNHELPFULNESS ") and tab.texts(css(".hook .tile")) == ["-NESS"]
  })

  expect figures(tab) == ["60", "6:30 pm", "3"]
  expect picture(tab) == "-FUL is falling toward UNHELPFULNESS"
  tab
}

test "using the hook throws away a piece that fits no word" with Roots = help_and_law_roots() {
  set_time_limit(2m)
  tab = play_until_half_past_six()
  expect not is_dimmed(tab)
  expect name(tab) == "Hook, holding -NESS, which fits nothing"
  expect tab.has_text(css(".hook"), "No fit")
  wait(10s)
  press_h(tab)
  expect caption(tab) == "FUL is on the hook. NESS fit no word, so it was thrown away."
  expect name(tab) == "Hook, holding -FUL" and not tab.has_text(css(".hook"), "No fit")
  expect picture(tab) == "-FUL is falling toward UNHELPFULNESS"
  expect loads(tab) == ["load 18", "load 0", "load 0", "load 0", "load 0"]

  before = tab.screen().replace(caption(tab), "")
  press_h(tab)
  expect caption(tab) == "A piece must land before the hook can be used again." and is_dimmed(tab)
  expect tab.screen().replace(caption(tab), "") == before

  // The new piece started from the top, and takes 13.7 seconds to land.
  wait(12s)
  expect figures(tab) == ["60", "6:30 pm", "3"]
}

test "a piece that fits no word stays on the hook, and falls once it fits again"
    with Roots = help_and_law_roots() {
  set_time_limit(2m)
  tab = play_until_half_past_six()
  drop_on(tab, 1)
  expect name(tab) == "Hook, holding -NESS, which fits nothing"
  drop_on(tab, 1)
  expect name(tab) == "Hook, holding -NESS" and not tab.has_text(css(".hook"), "No fit")
  press_h(tab)
  expect caption(tab) == "NESS is on the hook, and NESS is falling."
  drop_on(tab, 1)
  expect words(tab) == "UNHELPFULNESS UNLAWFULNESS FAITH GRACE TRUTH" and score(tab) == 120
}

test "a piece starts from the top when the hook is used, and not when it's refused" {
  tab = begin("Ice storm")
  wait(5.5s)
  tab.press("h")
  wait(3s)
  tab.press("h")
  wait(3.75s)
  expect figures(tab)[1] == "6:00 pm"
  wait(500ms)
  expect figures(tab)[1] == "6:10 pm"

  // This one comes off the hook, and a piece now takes a little under seven seconds.
  wait(5s)
  tab.press("h")
  wait(6.5s)
  expect figures(tab)[1] == "6:10 pm"
  wait(750ms)
  expect figures(tab)[1] == "6:20 pm"
}

test "H does nothing while the game is paused" {
  tab = begin("Ice storm")
  before = caption(tab)
  tab.click(each("Pause", "How to play"))
  tab.press("h")
  tab.press("escape")
  expect name(tab) == "Hook, empty" and caption(tab) == before
}

test "a held key uses the hook once, even if a piece lands meanwhile" {
  key = each("h", "enter")
  tab = begin("Ice storm")
  tab.focus(css(".hook"))
  tab.key_down(key)
  expect is_dimmed(tab)
  wait(8s)
  tab.key_repeat(key)
  expect figures(tab)[1] == "6:10 pm" and not is_dimmed(tab)
}

test "on a phone, a tap on the hook neither steers nor drops" {
  (width, height) = each((390, 700), (740, 360))
  tab = begin_by_touch("Drizzle", width, height)
  wait(1s)
  tab.tap("Hook, empty")
  wait(1s)
  expect name(tab) == "Hook, holding RE-" and picture(tab) == "RE- is falling toward MAKE"
  expect figures(tab) == ["0", "6:00 pm", "3"]
  tab.tap(css(".hook"))
  expect caption(tab) == "A piece must land before the hook can be used again."
}

test "in every window the hook is big enough to tap, shows its piece and covers nothing"
    with Roots = wide_roots() {
  set_time_limit(2m)
  tab = begin_by_touch("Drizzle", 1280, 800)
  tab.press("h")
  for (width, height) in windows {
    tab.resize(width, height)
    screen = BoundingBox { x: 0, y: 0, width: F64(width), height: F64(height) }
    hook = tab.bounding_box(css(".hook"))
    expect hook.width >= 44.0 and hook.height >= 44.0 and is_inside(hook, screen)
    expect is_inside(tab.bounding_box(css(".hook .tile")), hook)
    expect not tab.bounding_boxes(css("canvas, .caption, .gauge")).any(box => box.overlaps(hook))
  }
}

// On a small phone, a dialog's button can be just where the hook is.
test "the second half of a double click on a dialog's button doesn't use the hook" {
  (drops, button) = each((0, "Resume"), (9, "Play again"))
  tab = begin("Ice storm")
  for _ in 0..drops { drop_on(tab, 0) }
  tab.press("escape")
  wait(3s)
  tab.click(button)
  tab.click(css(".hook"))
  expect name(tab) == "Hook, empty"
  wait(500ms)
  tab.click(css(".hook"))
  expect name(tab) == "Hook, holding RE-"
}

test "a finger that rests while its piece is hooked doesn't drop the next" {
  tab = begin("Drizzle")
  tab.finger_down(css("canvas"), span_x(2), 130)
  press_h(tab)
  tab.finger_up()
  expect name(tab) == "Hook, holding RE-" and figures(tab)[1] == "6:00 pm"
}

test "once the wire has snapped, the hook is dimmed and says why" {
  tab = begin("Ice storm")
  overload(tab, 0)
  tab.press("h")
  expect is_dimmed(tab) and name(tab) == "Hook, empty"
  expect caption(tab).starts_with("Nothing is falling, so the hook can’t be used. At 7:30 pm")
  tab.press("escape")
  expect not tab.is_visible("Resume")
}

test "How to play explains the hook, and lists its key" {
  tab = begin("Drizzle")
  tab.click("How to play")
  expect tab.has_text(css("dialog li"), "Press H, or click or tap the hook")
  expect tab.has_text(css("dialog li"), "using it throws that piece away")
  expect tab.has_text(css("dialog dl"), "Use the hook")
}

test "the hook trades a heavy piece for a light one just before a gust" with Roots = late_roots() {
  set_time_limit(3m)
  tab = play_until_ten_to_five()
  expect words(tab) == "HELP LAW UNFAITHFUL GRACEFUL TRUTH" and figures(tab)[1] == "4:50 am"
  expect picture(tab) == "-NESS is falling toward GRACEFUL" and name(tab) == "Hook, holding -FUL"
  before = score(tab)
  press_h(tab)
  expect tab.texts(css(".outlook")) == ["Gust of 22 kg on span 3, in 1 piece"]
  expect tab.texts(css(".strain b")) == ["0", "5", "13", "11", "3"]
  steer(tab, 0)
  expect tab.texts(css(".hint")) == ["HELPFUL, a dead end"]
  drop_on(tab, 0)
  expect score(tab) == before + 10 + 880 and name(tab) == "Hook, holding -NESS"
}

// Only UN ever falls on these roots.
fn undo_roots() -> FixedRoots { roots_of(List.filled(5, "do undo unundo ununundo")) }

test "a piece that's left on the hook never falls or scores, and is gone the next night"
    with Roots = undo_roots() {
  set_time_limit(3m)
  tab = begin("Drizzle")
  press_h(tab)
  for piece in 1..=72 {
    drop_on(tab, 0)
    if piece % 3 == 0 and piece < 72 { tab.press("up") }
  }

  press_h(tab)
  expect name(tab) == "Hook, holding UN-" and is_dimmed(tab)
  expect picture(tab) == "Words hang from a power line, above a town"
  expect caption(tab).starts_with("Nothing is falling, so the hook can’t be used. The rain has")
  tab.press("up")
  wait(3s)

  // Each of 24 words scores 60 and 400. Two gusts add 1,440, and three spare visits add 750.
  expect tab.texts(css("dialog h2, .total strong")) == ["The lights stayed on", "13,230"]
  tab.click("Play again")
  expect name(tab) == "Hook, empty" and not is_dimmed(tab)
}
