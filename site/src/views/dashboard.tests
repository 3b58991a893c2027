import test_tabs { BrowserTab, css, wait }
import ../decks { FixedRoots, PlainWinds, echo_roots, late_roots, rich_roots, roots_of }
import ../player {
  begin, begin_by_touch, build_line, caption, drop_on, figures, knock_button, layout_faults,
  layout_faults_in_every_window, play_until_ten_to_five, score, steer, steer_by_keys, tap_at, words,
}
import ../roots { Roots }
import ../winds { Winds }

with test_tabs, Roots = echo_roots(), Winds = PlainWinds {}

fn in_gust(tab: BrowserTab) -> List<Text> { tab.texts(css(".gust")) }

// The words on the gauges that match.
fn marked(tab: BrowserTab, selector: Str) -> List<Text> { tab.texts(css(".gauge{selector} .word")) }

test "the gauges that a gust will reach show its strain, and mark one that's past the limit" {
  tab = begin("Ice storm")
  for _ in 0..5 { drop_on(tab, 0) }
  expect in_gust(tab) == ["", "", "", "", ""]
  for _ in 0..2 { drop_on(tab, 0) }
  expect in_gust(tab) == ["32 kg in the gust", "16 kg in the gust", "", "", ""]
  expect tab.count(css(".past-limit")) == 0
  drop_on(tab, 1)
  expect in_gust(tab) == ["34 kg in the gust, past the limit", "20 kg in the gust", "", "", ""]
  expect marked(tab, ":has(.past-limit)") == ["REREREDO"]
}

test "a gauge's red warning counts the wind only when it's one piece away" {
  tab = begin("Ice storm")
  for at in [0, 0, 0, 0, 0, 0, 4, 4, 4, 3] { drop_on(tab, at) }
  expect marked(tab, ".at-risk").is_empty()
  drop_on(tab, 3)
  expect marked(tab, ".at-risk") == ["REREREDO"] and tab.texts(css(".strain"))[0] == "24/32 kg"
  drop_on(tab, 2)
  expect marked(tab, ".at-risk").is_empty()
}

test "the gauges and the hint show the way through the last gust" with Roots = late_roots() {
  set_time_limit(3m)
  tab = play_until_ten_to_five()
  expect words(tab) == "HELP LAW UNFAITHFUL GRACEFUL TRUTH" and figures(tab)[1] == "4:50 am"
  expect tab.texts(css(".strain b"))[1..4] == ["5", "13", "11"]
  expect in_gust(tab) == ["", "16 kg in the gust", "35 kg in the gust", "22 kg in the gust", ""]
  expect marked(tab, ".at-risk") == ["UNFAITHFUL"]
  steer(tab, 2)
  expect tab.texts(css(".hint")) == ["Would snap the wire (43 kg)"]
  steer(tab, 3)
  expect tab.texts(css(".hint")) == ["✓ GRACEFULNESS"]

  before = score(tab)
  drop_on(tab, 3)
  expect score(tab) == before + 20 + 880
  expect caption(tab) == "GRACEFUL + NESS = GRACEFULNESS. The 22 kg gust scored 880."
  expect in_gust(tab) == ["", "", "", "", ""] and tab.is_visible("The wind has dropped.")
}

fn zoom_roots() -> FixedRoots {
  roots_of([
    "honor dishonor dishonorable",
    "attract attractive",
    "joy",
    "will willing unwilling unwillingly",
    "deny deniable undeniable",
    "law lawful",
  ])
}

// test/large_font.py tries a 24 px font, which a tab here can't be given.
test "on a zoomed phone, a tap at either end of Knock off does just that"
    with Roots = zoom_roots() {
  set_time_limit(2m)
  is_right_end = each(true, false)
  tab = begin_by_touch("Drizzle", 260, 443)
  wait(1s)
  build_line(tab, ["DIS- -ABLE", "-IVE", "", "-ING UN- -LY", "-ABLE UN-"])
  expect words(tab) == "DISHONORABLE ATTRACTIVE JOY UNWILLINGLY UNDENIABLE"
  expect figures(tab) == ["130", "7:20 pm", "3"] and tab.count(css(".outlook")) == 1
  expect layout_faults(tab) == []
  button = tab.bounding_box(knock_button(3))
  tap_at(tab, button.x + (if is_right_end { button.width - 1.0 } else { 1.0 }), button.y + 15.0)
  expect figures(tab) == ["680", "7:20 pm", "3"] and words(tab).ends_with(" LAW UNDENIABLE")
}

test "every window has room for the widest figures, labels and warnings" with Roots = rich_roots() {
  set_time_limit(5m)
  tab = begin_by_touch("Drizzle", 320, 568)
  wait(1s)
  for piece in 1..=40 {
    at = if piece <= 30 { 4 } else if piece <= 31 { 0 } else if piece <= 34 { 2 } else { 3 }
    steer_by_keys(tab, at)
    tab.press("down")
    if piece <= 30 and piece % 3 == 0 { tab.press("up") }
    wait(500ms)
  }

  tab.press("h")
  expect figures(tab)[..2] == ["20,730", "12:40 am"] and tab.count(css(".past-limit")) == 1
  expect tab.has_text(knock_button(0), "dead end") and tab.has_text(knock_button(2), "+8,000")
  expect layout_faults_in_every_window(tab) == []
}
