import test_tabs { BrowserTab, css }
import ../decks { PlainWinds, echo_roots, late_roots }
import ../player { begin, caption, drop_on, figures, play_until_ten_to_five, score, steer, words }
import ../roots { Roots }
import ../winds { Winds }

with test_tabs, Roots = echo_roots(), Winds = PlainWinds {}

fn in_gust(tab: BrowserTab) -> List<Text> { tab.texts(css(".gust")) }

// The words on the gauges that match.
fn marked(tab: BrowserTab, selector: Str) -> List<Text> { tab.texts(css(".gauge{selector} .word")) }

test "the gauges that a gust will reach show its strain, and mark one that's past the limit" {
  tab = begin("Ice storm")
  for _ in 0..5 { drop_on(tab, 0) }
  expect in_gust(tab) == ["", "", "", "", ""]
  for _ in 0..2 { drop_on(tab, 0) }
  expect in_gust(tab) == ["32 kg in the gust", "16 kg in the gust", "", "", ""]
  expect tab.count(css(".past-limit")) == 0
  drop_on(tab, 1)
  expect in_gust(tab) == ["34 kg in the gust, past the limit", "20 kg in the gust", "", "", ""]
  expect marked(tab, ":has(.past-limit)") == ["REREREDO"]
}

test "a gauge's red warning counts the wind only when it's one piece away" {
  tab = begin("Ice storm")
  for at in [0, 0, 0, 0, 0, 0, 4, 4, 4, 3] { drop_on(tab, at) }
  expect marked(tab, ".at-risk").is_empty()
  drop_on(tab, 3)
  expect marked(tab, ".at-risk") == ["REREREDO"] and tab.texts(css(".strain"))[0] == "24/32 kg"
  drop_on(tab, 2)
  expect marked(tab, ".at-risk").is_empty()
}

test "the gauges and the hint show the way through the last gust" with Roots = late_roots() {
  set_time_limit(3m)
  tab = play_until_ten_to_five()
  expect words(tab) == "HELP LAW UNFAITHFUL GRACEFUL TRUTH" and figures(tab)[1] == "4:50 am"
  expect tab.texts(css(".strain b"))[1..4] == ["5", "13", "11"]
  expect in_gust(tab) == ["", "16 kg in the gust", "35 kg in the gust", "22 kg in the gust", ""]
  expect marked(tab, ".at-risk") == ["UNFAITHFUL"]
  steer(tab, 2)
  expect tab.texts(css(".hint")) == ["Would snap the wire (43 kg)"]
  steer(tab, 3)
  expect tab.texts(css(".hint")) == ["✓ GRACEFULNESS"]

  before = score(tab)
  drop_on(tab, 3)
  expect score(tab) == before + 20 + 880
  expect caption(tab) == "GRACEFUL + NESS = GRACEFULNESS. The 22 kg gust scored 880."
  expect in_gust(tab) == ["", "", "", "", ""] and tab.is_visible("The wind has dropped.")
}
