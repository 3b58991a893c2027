// Helpers for the page tests.
import test_tabs { BrowserTab, css, open_tab, wait }
import ./roots { Roots }
import ./rules/families { Family }
import ./rules/samples { plain_deck }

// The line starts as HELP, LAW, FAITH, GRACE and TRUTH, and EVENT, THANK and MIND come next.
pub data PlainRoots {}

pub PlainRoots is Roots {
  fn deck(self, _seed: Int) -> List<Family> { plain_deck() }
}

pub fn begin(weather: Str) -> BrowserTab {
  tab = open_tab("/")
  tab.set_frame_rate(4)
  tab.click("Play {weather}")
  wait(1s)
  tab
}

pub fn words(tab: BrowserTab) -> Text { tab.texts(css(".gauge .word")).join(" ") }

// The score, the clock and the crew visits.
pub fn figures(tab: BrowserTab) -> List<Text> { tab.texts(css("header dd")) }

pub fn picture(tab: BrowserTab) -> Text { tab.name_of(css("canvas")) }

// In the usual window, this is the middle of a span.
pub fn span_x(at: Int) -> F64 { 148.5 + 245.8 * F64(at) }
