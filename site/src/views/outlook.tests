import test_tabs { BrowserTab, css }
import ../decks { PlainWinds, echo_roots }
import ../player { begin, drop_on, knock_button, words }
import ../roots { Roots }
import ../winds { Winds }

with test_tabs, Roots = echo_roots(), Winds = PlainWinds {}

fn outlook(tab: BrowserTab) -> List<Text> { tab.texts(css(".outlook")) }

test "a gust is announced six pieces ahead, and stays with its span when the crew clears it" {
  tab = begin(each("Drizzle", "Freezing rain", "Ice storm"))
  for at in 0..5 { drop_on(tab, at) }
  expect outlook(tab).is_empty()
  drop_on(tab, 0)
  expect outlook(tab) == ["Gust of 4 kg on span 1, in 6 pieces"]
  tab.click(knock_button(0))
  expect words(tab).starts_with("SET ") and outlook(tab) == ["Gust of 4 kg on span 1, in 6 pieces"]
  for at in 0..5 { drop_on(tab, at) }
  expect outlook(tab) == ["Gust of 4 kg on span 1, in 1 piece"]
  drop_on(tab, 4)
  expect outlook(tab) == ["Gust of 6 kg on span 2, in 6 pieces"]
}

test "nothing is forecast once the night is lost" {
  tab = begin("Ice storm")
  for _ in 0..8 { drop_on(tab, 0) }
  expect outlook(tab).size == 1
  drop_on(tab, 0)
  expect outlook(tab).is_empty()
}

test "How to play explains gusts" {
  tab = begin("Drizzle")
  tab.click("How to play")
  expect tab.has_text(css("dialog"), "A gust strikes on each hour from 8 pm to 5 am")
  expect tab.has_text(css("dialog"), "scores 20 times its force for each layer")
}
