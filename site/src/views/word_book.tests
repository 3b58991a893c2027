import test_tabs { css, open_tab, wait }
import ../decks { plain_roots }
import ../player { begin, drop_on }
import ../roots { Roots }

test "the book lists a family, and remembers what was built" with test_tabs, Roots = plain_roots() {
  tab = begin("Drizzle")
  drop_on(tab, 2)
  tab.reload()
  tab.click("Word book")
  listed = families.built_in.sum(family => family.forms.size).with_commas()
  expect tab.texts(css(".tally")) == ["You’ve built 1 of the {listed} listed words."]
  tab.type("Search", "faith ful")
  wait(1s)
  expect tab.texts(css("tbody tr")) == [
    "FAITHFUL FAITH + FUL 1 Yes",
    "FAITHFULLY FAITH + FUL + LY 2 Not yet",
    "FAITHFULNESS FAITH + FUL + NESS 2 Not yet",
    "UNFAITHFUL UN + FAITH + FUL 2 Not yet",
    "UNFAITHFULLY UN + FAITH + FUL + LY 3 Not yet",
    "UNFAITHFULNESS UN + FAITH + FUL + NESS 3 Not yet",
  ]
}

test "the book opens in alphabetical order" with test_tabs {
  tab = open_tab("/")
  tab.click("Word book")
  shown = tab.texts(css("td.book-word"))
  expect shown[..3] == ["ACCEPTABILITY", "ACCEPTABLE", "ACCEPTABLENESS"]
  expect shown == families.built_in.flat_map(family => family.forms).sorted()[..shown.size]
}

test "the book fits a phone, either way up" with test_tabs {
  tab = open_tab("/")
  tab.set_frame_rate(4)
  (width, height) = each((360, 640), (740, 360))
  tab.resize(width, height)
  tab.click("Word book")
  expect not tab.overflows_horizontally(css("dialog"))
  table = tab.bounding_box(css("dialog tbody"))
  expect table.x + table.width < F64(width)
  tab.click("Close")
  expect tab.is_visible("Play Drizzle") and tab.count(css("dialog")) == 0
}
