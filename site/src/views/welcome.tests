// These tests use the built-in families, as a player would.
import test_tabs { css, open_tab, wait }
import ../player { begin, figures, words }
import ../rules/families

with test_tabs

test "a real night starts with five listed roots, and a piece that fits one" {
  tab = begin("Drizzle")
  roots = tab.texts(css(".gauge .word"))
  expect families.built_in.count(family => roots.has(family.root)) == 5
  for _ in 0..2 { tab.press("left") }
  for _ in 0..4 {
    if tab.count(css(".hint.good")) == 0 { tab.press("right") }
  }

  promised = tab.texts(css(".hint.good"))[0].replace("✓ ", "")
  tab.press("down")
  expect words(tab).contains(promised) and figures(tab)[0] == "10"
}

test "the game and the word book fit a phone, either way up" {
  tab = open_tab("/")
  tab.set_frame_rate(4)
  (width, height) = each((360, 640), (740, 360))
  tab.resize(width, height)
  tab.click("Word book")
  expect not tab.overflows_horizontally(css("dialog"))
  table = tab.bounding_box(css("dialog tbody"))
  expect table.x + table.width < F64(width)
  tab.click("Close")
  tab.click("Play Drizzle")
  wait(1s)
  expect not tab.overflows_horizontally(css("html, .stage > header, .gauge"))
  expect tab.bounding_boxes(css(".gauge button")).all(box => box.y + box.height <= F64(height))
}

test "the knock buttons fit a small phone on its side" {
  tab = begin("Drizzle")
  tab.resize(568, 320)
  wait(1s)
  expect tab.bounding_boxes(css(".gauge button")).all(box => box.y + box.height <= 320.0)
}

test "clicking about at random breaks nothing" {
  set_time_limit(3m)
  tab = begin("Ice storm")
  tab.run_random_steps(40)
  expect tab.count(css("canvas")) == 1
}
