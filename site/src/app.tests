import test_tabs { css, open_blank_tab, open_tab, wait }
import ./decks { plain_roots }
import ./player { begin, caption, figures, words }
import ./window { span_x }

with test_tabs, Roots = plain_roots()

test "the picture fills the window, whatever its size" {
  tab = open_tab("/")
  (width, height) = each((1280, 800), (390, 700))
  tab.resize(width, height)
  wait(100ms)
  box = tab.bounding_box(css("canvas"))
  expect box.width == F64(width)
  expect tab.color_at(css("canvas"), box.width - 2.0, box.height - 2.0).a == 255
}

test "the keys steer a piece onto a word, and the gauges show its weight" {
  tab = begin("Drizzle")
  expect player.picture(tab) == "-FUL is falling toward FAITH"
  for _ in 0..4 { tab.press("left") }
  tab.press("right")
  tab.press("down")
  expect words(tab) == "HELP LAWFUL FAITH GRACE TRUTH"
  expect figures(tab) == ["10", "6:10 pm", "3"]
  expect tab.texts(css(".strain")) == ["3/40 kg", "6/40 kg", "3/40 kg", "0/40 kg", "0/40 kg"]
  expect tab.texts(css(".parts"))[..2] == ["load 0 + drag 3", "load 6 + drag 0"]
  expect tab.count(css(".layers .filled")) == 1
}

test "steering stops at the last span" {
  tab = begin("Drizzle")
  for _ in 0..4 { tab.press("right") }
  expect player.picture(tab) == "-FUL is falling toward TRUTH"
  tab.press("left")
  expect player.picture(tab) == "-FUL is falling toward GRACE"
}

test "a right click drops nothing" {
  tab = begin("Drizzle")
  tab.right_click(css("canvas"))
  expect words(tab) == "HELP LAW FAITH GRACE TRUTH"
  tab.click(css("canvas"))
  expect words(tab) == "HELP LAW FAITHFUL GRACE TRUTH"
}

test "the first caption suits the device" {
  (has_touch_screen, advice) = each((true, "Tap a word"), (false, "Steer with the mouse"))
  tab = open_blank_tab()
  if has_touch_screen { tab.add_touch_screen() }
  tab.visit("/")
  tab.click("Play Drizzle")
  expect caption(tab).starts_with(advice)
}

test "a piece that's left alone lands by itself" {
  tab = begin("Ice storm")
  wait(5s)
  expect words(tab) == "HELP LAW FAITH GRACE TRUTH"
  wait(2s)
  expect words(tab) == "HELP LAW FAITHFUL GRACE TRUTH"
}

test "a double click drops one piece, where the mouse is" {
  tab = begin("Drizzle")
  tab.point_at(css("canvas"), span_x(4), 250)
  tab.double_click(css("canvas"))
  expect words(tab) == "HELP LAW FAITH GRACE TRUTHFUL" and figures(tab)[1] == "6:10 pm"
}

test "a key that's held drops one piece" {
  tab = begin("Drizzle")
  tab.key_down("down")
  wait(1s)
  tab.key_repeat("down")
  expect figures(tab)[1] == "6:10 pm"
}

test "a finger's first tap steers, and its second drops" {
  tab = begin("Drizzle")
  tab.finger_down(css("canvas"), span_x(0), 250)
  tab.finger_up()
  expect player.picture(tab) == "-FUL is falling toward HELP"
  tab.finger_down(css("canvas"), span_x(0), 250)
  tab.finger_up()
  expect words(tab) == "HELPFUL LAW FAITH GRACE TRUTH"
}

test "muting outlasts a reload" {
  tab = open_tab("/")
  tab.click("Mute")
  tab.reload()
  tab.click("Unmute")
  expect tab.is_visible("Mute")
}
