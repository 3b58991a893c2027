import test_tabs { BrowserTab, css, wait }
import ../player { EchoRoots, begin, caption, drop_on, figures, knock_button, words }
import ../roots { Roots }

with test_tabs, Roots = EchoRoots {}

// In an ice storm, the eighth RE reaches the limit and the ninth passes it.
fn overload(tab: BrowserTab, at: Int) {
  for _ in 0..9 { drop_on(tab, at) }
}

test "a snapped wire ends the night, and nothing can be knocked off after it" {
  tab = begin("Ice storm")
  overload(tab, 1)
  expect caption(tab)
    == "At 7:30 pm the span that held RERERETRY gave way under 36 kg. It could bear 32."
  tab.press("up")
  expect tab.is_disabled(knock_button(1))
  wait(3s)
  expect tab.texts(css("dialog h2")) == ["The wire snapped"]
  expect tab.texts(css(".total")) == ["60 is your new best in Ice storm."]
  tab.click("Play again")
  expect words(tab) == "DO TRY MAKE PAINT RUN" and figures(tab) == ["0", "6:00 pm", "2"]
}

test "each weather's best score outlasts a reload and a worse night" {
  tab = begin("Ice storm")
  for _ in 0..3 { drop_on(tab, 0) }
  tab.press("up")
  tab.reload()
  expect tab.texts(css(".best")) == ["Best: 460"]
  tab.click("Play Ice storm")
  wait(1s)
  overload(tab, 0)
  wait(3s)
  expect tab.texts(css(".total")) == ["60 points. Your best in Ice storm is 460."]
  tab.click("Change the weather")
  expect tab.has_text("Play Ice storm", "Best: 460")
}

test "a whole night, played to dawn" {
  set_time_limit(3m)
  tab = begin("Drizzle")
  dusk_sky = tab.color_at(css("canvas"), 1000, 200)
  for _ in 0..24 {
    for _ in 0..3 { drop_on(tab, 0) }
    tab.press("up")
  }

  wait(3s)
  expect tab.texts(css("dialog h2, dialog h3")) == ["The lights stayed on", "24 words knocked off"]
  expect tab.texts(css(".shed li"))[..3] == ["REREREDO", "RERERESET", "REREREMIX"]
  tab.hover(css(".shed li:first-child"))
  wait(1s)
  expect tab.is_visible("REREREDO → REREDO → REDO → DO")

  // The roots are DO, the deck's 23 letters three times, SET and MIX, which makes 77 letters. With
  // 144 more in the REs that's 11,050. The layers add 24 times 60, and three spare visits add 750.
  expect tab.texts(css(".total strong")) == ["13,240"]
  expect tab.color_at(css("canvas"), 1000, 200).g > dusk_sky.g + 40
}
