import test_tabs { BrowserTab, css, wait }
import ../decks { FixedRoots, PlainWinds, echo_roots, roots_of }
import ../player {
  begin, caption, drop_on, figures, is_town_lit, knock_button, overload, overload_at_first_gust,
  words,
}
import ../roots { Roots }
import ../winds { Winds }

with test_tabs, Roots = echo_roots(), Winds = PlainWinds {}

test "a snapped wire ends the night, and nothing can be knocked off after it" {
  tab = begin("Ice storm")
  overload(tab, 1)
  expect caption(tab)
    == "At 7:30 pm the span that held RERERETRY gave way under 36 kg. It could bear 32."
  tab.press("up")
  expect tab.is_disabled(knock_button(1))
  wait(3s)
  expect tab.texts(css("dialog h2")) == ["The wire snapped"]
  expect tab.texts(css(".total")) == ["60 is your new best in Ice storm."]
  tab.click("Play again")
  expect words(tab) == "DO TRY MAKE PAINT RUN" and figures(tab) == ["0", "6:00 pm", "2"]
}

test "the report tells a snap in a gust from one just before it" {
  // The twelfth piece takes the first span to 32 kg, or with a neighbor's drag to 34.
  (other, cause) = each((2, "in a gust, under 32 kg of ice and 4 kg of wind"), (1, "under 34 kg"))
  tab = begin("Ice storm")
  overload_at_first_gust(tab, spare_on: other)
  wait(3s)
  expect tab.texts(css("dialog p"))[0]
    == "At 8:00 pm the span that held REREREDO gave way {cause}. It could bear 32."
  expect tab.texts(css(".total strong, .gusts")) == ["130", "No gust was ridden out."]
}

// FUL, UN and NESS fall for HELP, and after that only RE.
fn lone_roots() -> FixedRoots {
  roots_of(["help helpful unhelpful unhelpfulness", "ice", "sleet", "hail", "do redo"])
}

test "a full word that was left hanging gets advice to knock it off" with Roots = lone_roots() {
  tab = begin("Ice storm")
  for at in [0, 0, 0] { drop_on(tab, at) }
  expect words(tab) == "UNHELPFULNESS ICE SLEET HAIL DO"

  // It's the neighbor that snaps, under loose ice and the full word's drag.
  for _ in 0..6 { drop_on(tab, 1) }
  wait(3s)
  expect tab.is_visible("The wire snapped")
  expect tab.is_visible("No word was knocked off. Try knocking a full word off sooner.")
}

// Only the first span's roots take a piece, and each takes just one.
fn barren_roots() -> FixedRoots {
  roots_of(["do redo", "ice", "sleet", "hail", "frost", "try retry", "make remake"])
}

test "the line freezes when nothing fits and the crew is used up" with Roots = barren_roots() {
  tab = begin("Ice storm")
  for _ in 0..2 {
    drop_on(tab, 0)
    wait(3s)
    expect caption(tab) == "No word can take another piece. Clear a span to go on."
    expect tab.count(css("dialog")) == 0
    tab.press("up")
    wait(500ms)
  }

  expect is_town_lit(tab)
  drop_on(tab, 0)
  reason = "At 6:30 pm no word could take a piece, and there was no crew left to call."
  expect caption(tab) == reason
  expect words(tab) == "REMAKE ICE SLEET HAIL FROST" and tab.is_disabled(knock_button(0))
  wait(3s)
  expect not is_town_lit(tab)
  expect tab.texts(css("dialog h2, dialog p")) == [
    "The line froze solid",
    reason,
    "30 is your new best in Ice storm.",
    "No gust was ridden out.",
    "No word was knocked off. Try building one up to three layers.",
  ]
  tab.click("Play again")
  expect words(tab) == "DO ICE SLEET HAIL FROST" and figures(tab) == ["0", "6:00 pm", "2"]
}

test "each weather's best score outlasts a reload and a worse night" {
  tab = begin("Ice storm")
  for _ in 0..3 { drop_on(tab, 0) }
  tab.press("up")
  tab.reload()
  expect tab.texts(css(".best")) == ["Best: 460"]
  tab.click("Play Ice storm")
  wait(1s)
  overload(tab, 0)
  wait(3s)
  expect tab.texts(css(".total")) == ["60 points. Your best in Ice storm is 460."]
  tab.click("Change the weather")
  expect tab.has_text("Play Ice storm", "Best: 460")
}

test "a tie isn't a new best" {
  tab = begin("Ice storm")
  overload(tab, 0)
  wait(3s)
  tab.click("Play again")
  wait(1s)
  overload(tab, 0)
  wait(3s)
  expect tab.texts(css(".total")) == ["60 points. Your best in Ice storm is 60."]
}

test "nights in two tabs don't lose each other's best scores" {
  set_time_limit(2m)
  (ahead, behind, milder) = (begin("Drizzle"), begin("Drizzle"), begin("Freezing rain"))
  for _ in 0..2 {
    for tab in [ahead, milder] { drop_on(tab, 0) }
  }

  drop_on(ahead, 0)
  drop_on(behind, 0)
  behind.reload()
  expect behind.texts(css(".best")) == ["Best: 60", "Best: 30"]
}

test "a score that another tab has beaten isn't a new best" {
  set_time_limit(2m)
  (behind, ahead) = (begin("Ice storm"), begin("Ice storm"))
  for _ in 0..3 { drop_on(ahead, 0) }
  ahead.press("up")
  overload(behind, 0)
  wait(3s)
  expect behind.texts(css(".total")) == ["60 points. Your best in Ice storm is 460."]
}

// This night scores 10, 30 and then 60 with its first three pieces, and ends on its ninth.
test "a night is a new best just when it beats what was saved elsewhere, whenever that was" {
  set_time_limit(2m)
  (landed, elsewhere) = each((0, 50), (2, 50), (0, 60), (2, 60), (2, 70), (8, 70))
  tab = begin("Ice storm")
  for _ in 0..landed { drop_on(tab, 0) }
  tab.store(:local, "ice-on-the-lines", "\{\"best_scores\": \{\"storm\": {elsewhere}}}")
  for _ in landed..9 { drop_on(tab, 0) }
  wait(3s)
  verdict = if elsewhere < 60 {
    "60 is your new best in Ice storm."
  } else {
    "60 points. Your best in Ice storm is {elsewhere}."
  }

  expect tab.texts(css(".total")) == [verdict]
}

// Knocks off a word for each of the first roots, and then snaps the wire.
fn report_after(knocks: Int) -> BrowserTab {
  tab = begin("Ice storm")
  for _ in 0..knocks {
    for _ in 0..3 { drop_on(tab, 0) }
    tab.press("up")
  }

  overload(tab, 0)
  wait(3s)
  tab
}

test "the keys can show how a reported word peels" {
  tab = report_after(1)
  tab.press("tab")
  wait(1s)
  expect tab.is_visible("REREREDO → REREDO → REDO → DO")
}

test "the keys reach every tooltip that the mouse does, and then Play again" {
  set_time_limit(2m)
  tab = report_after(3)
  var by_mouse = List<Text>(), by_keys = List<Text>()
  for key in ["tab", "right", "right"] {
    tab.press(key)
    wait(1s)
    by_keys.append(tab.texts(css("[role=tooltip]")))
  }

  for _ in 0..2 { tab.press("tab") }
  is_on_play_again = tab.is_focused("Play again")
  for i in 1..=tab.count(css("[data-tip]")) {
    tab.hover(css("[data-tip]:nth-child({i})"))
    wait(1s)
    by_mouse.append(tab.texts(css("[role=tooltip]")))
  }

  expect by_mouse.size == 3 and by_keys == by_mouse
  expect is_on_play_again
}

test "a whole night, played to dawn" {
  set_time_limit(3m)
  tab = begin("Drizzle")
  dusk_sky = tab.color_at(css("canvas"), 1000, 200)
  for round in 0..24 {
    for _ in 0..3 { drop_on(tab, 0) }
    if round == 20 { expect tab.has_text(css(".outlook"), "Gust of 22 kg") }
    if round >= 21 {
      expect tab.texts(css(".outlook")) == ["The wind has dropped."]
    }

    if round == 23 {
      expect caption(tab) == "The rain has stopped. Knock off what’s ready to end the night."
    }

    tab.press("up")
  }

  expect caption(tab) == "It’s dawn, and the thaw has come. You earn 750 for 3 spare crew visits."
  wait(3s)
  expect is_town_lit(tab)
  expect tab.texts(css("dialog h2, dialog h3")) == ["The lights stayed on", "24 words knocked off"]
  expect tab.texts(css(".shed li"))[..3] == ["REREREDO", "RERERESET", "REREREMIX"]
  tab.hover(css(".shed li:first-child"))
  wait(1s)
  expect tab.is_visible("REREREDO → REREDO → REDO → DO")

  // The roots are DO, the deck's 23 letters three times, SET and MIX, which makes 77 letters. With
  // 144 more in the REs that's 11,050. The layers add 24 times 60, and three spare visits add 750.
  // The gusts of 4 and 20 kg each find three layers on the first span, and add 1,440.
  expect tab.texts(css(".total strong")) == ["14,680"]
  expect tab.texts(css(".gusts")) == ["You rode out 10 gusts, for 1,440 points."]
  expect tab.color_at(css("canvas"), 1000, 200).g > dusk_sky.g + 40
  tab.click("Change the weather")
  expect tab.texts(css(".best")) == ["Best: 14,680"]
}
