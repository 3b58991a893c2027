import test_tabs { BrowserTab, css, wait }
import ./decks { FixedRoots, PlainWinds, echo_roots, heavy_roots, roots_of }
import ./player {
  begin, build_heavy_line, caption, drop_on, figures, knock_button, overload, picture, score, steer,
  words,
}
import ./window { span_x }
import ./winds { Winds }

with test_tabs, Roots = echo_roots(), Winds = PlainWinds {}

// What each span's button says.
fn labels(tab: BrowserTab) -> List<Text> { tab.texts(css(".gauge button span")) }

test "a row of full words pays what its button promised" {
  tab = begin("Drizzle")
  for at in [0, 0, 0, 1, 1, 1, 2] { drop_on(tab, at) }
  expect labels(tab) == ["Knock off", "Knock off", "Call crew", "No ice", "No ice"]
  expect tab.texts(css(".gauge button small")) == ["+1,700", "+1,700"]
  tab.double_click(knock_button(1))
  expect words(tab) == "SET MIX REMAKE PAINT RUN"
  expect figures(tab) == ["1,830", "7:10 pm", "4"]
  expect caption(tab) == "2 in a row! That’s 2 times the points, and 1 more crew visit."
}

test "a row of four pays four times, and earns three visits" with Roots = heavy_roots() {
  set_time_limit(5m)
  tab = begin("Drizzle")
  build_heavy_line(tab)
  expect figures(tab)[2] == "3"
  expect tab.texts(css(".gauge button small")) == ["+10,200", "+10,200", "+10,200", "+10,200"]
  expect labels(tab) == ["Call crew", "Knock off", "Knock off", "Knock off", "Knock off"]
  before = score(tab)
  steer(tab, 1)
  tab.press("up")
  expect score(tab) == before + 10200 and figures(tab)[2] == "6"
  expect tab.texts(css(".strain b")) == ["14", "7", "0", "0", "0"]
  expect caption(tab) == "4 in a row! That’s 4 times the points, and 3 more crew visits."
}

test "a double click on a full word knocks it off, and drops nothing on the next" {
  tab = begin("Drizzle")
  for _ in 0..3 { drop_on(tab, 0) }
  tab.point_at(css("canvas"), span_x(0), 400)
  tab.double_click(css("canvas"))
  expect words(tab) == "SET TRY MAKE PAINT RUN" and figures(tab) == ["460", "6:30 pm", "3"]
  expect caption(tab) == "REREREDO → REREDO → REDO → DO."
}

test "the crew comes once for each small word, until the visits run out" {
  tab = begin("Ice storm")
  for at in 0..3 {
    drop_on(tab, at)
    tab.press("up")
    tab.press("up")
  }

  expect words(tab) == "SET MIX REMAKE PAINT RUN" and figures(tab) == ["30", "6:30 pm", "0"]
  expect caption(tab) == "REMAKE needs three layers, since you have no crew visits left."
  expect tab.is_disabled(knock_button(2))
}

test "a knock doesn't send the falling piece back up" {
  tab = begin("Ice storm")
  drop_on(tab, 0)
  wait(5s)
  tab.press("up")
  wait(2s)
  expect words(tab) == "RESET TRY MAKE PAINT RUN"
}

test "by nine o'clock, a storm's piece lands in a little over six seconds" {
  set_time_limit(2m)
  tab = begin("Ice storm")
  for _ in 0..6 {
    for _ in 0..3 { drop_on(tab, 0) }
    tab.press("up")
  }

  wait(5.25s)
  expect figures(tab)[1] == "9:00 pm"
  wait(750ms)
  expect figures(tab)[1] == "9:10 pm"
}

test "a new night's first piece starts from the top" {
  tab = begin("Ice storm")
  wait(5s)
  tab.press("escape")
  tab.click("Give up this night")
  tab.click("Play Ice storm")
  wait(6s)
  expect words(tab) == "DO TRY MAKE PAINT RUN"
  wait(2s)
  expect words(tab) == "DO TRY REMAKE PAINT RUN"
}

test "the rain waits while no word has room" {
  tab = begin("Drizzle")
  for i in 0..15 { drop_on(tab, i % 5) }
  drop_on(tab, 0)
  expect caption(tab) == "No word can take another piece. Clear a span to go on."

  // The layers score 300, and the first gust 240.
  expect figures(tab) == ["540", "8:30 pm", "3"]
  tab.press("up")
  expect picture(tab) == "RE- is falling toward SET"
}

test "the caption gives a gust's score after the piece's, and the score is saved" {
  tab = begin("Drizzle")
  for at in [0, 0, 0, 0, 2, 2, 2, 4, 4, 4, 3, 3] { drop_on(tab, at) }
  expect caption(tab)
    == "RE + REPAINT = REREPAINT. The 4 kg gust blew the loose ice off, and scored 240."
  expect figures(tab)[0] == "450" and tab.texts(css(".strain"))[0] == "12/40 kg"
  tab.reload()
  expect tab.texts(css(".best")) == ["Best: 450"]
}

test "a gust's score is still given if the rain then waits" {
  tab = begin("Drizzle")
  for _ in 0..3 { drop_on(tab, 0) }
  tab.press("up")
  for i in 0..15 { drop_on(tab, i % 5) }
  expect caption(tab).starts_with("RE + RERERUN = RERERERUN.")
  expect caption(tab)
    .ends_with(" The 6 kg gust scored 360. No word can take another piece. Clear a span to go on.")
}

test "nothing falls or moves while a dialog is open" {
  tab = begin("Ice storm")
  tab.click(each("Pause", "How to play"))
  tab.press("left")
  tab.press("down")
  wait(8s)
  tab.press("escape")
  expect words(tab) == "DO TRY MAKE PAINT RUN"
  tab.press("down")
  expect words(tab) == "DO TRY REMAKE PAINT RUN"
}

test "a night that's given up leaves nothing behind" {
  tab = begin("Drizzle")
  drop_on(tab, 0)
  tab.press("escape")
  tab.click("Give up this night")
  tab.click("Play Ice storm")
  expect words(tab) == "DO TRY MAKE PAINT RUN" and figures(tab) == ["0", "6:00 pm", "2"]
}

test "the game pauses when the player goes to another tab" {
  tab = begin("Ice storm")
  tab.hide()
  tab.show()
  expect tab.is_visible("Resume")
}

test "a click above a full word drops the piece on it, as loose ice" {
  tab = begin("Drizzle")
  for _ in 0..3 { drop_on(tab, 0) }
  tab.pointer_down()
  tab.pointer_up()
  expect caption(tab).starts_with("REREREDO is full, so the piece froze to the wire.")
  expect tab.texts(css(".strain"))[0] == "16/40 kg"
}

// Just one piece fits at a time: RE, then ING, and FUL once HELP has been hung.
fn sparse_roots() -> FixedRoots {
  roots_of(["do redo redoing", "ice", "sleet", "hail", "frost", "help helpful"])
}

test "if the crew takes the only word that a piece fits, another starts from the top"
    with Roots = sparse_roots() {
  tab = begin("Ice storm")
  drop_on(tab, 0)
  wait(5s)
  expect picture(tab) == "-ING is falling toward REDO"
  tab.press("up")
  wait(4s)
  expect picture(tab) == "-FUL is falling toward HELP"
}

// Only HELP can be filled, so the rain brings FUL, UN and NESS for it. MIND and THANK are hung
// next.
fn help_then_mind_roots() -> FixedRoots {
  roots_of([
    "help helpful unhelpful unhelpfulness", "law", "faith", "grace", "truth",
    "mind mindful unmindful", "thank thankful",
  ])
}

test "a knock on a bare root changes only the caption" with Roots = help_then_mind_roots() {
  tab = begin("Drizzle")
  steer(tab, 1)
  tab.press("up")
  expect caption(tab) == "There’s no ice on LAW yet."
  expect words(tab) == "HELP LAW FAITH GRACE TRUTH" and figures(tab) == ["0", "6:00 pm", "3"]
}

test "while the rain waits, the caption gives the hook's refusal and not a knock's"
    with Roots = help_then_mind_roots() {
  tab = begin("Drizzle")
  for _ in 0..3 { drop_on(tab, 0) }
  lull = "No word can take another piece. Clear a span to go on."
  expect caption(tab) == lull
  tab.press("h")
  expect caption(tab) == "Nothing is falling, so the hook can’t be used. {lull}"
  steer(tab, 1)
  tab.press("up")
  expect caption(tab) == lull
  steer(tab, 0)
  tab.press("up")
  expect score(tab) == 710 and caption(tab) == "UNHELPFULNESS → UNHELPFUL → HELPFUL → HELP."
  expect picture(tab) == "-FUL is falling toward MIND"
}

test "a new piece can be hooked at once, but not dropped" with Roots = help_then_mind_roots() {
  tab = begin("Drizzle")
  steer(tab, 0)
  tab.press("down")
  tab.press("down")
  tab.click(css(".hook"))
  tab.press("down")
  expect tab.name_of(css(".hook")) == "Hook, holding UN-"
  expect words(tab) == "HELPFUL LAW FAITH GRACE TRUTH" and figures(tab) == ["10", "6:10 pm", "3"]
}

test "just after a knock, the key drops a piece that stayed, and a click doesn't"
    with Roots = help_then_mind_roots() {
  tab = begin("Drizzle")
  steer(tab, 1)
  tab.press("down")
  wait(1s)
  tab.press("up")
  tab.pointer_down()
  tab.pointer_up()
  expect words(tab) == "HELP MIND FAITH GRACE TRUTH" and figures(tab)[1] == "6:10 pm"
  tab.press("down")
  expect words(tab) == "HELP MINDFUL FAITH GRACE TRUTH" and figures(tab) == ["10", "6:20 pm", "2"]
}

// Both of an ice storm's visits are spent on the third span, and HELPFUL hangs on the first.
fn use_up_the_crew() -> BrowserTab {
  tab = begin("Ice storm")
  for _ in 0..2 {
    drop_on(tab, 2)
    tab.press("up")
    wait(500ms)
  }

  drop_on(tab, 0)
  tab
}

test "a span's button says why it can't be used" with Roots = help_then_mind_roots() {
  tab = use_up_the_crew()
  expect labels(tab) == ["No crew", "No ice", "No ice", "No ice", "No ice"]
  overload(tab, 4)
  expect caption(tab)
    == "At 8:00 pm the span that held TRUTH gave way under 36 kg. It could bear 32."
  expect labels(tab) == ["Iced up", "No ice", "No ice", "No ice", "Iced up"]
}

test "the report waits for a dialog to close, and then waits afresh"
    with Roots = help_then_mind_roots() {
  tab = use_up_the_crew()
  overload(tab, 4)
  tab.click("How to play")
  wait(5s)
  expect tab.texts(css("dialog h2")) == ["How to play"]
  tab.click("Got it")
  wait(2s)
  expect tab.count(css("dialog")) == 0
  wait(1s)
  expect tab.texts(css("dialog h2")) == ["The wire snapped"]
}
