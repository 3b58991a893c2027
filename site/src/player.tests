// What a player does to the page and reads off it, for the page tests.
import test_tabs { BrowserTab, css, open_blank_tab, open_tab, wait }
import ./window { span_x }

pub fn begin(weather: Str) -> BrowserTab {
  tab = open_tab("/")
  tab.set_frame_rate(4)
  tab.click("Play {weather}")
  wait(1s)
  tab
}

pub fn begin_by_touch(weather: Str, width: Int, height: Int) -> BrowserTab {
  tab = open_blank_tab()
  tab.add_touch_screen()
  tab.resize(width, height)
  tab.set_frame_rate(4)
  tab.visit("/")
  tab.tap("Play {weather}")
  tab
}

// Taps whatever is at this point of the window.
pub fn tap_at(tab: BrowserTab, x: F64, y: F64) {
  tab.finger_down(css("main"), x, y)
  tab.finger_up()
}

pub fn words(tab: BrowserTab) -> Text { tab.texts(css(".gauge .word")).join(" ") }

// The score, the clock and the crew visits.
pub fn figures(tab: BrowserTab) -> List<Text> { tab.texts(css("header dd")) }

pub fn score(tab: BrowserTab) -> Int {
  figures(tab)[0].replace(",", "").to_int() else panic("there's no score")
}

pub fn picture(tab: BrowserTab) -> Text { tab.name_of(css("canvas")) }

pub fn caption(tab: BrowserTab) -> Text { tab.texts(css(".caption")).join("") }

pub fn knock_button(at: Int) -> Text { css(".gauge:nth-child({at + 1}) button") }

pub fn steer(tab: BrowserTab, at: Int) { tab.point_at(css("canvas"), span_x(at), 250) }

pub fn drop_on(tab: BrowserTab, at: Int) {
  steer(tab, at)
  tab.press("down")
  wait(500ms)
}

pub fn press_h(tab: BrowserTab) {
  tab.press("h")
  wait(500ms)
}

// The rain is random, so this starts new drizzles until `play` says that one went as it needs.
pub fn retry_drizzle(tab: BrowserTab, play: fn() -> Bool) {
  for _ in 0..100 {
    if play() { return }
    tab.click("Pause")
    tab.click("Give up this night")
    tab.click("Play Drizzle")
    wait(1s)
  }

  panic("no night went that way")
}

// Builds the line, given the labels of each span's pieces in order. Any window will do.
pub fn build_line(tab: BrowserTab, plan: [Str]) {
  retry_drizzle(tab, () => {
    var wanted = plan.map(labels => labels.words().list())
    while wanted.any(labels => not labels.is_empty()) {
      falling = picture(tab)
      at = wanted.find_last_where(it => it.first() is some(next) and falling.starts_with("{next} "))
        else return false
      _ = wanted[at].remove(0)
      steer_by_keys(tab, at)
      tab.press("down")
      wait(500ms)
    }

    true
  })
}

// This needs `heavy_roots`. It fills every word but the first, with no loose ice.
pub fn build_heavy_line(tab: BrowserTab) {
  build_line(tab, [
    "DIS- -ABLE", "-IVE UN- -NESS", "EN- -ABLE UN-", "-ING UN- -LY", "-ABLE UN- -ITY",
  ])
  expect words(tab) == "DISHONORABLE UNATTRACTIVENESS UNENJOYABLE UNWILLINGLY UNDENIABILITY"
}

pub fn steer_by_keys(tab: BrowserTab, at: Int) {
  aim = tab.count(css(".gauge:has(~ .aimed)"))
  for _ in 0..(at - aim).abs() {
    tab.press(if at < aim { "left" } else { "right" })
  }
}

pub fn is_town_lit(tab: BrowserTab) -> Bool {
  List.filled_by(30, i => tab.color_at(css("canvas"), F64(60 + i * 4), 600)).any(it => it.r > 120)
}

// In an ice storm whose pieces weigh 4 kg, the eighth reaches the limit and the ninth passes it.
pub fn overload(tab: BrowserTab, at: Int) {
  for _ in 0..9 { drop_on(tab, at) }
}

// With `echo_roots` and `PlainWinds` in an ice storm, the first span reaches its limit with the
// twelfth RE, and the gust that follows snaps it. Four spare REs go first, to pass the time. If one
// goes next to that span, its drag snaps the wire just before the gust.
pub fn overload_at_first_gust(tab: BrowserTab, spare_on: Int = 2) {
  for at in [spare_on, 4, 4, 4] { drop_on(tab, at) }
  for _ in 0..8 { drop_on(tab, 0) }
}

// This needs `late_roots`. It ends with FUL on the hook, NESS falling, and the last gust one piece
// away.
pub fn play_until_ten_to_five() -> BrowserTab {
  tab = begin("Drizzle")
  for _ in 0..4 {
    bare_do = if words(tab).starts_with("DO ") { 0 } else { 3 }
    drop_on(tab, if picture(tab).starts_with("RE-") { bare_do } else { 2 })
  }

  for _ in 0..20 {
    tab.click(knock_button(3))
    wait(500ms)
    for _ in 0..3 { drop_on(tab, 3) }
  }

  for at in [3, 0] { tab.click(knock_button(at)) }
  press_h(tab)
  drop_on(tab, 3)
  tab
}
