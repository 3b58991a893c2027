import test_tabs { BrowserTab, TestColor, css, wait }
import ../decks { FixedRoots, PlainWinds, echo_roots, roots_of }
import ../player { begin, drop_on, is_town_lit, overload, overload_at_first_gust, steer }
import ../roots { Roots }
import ../window { span_x }
import ../winds { Winds }

with test_tabs, Roots = echo_roots(), Winds = PlainWinds {}

// The first row, going down the picture at `x`, whose color passes the test.
fn find_y(tab: BrowserTab, x: F64, from: Int, to: Int, is_wanted: fn(TestColor) -> Bool) -> Int? {
  for y in from..to by 3 {
    if is_wanted(tab.color_at(css("canvas"), x, F64(y))) { return y }
  }

  none
}

fn is_amber(color: TestColor) -> Bool { color.r > 225 and color.g > 165 and color.b < 175 }
fn is_ice_blue(color: TestColor) -> Bool { color.g > 215 and color.b > 235 and color.r < color.g }
fn is_red(color: TestColor) -> Bool { color.r > color.b + 15 and color.r > color.g + 45 }

fn root_y(tab: BrowserTab, at: Int) -> Int {
  find_y(tab, span_x(at) + 15.0, 330, 460, is_amber) else panic("there's no root there")
}

test "a load pulls its neighbor down, and no other span" {
  tab = begin("Ice storm")
  for _ in 0..6 { drop_on(tab, 0) }
  wait(5s)
  expect root_y(tab, 1) > root_y(tab, 2) + 20
  expect (root_y(tab, 2) - root_y(tab, 4)).abs() <= 3
}

test "the piece is drawn over the span that it's steered to, and comes down" {
  tab = begin("Ice storm")
  steer(tab, 3)
  wait(500ms)
  expect find_y(tab, span_x(2), 90, 270, is_ice_blue) is none
  earlier = find_y(tab, span_x(3), 90, 270, is_ice_blue) else panic("there's no piece")
  wait(2s)
  later = find_y(tab, span_x(3), 90, 270, is_ice_blue) else panic("there's no piece")
  expect later > earlier + 40
}

test "a span turns red when one more piece could snap it" {
  tab = begin("Ice storm")
  for _ in 0..6 { drop_on(tab, 0) }
  expect tab.count(css(".at-risk")) == 0 and find_y(tab, 60, 310, 400, is_red) is none
  drop_on(tab, 0)
  expect tab.count(css(".at-risk")) == 1 and find_y(tab, 60, 310, 400, is_red) is not none
}

test "the town goes dark when the wire snaps, and is lit again for the next night" {
  tab = begin("Ice storm")
  expect is_town_lit(tab)
  overload(tab, 4)
  wait(3s)
  expect not is_town_lit(tab)
  tab.click("Play again")
  wait(1s)
  expect is_town_lit(tab)
}

fn is_gray(color: TestColor) -> Bool {
  125 < color.r < 175 and 8 < color.g - color.r < 16 and 28 < color.b - color.r < 44
}

test "only a piece that didn't fit is drawn on top of the wire" {
  tab = begin("Ice storm")
  for _ in 0..3 { drop_on(tab, 0) }
  wait(2s)
  expect find_y(tab, span_x(0) + 10.0, 310, 355, is_gray) is none
  drop_on(tab, 0)
  wait(2s)
  expect find_y(tab, span_x(0) + 10.0, 310, 355, is_gray) is not none
}

test "on a phone, No fit is drawn above a stack of loose ice" {
  tab = begin("Drizzle")
  for _ in 0..6 { drop_on(tab, 2) }
  tab.resize(390, 700)
  wait(3s)
  tab.press("down")
  wait(250ms)
  stack_top = find_y(tab, 203, 150, 330, is_gray) else panic("there's no stack")
  has_note = List
    .filled_by(8, i => 176.0 + 5.0 * F64(i))
    .map(
      x => (
        find_y(tab, x, stack_top - 40, stack_top, is_amber) is not none,
        find_y(tab, x, stack_top, stack_top + 60, is_amber) is not none,
      )
    )
  expect has_note.any(((above, _)) => above) and not has_note.any(((_, over)) => over)
}

// UNPREDICTABLY grows on the third span, and HELP is hung there next.
fn predict_roots() -> FixedRoots {
  roots_of([
    "ice",
    "sleet",
    "predict predictable unpredictable unpredictably",
    "hail",
    "frost",
    "help helpful",
  ])
}

test "a knock's points and the next landing's are drawn one above the other"
    with Roots = predict_roots() {
  set_time_limit(2m)
  tab = begin("Drizzle")
  for _ in 0..3 { drop_on(tab, 2) }
  wait(2s)
  tab.press("up")
  wait(500ms)
  tab.press("down")
  wait(250ms)
  expect player.score(tab) == 60 + 650 + 10

  // Going down the picture, a figure starts at each row that has amber where the last had none.
  rows = List.filled_by(
    30,
    row => List
      .filled_by(10, i => span_x(2) - 15.0 + 3.0 * F64(i))
      .any(x => is_amber(tab.color_at(css("canvas"), x, 220.0 + 3.0 * F64(row)))),
  )
  expect List.filled_by(29, i => rows[i + 1] and not rows[i]).count(it => it) == 2
}

fn is_mint(color: TestColor) -> Bool { color.g > 225 and color.r < 185 and color.b < color.g - 15 }

// The spans that have a dashed line across the sky above them.
fn marked_spans(tab: BrowserTab) -> List<Int> {
  [0, 1, 2, 3, 4].filter(at => [60.0, 66.0, 72.0].any(right => {
    is_mint(tab.color_at(css("canvas"), span_x(at) + right, 174))
  }))
}

test "the forecast span is marked, and the mark moves on with the next forecast" {
  tab = begin("Drizzle")
  for at in 0..5 { drop_on(tab, at) }
  expect marked_spans(tab).is_empty()
  drop_on(tab, 4)
  expect marked_spans(tab) == [0]
  for at in [0, 1, 2, 3, 4, 2] { drop_on(tab, at) }
  expect marked_spans(tab) == [1]
}

test "a gust's loose ice flies off, or with less motion fades where it sat" {
  is_calm = each(false, true)
  tab = begin("Drizzle")
  tab.set_reduced_motion(is_calm)
  for at in [0, 0, 0, 0, 2, 2, 2, 4, 4, 4, 3] { drop_on(tab, at) }
  expect find_y(tab, span_x(0) + 10.0, 300, 370, is_gray) is not none
  drop_on(tab, 3)
  expect (find_y(tab, span_x(0) + 10.0, 300, 370, is_gray) is not none) == is_calm
  downwind = List.filled_by(16, i => span_x(0) + 60.0 + 10.0 * F64(i))
  expect downwind.any(x => find_y(tab, x, 310, 370, is_gray) is not none) == not is_calm
  wait(1s)
  expect find_y(tab, span_x(0) + 10.0, 300, 370, is_gray) is none
}

test "a gust that snaps the wire leaves the loose ice to fall with its word" {
  tab = begin("Ice storm")
  overload_at_first_gust(tab)
  wait(1.5s)
  expect tab.has_text(css(".caption"), "in a gust")
  expect find_y(tab, span_x(0) + 10.0, 520, 560, is_gray) is not none
}

test "a gauge's bar shows its load and its drag to scale" {
  tab = begin("Drizzle")
  for at in [0, 0, 1] { drop_on(tab, at) }
  wait(1s)
  [bar, load, drag] = tab.bounding_boxes(css(".gauge:first-child :is(.bar, .load, .drag)"))
    else panic("a bar has two parts")
  expect (load.width / bar.width).is_near(8.0 / 40.0, 0.005)
  expect (drag.width / bar.width).is_near(2.0 / 40.0, 0.005)
}

// Where each half of the first span's broken wire crosses one row of the picture.
fn halves(tab: BrowserTab) -> List<Int?> {
  [(31, 1), (265, -1)].map(
    ((pole, inward)) => List.filled_by(40, i => pole + inward * i).first_where(x => {
      color = tab.color_at(css("canvas"), F64(x), 385)
      color.b > 200 and color.b > color.r
    })
  )
}

test "the halves of a snapped wire swing, or with less motion hang still" {
  set_time_limit(3m)
  (is_calm, is_gust) = (each(true, false), each(true, false))
  tab = begin("Ice storm")
  tab.set_reduced_motion(is_calm)
  if is_gust { overload_at_first_gust(tab) } else { overload(tab, 0) }
  expect tab.has_text(
    css(".caption"),
    if is_gust { "32 kg of ice and 4 kg" } else { "under 36 kg" },
  )
  var places = Set<List<Int?>>()
  while not tab.is_visible("Play again") {
    places.add(halves(tab))
    wait(250ms)
  }

  expect if is_calm { places.size == 1 and not halves(tab).has(none) } else { places.size > 3 }
}
