import test_tabs { BrowserTab, css, wait }
import ./decks { echo_roots }
import ./player { begin, drop_on, figures, overload, picture, steer, words }
import ./roots { Roots }
import ./window { span_x }

with test_tabs, Roots = echo_roots()

test "a finger can drag the piece itself to another span" {
  tab = begin("Drizzle")
  tab.finger_down(css("canvas"), span_x(2), 130)
  tab.finger_move(css("canvas"), span_x(4), 130)
  tab.finger_up()
  expect words(tab) == "DO TRY MAKE PAINT RUN"
  expect picture(tab) == "RE- is falling toward RUN"
}

// These heights are above and below the wire.
const heights = [130.0, 400.0]

test "a drag only steers, wherever it starts and ends" {
  set_time_limit(2m)
  tab = begin("Drizzle")
  for at in [0, 0, 0, 1] { drop_on(tab, at) }
  hanging = ["REREREDO", "RETRY", "MAKE", "PAINT", "RUN"]
  for y in heights {
    for from in 0..5 {
      for to in [from, (from + 2) % 5] {
        steer(tab, from)
        tab.finger_down(css("canvas"), span_x(from), y)
        tab.finger_move(css("canvas"), span_x(from) + 60.0, y)
        tab.finger_move(css("canvas"), span_x(to), y)
        tab.finger_up()
        expect words(tab) == hanging.join(" ") and figures(tab) == ["70", "6:40 pm", "3"]
        expect picture(tab) == "RE- is falling toward {hanging[to]}"
      }
    }
  }
}

test "a tap drops or knocks, even if the finger wobbles" {
  tab = begin("Drizzle")
  for expected in ["REMAKE", "REREMAKE", "REREREMAKE", "SET"] {
    tab.finger_down(css("canvas"), span_x(2), 400)
    tab.finger_move(css("canvas"), span_x(2) + 4.0, 403)
    tab.finger_up()
    expect words(tab) == "DO TRY {expected} PAINT RUN"
    wait(500ms)
  }
}

test "a finger that rests until its piece has landed doesn't drop the next" {
  tab = begin("Ice storm")
  tab.finger_down(css("canvas"), span_x(2), 130)
  wait(8s)
  tab.finger_up()
  expect words(tab) == "DO TRY REMAKE PAINT RUN"
}

test "a tap with another finger doesn't drop the piece that one is holding" {
  tab = begin("Drizzle")
  tab.finger_down(css("canvas"), span_x(2), 130)
  tab.finger_down(css("canvas"), span_x(4), 130, finger: 2)
  tab.finger_up(finger: 2)
  tab.finger_up()
  expect words(tab) == "DO TRY MAKE PAINT RUN"
}

test "a double click on Resume doesn't drop the piece" {
  tab = begin("Drizzle")
  tab.press("right")
  tab.press("escape")
  wait(1s)
  tab.double_click("Resume")
  expect not tab.is_visible("Resume") and words(tab) == "DO TRY MAKE PAINT RUN"
}

test "just after any dialog closes, a click anywhere in the picture only steers" {
  set_time_limit(2m)
  (opener, closer) = each(("Pause", "Resume"), ("How to play", "Got it"), ("Word book", "Close"))
  tab = begin("Drizzle")
  for _ in 0..3 { drop_on(tab, 0) }
  tab.click(opener)
  wait(1s)
  tab.click(closer)
  for y in heights {
    for at in 0..5 {
      tab.point_at(css("canvas"), span_x(at), y)
      tab.pointer_down()
      tab.pointer_up()
    }
  }

  expect words(tab) == "REREREDO TRY MAKE PAINT RUN" and figures(tab)[1] == "6:30 pm"
  wait(500ms)
  tab.pointer_down()
  tab.pointer_up()
  expect words(tab) == "REREREDO TRY MAKE PAINT RERUN"
}

test "the game stays paused if Escape is held down" {
  tab = begin("Ice storm")
  tab.key_down("escape")
  wait(500ms)
  tab.key_repeat("escape")
  tab.key_up("escape")
  wait(8s)
  expect words(tab) == "DO TRY MAKE PAINT RUN" and tab.is_visible("Resume")
}

// Presses the key, and expects its repeats to change nothing more.
fn hold(tab: BrowserTab, key: Str) {
  tab.key_down(key)
  wait(500ms)
  pressed_once = tab.screen()
  for _ in 0..2 {
    tab.key_repeat(key)
    expect (key, tab.screen()) == (key, pressed_once)
  }

  tab.key_up(key)
}

test "a held key acts once, unless it steers" {
  command = each(commands.filter(it => it.id is not :left | :right))
  tab = begin("Drizzle")
  drop_on(tab, 2)
  for _ in 0..2 { hold(tab, command.keys) }
}

test "a held Escape closes a popup in the word book, and not the book too" {
  tab = begin("Drizzle")
  tab.click("Word book")
  tab.click("Columns")
  hold(tab, "escape")
  expect tab.is_visible("Search")
  hold(tab, "escape")
  expect not tab.is_visible("Search")
}

test "an Escape that's still held doesn't dismiss the night's report" {
  tab = begin("Ice storm")
  overload(tab, 0)
  tab.key_down("escape")
  wait(3s)
  tab.key_repeat("escape")
  tab.key_up("escape")
  expect tab.is_visible("Play again")
  hold(tab, "escape")
  expect tab.is_visible("Play Drizzle")
}
