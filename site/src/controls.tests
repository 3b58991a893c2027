import test_tabs { css }
import ./player { EchoRoots, begin, picture, span_x, words }
import ./roots { Roots }

with test_tabs, Roots = EchoRoots {}

test "a finger can drag the piece itself to another span" {
  tab = begin("Drizzle")
  tab.finger_down(css("canvas"), span_x(2), 130)
  tab.finger_move(css("canvas"), span_x(4), 130)
  tab.finger_up()
  expect words(tab) == "DO TRY MAKE PAINT RUN"
  expect picture(tab) == "RE- is falling toward RUN"
}
