// These tests use the built-in families, as a player would.
import test_tabs { css }
import ../player { begin, figures, words }
import ../rules/families

with test_tabs

test "a real night starts with five listed roots, and a piece that fits one" {
  tab = begin("Drizzle")
  roots = tab.texts(css(".gauge .word"))
  expect families.built_in.count(family => roots.has(family.root)) == 5
  for _ in 0..2 { tab.press("left") }
  for _ in 0..4 {
    if tab.count(css(".hint.good")) == 0 { tab.press("right") }
  }

  promised = tab.texts(css(".hint.good"))[0].replace("✓ ", "")
  tab.press("down")
  expect words(tab).contains(promised) and figures(tab)[0] == "10"
}

test "clicking about at random breaks nothing" {
  set_time_limit(3m)
  tab = begin("Ice storm")
  tab.run_random_steps(40)
  expect tab.count(css("canvas")) == 1
}
