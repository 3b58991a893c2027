import test_tabs { css }
import ../player { EchoRoots, PlainWinds, begin, drop_on, knock_button, steer }
import ../roots { Roots }
import ../rules/families { Family }
import ../rules/samples { deck_of }
import ../winds { Winds }

// Only RE falls at first. It leads somewhere on DO, nowhere on TRY, and doesn't fit the rest.
data MixedRoots {}

MixedRoots is Roots {
  fn deck(self, _seed: Int) -> List<Family> {
    deck_of("do redo reredo rereredo\n\ntry retry\n\nice\n\nsleet\n\nhail")
  }
}

test "a drizzle says what the piece would make" with test_tabs, Roots = MixedRoots {} {
  tab = begin("Drizzle")
  for at, expected in ["✓ REDO", "RETRY, a dead end", "Doesn’t fit"] {
    steer(tab, at)
    expect tab.texts(css(".hint")) == [expected]
  }

  drop_on(tab, 0)
  drop_on(tab, 1)
  expect tab.has_text(knock_button(1), "dead end") and not tab.has_text(knock_button(0), "dead end")
}

test "a drizzle warns of a snap, even on a neighbor" with test_tabs, Roots = EchoRoots {} {
  tab = begin("Drizzle")
  for _ in 0..10 { drop_on(tab, 0) }
  for at, expected in ["Would snap the wire", "Would snap the wire", "✓ REMAKE"] {
    steer(tab, at)
    expect tab.texts(css(".hint")) == [expected]
  }
}

test "the hint counts the wind only when it's one piece away"
    with test_tabs, Roots = EchoRoots {}, Winds = PlainWinds {} {
  tab = begin("Drizzle")
  for at in [0; 9][..] + [4] { drop_on(tab, at) }
  steer(tab, 0)
  expect tab.texts(css(".hint")) == ["Doesn’t fit"]
  drop_on(tab, 4)
  for at, expected in ["Would snap the wire (44 kg)", "Would snap the wire (42 kg)", "✓ REMAKE"] {
    steer(tab, at)
    expect tab.texts(css(".hint")) == [expected]
  }
}

test "the other weathers give no hints" with test_tabs, Roots = EchoRoots {} {
  expect begin(each("Freezing rain", "Ice storm")).count(css(".hint")) == 0
}
