import ./rules/wind { Gust }

test "the wires settle in order of their strain, at any frame rate" {
  (subject, on, seconds) = (showcase(), Stage { width: 1280.0 }, each(0.004, 0.016, 0.25))
  expect positions().map(at => subject.line.strain(at)) == [1, 5, 14, 21, 15]
  var moving = Scene()
  for _ in 0..1000 { moving.advance(subject, seconds) }
  expect positions().sorted_by(at => moving.wire_point(on, at, 0.5).y) == [0, 1, 2, 4, 3]
}

test "a new root grows in after its span is cleared, and effects don't pile up" {
  var moving = Scene()
  moving.show(1, :landed(10))
  moving.show(3, :crew(showcase().line.spans[3].word))
  expect positions().map(at => moving.word_size(at)) == [1.0, 1.0, 1.0, 0.0, 1.0]
  moving.advance(showcase(), 1)
  expect moving.word_size(3) == 1.0 and moving.effects.size == 2
  moving.advance(showcase(), 2)
  expect moving.effects.is_empty()
}

test "a gust swings the spans that it reaches, unless less motion is asked for" {
  (subject, on, is_calm) = (showcase(), Stage { width: 1280.0 }, each(false, true))
  var still = Scene(), windy = Scene()
  strike = Strike { gust: Gust { at: 1, force: 4 }, is_ridden_out: true, blown: [:re] }
  windy.show(1, :gust(strike))
  expect positions().map(at => windy.blown_from(at).size) == [0, 1, 0, 0, 0]
  for (seconds, swinging) in [(0.2, not is_calm), (2.0, false)] {
    still.advance(subject, seconds, is_calm: is_calm)
    windy.advance(subject, seconds, is_calm: is_calm)
    moved = positions().map(at => windy.wire_point(on, at, 0.5) != still.wire_point(on, at, 0.5))
    expect moved == [swinging, swinging, swinging, false, false]
  }
}
