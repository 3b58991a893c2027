test "the wires settle in order of their strain, at any frame rate" {
  (subject, on, seconds) = (showcase(), Stage { width: 1280.0 }, each(0.004, 0.016, 0.25))
  expect positions().map(at => subject.line.strain(at)) == [1, 5, 14, 21, 15]
  var moving = Scene()
  for _ in 0..1000 { moving.advance(subject, seconds) }
  expect positions().sorted_by(at => moving.wire_point(on, at, 0.5).y) == [0, 1, 2, 4, 3]
}

test "a new root grows in after its span is cleared, and effects don't pile up" {
  var moving = Scene()
  moving.show(1, :landed(10))
  moving.show(3, :crew(showcase().line.spans[3].word))
  expect positions().map(at => moving.word_size(at)) == [1.0, 1.0, 1.0, 0.0, 1.0]
  moving.advance(showcase(), 1)
  expect moving.word_size(3) == 1.0 and moving.effects.size == 2
  moving.advance(showcase(), 2)
  expect moving.effects.is_empty()
}
