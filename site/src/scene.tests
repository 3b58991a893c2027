test "the wires settle in order of their strain, at any frame rate" {
  (subject, on, seconds) = (showcase(), Stage { width: 1280.0 }, each(0.004, 0.016, 0.25))
  expect positions().map(at => subject.line.strain(at)) == [1, 5, 14, 21, 15]
  var moving = Scene()
  for _ in 0..1000 { moving.advance(subject, seconds) }
  expect positions().sorted_by(at => moving.wire_point(on, at, 0.5).y) == [0, 1, 2, 4, 3]
}
