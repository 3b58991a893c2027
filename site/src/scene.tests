import ./rules/wind { Gust }

test "the wires settle in order of their strain, at any frame rate" {
  (subject, on, seconds) = (showcase(), Stage { width: 1280.0 }, each(0.004, 0.016, 0.25))
  expect positions().map(at => subject.line.strain(at)) == [1, 5, 14, 21, 15]
  var moving = Scene()
  for _ in 0..1000 { moving.advance(subject, seconds) }
  expect positions().sorted_by(at => moving.wire_point(on, at, 0.5).y) == [0, 1, 2, 4, 3]
}

test "a new root grows in after its span is cleared, and effects don't pile up" {
  var moving = Scene()
  moving.show(1, :landed(10))
  moving.show(3, :crew(showcase().line.spans[3].word))
  expect positions().map(at => moving.word_size(at)) == [1.0, 1.0, 1.0, 0.0, 1.0]
  moving.advance(showcase(), 1)
  expect moving.word_size(3) == 1.0 and moving.effects.size == 2
  moving.advance(showcase(), 2)
  expect moving.effects.is_empty()
}

test "a gust swings the spans that it reaches, unless less motion is asked for" {
  (subject, on, is_calm) = (showcase(), Stage { width: 1280.0 }, each(false, true))
  var still = Scene(), windy = Scene()
  strike = Strike { gust: Gust { at: 1, force: 4 }, is_ridden_out: true, blown: [:re] }
  windy.show(1, :gust(strike))
  expect positions().map(at => windy.blown_from(at).size) == [0, 1, 0, 0, 0]
  for (seconds, swinging) in [(0.2, not is_calm), (2.0, false)] {
    still.advance(subject, seconds, is_calm: is_calm)
    windy.advance(subject, seconds, is_calm: is_calm)
    moved = positions().map(at => windy.wire_point(on, at, 0.5) != still.wire_point(on, at, 0.5))
    expect moved == [swinging, swinging, swinging, false, false]
  }
}

// Everything that the picture takes from the scene and that can go to and fro.
fn poses(moving: Scene) -> List<(Text, List<F64>)> {
  on = Stage { width: 1280.0 }
  [
    ("rain, clouds and the piece", [moving.time]),
    ("poles", List.filled_by(6, pole => moving.pole_top(on, pole).x)),
    ("wires", positions().map(at => moving.wire_point(on, at, 0.5).y)),
    ("words", positions().flat_map(at => [moving.word_point(on, at).x, moving.word_tilt(at)])),
    ("a snapped wire", [moving.dangle()]),
    ("a falling word", moving.effects.map(effect => moving.rocking(effect.age))),
  ]
}

test "with less motion, nothing swings after any move" (
  ice: Piece,
  at: Position,
  gust: Gust?,
  ending: Ending?,
) {
  var subject = showcase(), moving = Scene()
  moving.advance(subject, 0.016, is_calm: true)
  subject.line.spans[at].loose.push(ice)
  subject.ending = ending
  moving.show(at, :shed(subject.line.spans[3].word, 550))
  if gust is some(blowing) {
    moving.show(blowing.at, :gust(Strike { gust: blowing, is_ridden_out: ending is none }))
  }

  moving.advance(subject, 0.016, is_calm: true)
  first = poses(moving)
  for _ in 0..40 {
    moving.advance(subject, 0.05, is_calm: true)
    expect poses(moving).filter(pose => not first.has(pose)).map(pose => pose.0) == []
  }
}
