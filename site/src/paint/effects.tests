import ../rules/samples { built }
import ../rules/wind { Gust, Strike }
import ../scene { EffectKind, showcase }

// Twenty-one of the lightest piece would snap any wire.
test "a note stays clear of a pile of any height, and of the clouds" {
  (on, count) = (Stage { width: each(320.0, 500.0, 1400.0) }, each(0..=21))
  pile = loose_ice.pile(on, Scene(), 2, List.filled(count, Piece.y))
  (lowest, highest) = (note_y(pile), note_y(pile) - note_rise - note_size)
  expect pile.all(it => lowest < it.top.y - 5.0 or highest > it.top.y + it.placed.height + 5.0)
  expect highest > cloud_y + 50.0 and lowest < road_y
}

fn knocked() -> EffectKind { :shed(built("PREDICT", [:able, :un, :ly]), 650) }

fn gusted() -> EffectKind {
  :gust(Strike { gust: Gust { at: 2, force: 22 }, is_ridden_out: true, points: 440 })
}

test "a span's notes never overlap or show in the clouds, however soon one follows another" {
  (on, subject) = (Stage { width: each(320.0, 1400.0) }, showcase())
  landed = EffectKind.landed(10)
  (first, second): (List<EffectKind>, List<EffectKind>) = each(
    ([knocked()], [landed]),
    ([landed], [knocked()]),
    ([knocked()], [landed, gusted()]),
    ([landed, gusted()], [knocked()]),
  )
  for delay in 0..20 {
    var moving = Scene()
    for kind in first { moving.show(2, kind) }
    for frame in 0..40 {
      if frame == delay {
        for kind in second { moving.show(2, kind) }
      }

      moving.advance(subject, 0.1)
      stack = stack_notes(on, moving, 2, [])
      expect stack.all(((note, y)) => note.age >= 1.0 or y - note.size > cloud_y + 50.0)
      for i in 1..stack.size { expect stack[i].1 < stack[i - 1].1 - stack[i - 1].0.size }
    }
  }
}

test "a note that's alone on its span rises from the wire" {
  var moving = Scene()
  moving.show(2, knocked())
  moving.show(3, :landed(10))
  moving.advance(showcase(), 0.5)
  on = Stage { width: 1400.0 }
  shown = positions().map(at => stack_notes(on, moving, at, []).map(((note, y)) => (note.text, y)))
  expect shown == [[], [], [("+650", 319.0)], [("+10", 308.0)], []]
}
