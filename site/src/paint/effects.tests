import ../rules/pieces { Piece }

// Twenty-one of the lightest piece would snap any wire.
test "a note stays clear of a pile of any height, and of the clouds" {
  (on, count) = (Stage { width: each(320.0, 500.0, 1400.0) }, each(0..=21))
  pile = loose_ice.pile(on, Scene(), 2, List.filled(count, Piece.y))
  (lowest, highest) = (note_y(pile), note_y(pile) - note_rise - note_size)
  expect pile.all(it => lowest < it.top.y - 5.0 or highest > it.top.y + it.placed.height + 5.0)
  expect highest > cloud_y + 50.0 and lowest < road_y
}
