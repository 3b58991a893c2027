import ./samples { built, line_of, plain_deck }

fn game_with(words: [Word], falling: Piece?) -> Game {
  Game { ..Game(:storm, plain_deck(), 1), line: line_of(words), falling }
}

fn bare() -> Word { built("LAW", []) }

// UNHELPFULNESS weighs 18 kg.
fn full() -> Word { built("HELP", [:ful, :un, :ness]) }

test "each layer scores more than the last, and a misfit scores nothing" {
  words = [bare(), built("HAP", [:y]), built("HAP", [:y, :un]), bare(), bare()]
  (at, fits, points) = each((0, false, 0), (1, true, 20), (2, true, 30))
  var game = game_with(words, :ness)
  expect game.land(at) == Landing { piece: :ness, fits, points }
  expect game.score() == points and game.landed == 1
}

test "the wire holds at its limit, and snaps past it" {
  var game = game_with([full(), full(), built("HELP", [:ful, :un]), bare(), bare()], :ness)
  _ = game.land(2)
  expect game.line.strain(1) == 36 and game.snapped_span() is none

  // The piece lands on a neighbor, and it's the drag that does it.
  _ = game.land(0)
  expect game.snapped_span() == 1
  expect game.land(4) is none
}

test "the clock runs from six in the evening to six in the morning" {
  (landed, shown) =
    each((0, "6:00 pm"), (35, "11:50 pm"), (36, "12:00 am"), (43, "1:10 am"), (72, "6:00 am"))
  expect Game { ..Game(:storm, plain_deck(), 1), falling: none, landed }.clock() == shown
}
