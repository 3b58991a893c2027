import ./samples { built, line_of, plain_deck, plain_track }

// It's a game in which every piece so far has joined one of these words.
fn game_with(words: [Word], falling: Piece?) -> Game {
  wire = line_of(words)
  fits = if falling is some(piece) {
    wire.takes(piece)
  } else {
    not Piece.all.any(it => wire.takes(it))
  }

  if not fits { panic("no game could come to this") }
  landed = words.sum(it => it.layers.size)
  Game { ..Game(:rain, plain_deck(), plain_track(), 1), line: wire, falling, landed }
}

fn bare() -> Word { built("LAW", []) }

// UNHELPFULNESS weighs 18 kg.
fn full() -> Word { built("HELP", [:ful, :un, :ness]) }

test "each layer scores more than the last, and a misfit scores nothing" {
  words = [bare(), built("HAP", [:y]), built("HAP", [:y, :un]), bare(), bare()]
  (at, fits, points) = each((0, false, 0), (1, true, 20), (2, true, 30))
  var game = game_with(words, :ness)
  expect game.land(at) == Landing { piece: :ness, fits, points }
  expect game.score() == points and game.landed == 3 + 1
}

test "a landing adds to what's on the span, and keeps the rest" {
  var game = game_with([built("HAP", [:y]), bare(), bare(), bare(), bare()], :ful)
  _ = game.land(0)
  game.falling = :ness
  _ = game.land(0)
  expect game.line.spans[0] == Span { word: built("HAP", [:y, :ness]), loose: [:ful] }
}

test "the wire holds at its limit, and snaps past it" {
  var game = game_with([full(), full(), built("HELP", [:ful, :un]), bare(), bare()], :ness)
  _ = game.land(2)
  expect game.line.strain(1) == 36 and game.snapped_span() is none

  // The piece lands on a neighbor, and it's the drag that does it.
  _ = game.land(0)
  expect game.snapped_span() == 1
  expect game.land(4) is none
}

test "the clock runs from six in the evening to six in the morning" {
  (landed, shown) =
    each((0, "6:00 pm"), (35, "11:50 pm"), (36, "12:00 am"), (43, "1:10 am"), (72, "6:00 am"))
  stuck = Word(Family { root: "ICE", forms: [] })
  expect Game { ..game_with(List.filled(5, stuck), none), landed }.clock() == shown
}

test "a full word is knocked off for fifty points a letter, and the next root is hung" {
  var game = game_with([bare(), full(), bare(), full(), bare()], :ful)
  expect game.knock(1) == :shed([1], 650)
  expect game.score() == 650 and game.crew_visits == 3
  expect game.line.spans[1].word.spelling == "EVENT" and game.line.spans[3].word.is_full()
  expect game.shed == [full()] and game.falling == :ful
  expect game.knock(1) == :nothing_to_do
}

test "a row multiplies the score, and earns a visit for each extra word" {
  var game = game_with([full(), built("HAP", [:y, :un, :ly]), full(), bare(), bare()], :ful)
  expect game.knock(each(0, 1, 2)) == :shed([0, 1, 2], (13 + 9 + 13) * 50 * 3)
  expect game.crew_visits == 5
  expect game.line.spans.map(span => span.word.spelling) == ["EVENT", "THANK", "MIND", "LAW", "LAW"]
}

test "a knock leaves the full words that aren't in its row" {
  words = [full(), built("HAP", [:y]), full(), full(), bare()]
  (at, left) = each((0, [2, 3]), (1, [0, 2, 3]), (3, [0]))
  var game = game_with(words, :ful)
  _ = game.knock(at)
  expect positions().filter(other => game.line.spans[other].word == full()) == left
}

test "a smaller word costs a visit, until there are none left" {
  small = built("HAP", [:y, :un])
  var game = game_with([small, small, small, small, bare()], :ful)
  for at in 0..3 { expect game.knock(at) == :crew }
  expect game.crew_visits == 0 and game.score() == 0 and game.shed.is_empty()
  expect game.knock(3) == :no_visits_left
  expect game.line.spans[3].word == small
}

test "the crew clears loose ice from a bare root" {
  var game = game_with(List.filled(5, bare()), :ful)
  game.line.spans[3].loose.push(:ness)
  expect game.knock(3) == :crew and game.line.spans[3].load() == 0
}

test "a piece is replaced if the crew takes the only word that it fits" {
  var game = game_with([built("HAP", [:y]), bare(), bare(), bare(), bare()], :ness)
  _ = game.knock(0)
  expect game.falling == :ful
}

test "a piece that still fits stays after a knock, even if it no longer helps a word" {
  words = [built("HAP", [:y]), built("HELP", [:less]), bare(), bare(), bare()]
  var game = game_with(words, :ness)
  expect game.line.spans[0].word.is_helped_by(:ness)
  _ = game.knock(0)
  expect game.falling == :ness
  expect not game.line.spans.any(span => span.word.is_helped_by(:ness))

  // The one after it is chosen afresh.
  _ = game.land(1)
  expect game.falling == :ful
}

test "when nothing fits, the rain waits for the crew, and without one the line is frozen" {
  stuck = built("HELP", [:ing])
  var game = game_with([stuck, stuck, stuck, stuck, stuck], none)
  expect Game { ..game, crew_visits: 0 }.ending() == :frozen
  expect game.ending() is none and game.land(0) is none
  _ = game.knock(0)
  expect game.falling == :ful
}

test "dawn waits for the last full word, and pays for spare visits" {
  words = [built("HELP", [:ful, :un]), bare(), bare(), bare(), bare()]
  var game = Game { ..game_with(words, :ness), landed: 71 }
  _ = game.land(0)
  expect game.falling is none and game.ending() is none
  _ = game.knock(0)
  expect game.ending() == :dawn and game.score() == 30 + 650 + 3 * 250
}

// This player sheds each word at once, and steers each piece to a word that it helps. On a
// weaker wire they'd have to watch the strain as well.
test "a careful player sees the dawn" (seed: u16) {
  var rng = random.new(seed), deck = families.built_in
  rng.shuffle(edit deck)
  var game = Game(:drizzle, deck, wind.random_track(rng.below(1 << 40)), seed)
  while game.ending() is none {
    piece = game.falling else panic("the rain stopped")
    at = positions().first_where(it => game.line.spans[it].word.is_helped_by(piece))
      else panic("the piece helps no word")
    _ = game.land(at)
    if game.line.spans[at].word.is_full() { _ = game.knock(at) }
  }

  expect game.ending() == :dawn
}

// This player drops and knocks anywhere, so their nights end badly in all sorts of ways.
test "a reckless player's night ends, and the books balance" (weather: Weather, seed: u16) {
  var rng = random.new(seed), deck = families.built_in
  rng.shuffle(edit deck)
  var game = Game(weather, deck, wind.random_track(rng.below(1 << 40)), seed)
  var hung = deck[..5].map(family => family.root)
  var drawn = 5, score = 0, visits = Int(weather.crew_visits), fallen = List.filled(5, 0)
  while game.ending() is none {
    (before, at) = (game.line.spans, rng.below(5))
    if game.falling is some(piece)
        and rng.chance(if before[at].word.takes(piece) { 1.0 } else { 0.1 }) {
      _ = game.land(at)
      fallen[at] += 2 * piece.letters.size
      if game.line.spans[at].word != before[at].word {
        score += 10 * (before[at].word.layers.size + 1)
      }
    } else if rng.chance(0.1) {
      _ = game.knock(at)
      cleared = positions().filter(it => game.line.spans[it] != before[it])
      for it in cleared {
        if before[it].word.is_full() { score += 50 * before[it].word.spelling.size * cleared.size }
        hung[it] = deck[drawn % deck.size].root
        fallen[it] = 0
        drawn += 1
      }

      if not cleared.is_empty() {
        visits += if before[at].word.is_full() { cleared.size - 1 } else { -1 }
      }
    }

    expect game.line.spans.map(span => span.word.family.root) == hung
    expect game.line.spans.map(span => span.load()) == fallen and game.crew_visits == visits
  }

  expect game.score() == score + (if game.ending() == :dawn { 250 * visits } else { 0 })
}

test "each weather has the wire and the crew that README.md gives it" {
  expect Weather.all.map(it => (it.limit, Int(it.crew_visits))) == [(40, 3), (36, 3), (32, 2)]
}

test "pieces fall faster as the night goes on" {
  dusk = Game(:rain, plain_deck(), plain_track(), 1)
  expect dusk.fall_seconds() == 12.0
  expect Game { ..dusk, landed: 36 }.fall_seconds() == 9.0
}
