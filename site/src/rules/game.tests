import ./samples { before_four_am, before_two_am, built, line_of, plain_deck, plain_track, span_of }

// It's a game in which every piece so far has joined one of these words.
fn game_with(words: [Word], falling: Piece?) -> Game {
  wire = line_of(words)
  fits = if falling is some(piece) {
    wire.takes(piece)
  } else {
    not Piece.all.any(it => wire.takes(it))
  }

  if not fits { panic("no game could come to this") }
  landed = words.sum(it => it.layers.size)
  Game { ..Game(:rain, plain_deck(), plain_track(), 1), line: wire, falling, landed }
}

fn bare() -> Word { built("LAW", []) }

// UNHELPFULNESS weighs 18 kg.
fn full() -> Word { built("HELP", [:ful, :un, :ness]) }

test "each layer scores more than the last, and a misfit scores nothing" {
  words = [bare(), built("HAP", [:y]), built("HAP", [:y, :un]), bare(), bare()]
  (at, fits, points) = each((0, false, 0), (1, true, 20), (2, true, 30))
  var game = game_with(words, :ness)
  landing = game.land(at)
  expect landing == Landing { piece: :ness, fits, points, line: game.line, strike: none }
  expect game.score() == points and game.landed == 3 + 1
}

test "a landing adds to what's on the span, and keeps the rest" {
  var game = game_with([built("HAP", [:y]), bare(), bare(), bare(), bare()], :ful)
  _ = game.land(0)
  game.falling = :ness
  _ = game.land(0)
  expect game.line.spans[0] == Span { word: built("HAP", [:y, :ness]), loose: [:ful] }
}

test "the wire holds at its limit, and snaps past it" {
  var game = game_with([full(), full(), built("HELP", [:ful, :un]), bare(), bare()], :ness)
  _ = game.land(2)
  expect game.line.strain(1) == 36 and game.snapped_span() is none

  // The piece lands on a neighbor, and it's the drag that does it.
  _ = game.land(0)
  expect game.snapped_span() == 1
  expect game.land(4) is none
}

test "the clock runs from six in the evening to six in the morning" {
  (landed, shown) =
    each((0, "6:00 pm"), (35, "11:50 pm"), (36, "12:00 am"), (43, "1:10 am"), (72, "6:00 am"))
  stuck = Word(Family { root: "ICE", forms: [] })
  expect Game { ..game_with(List.filled(5, stuck), none), landed }.clock() == shown
}

test "a full word is knocked off for fifty points a letter, and the next root is hung" {
  var game = game_with([bare(), full(), bare(), full(), bare()], :ful)
  expect game.knock(1) == :shed([1], 650)
  expect game.score() == 650 and game.crew_visits == 3
  expect game.line.spans[1].word.spelling == "EVENT" and game.line.spans[3].word.is_full()
  expect game.shed == [full()] and game.falling == :ful
  expect game.knock(1) == :nothing_to_do
}

test "a row multiplies the score, and earns a visit for each extra word" {
  var game = game_with([full(), built("HAP", [:y, :un, :ly]), full(), bare(), bare()], :ful)
  expect game.knock(each(0, 1, 2)) == :shed([0, 1, 2], (13 + 9 + 13) * 50 * 3)
  expect game.crew_visits == 5
  expect game.line.spans.map(span => span.word.spelling) == ["EVENT", "THANK", "MIND", "LAW", "LAW"]
}

test "a knock leaves the full words that aren't in its row" {
  words = [full(), built("HAP", [:y]), full(), full(), bare()]
  (at, left) = each((0, [2, 3]), (1, [0, 2, 3]), (3, [0]))
  var game = game_with(words, :ful)
  _ = game.knock(at)
  expect positions().filter(other => game.line.spans[other].word == full()) == left
}

test "a smaller word costs a visit, until there are none left" {
  small = built("HAP", [:y, :un])
  var game = game_with([small, small, small, small, bare()], :ful)
  for at in 0..3 { expect game.knock(at) == :crew }
  expect game.crew_visits == 0 and game.score() == 0 and game.shed.is_empty()
  expect game.knock(3) == :no_visits_left
  expect game.line.spans[3].word == small
}

test "the crew clears loose ice from a bare root" {
  var game = game_with(List.filled(5, bare()), :ful)
  game.line.spans[3].loose.push(:ness)
  expect game.knock(3) == :crew and game.line.spans[3].load() == 0
}

test "a piece is replaced if the crew takes the only word that it fits" {
  var game = game_with([built("HAP", [:y]), bare(), bare(), bare(), bare()], :ness)
  _ = game.knock(0)
  expect game.falling == :ful
}

test "a piece that still fits stays after a knock, even if it no longer helps a word" {
  words = [built("HAP", [:y]), built("HELP", [:less]), bare(), bare(), bare()]
  var game = game_with(words, :ness)
  expect game.line.spans[0].word.is_helped_by(:ness)
  _ = game.knock(0)
  expect game.falling == :ness
  expect not game.line.spans.any(span => span.word.is_helped_by(:ness))

  // The one after it is chosen afresh.
  _ = game.land(1)
  expect game.falling == :ful
}

test "when nothing fits, the rain waits for the crew, and without one the line is frozen" {
  stuck = built("HELP", [:ing])
  var game = game_with([stuck, stuck, stuck, stuck, stuck], none)
  expect Game { ..game, crew_visits: 0 }.ending() == :frozen
  expect game.ending() is none and game.land(0) is none
  _ = game.knock(0)
  expect game.falling == :ful
}

test "dawn waits for the last full word, and pays for spare visits" {
  words = [built("HELP", [:ful, :un]), bare(), bare(), bare(), bare()]
  var game = Game { ..game_with(words, :ness), landed: 71 }
  _ = game.land(0)
  expect game.falling is none and game.ending() is none
  _ = game.knock(0)
  expect game.ending() == :dawn and game.score() == 30 + 650 + 3 * 250
}

// The game just before the gust that comes with this piece of the night. It isn't in samples.tests
// because no other file may set a Game's fields.
pub fn before_gust(weather: Weather, number: Int, spans: List<Span>, falling: Piece) -> Game {
  dusk = Game(weather, plain_deck(), plain_track(), 1)
  Game { ..dusk, line: Line { spans }, falling, landed: number - 1 }
}

fn strains(game: Game) -> List<Int> { positions().map(at => game.strain_with_fatal_gust(at)) }

test "a span at its limit rides out a gust, which takes its loose ice and pays for its layers" {
  var game = before_two_am(:re)
  landing = game.land(3) else panic("nothing landed")
  gust = Gust { at: 2, force: 16 }
  expect landing.line.spans.map(span => span.load()) == [0, 6, 14, 6, 0]
  expect landing.strike == Strike { gust, is_ridden_out: true, blown: [:re], points: 640 }
  expect strains(game) == [3, 11, 16, 11, 3] and game.ending() is none
  expect (game.score(), game.gusts.ridden_out, game.gusts.points) == (650, 1, 640)
}

test "a gust that snaps the wire does nothing else" {
  var game = before_two_am(:dis)
  _ = game.land(3)
  expect game.ending() == :snapped(2)
    and (game.line.strain(2), game.gusts.fatal_push(2)) == (22, 16)
  expect game.line.spans[2].loose == [:dis] and game.forecast() is none
  expect (game.score(), game.gusts.ridden_out, game.gusts.points) == (10, 0, 0)
  expect game.knock(2) == :nothing_to_do and game.land(0) is none
}

test "a gust can snap a neighbor, unless its word is knocked off in time" {
  var left_hanging = before_four_am(), knocked = before_four_am()
  _ = left_hanging.land(2)
  expect strains(left_hanging)[..2] == [29, 33] and left_hanging.ending() == :snapped(1)

  _ = knocked.knock(1)
  _ = knocked.land(2)
  expect knocked.ending() is none and (knocked.gusts.ridden_out, knocked.gusts.points) == (1, 0)
}

test "the span that snaps is the one under most strain with the wind, and the first of a tie" {
  // The gust is for the first span, and the second always bears more ice.
  (first, second, expected, snapped) = each(
    (Piece.re, Piece.re, [33, 33], 0),
    (Piece.dis, Piece.re, [35, 34], 0),
    (Piece.re, Piece.ness, [35, 37], 1),
  )
  spans = [
    span_of("HELP", loose: [first]),
    span_of("LAW", [:ful, :un], [second, :re]),
    span_of("FAITH"),
    span_of("GRACE"),
    span_of("TRUTH"),
  ]
  var game = before_gust(:storm, 60, spans, :ful)
  _ = game.land(2)
  expect strains(game)[..2] == expected and game.ending() == :snapped(snapped)
}

test "a gust pays for the layer that has just landed, and leaves a full word and other spans' ice" {
  (grace, truth) = (span_of("GRACE", loose: [:ly]), span_of("TRUTH", [:ful, :un]))
  spans = [span_of("HELP"), span_of("LAW"), span_of("FAITH"), grace, truth]
  var game = before_gust(:drizzle, 36, spans, :ness)
  landing = game.land(4) else panic("nothing landed")
  expect (landing.points, landing.strike?.points, game.score()) == (30, some(720), 750)
  expect game.line.spans[3] == grace and game.line.spans[4].word.spelling == "UNTRUTHFULNESS"
  expect game.knock(4) == :shed([4], 700)
}

test "no gust comes if the landing snaps the wire, on its span or far from it" {
  at = each(0, 4)
  var spans = List.filled(5, span_of("LAW"))
  spans[2] = span_of("HAP", [:y])
  spans[at] = span_of("HELP", [:ing], [:ness, :ness, :re])
  var game = before_gust(:storm, 12, spans, :ness)
  landing = game.land(at) else panic("nothing landed")
  expect landing.strike is none and game.line.spans[at].loose == [:ness, :ness, :re, :ness]
  expect game.ending() == :snapped(at)
    and (game.strain_with_fatal_gust(at), game.gusts.fatal_push(at)) == (34, 0)
  expect game.gusts.ridden_out == 0 and game.forecast() is none
}

test "the empty hook takes the falling piece, and a new one comes" {
  var game = Game(each(Weather.all), plain_deck(), plain_track(), 1)
  expect game.hooked is none and game.use_hook() == :hang(:ful, none)
  expect game.hooked == :ful and game.falling == :ful
  expect (game.score(), game.clock(), strains(game)) == (0, "6:00 pm", [0, 0, 0, 0, 0])
}

// FUL is on the hook, and UN is falling toward a line that begins with HELPFUL.
fn at_ten_past_six() -> Game {
  var game = Game(:drizzle, plain_deck(), plain_track(), 1)
  _ = game.use_hook()
  _ = game.land(0)
  Game { ..game, falling: :un }
}

test "a piece that comes off the hook lands and scores like any other" {
  var game = at_ten_past_six()
  expect game.use_hook() == :hang(:un, :ful) and (game.hooked, game.falling) == (:un, :ful)
  _ = game.land(1)
  expect game.use_hook().is_allowed() and game.falling == :un
  _ = game.land(0)
  expect (game.score(), game.clock(), game.crew_visits) == (40, "6:30 pm", 3)
  expect game.line.spans.map(span => span.load()) == [10, 6, 0, 0, 0]
}

test "only a landing frees the hook, whether or not the piece fits" {
  var game = at_ten_past_six()
  _ = game.use_hook()
  expect game.use_hook() == :must_land_first and (game.hooked, game.falling) == (:un, :ful)
  expect game.knock(0) == :crew and game.use_hook() == :must_land_first
  _ = game.land(1)
  expect game.use_hook().is_allowed()
  expect game.land(4)?.fits == false and game.use_hook().is_allowed()
}

test "the hook stays spent when the crew's visit replaces the falling piece" {
  var game = Game { ..at_ten_past_six(), falling: :ful, hooked: :un }
  _ = game.use_hook()
  _ = game.knock(0)
  expect game.falling == :ful and game.use_hook() == :must_land_first
}

test "the hook brings a gust no nearer, and keeps its piece through one" {
  (faith, grace) = (span_of("FAITH", [:ful, :un]), span_of("GRACE", [:ful]))
  spans = [span_of("HELP"), span_of("LAW"), faith, grace, span_of("TRUTH")]
  var game = Game { ..before_gust(:drizzle, 66, spans, :ness), hooked: :ful }
  _ = game.use_hook()
  expect game.forecast() == Forecast { gust: Gust { at: 2, force: 22 }, pieces_away: 1 }
  expect strains(game) == [0, 5, 13, 11, 3]
  landing = game.land(0) else panic("nothing landed")
  expect (landing.points, landing.strike?.points, game.hooked) == (10, some(880), :ness)
}

test "a hooked piece that fits no word is thrown away when the hook is used" {
  var game = Game { ..at_ten_past_six(), hooked: :ness }
  expect game.stranded() == :ness and game.use_hook() == :throw_away(:un, :ness)
  expect game.hooked == :un and game.falling is some(:ful | :un) and game.stranded() is none
  expect game.use_hook() == :must_land_first
}

test "a hooked piece that fits no word is kept until then, and may fit again" {
  var game = Game { ..at_ten_past_six(), hooked: :ness, is_hook_spent: true }
  expect game.use_hook() == :must_land_first and game.stranded() == :ness
  _ = game.land(0)
  expect game.stranded() is none and game.use_hook() is :hang(_, some(:ness))
  expect game.falling == :ness
}

test "a hooked piece comes back if it fits, even if it leads only to a dead end" {
  words = [built("HELP", [:less]), bare(), bare(), bare(), bare()]
  var game = Game { ..game_with(words, :ful), hooked: :ness }
  expect not game.line.spans.any(span => span.word.is_helped_by(:ness))
  expect game.use_hook() == :hang(:ful, :ness)
}

test "the hook can't be used after the last piece, and what's on it scores nothing" {
  words = [built("HELP", [:ful, :un]), built("LAW", [:ful]), bare(), bare(), bare()]
  var game = Game { ..game_with(words, :ness), landed: 71, hooked: :un }
  _ = game.land(0)
  expect game.use_hook() == :nothing_falling and game.falling is none
  _ = game.knock(0)
  expect game.ending() == :dawn and game.score() == 30 + 650 + 3 * 250 and game.hooked == :un
}

test "the hook can't be used once the wire has snapped" {
  var game = before_two_am(:dis)
  _ = game.land(3)
  expect game.use_hook() == :nothing_falling and game.hooked is none
}

fn real_night(weather: Weather, edit rng: Rng) -> Game {
  var deck = families.built_in
  rng.shuffle(edit deck)
  Game(weather, deck, wind.random_track(rng.below(1 << 40)), rng.below(1 << 40))
}

// The most that any span would bear if the piece landed here, and the forecast gust then struck.
fn peak_after(game: Game, at: Position, piece: Piece) -> Int {
  var wire = copy game.line
  _ = wire.receive(at, piece)
  pull = positions().map(it => wire.strain(it) + (game.forecast()?.gust.push(it) else 0))
  pull.max() else panic("a line has spans")
}

// This player sheds each word at once, and steers each piece to the word that it helps with the
// least strain. If a gust would then snap the wire, they drop it elsewhere or call the crew.
test "a careful player sees the dawn" (seed: u16) {
  var rng = random.new(seed)
  var game = real_night(:drizzle, edit rng)
  while game.ending() is none {
    piece = game.falling else panic("the rain stopped")
    safe =
      positions().filter(it => game.imminent_gust() is none or peak_after(game, it, piece) <= 40)
    best = safe.min_by(
      it => (not game.line.spans[it].word.is_helped_by(piece), peak_after(game, it, piece))
    )
    if best is some(at) {
      _ = game.land(at)
      if game.line.spans[at].word.is_full() { _ = game.knock(at) }
    } else {
      gust = game.imminent_gust() else panic("no gust is near")
      expect game.knock(gust.at) == :crew
    }
  }

  expect game.ending() == :dawn and game.gusts.ridden_out == 10
}

// What each span bears under these loads, with a gust of this force on `target`.
fn model_strains(loads: [Int], target: Int, force: Int) -> List<Int> {
  var pulls = List.filled(5, 0)
  for at, load in loads {
    weight = load + (if at == target { force } else { 0 })
    pulls[at] += weight
    if at > 0 { pulls[at - 1] += weight / 2 }
    if at < 4 { pulls[at + 1] += weight / 2 }
  }

  pulls
}

// This player drops and knocks anywhere, so their nights end badly in all sorts of ways. One who's
// `is_tidy` mostly builds and sheds words, and so lasts until the stronger gusts. One who
// `uses_hook` tries it at any moment.
test "a reckless player's night ends, and the books balance" (
  weather: Weather,
  seed: u16,
  is_tidy: Bool,
  uses_hook: Bool,
) {
  var rng = random.new(seed)
  var game = real_night(weather, edit rng)
  (deck, track) = (copy game.deck, copy game.track.spans)
  var hung = deck[..5].map(family => family.root)
  var drawn = 5, score = 0, visits = Int(weather.crew_visits), fallen = List.filled(5, 0)
  var loose = List.filled(5, 0), landed = 0, ridden_out = 0, gust_score = 0
  var hooked: Piece? = none, last_hooked_after = -1
  while game.ending() is none {
    (before, at) = (game.line.spans, rng.below(5))
    (word, slips) = (before[at].word, if is_tidy { 0.01 } else { 0.1 })
    var wind = 0, target = 0
    if uses_hook and rng.chance(0.2) {
      was_falling = copy game.falling
      comes_back = hooked is some(held) and before.any(it => it.word.takes(held))
      is_allowed = was_falling is not none and last_hooked_after < landed
      expect game.use_hook().is_allowed() == is_allowed
      if is_allowed {
        expect game.falling is some(next) and before.any(it => it.word.takes(next))
        expect not comes_back or game.falling == hooked
        (hooked, last_hooked_after) = (was_falling, landed)
      } else {
        expect game.falling == was_falling
      }
    } else if game.falling is some(piece)
        and rng.chance(
          if word.is_helped_by(piece) or (word.takes(piece) and not is_tidy) { 1.0 } else { slips }
        ) {
      _ = game.land(at)
      landed += 1
      fallen[at] += 2 * piece.letters.size
      if game.line.spans[at].word != word {
        score += 10 * (word.layers.size + 1)
      } else {
        loose[at] += 2 * piece.letters.size
      }

      if landed % 6 == 0
          and 12 <= landed <= 66
          and model_strains(fallen, 0, 0).all(it => it <= weather.limit) {
        (wind, target) = (landed / 3, track[landed / 6 - 2])
        if model_strains(fallen, target, wind).all(it => it <= weather.limit) {
          gust_score += 20 * wind * game.line.spans[target].word.layers.size
          ridden_out += 1
          fallen[target] -= loose[target]
          (loose[target], wind) = (0, 0)
        }
      }
    } else if rng.chance(if is_tidy and word.is_full() { 1.0 } else { slips }) {
      _ = game.knock(at)
      cleared = positions().filter(it => game.line.spans[it] != before[it])
      for it in cleared {
        if before[it].word.is_full() { score += 50 * before[it].word.spelling.size * cleared.size }
        hung[it] = deck[drawn % deck.size].root
        (fallen[it], loose[it]) = (0, 0)
        drawn += 1
      }

      if not cleared.is_empty() {
        visits += if word.is_full() { cleared.size - 1 } else { -1 }
      }
    }

    expect game.line.spans.map(span => span.word.family.root) == hung
    expect game.line.spans.map(span => span.load()) == fallen and game.crew_visits == visits
    expect (game.gusts.ridden_out, game.gusts.points) == (ridden_out, gust_score)
    expect game.hooked == hooked and game.landed == landed
    pulls = model_strains(fallen, target, wind)
    worst = pulls.max() else panic("a line has spans")
    expect game.snapped_span() == (if worst > weather.limit { pulls.find(worst) } else { none })
  }

  expect game.score()
    == score + gust_score + (if game.ending() == :dawn { 250 * visits } else { 0 })
}

test "each weather has the wire and the crew that README.md gives it" {
  expect Weather.all.map(it => (it.limit, Int(it.crew_visits))) == [(40, 3), (36, 3), (32, 2)]
}

test "pieces fall faster as the night goes on" {
  dusk = Game(:rain, plain_deck(), plain_track(), 1)
  expect dusk.fall_seconds() == 12.0
  expect Game { ..dusk, landed: 36 }.fall_seconds() == 9.0
}
