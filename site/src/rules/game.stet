// One night on the line, as a series of moves. It knows nothing of time or the screen.
must not panic

import random { Rng }
import ./cloud
import ./families { Family, longest_form }
import ./line { Line, Position, Row, Span, positions, span_count }
import ./pieces { Piece, heaviest_weight }
import ./weather { Weather }
import ./wind { Forecast, Gust, Strike, Tally, Track }
import ./word { Word }

// The night runs from 6 pm to 6 am, and a piece lands every ten minutes.
pub const pieces_per_night = 72
const minutes_per_piece = 10

const points_per_layer = 10
const points_per_letter = 50
pub const points_per_spare_visit = 250

// The roots in the order that they're hung. After the last, they start again.
pub type Deck = List<Family> where it.size >= span_count

pub type Game {
  pub readonly weather: Weather,
  pub readonly line: Line,
  pub readonly falling: Piece?,
  pub readonly hooked: Piece? = none,
  // Whether the hook has been used since the last landing.
  pub readonly is_hook_spent: Bool = false,
  pub readonly landed: Int = 0,
  pub readonly crew_visits: Int,
  // The full words that have been knocked off, in order.
  pub readonly shed: List<Word> = [],
  pub readonly gusts: Tally = Tally(),
  // These are from words, and the gusts have their own.
  points: Int = 0,
  deck: Deck,
  track: Track,
  next_root: Int = span_count,
  rng: Rng,
}
  claim if @falling is some(piece) { @line.takes(piece) }
  claim 0 <= @landed <= pieces_per_night
  claim if @landed == pieces_per_night { @falling is none }
  // The rain only lets up early if there's nothing that could fit.
  claim if @falling is none and @landed < pieces_per_night {
    every piece: Piece { not @line.takes(piece) }
  }
  claim @gusts.blames_fairly(@line, @weather.limit)
  // No layer is paid for twice, so a night's visits and points can't be run up without end.
  claim 3 * @shed.size + @line.layer_count() <= @landed
  claim 0 <= @crew_visits <= @weather.crew_visits + @shed.size
  claim 6 * @gusts.ridden_out <= @landed
  claim 0 <= @points <= 30 * @landed + 50 * longest_form * span_count * @shed.size

pub fn Game.new(weather: Weather, deck: Deck, track: Track, seed: Int) -> Game {
  claim result.weather == weather and result.crew_visits == weather.crew_visits
  claim result.landed == 0 and result.points == 0 and result.shed.is_empty()
  claim result.hooked is none and not result.is_hook_spent
  claim result.track == track and result.gusts.fatal is none
  claim result.gusts.ridden_out == 0 and result.gusts.points == 0
  claim every at in 0..span_count {
    result.line.spans[at].is_bare() and result.line.spans[at].word.family == deck[at]
  }

  claim if result.falling is some(piece) { result.line.finds_kind(piece) }

  var rng = random.new(seed)
  wire = Line { spans: deck[..span_count].map(family => Span { word: Word(family) }) }
  falling = cloud.next_piece(wire, edit rng)
  Game { weather, line: wire, falling, crew_visits: weather.crew_visits, deck, track, rng }
}

pub fn Game.score(self) -> Int {
  claim result
    == @points + @gusts.points + (if @ending() == :dawn { 250 * @crew_visits } else { 0 })

  bonus = if @ending() is some(:dawn) { @crew_visits * points_per_spare_visit } else { 0 }
  @points + @gusts.points + bonus
}

// How much of the night has passed, from 0 to 1.
pub fn Game.progress(self) -> F64 { F64(@landed) / F64(pieces_per_night) }

// By dawn, a piece falls twice as fast as it did at dusk.
pub fn Game.fall_seconds(self) -> F64 { @weather.fall_seconds * (1.0 - @progress() / 2.0) }

pub fn Game.clock(self) -> Text {
  minutes = (18 * 60 + @landed * minutes_per_piece) % (24 * 60)
  hour = (minutes / 60 + 11) % 12 + 1
  "{hour}:{(minutes % 60).zero_pad(2)} {if minutes < 12 * 60 { "am" } else { "pm" }}"
}

// This is just the ice's strain, unless a gust snapped the wire.
pub fn Game.strain_with_fatal_gust(self, at: Position) -> Int {
  @line.strain(at) + @gusts.fatal_push(at)
}

// If several spans are past the limit, the one under most strain gives way.
pub fn Game.snapped_span(self) -> Position? {
  claim (result is none)
    == every at in 0..span_count { @gusts.strain_with_fatal_gust(@line, at) <= @weather.limit }
  claim if result is some(at) { @gusts.strain_with_fatal_gust(@line, at) > @weather.limit }
  claim if result is some(at) {
    every other in 0..span_count {
      @gusts.strain_with_fatal_gust(@line, other) <= @gusts.strain_with_fatal_gust(@line, at)
    }
  }

  positions()
    .filter(at => @strain_with_fatal_gust(at) > @weather.limit)
    .max_by(at => @strain_with_fatal_gust(at))
}

// The line is :frozen when no word can take a piece, and none can be taken down.
pub type Ending = dawn | snapped(Position) | frozen

pub fn Game.ending(self) -> Ending? {
  claim (result is some(:snapped(_))) == (@snapped_span() is not none)
  claim if result is some(:snapped(at)) { @snapped_span() == at }
  spec is_quiet = @snapped_span() is none and every span in @line.spans { not span.word.is_full() }
  claim (result is some(:dawn)) == (is_quiet and @landed == 72)

  // The night is never lost to the cold while a piece could fit, or a span could be cleared.
  claim if result is some(:frozen) {
    is_quiet
      and @landed < 72
      and (every piece: Piece { not @line.takes(piece) })
      and (@crew_visits == 0 or every span in @line.spans { span.is_bare() })
  }

  if @snapped_span() is some(at) { return :snapped(at) }

  // A word that the night's last piece fills can still be knocked off.
  if @falling is not none or @line.spans.any(span => span.word.is_full()) { return none }
  if @landed == pieces_per_night { return :dawn }
  if @crew_visits > 0 and @line.spans.any(span => not span.is_bare()) { return none }
  :frozen
}

// The gust that's on its way, for as long as the night goes on.
pub fn Game.forecast(self) -> Forecast? {
  claim (result is not none) == (@ending() is none and 6 <= @landed < 66)
  claim if result is not none { result == @track.forecast(@landed) }

  if @ending() is none { @track.forecast(@landed) } else { none }
}

// The gust that the next landing will bring.
fn Game.imminent_gust(self) -> Gust? {
  claim (result is not none) == (@forecast() is some(coming) and coming.pieces_away == 1)
  claim if result is not none { result == @forecast()?.gust }

  coming = try @forecast()
  if coming.pieces_away == 1 { coming.gust } else { none }
}

// What a span would bear if the forecast gust struck now, or none if no gust will reach it.
pub fn Game.strain_in_gust(self, at: Position) -> Int? {
  claim (result is not none) == (@forecast() is some(coming) and (coming.gust.at - at).abs() <= 1)
  claim if result is some(strain) and @forecast() is some(coming) {
    strain == @line.strain(at) + coming.gust.push(at)
  }

  gust = try @forecast()?.gust
  if gust.push(at) > 0 { gust.strain_as_it_strikes(@line, at) } else { none }
}

// Whether one more piece could snap the span, along with any gust that comes with it.
pub fn Game.is_at_risk(self, at: Position) -> Bool {
  spec push = if @forecast() is some(coming) and coming.pieces_away == 1 {
    coming.gust.push(at)
  } else {
    0
  }

  claim result == any piece: Piece {
    @gusts.strain_with_fatal_gust(@line, at) + push + piece.weight() > @weather.limit
  }

  // A gust that snapped the wire still counts, so the spans that it overloaded stay red.
  coming_push = @imminent_gust()?.push(at) else 0
  @strain_with_fatal_gust(at) + heaviest_weight + coming_push > @weather.limit
}

// `points` and `line` are as the piece left them, before any gust struck.
pub data Landing { piece: Piece, fits: Bool, points: Int, line: Line, strike: Strike? }

// Lands the falling piece on a span, lets any gust that's due strike, and starts the next piece.
// Returns none if there's none to land.
pub fn Game.land(edit self, at: Position) -> Landing? {
  claim terminates
  claim (result is none) == (old @falling is none or old @ending() is not none)
  claim if result is none { identical(self, old self) }
  claim if result is some(landing) {
    landing.fits == (old @line).spans[at].word.takes(landing.piece)
  }

  claim if result is some(landing) {
    landing.piece == old @falling
      and landing.line.spans[at].load() == old @line.spans[at].load() + landing.piece.weight()
  }

  claim if result is some(landing) {
    landing.line.spans[at].has_received((old @line).spans[at], landing.piece)
  }

  claim if result is some(landing) {
    every other in 0..span_count {
      other == at or landing.line.spans[other] == (old @line).spans[other]
    }
  }

  // The three layers score 10, 20 and 30, and loose ice scores nothing.
  claim if result is some(landing) {
    landing.points == (if landing.fits { 10 * @line.spans[at].word.layers.size } else { 0 })
      and @points == old @points + landing.points
      and @landed == old @landed + 1
  }

  // A gust strikes just when it was one piece away and the wire bore the landing.
  spec due = old @forecast()
  claim if result is some(landing) {
    (landing.strike is not none)
      == (due is some(coming)
        and coming.pieces_away == 1
        and every other in 0..span_count { landing.line.strain(other) <= @weather.limit })
  }

  claim if result is some(landing) {
    @gusts.has_counted(old @gusts, landing.strike)
      and if landing.strike is some(strike) {
        due?.gust == strike.gust and strike.is_between(landing.line, @line, @weather.limit)
      } else {
        @line == landing.line
      }
  }

  // A forecast only ever counts down. A new one is six pieces away, and for another span.
  claim if result is not none and @forecast() is some(next) {
    if due is some(coming) and coming.pieces_away > 1 {
      next.gust == coming.gust and next.pieces_away == coming.pieces_away - 1
    } else {
      next.pieces_away == 6 and due?.gust.at != next.gust.at
    }
  }

  // The wire is left whole just when it bore the ice, and any gust that struck.
  claim if result is some(landing) {
    (every other in 0..span_count {
      @gusts.strain_with_fatal_gust(@line, other) <= @weather.limit
    })
      == if landing.strike is some(strike) {
        strike.is_ridden_out
      } else {
        every other in 0..span_count { landing.line.strain(other) <= @weather.limit }
      }
  }

  // No span ever goes past the limit without having been red first.
  claim if result is not none {
    every other in 0..span_count {
      (old self).is_at_risk(other) or @gusts.strain_with_fatal_gust(@line, other) <= @weather.limit
    }
  }

  claim if result is not none and @falling is some(next) { @line.finds_kind(next) }
  claim @weather == old @weather and @crew_visits == old @crew_visits and @shed == old @shed
  claim @deck == old @deck and @next_root == old @next_root and @track == old @track

  // A landing frees the hook, and neither it nor its gust disturbs the piece there.
  claim @hooked == old @hooked and (result is none or not @is_hook_spent)

  if @ending() is not none { return none }
  piece = try @falling
  imminent = @imminent_gust()

  // A span that isn't red has room for this piece and the gust, and takes on no more than that.
  prove every other in 0..span_count {
    @is_at_risk(other)
      or @line.strain(other) + piece.weight() + (imminent?.push(other) else 0) <= @weather.limit
  }

  fits = @line.receive(at, piece)
  points = if fits { points_per_layer * @line.spans[at].word.layers.size } else { 0 }
  iced = copy @line
  prove every other in 0..span_count {
    iced.strain(other) <= (old @line).strain(other) + piece.weight()
  }

  // The piece adds a layer at most, and the gust adds none.
  prove iced.layer_count() <= (old @line).layer_count() + 1
  strike = @gusts.meet(imminent, edit @line, @weather.limit)
  @points += points
  @landed += 1
  @is_hook_spent = false
  @falling = if @landed < pieces_per_night { cloud.next_piece(@line, edit @rng) } else { none }
  Landing { piece, fits, points, line: iced, strike }
}

// What knocking a span does. The last two are refusals.
pub type Knock = shed(row: Row, points: Int) | crew | no_visits_left | nothing_to_do

pub fn Knock.is_allowed(self) -> Bool { self is :shed(_, _) | :crew }

// What `knock` would do now.
pub fn Game.offer(self, at: Position) -> Knock {
  spec has_work = @ending() is none and not @line.spans[at].is_bare()
  spec is_full = @line.spans[at].word.layers.size == 3
  claim (result is :shed(_, _)) == (has_work and is_full)
  claim (result is :crew) == (has_work and not is_full and @crew_visits > 0)
  claim if result is :shed(row, points) {
    row == @line.full_row(at)
      and points == row.sum(other => 50 * @line.spans[other].word.spelling.size * row.size)
      and 0 <= points <= 50 * longest_form * span_count * row.size
  }

  if @ending() is not none or @line.spans[at].is_bare() { return :nothing_to_do }
  if not @line.spans[at].word.is_full() {
    return if @crew_visits > 0 { :crew } else { :no_visits_left }
  }

  row = @line.full_row(at)
  :shed(row, row.sum(other => points_for(@line.spans[other].word, row.size)))
}

// What a full word scores when it falls in a row of this size.
pub fn points_for(full: Word, row_size: Int) -> Int {
  proved require 0 <= row_size <= span_count
  claim result == 50 * full.spelling.size * row_size

  full.spelling.size * points_per_letter * row_size
}

// Whether a knock at `at` that's allowed brings down the span at `other`.
spec fn falls_with(wire: Line, at: Position, other: Position) -> Bool {
  other == at or wire.is_full_between(at, other)
}

// Takes down a span's word and its loose ice, and hangs a new root there.
pub fn Game.knock(edit self, at: Position) -> Knock {
  spec before = old @line
  spec was_full = before.spans[at].word.is_full()
  claim terminates
  claim result == old @offer(at)
  claim if not result.is_allowed() { identical(self, old self) }
  claim @weather == old @weather and @landed == old @landed and @deck == old @deck
  claim @hooked == old @hooked and @is_hook_spent == old @is_hook_spent

  // No knock moves a gust, puts it off or brings one on.
  claim @track == old @track and @gusts == old @gusts
  claim @ending() is not none or @forecast() == old @forecast()

  claim every other in 0..span_count {
    if result.is_allowed() and falls_with(before, at, other) {
      @line.spans[other].is_bare() and @deck.has(@line.spans[other].word.family)
    } else {
      @line.spans[other] == before.spans[other]
    }
  }

  claim if result.is_allowed() { @line.spans[at].load() == 0 }
  claim if result is :crew {
    @crew_visits == old @crew_visits - 1 and @points == old @points and @shed == old @shed
  }

  claim if result is :shed(row, points) {
    @points == old @points + points
      and @crew_visits == old @crew_visits + row.size - 1
      and @shed == old @shed + row.map(other => before.spans[other].word)
  }

  // A piece that still fits stays, even if it now helps no word. Only a new one has to be kind.
  claim if old @falling is some(piece) and @line.takes(piece) { @falling == piece }
  claim if @falling is some(piece) and old @falling != piece { @line.finds_kind(piece) }

  // A full word can always be knocked off, at no cost.
  claim if was_full and old @ending() is none {
    result is :shed(_, _) and @crew_visits >= old @crew_visits
  }

  // No full word is ever taken down unpaid.
  claim every other in 0..span_count {
    if before.spans[other].word.is_full() and @line.spans[other] != before.spans[other] {
      result is :shed(row, _) and row.has(other)
    }
  }

  // A half-built word is never lost to a knock on another span.
  claim every other in 0..span_count {
    other == at or before.spans[other].word.is_full() or @line.spans[other] == before.spans[other]
  }

  // Knocking never adds weight anywhere.
  claim every other in 0..span_count { @line.spans[other].load() <= before.spans[other].load() }

  knock = @offer(at)
  match knock {
    :shed(row, points) => {
      words = row.map(other => @line.spans[other].word)
      @rehang(row)
      @points += points
      @crew_visits += row.size - 1
      @shed.append(words)
    }
    :crew => {
      @crew_visits -= 1
      @rehang([at])
    }
    :no_visits_left | :nothing_to_do => {}
  }

  knock
}

// If the falling piece fitted only a word that has gone, another takes its place.
fn Game.rehang(edit self, row: [Position]) {
  proved require @gusts.fatal is none
  proved require every later in 0..row.size {
    every earlier in 0..later { row[earlier] < row[later] }
  }

  claim every at in 0..span_count {
    if row.has(at) {
      @line.spans[at].is_bare() and @deck.has(@line.spans[at].word.family)
    } else {
      @line.spans[at] == (old @line).spans[at]
    }
  }

  claim if old @falling is some(piece) and @line.takes(piece) { @falling == piece }
  claim if @falling is some(piece) and old @falling != piece { @line.finds_kind(piece) }

  claim @line.layer_count()
    == (old @line).layer_count() - row.sum(at => (old @line).spans[at].word.layers.size)

  for i, at in row {
    invariant every later in i..row.size {
      @line.spans[row[later]] == (old @line).spans[row[later]]
    }

    invariant @line.layer_count()
      == (old @line).layer_count() - row[..i].sum(it => (old @line).spans[it].word.layers.size)

    drawn = @next_root.floor_mod(@deck.size)
    @line.spans[at] = Span { word: Word(@deck[drawn]) }
    @next_root = drawn + 1
  }

  still_fits = @falling is some(piece) and @line.takes(piece)
  if not still_fits and @landed < pieces_per_night { @falling = cloud.next_piece(@line, edit @rng) }
}

// The piece on the hook, if no word on the line takes it.
pub fn Game.stranded(self) -> Piece? {
  held = try @hooked
  if @line.takes(held) { none } else { held }
}

// What using the hook does. `freed` or `thrown` is the piece that hung there. The last two are
// refusals.
pub type Hooking =
  | hang(piece: Piece, freed: Piece?)
  | throw_away(piece: Piece, thrown: Piece)
  | nothing_falling
  | must_land_first

pub fn Hooking.is_allowed(self) -> Bool { self is :hang(_, _) | :throw_away(_, _) }

// What `use_hook` would do now.
pub fn Game.hook_offer(self) -> Hooking {
  spec is_falling = @ending() is none and @falling is not none
  spec is_stranded = @hooked is some(held) and not @line.takes(held)
  claim result.is_allowed() == (is_falling and not @is_hook_spent)
  claim if result is :hang(piece, freed) {
    @falling == piece and @hooked == freed and not is_stranded
  }

  claim if result is :throw_away(piece, thrown) {
    @falling == piece and @hooked == thrown and is_stranded
  }

  // A refusal gives a true reason.
  claim (result is :nothing_falling) == not is_falling
  claim if result is :must_land_first { @is_hook_spent }

  if @ending() is not none { return :nothing_falling }
  piece = @falling else return :nothing_falling
  if @is_hook_spent { return :must_land_first }

  // Every falling piece has to fit a word, and the line may have changed since this one was hung.
  if @stranded() is some(held) { :throw_away(piece, held) } else { :hang(piece, @hooked) }
}

// Hangs the falling piece on the hook. The one that hung there falls instead if it fits a word, and
// otherwise a new one does.
pub fn Game.use_hook(edit self) -> Hooking {
  claim terminates
  claim result == old @hook_offer()

  // Whatever hangs on it, the hook is never stuck.
  claim result.is_allowed()
    == (old @ending() is none and old @falling is not none and not old @is_hook_spent)

  claim if not result.is_allowed() { identical(self, old self) }
  claim if result.is_allowed() { @hooked == old @falling and @is_hook_spent }
  claim if result.is_allowed() {
    @falling is some(next)
      and if old @hooked is some(held) and @line.takes(held) {
        next == held
      } else {
        @line.finds_kind(next)
      }
  }

  claim identical(self, Game {
    ..old self,
    falling: @falling,
    hooked: @hooked,
    is_hook_spent: @is_hook_spent,
    rng: @rng,
  })

  // It never ends the night, changes the score or dodges a gust.
  claim @ending() == old @ending() and @score() == old @score() and @forecast() == old @forecast()

  hooking = @hook_offer()
  if hooking.is_allowed() {
    @hooked = @falling
    @falling = if hooking is :hang(_, some(freed)) {
      freed
    } else {
      cloud.next_piece(@line, edit @rng)
    }

    @is_hook_spent = true
  }

  hooking
}

// A player is never left in a game that goes on with no move to make.
pub proof fn is_never_stuck(game: Game) {
  claim if every at in 0..span_count { game.offer(at) returns _ } {
    game.ending() is not none
      or game.falling is not none
      or any at in 0..span_count { game.offer(at).is_allowed() }
  }

  if game.line.spans.find_where(span => span.word.is_full()) is some(at) {
    // A full word can always be knocked off.
    prove game.ending() is not none or game.offer(at).is_allowed()
  } else if game.line.spans.find_where(span => not span.is_bare()) is some(at) {
    // Otherwise the line would be frozen, unless the crew can come.
    prove game.ending() is not none or game.falling is not none or game.offer(at).is_allowed()
  }
}
