// The game that's being played, and what the player can do to it.
import ./captions { Remark }
import ./records
import ./roots { Roots }
import ./rules/game { Game, Knock, points_for }
import ./rules/line { Line, Position, positions, span_count }
import ./rules/weather { Weather }
import ./rules/wind { Strike }
import ./scene { Falling, Scene, Subject, showcase }
import ./sound
import ./winds { Winds }

// A new piece can't be dropped for this long, since the press was probably meant for the last one.
const settling_seconds = 0.3

// The report waits this long, so that the ending can be seen.
const report_delay_seconds = 2.5

pub type Sheet = pause | help | word_book

// This changes whenever the falling piece lands or is hooked.
pub data Turn { landed: Int, is_hook_spent: Bool }

pub var game: Game? = none
pub var aim: Position = 2
pub var sheet: Sheet? = none
pub var score_to_beat = 0
pub var scene = Scene()

var fallen_seconds = 0.0
var last_move = Remark { words: "" }

// The time since a move was made or a sheet was closed.
var quiet_seconds = 0.0

// The time since the night began or a sheet was closed.
var uncovered_seconds = 0.0

pub live is_under_way = @game is some(game) and game.ending() is none
pub live is_running = @is_under_way and @sheet is none

pub live turn = Turn {
  landed: @game?.landed else 0,
  is_hook_spent: @game?.is_hook_spent else false,
}

pub live shows_report =
  not @is_under_way and @sheet is none and @quiet_seconds >= report_delay_seconds

pub live has_settled = @quiet_seconds >= settling_seconds
pub live was_just_uncovered = @uncovered_seconds < settling_seconds

pub live caption = if @game is some(game) {
  captions.current(game, @last_move)
} else {
  "Choose tonight’s weather."
}

pub live subject = if @game is some(game) { subject_of(game) } else { showcase() }

fn subject_of(night: Game) -> Subject {
  descent = @fallen_seconds / night.fall_seconds()
  Subject {
    line: night.line,
    limit: night.weather.limit,
    progress: night.progress(),
    falling: if @is_under_way {
      night.falling.map(piece => Falling { piece, descent })
    } else {
      none
    },
    aim: if @is_under_way { some(@aim) } else { none },
    at_risk: positions().filter(at => night.is_at_risk(at)),
    threatened: night.forecast()?.gust.at,
    ending: night.ending(),
  }
}

fn new_seed() -> Int { Random.below(1 << 40) }

pub fn start(weather: Weather) {
  @game = Game(weather, Roots.deck(new_seed()), Winds.track(new_seed()), new_seed())
  @score_to_beat = records.best_score(weather)
  @aim = 2
  @last_move = Remark { words: captions.opening(Window.matches_media("(pointer: coarse)")) }
  @quiet_seconds = 0.0
  @uncovered_seconds = 0.0
  @fallen_seconds = 0.0
}

pub fn advance(seconds: F64) {
  @quiet_seconds += seconds
  @uncovered_seconds += seconds
  if @is_running and @game is some(game) and game.falling is not none {
    @fallen_seconds += seconds
    if @fallen_seconds >= game.fall_seconds() { land() }
  }

  @scene.advance(
    @subject,
    seconds,
    is_calm: Window.matches_media("(prefers-reduced-motion: reduce)"),
  )
}

pub fn aim_at(at: Int) {
  if @is_running { @aim = at.clamp(0, span_count - 1) }
}

pub fn drop() {
  if @is_running and @fallen_seconds >= settling_seconds { land() }
}

fn land() {
  before = @game else return
  var next = copy before
  landing = next.land(@aim) else return
  move_to(next)
  if landing.fits {
    word = next.line.spans[@aim].word
    records.note_built(word.spelling)
    sound.fit(word.layers.size)
  } else {
    sound.misfit()
  }

  @scene.show(@aim, :landed(landing.points))
  if landing.strike is some(strike) { show_strike(strike) }
  @last_move = captions.after_landing(before.line, @aim, landing)
  @fallen_seconds = 0.0
}

fn show_strike(strike: Strike) {
  sound.gust(strike.gust.force)
  @scene.show(strike.gust.at, :gust(strike))
}

pub fn knock(at: Position) {
  if not @is_running { return }
  before = @game else return
  var next = copy before
  done = next.knock(at)
  if done.is_allowed() { move_to(next) }
  show_knock(before.line, at, done)
  @last_move = Remark { words: captions.knock(before.line, at, done) }
  if next.falling != before.falling { @fallen_seconds = 0.0 }
}

pub fn use_hook() {
  if @sheet is not none { return }
  before = @game else return
  var next = copy before
  done = next.use_hook()
  @last_move = captions.after_hooking(done)
  if done.is_allowed() {
    move_to(next)
    @fallen_seconds = 0.0
  }
}

fn move_to(next: Game) {
  // This night's score is saved as it goes, so a higher one is another's, maybe from another tab.
  best = records.best_score(next.weather)
  if @game is some(game) and best > game.score() { @score_to_beat = best }

  @game = next
  @quiet_seconds = 0.0
  records.note_score(next.weather, next.score())
  ending = next.ending() else return
  if ending == :dawn { sound.dawn() } else { sound.blackout() }
}

fn show_knock(before: Line, at: Position, done: Knock) {
  match done {
    :shed(row, _) => {
      sound.shed(row.size)
      for other in row {
        word = before.spans[other].word
        @scene.show(other, :shed(word, points_for(word, row.size)))
      }
    }
    :crew => {
      sound.crew()
      @scene.show(at, :crew(before.spans[at].word))
    }
    :no_visits_left | :nothing_to_do => {}
  }
}

pub fn open(wanted: Sheet) { @sheet = wanted }

pub fn close_sheet() {
  @sheet = none
  @quiet_seconds = 0.0
  @uncovered_seconds = 0.0
}

pub fn leave() {
  @game = none
  @sheet = none
}

task pause_when_away {
  loop {
    await Window.wait_for(["blur"])
    if @is_running { @sheet = :pause }
  }
}
