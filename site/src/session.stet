// The game that's being played, and what the player can do to it.
import ./captions { Remark }
import ./records
import ./roots { Roots }
import ./rules/game { Ending, Game, Knock, points_for }
import ./rules/line { Line, Position, positions, span_count }
import ./rules/weather { Weather }
import ./rules/wind { Strike }
import ./scene { Falling, Scene, Subject, showcase }
import ./sound
import ./timers
import ./winds { Winds }

pub type Sheet = pause | help | word_book

// This changes whenever the falling piece lands or is hooked.
pub data Turn { landed: Int = 0, is_hook_spent: Bool = false }

pub var game: Game? = none
pub var aim: Position = 2
pub var sheet: Sheet? = none
pub var score_to_beat = 0
pub var scene = Scene()

var last_move = Remark { words: "" }

pub live is_under_way = @game is some(game) and game.ending() is none
pub live is_running = @is_under_way and @sheet is none
pub live turn = if @game is some(game) { turn_of(game) } else { Turn {} }
pub live shows_report = not @is_under_way and @sheet is none and timers.can_show_report

pub live caption = if @game is some(game) {
  captions.current(game, @last_move)
} else {
  "Choose tonight’s weather."
}

pub live subject = if @game is some(game) { subject_of(game) } else { showcase() }

fn turn_of(night: Game) -> Turn {
  Turn { landed: night.landed, is_hook_spent: night.is_hook_spent }
}

fn subject_of(night: Game) -> Subject {
  descent = timers.fallen_seconds / night.fall_seconds()
  Subject {
    line: night.line,
    limit: night.weather.limit,
    progress: night.progress(),
    falling: if @is_under_way {
      night.falling.map(piece => Falling { piece, descent })
    } else {
      none
    },
    aim: if @is_under_way { some(@aim) } else { none },
    at_risk: positions().filter(at => night.is_at_risk(at)),
    threatened: night.forecast()?.gust.at,
    ending: night.ending(),
  }
}

fn new_seed() -> Int { Random.below(1 << 40) }

pub fn start(weather: Weather) {
  @game = Game(weather, Roots.deck(new_seed()), Winds.track(new_seed()), new_seed())
  @score_to_beat = records.best_score(weather)
  @aim = 2
  @last_move = Remark { words: captions.opening(Window.matches_media("(pointer: coarse)")) }
  timers.note_uncovered()
  timers.note_new_piece()
}

pub fn advance(seconds: F64) {
  timers.advance(seconds)
  if @is_running and @game is some(game) and game.falling is not none {
    timers.let_fall(seconds)
    if timers.fallen_seconds >= game.fall_seconds() { land() }
  }

  @scene.advance(
    @subject,
    seconds,
    is_calm: Window.matches_media("(prefers-reduced-motion: reduce)"),
  )
}

pub fn aim_at(at: Int) {
  if @is_running { @aim = at.clamp(0, span_count - 1) }
}

pub fn drop() {
  if @is_running and timers.can_drop { land() }
}

fn land() {
  before = @game else return
  var next = copy before
  landing = next.land(@aim) else return
  finish_move(before, next)
  if landing.fits {
    word = next.line.spans[@aim].word
    records.note_built(word.spelling)
    sound.fit(word.layers.size)
  } else {
    sound.misfit()
  }

  @scene.show(@aim, :landed(landing.points))
  if landing.strike is some(strike) { show_strike(strike) }
  @last_move = captions.after_landing(before.line, @aim, landing)
}

fn show_strike(strike: Strike) {
  sound.gust(strike.gust.force)
  @scene.show(strike.gust.at, :gust(strike))
}

pub fn knock(at: Position) {
  if not @is_running { return }
  before = @game else return
  var next = copy before
  done = next.knock(at)
  if done.is_allowed() { finish_move(before, next) }
  show_knock(before.line, at, done)
  @last_move = Remark { words: captions.knock(before.line, at, done) }
}

pub fn use_hook() {
  if @sheet is not none { return }
  before = @game else return
  var next = copy before
  done = next.use_hook()
  if done.is_allowed() { finish_move(before, next) }
  @last_move = captions.after_hooking(done)
}

// Every move that's allowed ends here, which restarts the timers, saves the score and sounds any
// ending.
fn finish_move(before: Game, next: Game) {
  @game = next
  timers.note_move()

  // Each turn has a new piece, even if it's just like the last, and a knock may bring one too.
  if turn_of(next) != turn_of(before) or next.falling != before.falling { timers.note_new_piece() }
  save_score(before, next)
  if next.ending() is some(ending) { sound_ending(ending) }
}

fn save_score(before: Game, next: Game) {
  // This night's score is saved as it goes, so a higher one is another's, maybe from another tab.
  best = records.best_score(next.weather)
  if best > before.score() { @score_to_beat = best }
  records.note_score(next.weather, next.score())
}

fn sound_ending(ending: Ending) {
  if ending == :dawn { sound.dawn() } else { sound.blackout() }
}

fn show_knock(before: Line, at: Position, done: Knock) {
  match done {
    :shed(row, _) => {
      sound.shed(row.size)
      for other in row {
        word = before.spans[other].word
        @scene.show(other, :shed(word, points_for(word, row.size)))
      }
    }
    :crew => {
      sound.crew()
      @scene.show(at, :crew(before.spans[at].word))
    }
    :no_visits_left | :nothing_to_do => {}
  }
}

pub fn open(wanted: Sheet) { @sheet = wanted }

pub fn close_sheet() {
  @sheet = none
  timers.note_uncovered()
}

pub fn leave() {
  @game = none
  @sheet = none
}

task pause_when_away {
  loop {
    await Window.wait_for(["blur"])
    if @is_running { @sheet = :pause }
  }
}
