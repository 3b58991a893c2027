// The game that's being played, and what the player can do to it.
import ./roots { Roots }
import ./rules/game { Game }
import ./rules/line { Position, span_count }
import ./rules/weather { Weather }
import ./scene { Falling, Scene, Subject, showcase }

// A new piece can't be dropped for this long, so a double click drops only one.
const forming_seconds = 0.4

pub var game: Game? = none
pub var aim: Position = 2
pub var scene = Scene()

var fallen_seconds = 0.0

pub live is_running = @game is some(game) and game.ending() is none
pub live subject = if @game is some(game) { subject_of(game) } else { showcase() }

fn subject_of(night: Game) -> Subject {
  descent = @fallen_seconds / night.fall_seconds()
  Subject {
    line: night.line,
    limit: night.weather.limit,
    progress: night.progress(),
    falling: if @is_running {
      night.falling.map(piece => Falling { piece, descent })
    } else {
      none
    },
    aim: if @is_running { some(@aim) } else { none },
  }
}

pub fn start(weather: Weather) {
  @game = Game(weather, Roots.deck(Random.below(1 << 40)), Random.below(1 << 40))
  @aim = 2
  @fallen_seconds = 0.0
}

pub fn advance(seconds: F64) {
  if @is_running and @game is some(game) and game.falling is not none {
    @fallen_seconds += seconds
    if @fallen_seconds >= game.fall_seconds() { land() }
  }

  @scene.advance(@subject, seconds)
}

pub fn aim_at(at: Int) {
  if @is_running { @aim = at.clamp(0, span_count - 1) }
}

pub fn drop() {
  if @is_running and @fallen_seconds >= forming_seconds { land() }
}

fn land() {
  var next = @game else return
  _ = next.land(@aim) else return
  @game = next
  @fallen_seconds = 0.0
}
