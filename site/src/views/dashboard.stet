// The figures above the picture, and the gauges below it.
import icons { Icon }
import ../rules/game { Game }
import ../rules/line { Position, positions }
import ../rules/word { full_layers }
import ../session

pub view Figures(game: Game) {
  <dl>
    <div><dt>"Score"</dt><dd class="score">{game.score().with_commas()}</dd></div>
    <div><dt>"Dawn at 6"</dt><dd class="clock">{game.clock()}</dd></div>
    <div><dt>"Crew"<span>" visits"</span></dt><dd class="visits">{game.crew_visits}</dd></div>
  </dl>
}

pub view Gauges(game: Game) {
  <ol aria-label="The spans">
    for at in positions() { <Gauge game={game} at={at}/> }
  </ol>
}

view Gauge(game: Game, at: Position) {
  span = game.line.spans[at]
  (load, drag, limit) = (span.load(), game.line.drag(at), game.weather.limit)
  layers = span.word.layers.size

  <li class="gauge" class.aimed={session.aim == at} class.at-risk={game.is_at_risk(at)}>
    <span class="word sr-only">{span.word.spelling}</span>
    <div class="reading">
      <span class="layers" role="img" aria-label={layers.with_noun("layer", "layers")}>
        for layer in 0..full_layers { <i class.filled={layer < layers}></i> }
      </span>
      <span class="parts">"load {load} + drag {drag}"</span>
      <span class="strain"><b>{game.line.strain(at)}</b>"/{limit} kg"</span>
    </div>
    <GustReading game={game} at={at}/>
    <div class="bar">
      <div class="load" style.width="{F64(load * 100) / F64(limit)}%"></div>
      <div class="drag" style.width="{F64(drag * 100) / F64(limit)}%"></div>
    </div>
    <KnockButton game={game} at={at}/>
  </li>
}

// It keeps its place when it's empty, so that the picture doesn't jump as the wind comes and goes.
view GustReading(game: Game, at: Position) {
  <div class="gust">
    if game.strain_in_gust(at) is some(strain) {
      is_past_limit = strain > game.weather.limit
      <span class="in-gust" class.past-limit={is_past_limit}>
        <Icon name={if is_past_limit { icons.triangle_alert } else { icons.wind }}/>
        <span>
          "{strain} kg"
          <span class="spelled-out">
            if is_past_limit { " in the gust, past the limit" } else { " in the gust" }
          </span>
        </span>
      </span>
    }
  </div>
}

view KnockButton(game: Game, at: Position) {
  word = game.line.spans[at].word
  offer = game.offer(at)

  <button
    class.primary={offer is :shed(_, _)}
    disabled={not offer.is_allowed()}
    on.click={session.knock(at)}
  >
    match offer {
      :shed(_, points) => {
        <span>"Knock off"</span>
        <small>"+{points.with_commas()}"</small>
      }
      :crew => <span>"Call crew"</span>
      :no_visits_left => <span>"No crew"</span>
      :nothing_to_do => <span>
        if game.line.spans[at].is_bare() { "No ice" } else { "Iced up" }
      </span>
    }
    if not word.can_fill() { <small class="dead-end">"dead end"</small> }
    if session.aim == at and offer.is_allowed() { <kbd aria-hidden="true">"↑"</kbd> }
  </button>
}
