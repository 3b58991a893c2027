// The first screen.
import ../records
import ../rules/weather { Weather }
import ../session

pub view Title() {
  <hgroup>
    <h1>"Ice on the Lines"</h1>
    <p>
      "It’s raining prefixes and suffixes. Steer each one onto a word that it fits, "
      "and knock the word off at three layers, before its weight snaps the wire. "
      <strong>"Keep the lights on until dawn."</strong>
    </p>
  </hgroup>
}

table blurb(weather: Weather) -> Str {
  :drizzle => "Shows what each piece makes"
  :rain    => "Trust your own ear"
  :storm   => "Fast ice on a weak wire"
}

pub view WeatherChoice() {
  <div class="weather-choice" role="group" aria-label="Choose tonight’s weather">
    for weather in Weather.all {
      best = records.best_score(weather)
      is_first = weather == :drizzle
      <button
        class.primary={is_first}
        autofocus={is_first}
        aria-label="Play {weather.title}"
        on.click={session.start(weather)}
      >
        <strong><span class="wide-only">"Play "</span>{weather.title}</strong>
        <small>{blurb(weather)}</small>
        if best > 0 { <small class="best">"Best: {best.with_commas()}"</small> }
      </button>
    }
  </div>
}
