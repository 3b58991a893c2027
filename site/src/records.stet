// What the browser remembers between visits.
import json { Json }
import storage
import ./rules/weather { Weather }

// The best scores are kept by the weather's name.
data Records { best_scores: Map<Text, Int> = Map() }
Records is Json

live saved = storage.slot("ice-on-the-lines", Records {})

pub fn best_score(weather: Weather) -> Int { @saved.value.best_scores.get(weather.name) else 0 }

pub fn note_score(weather: Weather, score: Int) {
  if score <= best_score(weather) { return }
  @saved.change(
    it => it.best_scores[weather.name] = max(score, it.best_scores.get(weather.name) else 0)
  )
}
