// What the browser remembers between visits.
import json { Json }
import storage
import ./rules/weather { Weather }

// The best scores are kept by the weather's name.
data Records { best_scores: Map<Text, Int> = Map(), built: List<Text> = [] }
Records is Json

live saved = storage.slot("ice-on-the-lines", Records {})

// Every form that the player has ever made.
pub live built = Set.of(@saved.value.built)

pub fn best_score(weather: Weather) -> Int { @saved.value.best_scores.get(weather.name) else 0 }

pub fn note_score(weather: Weather, score: Int) {
  if score <= best_score(weather) { return }
  @saved.change(
    it => it.best_scores[weather.name] = max(score, it.best_scores.get(weather.name) else 0)
  )
}

pub fn note_built(form: Text) {
  if @built.has(form) { return }
  @saved.change(it => it.built.push(form))
}
