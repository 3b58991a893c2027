// The sentences under the picture, which say what the last move did and what the wind will do.
must not panic

import ./rules/game {
  Ending, Game, Hooking, Knock, Landing, pieces_per_night, points_per_spare_visit,
}
import ./rules/line { Line, Position }
import ./rules/pieces { Piece }
import ./rules/wind { Strike }
import ./rules/word { Word }

// What's said of the last move. A lull takes its place, unless it `outlasts_lull`.
pub data Remark { words: Text, outlasts_lull: Bool = false }

// All that the caption says now.
pub fn current(night: Game, last_move: Remark) -> Text {
  why = lull(night) else return last_move.words
  if last_move.outlasts_lull { "{last_move.words} {why}" } else { why }
}

// A gust's score follows what the piece made, and is given even if the rain then waits.
pub fn after_landing(before: Line, at: Position, done: Landing) -> Remark {
  proved require before.takes(done.piece)

  made = landing(before, at, done.piece)
  if done.strike is some(strike) and strike.is_ridden_out {
    return Remark { words: "{made} {gust(strike)}", outlasts_lull: true }
  }

  Remark { words: made }
}

// A refusal is given even in a lull, which may be the reason for it.
pub fn after_hooking(done: Hooking) -> Remark {
  Remark { words: hook(done), outlasts_lull: not done.is_allowed() }
}

pub fn opening(has_touch_screen: Bool) -> Text {
  if has_touch_screen {
    return "Tap a word to steer the piece there. Tap again to drop it."
  }

  "Steer with the mouse or ← →. Drop with a click or ↓."
}

fn landing(before: Line, at: Position, piece: Piece) -> Text {
  proved require before.takes(piece)

  base = before.spans[at].word
  grown = base.plus(piece) else return misfit(before, base, piece)
  made = "{piece.sum_with(base.spelling)} = {grown.spelling}."
  if grown.is_full() {
    return "{made} Knock it off, or fill a neighbor first for more."
  }

  if grown.can_fill() { made } else { "{made} That’s a dead end: it can’t reach three layers." }
}

fn misfit(before: Line, base: Word, piece: Piece) -> Text {
  proved require before.takes(piece)

  reason = if base.is_full() {
    "{base.spelling} is full"
  } else {
    "{piece.sum_with(base.spelling)} isn’t listed"
  }

  better = before.spans.first_where(span => span.word.is_helped_by(piece))
    else before.spans.first_where(span => span.word.takes(piece))
    else never
  "{reason}, so the piece froze to the wire. It would have fit {better.word.spelling}."
}

// A gust that snaps the wire is told of by `ending`.
fn gust(ridden_out: Strike) -> Text {
  deed = if ridden_out.blown.is_empty() { "" } else { " blew the loose ice off, and" }
  "The {ridden_out.gust.force} kg gust{deed} scored {ridden_out.points.with_commas()}."
}

pub fn knock(before: Line, at: Position, done: Knock) -> Text {
  word = before.spans[at].word
  match done {
    :shed([_], _) => "{peeling(word)}."
    :shed(row, _) => "{row.size} in a row! That’s {row.size} times the points, and {(row.size - 1).with_noun("more crew visit", "more crew visits")}."
    :crew => "The crew took down {word.spelling}."
    :no_visits_left => "{word.spelling} needs three layers, since you have no crew visits left."
    :nothing_to_do => "There’s no ice on {word.spelling} yet."
  }
}

fn hook(done: Hooking) -> Text {
  match done {
    :hang(piece, none) => "{piece.letters} is on the hook."
    :hang(piece, some(freed)) => "{piece.letters} is on the hook, and {freed.letters} is falling."
    :throw_away(piece, thrown) =>
      "{piece.letters} is on the hook. {thrown.letters} fit no word, so it was thrown away."
    :nothing_falling => "Nothing is falling, so the hook can’t be used."
    :must_land_first => "A piece must land before the hook can be used again."
  }
}

pub fn peeling(word: Word) -> Text { word.peelings().map(it => it.spelling).join(" → ") }

// Spans are numbered from 1, at the left.
pub fn outlook(night: Game) -> Text? {
  if night.forecast() is some(coming) {
    away = coming.pieces_away.with_noun("piece", "pieces")
    return "Gust of {coming.gust.force} kg on span {coming.gust.at + 1}, in {away}"
  }

  if night.ending() is none and wind.has_dropped(night.landed) { return "The wind has dropped." }
  none
}

// If nothing is falling, this says why.
fn lull(night: Game) -> Text? {
  if night.ending() is some(how) { return ending(night, how) }
  if night.falling is not none { return none }
  if night.landed == pieces_per_night {
    return "The rain has stopped. Knock off what’s ready to end the night."
  }

  "No word can take another piece. Clear a span to go on."
}

pub fn ending(night: Game, how: Ending) -> Text {
  match how {
    :dawn => {
      bonus = night.crew_visits * points_per_spare_visit
      visits = night.crew_visits.with_noun("spare crew visit", "spare crew visits")
      "It’s dawn, and the thaw has come. You earn {bonus.with_commas()} for {visits}."
    }
    :snapped(at) => {
      span = "the span that held {night.line.spans[at].word.spelling}"
      (strain, limit) = (night.line.strain(at), night.weather.limit)
      weight = if night.gusts.fatal_push(at) > 0 {
        "in a gust, under {strain} kg of ice and {night.gusts.fatal_push(at)} kg of wind"
      } else {
        "under {strain} kg"
      }

      "At {night.clock()} {span} gave way {weight}. It could bear {limit}."
    }
    :frozen => "At {night.clock()} no word could take a piece, and there was no crew left to call."
  }
}

pub fn gust_tally(night: Game) -> Text {
  if night.gusts.ridden_out == 0 { return "No gust was ridden out." }
  gusts = night.gusts.ridden_out.with_noun("gust", "gusts")
  "You rode out {gusts}, for {night.gusts.points.with_commas()} points."
}

// For a night in which no word was knocked off.
pub fn advice(left_hanging: Line) -> Str {
  if left_hanging.spans.any(span => span.word.is_full()) {
    return "Try knocking a full word off sooner."
  }

  "Try building one up to three layers."
}
