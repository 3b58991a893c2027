// In a drizzle, a label under the word says what would happen if the piece landed there.
import ../rules/game { Game }
import ../rules/line { Position }
import ../stage

type Outcome = grows(Text) | dead_end(Text) | misfit | snaps | snaps_in_gust(strain: Int)

// This tries the move on a copy of the game, so the hint can't disagree with the rules.
fn outcome_of(night: Game, at: Position) -> Outcome? {
  var trial = copy night
  landing = try trial.land(at)
  word = trial.line.spans[at].word
  if trial.snapped_span() is some(broken) {
    return if landing.strike is none {
      :snaps
    } else {
      :snaps_in_gust(trial.strain_with_fatal_gust(broken))
    }
  }

  if not landing.fits { return :misfit }
  if word.can_fill() { :grows(word.spelling) } else { :dead_end(word.spelling) }
}

// It keeps its place when it's empty, so that the picture doesn't jump.
pub view Hint(game: Game, at: Position) {
  percent = stage.percent_across(at)

  // The middle of the label is under the word, unless that would push it off the screen.
  <div
    class="hint-slot"
    style.left="{percent}%"
    style.translate="clamp({1.0 - percent}cqw, -50%, {99.0 - percent}cqw - 100%)"
  >
    if outcome_of(game, at) is some(outcome) {
      match outcome {
        :grows(form) => <p class="hint good">"✓ {form}"</p>
        :dead_end(form) => <p class="hint doubtful">"{form}, a dead end"</p>
        :misfit => <p class="hint">"Doesn’t fit"</p>
        :snaps => <p class="hint bad">"Would snap the wire"</p>
        :snaps_in_gust(strain) => <p class="hint bad">"Would snap the wire ({strain} kg)"</p>
      }
    }
  </div>
}
