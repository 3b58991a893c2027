// How long ago three things happened, and what has to wait for each. The times are in seconds.

// A press that comes sooner than this after a change was probably meant for what was there before.
const settling_seconds = 0.3

const report_delay_seconds = 2.5

// This stands still while the game is paused, or nothing is falling.
pub var fallen_seconds = 0.0

var since_move = 0.0

// The game is uncovered as a night begins, and as a dialog closes.
var since_uncovered = 0.0

live since_either = min(@since_move, @since_uncovered)

// A drop may have been meant for the last piece.
pub live can_drop = @fallen_seconds >= settling_seconds

// A press on the picture may be the second half of a double click, there or on a dialog's button.
pub live can_press_picture = @since_either >= settling_seconds

// A dialog's button may have been over the hook. A move doesn't hold the hook up.
pub live can_click_hook = @since_uncovered >= settling_seconds

// The report waits until the ending has been seen.
pub live can_show_report = @since_either >= report_delay_seconds

pub fn let_fall(seconds: F64) { @fallen_seconds += seconds }

pub fn advance(seconds: F64) {
  @since_move += seconds
  @since_uncovered += seconds
}

pub fn note_new_piece() { @fallen_seconds = 0.0 }

pub fn note_move() { @since_move = 0.0 }

pub fn note_uncovered() { @since_uncovered = 0.0 }
