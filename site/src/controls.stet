// The keys and the pointer.
import widgets/shortcuts { Command }
import ./rules/line { Position }
import ./scene { hanger_length }
import ./session { Turn }
import ./stage { Stage }
import ./timers

pub type Action = left | right | drop | knock | hook | pause

pub const commands: List<Command<Action>> = [
  Command { id: Action.left, label: "Steer left", keys: "left" },
  Command { id: Action.right, label: "Steer right", keys: "right" },
  Command { id: Action.drop, label: "Drop the piece", keys: "down" },
  Command { id: Action.knock, label: "Knock off, or call the crew", keys: "up" },
  Command { id: Action.hook, label: "Use the hook", keys: "h" },
  Command { id: Action.pause, label: "Pause", keys: "escape" },
]

// The hook's key is shown as a capital, so it works as one too.
const capital_h = Command { id: Action.hook, label: "Use the hook", keys: "shift+h" }

var listener = shortcuts.Listener()

pub fn press_key(event: KeyEvent) {
  if session.game is none or session.sheet is not none { return }
  chosen = @listener.press(event, commands + [capital_h]) else return

  // Holding a key down only steers.
  if event.repeat and chosen is not :left | :right { return }
  match chosen {
    :left => session.aim_at(session.aim - 1)
    :right => session.aim_at(session.aim + 1)
    :drop => session.drop()
    :knock => session.knock(session.aim)
    :hook => session.use_hook()
    :pause => if session.is_running { session.open(:pause) }
  }
}

// A dialog's keys never reach `press_key`, and Escape's repeats would close it.
pub fn press_key_in_dialog(event: KeyEvent) {
  if event.repeat and event.key == "Escape" { event.prevent_default() }
}

pub fn click_hook() {
  if timers.can_click_hook { session.use_hook() }
}

// Each of Enter's repeats would press the hook again.
pub fn press_key_on_hook(event: KeyEvent) {
  if event.repeat and event.key == "Enter" { event.prevent_default() }
}

type Move = drop | knock(Position)

// A finger that has come down where a tap makes a move, during that `turn`.
data Tap { finger: Int, x: F64, y: F64, move: Move, turn: Turn }

// A finger that strays by more pixels than this is dragging.
const wobble = 12.0

var tap: Tap? = none

pub fn move_pointer(event: PointerEvent) {
  if @tap is some(held) and held.finger == event.id {
    if (event.x - held.x).hypot(event.y - held.y) <= wobble { return }
    @tap = none
  }

  session.aim_at(span_under(event))
}

// A mouse has already steered by hovering, so it makes its move at once. A finger or a pen may be
// about to drag, so its move waits until it's lifted.
pub fn press_pointer(event: PointerEvent) {
  @tap = none
  if event.button != 0 { return }
  move = move_under(event) else return session.aim_at(span_under(event))
  if event.touch or event.pen {
    @tap = Tap { finger: event.id, x: event.x, y: event.y, move, turn: session.turn }
  } else {
    make(move)
  }
}

pub fn lift_pointer(event: PointerEvent) {
  held = @tap else return
  if held.finger != event.id { return }
  @tap = none
  if held.turn == session.turn { make(held.move) }
}

fn span_under(event: PointerEvent) -> Position { stage.span_under(event.x / event.width) }

// Returns none if a press here only steers.
fn move_under(event: PointerEvent) -> Move? {
  if not timers.can_press_picture { return none }
  at = span_under(event)
  scale = stage.height / event.height
  is_at_word = event.y * scale > word_top(Stage { width: event.width * scale }, at)
  if is_at_word and session.subject.line.spans[at].word.is_full() { return :knock(at) }
  if at == session.aim { :drop } else { none }
}

// A press below this is meant for the span's word. It's level with the poles' tops, unless the
// piece has followed a sagging wire down past them.
fn word_top(on: Stage, at: Position) -> F64 {
  falling = session.subject.falling else return stage.wire_y
  if at != session.aim { return stage.wire_y }
  bottom = session.scene.piece_point(on, falling, at).y + falling.place(on).height / 2.0
  max(stage.wire_y, bottom + hanger_length)
}

fn make(move: Move) {
  match move {
    :drop => session.drop()
    :knock(at) => session.knock(at)
  }
}
