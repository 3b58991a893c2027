// The keys and the pointer.
import widgets/shortcuts { Command }
import ./session
import ./stage

pub type Action = left | right | drop | knock | pause

pub const commands: List<Command<Action>> = [
  Command { id: Action.left, label: "Steer left", keys: "left" },
  Command { id: Action.right, label: "Steer right", keys: "right" },
  Command { id: Action.drop, label: "Drop the piece", keys: "down" },
  Command { id: Action.knock, label: "Knock off, or call the crew", keys: "up" },
  Command { id: Action.pause, label: "Pause", keys: "escape" },
]

var listener = shortcuts.Listener()

pub fn press_key(event: KeyEvent) {
  if not session.is_running { return }
  chosen = @listener.press(event, commands) else return

  // Holding a key down only steers.
  if event.repeat and chosen is not :left | :right { return }
  match chosen {
    :left => session.aim_at(session.aim - 1)
    :right => session.aim_at(session.aim + 1)
    :drop => session.drop()
    :knock => session.knock(session.aim)
    :pause => session.open(:pause)
  }
}

pub fn move_pointer(event: PointerEvent) { session.aim_at(stage.span_under(event.x / event.width)) }

// A mouse has already steered by hovering, so it drops at once. A finger's first tap steers.
pub fn press_pointer(event: PointerEvent) {
  if event.button != 0 { return }
  at = stage.span_under(event.x / event.width)
  is_below_wire = event.y / event.height * stage.height > stage.wire_y
  if not session.has_settled {
    // The second half of a double click mustn't make another move.
    session.aim_at(at)
  } else if is_below_wire and session.subject.line.spans[at].word.is_full() {
    session.knock(at)
  } else if at == session.aim {
    session.drop()
  } else {
    session.aim_at(at)
  }
}
