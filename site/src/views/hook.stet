// The hook, and the piece that's been put by on it.
import icons { Icon }
import ../controls
import ../rules/game { Game }
import ../session
import ../tiles

fn name_of(game: Game) -> Text {
  piece = game.hooked else return "Hook, empty"
  "Hook, holding {piece.label()}{if game.stranded() is none { "" } else { ", which fits nothing" }}"
}

// It's dimmed but never disabled, so that a press can be told why it can't be used.
pub view Hook(game: Game) {
  is_ready = session.is_running and game.hook_offer().is_allowed()

  <button
    class="hook"
    class.stranded={game.stranded() is not none}
    aria-label={name_of(game)}
    aria-disabled={not is_ready}
    aria-keyshortcuts="H"
    on.click={controls.click_hook()}
    on.keydown={controls.press_key_on_hook(event)}
  >
    if game.stranded() is none {
      <Icon name={icons.fishing_hook}/>
    } else {
      <span class="no-fit">"No fit"</span>
    }
    if game.hooked is some(piece) {
      <span class="tile tile-{tiles.kind_of(piece).name}">{piece.label()}</span>
    } else {
      <span class="vacant">"Hook"</span>
    }
    <kbd>"H"</kbd>
  </button>
}
