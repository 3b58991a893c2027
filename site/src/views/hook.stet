// The hook, and the piece that's been put by on it.
import icons { Icon }
import ../controls
import ../rules/game { Game }
import ../session
import ../tiles

// It's dimmed but never disabled, so that a press can be told why it can't be used.
pub view Hook(game: Game) {
  is_ready = session.is_running and game.hook_offer().is_allowed()

  <button
    class="hook"
    aria-label={
      if game.hooked is some(piece) { "Hook, holding {piece.label()}" } else { "Hook, empty" }
    }
    aria-disabled={not is_ready}
    aria-keyshortcuts="H"
    on.click={controls.click_hook()}
    on.keydown={controls.press_key_on_hook(event)}
  >
    <Icon name={icons.fishing_hook}/>
    if game.hooked is some(piece) {
      <span class="tile tile-{tiles.kind_of(piece).name}">{piece.label()}</span>
    } else {
      <span class="vacant">"Hook"</span>
    }
    <kbd>"H"</kbd>
  </button>
}
