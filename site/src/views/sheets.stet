// The toolbar, and the dialogs that it opens. The game waits while any of them is open.
import icons { Icon }
import widgets/dialog { Dialog }
import widgets/shortcuts
import ../controls
import ../session
import ../sound
import ./word_book { WordBook }

pub view Toolbar() {
  <div class="toolbar">
    <button class="ghost" aria-label="How to play" on.click={session.open(:help)}>
      <Icon name={icons.circle_question_mark}/><span class="wide-only">"How to play"</span>
    </button>
    <button class="ghost" aria-label="Word book" on.click={session.open(:word_book)}>
      <Icon name={icons.book_open}/><span class="wide-only">"Word book"</span>
    </button>
    <button
      class="ghost icon"
      aria-label={if sound.is_muted { "Unmute" } else { "Mute" }}
      on.click={sound.toggle()}
    >
      <Icon name={if sound.is_muted { icons.volume_x } else { icons.volume_2 }}/>
    </button>
    if session.is_under_way {
      <button class="ghost icon" aria-label="Pause" on.click={session.open(:pause)}>
        <Icon name={icons.pause}/>
      </button>
    }
  </div>
}

pub view OpenSheet() {
  sheet = session.sheet else return

  match sheet {
    :pause => <Pause/>
    :help => <Help/>
    :word_book => <WordBook/>
  }
}

view Pause() {
  <Dialog
    aria-label="Paused"
    on.close={session.close_sheet()}
    on.keydown={controls.press_key_in_dialog(event)}
  >
    <h2>"Paused"</h2>
    <p>"The rain will wait for you."</p>
    <footer>
      <button on.click={session.leave()}>"Give up this night"</button>
      <button class="primary" autofocus on.click={session.close_sheet()}>"Resume"</button>
    </footer>
  </Dialog>
}

view Help() {
  <Dialog
    class="roomy"
    aria-label="The rules"
    on.close={session.close_sheet()}
    on.keydown={controls.press_key_in_dialog(event)}
  >
    <h2 tabindex="-1" autofocus>"How to play"</h2>
    <ol>
      <li>
        <b>"Build words. "</b>
        "Every piece fits at least one word on the line. Each step has to be a listed word, and the "
        "spelling adjusts itself: HAPPY + NESS is HAPPINESS. IN can become IM or IR, EN can become "
        "EM, ABLE can become IBLE, and ION and IVE can become ATION and ATIVE."
      </li>
      <li>
        <b>"Watch the weight. "</b>
        "A piece weighs 2 kg a letter, even if it doesn’t fit and freezes to the wire. A span bears "
        "its own load and half of each neighbor’s. It turns red when one more piece could snap it."
      </li>
      <li>
        <b>"Knock off three layers. "</b>
        "That scores 50 a letter, and clears the span. Full words that are side by side fall "
        "together: two score double, three score triple, and each extra one earns a crew visit."
      </li>
      <li>
        <b>"Call the crew for the rest. "</b>
        "Clearing a smaller word costs a visit. Think ahead, since HELPFUL can grow into "
        "UNHELPFULLY, but HELPING is a dead end."
      </li>
      <li>
        <b>"Read the forecast. "</b>
        "A gust strikes on each hour from 8 pm to 5 am, just after a piece lands, and you’re told six "
        "pieces ahead. The first is 4 kg, and each is 2 kg more. For that moment it adds its force to "
        "the marked span, and half to each neighbor. Their gauges show what they’d bear, with a "
        "warning sign if that’s past the limit. When it’s one piece away, red counts the wind too."
      </li>
      <li>
        <b>"Ride it out. "</b>
        "If the wire holds, the gust blows the loose ice off its span, and scores 20 times its force "
        "for each layer of the word there. So it pays to leave a heavy word in its path."
      </li>
      <li>
        <b>"Put a piece by. "</b>
        "Press H, or click or tap the hook, to hang the falling piece on it, where it weighs nothing. "
        "The piece that hung there falls instead, or else a new one. While its piece fits no word, "
        "the hook says “No fit”, and using it throws that piece away. Once used, the hook is dimmed "
        "until a piece has landed. It also waits while nothing is falling."
      </li>
      <li>
        <b>"Last until dawn. "</b>
        "That’s 72 pieces, and they fall ever faster. Each visit that you have left is worth 250."
      </li>
    </ol>
    <shortcuts.Sheet class="wide-only" commands={controls.commands}/>
    <footer><button class="primary" on.click={session.close_sheet()}>"Got it"</button></footer>
  </Dialog>
}
