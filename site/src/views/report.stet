// How the night went.
import widgets/dialog { AlertDialog }
import widgets/list_keys
import widgets/tooltips { Tooltips }
import ../captions
import ../controls
import ../rules/game { Ending, Game }
import ../rules/word { Word }
import ../session
import ../tiles

table headline(ending: Ending) -> Str {
  :dawn       => "The lights stayed on"
  :snapped(_) => "The wire snapped"
  :frozen     => "The line froze solid"
}

pub view Report(game: Game) {
  ending = game.ending() else return

  <AlertDialog
    class="roomy"
    aria-label="The night’s report"
    on.close={session.leave()}
    on.keydown={controls.press_key_in_dialog(event)}
  >
    <h2 tabindex="-1" autofocus>{headline(ending)}</h2>
    <p>{captions.ending(game, ending)}</p>
    <p class="total">
      <strong>{game.score().with_commas()}</strong>
      if game.score() > session.score_to_beat {
        " is your new best in {game.weather.title}."
      } else {
        " points. Your best in {game.weather.title} is {session.score_to_beat.with_commas()}."
      }
    </p>
    <p class="gusts">{captions.gust_tally(game)}</p>
    if game.shed.is_empty() {
      <p class="muted">"No word was knocked off. {captions.advice(game.line)}"</p>
    } else {
      <h3>"{game.shed.size.with_noun("word", "words")} knocked off"</h3>
      <ShedWords words={game.shed}/>
    }
    <footer>
      <button on.click={session.leave()}>"Change the weather"</button>
      <button class="primary" on.click={session.start(game.weather)}>"Play again"</button>
    </footer>
  </AlertDialog>
}

// The list is one stop for the Tab key, and the arrows go along it.
view ShedWords(words: List<Word>) {
  var current: Size = 0

  fn press_key(event: KeyEvent) {
    move = list_keys.move_for(event.key, :row) else return
    next = list_keys.item_after(move, @current, words.size, :stop, _ => true) else return
    event.prevent_default()
    Window.focus("shed-{next}")
  }

  <ul class="shed" on.keydown={press_key(event)}>
    for i, word in words key i {
      <li
        id="shed-{i}"
        tabindex={if i == @current { 0 } else { -1 }}
        data-tip={captions.peeling(word)}
        on.focus={@current = i}
      >
        <Tiles word={word}/>
      </li>
    }
  </ul>
  <Tooltips/>
}

view Tiles(word: Word) {
  for i, tile in tiles.of(word) key i {
    <span class="tile tile-{tile.kind.name}">{tile.letters}</span>
  }
}
