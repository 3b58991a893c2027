// Every form that the game accepts, and which of them the player has built.
import fields
import extra/data_table { column }
import widgets/dialog { Dialog }
import ../controls
import ../records
import ../rules/families
import ../rules/word { Word, every_form }
import ../session

data Entry { word: Text, recipe: Text, layers: Int, built: Text }
Entry is fields.Fields

fn entry_for(word: Word, is_built: Bool) -> Entry {
  var recipe = word.family.root
  for piece in word.pieces() { recipe = piece.sum_with(recipe) }
  Entry {
    word: word.spelling,
    recipe,
    layers: word.layers.size,
    built: if is_built { "Yes" } else { "Not yet" },
  }
}

pub view WordBook() {
  live words = families.built_in.flat_map(family => every_form(family))
  live entries = @words.map(word => entry_for(word, records.built.has(word.spelling)))
  live columns = [
    column("word", "Word", cell_class: "book-word"),
    column("recipe", "Made of"),
    column("layers", "Layers", filter: true, numeric: true, searchable: false),
    column("built", "Built", filter: true, searchable: false),
  ]
  live book = data_table.table(@entries, entry => entry.word, @columns, default_sort: "word")

  built_count = @entries.count(entry => records.built.has(entry.word))

  <Dialog
    class="roomy book"
    aria-label="The listed words"
    on.close={session.close_sheet()}
    on.keydown={controls.press_key_in_dialog(event)}
  >
    <div class="row">
      <h2>"Word book"</h2>
      <button class="end" on.click={session.close_sheet()}>"Close"</button>
    </div>
    <p class="tally">
      "You’ve built {built_count.with_commas()} of the {@entries.size.with_commas()} listed words."
    </p>
    <data_table.DataTable table={@book} label="Words"/>
  </Dialog>
}
