fn proposals(base: Str, piece: Piece) -> List<Text> {
  possible_layers(base, piece).filter_map(layer => layer.attach(base))
}

test "a suffix may change the end of a word" {
  expect proposals("HAPPY", :ness) == ["HAPPYNESS", "HAPPINESS"]
  expect proposals("LOVE", :ing) == ["LOVEING", "LOVING"]
  expect proposals("FORGET", :ing) == ["FORGETING", "FORGETTING"]
  expect proposals("USABLE", :ly).has("USABLY")
  expect proposals("USABLE", :ity).has("USABILITY")
}

test "other endings are left alone" {
  expect proposals("RELY", :ing) == ["RELYING"]
  expect proposals("CARE", :ful) == ["CAREFUL"]
  expect proposals("HAPPY", :un) == ["UNHAPPY"]
}

test "some pieces have several spellings" {
  expect proposals("PERSONAL", :in_).has("IMPERSONAL")
  expect proposals("POWER", :en).has("EMPOWER")
  expect proposals("SENSE", :able).has("SENSIBLE")
  expect proposals("IMAGINE", :ion).has("IMAGINATION")
}

test "peeling puts back the letters that were changed" {
  layer = Layer { piece: :ness, written: "NESS", removed: "Y", inserted: "I" }
  expect layer.peel("HAPPINESS") == "HAPPY"
  expect layer.peel("KINDNESS") is none
  expect layer.attach("KIND") is none
}

test "every proposed layer attaches, and peels off again" (base: Text, piece: Piece) {
  for layer in possible_layers(base, piece) {
    form = layer.attach(base) else panic("it didn't attach")
    expect layer.peel(form) == base
  }
}
