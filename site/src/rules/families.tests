fn joined(root: Str, base: Str, piece: Piece) -> Text? {
  family = built_in.first_where(it => it.root == root) else panic("no such family")
  (try family.join(base, piece)).1
}

test "a paragraph is a root and its forms" {
  expect parse("law\n  lawful\n  lawfully unlawful\n\njoy\n  enjoy\n") == [
    Family { root: "LAW", forms: ["LAWFUL", "LAWFULLY", "UNLAWFUL"] },
    Family { root: "JOY", forms: ["ENJOY"] },
  ]
  expect parse("").is_empty()
}

test "a form that's too long to score is refused" {
  expect parse("re\n  {"re".repeat(20)}").size == 1
  expect parse("re\n  {"re".repeat(20)}d") fails FormIsTooLong { root: "RE" }
}

test "the family picks the spelling" {
  expect joined("HAP", "HAPPY", :ness) == "HAPPINESS"
  expect joined("LOVE", "LOVE", :able) == "LOVABLE"
  expect joined("CHANGE", "CHANGE", :able) == "CHANGEABLE"
  expect joined("CONTROL", "CONTROL", :ed) == "CONTROLLED"
  expect joined("RESIST", "RESISTIBLE", :in_) == "IRRESISTIBLE"
  expect joined("HELP", "HELP", :un) is none
}

// This finds a form that's misspelled, on the wrong line, listed twice or impossible to build.
test "each line lists just what one more piece makes of the line above" {
  capitals = listing.upper_ascii()
  paragraphs = capitals.split_text("\n\n").list()
  expect paragraphs.size == built_in.size
  for i, family in built_in {
    lines = paragraphs[i].lines()
    expect lines.size == 4
    for depth in 1..4 {
      var made = List<Text>()
      for base in lines[depth - 1].words() {
        for piece in Piece.all {
          (_, form) = family.join(base, piece) else continue
          if not made.has(form) { made.push(form) }
        }
      }

      expect made.sorted().join(" ") == lines[depth].words().list().sorted().join(" ")
    }
  }
}

test "a piece never has two listed spellings on one word" {
  for family in built_in {
    for base in family.forms + [family.root] {
      for piece in Piece.all {
        forms = possible_layers(base, piece).filter_map(layer => layer.attach(base))
        expect forms.count(form => family.forms.has(form)) <= 1
      }
    }
  }
}
