import ./samples { built, line_of }
import ./word { Word }

// Everything that falls in many tries, on a line where the other four words are full.
fn pieces_for(last: Word) -> List<Text> {
  full = built("HAP", [:y, :un, :ly])
  wire = line_of([full, full, full, full, last])
  var rng = random.new(1), seen = List<Text>()
  for _ in 0..60 {
    piece = next_piece(wire, edit rng) else continue
    if not seen.has(piece.letters) { seen.push(piece.letters) }
  }

  seen.sorted()
}

test "a piece that leads only to a dead end doesn't fall while a better one could" {
  expect pieces_for(built("HELP", [])) == ["FUL"]
  expect pieces_for(built("HELP", [:ful])) == ["LY", "NESS", "UN"]
}

test "with only dead ends left, whatever fits falls" {
  expect pieces_for(built("HELP", [:less])) == ["LY", "NESS"]
}

test "nothing falls if nothing fits" { expect pieces_for(built("HELP", [:ing])).is_empty() }

test "a word with one way to grow gets as many pieces as a word with three" {
  full = built("HAP", [:y, :un, :ly])
  wire = line_of([full, built("LAW", []), full, built("HELP", [:ful]), full])
  var rng = random.new(1), for_law = 0
  for _ in 0..200 {
    if next_piece(wire, edit rng) == :ful { for_law += 1 }
  }

  expect 80 <= for_law <= 120
}
