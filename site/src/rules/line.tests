import ./samples { built, line_of }

test "a piece weighs the same whether it fits or freezes loose" {
  var span = Span { word: built("HELP", []) }
  expect span.load() == 0
  expect span.receive(:ful)
  expect not span.receive(:ment)
  expect span.word.spelling == "HELPFUL" and span.loose == [:ment]
  expect span.load() == 6 + 8
}

test "a span bears its own load and half of each neighbor's, and the ends don't wrap round" {
  bare = built("LAW", [])
  wire =
    line_of([built("HAP", [:y, :ness]), built("HELP", [:ful]), built("ACT", [:re]), bare, bare])
  expect positions().map(at => wire.spans[at].load()) == [10, 6, 4, 0, 0]
  expect positions().map(at => wire.strain(at)) == [13, 13, 7, 2, 0]
}

test "a row of full words ends at the first word that isn't full" {
  full = built("HAP", [:y, :un, :ly])
  wire = line_of([full, built("HAP", [:y, :un]), full, full, full])
  expect wire.full_row(0) == [0]
  expect wire.full_row(1).is_empty()
  expect wire.full_row(each(2, 3, 4)) == [2, 3, 4]
}
