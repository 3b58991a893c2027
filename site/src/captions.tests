import ./rules/samples { built, line_of }

fn sample() -> Line {
  line_of([
    built("HELP", [:less]),
    built("HAP", [:y]),
    built("HAP", [:y, :un]),
    built("LUCK", [:y, :un, :ly]),
    built("LAW", []),
  ])
}

test "a landing says what it made" {
  expect landing(sample(), 1, :un) == "UN + HAPPY = UNHAPPY."
  expect landing(sample(), 0, :ly).starts_with("HELPLESS + LY = HELPLESSLY. That’s a dead end")
  expect landing(sample(), 2, :ly).starts_with("UNHAPPY + LY = UNHAPPILY. Knock it off")
}

test "a misfit names a word that it would have helped, and not a dead end" {
  expect landing(sample(), 4, :ly)
    == "LAW + LY isn’t listed, so the piece froze to the wire. It would have fit HAPPY."
  expect landing(sample(), 3, :ly).starts_with("UNLUCKILY is full, so")
}

test "a misfit names a dead end if that's all that it would have fit" {
  bare = built("LAW", [])
  expect landing(line_of([bare, bare, built("HELP", [:less]), bare, bare]), 0, :ness)
    == "LAW + NESS isn’t listed, so the piece froze to the wire. It would have fit HELPLESS."
}

test "the crew's caption names the word that it took" {
  expect knock(sample(), 2, :crew) == "The crew took down UNHAPPY."
}

test "a word that's knocked off is peeled back to its root" {
  expect knock(sample(), 3, :shed([3], 450)) == "UNLUCKILY → UNLUCKY → LUCKY → LUCK."
}
