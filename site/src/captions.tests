import ./rules/samples { before_four_am, before_two_am, built, line_of }

fn sample() -> Line {
  line_of([
    built("HELP", [:less]),
    built("HAP", [:y]),
    built("HAP", [:y, :un]),
    built("LUCK", [:y, :un, :ly]),
    built("LAW", []),
  ])
}

test "a landing says what it made" {
  expect landing(sample(), 1, :un) == "UN + HAPPY = UNHAPPY."
  expect landing(sample(), 0, :ly).starts_with("HELPLESS + LY = HELPLESSLY. That’s a dead end")
  expect landing(sample(), 2, :ly).starts_with("UNHAPPY + LY = UNHAPPILY. Knock it off")
}

test "a misfit names a word that it would have helped, and not a dead end" {
  expect landing(sample(), 4, :ly)
    == "LAW + LY isn’t listed, so the piece froze to the wire. It would have fit HAPPY."
  expect landing(sample(), 3, :ly).starts_with("UNLUCKILY is full, so")
}

test "a misfit names a dead end if that's all that it would have fit" {
  bare = built("LAW", [])
  expect landing(line_of([bare, bare, built("HELP", [:less]), bare, bare]), 0, :ness)
    == "LAW + NESS isn’t listed, so the piece froze to the wire. It would have fit HELPLESS."
}

test "the crew's caption names the word that it took" {
  expect knock(sample(), 2, :crew) == "The crew took down UNHAPPY."
}

test "a word that's knocked off is peeled back to its root" {
  expect knock(sample(), 3, :shed([3], 450)) == "UNLUCKILY → UNLUCKY → LUCKY → LUCK."
}

test "a gust says what it scored, and the report adds that up" {
  var night = before_two_am(:re)
  strike = night.land(3)?.strike else panic("no gust struck")
  expect gust(strike) == "The 16 kg gust blew the loose ice off, and scored 640."
  expect gust(Strike { ..strike, blown: [], points: 1320 }) == "The 16 kg gust scored 1,320."
  expect gust_tally(night) == "You rode out 1 gust, for 640 points."
}

test "a gust that snaps the wire has its ice and its wind given apart" {
  var struck = before_two_am(:dis), beside = before_four_am()
  _ = struck.land(3)
  _ = beside.land(2)
  expect lull(struck)
    == "At 2:00 am the span that held UNFAITHFUL gave way in a gust, under 22 kg of ice and 16 kg of wind. It could bear 36."
  expect lull(beside)
    == "At 4:00 am the span that held UNLAWFULNESS gave way in a gust, under 23 kg of ice and 10 kg of wind. It could bear 32."
  expect gust_tally(struck) == "No gust was ridden out." and outlook(struck) is none
}
