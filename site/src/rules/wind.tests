import ./samples { plain_track }

test "a gust is forecast for each hour from 8 pm to 5 am, and each is 2 kg stronger" {
  var due = List<(Int, Int, Int)>()
  for landed in 0..=72 {
    coming = plain_track().forecast(landed) else continue
    due.push((landed + coming.pieces_away, coming.gust.at, coming.gust.force))
  }

  gusts: List<(Int, Int, Int)> = [
    (12, 0, 4), (18, 1, 6), (24, 2, 8), (30, 3, 10), (36, 4, 12),
    (42, 3, 14), (48, 2, 16), (54, 1, 18), (60, 0, 20), (66, 2, 22),
  ]
  expect due == gusts.flat_map(gust => List.filled(6, gust))
  expect strongest_force == 22
  expect not has_dropped(65) and has_dropped(66)
}

test "the wind starts anywhere, and goes on to each other span about equally often" {
  var starts = List.filled(5, 0), moves = List.filled(25, 0)
  for seed in 0..1000 {
    spans = random_track(seed).spans
    starts[spans[0]] += 1
    for i in 1..10 { moves[spans[i - 1] * 5 + spans[i]] += 1 }
  }

  expect starts.all(count => 160 <= count <= 240)
  for i, count in moves {
    expect if i / 5 == i % 5 { count == 0 } else { 380 <= count <= 520 }
  }
}
