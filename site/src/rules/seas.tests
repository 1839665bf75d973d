import ./helpers { pattern }

test "a mark flips when its roll is under its chance" {
  expect Sea.harbor.garble(pattern("..--"), [14, 15, 0, 99]) == pattern("-..-")
  expect Sea.breakers.garble(pattern("...."), [34, 34, 34, 1]) == pattern("--.-")
  expect Sea.fog.garble(pattern("-.-"), [44, 44, 45, 0]) == pattern("..-")
  expect Sea.rollers.garble(pattern("...."), [49, 94, 95, 5]) == pattern("--..")
}

test "likelihoods are as the forecasts say" {
  expect Sea.harbor.likelihood(pattern(".."), pattern(".-")) == 85 * 15 * 10_000
  expect Sea.breakers.likelihood(pattern("...."), pattern("----")) == 50 * 35 * 10 * 2
  expect Sea.fog.likelihood(pattern("--.."), pattern(".-.-")) == 45 * 55 * 98 * 2
  expect Sea.rollers.likelihood(pattern("...."), pattern("--..")) == 50 * 95 * 5 * 95
  expect Sea.gale.likelihood(pattern("-"), pattern(".")) == 30_000_000
  expect Sea.gale.likelihood(pattern("-"), pattern("--")) == 0
}

test "every pattern arrives as something" (sea: Sea, sent: Pattern) {
  expect patterns.all.sum(received => sea.likelihood(sent, received)) == certain
}

test "the radio garbles as often as the partner believes" {
  (sea, sent) = (Sea.all[each(0..5)], pattern("-..-"))
  var rng = random.new(1), arrivals = Map<Pattern, Int>()
  for _ in 0..20_000 {
    arrivals.get_or_insert(sea.garble(sent, roll_waves(edit rng)), 0) += 1
  }

  for received in patterns.all {
    expected = sea.likelihood(sent, received) * 20_000 / certain
    expect ((arrivals.get(received) else 0) - expected).abs() < 200
  }
}
