import ./helpers { pattern }

test "a mark flips when its roll is under its chance" {
  expect Sea.harbor.garble(pattern("..--"), [14, 15, 0, 99]) == pattern("-..-")
  expect Sea.breakers.garble(pattern("...."), [34, 34, 34, 1]) == pattern("--.-")
  expect Sea.fog.garble(pattern("-.-"), [44, 44, 45, 0]) == pattern("..-")
  expect Sea.rollers.garble(pattern("...."), [49, 94, 95, 5]) == pattern("--..")
}

test "likelihoods are as the forecasts say" {
  expect Sea.harbor.likelihood(pattern(".."), pattern(".-")) == 85 * 15 * 10_000
  expect Sea.breakers.likelihood(pattern("...."), pattern("----")) == 50 * 35 * 10 * 2
  expect Sea.fog.likelihood(pattern("--.."), pattern(".-.-")) == 45 * 55 * 98 * 2
  expect Sea.rollers.likelihood(pattern("...."), pattern("--..")) == 50 * 95 * 5 * 95
  expect Sea.gale.likelihood(pattern("-"), pattern(".")) == 30_000_000
  expect Sea.gale.likelihood(pattern("-"), pattern("--")) == 0
}

// The forecasts are prose, so this ties their figures to the table that the radio goes by.
test "each forecast states its sea's chances" {
  expect forecast(:harbor).contains("a {flip_chance(:harbor, 0, :dot, false)}% chance")
  expect forecast(:gale).contains("a {flip_chance(:gale, 0, :dot, false)}% chance")
  surf = List.filled_by(4, at => flip_chance(:breakers, at, :dot, false))
  expect forecast(:breakers).contains("flip {surf[0]}%, {surf[1]}%, {surf[2]}% and {surf[3]}%")
  expect forecast(:fog).contains("to a dot {flip_chance(:fog, 0, :dash, false)}%")
  expect forecast(:fog).contains("into a dash only {flip_chance(:fog, 0, :dot, false)}%")
  expect forecast(:rollers).contains("half the time")
    and flip_chance(:rollers, 0, :dot, false) == 50
  expect forecast(:rollers).contains("before it {flip_chance(:rollers, 1, :dot, true)}%")
  expect forecast(:rollers).contains("before it {100 - flip_chance(:rollers, 1, :dot, false)}%")
}

test "each mark's roll takes every value from 0 to 99 about as often" {
  var rng = random.new(1), seen = List.filled(4, List.filled(100, 0))
  for _ in 0..100_000 {
    for at, roll in roll_waves(edit rng) { seen[at][roll] += 1 }
  }

  expect seen.all(counts => counts.all(count => (count - 1_000).abs() < 140))
}

test "every pattern arrives as something" (sea: Sea, sent: Pattern) {
  expect patterns.all.sum(received => sea.likelihood(sent, received)) == certain
}

test "the radio garbles as often as the partner believes" {
  (sea, sent) = (Sea.all[each(0..5)], pattern("-..-"))
  var rng = random.new(1), arrivals = Map<Pattern, Int>()
  for _ in 0..20_000 {
    arrivals.get_or_insert(sea.garble(sent, roll_waves(edit rng)), 0) += 1
  }

  for received in patterns.all {
    expected = sea.likelihood(sent, received) * 20_000 / certain
    expect ((arrivals.get(received) else 0) - expected).abs() < 200
  }
}
