import random
import ./helpers { as_own, big_hearts, random_own, written }
import ./model

test "no hand fits what the deck or a hand of seven rules out" {
  expect fits_some_hand(written("A", "spades:4-7,high:7-7"))
  for text in ["spades:5-7,high:7-7", "black:4-7,red:4-7", "spades:0-1,clubs:0-1,black:3-7"] {
    expect not fits_some_hand(written("A", text))
  }
}

test "two wordings are the same if the same hands fit them" {
  expect fit_same_hands(written("A", "low:0-2"), :mostly_high)
  expect fit_same_hands(written("A", "hearts:0-7"), :anything)
  expect fit_same_hands(written("A", "hearts:3-7,low:0-2"), big_hearts)
  expect fit_same_hands(written("A", "spades:1-2,hearts:1-2,clubs:1-2,diamonds:1-2"), :balanced)

  // Only four spades are high, so five of them include a low card, but needn't include two.
  expect fit_same_hands(written("A", "spades:5-7"), written("B", "spades:5-7,low:1-7"))
  expect not fit_same_hands(written("A", "spades:5-7"), written("A", "spades:5-7,low:2-7"))
}

// So every code that an earlier version saved keeps to the rules of a Codebook.
test "each of the twenty fits some hand, and no two fit the same hands" {
  expect Set.of(descriptions.presets).size == 20
  for one in descriptions.presets {
    expect fits_some_hand(one)
    expect descriptions.presets.filter(other => fit_same_hands(one, other)) == [one]
  }
}

test "the plain model agrees on whether any hand fits, and whether two fit the same hands" (
  seed: u32,
) {
  var rng = random.new(seed)
  one = random_own(edit rng)
  own = as_own(one)

  // Leaving out a condition often changes nothing.
  other = Description.own(descriptions.Own("B", own.conditions[min(own.conditions.size, 1)..]))
  expect fits_some_hand(one) == model.holdings.any(held => held.fits(one))
  expect fit_same_hands(one, other)
    == model.holdings.all(held => held.fits(one) == held.fits(other))
}

test "as many hands fit as the plain model finds, and the example is one of them" (seed: u32) {
  var rng = random.new(seed)
  description = random_own(edit rng)
  census = Census.of(description)
  expect census.hands == model.all_hands().filter(it => it.0.fits(description)).sum(it => it.1)
  expect (census.example is none) == (census.hands == 0)
  if census.example is some(hand) {
    expect Set.of(hand).size == 7 and model.Holding.of(hand).fits(description)
  }
}
