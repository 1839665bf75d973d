import random
import ./helpers { calm, flipping, hearts_deal, hearts_round, pattern, random_book }
import ./model { Holding, Model }

test "a clear signal finds the fit, and costs nothing" {
  round = hearts_round(calm)
  expect round.deal == hearts_deal() and not round.is_garbled()
  expect (round.decision.wager.title(), round.points(), round.cost()) == ("7+ hearts", 80, 0)
}

test "a mix-up costs what being understood would have won, as well as what was lost" {
  round = hearts_round(flipping([:second]))
  expect (round.sent, round.received) == (pattern(".-"), pattern(".."))
  expect round.read_as() == :long_spades
  expect (round.points(), round.cost()) == (-20, 100)
}

test "doubling doubles the points, and leaves the wager alone" {
  waves = flipping([:second])
  (plain, doubled) = (hearts_round(waves), hearts_round(waves, is_doubled: true))
  expect doubled.decision == plain.decision
  expect (doubled.points(), doubled.cost()) == (-40, 200)
}

test "a round reads back exactly as it was saved" (seed: u32, sea: Sea, call: Call) {
  var rng = random.new(seed)
  deal = Deal.shuffled(edit rng)
  round = play(deal, Codebook.starter(), sea, call, seas.roll_waves(edit rng))
  expect json.try_decode<Round>(json.encode(round)) == round
}

test "any line's cost goes by what the plain model wagers when it's told that line" (
  seed: u32,
  sea: Sea,
) {
  set_time_limit(120s)
  var rng = random.new(seed)
  deal = Deal.shuffled(edit rng)
  book = random_book(edit rng)
  at = rng.below(book.lines.size)
  round = play(deal, book, sea, Call { line: book.lines[at] }, seas.roll_waves(edit rng))
  expect round.understood_wager == Model(book).rows(Holding.of(deal.partners))[at].wager_if_told()
}
