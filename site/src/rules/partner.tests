import random
import ./cards { Card, Deal }
import ./helpers { book_of, hand, pattern, random_book }
import ./model { Holding, Model }

test "the partner raises the suit that it hears about, and passes if the marks make no sense" {
  (own, book) = (hand("Ks Ah Qh 9h 7h Jc 8d"), Codebook.starter())
  fit = decide(own, book, :harbor, pattern(".-"))
  expect fit.wager.title() == "7+ hearts" and fit.readings[0].description == :long_hearts
  baffled = decide(hand("As 7s Ah 7h Ac 7c 8d"), book, :harbor, pattern("-"))
  expect baffled == Decision { wager: :pass, readings: [] }
}

test "a pattern that's alone at its length is never in doubt" (sea: Sea) {
  var book = Codebook.starter()
  book.assign(:mostly_low, pattern("."))
  decision = decide(hand("As 7s 8h 7h 9c 7c Ad"), book, sea, pattern("-"))
  expect decision.readings == [Reading { description: :mostly_low, percent: 100 }]
  expect decision.wager.title() == "10+ low cards"
}

test "the partner's own cards can overrule the marks" {
  decision = decide(hand("Ah Kh Qh 10h 9h 8h 7c"), Codebook.starter(), :harbor, pattern(".-"))
  expect not decision.readings.any(reading => reading.description == :long_hearts)
}

fn visit_hands(edit held: List<Card>, left: [Card], visit: fn([Card])) {
  if held.size == 7 { return visit(held) }
  for at, card in left {
    held.push(card)
    visit_hands(edit held, left[at + 1..], visit)
    _ = held.pop()
  }
}

test "the partner's sums match dealing out all 480,700 hands one by one" {
  set_time_limit(120s)
  (own, book, received) = (hand("Ks Ah Qh 9h Jc 8d 7d"), Codebook.starter(), pattern(".-"))
  var totals = List.filled(wagers.bets.size, 0), held = List<Card>()
  visit_hands(edit held, cards.deck.filter(card => not own.has(card)), yours => {
    sent = book.lines[book.first_fit(Tally.of(yours))].pattern
    likelihood = Sea.fog.likelihood(sent, received)
    if likelihood == 0 { return }
    deal = Deal { yours: copy yours, partners: own }
    for at, bet in wagers.bets { totals[at] += likelihood * Wager.bet(bet).points(deal) }
  })

  expect Outlook(own, book).hear(:fog, received).points == totals
  best = totals.find(totals.max() else 0) else panic("there are no bets")
  expect decide(own, book, :fog, received).wager == :bet(wagers.bets[best])
}

// Tries all thirty signals in all five seas.
fn expect_as_modeled(own: Hand, book: Codebook) {
  (outlook, rows) = (Outlook(own, book), Model(book).rows(Holding.of(own)))
  for sea in Sea.all {
    for received in patterns.all {
      belief = outlook.hear(sea, received)
      expect belief.points == model.totals(rows, sea, received)
      expect belief.readings(book) == model.decision(rows, sea, received).readings
    }

    for line in book.lines[..min(book.lines.size, 2)] {
      expect decide(own, book, sea, line.pattern) == model.decision(rows, sea, line.pattern)
    }
  }
}

test "the partner agrees with the plain model on any hand and codebook" (seed: u32) {
  set_time_limit(120s)
  var rng = random.new(seed)
  deal = Deal.shuffled(edit rng)
  expect_as_modeled(deal.partners, random_book(edit rng))
}

test "the partner agrees with the plain model on lopsided hands, with one line or all twenty" {
  own = hand(each("Ah Kh Qh Jh 10h 9h 8h", "As Ks Qs Js Ad Kd Qd", "10c 9c 8c 7c 9d 8d 7d"))
  var book = book_of("anything=.")
  expect_as_modeled(own, book)
  for description in descriptions.presets { book.add(description) }
  expect_as_modeled(own, book)
}

test "a line that only six hands would send is still heard" {
  // That takes the four low spades, the jack of hearts, and two of the four high diamonds.
  own = hand("As Ks Qs Js Ah Kh Qh")
  book = book_of("mostly_low=.. mostly_black=.- no_hearts=-- very_long_spades=. anything=-.")
  expect Outlook(own, book).prospects[3].hands == 6
  decision = decide(own, book, :gale, pattern("-"))
  expect decision.readings == [Reading { description: :very_long_spades, percent: 100 }]
  expect decision.wager.title() == "7+ spades"
  expect_as_modeled(own, book)
}
