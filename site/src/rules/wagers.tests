import ./helpers { hand }

test "a bet pays its prize from its count up, and otherwise loses 20" {
  // Between them, these have 7 hearts, 4 clubs and 8 low cards.
  deal = Deal { yours: hand("As Jh 10h 9h 8c 7c 7d"), partners: hand("Ks Ah Kh Qh 10c 9c 8h") }
  expect bets_on(:hearts).map(bet => Wager.bet(bet).points(deal)) == [20, 40, 80]
  expect bets_on(:clubs).map(bet => Wager.bet(bet).points(deal)) == [-20, -20, -20]
  expect bets_on(:low).map(bet => Wager.bet(bet).points(deal)) == [10, -20, -20]
  expect Wager.pass.points(deal) == 0
}
