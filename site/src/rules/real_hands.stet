// A proof that going through `tallies` is as good as going through every hand that can be dealt.
part of extents

// The build tests this, and proofs can then rely on it.
type AllTallies = List<Tally> where it == tallies and are_all_dealt(it) and leave_none_out(it)

const tested_tallies: AllTallies = tallies

fn can_be_dealt(hand: Hand) -> Bool {
  claim result == hand.all_distinct(card => card)

  for at, card in hand {
    if hand[..at].has(card) { return false }
  }

  true
}

fn are_all_dealt(listed: [Tally]) -> Bool {
  listed == examples.map(hand => Tally.of(hand)) and examples.all(hand => can_be_dealt(hand))
}

const card_counts: List<CardCount> = [0, 1, 2, 3, 4, 5, 6, 7]

fn leave_none_out(listed: [Tally]) -> Bool {
  card_counts.all(spades => card_counts.all(hearts => card_counts.all(clubs => {
    card_counts.all(high => has_if_possible(listed, spades, hearts, clubs, high))
  })))
}

fn has_if_possible(
  listed: [Tally],
  spades: CardCount,
  hearts: CardCount,
  clubs: CardCount,
  high: CardCount,
) -> Bool {
  (diamonds, low) = (7 - spades - hearts - clubs, 7 - high)

  // A suit has only four high cards, and four low ones.
  most = min(spades, 4) + min(hearts, 4) + min(clubs, 4) + min(diamonds, 4)
  if diamonds < 0 or high > most or low > most { return true }
  listed.any(
    tally => tally.count(:spades) == spades
      and tally.count(:hearts) == hearts
      and tally.count(:clubs) == clubs
      and tally.count(:diamonds) == diamonds
      and tally.count(:high) == high
      and tally.count(:low) == low
  )
}

pub proof fn some_real_hand_fits(description: Description) {
  claim fits_some_hand(description)
    == any hand: Hand { can_be_dealt(hand) and Tally.of(hand).fits(description) }

  all_hands_are_listed()
  prove are_all_dealt(tested_tallies)
  if tallies.find_where(tally => tally.fits(description)) is some(at) {
    prove can_be_dealt(examples[at]) and Tally.of(examples[at]) == tallies[at]
  }
}

pub proof fn same_real_hands_fit(one: Description, other: Description) {
  claim fit_same_hands(one, other) == every hand: Hand {
    if can_be_dealt(hand) { Tally.of(hand).fits(one) == Tally.of(hand).fits(other) }
  }

  all_hands_are_listed()
  prove are_all_dealt(tested_tallies)
  if tallies.find_where(tally => tally.fits(one) != tally.fits(other)) is some(at) {
    prove can_be_dealt(examples[at]) and Tally.of(examples[at]) == tallies[at]
  }
}

proof fn all_hands_are_listed() {
  claim every hand: Hand {
    if can_be_dealt(hand) { tallies.has(Tally.of(hand)) }
  } by {
    is_listed(hand)
  }
}

proof fn is_listed(hand: Hand) {
  require can_be_dealt(hand)
  claim tallies.has(Tally.of(hand))

  spec tally = Tally.of(hand)

  // The limits that `has_if_possible` goes by hold of both high cards and low ones.
  prove every suit: Suit {
    in_pile(hand, suit, true) <= 4 and in_pile(hand, suit, false) <= 4
  } by {
    pile_has_four(hand, suit, true)
    pile_has_four(hand, suit, false)
  }

  piles_add_up(hand)
  prove leave_none_out(tested_tallies)
  none_is_left_out(
    tallies,
    tally.count(:spades),
    tally.count(:hearts),
    tally.count(:clubs),
    tally.count(:high),
  )
}

proof fn none_is_left_out(
  listed: [Tally],
  spades: CardCount,
  hearts: CardCount,
  clubs: CardCount,
  high: CardCount,
) {
  require leave_none_out(listed)
  claim has_if_possible(listed, spades, hearts, clubs, high)

  prove card_counts[spades] == spades and card_counts[hearts] == hearts
  prove card_counts[clubs] == clubs and card_counts[high] == high
}

spec fn in_pile(hand: [Card], suit: Suit, is_high: Bool) -> Int {
  hand.count(card => card.suit == suit and card.rank.is_high == is_high)
}

spec fn in_suit(hand: [Card], suit: Suit) -> Int {
  in_pile(hand, suit, true) + in_pile(hand, suit, false)
}

spec fn at_height(hand: [Card], is_high: Bool) -> Int {
  in_pile(hand, :spades, is_high)
    + in_pile(hand, :hearts, is_high)
    + in_pile(hand, :clubs, is_high)
    + in_pile(hand, :diamonds, is_high)
}

proof fn piles_add_up(hand: [Card]) {
  claim Group.spades.count_in(hand) == in_suit(hand, :spades)
  claim Group.hearts.count_in(hand) == in_suit(hand, :hearts)
  claim Group.clubs.count_in(hand) == in_suit(hand, :clubs)
  claim Group.diamonds.count_in(hand) == in_suit(hand, :diamonds)
  claim Group.high.count_in(hand) == at_height(hand, true)
  claim Group.low.count_in(hand) == at_height(hand, false)

  if hand.size > 0 { piles_add_up(hand[1..]) }
}

proof fn pile_has_four(hand: Hand, suit: Suit, is_high: Bool) {
  require can_be_dealt(hand)
  claim in_pile(hand, suit, is_high) <= 4

  spec pile = hand.filter(card => card.suit == suit and card.rank.is_high == is_high)
  spec first = if is_high { 0 } else { 4 }
  pigeonhole_in_range(pile, card => Int(card.rank), first, first + 4)
}
