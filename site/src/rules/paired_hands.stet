// A proof that a copy fits as many hands as its original, by pairing their hands off.
part of copies

// Trading suits turns each real hand into a real hand, and trading again turns it back. The copy
// fits the one just when the original fits the other.
pub proof fn copy_fits_as_many_hands(original: Own, from: Suit, at: Int, hand: Hand) {
  require original.only_suit() == from and 0 <= at < 3

  spec to = other_suits(from)[at]
  spec paired = traded(hand, from, to)
  claim traded(paired, from, to) == hand
  claim paired.all_distinct(card => card) == hand.all_distinct(card => card)
  claim Tally.of(paired).fits(:own(copies_of(original)[at])) == Tally.of(hand).fits(:own(original))

  prove copies_of(original)[at] == copy_for(original, from, to)

  // Each of the copy's conditions counts as many cards as the one that it came from.
  counts_follow(hand, from, to)
  prove every it in original.conditions {
    counterpart(it.count, from, to).held_in(Tally.of(paired)) == it.count.held_in(Tally.of(hand))
  }
}

proof fn counts_follow(hand: Hand, from: Suit, to: Suit) {
  require from != to

  spec before = Tally.of(hand)
  spec after = Tally.of(traded(hand, from, to))
  claim every suit: Suit {
    count_of(traded_suit(suit, from, to)).held_in(after) == count_of(suit).held_in(before)
  } by {
    suit_follows(hand, from, to, suit)
    tally_counts_suit(hand, suit)
    tally_counts_suit(traded(hand, from, to), traded_suit(suit, from, to))
  }

  claim after.count(:high) == before.count(:high) and after.count(:low) == before.count(:low)
}

proof fn suit_follows(hand: Hand, from: Suit, to: Suit, suit: Suit) {
  require from != to
  claim held_of(traded(hand, from, to), traded_suit(suit, from, to)) == held_of(hand, suit)
}

proof fn tally_counts_suit(hand: Hand, suit: Suit) {
  claim count_of(suit).held_in(Tally.of(hand)) == held_of(hand, suit)
}

spec fn held_of(hand: [Card], suit: Suit) -> Int { hand.count(card => card.suit == suit) }

fn traded(hand: Hand, from: Suit, to: Suit) -> Hand {
  hand.map(card => Card { ..card, suit: traded_suit(card.suit, from, to) })
}

// `from` and `to` trade places, and so do the other two suits.
fn traded_suit(suit: Suit, from: Suit, to: Suit) -> Suit {
  if suit == from { return to }
  if suit == to { return from }
  Suit.all.first_where(other => other != suit and other != from and other != to) else suit
}
