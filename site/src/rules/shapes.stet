// Goes through every possible hand quickly. Nothing in the game tells two high cards of one suit
// apart, or two low ones, so the 3,365,856 hands come in only 3,144 shapes.
import ./cards { Card, Suit, hand_size }

pub const possible_hands = 3_365_856

// ways_to_choose[n][k] is how many ways there are to choose k cards out of n.
const ways_to_choose: List<List<Int>> = [[1], [1, 1], [1, 2, 1], [1, 3, 3, 1], [1, 4, 6, 4, 1]]

// Visits each shape of hand that has none of the `excluded` cards. `visit` gets one hand of that
// shape, and how many hands have it.
pub fn visit_all(excluded: [Card], visit: fn([Card], Int)) {
  var piles = List<List<Card>>()
  for suit in Suit.all {
    left = cards.deck.filter(card => card.suit == suit and not excluded.has(card))
    piles.push(left.filter(card => card.rank.is_high))
    piles.push(left.filter(card => not card.rank.is_high))
  }

  var hand = List<Card>()
  complete(edit hand, piles, 1, visit)
}

// Fills the hand from the piles in every way, and leaves it as it was.
fn complete(edit hand: List<Card>, piles: [List<Card>], ways: Int, visit: fn([Card], Int)) {
  if hand.size == hand_size { return visit(hand, ways) }
  pile = piles.first() else return
  held = hand.size
  for taken in 0..=min(pile.size, hand_size - held) {
    if taken > 0 { hand.push(pile[taken - 1]) }
    complete(edit hand, piles[1..], ways * ways_to_choose[pile.size][taken], visit)
  }

  hand.truncate(held)
}
