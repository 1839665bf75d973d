// Goes through every possible hand quickly. Nothing in the game tells two high cards of one suit
// apart, or two low ones, so the 3,365,856 hands come in only 3,144 shapes.
import ./cards { Card, Hand, Suit, hand_size }

must not panic

pub const possible_hands = 3_365_856

pub type HandCount = Int where 0 <= it <= possible_hands

// One hand of some shape, and how many hands have that shape.
pub data Shape { example: Hand, hands: HandCount }

// The high cards of one suit, or its low ones.
type Pile = List<Card> where it.size <= 4

const full_piles: List<Pile> = Suit.all.flat_map(suit => {
  [true, false].map(
    is_high => cards.deck.filter(card => card.suit == suit and card.rank.is_high == is_high)
  )
})

// ways_to_choose[n][k] is how many ways there are to choose k cards out of n.
const ways_to_choose: List<List<Int>> = [[1], [1, 1], [1, 2, 1], [1, 3, 3, 1], [1, 4, 6, 4, 1]]

// Lists each shape of hand that has none of the `excluded` cards.
pub fn all_without(excluded: [Card]) -> List<Shape> {
  claim result.sum(shape => shape.hands) <= possible_hands
  claim every shape in result { shape.example.all_distinct(card => card) }

  piles: List<Pile> = full_piles.map(pile => pile.filter(card => not excluded.has(card)))
  var found = List<Shape>(), hand = List<Card>()
  proof sum_bounds(piles, pile => pile.size, 0, 4)
  proof at_most_possible(cards_in(piles))
  complete(edit found, edit hand, piles, 1)
  found
}

// Fills the hand from the piles in every way, and leaves it as it was.
fn complete(edit found: List<Shape>, edit hand: List<Card>, piles: [Pile], ways: Int) {
  require piles.size <= 8
  proved require hand.size <= hand_size and 0 <= ways <= 4.power(hand.size)
  proved require are_last_piles(piles) and is_drawn_from(hand, 8 - piles.size)
  proved require every shape in found { shape.example.all_distinct(card => card) }
  decreases piles.size
  claim hand == old hand
  claim every shape in found { shape.example.all_distinct(card => card) }

  // The new shapes stand for as many hands as there are ways to draw the missing cards.
  claim found.sum(shape => shape.hands)
    == (old found).sum(shape => shape.hands) + ways * choose(cards_in(piles), hand_size - hand.size)

  if hand.size == hand_size { return found.push(Shape { example: copy hand, hands: ways }) }
  pile = piles.first() else return
  held = hand.size
  for taken in 0..min(pile.size, hand_size - held) + 1 {
    invariant hand.size == held + max(taken - 1, 0) and hand[..held] == old hand
    invariant hand[held..] == pile[..max(taken - 1, 0)] and is_drawn_from(hand, 9 - piles.size)
    invariant found.sum(shape => shape.hands)
      == (old found).sum(shape => shape.hands)
        + ways * draws(pile.size, cards_in(piles[1..]), hand_size - held, taken)

    if taken > 0 { hand.push(pile[taken - 1]) }
    complete(edit found, edit hand, piles[1..], ways * ways_to_choose[pile.size][taken])
  }

  proof draws_add_up(pile.size, cards_in(piles[1..]), hand_size - held)
  hand.truncate(held)
}

// A card's position in `full_piles`.
spec fn pile_of(card: Card) -> Int { 2 * Int(card.suit) + Int(not card.rank.is_high) }

// Whether these are what's left of the last few of `full_piles`.
spec fn are_last_piles(piles: [Pile]) -> Bool {
  every at, pile in piles {
    pile.all_distinct(card => card) and every card in pile { pile_of(card) == 8 - piles.size + at }
  }
}

// Whether these are different cards, from the first few piles.
spec fn is_drawn_from(hand: [Card], piles: Int) -> Bool {
  hand.all_distinct(card => card) and every card in hand { pile_of(card) < piles }
}

spec fn cards_in(piles: [Pile]) -> Int { piles.sum(pile => pile.size) }

// How many ways there are to choose k cards out of n.
spec fn choose(n: Int, k: Int) -> Int {
  claim result >= 0

  if n <= 0 or k <= 0 { Int(k == 0) } else { choose(n - 1, k - 1) + choose(n - 1, k) }
}

// The ways to draw `wanted` cards, with fewer than `limit` from the pile and the others from the
// rest.
spec fn draws(pile: Int, rest: Int, wanted: Int, limit: Int) -> Int {
  if limit <= 0 { return 0 }
  draws(pile, rest, wanted, limit - 1) + choose(pile, limit - 1) * choose(rest, wanted - limit + 1)
}

proof fn draws_add_up(pile: Int, rest: Int, wanted: Int) {
  require 0 <= pile <= 4 and rest >= 0 and 0 <= wanted <= hand_size
  claim draws(pile, rest, wanted, min(pile, wanted) + 1) == choose(pile + rest, wanted) by {
    cases pile
    cases wanted
  }
}

proof fn at_most_possible(left: Int) {
  require 0 <= left <= 32
  claim choose(left, hand_size) <= possible_hands
}
