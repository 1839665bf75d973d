// The 32-card deck, and the groups of cards that descriptions and wagers count.
import json { Json }
import random { Rng }

pub const hand_size = 7

// The colors alternate, so that a sorted hand is easy to read.
pub type Suit = spades | hearts | clubs | diamonds

pub table Rank | label: Str | is_high: Bool {
  ace          | "A"        | true
  king         | "K"        | true
  queen        | "Q"        | true
  jack         | "J"        | true
  ten          | "10"       | false
  nine         | "9"        | false
  eight        | "8"        | false
  seven        | "7"        | false
}

pub data Card { suit: Suit, rank: Rank }
pub type Hand = List<Card> where it.size == hand_size
pub data Deal { yours: Hand, partners: Hand }

pub table Group | noun: Str {
  spades        | "spades"
  hearts        | "hearts"
  clubs         | "clubs"
  diamonds      | "diamonds"
  high          | "high cards"
  low           | "low cards"
}

pub Suit is Json
pub Rank is Json
pub Card is Json
pub Deal is Json
pub Group is Json

pub const deck: List<Card> = Suit.all.flat_map(suit => Rank.all.map(rank => Card { suit, rank }))

pub fn Suit.symbol(self) -> Str {
  match self {
    :spades => "♠"
    :hearts => "♥"
    :clubs => "♣"
    :diamonds => "♦"
  }
}

pub fn Card.title(self) -> Text { "{@rank.name} of {@suit.name}" }

pub fn Group.has(self, card: Card) -> Bool {
  match self {
    :spades => card.suit == :spades
    :hearts => card.suit == :hearts
    :clubs => card.suit == :clubs
    :diamonds => card.suit == :diamonds
    :high => card.rank.is_high
    :low => not card.rank.is_high
  }
}

pub fn Group.count_in(self, cards: [Card]) -> Int {
  claim 0 <= result <= cards.size

  cards.count(card => @has(card))
}

// How many of a group the two hands hold between them.
pub fn Deal.combined(self, group: Group) -> Int {
  group.count_in(@yours) + group.count_in(@partners)
}

pub fn Deal.shuffled(edit rng: Rng) -> Deal {
  // No card is dealt twice.
  claim (result.yours + result.partners).all_distinct(card => card)

  var cards = copy deck
  rng.shuffle(edit cards)
  proof permutation_distinct(cards, deck, card => card)
  prove cards[..2 * hand_size] == cards[..hand_size] + cards[hand_size..2 * hand_size]
  deal = Deal {
    yours: arranged(cards[..hand_size]),
    partners: arranged(cards[hand_size..2 * hand_size]),
  }

  proof permutation_distinct(deal.yours + deal.partners, cards[..2 * hand_size], card => card)
  deal
}

fn arranged(cards: [Card]) -> List<Card> {
  claim result.size == cards.size and is_permutation(result, cards)

  cards.sorted_by(card => (Int(card.suit), Int(card.rank)))
}
