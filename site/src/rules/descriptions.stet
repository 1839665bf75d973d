// What a signal can say about a hand.
import json { Json }
import ./cards { Group, Hand, Suit, hand_size }
import ./conditions { Conditions, count_of }

must not panic

pub type Description =
  | long_spades
  | long_hearts
  | long_clubs
  | long_diamonds
  | very_long_spades
  | very_long_hearts
  | very_long_clubs
  | very_long_diamonds
  | no_spades
  | no_hearts
  | no_clubs
  | no_diamonds
  | mostly_high
  | mostly_low
  | nearly_all_high
  | nearly_all_low
  | mostly_black
  | mostly_red
  | balanced
  | anything
  | own(Own)

// One that the player wrote. A hand fits it by meeting all its conditions.
pub type Own { pub readonly name: Text, pub readonly conditions: Conditions }

pub Description is Json
pub Own is Json

// The twenty that come with the game.
pub const presets: List<Description> = [
  :long_spades, :long_hearts, :long_clubs, :long_diamonds, :very_long_spades, :very_long_hearts,
  :very_long_clubs, :very_long_diamonds, :no_spades, :no_hearts, :no_clubs, :no_diamonds,
  :mostly_high, :mostly_low, :nearly_all_high, :nearly_all_low, :mostly_black, :mostly_red,
  :balanced, :anything,
]

pub fn Own.new(name: Str, entered: Conditions) -> Own {
  Own { name, conditions: conditions.tidied(entered) }
}

// The suit that it has a condition on, if there's exactly one.
pub fn Own.only_suit(self) -> Suit? {
  claim every suit: Suit {
    (result == suit) == every other: Suit {
      @conditions.any(it => it.count == count_of(other)) == (other == suit)
    }
  }

  [suit] =
    Suit.all.filter(suit => @conditions.any(it => it.count == count_of(suit))) else return none
  suit
}

fn Own.meaning(self) -> Text {
  if @conditions.is_empty() { return "any hand" }
  @conditions.map(condition => condition.meaning()).join(", ")
}

pub fn Description.title(self) -> Text { title_and_meaning(self).0 }
pub fn Description.meaning(self) -> Text { title_and_meaning(self).1 }

fn title_and_meaning(description: Description) -> (Text, Text) {
  match description {
    :long_spades => ("Long in spades", "3 or more spades")
    :long_hearts => ("Long in hearts", "3 or more hearts")
    :long_clubs => ("Long in clubs", "3 or more clubs")
    :long_diamonds => ("Long in diamonds", "3 or more diamonds")
    :very_long_spades => ("Very long in spades", "4 or more spades")
    :very_long_hearts => ("Very long in hearts", "4 or more hearts")
    :very_long_clubs => ("Very long in clubs", "4 or more clubs")
    :very_long_diamonds => ("Very long in diamonds", "4 or more diamonds")
    :no_spades => ("Void in spades", "no spades")
    :no_hearts => ("Void in hearts", "no hearts")
    :no_clubs => ("Void in clubs", "no clubs")
    :no_diamonds => ("Void in diamonds", "no diamonds")
    :mostly_high => ("Mostly high", "5 or more of J, Q, K, A")
    :mostly_low => ("Mostly low", "5 or more of 7, 8, 9, 10")
    :nearly_all_high => ("Nearly all high", "6 or more of J, Q, K, A")
    :nearly_all_low => ("Nearly all low", "6 or more of 7, 8, 9, 10")
    :mostly_black => ("Mostly black", "5 or more black cards")
    :mostly_red => ("Mostly red", "5 or more red cards")
    :balanced => ("Balanced", "at most 2 of each suit")
    :anything => ("Anything else", "no line above fits")
    :own(own) => (own.name, own.meaning())
  }
}

pub type CardCount = Int where 0 <= it <= hand_size

// How many cards of each group a hand holds, in the order of `Group.all`.
pub type Tally { counts: [CardCount; 6] }
  claim @counts[0] + @counts[1] + @counts[2] + @counts[3] == hand_size

pub fn Tally.of(hand: Hand) -> Tally {
  claim every group: Group { result.count(group) == hand.count(card => group.has(card)) }

  var counts: [CardCount; 6] = [0; 6]
  for at, card in hand {
    invariant every count in counts { count <= at }
    invariant counts[0] + counts[1] + counts[2] + counts[3] == at
    invariant every group: Group {
      counts[Int(group)] == hand[..at].count(held => group.has(held))
    }

    counts[Int(card.suit)] += 1
    counts[Int(if card.rank.is_high { Group.high } else { Group.low })] += 1
  }

  Tally { counts }
}

pub fn Tally.count(self, group: Group) -> CardCount { @counts[Int(group)] }

pub fn Tally.fits(self, description: Description) -> Bool {
  match description {
    :long_spades => @count(:spades) >= 3
    :long_hearts => @count(:hearts) >= 3
    :long_clubs => @count(:clubs) >= 3
    :long_diamonds => @count(:diamonds) >= 3
    :very_long_spades => @count(:spades) >= 4
    :very_long_hearts => @count(:hearts) >= 4
    :very_long_clubs => @count(:clubs) >= 4
    :very_long_diamonds => @count(:diamonds) >= 4
    :no_spades => @count(:spades) == 0
    :no_hearts => @count(:hearts) == 0
    :no_clubs => @count(:clubs) == 0
    :no_diamonds => @count(:diamonds) == 0
    :mostly_high => @count(:high) >= 5
    :mostly_low => @count(:low) >= 5
    :nearly_all_high => @count(:high) >= 6
    :nearly_all_low => @count(:low) >= 6
    :mostly_black => @count(:spades) + @count(:clubs) >= 5
    :mostly_red => @count(:hearts) + @count(:diamonds) >= 5
    :balanced => [Group.spades, :hearts, :clubs, :diamonds].all(suit => @count(suit) <= 2)
    :anything => true
    :own(own) => own.conditions.all(condition => condition.is_met_by(self))
  }
}
