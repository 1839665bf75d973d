// The parts that a player writes a description from.
import json { Json }
import ./cards { Suit, hand_size }
import ./descriptions { CardCount, Tally }

must not panic

pub const max_conditions = 4

// A meaning lists its conditions in this order.
pub table Count | singular: Str | plural: Str {
  spades        | "spade"       | "spades"
  hearts        | "heart"       | "hearts"
  clubs         | "club"        | "clubs"
  diamonds      | "diamond"     | "diamonds"
  high          | "high card"   | "high cards"
  low           | "low card"    | "low cards"
  black         | "black card"  | "black cards"
  red           | "red card"    | "red cards"
}

pub data Condition { count: Count, least: CardCount, most: CardCount }

pub type Conditions = List<Condition> where it.size <= max_conditions and not repeats_a_count(it)

pub Count is Json
pub Condition is Json

fn repeats_a_count(listed: [Condition]) -> Bool {
  claim result == not listed.all_distinct(condition => condition.count)

  for at, condition in listed {
    if listed[..at].any(earlier => earlier.count == condition.count) { return true }
  }

  false
}

pub table count_of(suit: Suit) -> Count {
  :spades   => :spades
  :hearts   => :hearts
  :clubs    => :clubs
  :diamonds => :diamonds
}

pub fn Count.held_in(self, hand: Tally) -> Int {
  match self {
    :spades => hand.count(:spades)
    :hearts => hand.count(:hearts)
    :clubs => hand.count(:clubs)
    :diamonds => hand.count(:diamonds)
    :high => hand.count(:high)
    :low => hand.count(:low)
    :black => hand.count(:spades) + hand.count(:clubs)
    :red => hand.count(:hearts) + hand.count(:diamonds)
  }
}

pub fn Condition.is_met_by(self, hand: Tally) -> Bool { @least <= @count.held_in(hand) <= @most }

// Drops the conditions that allow 0 to 7, and puts the others in order.
pub fn tidied(entered: Conditions) -> Conditions {
  claim every hand: Tally {
    result.all(kept => kept.is_met_by(hand)) == entered.all(given => given.is_met_by(hand))
  }

  // allow(slow-guard): There are at most four conditions.
  entered.filter(it => it.least > 0 or it.most < hand_size).sorted_by(it => Int(it.count))
}

pub fn Condition.meaning(self) -> Text {
  noun = if @most == 1 { @count.singular } else { @count.plural }
  if @most == 0 { return "no {noun}" }
  if @least == @most { return "exactly {@most} {noun}" }
  if @least == 0 { return "at most {@most} {noun}" }
  if @most == hand_size { "{@least} or more {noun}" } else { "{@least} to {@most} {@count.plural}" }
}
