// Which hands a description fits, however it's named or worded.
import ./cards { Card, Group, Hand, Suit }
import ./conditions { Count }
import ./descriptions { CardCount, Description, Tally }
import ./shapes

part real_hands

must not panic

// A description goes by a hand's tally alone, so one hand for each tally stands for them all.
const examples: List<Hand> =
  Map.of(shapes.all_without([]), shape => (Tally.of(shape.example), shape.example)).values()

const tallies: List<Tally> = examples.map(hand => Tally.of(hand))

pub fn fits_some_hand(description: Description) -> Bool {
  tallies.any(tally => tally.fits(description))
}

pub fn fit_same_hands(one: Description, other: Description) -> Bool {
  one == other or tallies.all(tally => tally.fits(one) == tally.fits(other))
}

// How many of all possible hands fit a description, and one of the commonest shape that does.
pub data Census { hands: Int, example: Hand? }

pub fn Census.of(description: Description) -> Census {
  claim if result.example is some(hand) {
    Tally.of(hand).fits(description)
  } else {
    result.hands == 0
  }

  fitting = shapes.all_without([]).filter(shape => Tally.of(shape.example).fits(description))
  Census {
    hands: fitting.sum(shape => shape.hands),
    example: fitting.max_by(shape => shape.hands)?.example,
  }
}

// The least and the most of each count, among the hands that fit a description. It can be a key,
// since two descriptions have the same extent just when the same hands fit them.
pub type Extent { ranges: List<(Int?, Int?)> }

pub fn Extent.of(description: Description) -> Extent {
  fitting = tallies.filter(tally => tally.fits(description))
  Extent { ranges: Count.all.map(count => range_of(count, fitting)) }
}

fn range_of(count: Count, hands: [Tally]) -> (Int?, Int?) {
  claim match result {
    (some(least), some(most)) => hands.all(hand => least <= count.held_in(hand) <= most)
      and hands.any(hand => count.held_in(hand) == least)
      and hands.any(hand => count.held_in(hand) == most)
    else => hands.is_empty()
  }

  held = hands.map(hand => count.held_in(hand))
  (held.min(), held.max())
}

pub proof fn extents_tell_hands_apart(one: Description, other: Description) {
  claim (Extent.of(one) == Extent.of(other)) == fit_same_hands(one, other)

  if fit_same_hands(one, other) {
    filter_same(tallies, tally => tally.fits(one), tally => tally.fits(other))
  } else if Extent.of(one) == Extent.of(other) {
    prove every tally in tallies { tally.fits(one) == tally.fits(other) } by {
      if tally.fits(one) { fits_within_extent(tally, one, other) }
      if tally.fits(other) { fits_within_extent(tally, other, one) }
    }
  }
}

// A description only sets limits on counts, so a hand fits if each of its counts is between those
// of hands that do.
proof fn fits_within_extent(tally: Tally, one: Description, other: Description) {
  require tallies.has(tally) and tally.fits(one) and Extent.of(one) == Extent.of(other)
  claim tally.fits(other)

  spec ones = tallies.filter(it => it.fits(one))
  spec others = tallies.filter(it => it.fits(other))
  prove ones.has(tally)
  prove every count: Count { range_of(count, ones) == range_of(count, others) } by {
    prove Extent.of(one).ranges[Int(count)] == range_of(count, ones)
    prove Extent.of(other).ranges[Int(count)] == range_of(count, others)
  }

  fits_between(tally, other, others)
}

proof fn fits_between(tally: Tally, description: Description, fitting: [Tally]) {
  require every hand in fitting { hand.fits(description) }
  require every count: Count { is_between(tally, count, fitting) }
  claim tally.fits(description)

  // A preset may set a limit on any of the eight counts.
  prove is_between(tally, :spades, fitting) and is_between(tally, :hearts, fitting)
  prove is_between(tally, :clubs, fitting) and is_between(tally, :diamonds, fitting)
  prove is_between(tally, :high, fitting) and is_between(tally, :low, fitting)
  prove is_between(tally, :black, fitting) and is_between(tally, :red, fitting)
}

spec fn is_between(tally: Tally, count: Count, hands: [Tally]) -> Bool {
  hands.any(hand => count.held_in(hand) <= count.held_in(tally))
    and hands.any(hand => count.held_in(hand) >= count.held_in(tally))
}
