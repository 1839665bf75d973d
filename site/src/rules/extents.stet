// Which hands a description fits, however it's named or worded.
import ./cards { Hand }
import ./conditions { Count }
import ./descriptions { Description, Tally }
import ./shapes

must not panic

// A description goes by a hand's tally alone, so one hand for each tally stands for them all.
const examples: List<Hand> =
  Map.of(shapes.all_without([]), shape => (Tally.of(shape.example), shape.example)).values()

const tallies: List<Tally> = examples.map(hand => Tally.of(hand))

pub fn fits_some_hand(description: Description) -> Bool {
  tallies.any(tally => tally.fits(description))
}

pub fn fit_same_hands(one: Description, other: Description) -> Bool {
  one == other or tallies.all(tally => tally.fits(one) == tally.fits(other))
}

// How many of all possible hands fit a description, and one of the commonest shape that does.
pub data Census { hands: Int, example: Hand? }

pub fn Census.of(description: Description) -> Census {
  claim if result.example is some(hand) {
    Tally.of(hand).fits(description)
  } else {
    result.hands == 0
  }

  fitting = shapes.all_without([]).filter(shape => Tally.of(shape.example).fits(description))
  Census {
    hands: fitting.sum(shape => shape.hands),
    example: fitting.max_by(shape => shape.hands)?.example,
  }
}

// The least and the most of each count, among the hands that fit a description. It can be a key,
// since two descriptions have the same extent just when the same hands fit them.
pub type Extent { ranges: List<(Int?, Int?)> }

pub fn Extent.of(description: Description) -> Extent {
  fitting = tallies.filter(tally => tally.fits(description))
  Extent { ranges: Count.all.map(count => range_of(count, fitting)) }
}

fn range_of(count: Count, hands: [Tally]) -> (Int?, Int?) {
  held = hands.map(hand => count.held_in(hand))
  (held.min(), held.max())
}
