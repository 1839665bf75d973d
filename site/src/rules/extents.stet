// Which hands a description fits, however it's named or worded.
import ./cards { Hand }
import ./conditions { Count }
import ./descriptions { Description, Tally }
import ./shapes

must not panic

// A description goes by a hand's tally alone, so one hand for each tally stands for them all.
const examples: List<Hand> =
  Map.of(shapes.all_without([]), shape => (Tally.of(shape.example), shape.example)).values()

const tallies: List<Tally> = examples.map(hand => Tally.of(hand))

pub fn fits_some_hand(description: Description) -> Bool {
  tallies.any(tally => tally.fits(description))
}

pub fn fit_same_hands(one: Description, other: Description) -> Bool {
  one == other or tallies.all(tally => tally.fits(one) == tally.fits(other))
}

// The least and the most of each count, among the hands that fit a description. It can be a key,
// since two descriptions have the same extent just when the same hands fit them.
pub type Extent { ranges: List<(Int?, Int?)> }

pub fn Extent.of(description: Description) -> Extent {
  fitting = tallies.filter(tally => tally.fits(description))
  Extent { ranges: Count.all.map(count => range_of(count, fitting)) }
}

fn range_of(count: Count, hands: [Tally]) -> (Int?, Int?) {
  held = hands.map(hand => count.held_in(hand))
  (held.min(), held.max())
}
