// Which hands a description fits, however it's named or worded.
import ./cards { Hand }
import ./descriptions { Description, Tally }
import ./shapes

must not panic

// A description goes by a hand's tally alone, so one hand for each tally stands for them all.
const examples: List<Hand> =
  Map.of(shapes.all_without([]), shape => (Tally.of(shape.example), shape.example)).values()

const tallies: List<Tally> = examples.map(hand => Tally.of(hand))

pub fn fits_some_hand(description: Description) -> Bool {
  tallies.any(tally => tally.fits(description))
}

pub fn fit_same_hands(one: Description, other: Description) -> Bool {
  one == other or tallies.all(tally => tally.fits(one) == tally.fits(other))
}
