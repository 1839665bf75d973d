// The noise. One table says how each sea flips marks, and both the radio and the partner go by it.
import json { Json }
import random { Rng }
import ./patterns { Mark, Pattern, max_marks }

part odds

pub table Sea | title: Str {
  harbor      | "Harbor Chop"
  breakers    | "The Breakers"
  fog         | "Fog Bank"
  rollers     | "Long Rollers"
  gale        | "Full Gale"
}

pub Sea is Json

pub type Percent = Int where 0 <= it <= 100
pub type Roll = Int where 0 <= it < 100

// One message's luck, with a roll for each mark.
pub type Waves = List<Roll> where it.size == max_marks

// `follows_flip` says whether the mark before this one was flipped.
pub table flip_chance(sea: Sea, position: Int, mark: Mark, follows_flip: Bool) -> Percent {
  :harbor   | _ | _     | _     => 15
  :breakers | 0 | _     | _     => 50
  :breakers | 1 | _     | _     => 35
  :breakers | 2 | _     | _     => 10
  :breakers | _ | _     | _     => 2
  :fog      | _ | :dash | _     => 45
  :fog      | _ | :dot  | _     => 2
  :rollers  | 0 | _     | _     => 50
  :rollers  | _ | _     | true  => 95
  :rollers  | _ | _     | false => 5
  :gale     | _ | _     | _     => 30
}

pub table forecast(sea: Sea) -> Str {
  :harbor   => "Each mark has a 15% chance of flipping."
  :breakers => "Surf drowns the start of a message. Its marks flip 50%, 35%, 10% and 2% of the time, in that order."
  :fog      => "A dash fades to a dot 45% of the time. A dot turns into a dash only 2% of the time."
  :rollers  => "The first mark flips half the time. Each later mark shares the fate of the one before it 95% of the time."
  :gale     => "Each mark has a 30% chance of flipping."
}

pub fn roll_waves(edit rng: Rng) -> Waves {
  claim never panics

  var rolls = List<Roll>()
  for _ in 0..max_marks { rolls.push(rng.below(100)) }
  rolls
}

pub fn Sea.garble(self, sent: Pattern, waves: Waves) -> Pattern {
  claim never panics

  // Static never changes a message's length.
  claim result.size == sent.size

  // A mark is flipped just when its roll is under this sea's chance for it.
  claim every at in 0..sent.size { @obeys_roll(sent, result, waves, at) }

  var received = List<Mark>(), is_flipped = false
  for position, mark in sent {
    invariant is_flipped == (position > 0 and received[position - 1] != sent[position - 1])

    is_flipped = waves[position] < flip_chance(self, position, mark, is_flipped)
    received.push(if is_flipped { mark.flipped() } else { mark })
  }

  received
}

spec fn Sea.obeys_roll(self, sent: [Mark], received: [Mark], waves: Waves, at: Int) -> Bool {
  require 0 <= at < sent.size and at < received.size and at < waves.size

  follows_flip = at > 0 and received[at - 1] != sent[at - 1]
  (received[at] != sent[at]) == (waves[at] < flip_chance(self, at, sent[at], follows_flip))
}

// A likelihood is a whole number out of this, so that the partner's sums are exact.
pub const certain = 100.pow(max_marks)

// How likely it is that `sent` arrives as `received`. odds.stet proves that `garble` agrees.
pub fn Sea.likelihood(self, sent: Pattern, received: Pattern) -> Int {
  claim never panics
  claim 0 <= result <= certain
  claim result == if sent.size == received.size { @odds(sent, received, sent.size) } else { 0 }

  if sent.size != received.size { return 0 }
  var likelihood = certain, is_flipped = false
  for position, mark in sent {
    invariant is_flipped == (position > 0 and received[position - 1] != sent[position - 1])
    invariant 0 <= likelihood <= certain and likelihood == @odds(sent, received, position)

    prove @odds(sent, received, position + 1)
        == likelihood / 100 * @mark_odds(sent, received, position) by {
      cases position
    }

    chance = flip_chance(self, position, mark, is_flipped)
    is_flipped = received[position] != mark
    likelihood = likelihood / 100 * (if is_flipped { chance } else { 100 - chance })
  }

  likelihood
}
