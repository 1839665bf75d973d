import json
import random
import ./helpers { big_hearts, hand, random_own }
import ./model { Holding }
import ./shapes

fn fitting(cards: Str) -> Text {
  tally = Tally.of(hand(cards))
  presets.filter(each_one => tally.fits(each_one)).map(found => found.name).join(" ")
}

test "each description starts to fit at the count that it states" {
  expect fitting("As Ks Qh Jh 10c 9c 8d") == "balanced anything"
  expect fitting("As Ks Qs Jh Ah 9h 8d") == "long_spades long_hearts no_clubs mostly_high anything"
  expect fitting("Ac Kc 7c 7d 8d 9d 8s") == "long_clubs long_diamonds no_hearts mostly_low anything"
  expect fitting("As Ks Qs Js Ac Ah 7h")
    == "long_spades very_long_spades no_diamonds mostly_high nearly_all_high mostly_black anything"
  expect fitting("7h 8h 9h 10h 7d 7c Ac")
    == "long_hearts very_long_hearts no_spades mostly_low nearly_all_low mostly_red anything"
  expect fitting("Ac Kc Qc 7c 7d 8d 7h") == "long_clubs very_long_clubs no_spades anything"
  expect fitting("Ad Kd Qd 7d 7c 8c 7s") == "long_diamonds very_long_diamonds no_hearts anything"
}

test "every shape of hand fits just the descriptions whose words it matches" {
  for example in shapes.all_without([]).map(shape => shape.example) {
    for description in presets {
      expect Tally.of(example).fits(description) == Holding.of(example).fits(description)
    }
  }
}

test "every shape of hand fits a description of the player's own just when it matches the words" (
  seed: u32,
) {
  var rng = random.new(seed)
  description = random_own(edit rng)
  for example in shapes.all_without([]).map(shape => shape.example) {
    expect Tally.of(example).fits(description) == Holding.of(example).fits(description)
  }
}

test "a preset is saved as it always was, and either kind reads back" {
  expect json.encode(Description.balanced) == `"balanced"`
  for description in presets + [big_hearts] {
    expect json.try_decode<Description>(json.encode(description)) == description
  }
}
