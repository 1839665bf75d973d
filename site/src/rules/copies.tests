import random
import ./descriptions { Description }
import ./extents { Census }
import ./helpers { conditions_of, random_own }
import ./model

fn own(name: Str, text: Str) -> Own { Own(name, conditions_of(text)) }

test "a copy has its own suit, and black and red trade places for the other color" {
  expect copies_of(own("Tempest", "clubs:4-7,black:6-7")) == [
    own("Tempest ♠", "spades:4-7,black:6-7"),
    own("Tempest ♥", "hearts:4-7,red:6-7"),
    own("Tempest ♦", "diamonds:4-7,red:6-7"),
  ]
  expect copies_of(own("A", "hearts:1-2,low:3-4,black:1-3,red:5-7"))
      .map(made => Description.own(made).meaning())
    == [
      "1 to 2 spades, 3 to 4 low cards, 5 or more black cards, 1 to 3 red cards",
      "1 to 2 clubs, 3 to 4 low cards, 5 or more black cards, 1 to 3 red cards",
      "1 to 2 diamonds, 3 to 4 low cards, 1 to 3 black cards, 5 or more red cards",
    ]
}

test "only a line with a condition on exactly one suit has copies" {
  for text in ["high:4-4", "hearts:3-7,clubs:0-1", "hearts:0-7,red:5-7"] {
    expect copies_of(own("A", text)).is_empty()
  }

  expect copies_of(own("Diamonds, none", "diamonds:0-0,clubs:0-7,high:4-4")).map(it => it.name)
    == ["Spades, none", "Hearts, none", "Clubs, none"]
}

test "a name has its suit's word replaced, or else gains a symbol" {
  (name, for_spades) = each(
    ("Big hearts", "Big spades"),
    ("Hearts, hearts, Hearts", "Spades, spades, Spades"),
    ("BigHearts", "BigSpades"),
    ("hearts, no clubs", "spades, no clubs"),
    ("No spades", "No spades ♠"),
    ("HEARTS", "HEARTS ♠"),
    ("One heart ♥", "One heart ♥ ♠"),
  )
  expect copies_of(own(name, "hearts:1-1"))[0].name == for_spades
}

fn hands_in_model(description: Description) -> Int {
  model.all_hands().filter(it => it.0.fits(description)).sum(it => it.1)
}

test "a copy fits as many hands as its original" (seed: u32) {
  var rng = random.new(seed)
  loop {
    :own(original) = random_own(edit rng) else panic("it's the player's own")
    if original.only_suit() is none { continue }
    expect copies_of(original).map(made => Census.of(:own(made)).hands)
      == List.filled(3, hands_in_model(:own(original)))
    return
  }
}
