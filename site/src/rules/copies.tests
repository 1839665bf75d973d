import random
import ./extents { Census }
import ./helpers {
  as_own, big_hearts, full_book, pattern, random_book, random_own, starter_plus, written,
}
import ./model

fn copied(original: Description) -> List<Description> {
  copies_of(as_own(original)).map(made => :own(made))
}

test "a copy has its own suit, and black and red trade places for the other color" {
  expect copied(written("Tempest", "clubs:4-7,black:6-7")) == [
    written("Tempest ♠", "spades:4-7,black:6-7"),
    written("Tempest ♥", "hearts:4-7,red:6-7"),
    written("Tempest ♦", "diamonds:4-7,red:6-7"),
  ]
  expect copied(written("A", "hearts:1-2,low:3-4,black:1-3,red:5-7")).map(made => made.meaning())
    == [
      "1 to 2 spades, 3 to 4 low cards, 5 or more black cards, 1 to 3 red cards",
      "1 to 2 clubs, 3 to 4 low cards, 5 or more black cards, 1 to 3 red cards",
      "1 to 2 diamonds, 3 to 4 low cards, 1 to 3 black cards, 5 or more red cards",
    ]
}

test "only a line with a condition on exactly one suit has copies" {
  for text in ["high:4-4", "hearts:3-7,clubs:0-1", "hearts:0-7,red:5-7"] {
    expect copied(written("A", text)).is_empty()
  }

  expect copied(written("Diamonds, none", "diamonds:0-0,clubs:0-7,high:4-4")).map(it => it.title())
    == ["Spades, none", "Hearts, none", "Clubs, none"]
}

fn hands_in_model(description: Description) -> Int {
  model.all_hands().filter(it => it.0.fits(description)).sum(it => it.1)
}

test "a copy fits as many hands as its original" (seed: u32) {
  var rng = random.new(seed)
  original = random_original(edit rng)
  expect copied(original).map(made => Census.of(made).hands)
    == List.filled(3, hands_in_model(original))
}

fn random_original(edit rng: random.Rng) -> Description {
  loop {
    if random_own(edit rng) is :own(drawn) and drawn.only_suit() is not none { return :own(drawn) }
  }
}

test "the copies go just below the original, with the shortest free patterns" {
  var book = starter_plus([big_hearts])
  book.move_above(big_hearts, :anything)
  add_copies(edit book, as_own(big_hearts))
  expect book.lines[6..].map(line => line.description.title())
    == ["Big hearts", "Big spades", "Big clubs", "Big diamonds", "Anything else"]
  expect book.lines[7..10].map(line => line.pattern) == ["-", ".--", ".-."].map(pattern)
}

test "every copy that's at fault is named, and then none is added" {
  clubs = written("big CLUBS", "clubs:5-7")
  twin = written("Gems", "diamonds:3-7,low:0-2")
  (original, others, expected): (Description, List<Description>, List<Obstacle>) = each(
    (big_hearts, [clubs], [:refused("Big clubs", :name_taken(clubs))]),
    (
      written("Singleton heart and aces", "hearts:1-1"),
      [],
      [:refused("Singleton diamond and aces", :long_name)],
    ),
    (
      written("Long and shapely hearts", "hearts:3-7,high:5-7"),
      [],
      [:refused("Long and shapely diamonds", :long_name)],
    ),
    (
      big_hearts,
      [clubs, twin],
      [:refused("Big clubs", :name_taken(clubs)), :refused("Big diamonds", :same_hands(twin))],
    ),
  )
  var book = starter_plus(others + [original])
  expect obstacles(book, as_own(original)) == expected
  add_copies(edit book, as_own(original))
  expect book == starter_plus(others + [original])
}

test "a copy's name is taken by one that differs only in spaces or invisible characters" {
  clubs = written(each("Big\u{a0}clubs", "Big  clubs", "Big clu\u{200b}bs"), "clubs:5-7")
  expect obstacles(starter_plus([clubs, big_hearts]), as_own(big_hearts))
    == [:refused("Big clubs", :name_taken(clubs))]
}

test "a symbol and its space count towards a name's 24 characters" {
  for (size, refused) in [(22, 0), (23, 3)] {
    original = written("🌊".repeat(size), "clubs:5-7")
    expect obstacles(starter_plus([original]), as_own(original)).size == refused
  }
}

// Seven high cards never include five hearts, or five of any suit.
test "a line isn't copied if its suit makes no difference to which hands fit" {
  original = written("Royal", "hearts:0-4,high:7-7")
  expect obstacles(starter_plus([original]), as_own(original))
    == ["♠", "♣", "♦"].map(suit => Obstacle.refused("Royal {suit}", :same_hands(original)))
}

test "a code of 28 lines has no room for copies, and they fill one of 27" {
  var book = full_book()
  for removed in [Description.mostly_high, :mostly_low] { book.remove(removed) }
  expect obstacles(book, as_own(big_hearts)) == [:no_room]
  add_copies(edit book, as_own(big_hearts))
  expect book.lines.size == 28
  book.remove(:long_clubs)
  add_copies(edit book, as_own(big_hearts))
  expect book.is_full() and Set.of(book.lines.map(line => line.pattern)).size == 30
}

test "copying is the same as adding each copy and moving it into place" (seed: u32) {
  var rng = random.new(seed)
  original = random_original(edit rng)
  var book = random_book(edit rng)
  book.add(original)
  if not book.has(original) { return }
  book.move_above(original, book.lines[rng.below(book.lines.size)].description)
  below = book.lines[(book.position_of(original) else panic("it's there")) + 1].description
  var by_hand = copy book
  for made in copied(original) {
    by_hand.add(made)
    by_hand.move_above(made, below)
  }

  expected = if by_hand.lines.size == book.lines.size + 3 { by_hand } else { copy book }
  add_copies(edit book, as_own(original))
  expect book == expected
}
