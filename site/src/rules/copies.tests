import random
import ./extents { Census }
import ./helpers {
  as_own, big_hearts, full_book, pattern, random_book, random_own, starter_plus, written,
}
import ./model

fn copied(original: Description) -> List<Description> {
  copies_of(as_own(original)).map(made => :own(made))
}

test "a copy has its own suit, and black and red trade places for the other color" {
  expect copied(written("Tempest", "clubs:4-7,black:6-7")) == [
    written("Tempest ♠", "spades:4-7,black:6-7"),
    written("Tempest ♥", "hearts:4-7,red:6-7"),
    written("Tempest ♦", "diamonds:4-7,red:6-7"),
  ]
  expect copied(written("A", "hearts:1-2,low:3-4,black:1-3,red:5-7")).map(made => made.meaning())
    == [
      "1 to 2 spades, 3 to 4 low cards, 5 or more black cards, 1 to 3 red cards",
      "1 to 2 clubs, 3 to 4 low cards, 5 or more black cards, 1 to 3 red cards",
      "1 to 2 diamonds, 3 to 4 low cards, 1 to 3 black cards, 5 or more red cards",
    ]
}

test "only a line with a condition on exactly one suit has copies" {
  for text in ["high:4-4", "hearts:3-7,clubs:0-1", "hearts:0-7,red:5-7"] {
    expect copied(written("A", text)).is_empty()
  }

  expect copied(written("Diamonds, none", "diamonds:0-0,clubs:0-7,high:4-4")).map(it => it.title())
    == ["Spades, none", "Hearts, none", "Clubs, none"]
}

test "a name has its suit's word and symbol replaced, or else gains a symbol" {
  (name, for_spades) = each(
    ("Big hearts", "Big spades"),
    ("Hearts, hearts, Hearts", "Spades, spades, Spades"),
    ("BigHearts", "BigSpades"),
    ("hearts, no clubs", "spades, no clubs"),
    ("No spades", "No spades ♠"),
    ("HEARTS", "SPADES"),
    ("One heart ♥", "One spade ♠"),
    ("Big ♥", "Big ♠"),
    ("Singleton heart", "Singleton spade"),
    ("One Heart ♥", "One Spade ♠"),
    ("Hearty", "Hearty ♠"),
    ("Big ♡ H hEaRtS", "Big ♡ H hEaRtS ♠"),
  )
  expect copied(written(name, "hearts:1-1"))[0].title() == for_spades
}

// A part of a name. `form` is 0 for lower case, 1 for capitalized and 2 for capitals.
type Piece =
  | plural(Suit, form: Int)
  | singular(Suit, form: Int)
  | symbol(Suit)
  | letter(Int)
  | other(Int)

table singulars(suit: Suit) -> List<Text> {
  :spades   => ["spade", "Spade", "SPADE"]
  :hearts   => ["heart", "Heart", "HEART"]
  :clubs    => ["club", "Club", "CLUB"]
  :diamonds => ["diamond", "Diamond", "DIAMOND"]
}

const letters: List<Text> = ["y", "H", "é", "e\u{301}", "я", "心"]
const non_letters: List<Text> = [" ", "-", "’", "1", "_", "♡", "🌊", "☀\u{fe0f}"]

fn Piece.spelled(self) -> Text {
  match self {
    :plural(suit, form) => singulars(suit)[form] + (if form == 2 { "S" } else { "s" })
    :singular(suit, form) => singulars(suit)[form]
    :symbol(suit) => suit.symbol()
    :letter(at) => letters[at]
    :other(at) => non_letters[at]
  }
}

fn random_pieces(edit rng: random.Rng, usual: Suit) -> List<Piece> {
  var pieces = List<Piece>()
  for _ in 0..rng.between(1, 6) {
    suit = if rng.below(3) == 0 { Suit.all[rng.below(4)] } else { usual }
    piece: Piece = match rng.below(6) {
      0 => :plural(suit, rng.below(3))
      1 | 2 => :singular(suit, rng.below(3))
      3 if rng.below(2) == 0 => :symbol(suit)
      3 => :letter(rng.below(letters.size))
      else => :other(rng.below(non_letters.size))
    }

    // The first letter of "spade" could make a plural of the word before it.
    if pieces.last() is some(:singular(_, _)) and piece.spelled()[0] is 's' | 'S' { continue }
    pieces.push(piece)
  }

  pieces
}

test "in any name, just the mentions of the original's suit are swapped, each in its form" (
  seed: u32,
) {
  var rng = random.new(seed)
  for from in Suit.all {
    pieces = random_pieces(edit rng, from)
    name = pieces.map(piece => piece.spelled()).join("")
    is_letter = pieces.map(piece => piece is :plural(_, _) | :singular(_, _) | :letter(_))
    var expected = List<Text>()
    for to in Suit.all.filter(suit => suit != from) {
      var swapped = copy pieces
      for at, piece in pieces {
        is_touched = is_letter.get(at - 1) == true or is_letter.get(at + 1) == true
        swapped[at] = match piece {
          :plural(suit, form) if suit == from => :plural(to, form)
          :singular(suit, form) if suit == from and not is_touched => :singular(to, form)
          :symbol(suit) if suit == from => :symbol(to)
          else => piece
        }
      }

      if swapped == pieces { swapped.extend([:other(0), :symbol(to)]) }
      expected.push(swapped.map(piece => piece.spelled()).join(""))
    }

    expect copied(written(name, "{from.name}:1-1")).map(made => made.title()) == expected
  }
}

fn hands_in_model(description: Description) -> Int {
  model.all_hands().filter(it => it.0.fits(description)).sum(it => it.1)
}

test "a copy fits as many hands as its original" (seed: u32) {
  var rng = random.new(seed)
  original = random_original(edit rng)
  expect copied(original).map(made => Census.of(made).hands)
    == List.filled(3, hands_in_model(original))
}

fn random_original(edit rng: random.Rng) -> Description {
  loop {
    if random_own(edit rng) is :own(drawn) and drawn.only_suit() is not none { return :own(drawn) }
  }
}

test "the copies go just below the original, with the shortest free patterns" {
  var book = starter_plus([big_hearts])
  book.move_above(big_hearts, :anything)
  add_copies(edit book, as_own(big_hearts))
  expect book.lines[6..].map(line => line.description.title())
    == ["Big hearts", "Big spades", "Big clubs", "Big diamonds", "Anything else"]
  expect book.lines[7..10].map(line => line.pattern) == ["-", ".--", ".-."].map(pattern)
}

test "every copy that's at fault is named, and then none is added" {
  clubs = written("big CLUBS", "clubs:5-7")
  twin = written("Gems", "diamonds:3-7,low:0-2")
  (original, others, expected): (Description, List<Description>, List<Obstacle>) = each(
    (big_hearts, [clubs], [:refused("Big clubs", :name_taken(clubs))]),
    (
      written("Singleton heart and aces", "hearts:1-1"),
      [],
      [:refused("Singleton diamond and aces", :long_name)],
    ),
    (
      written("Long and shapely hearts", "hearts:3-7,high:5-7"),
      [],
      [:refused("Long and shapely diamonds", :long_name)],
    ),
    (
      big_hearts,
      [clubs, twin],
      [:refused("Big clubs", :name_taken(clubs)), :refused("Big diamonds", :same_hands(twin))],
    ),
  )
  var book = starter_plus(others + [original])
  expect obstacles(book, as_own(original)) == expected
  add_copies(edit book, as_own(original))
  expect book == starter_plus(others + [original])
}

test "a copy's name is taken by one that differs only in spaces or invisible characters" {
  clubs = written(each("Big\u{a0}clubs", "Big  clubs", "Big clu\u{200b}bs"), "clubs:5-7")
  expect obstacles(starter_plus([clubs, big_hearts]), as_own(big_hearts))
    == [:refused("Big clubs", :name_taken(clubs))]
}

test "a symbol and its space count towards a name's 24 characters" {
  for (size, refused) in [(22, 0), (23, 3)] {
    original = written("🌊".repeat(size), "clubs:5-7")
    expect obstacles(starter_plus([original]), as_own(original)).size == refused
  }
}

// Seven high cards never include five hearts, or five of any suit.
test "a line isn't copied if its suit makes no difference to which hands fit" {
  original = written("Royal", "hearts:0-4,high:7-7")
  expect obstacles(starter_plus([original]), as_own(original))
    == ["♠", "♣", "♦"].map(suit => Obstacle.refused("Royal {suit}", :same_hands(original)))
}

test "a code of 28 lines has no room for copies, and they fill one of 27" {
  var book = full_book()
  for removed in [Description.mostly_high, :mostly_low] { book.remove(removed) }
  expect obstacles(book, as_own(big_hearts)) == [:no_room]
  add_copies(edit book, as_own(big_hearts))
  expect book.lines.size == 28
  book.remove(:long_clubs)
  add_copies(edit book, as_own(big_hearts))
  expect book.is_full() and Set.of(book.lines.map(line => line.pattern)).size == 30
}

test "copying is the same as adding each copy and moving it into place" (seed: u32) {
  var rng = random.new(seed)
  original = random_original(edit rng)
  var book = random_book(edit rng)
  book.add(original)
  if not book.has(original) { return }
  book.move_above(original, book.lines[rng.below(book.lines.size)].description)
  below = book.lines[(book.position_of(original) else panic("it's there")) + 1].description
  var by_hand = copy book
  for made in copied(original) {
    by_hand.add(made)
    by_hand.move_above(made, below)
  }

  expected = if by_hand.lines.size == book.lines.size + 3 { by_hand } else { copy book }
  add_copies(edit book, as_own(original))
  expect book == expected
}
