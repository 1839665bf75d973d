import random
import ./copies { copies_of }
import ./helpers { as_own, written }

// What a line of this name, with a condition on this suit, has its copies called.
fn names_of_copies(name: Str, suit: Suit) -> List<Text> {
  copies_of(as_own(written(name, "{suit.name}:1-1"))).map(made => made.name)
}

test "a name has its suit's word and symbol replaced, or else gains a symbol" {
  (name, for_spades) = each(
    ("Big hearts", "Big spades"),
    ("Hearts, hearts, Hearts", "Spades, spades, Spades"),
    ("BigHearts", "BigSpades"),
    ("hearts, no clubs", "spades, no clubs"),
    ("No spades", "No spades ♠"),
    ("HEARTS", "SPADES"),
    ("One heart ♥", "One spade ♠"),
    ("Big ♥", "Big ♠"),
    ("Singleton heart", "Singleton spade"),
    ("One Heart ♥", "One Spade ♠"),
    ("Hearty", "Hearty ♠"),
    ("Big ♡ H hEaRtS", "Big ♡ H hEaRtS ♠"),
  )
  expect names_of_copies(name, :hearts)[0] == for_spades
}

// A part of a name. `form` is 0 for lower case, 1 for capitalized and 2 for capitals.
type Piece =
  | plural(Suit, form: Int)
  | singular(Suit, form: Int)
  | symbol(Suit)
  | letter(Int)
  | other(Int)

table singulars(suit: Suit) -> List<Text> {
  :spades   => ["spade", "Spade", "SPADE"]
  :hearts   => ["heart", "Heart", "HEART"]
  :clubs    => ["club", "Club", "CLUB"]
  :diamonds => ["diamond", "Diamond", "DIAMOND"]
}

const letters: List<Text> = ["y", "H", "é", "e\u{301}", "я", "心"]
const non_letters: List<Text> = [" ", "-", "’", "1", "_", "♡", "🌊", "☀\u{fe0f}"]

fn Piece.spelled(self) -> Text {
  match self {
    :plural(suit, form) => singulars(suit)[form] + (if form == 2 { "S" } else { "s" })
    :singular(suit, form) => singulars(suit)[form]
    :symbol(suit) => suit.symbol()
    :letter(at) => letters[at]
    :other(at) => non_letters[at]
  }
}

fn random_pieces(edit rng: random.Rng, usual: Suit) -> List<Piece> {
  var pieces = List<Piece>()
  for _ in 0..rng.between(1, 6) {
    suit = if rng.below(3) == 0 { Suit.all[rng.below(4)] } else { usual }
    piece: Piece = match rng.below(6) {
      0 => :plural(suit, rng.below(3))
      1 | 2 => :singular(suit, rng.below(3))
      3 if rng.below(2) == 0 => :symbol(suit)
      3 => :letter(rng.below(letters.size))
      else => :other(rng.below(non_letters.size))
    }

    // The first letter of "spade" could make a plural of the word before it.
    if pieces.last() is some(:singular(_, _)) and piece.spelled()[0] is 's' | 'S' { continue }
    pieces.push(piece)
  }

  pieces
}

test "in any name, just the mentions of the original's suit are swapped, each in its form" (
  seed: u32,
) {
  var rng = random.new(seed)
  for from in Suit.all {
    pieces = random_pieces(edit rng, from)
    name = pieces.map(piece => piece.spelled()).join("")
    is_letter = pieces.map(piece => piece is :plural(_, _) | :singular(_, _) | :letter(_))
    var expected = List<Text>()
    for to in Suit.all.filter(suit => suit != from) {
      var swapped = copy pieces
      for at, piece in pieces {
        is_touched = is_letter.get(at - 1) == true or is_letter.get(at + 1) == true
        swapped[at] = match piece {
          :plural(suit, form) if suit == from => :plural(to, form)
          :singular(suit, form) if suit == from and not is_touched => :singular(to, form)
          :symbol(suit) if suit == from => :symbol(to)
          else => piece
        }
      }

      if swapped == pieces { swapped.extend([:other(0), :symbol(to)]) }
      expected.push(swapped.map(piece => piece.spelled()).join(""))
    }

    expect names_of_copies(name, from) == expected
  }
}
