// Short ways for tests to write values.
import ./cards { Card, Hand, Rank, Suit }
import ./patterns { Mark, Pattern }

// Reads a hand such as "As Kh 10h 9h 8c 7c 7d".
pub fn hand(text: Str) -> Hand {
  text.words().list().map(word => {
    (label, initial) = (word[..word.size - 1], word[word.size - 1..])
    Card {
      rank: Rank.all.first_where(rank => rank.label == label) else panic("no such rank"),
      suit: Suit.all.first_where(suit => suit.name.starts_with(initial)) else panic("no such suit"),
    }
  })
}

// Reads a pattern such as ".-".
pub fn pattern(text: Str) -> Pattern {
  text.bytes.map(symbol => if symbol == '.' { Mark.dot } else { Mark.dash })
}
