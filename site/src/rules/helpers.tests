// Short ways for tests to write values.
import random { Rng }
import ./cards { Card, Deal, Hand, Rank, Suit }
import ./codebook { Codebook, Line }
import ./conditions { Condition, Conditions, Count }
import ./descriptions { Description, Own }
import ./patterns { Mark, Pattern }
import ./rounds { Call, Round }
import ./save { Save }
import ./seas { Sea, Waves }
import ./station { Station }

// Reads a hand such as "As Kh 10h 9h 8c 7c 7d".
pub fn hand(text: Str) -> Hand {
  text.words().list().map(word => {
    (label, initial) = (word[..word.size - 1], word[word.size - 1..])
    Card {
      rank: Rank.all.first_where(rank => rank.label == label) else panic("no such rank"),
      suit: Suit.all.first_where(suit => suit.name.starts_with(initial)) else panic("no such suit"),
    }
  })
}

// Reads a pattern such as ".-".
pub fn pattern(text: Str) -> Pattern {
  text.bytes.map(symbol => if symbol == '.' { Mark.dot } else { Mark.dash })
}

// Reads conditions such as "hearts:3-7,high:5-7".
pub fn conditions_of(text: Str) -> Conditions {
  text.split(',').list().map(part => {
    (name, some(range)) = part.cut(':') else panic("no range")
    Condition {
      count: Count.from_name(name) else panic("no such count"),
      least: Int(range[0] - '0'),
      most: Int(range[2] - '0'),
    }
  })
}

pub fn written(name: Str, text: Str) -> Description { :own(Own(name, conditions_of(text))) }

pub fn as_own(description: Description) -> Own {
  :own(own) = description else panic("it's one of the twenty")
  own
}

pub const big_hearts = written("Big hearts", "hearts:3-7,high:5-7")

// Where a mark is in its pattern.
pub type Place = first | second | third | fourth

// Waves that flip just these marks. In every sea, a roll of 0 flips a mark, and 99 leaves it.
pub fn flipping(flipped: [Place]) -> Waves {
  Place.all.map(place => if flipped.has(place) { 0 } else { 99 })
}

pub const calm = flipping([])

// You're long in hearts, and the two hands have seven hearts and three spades between them.
pub fn hearts_deal() -> Deal {
  Deal { yours: hand("As Jh 10h 9h Kc 7c 7d"), partners: hand("Ks 9s Ah Kh Qh 8h 9c") }
}

// You're long in hearts, and the two hands have just the five that the lowest wager takes.
pub fn five_hearts_deal() -> Deal {
  Deal { yours: hand("Qs Ah Kh 9h 8h 7c 10d"), partners: hand("As 8s Qh 10h Kc Jd 9d") }
}

// You fit "Big hearts", and the two hands have seven hearts and eight high cards between them.
pub fn big_hearts_deal() -> Deal {
  Deal { yours: hand("As Ah Kh Jh 8h Qc 7d"), partners: hand("Ks 9s Qh 10h 7h 8c Jd") }
}

pub fn line_for(book: Codebook, description: Description) -> Line {
  book.lines.first_where(line => line.description == description) else panic("no such line")
}

// Plays the hand that's waiting, with this line of the code that it was dealt under.
pub fn send_line(edit at: Station, meant: Description, waves: Waves, is_doubled: Bool = false) {
  expect at.send(Call { line: line_for(at.dealt_book(), meant), is_doubled }, waves)
}

// Sends "long in hearts" from the starter codebook, in the harbor.
pub fn hearts_round(waves: Waves, is_doubled: Bool = false) -> Round {
  book = Codebook.starter()
  call = Call { line: line_for(book, :long_hearts), is_doubled }
  rounds.play(hearts_deal(), book, :harbor, call, waves)
}

// A station whose first hand was dealt under this code.
pub fn dealt_under(book: Codebook, deal: Deal, sea: Sea = :harbor) -> Station {
  var dealt = Station(sea, deal)
  dealt.revise(book)
  dealt.clear_log(deal)
  dealt
}

// The game, once this sea's code has been revised to this one.
pub fn with_code(take game: Save, sea: Sea, book: Codebook) -> Save {
  expect game.revise(game.station(sea).seen(), book)
  game
}

// Reads a codebook such as "long_hearts=.- high:4-4=- anything=.". A line of the player's own is
// named by its conditions.
pub fn book_of(text: Str) -> Codebook {
  var book = Codebook.starter()
  for description in descriptions.presets { book.remove(description) }
  for line in text.words().list().reversed() {
    (name, marks) = line.cut('=')
    description =
      descriptions.presets.first_where(preset => preset.name == name) else written(name, name)
    book.add(description)
    book.assign(description, pattern(marks else panic("no pattern")))
  }

  book
}

// The starter, with these added in turn. So the last is on top, and each has the shortest pattern
// that was free.
pub fn starter_plus(added: [Description]) -> Codebook {
  var book = Codebook.starter()
  for description in added { book.add(description) }
  book
}

// The starter, with this on top as dash dash dash, which static can turn into other lines.
pub fn starter_plus_on_dashes(description: Description) -> Codebook {
  var book = starter_plus([description])
  book.assign(description, pattern("---"))
  book
}

// The starter, with lines added until it has thirty. "Big hearts" is on top.
pub fn full_book() -> Codebook {
  var book = Codebook.starter()
  for at in 0..22 {
    (spades, high) = (at / 6, at % 6 + 1)
    book.add(written("Line {at}", "spades:{spades}-{spades},high:{high}-{high}"))
  }

  book.add(big_hearts)
  book
}

// It may fit no hand, or every hand.
pub fn random_own(edit rng: Rng) -> Description {
  entered = rng.sample(Count.all, rng.between(1, 4)).map(count => {
    least = rng.below(rng.between(1, 8))
    Condition { count, least, most: rng.between(least, 7) }
  })

  :own(Own("Mine {rng.below(1_000_000)}", entered))
}

// Any codebook that the editor allows may come up, from one line to thirty.
pub fn random_book(edit rng: Rng) -> Codebook {
  var book = book_of(""), choices = copy descriptions.presets
  for _ in 0..rng.below(40) { choices.push(random_own(edit rng)) }
  for description in rng.sample(choices, rng.between(0, choices.size)) { book.add(description) }
  for line in copy book.lines {
    book.assign(line.description, patterns.all[rng.below(patterns.all.size)])
  }

  book
}
