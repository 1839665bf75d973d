import random
import ./helpers { big_hearts, full_book, hand, pattern, random_book, written }
import ./model { Holding, Model }

fn order(book: Codebook) -> List<Description> { book.lines.map(line => line.description) }

test "a hand's first fit is the highest line that fits it, so the order matters" {
  var book = Codebook.starter()
  high_hearts = Tally.of(hand("As Ah Kh Qh Jc 7c 7d"))
  expect order(book)[book.first_fit(high_hearts)] == :mostly_high
  book.move_above(:long_hearts, :mostly_high)
  expect order(book)[book.first_fit(high_hearts)] == :long_hearts
  book.move_above(:long_hearts, :anything)
  expect order(book)[4..] == [:long_diamonds, :long_hearts, :anything]
}

test "every description can be added, once, with a pattern of its own" {
  var book = Codebook.starter()
  for description in descriptions.presets { book.add(description) }
  expect book.lines.size == 20 and Set.of(book.lines.map(line => line.pattern)).size == 20
  expect order(book)[0] == :balanced
}

test "the last line can't be moved or removed, but any other can" {
  var book = Codebook.starter()
  book.remove(:anything)
  book.move_above(:anything, :mostly_high)
  expect book == Codebook.starter()
  book.remove(:mostly_high)
  expect book.lines == Codebook.starter().lines[1..]
}

test "two lines can share a pattern" {
  var book = Codebook.starter()
  book.assign(:long_clubs, pattern(".."))
  expect book.meanings_of(pattern("..")) == [:long_spades, :long_clubs]
}

test "a line moves to just above the other, and the rest keep their order" (seed: u32) {
  var rng = random.new(seed)
  var book = random_book(edit rng)
  before = order(book)
  (moved, other) = (before[rng.below(before.size)], before[rng.below(before.size)])
  book.move_above(moved, other)
  expect order(book).filter(it => it != moved) == before.filter(it => it != moved)
  if moved == :anything or moved == other {
    expect order(book) == before
  } else {
    expect order(book).find(moved).map(at => at + 1) == order(book).find(other)
  }
}

test "each line is the first fit for as many hands as the plain model finds" (seed: u32) {
  var rng = random.new(seed)
  book = random_book(edit rng)
  usage = book.usage()
  for row in Model(book).rows(Holding.of([])) { expect (usage.get(row.meant) else 0) == row.hands }
}

test "a line isn't added if it fits no hand, or just the hands of another" {
  var book = Codebook.starter()
  for text in ["spades:5-7,high:7-7", "low:0-2", "hearts:0-7"] { book.add(written("Mine", text)) }
  expect book == Codebook.starter()
  book.add(written("Flat", "spades:1-2,hearts:1-2,clubs:1-2,diamonds:1-2"))
  book.add(:balanced)
  expect book.lines.size == 8 and not book.has(:balanced)
}

test "a code is full at thirty lines, and a removed line's pattern goes to the next" {
  var book = full_book()
  expect book.lines.size == 30 and Set.of(book.lines.map(line => line.pattern)).size == 30
  book.add(:balanced)
  expect book == full_book()
  book.remove(:long_hearts)
  book.add(:balanced)
  expect book.lines[0] == Line { description: :balanced, pattern: pattern(".-") }
}

test "a rewritten line keeps its place and pattern, and can't take another's hands" {
  var book = Codebook.starter()
  book.add(big_hearts)
  book.move_above(big_hearts, :long_spades)
  book.rewrite(big_hearts, written("Tempest", "low:0-2"))
  expect book.has(big_hearts)
  tempest = written("Tempest", "hearts:3-7,low:0-2")
  book.rewrite(big_hearts, tempest)
  expect book.lines[2] == Line { description: tempest, pattern: pattern(".") }
}

test "a saved code isn't read if a line fits no hand, or just the hands of another" {
  var book = Codebook.starter()
  book.add(written("Mine", "high:5-6"))
  text = json.encode(book)
  expect json.try_decode<Codebook>(text) == book
  for most in [4, 7] {
    expect json.try_decode<Codebook>(text.replace(":6", ":{most}")) is none
  }
}
