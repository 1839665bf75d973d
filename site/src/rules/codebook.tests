import ./helpers { hand, pattern }

fn order(book: Codebook) -> List<Description> { book.lines.map(line => line.description) }

test "the first line that fits is the call, so the order matters" {
  var book = Codebook.starter()
  high_hearts = Tally.of(hand("As Ah Kh Qh Jc 7c 7d"))
  expect order(book)[book.call_for(high_hearts)] == :mostly_high
  book.move_above(:long_hearts, :mostly_high)
  expect order(book)[book.call_for(high_hearts)] == :long_hearts
  book.move_above(:long_hearts, :anything)
  expect order(book)[4..] == [:long_diamonds, :long_hearts, :anything]
}

test "every description can be added, once, with a pattern of its own" {
  var book = Codebook.starter()
  for description in Description.all { book.add(description) }
  expect book.lines.size == 20 and Set.of(book.lines.map(line => line.pattern)).size == 20
  expect order(book)[0] == :balanced
}

test "the last line can't be moved or removed, but any other can" {
  var book = Codebook.starter()
  book.remove(:anything)
  book.move_above(:anything, :mostly_high)
  expect book == Codebook.starter()
  book.remove(:mostly_high)
  expect book.lines == Codebook.starter().lines[1..]
}

test "two lines can share a pattern" {
  var book = Codebook.starter()
  book.assign(:long_clubs, pattern(".."))
  expect book.meanings_of(pattern("..")) == [:long_spades, :long_clubs]
}
