import ./helpers { conditions_of, hand }

fn meanings(text: Str) -> List<Text> { tidied(conditions_of(text)).map(it => it.meaning()) }

test "each kind of range has its words, and they come in the order of the counts" {
  expect meanings("high:4-4,clubs:0-1,hearts:2-3,spades:0-0")
    == ["no spades", "2 to 3 hearts", "at most 1 club", "exactly 4 high cards"]
  expect meanings("high:7-7,spades:4-7") == ["4 or more spades", "exactly 7 high cards"]
  expect meanings("red:1-1,black:1-2,low:0-2,diamonds:1-7")
    == ["1 or more diamonds", "at most 2 low cards", "1 to 2 black cards", "exactly 1 red card"]
}

test "a condition of 0 to 7 is dropped" {
  expect meanings("hearts:0-7,clubs:0-6") == ["at most 6 clubs"]
}

test "a condition is met from its least to its most" {
  tally = Tally.of(hand("As Ah Kh Jh 8h Qd 7d"))
  expect Count.all.map(count => count.held_in(tally)) == [1, 4, 0, 2, 5, 2, 1, 6]
  expect ["hearts:0-3", "hearts:0-4", "hearts:4-7", "hearts:5-7"].map(
    text => conditions_of(text)[0].is_met_by(tally)
  ) == [false, true, true, false]
}
