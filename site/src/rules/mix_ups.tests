import ./codebook { Codebook }
import ./helpers { calm, five_hearts_deal, hearts_round, pattern }
import ./rounds { Call }

test "mix-ups are added up by kind, costliest first" {
  (as_clubs, as_spades) = (hearts_round([0, 0, 0, 0]), hearts_round([99, 0, 0, 0]))

  // With only one club of its own, the partner falls back on hearts, and wins 20 in place of 80.
  expect as_clubs.decision.wager.title() == "5+ hearts"

  // Its own four hearts make it misread even an intact signal, though that costs nothing.
  rows = costliest([as_clubs, hearts_round(calm), as_spades, as_spades])
  expect rows.map(row => (row.mix_up.read_as, row.times, row.cost))
    == [(:long_spades, 2, 200), (:long_clubs, 1, 60), (:long_diamonds, 1, 0)]
  expect rows.all(row => row.mix_up.meant == :long_hearts and row.mix_up.sent == pattern(".-"))
}

expect costliest([]).is_empty()

test "a signal that's read correctly, and costs nothing, isn't a mix-up" {
  book = Codebook.starter()
  round = rounds.play(five_hearts_deal(), book, :harbor, Call { line: book.lines[3] }, calm)
  expect costliest([round]).is_empty()
}
