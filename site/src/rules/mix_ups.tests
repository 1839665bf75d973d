import ./codebook { Codebook }
import ./helpers {
  big_hearts, big_hearts_deal, calm, five_hearts_deal, flipping, hearts_round, line_for, pattern,
  starter_plus_on_dashes, written,
}
import ./rounds { Call }

test "mix-ups are added up by kind, costliest first" {
  as_clubs = hearts_round(flipping([:first, :second]))
  as_spades = hearts_round(flipping([:second]))

  // With only one club of its own, the partner falls back on hearts, and wins 20 in place of 80.
  expect as_clubs.decision.wager.title() == "5+ hearts"

  // Its own four hearts make it misread even an intact signal, though that costs nothing.
  rows = damage_by_kind([as_clubs, hearts_round(calm), as_spades, as_spades])
  expect rows.map(row => (row.mix_up.read_as, row.times, row.cost))
    == [(:long_spades, 2, 200), (:long_clubs, 1, 60), (:long_diamonds, 1, 0)]
  expect rows.all(row => row.mix_up.meant == :long_hearts and row.mix_up.sent == pattern(".-"))
}

expect damage_by_kind([]).is_empty()

test "a signal that's read correctly, and costs nothing, isn't a mix-up" {
  book = Codebook.starter()
  call = Call { line: line_for(book, :long_hearts) }
  expect damage_by_kind([rounds.play(five_hearts_deal(), book, :harbor, call, calm)]).is_empty()
}

// The line is sent as dash dash dash, and read as "Mostly high", which costs 30.
fn misread(description: Description) -> Round {
  book = starter_plus_on_dashes(description)
  call = Call { line: line_for(book, description) }
  rounds.play(big_hearts_deal(), book, :harbor, call, flipping([:first]))
}

const tempest = written("Tempest", "hearts:3-7,low:0-2")

test "a reworded line keeps its row, which is named by the newest code, or else its latest round" {
  log = [misread(big_hearts), misread(tempest)]
  squall = written("Squall", "hearts:3-7,high:5-7,red:3-7")
  (book, name, is_revised) = each(
    (starter_plus_on_dashes(big_hearts), "Big hearts", false),
    (starter_plus_on_dashes(squall), "Squall", false),
    (starter_plus_on_dashes(written("Big hearts", "hearts:5-7")), "Tempest", true),
    (Codebook.starter(), "Tempest", true),
  )
  [row] = ranking(log, book) else panic("there's one row")
  expect row.mix_up.meant.title() == name and (row.times, row.cost) == (2, 60)
  expect row.mix_up.is_revised_in(book) == is_revised
}

test "a line that keeps its name but fits other hands gets a row of its own" {
  narrower = written("Big hearts", "hearts:3-7,high:5-6")
  rows = ranking([misread(big_hearts), misread(narrower)], starter_plus_on_dashes(narrower))
  expect rows.map(row => (row.mix_up.meant, row.times)) == [(narrower, 1), (big_hearts, 1)]
}

test "a row's guess is named by the newest code, even if it was one of the twenty" {
  var book = starter_plus_on_dashes(big_hearts)
  book.remove(:mostly_high)
  book.add(written("Crowns", "low:0-2"))
  [row] = ranking([misread(big_hearts)], book) else panic("there's one row")
  expect row.mix_up.read_as?.title() == "Crowns" and not row.mix_up.is_revised_in(book)
}
