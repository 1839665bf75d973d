// A proof that the partner goes only by which hands fit each line.
part of partner

spec fn hands_sending(book: Codebook, line: Int, yours: [Shape]) -> Int {
  yours.sum(shape => if first_fit(book, shape) == line { shape.hands } else { 0 })
}

proof fn first_fit_ignores_wording(shape: Shape, one: Codebook, other: Codebook) {
  require one.is_rewording_of(other) and shape.example.all_distinct(card => card)
  claim first_fit(one, shape) == first_fit(other, shape)

  spec tally = Tally.of(shape.example)
  prove every at, line in one.lines {
    tally.fits(line.description) == tally.fits(other.lines[at].description)
  } by {
    extents.same_real_hands_fit(line.description, other.lines[at].description)
  }
}

pub proof fn outlook_ignores_wording(hand: Hand, one: Codebook, other: Codebook) {
  require one.is_rewording_of(other)
  claim Outlook(hand, one) == Outlook(hand, other)

  spec yours = shapes.all_without(hand)
  prove every shape in yours { first_fit(one, shape) == first_fit(other, shape) } by {
    first_fit_ignores_wording(shape, one, other)
  }

  // A line's hands and its points are both sums over the shapes whose first fit it is.
  prove every at, prospect in Outlook(hand, one).prospects {
    prospect == Outlook(hand, other).prospects[at]
  } by {
    prove hands_sending(one, at, yours) == hands_sending(other, at, yours)
    prove every bet in wagers.bets {
      points_sending(one, at, yours, bet, hand) == points_sending(other, at, yours, bet, hand)
    }

    prove prospect.points == Outlook(hand, other).prospects[at].points
  }
}

pub proof fn decision_ignores_wording(
  hand: Hand,
  one: Codebook,
  other: Codebook,
  sea: Sea,
  received: Pattern,
) {
  require one.is_rewording_of(other)

  spec first = decide(hand, one, sea, received)
  spec second = decide(hand, other, sea, received)
  claim first.wager == second.wager
  claim first.readings.map(reading => reading.percent)
    == second.readings.map(reading => reading.percent)

  outlook_ignores_wording(hand, one, other)
}

pub proof fn told_wager_ignores_wording(hand: Hand, one: Codebook, other: Codebook, line: Size) {
  require one.is_rewording_of(other) and line < one.lines.size
  claim wager_if_told(hand, one, one.lines[line].description)
    == wager_if_told(hand, other, other.lines[line].description)

  outlook_ignores_wording(hand, one, other)
  prove one.position_of(one.lines[line].description) == line
  prove other.position_of(other.lines[line].description) == line
}
