// What the partner's sums are proved to come to. None of this is built into the page.
part of partner

// All that the partner knows.
data Knowledge { hand: Hand, book: Codebook, sea: Sea, received: Pattern }

// What a bet scores over every hand that you could hold, each weighted by the chance that its
// first fit would arrive as these marks. Up to a factor that all bets share, that's its average.
spec fn Knowledge.worth(self, bet: Bet) -> Int {
  shapes.all_without(@hand).sum(shape => @weighted_points(bet, shape))
}

spec fn Knowledge.weighted_points(self, bet: Bet, shape: Shape) -> Int {
  sent = @book.lines[first_fit(@book, shape)].pattern
  @sea.likelihood(sent, @received) * shape_points(shape, bet, @hand)
}

spec fn first_fit(book: Codebook, shape: Shape) -> Int {
  opaque

  claim 0 <= result < book.lines.size

  book.first_fit(Tally.of(shape.example))
}

spec fn shape_points(shape: Shape, bet: Bet, hand: Hand) -> Int {
  shape.hands * bet.points_with(bet.group.count_in(hand) + bet.group.count_in(shape.example))
}

// What a bet scores over the shapes whose first fit is this line.
spec fn points_sending(book: Codebook, line: Int, yours: [Shape], bet: Bet, hand: Hand) -> Int {
  yours.sum(shape => if first_fit(book, shape) == line {
    shape_points(shape, bet, hand)
  } else {
    0
  })
}

// Whether this is the bet that's worth most over the hands whose first fit is this line, or a pass
// when none is worth anything.
pub spec fn is_best_for_line(wager: Wager, hand: Hand, book: Codebook, line: Int) -> Bool {
  yours = shapes.all_without(hand)
  match wager {
    :bet(chosen) => {
      worth = points_sending(book, line, yours, chosen, hand)
      wagers.bets.has(chosen)
        and worth > 0
        and every bet in wagers.bets { points_sending(book, line, yours, bet, hand) <= worth }
    }
    :pass => every bet in wagers.bets { points_sending(book, line, yours, bet, hand) <= 0 }
  }
}

// What a bet scores over the hands that have fewer than `limit` cards of its group.
spec fn Spread.worth(self, bet: Bet, hand: Hand, limit: Int) -> Int {
  if not (0 < limit <= hand_size + 1) { return 0 }
  @worth(bet, hand, limit - 1)
    + @holding[Int(bet.group)][limit - 1] * bet.points_with(bet.group.count_in(hand) + limit - 1)
}

spec fn Prospect.weighted(self, sea: Sea, received: Pattern, index: Int) -> Int {
  claim result.abs() <= seas.certain * max_points

  sea.likelihood(@pattern, received) * (@points.get(index) else 0)
}

// The partner adds up line by line. Each hand has just one first fit, so that misses none, and
// counts none twice.
proof fn lines_add_up(known: Knowledge, outlook: Outlook, index: Size, lines: Size) {
  require outlook == Outlook(known.hand, known.book)
  require index < wagers.bets.size and lines <= outlook.prospects.size

  spec bet = wagers.bets[index]
  spec yours = shapes.all_without(known.hand)
  claim outlook.prospects[..lines].sum(
    prospect => prospect.weighted(known.sea, known.received, index)
  ) == yours.sum(shape => known.share(bet, shape, lines))

  if lines > 0 {
    spec last = lines - 1
    lines_add_up(known, outlook, index, last)
    adds_one_line(known, bet, yours, last)
  }
}

// What a shape has added once so many lines are done.
spec fn Knowledge.share(self, bet: Bet, shape: Shape, lines: Int) -> Int {
  if first_fit(@book, shape) < lines { @weighted_points(bet, shape) } else { 0 }
}

proof fn adds_one_line(known: Knowledge, bet: Bet, yours: [Shape], line: Size) {
  require line < known.book.lines.size

  spec likelihood = known.sea.likelihood(known.book.lines[line].pattern, known.received)
  claim yours.sum(shape => known.share(bet, shape, line + 1))
    == yours.sum(shape => known.share(bet, shape, line))
      + likelihood * points_sending(known.book, line, yours, bet, known.hand)

  if yours.size > 0 { adds_one_line(known, bet, yours[1..], line) }
}
