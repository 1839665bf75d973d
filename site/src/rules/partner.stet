// The partner's reasoning. It trusts that you sent the first line that fits your hand, weighs every
// hand that you could hold by Bayes' rule, and takes the wager that pays most on average.
import json { Json }
import ./cards { Group, Hand, hand_size }
import ./codebook { Codebook, max_lines }
import ./descriptions { Description, Tally }
import ./extents
import ./patterns { Pattern }
import ./seas { Sea }
import ./shapes { HandCount, Shape, possible_hands }
import ./wagers { Bet, Wager, max_payout }

part expectation
part wording

must not panic

// Something that you may have meant, and how likely the partner thinks that is.
pub data Reading { key description: Description, percent: Int }

// `readings` has the likeliest first. It's empty if no hand that you could hold explains the marks.
pub data Decision { wager: Wager, readings: List<Reading> }

pub Reading is Json
pub Decision is Json

const max_readings = 3

// These four values are all that the partner knows.
pub fn decide(hand: Hand, book: Codebook, sea: Sea, received: Pattern) -> Decision uses nothing {
  spec known = Knowledge { hand, book, sea, received }

  // It takes the bet that's worth most, and passes just when none is worth anything.
  claim match result.wager {
    :bet(chosen) => wagers.bets.has(chosen)
      and known.worth(chosen) > 0
      and every bet in wagers.bets { known.worth(bet) <= known.worth(chosen) }
    :pass => every bet in wagers.bets { known.worth(bet) <= 0 }
  }

  // It never takes you to mean something that isn't in the book, or has another length there.
  claim every reading in result.readings {
    any line in book.lines {
      line.description == reading.description and line.pattern.size == received.size
    }
  }

  // Its guesses keep their order, so the first is the likeliest.
  claim result.readings == Outlook(hand, book).hear(sea, received).readings(book)

  claim terminates

  outlook = Outlook(hand, book)
  belief = outlook.hear(sea, received)
  prove every index, bet in wagers.bets { belief.points[index] == known.worth(bet) } by {
    lines_add_up(known, outlook, index, book.lines.size)
    prove outlook.prospects[..book.lines.size] == outlook.prospects
    sum_same(
      shapes.all_without(hand),
      shape => known.share(bet, shape, book.lines.size),
      shape => known.weighted_points(bet, shape),
    )
  }

  Decision {
    wager: if belief.best_bet() is some(at) { :bet(wagers.bets[at]) } else { :pass },
    readings: belief.readings(book),
  }
}

// What it would wager if it were told which line you sent, and nothing more. Only costs use this.
pub fn wager_if_told(hand: Hand, book: Codebook, meant: Description) -> Wager uses nothing {
  claim every at, line in book.lines {
    if line.description == meant { is_best_for_line(result, hand, book, at) }
  }

  line = book.position_of(meant) else return :pass
  best = Outlook(hand, book).prospects[line].best_bet() else return :pass
  :bet(wagers.bets[best])
}

// These bounds show that no sum overflows.
const max_points = max_payout * possible_hands
const max_weight = seas.certain * possible_hands

pub type Points = Int where -max_points <= it <= max_points
type Weight = Int where 1 <= it <= max_weight

// The hands with which you would send one line. `points` has what each of `wagers.bets` would
// score, added up over those hands.
pub type Prospect {
  pub readonly pattern: Pattern,
  pub readonly hands: HandCount,
  pub readonly points: List<Points>,
} where points.size == wagers.bets.size
  claim @hands > 0 or every total in @points { total == 0 }

// What the partner can work out before it hears anything. From here on, a line is known only by
// its position in the book, so no sum can depend on what it's called.
pub type Outlook { pub readonly prospects: List<Prospect> } where prospects.size <= max_lines

pub fn Outlook.new(hand: Hand, book: Codebook) -> Outlook {
  claim result.prospects.size == book.lines.size
  claim every at, prospect in result.prospects {
    prospect.hands == hands_sending(book, at, shapes.all_without(hand))
  }

  claim every at, prospect in result.prospects {
    prospect.pattern == book.lines[at].pattern and every index, bet in wagers.bets {
      prospect.points[index] == points_sending(book, at, shapes.all_without(hand), bet, hand)
    }
  }

  var spreads = book.lines.map(line => Spread { pattern: line.pattern })
  yours = shapes.all_without(hand)
  for done, shape in yours {
    invariant spreads.size == book.lines.size
    invariant every at, spread in spreads {
      spread.pattern == book.lines[at].pattern
        and spread.hands <= yours[..done].sum(past => past.hands)
    }

    invariant every at, spread in spreads {
      every bet: Bet {
        spread.worth(bet, hand, hand_size + 1) == points_sending(book, at, yours[..done], bet, hand)
      }
    }

    invariant every at, spread in spreads { spread.hands == hands_sending(book, at, yours[..done]) }

    tally = Tally.of(shape.example)

    // This ties the code to the sums above, which keeps their proof short.
    prove book.first_fit(tally) == first_fit(book, shape)
    spreads[book.first_fit(tally)].add(tally, shape.hands)
  }

  Outlook { prospects: spreads.map(spread => spread.prospect_beside(hand)) }
}

// Of one line's hands, `holding[group][n]` have exactly n cards of that group.
type Spread { pattern: Pattern, hands: HandCount = 0, holding: [[HandCount; 8]; 6] = [[0; 8]; 6] }
  claim every row in @holding { row.sum() == @hands }

fn Spread.add(edit self, tally: Tally, count: HandCount) {
  proved require @hands + count <= possible_hands
  claim @hands == old @hands + count
  claim every bet: Bet {
    every hand: Hand {
      @worth(bet, hand, hand_size + 1)
        == (old self).worth(bet, hand, hand_size + 1)
          + count * bet.points_with(bet.group.count_in(hand) + tally.count(bet.group))
    }
  }

  @hands += count
  for done, group in Group.all {
    invariant every other: Group {
      @holding[Int(other)]
        == if Int(other) < done {
          (old @holding)[Int(other)].with_item_at(
            tally.count(other),
            (old @holding)[Int(other)][tally.count(other)] + count,
          )
        } else {
          (old @holding)[Int(other)]
        }
    }

    @holding[Int(group)][tally.count(group)] += count
  }
}

fn Spread.prospect_beside(self, hand: Hand) -> Prospect {
  Prospect { pattern: @pattern, hands: @hands, points: wagers.bets.map(bet => @points(bet, hand)) }
}

fn Spread.points(self, bet: Bet, hand: Hand) -> Points {
  claim result == @worth(bet, hand, hand_size + 1)
  claim result.abs() <= max_payout * @hands

  own = bet.group.count_in(hand)
  var total = 0
  for yours, hands in @holding[Int(bet.group)] {
    // The total so far is for the hands with fewer than `yours` cards of the group.
    invariant total == @worth(bet, hand, yours)
    invariant total.abs() <= max_payout * @holding[Int(bet.group)][..yours].sum()

    total += hands * bet.points_with(own + yours)
  }

  total
}

// An outlook in which each line is weighted by how well it explains the marks.
pub type Belief { weights: List<(Size, Weight)>, points: List<Int> }
  where weights.size <= max_lines and points.size == wagers.bets.size

pub fn Outlook.hear(self, sea: Sea, received: Pattern) -> Belief {
  claim every index, total in result.points {
    total == @prospects.sum(prospect => prospect.weighted(sea, received, index))
  }

  claim every weight in result.weights {
    weight.0 < @prospects.size and @prospects[weight.0].pattern.size == received.size
  }

  var weights = List<(Size, Weight)>(), totals = List.filled(wagers.bets.size, 0)
  for done, prospect in @prospects {
    invariant weights.size <= done and totals.size == wagers.bets.size
    invariant every weight in weights {
      weight.0 < done and @prospects[weight.0].pattern.size == received.size
    }

    invariant every total in totals { total.abs() <= done * seas.certain * max_points }
    invariant every index, total in totals {
      total == @prospects[..done].sum(past => past.weighted(sea, received, index))
    }

    likelihood = sea.likelihood(prospect.pattern, received)
    if likelihood == 0 or prospect.hands == 0 { continue }
    weights.push((done, likelihood * prospect.hands))
    spec before = totals
    for at, points in prospect.points {
      invariant totals.size == before.size
      invariant every index, total in totals {
        total
          == before[index] + (if index < at { prospect.weighted(sea, received, index) } else { 0 })
      }

      totals[at] += likelihood * points
    }
  }

  Belief { weights, points: totals }
}

pub fn Belief.best_bet(self) -> Int? { best_of(@points) }
pub fn Prospect.best_bet(self) -> Int? { best_of(@points) }

// Takes what each of `wagers.bets` is worth, and returns a position there, or none to pass.
fn best_of(points: [Int]) -> Int? {
  // It never makes a bet that it expects to lose by, and never passes up a better one.
  claim match result {
    some(at) => 0 <= at < points.size
      and points[at] > 0
      and every other in points { other <= points[at] }
    none => every other in points { other <= 0 }
  }

  most = try points.max()
  if most > 0 { points.find(most) } else { none }
}

// A reading, by its line's position in the book.
pub data Guess { line: Size, percent: Int }

pub fn Belief.guesses(self) -> List<Guess> {
  claim every guess in result {
    any weight in @weights { weight.0 == guess.line }
  }

  // The first, which names a mix-up, is the likeliest.
  claim result.is_empty() == @weights.is_empty()
  claim if result.first() is some(first) {
    any best in @weights {
      best.0 == first.line and every other in @weights { other.1 <= best.1 }
    }
  }

  total = @weights.sum(((_, weight)) => weight)
  var likeliest = @weights.sorted_by(((_, weight)) => -weight)
  likeliest.truncate(max_readings)
  likeliest.map(((line, weight)) => Guess { line, percent: (100 * weight + total / 2) / total })
}

fn Belief.readings(self, book: Codebook) -> List<Reading> {
  proved require every weight in @weights { weight.0 < book.lines.size }

  // Naming the guesses keeps their order and their percentages.
  claim result.size == @guesses().size
  claim every at, guess in @guesses() {
    result[at].description == book.lines[guess.line].description
      and result[at].percent == guess.percent
  }

  @guesses().map(guess => {
    Reading { description: book.lines[guess.line].description, percent: guess.percent }
  })
}
