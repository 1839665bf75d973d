// The partner's reasoning. It trusts that you sent the first line that fits your hand, weighs every
// hand that you could hold by Bayes' rule, and takes the wager that pays most on average.
import json { Json }
import ./cards { Card, Group, Hand, hand_size }
import ./codebook { Codebook, Line }
import ./descriptions { Description, Tally }
import ./patterns { Pattern }
import ./seas { Sea }
import ./shapes
import ./wagers { Bet, Wager }

// Something that you may have meant, and how likely the partner thinks that is.
pub data Reading { key description: Description, percent: Int }

// `readings` has the likeliest first. It's empty if no hand that you could hold explains the marks.
pub data Decision { wager: Wager, readings: List<Reading> }

pub Reading is Json
pub Decision is Json

const max_readings = 3

// These four values are all that the partner knows.
pub fn decide(hand: Hand, book: Codebook, sea: Sea, received: Pattern) -> Decision uses nothing {
  belief = Outlook(hand, book).hear(sea, received)
  Decision {
    wager: if belief.best_bet() is some(at) { :bet(wagers.bets[at]) } else { :pass },
    readings: belief.readings(),
  }
}

// The hands with which you would send one line. `points` has what each of `wagers.bets` would
// score, added up over those hands.
pub data Prospect { line: Line, hands: Int, points: List<Int> }

// What the partner can work out before it hears anything.
pub type Outlook { pub readonly prospects: List<Prospect> }

pub fn Outlook.new(hand: [Card], book: Codebook) -> Outlook {
  var spreads = book.lines.map(line => Spread { line })
  for shape in shapes.all_without(hand) {
    tally = Tally.of(shape.example)
    spreads[book.call_for(tally)].add(tally, shape.hands)
  }

  Outlook { prospects: spreads.map(spread => spread.prospect_beside(hand)) }
}

// Of one line's hands, `holding[group][n]` have exactly n cards of that group.
type Spread {
  line: Line,
  hands: Int = 0,
  holding: List<List<Int>> = List.filled(Group.all.size, List.filled(hand_size + 1, 0)),
}

fn Spread.add(edit self, tally: Tally, count: Int) {
  @hands += count
  for group in Group.all { @holding[Int(group)][tally.count(group)] += count }
}

fn Spread.prospect_beside(self, hand: [Card]) -> Prospect {
  Prospect { line: @line, hands: @hands, points: wagers.bets.map(bet => @points(bet, hand)) }
}

fn Spread.points(self, bet: Bet, hand: [Card]) -> Int {
  own = bet.group.count_in(hand)
  var total = 0
  for yours, hands in @holding[Int(bet.group)] { total += hands * bet.points_with(own + yours) }
  total
}

// An outlook in which each line is weighted by how well it explains the marks.
pub type Belief { weights: List<(Description, Int)>, points: List<Int> }

pub fn Outlook.hear(self, sea: Sea, received: Pattern) -> Belief {
  var belief = Belief { weights: [], points: List.filled(wagers.bets.size, 0) }
  for prospect in @prospects {
    likelihood = sea.likelihood(prospect.line.pattern, received)
    if likelihood == 0 or prospect.hands == 0 { continue }
    belief.weights.push((prospect.line.description, likelihood * prospect.hands))
    for at, points in prospect.points { belief.points[at] += likelihood * points }
  }

  belief
}

// Returns a position in `wagers.bets`, or none to pass.
pub fn Belief.best_bet(self) -> Int? {
  // It never makes a bet that it expects to lose by, and never passes up a better one.
  claim match result {
    some(at) => 0 <= at < @points.size
      and @points[at] > 0
      and every other in @points { other <= @points[at] }
    none => every points in @points { points <= 0 }
  }

  most = try @points.max()
  if most > 0 { @points.find(most) } else { none }
}

pub fn Belief.readings(self) -> List<Reading> {
  total = @weights.sum(((_, weight)) => weight)
  var likeliest = @weights.sorted_by(((_, weight)) => -weight)
  likeliest.truncate(max_readings)
  likeliest.map(((description, weight)) => {
    Reading { description, percent: (100 * weight + total / 2) / total }
  })
}
