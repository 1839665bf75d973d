// One deal, from the signal to the score.
import json { Json }
import ./cards { Deal }
import ./codebook { Codebook, Line }
import ./descriptions { Description }
import ./partner { Decision }
import ./patterns { Pattern }
import ./seas { Sea, Waves }
import ./wagers { Wager }

must not panic

pub const max_cost = 2 * (wagers.max_payout + wagers.loss)

// What the player chooses each deal. The line needn't be the first fit, and the partner is told
// neither part.
pub data Call { line: Line, is_doubled: Bool = false }

// A round has its own copy of all that happened, so revising the codebook can't change it.
pub type Round {
  pub readonly deal: Deal,
  pub readonly meant: Description,
  pub readonly sent: Pattern,
  pub readonly received: Pattern,
  pub readonly is_doubled: Bool,
  pub readonly decision: Decision,
  // What the partner would have wagered had it been told which line you sent.
  pub readonly understood_wager: Wager,
  // Early versions costed only the flips, so their `understood_wager` is the wager on a clear
  // signal. Their saves lack this field, which is why it defaults to true. `play` sets it to false.
  pub readonly counts_only_flips: Bool = true,
}
  claim @received.size == @sent.size

// The field keeps the name that early versions saved it under, so that their games still open.
pub Round is Json { understood_wager as "clear_wager" }

pub fn play(deal: Deal, book: Codebook, sea: Sea, call: Call, waves: Waves) -> Round {
  claim result.sent == call.line.pattern and result.received == sea.garble(call.line.pattern, waves)
  claim result.decision == partner.decide(deal.partners, book, sea, result.received)
  claim result.understood_wager == partner.wager_if_told(deal.partners, book, result.meant)
  claim result.deal == deal and result.meant == call.line.description
  claim result.is_doubled == call.is_doubled and not result.counts_only_flips

  // The cost goes by the best wager for the line that was sent, whatever its pattern or the sea.
  claim every at, line in book.lines {
    if line.description == result.meant {
      partner.is_best_for_line(result.understood_wager, deal.partners, book, at)
    }
  }

  sent = call.line.pattern
  received = sea.garble(sent, waves)
  Round {
    deal,
    meant: call.line.description,
    sent,
    received,
    is_doubled: call.is_doubled,
    decision: partner.decide(deal.partners, book, sea, received),
    understood_wager: partner.wager_if_told(deal.partners, book, call.line.description),
    counts_only_flips: false,
  }
}

// Change your cards, what you meant, what you sent, the stakes and the waves. As long as the same
// marks arrive, the partner makes the same wager.
pub proof fn partner_cannot_peek(
  book: Codebook,
  sea: Sea,
  deals: (Deal, Deal),
  calls: (Call, Call),
  waves: (Waves, Waves),
) {
  claim if play(deals.0, book, sea, calls.0, waves.0) returns one {
    if play(deals.1, book, sea, calls.1, waves.1) returns other {
      if deals.0.partners == deals.1.partners and one.received == other.received {
        one.decision == other.decision
      }
    }
  }
}

// Rename and reword any lines, and send the same one through the same waves. The wager, the
// percentages and the cost are all as they were.
pub proof fn round_ignores_wording(
  deal: Deal,
  books: (Codebook, Codebook),
  sea: Sea,
  line: Size,
  is_doubled: Bool,
  waves: Waves,
) {
  require books.0.is_rewording_of(books.1) and line < books.0.lines.size
  claim if play(
    deal,
    books.0,
    sea,
    Call { line: books.0.lines[line], is_doubled },
    waves,
  ) returns one {
    if play(
      deal,
      books.1,
      sea,
      Call { line: books.1.lines[line], is_doubled },
      waves,
    ) returns other {
      one.decision.wager == other.decision.wager
        and one.decision.readings.map(it => it.percent)
          == other.decision.readings.map(it => it.percent)
        and one.cost() == other.cost()
    }
  }

  spec received = sea.garble(books.0.lines[line].pattern, waves)
  partner.decision_ignores_wording(deal.partners, books.0, books.1, sea, received)
  partner.told_wager_ignores_wording(deal.partners, books.0, books.1, line)
}

pub fn Round.stake(self) -> Int {
  if @is_doubled { 2 } else { 1 }
}

pub fn Round.points(self) -> Int {
  claim result == @decision.wager.points(@deal) * (1 + Int(@is_doubled))

  @stake() * @decision.wager.points(@deal)
}

pub fn Round.understood_points(self) -> Int { @stake() * @understood_wager.points(@deal) }

// The points that were lost by not being understood. It's negative if that was lucky.
pub fn Round.cost(self) -> Int {
  claim @points() + result == @understood_wager.points(@deal) * (1 + Int(@is_doubled))

  // A mix-up that didn't change the wager is never blamed, or thanked.
  claim if @decision.wager == @understood_wager { result == 0 }
  claim result.abs() <= max_cost

  @understood_points() - @points()
}

pub fn Round.is_garbled(self) -> Bool { @received != @sent }
pub fn Round.read_as(self) -> Description? { @decision.readings.first()?.description }
