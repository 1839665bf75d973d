// Everything that belongs to one sea: its codebook, its log and the cards on the table.
import json { Json }
import ./cards { Deal }
import ./codebook { Codebook }
import ./partner
import ./rounds { Call, Round }
import ./seas { Sea, Waves }

must not panic

pub const deals_per_voyage = 10
pub const doubles_per_voyage = 3

// `book` is the newest code. `unplayed` is none while the last round's result is on the table.
pub type Station {
  pub readonly sea: Sea,
  pub readonly book: Codebook,
  pub readonly log: List<Round>,
  pub readonly unplayed: Deal?,
  // The code that `unplayed` was dealt under. It's none until a revision has replaced that code.
  superseded: Codebook? = none,
}
  claim @unplayed is not none or @log.size >= 1
  // A station never moves to another sea, and only revising changes its codebook.
  claim every method { @sea == old @sea }
  claim every method except [revise] { @book == old @book }
  // Short of clearing the log, nothing changes or drops a round that's in it.
  claim every method except [clear_log] { (old @log).is_prefix_of(@log) }
  // A waiting hand keeps its cards and its code until it's played or thrown in.
  claim every method except [send, deal_again, clear_log] {
    if old @unplayed is not none {
      @unplayed == old @unplayed and @dealt_book() == (old self).dealt_book()
    }
  }

pub Station is Json

// What a player had before them when they chose a move.
pub data Seen { sea: Sea, book: Codebook, dealt_book: Codebook, unplayed: Deal? }

pub fn Station.new(sea: Sea, deal: Deal) -> Station {
  claim result.sea == sea and result.unplayed == deal and result.log.is_empty()
  claim result.dealt_book() == result.book

  Station { sea, book: Codebook.starter(), log: [], unplayed: deal }
}

// The code that the waiting hand is played by. Between hands, it's the newest.
pub fn Station.dealt_book(self) -> Codebook { @superseded else @book }

// Whether there are changes to the code that the waiting hand is played without.
pub fn Station.has_pending_changes(self) -> Bool {
  @unplayed is not none and @dealt_book() != @book
}

pub fn Station.seen(self) -> Seen {
  Seen { sea: @sea, book: @book, dealt_book: @dealt_book(), unplayed: @unplayed }
}

// The rounds that have been played in the voyage that's on the table.
pub fn Station.voyage(self) -> [Round] {
  claim (@log.size - result.size) % 10 == 0 and result == @log[@log.size - result.size..]
  claim if @unplayed is none { 1 <= result.size <= 10 } else { result.size < 10 }

  current = if @unplayed is none { @log.size - 1 } else { @log.size }
  @log[current - current % deals_per_voyage..]
}

pub fn Station.doubles_left(self) -> Int {
  claim result + @voyage().count(round => round.is_doubled) == 3

  doubles_per_voyage - @voyage().count(round => round.is_doubled)
}

// The scores of the voyages that have been finished.
pub fn Station.scores(self) -> List<Int> {
  claim result.size == @log.size / 10
  claim every voyage, points in result { points == score(@log[10 * voyage..10 * voyage + 10]) }

  List.filled_by(@log.size / deals_per_voyage, voyage => {
    score(@log[voyage * deals_per_voyage..][..deals_per_voyage])
  })
}

pub fn score(played: [Round]) -> Int {
  // What counts is the wager that was made, static and all.
  claim result
    == played.sum(round => round.decision.wager.points(round.deal) * (1 + Int(round.is_doubled)))

  played.sum(round => round.points())
}

// Plays the deal on the table. Returns false, and does nothing, if the call isn't allowed.
pub fn Station.send(edit self, call: Call, waves: Waves) -> Bool {
  spec agreed = (old self).dealt_book()

  // Any line of that code may be sent, and doubled while doubles last.
  claim result
    == (old @unplayed is not none
      and agreed.lines.has(call.line)
      and (not call.is_doubled or old @doubles_left() > 0))

  // Each deal gets just one signal.
  claim if result {
    old @unplayed is not none and @unplayed is none
  } else {
    identical(self, old self)
  }

  // The log gains one round, and keeps all the others.
  claim if result {
    @log.size == old @log.size + 1 and @log[..old @log.size] == old @log
  }

  // That round has exactly what was sent, what arrived, and what the partner made of it.
  claim if result and @log.last() is some(round) {
    round.deal == old @unplayed
      and round.sent == call.line.pattern
      and round.received == @sea.garble(call.line.pattern, waves)
      and round.decision == partner.decide(round.deal.partners, agreed, @sea, round.received)
  }

  // It also has what its points and its cost are worked out from.
  claim if result and @log.last() is some(round) {
    round.meant == call.line.description
      and round.is_doubled == call.is_doubled
      and round.understood_wager == partner.wager_if_told(round.deal.partners, agreed, round.meant)
  }

  // A double is spent just when it's called, and no voyage gets a fourth.
  claim if result {
    @doubles_left() == old @doubles_left() - Int(call.is_doubled)
  }

  claim if result and call.is_doubled { @voyage().count(round => round.is_doubled) <= 3 }

  deal = @unplayed else return false
  if not @dealt_book().lines.has(call.line) { return false }
  if call.is_doubled and @doubles_left() <= 0 { return false }
  @log.push(rounds.play(deal, @dealt_book(), @sea, call, waves))
  (@unplayed, @superseded) = (none, none)
  true
}

// A hand that's been seen has to be played, so this does nothing if one is waiting.
pub fn Station.deal_next(edit self, deal: Deal) {
  claim @log == old @log and @unplayed == (old @unplayed else deal)
  claim if old @unplayed is none { @dealt_book() == @book }

  if @unplayed is none { (@unplayed, @superseded) = (deal, none) }
}

pub fn Station.can_deal_again(self) -> Bool { @log.is_empty() and @has_pending_changes() }

// Lets a code that was designed before a sea's first signal be used at once, on other cards.
pub fn Station.deal_again(edit self, deal: Deal) {
  if @can_deal_again() { (@unplayed, @superseded) = (deal, none) }
}

pub fn Station.revise(edit self, book: Codebook) {
  claim @book == book and @log == old @log and @unplayed == old @unplayed

  if @unplayed is not none { @superseded = @dealt_book() }
  @book = book
}

pub fn Station.clear_log(edit self, deal: Deal) {
  claim @log.is_empty() and @unplayed == deal and @dealt_book() == @book

  (@unplayed, @superseded) = (deal, none)
  @log.clear()
}
