// All that's kept between visits. These methods are the page's only ways to change a station.
import json { Json }
import random
import ./cards { Deal }
import ./codebook { Codebook }
import ./rounds { Call, Round }
import ./seas { Sea, Waves }
import ./station { Seen, Station }

must not panic

pub type Save { pub sea: Sea = :harbor, pub readonly stations: List<Station> }
  where stations.size == Sea.all.size
  // Each station is filed under its own sea, so its noise is the one in that sea's forecast.
  claim every at, filed in @stations { Int(filed.sea) == at }
  // No sea's log loses or changes a round, except by being cleared.
  claim every method except [clear_log] {
    every at, filed in old @stations { filed.log.is_prefix_of(@stations[at].log) }
  }
  // No sea's codebook changes, except by being revised.
  claim every method except [revise] {
    every at, filed in old @stations { filed.book == @stations[at].book }
  }
  // In every sea, a waiting hand keeps its cards and its code until it's played or thrown in.
  claim every method except [send, deal_again, clear_log] {
    every at, filed in old @stations {
      if filed.unplayed is not none {
        filed.unplayed == @stations[at].unplayed
          and filed.dealt_book() == @stations[at].dealt_book()
      }
    }
  }

pub Save is Json

pub fn Save.new(seed: u64) -> Save {
  var rng = random.new(seed)
  Save { stations: Sea.all.map(sea => Station(sea, Deal.shuffled(edit rng))) }
}

pub fn Save.station(self, sea: Sea) -> read Station {
  claim result.sea == sea

  @stations[Int(sea)]
}

// Returns false if the call isn't allowed, or another tab has changed what it was chosen for.
pub fn Save.send(edit self, seen: Seen, call: Call, waves: Waves) -> Bool {
  claim @differs_only_in(seen.sea, old self)

  spec before = (old self).station(seen.sea)
  claim result
    == (before.unplayed is not none
      and before.unplayed == seen.unplayed
      and before.dealt_book() == seen.dealt_book
      and before.dealt_book().lines.has(call.line)
      and (not call.is_doubled or before.doubles_left() > 0))

  // What's logged is the deal that was on this sea's table, played in its noise, by the code that
  // it was dealt under.
  claim if result {
    before.unplayed is some(deal)
      and @station(seen.sea).log
        == before.log + [rounds.play(deal, before.dealt_book(), seen.sea, call, waves)]
  } else {
    self == old self
  }

  // That deal can't be played again.
  claim if result { @station(seen.sea).unplayed is none }

  now = @station(seen.sea).seen()
  if now.unplayed != seen.unplayed or now.dealt_book != seen.dealt_book { return false }
  @stations[Int(seen.sea)].send(call, waves)
}

pub fn Save.deal_next(edit self, sea: Sea, deal: Deal) {
  claim @differs_only_in(sea, old self) and @station(sea).log == (old self).station(sea).log
  claim @station(sea).unplayed == ((old self).station(sea).unplayed else deal)

  spec before = (old self).station(sea)
  claim @station(sea).dealt_book()
    == if before.unplayed is none { before.book } else { before.dealt_book() }

  @stations[Int(sea)].deal_next(deal)
}

// A hand is only thrown in before the first signal, for a new code, by a player who has seen both.
pub fn Save.deal_again(edit self, seen: Seen, deal: Deal) {
  claim @differs_only_in(seen.sea, old self)

  spec before = (old self).station(seen.sea)
  spec is_allowed = before.log.is_empty()
    and before.unplayed is not none
    and before.dealt_book() != before.book
    and before.seen() == seen
  claim if is_allowed {
    @station(seen.sea).unplayed == deal
      and @station(seen.sea).dealt_book() == before.book
      and @station(seen.sea).log.is_empty()
  } else {
    self == old self
  }

  if @station(seen.sea).seen() == seen { @stations[Int(seen.sea)].deal_again(deal) }
}

// Only the code that the player saw can be replaced. Returns false if another tab has changed it.
pub fn Save.revise(edit self, seen: Seen, book: Codebook) -> Bool {
  spec before = (old self).station(seen.sea)
  claim result == (before.book == seen.book)
  claim @station(seen.sea).book == if result { book } else { before.book }
  claim @differs_only_in(seen.sea, old self)
  claim @station(seen.sea).log == before.log and @station(seen.sea).unplayed == before.unplayed

  if @station(seen.sea).book != seen.book { return false }
  @stations[Int(seen.sea)].revise(book)
  true
}

pub fn Save.clear_log(edit self, sea: Sea, deal: Deal) {
  claim @differs_only_in(sea, old self) and @station(sea).book == (old self).station(sea).book
  claim @station(sea).log.is_empty() and @station(sea).unplayed == deal
  claim @station(sea).dealt_book() == @station(sea).book

  @stations[Int(sea)].clear_log(deal)
}

// Revise any sea's code in any way. The same calls are then allowed, and each logs the same round.
// That holds of every game, and so after any number of revisions.
pub proof fn revising_comes_too_late(
  game: Save,
  seen: Seen,
  book: Codebook,
  sea: Sea,
  call: Call,
  waves: Waves,
) {
  claim log_after(revised(game, seen, book), sea, call, waves) == log_after(game, sea, call, waves)
}

fn revised(take game: Save, seen: Seen, book: Codebook) -> Save {
  _ = game.revise(seen, book)
  game
}

fn log_after(take game: Save, sea: Sea, call: Call, waves: Waves) -> List<Round> {
  _ = game.send(game.station(sea).seen(), call, waves)
  game.station(sea).log
}

spec fn Save.differs_only_in(self, sea: Sea, before: Save) -> Bool {
  @sea == before.sea
    and every other: Sea { other == sea or @station(other) == before.station(other) }
}
