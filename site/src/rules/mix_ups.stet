// Which mix-ups in a log cost the most.
import ./codebook { Codebook }
import ./descriptions { Description }
import ./extents { Extent, fit_same_hands }
import ./patterns { Pattern }
import ./rounds { Round, max_cost }

must not panic

const ranking_places = 6

// `read_as` is the partner's best guess. It's the same as `meant` if the line was only doubted.
pub data MixUp { meant: Description, sent: Pattern, read_as: Description? }

pub data Damage { key mix_up: MixUp, times: Int, cost: Int }

// What the mix-ups of one row have in common, whatever their lines were called.
data Kind { meant: Extent, sent: Pattern, read_as: Extent? }

spec fn MixUp.kind(self) -> Kind {
  opaque
  Kind {
    meant: Extent.of(@meant),
    sent: @sent,
    read_as: if @read_as is some(guess) { Extent.of(guess) } else { none },
  }
}

spec fn kind_in(round: Round) -> Kind? { mix_up_in(round)?.kind() }

// A long log has few descriptions, so each one's extent is worked out only once.
type KnownExtents { found: Map<Description, Extent> = Map() }
  claim every description, extent in @found { extent == Extent.of(description) }

fn KnownExtents.extent_of(edit self, description: Description) -> Extent {
  claim result == Extent.of(description)

  if not @found.has(description) { @found[description] = Extent.of(description) }
  @found[description]
}

fn KnownExtents.kind_of(edit self, mix_up: MixUp) -> Kind {
  claim result == mix_up.kind()

  meant = @extent_of(mix_up.meant)
  read_as = if mix_up.read_as is some(guess) { @extent_of(guess) } else { none }
  Kind { meant, sent: mix_up.sent, read_as }
}

// A signal is a mix-up, unless it was read correctly and made no difference to the score.
pub fn mix_up_in(round: Round) -> MixUp? {
  spec best_guess = round.decision.readings.first()?.description
  claim (result is not none) == (best_guess != round.meant or round.cost() != 0)
  claim if result is some(found) {
    found.meant == round.meant and found.sent == round.sent and found.read_as == best_guess
  }

  if round.read_as() == round.meant and round.cost() == 0 { return none }
  MixUp { meant: round.meant, sent: round.sent, read_as: round.read_as() }
}

// A row for every kind of mix-up in the log, costliest first. Lucky ones have a negative cost.
pub fn damage_by_kind(log: [Round]) -> List<Damage> {
  claim every at in 1..result.size { result[at - 1].cost >= result[at].cost }

  // Each row adds up just the rounds that had its mix-up.
  claim every row in result {
    row.times == log.count(round => kind_in(round) == row.mix_up.kind())
      and row.cost
        == log.sum(round => if kind_in(round) == row.mix_up.kind() { round.cost() } else { 0 })
  }

  // Each mix-up in the log has a row, and only one.
  claim every round in log {
    mix_up_in(round) is none or result.any(row => row.mix_up.kind() == kind_in(round))
  }

  claim result.all_distinct(row => row.mix_up.kind())

  // A row has the names of its latest round.
  claim every row in result { row.mix_up == latest_of(row.mix_up.kind(), log) }

  // No point between the log's two totals is left out, or counted twice.
  claim result.sum(row => row.cost)
    == log.sum(round => round.understood_points()) - log.sum(round => round.points())

  var rows = Map<Kind, Damage>(), known = KnownExtents {}
  for at, round in log {
    invariant every kind, found in rows { found.mix_up.kind() == kind }
    invariant every kind, found in rows { found.mix_up == latest_of(kind, log[..at]) }
    invariant every _, found in rows {
      0 <= found.times <= at and found.cost.abs() <= at * max_cost
    }

    invariant every past in log[..at] {
      if kind_in(past) is some(kind) { rows.has(kind) }
    }

    // A round that isn't a mix-up cost nothing, so skipping it loses no points.
    invariant rows.values().sum(found => found.cost)
      == log[..at].sum(past => past.understood_points()) - log[..at].sum(past => past.points())
    invariant every kind: Kind {
      (rows.get(kind)?.times else 0) == log[..at].count(past => kind_in(past) == kind)
        and (rows.get(kind)?.cost else 0)
          == log[..at].sum(past => if kind_in(past) == kind { past.cost() } else { 0 })
    }

    mix_up = mix_up_in(round) else continue
    edit row = rows.get_or_insert(known.kind_of(mix_up), Damage { mix_up, times: 0, cost: 0 })
    row.mix_up = mix_up
    row.times += 1
    row.cost += round.cost()
  }

  prove log[..log.size] == log
  prove rows.values().all_distinct(row => row.mix_up.kind())
  rows.values().sorted_by(row => -row.cost)
}

spec fn latest_of(kind: Kind, log: [Round]) -> MixUp? {
  round = try log.last()
  if kind_in(round) == kind { mix_up_in(round) } else { latest_of(kind, log[..log.size - 1]) }
}

pub fn MixUp.is_revised_in(self, book: Codebook) -> Bool {
  claim result == every line in book.lines {
    not fit_same_hands(line.description, @meant) or line.pattern != @sent
  }

  not book.lines.any(line => line.pattern == @sent and fit_same_hands(line.description, @meant))
}

// Each of the row's descriptions is named as `book` has it, if the book has one for those hands.
fn Damage.named_by(self, book: Codebook) -> Damage {
  meant = book.twin_of(@mix_up.meant) else @mix_up.meant
  read_as = @mix_up.read_as.map(guess => book.twin_of(guess) else guess)
  Damage { ..self, mix_up: MixUp { meant, sent: @mix_up.sent, read_as } }
}

// The mix-ups that the log lists. `book` is the newest code.
pub fn ranking(log: [Round], book: Codebook) -> List<Damage> {
  spec losses = leading_losses(log, book)
  claim result.size == losses.size
  claim every at, row in result {
    loss = losses[at]
    (row.times, row.cost, row.mix_up.sent) == (loss.times, loss.cost, loss.mix_up.sent)
      and is_newest_name(row.mix_up.meant, loss.mix_up.meant, book)
      and match loss.mix_up.read_as {
        some(guess) => row.mix_up.read_as is some(shown) and is_newest_name(shown, guess, book)
        none => row.mix_up.read_as is none
      }
  }

  leading_losses(log, book).map(row => row.named_by(book))
}

spec fn is_newest_name(shown: Description, logged: Description, book: Codebook) -> Bool {
  if book.lines.any(line => fit_same_hands(line.description, logged)) {
    book.has(shown) and fit_same_hands(shown, logged)
  } else {
    shown == logged
  }
}

fn leading_losses(log: [Round], book: Codebook) -> List<Damage> {
  spec rows = damage_by_kind(log)
  claim result.size == min(rows.count(row => row.cost > 0), 6)
  claim every row in result { rows.has(row) and row.cost > 0 }
  claim result.all_distinct(row => row.mix_up.kind())
  claim every at in 1..result.size { not outranks(result[at], result[at - 1], book) }

  // No loss is crowded out by one that matters less.
  claim every row in rows {
    if row.cost > 0 and not result.has(row) {
      every listed in result { not outranks(row, listed, book) }
    }
  }

  var losses = damage_by_kind(log).filter(row => row.cost > 0)
  prove losses.all_distinct(row => row.mix_up.kind())
  losses.sort_by(row => (row.mix_up.is_revised_in(book), -row.cost))
  prove every later in 0..losses.size {
    every earlier in 0..later { not outranks(losses[later], losses[earlier], book) }
  }

  losses.truncate(ranking_places)
  losses
}

// A line that's still in the code comes before a revised one, and otherwise the costlier is first.
spec fn outranks(one: Damage, other: Damage, book: Codebook) -> Bool {
  if one.mix_up.is_revised_in(book) == other.mix_up.is_revised_in(book) {
    one.cost > other.cost
  } else {
    other.mix_up.is_revised_in(book)
  }
}
