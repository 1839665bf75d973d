// Which mix-ups in a log cost the most.
import ./descriptions { Description }
import ./patterns { Pattern }
import ./rounds { Round, max_cost }

must not panic

// `read_as` is the partner's best guess. It's the same as `meant` if the line was only doubted.
pub data MixUp { meant: Description, sent: Pattern, read_as: Description? }

pub data Damage { key mix_up: MixUp, times: Int, cost: Int }

// A signal is a mix-up, unless it was read correctly and made no difference to the score.
pub fn mix_up_in(round: Round) -> MixUp? {
  spec best_guess = round.decision.readings.first()?.description
  claim (result is not none) == (best_guess != round.meant or round.cost() != 0)
  claim if result is some(found) {
    found.meant == round.meant and found.sent == round.sent and found.read_as == best_guess
  }

  if round.read_as() == round.meant and round.cost() == 0 { return none }
  MixUp { meant: round.meant, sent: round.sent, read_as: round.read_as() }
}

pub fn costliest(log: [Round]) -> List<Damage> {
  claim every at in 1..result.size { result[at - 1].cost >= result[at].cost }

  // Each row adds up just the rounds that had its mix-up.
  claim every row in result {
    row.times == log.count(round => mix_up_in(round) == row.mix_up)
      and row.cost
        == log.sum(round => if mix_up_in(round) == row.mix_up { round.cost() } else { 0 })
  }

  // Each mix-up in the log has a row, and only one.
  claim every round in log {
    mix_up_in(round) is none or result.any(row => row.mix_up == mix_up_in(round))
  }

  claim result.all_distinct(row => row.mix_up)

  // No point between the log's two totals is left out, or counted twice.
  claim result.sum(row => row.cost)
    == log.sum(round => round.understood_points()) - log.sum(round => round.points())

  var rows = Map<MixUp, Damage>()
  for at, round in log {
    invariant every kind, found in rows { found.mix_up == kind }
    invariant every _, found in rows {
      0 <= found.times <= at and found.cost.abs() <= at * max_cost
    }

    // A round that isn't a mix-up cost nothing, so skipping it loses no points.
    invariant rows.values().sum(found => found.cost)
      == log[..at].sum(past => past.understood_points()) - log[..at].sum(past => past.points())
    invariant every kind: MixUp {
      (rows.get(kind)?.times else 0) == log[..at].count(past => mix_up_in(past) == kind)
        and (rows.get(kind)?.cost else 0)
          == log[..at].sum(past => if mix_up_in(past) == kind { past.cost() } else { 0 })
    }

    mix_up = mix_up_in(round) else continue
    edit row = rows.get_or_insert(mix_up, Damage { mix_up, times: 0, cost: 0 })
    row.times += 1
    row.cost += round.cost()
  }

  rows.values().sorted_by(row => -row.cost)
}
