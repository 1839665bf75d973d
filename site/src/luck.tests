// The luck that the page really deals out. A test's random numbers are the same on every run.
import test_tabs { open_tab }
import ./pages { open_at, play_deal, saved_game, saved_harbor }
import ./rules/cards { Deal }
import ./rules/helpers { book_of, dealt_under, hearts_deal }
import ./rules/rounds { Round }
import ./rules/seas { Sea }

with test_tabs

// Whether `seen` is within four standard deviations of what so many tries at that chance give.
fn is_plausible(seen: Int, tries: Int, chance: F64) -> Bool {
  (F64(seen) - F64(tries) * chance).abs() <= 4.0 * (F64(tries) * chance * (1.0 - chance)).sqrt()
}

fn is_flipped(round: Round, at: Int) -> Bool { round.received[at] != round.sent[at] }

// By the forecast's words, how often each mark of "dash dot dot dash" flips.
table flip_rates(sea: Sea) -> List<F64> {
  :harbor   => [0.15, 0.15, 0.15, 0.15]
  :breakers => [0.5, 0.35, 0.1, 0.02]
  :fog      => [0.45, 0.02, 0.02, 0.45]
  :rollers  => [0.5, 0.5, 0.5, 0.5]
  :gale     => [0.3, 0.3, 0.3, 0.3]
}

// How often just one of a mark and the one before it flips. Only the rollers tie them together.
fn parting_rate(here: Sea, at: Int) -> F64 {
  (earlier, later) = (flip_rates(here)[at - 1], flip_rates(here)[at])
  if here == :rollers { 0.05 } else { earlier * (1.0 - later) + later * (1.0 - earlier) }
}

test "the page flips marks as often as its forecast says" {
  set_time_limit(180s)
  here = Sea.all[each(0..5)]
  tab = open_at(dealt_under(book_of("anything=-..-"), hearts_deal(), sea: here))
  for _ in 0..150 { play_deal(tab) }
  log = copy saved_game(tab).station(here).log
  expect log.size == 150 and tab.is_visible(seas.forecast(here))
  for at, rate in flip_rates(here) {
    expect is_plausible(log.count(round => is_flipped(round, at)), log.size, rate)
  }

  for at in 1..4 {
    parted = log.count(round => is_flipped(round, at) != is_flipped(round, at - 1))
    expect is_plausible(parted, log.size, parting_rate(here, at))
  }
}

test "each deal is shuffled afresh, and any card may go to either hand" {
  set_time_limit(120s)
  tab = open_tab("/")
  for _ in 0..80 { play_deal(tab) }
  deals = saved_harbor(tab).log.map(round => round.deal)
  expect deals.all(deal => Set.of(deal.yours + deal.partners).size == 14)
  for hands in [deals.map(deal => deal.yours), deals.map(deal => deal.partners)] {
    expect Set.of(hands).size == 80
    for card in cards.deck {
      expect is_plausible(hands.count(hand => hand.has(card)), 80, 7.0 / 32.0)
    }
  }
}

test "each new player, each sea and each cleared log starts with different cards" {
  var deals = List<Deal?>()
  for player in ["first", "second"] {
    tab = open_tab("/", browser: player)
    for _ in 0..2 {
      play_deal(tab)
      deals.push(saved_harbor(tab).log[0].deal)
      deals.push(saved_harbor(tab).unplayed)
      for step in ["Log", "Clear this log", "Clear", "Play a deal"] { tab.click(step) }
    }

    deals.extend(saved_game(tab).stations.map(it => it.unplayed))
  }

  expect Set.of(deals).size == 18
}
