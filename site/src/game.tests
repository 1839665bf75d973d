// The luck that the page really deals out. A test's random numbers are the same on every run.
import random
import test_tabs { BrowserTab, css, open_tab, wait }
import ./pages { open_at, play_deal, saved_game, saved_harbor }
import ./rules/cards { Card, Hand }
import ./rules/descriptions { Description }
import ./rules/helpers { book_of, dealt_under, hearts_deal, random_book }
import ./rules/model { Holding, Model }
import ./rules/patterns { spoken }
import ./rules/rounds { Round }

with test_tabs

// Whether `seen` is within four standard deviations of what so many tries at that chance give.
fn is_plausible(seen: Int, tries: Int, chance: F64) -> Bool {
  (F64(seen) - F64(tries) * chance).abs() <= 4.0 * (F64(tries) * chance * (1.0 - chance)).sqrt()
}

fn is_flipped(round: Round, at: Int) -> Bool { round.received[at] != round.sent[at] }

// By the forecast's words, how often each mark of "dash dot dot dash" flips.
table flip_rates(sea: Sea) -> List<F64> {
  :harbor   => [0.15, 0.15, 0.15, 0.15]
  :breakers => [0.5, 0.35, 0.1, 0.02]
  :fog      => [0.45, 0.02, 0.02, 0.45]
  :rollers  => [0.5, 0.5, 0.5, 0.5]
  :gale     => [0.3, 0.3, 0.3, 0.3]
}

// How often just one of a mark and the one before it flips. Only the rollers tie them together.
fn parting_rate(here: Sea, at: Int) -> F64 {
  (earlier, later) = (flip_rates(here)[at - 1], flip_rates(here)[at])
  if here == :rollers { 0.05 } else { earlier * (1.0 - later) + later * (1.0 - earlier) }
}

test "the page flips marks as often as its forecast says" {
  set_time_limit(180s)
  here = Sea.all[each(0..5)]
  tab = open_at(dealt_under(book_of("anything=-..-"), hearts_deal(), sea: here))
  for _ in 0..150 { play_deal(tab) }
  log = copy saved_game(tab).station(here).log
  expect log.size == 150 and tab.is_visible(seas.forecast(here))
  for at, rate in flip_rates(here) {
    expect is_plausible(log.count(round => is_flipped(round, at)), log.size, rate)
  }

  for at in 1..4 {
    parted = log.count(round => is_flipped(round, at) != is_flipped(round, at - 1))
    expect is_plausible(parted, log.size, parting_rate(here, at))
  }
}

test "each deal is shuffled afresh, and any card may go to either hand" {
  set_time_limit(120s)
  tab = open_tab("/")
  for _ in 0..80 { play_deal(tab) }
  deals = saved_harbor(tab).log.map(round => round.deal)
  expect deals.all(deal => Set.of(deal.yours + deal.partners).size == 14)
  for hands in [deals.map(deal => deal.yours), deals.map(deal => deal.partners)] {
    expect Set.of(hands).size == 80
    for card in cards.deck {
      expect is_plausible(hands.count(hand => hand.has(card)), 80, 7.0 / 32.0)
    }
  }
}

test "each new player, each sea and each cleared log starts with different cards" {
  var deals = List<Deal?>()
  for player in ["first", "second"] {
    tab = open_tab("/", browser: player)
    for _ in 0..2 {
      play_deal(tab)
      deals.push(saved_harbor(tab).log[0].deal)
      deals.push(saved_harbor(tab).unplayed)
      for step in ["Log", "Clear this log", "Clear", "Play a deal"] { tab.click(step) }
    }

    deals.extend(saved_game(tab).stations.map(it => it.unplayed))
  }

  expect Set.of(deals).size == 18
}

// The harbor gets a book of one line, the breakers twenty on one pattern, and the rest any book.
fn odd_book(here: Sea) -> Codebook {
  var odd = book_of("anything=-"), rng = random.new(Int(here))
  if here == :harbor { return odd }
  if here != :breakers { return random_book(edit rng) }
  for description in descriptions.presets {
    odd.add(description)
    odd.assign(description, [:dash, :dash, :dash, :dash])
  }

  odd
}

test "with an odd codebook, the page wagers as the plain model does, and every screen is drawn" {
  set_time_limit(120s)
  here = Sea.all[each(0..5)]
  start = dealt_under(odd_book(here), hearts_deal(), sea: here)
  (tab, lines, plain) = (open_at(start), start.book.lines, Model(start.book))
  for line in lines { play_deal(tab, meant: line.description) }
  log = copy saved_game(tab).station(here).log
  expect log.map(round => (round.meant, round.sent))
    == lines.map(line => (line.description, line.pattern))
  for round in log {
    rows = plain.rows(Holding.of(round.deal.partners))
    expect round.decision == model.decision(rows, here, round.received)
    expect round.understood_wager
      == rows.first_where(row => row.meant == round.meant)?.wager_if_told()
  }

  tab.click("Log")
  expect tab.texts(css("tbody .marks"))
    == log.reversed().flat_map(round => [spoken(round.sent), spoken(round.received)])
  tab.click("Codebook")
  wait(1s)
  expect tab.count(css(".line")) == lines.size and tab.count(css(".chart button")) == 30
  expect tab.count(css(".rating")) == 1
}
