import test_tabs { css, wait }
import ./pages { hearts_station, open_at, saved_harbor, store_station }
import ./rules/helpers { calm, flipping, hearts_deal, send_line }

with test_tabs

test "the scoreboard adds up the voyage, and doesn't spoil a signal that's crossing" {
  var harbor = hearts_station()
  for waves in [calm, flipping([:second])] {
    send_line(edit harbor, :long_hearts, waves)
    harbor.deal_next(hearts_deal())
  }

  tab = open_at(harbor)
  expect tab.is_visible("Deal 3 of 10")
  tab.click("Send Long in hearts")
  expect tab.texts(css(".scoreboard .points")) == ["+80", "−20", "+60"]
  expect tab.texts(css(".total")) == ["Score +60"]
  wait(2s)
  expect tab.is_visible("Deal 3 of 10") and tab.count(css(".scoreboard li .points")) == 3
}

test "a voyage allows three doubles, ends after ten deals, and starts afresh" {
  tab = open_at(hearts_station())
  for played in 0..10 {
    if played > 0 { tab.click("Next deal") }
    expect tab.is_visible("({max(3 - played, 0)} left)") and not tab.is_checked("Double")
    if played < 3 { tab.click("Double") } else { expect tab.is_disabled("Double") }
    tab.click(css(".first-fit"))
    wait(3s)
  }

  log = saved_harbor(tab).log
  expect log.count(round => round.is_doubled) == 3
  expect tab.is_visible("You make port with {signed(score(log))}.")
  tab.click("Start a new voyage")
  expect tab.is_visible("Deal 1 of 10") and tab.is_visible("(3 left)")
  expect tab.texts(css(".scoreboard .points")) == ["0"]
}

test "each sea has its own voyage, and leaving one mid-signal loses nothing" {
  tab = open_at(hearts_station())
  tab.click("Double")
  tab.click("Full Gale")
  expect tab.is_visible("Each mark has a 30% chance of flipping.") and not tab.is_checked("Double")
  tab.click(css(".first-fit"))
  tab.click("Harbor Chop")
  expect tab.is_visible("Send one signal") and saved_harbor(tab) == hearts_station()
  tab.click("Full Gale")
  expect tab.is_visible("Next deal")
}

test "a tab with Double switched on can still send, once another has used the last double" {
  var harbor = hearts_station()
  tab = open_at(harbor)
  tab.click("Double")
  for _ in 0..3 {
    send_line(edit harbor, :long_hearts, calm, is_doubled: true)
    harbor.deal_next(hearts_deal())
  }

  // A tab that was asleep hears of all three deals at once.
  store_station(tab, harbor)
  wait(100ms)
  expect tab.is_visible("(0 left)") and not tab.is_checked("Double")
  tab.click("Send Long in hearts")
  expect saved_harbor(tab).log.map(round => round.is_doubled) == [true, true, true, false]
}
