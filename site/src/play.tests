import test_tabs { css, open_tab, wait }
import ./pages { hearts_station, open_at, saved_harbor }
import ./rules/codebook { Codebook }
import ./rules/descriptions { Description }
import ./rules/helpers {
  calm, dealt_under, five_hearts_deal, flipping, hand, hearts_deal, send_line,
}
import ./rules/patterns
import ./rules/station { Station }

with test_tabs

test "a first visit deals a hand, and hides the partner's" {
  tab = open_tab("/")
  expect tab.count(css(".yours li")) == 7 and tab.count(css(".partners li")) == 0
}

test "the radio points out the first line that fits, and sends its pattern" {
  tab = open_at(hearts_station())
  expect tab.texts(css(".yours .sr-only"))[..2] == ["ace of spades", "jack of hearts"]
  expect tab.texts(css(".called .title")) == ["Long in hearts"]
  tab.click("Send Long in hearts")
  wait(5s)
  [round] = saved_harbor(tab).log else panic("one round was played")
  expect tab.texts(css(".sent .marks")) == ["dot dash"]
  expect tab.texts(css(".received .marks")) == [patterns.spoken(round.received)]
  expect tab.count(css(".partners li")) == 7
  tab.click("Next deal")
  expect tab.is_visible("Send one signal") and tab.count(css(".partners li")) == 0
}

test "a win shows the wager, the cards that made it and the prize" {
  var harbor = hearts_station()
  send_line(edit harbor, :long_hearts, calm)
  tab = open_at(harbor)
  expect tab.is_visible("Partner wagers 7+ hearts") and tab.is_visible("Together you hold 7.")
  expect tab.count(css(".counted .hearts")) == 7 and tab.count(css(".counted")) == 7
  expect tab.texts(css(".outcome .score")) == ["+80"] and tab.is_visible("Every mark got through.")
}

test "a mix-up shows the flipped mark, the partner's guesses and the cost" {
  var harbor = hearts_station()
  send_line(edit harbor, :long_hearts, flipping([:second]), is_doubled: true)
  tab = open_at(harbor)
  expect tab.texts(css(".tape .marks")) == ["dot dash", "dot dot"]
  expect tab.count(css(".tape .flipped")) == 1
    and tab.count(css(".received g:last-child .flipped")) == 1
  expect tab.texts(css(".readings .title"))
    == ["Long in spades", "Long in clubs", "Long in diamonds"]
  expect tab.texts(css(".readings .number")) == ["75%", "18%", "4%"]
  expect tab.texts(css(".outcome .score")) == ["−40"]
  expect tab.is_visible("Together you hold 3. You doubled.")
  expect tab.texts(css(".blame")) == [
    "The mix-up cost you 200. If you’d been understood, your partner would have wagered 7+ hearts, for +160.",
  ]
}

test "the outcome is kept back until the marks have crossed" {
  tab = open_at(hearts_station())
  tab.click("Send Mostly low")
  expect tab.is_visible("Sending…") and tab.count(css(".flight .leaving .dot")) == 3
  expect tab.count(css(".partners li")) == 0 and tab.count(css(".placard")) == 1
  flips = saved_harbor(tab).log[0].received.count(mark => mark == :dash)
  expect tab.count(css(".rogue")) == flips and tab.count(css(".arriving .dash")) == flips
  wait(2s)
  expect tab.is_focused("Next deal") and tab.count(css(".placard .dash")) == flips
  tab.press("enter")
  expect tab.is_focused(css(".called"))
}

test "a reload while the marks are crossing doesn't take the signal back" {
  tab = open_at(hearts_station())
  tab.click("Send Long in hearts")
  log = saved_harbor(tab).log
  tab.reload()
  expect tab.is_visible("Next deal") and saved_harbor(tab).log == log
}

test "two tabs can't both play one deal" {
  first = open_at(hearts_station())
  second = open_tab("/")
  first.click("Send Long in hearts")
  wait(100ms)
  second.click("Next deal")
  second.click("Send Mostly low")
  wait(5s)
  expect saved_harbor(first).log.map(round => round.meant) == [:long_hearts, :mostly_low]
  expect first.texts(css(".sent .marks")) == ["dot dot dot"]
}

test "a double click on Next deal doesn't send the line that appears under it" {
  set_time_limit(120s)
  var book = Codebook.starter()
  for description in descriptions.presets { book.add(description) }
  var harbor = dealt_under(book, hearts_deal())
  send_line(edit harbor, :balanced, calm)
  tab = open_at(harbor)
  tab.resize(390, 800)
  tab.double_click("Next deal")
  expect tab.is_visible("Send one signal") and saved_harbor(tab).log.size == 1
}

test "play goes on when the browser's storage is full" {
  tab = open_at(hearts_station())
  tab.set_storage_full(true)
  tab.click("Send Long in hearts")
  wait(2s)
  tab.click("Next deal")
  expect tab.is_visible("Deal 2 of 10")
}

test "lucky static is owned up to, and each boat shows its own marks" {
  var harbor = hearts_station()
  send_line(edit harbor, :long_spades, flipping([:second]))
  tab = open_at(harbor)
  expect tab.is_visible("You meant “Long in spades”.")
  expect tab.has_text(css(".blame"), "A lucky mix-up gained you 100.")
  expect tab.count(css(".placard .dot")) == 3 and tab.count(css(".placard .dash.flipped")) == 1
  tab.click("Log")
  expect tab.is_visible("100 gained") and tab.is_visible("No mix-up has left you worse off so far.")
}

test "a wave rises for each mark that's flipped" {
  tab = open_tab("/")
  tab.click("Full Gale")
  var flips = 0
  for _ in 0..9 {
    tab.click("Send Mostly low")
    (waves, dashes) = (tab.count(css(".rogue")), tab.count(css(".arriving .dash")))
    wait(2s)
    expect tab.count(css(".received .dash")) == waves and dashes == waves
    flips += waves
    tab.click("Next deal")
  }

  expect flips > 0
}

test "the radio marks the other lines that fit" {
  deal = hearts_deal()
  tab = open_at(Station(:harbor, Deal { ..deal, yours: hand("Js Qs 7s Jd Qd 7d Ac") }))
  expect tab.texts(css(".called .title")) == ["Mostly high"]
  expect tab.count(css(".badge")) == 3
  expect tab.has_text("Send Long in spades", "Also fits")
  expect tab.has_text("Send Long in diamonds", "Also fits")
}

test "a line that's shortened after the deal is still sent as it was" {
  tab = open_at(Station(:gale, five_hearts_deal()))
  for step in ["Codebook", "Shorten Long in hearts", "Play", "Send Long in hearts"] {
    tab.click(step)
  }

  wait(3s)
  expect tab.texts(css(".sent .marks")) == ["dot dash"]
  expect tab.count(css(".readings li")) == 3
}
