import test_tabs { css, open_tab, wait }
import ./pages { hearts_station, open_at, saved_harbor }

with test_tabs

test "a first visit deals a hand, and hides the partner's" {
  tab = open_tab("/")
  expect tab.count(css(".yours li")) == 7 and tab.count(css(".partners li")) == 0
}

test "the outcome is kept back until the marks have crossed" {
  tab = open_at(hearts_station())
  tab.click("Send Mostly low")
  expect tab.is_visible("Sending…") and tab.count(css(".flight .leaving .dot")) == 3
  expect tab.count(css(".partners li")) == 0 and tab.count(css(".placard")) == 1
  flips = saved_harbor(tab).log[0].received.count(mark => mark == :dash)
  expect tab.count(css(".rogue")) == flips and tab.count(css(".arriving .dash")) == flips
  wait(2s)
  expect tab.is_focused("Next deal") and tab.count(css(".placard .dash")) == flips
  tab.press("enter")
  expect tab.is_focused(css(".first-fit"))
}

test "a reload while the marks are crossing doesn't take the signal back" {
  tab = open_at(hearts_station())
  tab.click("Send Long in hearts")
  log = saved_harbor(tab).log
  tab.reload()
  expect tab.is_visible("Next deal") and saved_harbor(tab).log == log
}

test "two tabs can't both play one deal" {
  first = open_at(hearts_station())
  second = open_tab("/")
  first.click("Send Long in hearts")
  wait(100ms)
  second.click("Next deal")
  second.click("Send Mostly low")
  wait(5s)
  expect saved_harbor(first).log.map(round => round.meant) == [:long_hearts, :mostly_low]
  expect first.texts(css(".sent .marks")) == ["dot dot dot"]
}

test "a wave rises for each mark that's flipped" {
  tab = open_tab("/")
  tab.click("Full Gale")
  var flips = 0
  for _ in 0..9 {
    tab.click("Send Mostly low")
    (waves, dashes) = (tab.count(css(".rogue")), tab.count(css(".arriving .dash")))
    wait(2s)
    expect tab.count(css(".received .dash")) == waves and dashes == waves
    flips += waves
    tab.click("Next deal")
  }

  expect flips > 0
}
