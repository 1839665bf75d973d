import test_tabs { css, open_tab, wait }
import ./pages { hearts_station, open_at, saved_harbor }
import ./rules/helpers { calm }
import ./rules/patterns
import ./rules/rounds { Call }

with test_tabs

test "a first visit deals a hand, and hides the partner's" {
  tab = open_tab("/")
  expect tab.count(css(".yours li")) == 7 and tab.count(css(".partners li")) == 0
}

test "the radio points out the first line that fits, and sends its pattern" {
  tab = open_at(hearts_station())
  expect tab.texts(css(".yours .sr-only"))[..2] == ["ace of spades", "jack of hearts"]
  expect tab.texts(css(".called .title")) == ["Long in hearts"]
  tab.click("Send Long in hearts")
  wait(5s)
  [round] = saved_harbor(tab).log else panic("one round was played")
  expect tab.texts(css(".sent .marks")) == ["dot dash"]
  expect tab.texts(css(".received .marks")) == [patterns.spoken(round.received)]
  expect tab.count(css(".partners li")) == 7
  tab.click("Next deal")
  expect tab.is_visible("Send one signal") and tab.count(css(".partners li")) == 0
}

test "a win shows the wager, the cards that made it and the prize" {
  var harbor = hearts_station()
  expect harbor.send(Call { line: harbor.book.lines[3] }, calm)
  tab = open_at(harbor)
  expect tab.is_visible("Partner wagers 7+ hearts") and tab.is_visible("Together you hold 7.")
  expect tab.count(css(".counted .hearts")) == 7 and tab.count(css(".counted")) == 7
  expect tab.texts(css(".outcome .score")) == ["+80"] and tab.is_visible("Every mark got through.")
}

test "a mix-up shows the flipped mark, the partner's guesses and the cost" {
  var harbor = hearts_station()
  expect harbor.send(Call { line: harbor.book.lines[3], is_doubled: true }, [99, 0, 0, 0])
  tab = open_at(harbor)
  expect tab.texts(css(".tape .marks")) == ["dot dash", "dot dot"]
  expect tab.count(css(".tape .flipped")) == 1
    and tab.count(css(".received g:last-child .flipped")) == 1
  expect tab.texts(css(".readings .title"))
    == ["Long in spades", "Long in clubs", "Long in diamonds"]
  expect tab.texts(css(".readings .number")) == ["75%", "18%", "4%"]
  expect tab.texts(css(".outcome .score")) == ["−40"]
  expect tab.is_visible("Together you hold 3. You doubled.")
  expect tab.texts(css(".blame")) == [
    "Static cost you 200. On a clear signal, your partner would have wagered 7+ hearts, for +160.",
  ]
}
