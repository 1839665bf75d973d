// Moves that are made in a tab before it has heard what another has saved.
import test_tabs { css }
import ./pages { hearts_station, open_at, saved_harbor, store_station }
import ./rules/cards { Deal }
import ./rules/helpers { book_of, calm, hearts_deal }
import ./rules/rounds { Call }
import ./rules/station { Station }

with test_tabs

fn one_deal_on() -> Station {
  var harbor = hearts_station()
  expect harbor.send(Call { line: harbor.book.lines[3] }, calm)
  harbor.deal_next(Deal { yours: hearts_deal().partners, partners: hearts_deal().yours })
  harbor
}

fn recoded() -> Station {
  var harbor = hearts_station()
  harbor.revise(book_of("mostly_red=-- long_hearts=.- anything=---"))
  harbor
}

test "an edit doesn't erase a code that this tab hasn't heard of" {
  tab = open_at(hearts_station())
  tab.click("Codebook")
  store_station(tab, recoded(), is_heard: false)
  tab.click("Add Balanced")
  expect saved_harbor(tab).book == recoded().book
  expect tab.texts(css(".line .title")) == ["Mostly red", "Long in hearts", "Anything else"]
}

test "a signal isn't sent for a hand that this tab hasn't shown" {
  tab = open_at(hearts_station())
  store_station(tab, one_deal_on(), is_heard: false)
  tab.click("Send Long in hearts")
  expect saved_harbor(tab).log.size == 1
  expect tab.is_visible("Deal 2 of 10") and tab.is_visible("Send one signal")
}
