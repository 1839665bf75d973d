// What's on the screen after a deal.
import random
import test_tabs { BrowserTab, css, wait }
import ./pages { hearts_station, open_at, saved_harbor, shows_first_fit, store_station }
import ./rules/codebook { Codebook }
import ./rules/helpers {
  book_of, calm, dealt_under, full_book, hearts_deal, random_book, send_line,
}
import ./rules/station { Station }
import ./rules/descriptions

with test_tabs

// Each way to deal on Play, and how many rounds are in the log when it's offered.
table Way    | button: Str                    | rounds: Int {
  next       | "Next deal"                    | 1
  new_voyage | "Start a new voyage"           | 10
  again      | "Deal again with the new code" | 0
}

fn before_deal(way: Way, book: Codebook) -> Station {
  var harbor = dealt_under(book_of("long_clubs=- anything=-"), hearts_deal())
  for _ in 0..way.rounds {
    harbor.deal_next(hearts_deal())
    send_line(edit harbor, :long_clubs, calm)
  }

  harbor.revise(book)
  harbor
}

fn open_before_deal(way: Way, book: Codebook, width: Int, height: Int) -> BrowserTab {
  tab = open_at(before_deal(way, book))
  tab.resize(width, height)
  tab
}

fn is_between(tab: BrowserTab, target: Str, top: F64, bottom: F64) -> Bool {
  tab.bounding_boxes(target).all(box => top <= box.y and box.y + box.height <= bottom)
}

fn shows_hand(tab: BrowserTab, height: Int, top: F64 = 0.0) -> Bool {
  tab.count(css(".yours li")) == 7 and is_between(tab, css(".yours li"), top, F64(height))
}

test "on a phone, every way of dealing shows the cards and the first fit, which Enter sends" {
  set_time_limit(120s)
  (way, (width, height)) = (Way.all[each(0..3)], each((360, 640), (390, 664)))
  tab = open_before_deal(way, each(Codebook.starter(), full_book()), width, height)
  tab.click(way.button)
  wait(1s)
  expect shows_hand(tab, height)
  expect shows_first_fit(tab) and tab.is_focused(css(".first-fit"))
  expect is_between(tab, css(".first-fit"), 0.0, F64(height))
  first_fit = tab.texts(css(".first-fit .title"))
  tab.press("enter")
  expect saved_harbor(tab).log[way.rounds..].map(round => round.meant.title()) == first_fit
}

test "in a large window, Next deal doesn't move the page" {
  set_time_limit(120s)
  tab = open_before_deal(:next, each(Codebook.starter(), full_book()), 1280, 800)
  tab.click("Next deal")
  wait(1s)
  expect tab.bounding_box(css("main")).y == 0.0 and shows_hand(tab, 800)
  expect shows_first_fit(tab) and tab.is_focused(css(".first-fit"))
}

test "in any window, with any code, a deal shows the cards, and the first fit too if there's room" {
  set_time_limit(240s)
  tab = open_at(hearts_station())
  var rng = random.new(each(0..2))
  for _ in 0..18 {
    (width, height) = (rng.between(320, rng.between(400, 1400)), rng.between(256, 850))
    (way, is_full) = (Way.all[rng.below(3)], rng.below(3) == 0)
    tab.set_storage_full(false)
    store_station(tab, before_deal(way, random_book(edit rng)))
    tab.resize(width, height)
    tab.reload()
    tab.set_storage_full(is_full)
    tab.click(way.button)
    wait(1s)
    top = if is_full { tab.bounding_box(css(".save-warnings")).height } else { 0.0 }
    expect shows_hand(tab, height, top: top)
    expect shows_first_fit(tab) and tab.is_focused(css(".first-fit"))
    if height >= 600 { expect is_between(tab, css(".first-fit"), top, F64(height)) }
  }
}

test "a double click on Next deal doesn't send the line that appears under it" {
  set_time_limit(120s)
  var book = Codebook.starter()
  for description in descriptions.presets { book.add(description) }
  var harbor = dealt_under(book, hearts_deal())
  send_line(edit harbor, :balanced, calm)
  tab = open_at(harbor)
  tab.resize(390, 800)
  tab.double_click("Next deal")
  expect tab.is_visible("Send one signal") and saved_harbor(tab).log.size == 1
}
