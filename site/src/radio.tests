// The list of signals: which lines it marks, and where it's scrolled to.
import test_tabs { BrowserTab, css, wait }
import ./pages { hearts_station, open_at, saved_harbor, shows_first_fit }
import ./rules/cards { Deal }
import ./rules/helpers { big_hearts, big_hearts_deal, dealt_under, full_book, hand, hearts_deal }
import ./rules/patterns
import ./rules/station { Station }

with test_tabs

test "the radio points out the first line that fits, and sends its pattern" {
  tab = open_at(hearts_station())
  expect tab.texts(css(".yours .sr-only"))[..2] == ["ace of spades", "jack of hearts"]
  expect tab.texts(css(".first-fit .title")) == ["Long in hearts"]
  tab.click("Send Long in hearts")
  wait(5s)
  [round] = saved_harbor(tab).log else panic("one round was played")
  expect tab.texts(css(".sent .marks")) == ["dot dash"]
  expect tab.texts(css(".received .marks")) == [patterns.spoken(round.received)]
  expect tab.count(css(".partners li")) == 7
  tab.click("Next deal")
  expect tab.is_visible("Send one signal") and tab.count(css(".partners li")) == 0
}

test "the radio marks the other lines that fit" {
  deal = hearts_deal()
  tab = open_at(Station(:harbor, Deal { ..deal, yours: hand("Js Qs 7s Jd Qd 7d Ac") }))
  expect tab.texts(css(".first-fit .title")) == ["Mostly high"]
  expect tab.count(css(".badge")) == 3
  expect tab.has_text("Send Long in spades", "Also fits")
  expect tab.has_text("Send Long in diamonds", "Also fits")
}

// Thirty lines, of which the first fit is the one at this position.
fn open_with_first_fit_at(at: Int) -> BrowserTab {
  var book = full_book()
  for line in copy book.lines[1..] {
    if line.description.title() is "Line 10" | "Mostly high" | "Long in hearts" {
      book.move_above(line.description, :anything)
    }
  }

  book.move_above(big_hearts, book.lines[at + 1].description)
  open_at(dealt_under(book, big_hearts_deal()))
}

test "the list of signals opens at the first fit, and neither the page nor the focus moves" {
  set_time_limit(120s)
  (width, height, at, is_still) = each((1280, 720, 19, false), (360, 640, 26, true))
  tab = open_with_first_fit_at(at)
  tab.resize(width, height)
  tab.set_reduced_motion(is_still)
  top = tab.bounding_box(css("main")).y
  tab.reload()
  wait(1s)
  expect tab.texts(css(".radio .title"))[at] == "Big hearts" and shows_first_fit(tab)
  expect top == 0.0 and tab.bounding_box(css("main")).y == top and tab.count(css(":focus")) == 0
  for step in ["Codebook", "Play"] { tab.click(step) }
  wait(1s)
  expect shows_first_fit(tab) and tab.bounding_box(css("main")).y == top and tab.is_focused("Play")
}

test "the list of signals can be scrolled away from the first fit, and stays there" {
  set_time_limit(120s)
  tab = open_with_first_fit_at(19)
  wait(1s)
  tab.scroll_by(css(".radio ul"), 0.0, -500.0)
  tab.click("Double")
  wait(1s)
  expect not shows_first_fit(tab)
}
