// Where the list of signals is scrolled to.
import test_tabs { BrowserTab, css, wait }
import ./pages { open_at, shows_first_fit }
import ./rules/helpers { big_hearts, big_hearts_deal, dealt_under, full_book }

with test_tabs

// Thirty lines, of which the first fit is the one at this position.
fn open_with_first_fit_at(at: Int) -> BrowserTab {
  var book = full_book()
  for line in copy book.lines[1..] {
    if line.description.title() is "Line 10" | "Mostly high" | "Long in hearts" {
      book.move_above(line.description, :anything)
    }
  }

  book.move_above(big_hearts, book.lines[at + 1].description)
  open_at(dealt_under(book, big_hearts_deal()))
}

test "the list appears scrolled to the first fit, and neither the page nor the focus moves" {
  set_time_limit(120s)
  (width, height, at, is_still) = each((1280, 720, 19, false), (360, 640, 26, true))
  tab = open_with_first_fit_at(at)
  tab.resize(width, height)
  tab.set_reduced_motion(is_still)
  top = tab.bounding_box(css("main")).y
  tab.reload()
  wait(1s)
  expect tab.texts(css(".radio .title"))[at] == "Big hearts" and shows_first_fit(tab)
  expect top == 0.0 and tab.bounding_box(css("main")).y == top and tab.count(css(":focus")) == 0
  for step in ["Codebook", "Play"] { tab.click(step) }
  wait(1s)
  expect shows_first_fit(tab) and tab.bounding_box(css("main")).y == top and tab.is_focused("Play")
}

test "the list can then be scrolled away from the first fit, and stays there" {
  set_time_limit(120s)
  tab = open_with_first_fit_at(19)
  wait(1s)
  tab.scroll_by(css(".radio ul"), 0.0, -500.0)
  tab.click("Double")
  wait(1s)
  expect not shows_first_fit(tab)
}
