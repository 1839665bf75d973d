import test_tabs { open_tab, wait }
import ./pages { hearts_station, open_at, saved_harbor }
import ./rules/helpers { book_of }

with test_tabs

test "a code that was replaced can be brought back after a look at another sea, or a deal elsewhere" {
  set_time_limit(120s)
  var harbor = hearts_station()
  harbor.revise(book_of("mostly_red=-- long_hearts=.- anything=---"))
  tab = open_at(harbor)
  for step in ["Codebook", "Replace with…", "The starter code"] { tab.click(step) }
  if each(true, false) {
    for step in ["Fog Bank", "Harbor Chop"] { tab.click(step) }
  } else {
    open_tab("/").click("Send Long in hearts")
    wait(100ms)
  }

  expect tab.is_enabled("Undo")
  tab.click("Undo")
  expect saved_harbor(tab).book == harbor.book
}
