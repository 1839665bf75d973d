// "Replace with…", and when it asks first.
import test_tabs { BrowserTab, css, open_tab, wait }
import ./pages { open_codebook, saved_game, saved_harbor, store_game, write_line }
import ./rules/codebook { Codebook }
import ./rules/helpers { big_hearts, starter_under, starter_with }
import ./rules/save { Save }
import ./rules/seas { Sea }

with test_tabs

const fog_code = "Your code for Fog Bank"

fn replace_with(tab: BrowserTab, item: Str) {
  for step in ["Replace with…", item] { tab.click(step) }
}

fn is_asking(tab: BrowserTab) -> Bool { tab.count(css("dialog")) > 0 }

fn warns_of(tab: BrowserTab, lines: Int) -> Bool {
  tab.is_visible("{lines.with_noun("line", "lines")} of your own would go.")
}

fn with_code(take game: Save, sea: Sea, book: Codebook) -> Save {
  expect game.revise(game.station(sea).seen(), book)
  game
}

fn open_with_copies() -> BrowserTab {
  tab = open_codebook(Codebook.starter())
  write_line(tab, "Big hearts", "hearts:3-7,high:5-7")
  tab.click("Copy for other suits: Big hearts")
  tab
}

test "it asks before lines of your own go, and a yes is one revision" {
  set_time_limit(120s)
  tab = open_with_copies()
  eleven = saved_harbor(tab).book
  replace_with(tab, "The starter code")
  expect eleven.lines.size == 11 and saved_harbor(tab).book == eleven and warns_of(tab, 4)
  tab.click("Replace")
  expect saved_harbor(tab).book == Codebook.starter() and tab.count(css(".line")) == 7
  tab.click("Undo")
  expect saved_harbor(tab).book == eleven
}

test "cancelling leaves the code and Undo as they were" {
  set_time_limit(120s)
  tab = open_with_copies()
  before = saved_game(tab)
  replace_with(tab, "The starter code")
  if each(true, false) { tab.click("Cancel") } else { tab.press("escape") }
  expect saved_game(tab) == before and not is_asking(tab) and tab.is_disabled("Redo")
  tab.click("Undo")
  expect saved_harbor(tab).book == starter_under([big_hearts])
}

test "a line that the new code has on another pattern isn't counted" {
  set_time_limit(120s)
  tab = open_with_copies()
  store_game(tab, with_code(saved_game(tab), :fog, starter_with(big_hearts)))
  replace_with(tab, fog_code)
  expect warns_of(tab, 3)
}

test "a code with no line of your own is replaced with no question" {
  tab = open_codebook(starter_under([:balanced]))
  replace_with(tab, "The starter code")
  expect saved_harbor(tab).book == Codebook.starter() and not is_asking(tab)
}
