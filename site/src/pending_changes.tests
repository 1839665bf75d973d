import test_tabs { BrowserTab, css, open_tab, wait }
import ./pages { hearts_station, open_at, saved_harbor }
import ./rules/helpers { book_of, dealt_under, five_hearts_deal, hearts_deal }
import ./rules/station { Station }

with test_tabs

const notice = "Your changes to the code start with the next deal."

fn offered_for_hearts(tab: BrowserTab) -> List<Text> {
  tab.texts(css(`[aria-label="Send Long in hearts"] .marks`))
}

test "a change waits for the next deal, through a reload and in every tab, and both screens say so" {
  tab = open_at(Station(:gale, five_hearts_deal()))
  for step in ["Codebook", "Shorten Long in hearts", "Long in hearts, mark 1: dot"] {
    tab.click(step)
  }

  tab.reload()
  tab.click("Codebook")
  expect tab.is_visible("Long in hearts, mark 1: dash")
    and tab.is_disabled("Shorten Long in hearts")
  expect tab.is_visible(notice)
  tab.click("Play")
  expect offered_for_hearts(tab) == ["dot dash"] and tab.is_visible(notice)
  other = open_tab("/")
  expect offered_for_hearts(other) == ["dot dash"] and other.is_visible(notice)
  tab.click("Send Long in hearts")
  wait(3s)
  expect not tab.is_visible(notice)
  tab.click("Next deal")
  wait(100ms)
  expect offered_for_hearts(tab) == ["dash"] and not tab.is_visible(notice)
  expect offered_for_hearts(other) == ["dash"] and not other.is_visible(notice)
}

// Each kind of revision, as the clicks that make it.
const revisions: List<List<Text>> = [
  ["Add Balanced"],
  ["Remove Long in hearts"],
  ["Lengthen Long in hearts", "Add Balanced", "Undo"],
  ["Lengthen Long in hearts", "Undo", "Redo"],
  ["Replace with…", "The starter code"],
  ["Replace with…", "Your code for Fog Bank"],
]

test "no kind of revision changes the radio's lines or its first fit" {
  harbor = dealt_under(book_of("long_hearts=- mostly_red=.. anything=---"), hearts_deal())
  tab = open_at(harbor)
  offered = tab.texts(css(".radio li"))
  tab.click("Codebook")
  for step in revisions[each(0..6)] { tab.click(step) }
  expect saved_harbor(tab).book != harbor.book and tab.is_visible(notice)
  tab.click("Play")
  expect offered.size == 3 and tab.texts(css(".radio li")) == offered
}

test "a change that's made between hands needs no notice" {
  tab = open_at(hearts_station())
  tab.click("Send Long in hearts")
  wait(3s)
  for step in ["Codebook", "Shorten Long in hearts", "Play", "Next deal"] {
    tab.click(step)
    expect not tab.is_visible(notice)
  }

  expect offered_for_hearts(tab) == ["dot"]
}

test "on a phone, the notice comes into view without moving the mark that was tapped" {
  set_time_limit(120s)
  tab = open_at(hearts_station())
  tab.resize(360, 740)
  tab.click("Codebook")
  mark = css(".lines li:first-child .key:first-child")
  before = tab.bounding_box(mark)
  tab.click(mark)
  expect tab.bounding_box(mark) == before and not tab.overflows_horizontally(css("html"))
  shown = tab.bounding_box(css(".pending"))
  expect shown.y > 0.0 and shown.y + shown.height < 740.0
}
