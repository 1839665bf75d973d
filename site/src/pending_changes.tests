import test_tabs { BrowserTab, css, open_tab, wait }
import ./pages {
  hearts_station, open_at, open_codebook, read_ranking, rewrite_line, saved_harbor, send_top_line,
  store_station,
}
import ./rules/helpers {
  big_hearts, big_hearts_deal, book_of, calm, dealt_under, five_hearts_deal, hearts_deal, send_line,
  starter_plus_on_dashes,
}
import ./rules/station { Station }

with test_tabs

const notice = "Your changes to the code start with the next deal."
const offer = "Deal again with the new code"

fn offered_for_hearts(tab: BrowserTab) -> List<Text> {
  tab.texts(css(`[aria-label="Send Long in hearts"] .marks`))
}

test "a change waits for the next deal, through a reload and in every tab, and both screens say so" {
  tab = open_at(Station(:gale, five_hearts_deal()))
  for step in ["Codebook", "Shorten Long in hearts", "Long in hearts, mark 1: dot"] {
    tab.click(step)
  }

  tab.reload()
  tab.click("Codebook")
  expect tab.is_visible("Long in hearts, mark 1: dash")
    and tab.is_disabled("Shorten Long in hearts")
  expect tab.is_visible(notice)
  tab.click("Play")
  expect offered_for_hearts(tab) == ["dot dash"] and tab.is_visible(notice)
  other = open_tab("/")
  expect offered_for_hearts(other) == ["dot dash"] and other.is_visible(notice)
  tab.click("Send Long in hearts")
  wait(3s)
  expect not tab.is_visible(notice)
  tab.click("Next deal")
  wait(100ms)
  expect offered_for_hearts(tab) == ["dash"] and not tab.is_visible(notice)
  expect offered_for_hearts(other) == ["dash"] and not other.is_visible(notice)
}

test "a line that's shortened after the deal is still sent as it was" {
  tab = open_at(Station(:gale, five_hearts_deal()))
  for step in ["Codebook", "Shorten Long in hearts", "Play", "Send Long in hearts"] {
    tab.click(step)
  }

  wait(3s)
  expect tab.texts(css(".sent .marks")) == ["dot dash"]
  expect tab.count(css(".readings li")) == 3
}

// Each kind of revision, as the clicks that make it.
const revisions: List<List<Text>> = [
  ["Add Balanced"],
  ["Remove Long in hearts"],
  ["Lengthen Long in hearts", "Add Balanced", "Undo"],
  ["Lengthen Long in hearts", "Undo", "Redo"],
  ["Replace with…", "The starter code"],
  ["Replace with…", "Your code for Fog Bank"],
]

test "no kind of revision changes the radio's lines or its first fit" {
  set_time_limit(120s)
  harbor = dealt_under(book_of("long_hearts=- mostly_red=.. anything=---"), hearts_deal())
  tab = open_at(harbor)
  offered = tab.texts(css(".radio li"))
  tab.click("Codebook")
  for step in revisions[each(0..6)] { tab.click(step) }
  expect saved_harbor(tab).book != harbor.book and tab.is_visible(notice)
  tab.click("Play")
  expect offered.size == 3 and tab.texts(css(".radio li")) == offered
}

test "a change that's made between hands needs no notice" {
  tab = open_at(hearts_station())
  tab.click("Send Long in hearts")
  wait(3s)
  for step in ["Codebook", "Shorten Long in hearts", "Play", "Next deal"] {
    tab.click(step)
    expect not tab.is_visible(notice)
  }

  expect offered_for_hearts(tab) == ["dot"]
}

test "on a phone, the notice comes into view without moving the mark that was tapped" {
  set_time_limit(120s)
  tab = open_at(hearts_station())
  tab.resize(360, 740)
  tab.click("Codebook")
  mark = css(".lines li:first-child .key:first-child")
  before = tab.bounding_box(mark)
  tab.click(mark)
  expect tab.bounding_box(mark) == before and not tab.overflows_horizontally(css("html"))
  shown = tab.bounding_box(css(".pending"))
  expect shown.y > 0.0 and shown.y + shown.height < 740.0
}

test "before the first signal, either screen offers fresh cards under the new code" {
  tab = open_at(hearts_station())
  for step in ["Codebook", "Remove Long in hearts", "Play"] { tab.click(step) }
  expect tab.texts(css(".first-fit .title")) == ["Long in hearts"] and tab.is_visible(offer)
  for step in ["Codebook", "Undo"] { tab.click(step) }
  expect not tab.is_visible(notice) and not tab.is_visible(offer)
  tab.click("Redo")
  expect tab.is_visible(notice)
  for step in each([offer, "Play"], ["Play", offer]) { tab.click(step) }
  expect not tab.is_visible("Send Long in hearts") and not tab.is_visible(notice)
  expect tab.is_visible("Deal 1 of 10") and saved_harbor(tab).log.is_empty()
  fresh = saved_harbor(tab).unplayed else panic("a hand is waiting")
  expect Set.of(fresh.yours) != Set.of(hearts_deal().yours)
  expect Set.of(fresh.partners) != Set.of(hearts_deal().partners)
  expect tab.texts(css(".yours .sr-only")) == fresh.yours.map(card => card.title())
}

test "with a round in the log, a changed code doesn't offer to deal again" {
  var harbor = hearts_station()
  send_line(edit harbor, :long_hearts, calm)
  harbor.deal_next(hearts_deal())
  tab = open_at(harbor)
  tab.click("Codebook")
  for step in ["Remove Long in hearts", "Play"] {
    tab.click(step)
    expect tab.is_visible(notice) and not tab.is_visible(offer)
  }
}

test "dealing again switches off the old hand's double, and moves the focus to the first fit" {
  tab = open_at(hearts_station())
  for step in ["Codebook", "Add Balanced", "Play", "Double", offer] { tab.click(step) }
  expect not tab.is_checked("Double") and tab.is_focused(css(".first-fit"))
}

test "a waiting hand is played by the name and the meaning that it was dealt under" {
  set_time_limit(120s)
  tab = open_codebook(starter_plus_on_dashes(big_hearts))
  rewrite_line(tab, "Big hearts", "Tempest", "hearts:5-7")
  tab.reload()
  expect tab.is_visible(notice)
  expect tab.texts(css(".first-fit .title")) == ["Big hearts"]
  expect tab.texts(css(".first-fit small")) == ["3 or more hearts, 5 or more high cards"]
  send_top_line(tab)
  expect tab.texts(css(".tape .marks")) == ["dash dash dash", "dot dash dash"]
  expect tab.texts(css(".readings .title")) == ["Mostly high", "Big hearts", "Mostly low"]
  expect tab.texts(css(".readings .number")) == ["76%", "12%", "11%"]
  expect tab.is_visible("Partner wagers 8+ high cards")
    and tab.texts(css(".outcome .score")) == ["+10"]
  expect tab.has_text(css(".blame"), "would have wagered 6+ hearts, for +40.")
  expect read_ranking(tab)
    == ["“Big hearts” read as “Mostly high”", "1 time, since revised", "30 lost"]
  var harbor = saved_harbor(tab)
  harbor.deal_next(big_hearts_deal())
  store_station(tab, harbor)
  tab.click("Play")
  expect tab.texts(css(".first-fit .title")) == ["Mostly high"]
}
