// How a line of the player's own is played and logged.
import test_tabs { BrowserTab, css, wait }
import ./pages { fill_draft, lines_shown, open_at, open_codebook, saved_harbor, store_station }
import ./rules/cards { Deal }
import ./rules/helpers {
  big_hearts, big_hearts_deal, dealt_under, flipping, hand, send_line, starter_plus,
  starter_plus_on_dashes, written,
}
import ./rules/rounds { Call }

with test_tabs

// Sends the top line on `big_hearts_deal`, through waves that flip just its first mark.
fn send_top_line(tab: BrowserTab) {
  var harbor = saved_harbor(tab)
  harbor.deal_next(big_hearts_deal())
  expect harbor.send(Call { line: harbor.dealt_book().lines[0] }, flipping([:first]))
  store_station(tab, harbor)
  wait(100ms)
}

fn rewrite(tab: BrowserTab, name: Str, new_name: Str, text: Str) {
  tab.click("Codebook")
  tab.click("Edit {name}")
  fill_draft(tab, new_name, text)
  tab.click("Save")
}

fn open_with_pending_tempest() -> BrowserTab {
  tab = open_codebook(starter_plus_on_dashes(big_hearts))
  rewrite(tab, "Big hearts", "Tempest", "hearts:5-7")
  tab.reload()
  tab
}

fn ranked(tab: BrowserTab) -> List<Text> {
  tab.click("Log")
  tab.texts(css(".story")) + tab.texts(css(".remark")) + tab.texts(css(".mix-up .cost"))
}

test "a waiting hand is played by the name and the meaning that it was dealt under" {
  set_time_limit(120s)
  tab = open_with_pending_tempest()
  expect tab.is_visible("Your changes to the code start with the next deal.")
  expect tab.texts(css(".called .title")) == ["Big hearts"]
  expect tab.texts(css(".called small")) == ["3 or more hearts, 5 or more high cards"]
  send_top_line(tab)
  expect tab.texts(css(".tape .marks")) == ["dash dash dash", "dot dash dash"]
  expect tab.texts(css(".readings .title")) == ["Mostly high", "Big hearts", "Mostly low"]
  expect tab.texts(css(".readings .number")) == ["76%", "12%", "11%"]
  expect tab.is_visible("Partner wagers 8+ high cards")
    and tab.texts(css(".outcome .score")) == ["+10"]
  expect tab.has_text(css(".blame"), "would have wagered 6+ hearts, for +40.")
  expect ranked(tab) == ["“Big hearts” read as “Mostly high”", "1 time, since revised", "30 lost"]
  var harbor = saved_harbor(tab)
  harbor.deal_next(big_hearts_deal())
  store_station(tab, harbor)
  tab.click("Play")
  expect tab.texts(css(".called .title")) == ["Mostly high"]
}

test "the ranking follows a line by its hands, and each signal keeps its own name and meaning" {
  set_time_limit(120s)
  tab = open_with_pending_tempest()
  send_top_line(tab)
  rewrite(tab, "Tempest", "Tempest", "hearts:3-7,low:0-2")
  story = "“Tempest” read as “Mostly high”"
  expect ranked(tab) == [story, "1 time", "30 lost"]
  send_top_line(tab)
  tab.click("Play")
  expect tab.texts(css(".readings .number")) == ["76%", "12%", "11%"]
  expect ranked(tab) == [story, "2 times", "60 lost"]
  for step in ["Codebook", "Remove Tempest"] { tab.click(step) }
  expect ranked(tab) == [story, "2 times, since revised", "60 lost"]
  expect tab.texts(css("tbody td:nth-child(2) .title")) == ["Tempest", "Big hearts"]
  expect tab.texts(css("tbody small"))
    == ["3 or more hearts, at most 2 low cards", "3 or more hearts, 5 or more high cards"]
}

test "copies are played from the next deal on, and the ranking follows their new names" {
  set_time_limit(120s)
  deal = Deal { yours: hand("As Ks Js 8s Ah Qc 7d"), partners: hand("Qs 10s 7s Kh 9h 8c Jd") }
  tab = open_at(dealt_under(starter_plus([big_hearts]), deal))
  for step in ["Codebook", "Copy for other suits: Big hearts", "Play"] { tab.click(step) }
  expect tab.is_visible("Your changes to the code start with the next deal.")
  expect tab.texts(css(".radio .title"))[..2] == ["Big hearts", "Mostly high"]
  expect tab.count(css(".radio li")) == 8 and tab.texts(css(".called .title")) == ["Mostly high"]

  var harbor = saved_harbor(tab)
  harbor.deal_again(deal)
  store_station(tab, harbor)
  expect tab.texts(css(".called .title")) == ["Big spades"]
  send_line(edit harbor, written("Big spades", "spades:3-7,high:5-7"), flipping([:first]))
  store_station(tab, harbor)
  expect tab.texts(css(".tape .marks")) == ["dash", "dot"]
  expect tab.texts(css(".readings .title")) == ["Big hearts", "Big spades"]
  expect tab.texts(css(".readings .number")) == ["89%", "11%"]
  expect tab.is_visible("Partner wagers 5+ hearts") and tab.texts(css(".outcome .score")) == ["−20"]
  expect tab.texts(css(".blame")) == [
    "The mix-up cost you 60. If you’d been understood, your partner would have wagered 6+ spades, for +40.",
  ]

  rewrite(tab, "Big spades", "Squall", "spades:3-7,high:5-7")
  rewrite(tab, "Big hearts", "Swell", "hearts:3-7,high:5-7")
  expect ranked(tab) == ["“Squall” read as “Swell”", "1 time", "60 lost"]
  expect tab.texts(css(".mix-up .own")) == ["S♠", "S♥"]
  expect tab.texts(css("tbody .title")) == ["Big spades", "Big hearts"]
}

test "a name that looks like markup is shown as it was typed, on every screen" {
  set_time_limit(120s)
  name = `<b>2♠</b> & "co"`
  tab = open_codebook(starter_plus_on_dashes(big_hearts))
  rewrite(tab, "Big hearts", name, "hearts:3-7,high:5-7")
  expect lines_shown(tab)[0] == name and tab.texts(css(".line .own")) == ["<♥"]
  expect tab.texts(css(".holders .sr-only")).has(name)
  store_station(tab, dealt_under(saved_harbor(tab).book, big_hearts_deal()))
  tab.click("Play")
  expect tab.texts(css(".radio .title"))[0] == name
  send_top_line(tab)
  expect tab.is_visible("You meant “{name}”.") and tab.texts(css(".readings .title"))[1] == name
  expect ranked(tab)[0] == "“{name}” read as “Mostly high”"
  expect tab.texts(css("tbody .title"))[0] == name
}

test "the widest name and a long meaning fit a phone, where a refusal comes into view" {
  set_time_limit(120s)
  name = "W".repeat(24)
  tab = open_codebook(
    starter_plus_on_dashes(written(name, "hearts:3-7,high:5-7,black:1-7,red:2-7"))
  )
  tab.resize(360, 640)
  tab.click("Edit {name}")
  tab.type("Name", "")
  tab.press("enter")
  wait(1s)
  shown = tab.bounding_box(css(".writer .alert"))
  expect shown.y > 0.0 and shown.y + shown.height < 640.0
  expect not tab.overflows_horizontally(css("dialog"))
  for step in ["Cancel", "Play"] {
    tab.click(step)
    expect not tab.overflows_horizontally(css("html"))
  }

  expect not tab.overflows_horizontally(css(".radio ul"))
  send_top_line(tab)
  for step in ["Play", "Log"] {
    tab.click(step)
    expect not tab.overflows_horizontally(css("html"))
  }
}
