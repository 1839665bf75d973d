import test_tabs { BrowserTab, css, wait }
import ./pages { hearts_station, open_at, saved_harbor }
import ./rules/helpers { pattern }

with test_tabs

fn open_editor() -> BrowserTab {
  tab = open_at(hearts_station())
  tab.click("Codebook")
  tab
}

test "a pattern that's tapped out outlasts a reload, and is sent from the next deal on" {
  tab = open_editor()
  tab.click("Shorten Long in hearts")
  expect tab.is_disabled("Shorten Long in hearts")
  for _ in 0..3 { tab.click("Lengthen Long in hearts") }
  expect tab.is_disabled("Lengthen Long in hearts")
  tab.click("Long in hearts, mark 3: dot")
  tab.reload()
  for step in ["Send Long in hearts", "Next deal", "Send Long in hearts"] {
    tab.click(step)
    wait(3s)
  }

  expect saved_harbor(tab).log.map(round => round.sent) == [pattern(".-"), pattern("..-.")]
}

test "each line says how many hands it takes, and warns if it's hidden or shares a pattern" {
  tab = open_editor()

  // 663,728 hands have five or more high cards, and as many have five or more low ones.
  expect tab.texts(css(".usage"))[..2] == ["19.7% of hands", "19.7% of hands"]
  expect tab.count(css(".caution")) == 0
  tab.click("Remove Mostly high")
  tab.click("Add Nearly all high")
  expect tab.texts(css(".usage"))[0] == "4.1% of hands"
  tab.click("Add Mostly high")
  tab.click("Long in hearts, mark 2: dash")
  expect tab.texts(css(".caution")) == [
    "Never the first fit: the lines above take all its hands.",
    "Same pattern as: Long in hearts",
    "Same pattern as: Long in spades",
  ]
}

test "a line can be dragged above another" {
  set_time_limit(120s)
  tab = open_editor()
  tab.drag(css(".line .title", text: "Long in hearts"), css(".line .title", text: "Mostly high"))
  wait(1s)
  expect saved_harbor(tab).book.lines[0].description == :long_hearts
}

test "a double click adds or removes just one line" {
  tab = open_editor()
  tab.double_click(css(".unused button:first-child"))
  expect tab.count(css(".line")) == 8
  tab.double_click(css(`li:first-child [aria-label^="Remove"]`))
  expect tab.count(css(".line")) == 7
}

test "the keys can move a line to the bottom, where it stays above Anything else" {
  set_time_limit(120s)
  tab = open_editor()
  tab.press_in(css(".lines li:nth-child(5) > button"), "space")
  for key in ["down", "down", "space"] { tab.press(key) }
  expect saved_harbor(tab).book.lines[4..].map(line => line.description)
    == [:long_diamonds, :long_clubs, :anything]
}
