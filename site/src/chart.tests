import test_tabs { css, open_tab }
import ./pages { open_codebook }
import ./rules/codebook { Codebook }
import ./rules/helpers { written }

test "the chart shows where a pattern drifts in this sea, and what it's then taken to mean"
    with test_tabs {
  tab = open_tab("/")
  tab.click("Fog Bank")
  tab.click("Codebook")
  expect tab.count(css(".chart button")) == 30
  two_marks = `[aria-label="2 marks"]`
  tab.click(css("{two_marks} button:nth-child(2)"))
  expect tab.texts(css("{two_marks} .marks")) == ["dot dot", "dot dash", "dash dash", "dash dot"]
  expect tab.texts(css(".chance")) == ["44%", "54%", "1%", "1%"]
  tab.click("Remove Long in spades")
  expect tab.texts(css("{two_marks} .holders .sr-only"))
    == ["Long in hearts", "Long in diamonds", "Long in clubs"]
}

test "in Long Rollers, a pattern mostly arrives whole or with every mark flipped" with test_tabs {
  tab = open_tab("/")
  for step in ["Long Rollers", "Codebook"] { tab.click(step) }
  three_marks = `[aria-label="3 marks"]`
  tab.click(css("{three_marks} button:first-child"))
  expect tab.texts(css("{three_marks} .marks")) == [
    "dot dot dot", "dot dot dash", "dot dash dash", "dot dash dot", "dash dash dot",
    "dash dash dash", "dash dot dash", "dash dot dot",
  ]
  expect tab.texts(css("{three_marks} .chance"))
    == ["45%", "2%", "2%", "<1%", "2%", "45%", "<1%", "2%"]
  expect tab.count(css(".chance")) == 8
}

test "a line with a condition on exactly one suit has that suit in its emblem" with test_tabs {
  var book = Codebook.starter()
  for (name, text) in [
    ("Big hearts", "hearts:3-7,high:5-7"),
    ("Big spades", "spades:3-7,clubs:0-7,high:5-7"),
    ("e\u{301}cueil", "clubs:0-0,black:2-7"),
    ("🌊 Swell", "diamonds:2-2"),
    ("Four", "high:4-4"),
    ("Mixed", "hearts:3-7,clubs:0-1"),
    ("Ruby", "red:6-7"),
  ] {
    book.add(written(name, text))
  }

  tab = open_codebook(book)
  emblems: List<Text> = ["B♥", "B♠", "e\u{301}♣", "🌊♦", "Fo", "Mi", "Ru"]
  expect tab.texts(css(".chart .own")) == emblems
  expect tab.texts(css(".line .own")) == emblems.reversed()
}
