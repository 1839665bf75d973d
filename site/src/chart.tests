import test_tabs { css, open_tab }

test "the chart shows where a pattern drifts in this sea, and what it's then taken to mean"
    with test_tabs {
  tab = open_tab("/")
  tab.click("Fog Bank")
  tab.click("Codebook")
  expect tab.count(css(".chart button")) == 30
  two_marks = `[aria-label="2 marks"]`
  tab.click(css("{two_marks} button:nth-child(2)"))
  expect tab.texts(css("{two_marks} .marks")) == ["dot dot", "dot dash", "dash dash", "dash dot"]
  expect tab.texts(css(".chance")) == ["44%", "54%", "1%", "1%"]
  tab.click("Remove Long in spades")
  expect tab.texts(css("{two_marks} .holders .sr-only"))
    == ["Long in hearts", "Long in diamonds", "Long in clubs"]
}
