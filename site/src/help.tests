import test_tabs { css, open_tab }

test "the rules list the prizes" with test_tabs {
  tab = open_tab("/")
  tab.click("How to play")
  expect tab.texts(css(".prizes li")) == [
    "5 or more +20", "6 or more +40", "7 or more +80", "8 or more +10", "9 or more +25",
    "10 or more +50",
  ]
  tab.click("Aye aye")
  expect tab.count(css(".prizes")) == 0
}

test "the rules explain writing and copying a description, and the four stars" with test_tabs {
  tab = open_tab("/")
  tab.click("How to play")
  for words in [
    "Write your own",
    "up to 4 conditions",
    "holds 30 lines",
    "Copy for other suits",
    "four stars",
  ] {
    expect tab.has_text(css(".rules"), words)
  }
}
