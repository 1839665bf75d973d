import test_tabs { BrowserTab, css, wait }
import ./pages {
  lines_shown, open_at, open_codebook, read_ranking, rewrite_line, saved_harbor, store_station,
  write_line,
}
import ./rules/cards { Deal }
import ./rules/codebook { Codebook }
import ./rules/descriptions { Description }
import ./rules/extents { Census }
import ./rules/helpers {
  big_hearts, big_hearts_deal, dealt_under, flipping, full_book, hand, pattern, send_line,
  starter_plus, written,
}

with test_tabs

const copy_big_hearts = "Copy for other suits: Big hearts"

fn refusals(tab: BrowserTab) -> List<Text> { tab.texts(css(".copier .alert")) }

test "the copies go below the original, as one revision that outlasts a reload" {
  set_time_limit(120s)
  tab = open_codebook(Codebook.starter())
  write_line(tab, "Big hearts", "hearts:3-7,high:5-7")
  wait(1s)
  expect tab.texts(css(".usage"))[1] == "15.4% of hands" and tab.texts(css(".rating")) == ["93"]
  tab.click(copy_big_hearts)
  wait(1s)
  copied = saved_harbor(tab).book
  expect lines_shown(tab)[..5]
    == ["Big hearts", "Big spades", "Big clubs", "Big diamonds", "Mostly high"]
  expect copied.lines[..4].map(line => line.pattern) == [".", "-", ".--", ".-."].map(pattern)
  expect tab.texts(css(".usage"))[..5]
    == ["4.3", "4.0", "3.7", "3.4", "4.3"].map(percent => "{percent}% of hands")
  expect tab.texts(css(".line .own")) == ["B♥", "B♠", "B♣", "B♦"]
  expect tab.texts(css(".line small"))[1] == "3 or more spades, 5 or more high cards"
  expect tab.texts(css(".rating")) == ["95"] and refusals(tab).is_empty()
  tab.click("Undo")
  expect saved_harbor(tab).book == starter_plus([big_hearts])
  tab.click("Redo")
  tab.reload()
  tab.click("Codebook")
  expect saved_harbor(tab).book == copied and lines_shown(tab)[3] == "Big diamonds"
}

test "a line is copied where it stands, and editing one copy leaves the others alone" {
  set_time_limit(120s)
  tempest = written("Tempest", "clubs:4-7,black:6-7")
  var book = starter_plus([tempest])
  book.move_above(tempest, :long_spades)
  tab = open_codebook(book)
  tab.click("Copy for other suits: Tempest")
  expect lines_shown(tab)[1..7]
    == ["Mostly low", "Tempest", "Tempest ♠", "Tempest ♥", "Tempest ♦", "Long in spades"]
  expect tab.texts(css(".line small"))[3..6] == [
    "4 or more spades, 6 or more black cards",
    "4 or more hearts, 6 or more red cards",
    "4 or more diamonds, 6 or more red cards",
  ]
  var lines = copy saved_harbor(tab).book.lines
  expect lines[2..6].map(line => Census.of(line.description).hands) == List.filled(4, 44_696)
  tab.click("Edit Tempest ♥")
  tab.type("Least hearts", "5")
  tab.click("Save")
  lines[4].description = written("Tempest ♥", "hearts:5-7,red:6-7")
  expect saved_harbor(tab).book.lines == lines
}

test "copying is only offered for a line of your own with a condition on exactly one suit" {
  set_time_limit(120s)
  tab = open_codebook(
    starter_plus(
      descriptions.presets + [
        written("Four", "high:4-4"),
        written("Mixed", "hearts:3-7,clubs:0-1"),
        written("Diamonds, none", "diamonds:0-0,high:4-4"),
      ]
    )
  )
  expect lines_shown(tab).size == 23 and tab.texts(css(".copier")) == ["Copy for other suits"]
  tab.click("Copy for other suits: Diamonds, none")
  expect lines_shown(tab)[1..4] == ["Spades, none", "Hearts, none", "Clubs, none"]
  expect tab.texts(css(".line .own")) == ["D♦", "S♠", "H♥", "C♣", "Mi", "Fo"]
}

test "a refused copying says why, and leaves the code and Undo as they were" {
  set_time_limit(120s)
  (added, said): (List<Description>, Text) = each(
    ([written("big CLUBS", "clubs:5-7"), big_hearts], "The name “Big clubs” is taken."),
    (
      [written("Long and shapely hearts", "hearts:3-7,high:5-7")],
      "“Long and shapely diamonds” has 25 characters, and a name can have at most 24.",
    ),
    (
      [:no_spades, :no_diamonds, written("No hearts", "hearts:0-0")],
      "“No spades” would fit exactly the same hands as “Void in spades”. “No diamonds” would fit exactly the same hands as “Void in diamonds”.",
    ),
  )
  book = starter_plus(added)
  tab = open_codebook(book)
  for step in ["Add Balanced", "Undo"] { tab.click(step) }
  tab.click("Copy for other suits: {book.lines[0].description.title()}")
  expect refusals(tab) == ["Nothing was copied. {said}"]
  expect saved_harbor(tab).book == book and tab.is_disabled("Undo") and tab.is_enabled("Redo")
}

test "a code of 28 lines has no room for copies, until a line is removed" {
  set_time_limit(120s)
  var book = full_book()
  for removed in [Description.mostly_high, :mostly_low] { book.remove(removed) }
  tab = open_codebook(book)
  tab.click(copy_big_hearts)
  expect refusals(tab)
    == ["Nothing was copied. There’s no room for three more lines, since a code holds 30."]
  expect saved_harbor(tab).book == book and tab.is_disabled("Undo")
  for step in ["Remove Long in clubs", "Undo", "Redo", "Undo"] {
    tab.click(step)
    expect refusals(tab).is_empty()
  }

  for step in ["Redo", copy_big_hearts] { tab.click(step) }
  expect lines_shown(tab).size == 30 and refusals(tab).is_empty()
  expect tab.is_visible("This code is full, at 30 lines. Remove one to add another.")
}

test "copying doesn't erase a code that this tab hasn't heard of" {
  tab = open_codebook(starter_plus([big_hearts]))
  theirs = starter_plus([big_hearts, :balanced])
  store_station(tab, dealt_under(theirs, big_hearts_deal()), is_heard: false)
  tab.click(copy_big_hearts)
  expect saved_harbor(tab).book == theirs and lines_shown(tab)[..2] == ["Balanced", "Big hearts"]
}

test "the keys alone can copy a line, and the focus goes to the first copy" {
  set_time_limit(120s)
  tab = open_codebook(starter_plus([big_hearts]))
  tab.focus("Remove Big hearts")
  for key in ["tab", each("enter", "space")] { tab.press(key) }
  expect lines_shown(tab).size == 11 and tab.is_focused("Edit Big spades")
}

test "a double click copies once, and isn't refused" {
  set_time_limit(120s)
  tab = open_codebook(starter_plus([big_hearts]))
  tab.double_click(copy_big_hearts)
  expect lines_shown(tab).size == 11 and refusals(tab).is_empty()
}

test "a tap copies a line on a phone, where a refusal comes into view" {
  set_time_limit(120s)
  wide = written("W".repeat(22), "hearts:3-7,high:5-7")
  var book = starter_plus([wide])
  book.move_above(wide, :anything)
  tab = test_tabs.open_blank_tab()
  tab.add_touch_screen()
  tab.resize(360, 640)
  tab.visit("/")
  store_station(tab, dealt_under(book, big_hearts_deal()))
  tab.tap("Codebook")
  for _ in 0..2 {
    tab.tap("Copy for other suits: {wide.title()}")
    wait(1s)
    expect lines_shown(tab).size == 11 and not tab.overflows_horizontally(css("html"))
  }

  shown = tab.bounding_box(css(".copier .alert"))
  expect shown.y > 0.0 and shown.y + shown.height <= tab.bounding_box(css(".pinned")).y
}

test "a copy is named for its own suit, where the original has a symbol or a singular" {
  tab = open_codebook(starter_plus([written("One Heart ♥", "hearts:1-1")]))
  tab.click("Copy for other suits: One Heart ♥")
  expect lines_shown(tab)[..4] == ["One Heart ♥", "One Spade ♠", "One Club ♣", "One Diamond ♦"]
}

test "a copy for the other color trades red for black in its conditions, but not in its name" {
  tab = open_codebook(Codebook.starter())
  write_line(tab, "Red heart", "hearts:2-7,red:5-7")
  tab.click("Copy for other suits: Red heart")
  expect lines_shown(tab)[1..4] == ["Red spade", "Red club", "Red diamond"]
  expect saved_harbor(tab).book.lines[1..4].map(line => line.pattern)
    == ["-", ".--", ".-."].map(pattern)
  expect tab.texts(css(".line small"))[1..4] == [
    "2 or more spades, 5 or more black cards",
    "2 or more clubs, 5 or more black cards",
    "2 or more diamonds, 5 or more red cards",
  ]
  expect tab.texts(css(".line .own"))[1..] == ["R♠", "R♣", "R♦"]
}

test "copies are played from the next deal on, and the ranking follows their new names" {
  set_time_limit(120s)
  deal = Deal { yours: hand("As Ks Js 8s Ah Qc 7d"), partners: hand("Qs 10s 7s Kh 9h 8c Jd") }
  tab = open_at(dealt_under(starter_plus([big_hearts]), deal))
  for step in ["Codebook", copy_big_hearts, "Play"] { tab.click(step) }
  expect tab.is_visible("Your changes to the code start with the next deal.")
  expect tab.texts(css(".radio .title"))[..2] == ["Big hearts", "Mostly high"]
  expect tab.count(css(".radio li")) == 8 and tab.texts(css(".first-fit .title")) == ["Mostly high"]

  var harbor = saved_harbor(tab)
  harbor.deal_again(deal)
  store_station(tab, harbor)
  expect tab.texts(css(".first-fit .title")) == ["Big spades"]
  send_line(edit harbor, written("Big spades", "spades:3-7,high:5-7"), flipping([:first]))
  store_station(tab, harbor)
  expect tab.texts(css(".tape .marks")) == ["dash", "dot"]
  expect tab.texts(css(".readings .title")) == ["Big hearts", "Big spades"]
  expect tab.texts(css(".readings .number")) == ["89%", "11%"]
  expect tab.is_visible("Partner wagers 5+ hearts") and tab.texts(css(".outcome .score")) == ["−20"]
  expect tab.texts(css(".blame")) == [
    "The mix-up cost you 60. If you’d been understood, your partner would have wagered 6+ spades, for +40.",
  ]

  rewrite_line(tab, "Big spades", "Squall", "spades:3-7,high:5-7")
  rewrite_line(tab, "Big hearts", "Swell", "hearts:3-7,high:5-7")
  expect read_ranking(tab) == ["“Squall” read as “Swell”", "1 time", "60 lost"]
  expect tab.texts(css(".mix-up .own")) == ["S♠", "S♥"]
  expect tab.texts(css("tbody .title")) == ["Big spades", "Big hearts"]
}
