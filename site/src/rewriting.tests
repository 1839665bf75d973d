// Editing a line of the player's own, and what becomes of a draft when another tab saves.
import test_tabs { BrowserTab, css, open_tab, wait }
import ./pages { fill_draft, lines_shown, open_codebook, saved_game, saved_harbor, store_station }
import ./rules/codebook { Codebook, Line }
import ./rules/helpers {
  big_hearts, big_hearts_deal, dealt_under, full_book, starter_plus_on_dashes, written,
}

with test_tabs

const has_changed =
  "This line has changed in another tab since you opened it, so your draft can’t replace it."

fn refusals(tab: BrowserTab) -> List<Text> { tab.texts(css(".writer .alert")) }

test "an edit keeps the line's place and pattern, even in a full code, and one Undo takes it back" {
  set_time_limit(120s)
  var book = full_book()
  book.move_above(big_hearts, :anything)
  tab = open_codebook(book)
  tab.click("Edit Big hearts")
  expect tab.value("Name") == "Big hearts" and tab.texts(css(".range")) == ["3 to 7", "5 to 7"]
  expect tab.value("Count 1") == "hearts"
  fill_draft(tab, "Tempest", "hearts:5-7")
  tab.click("Save")
  expect saved_harbor(tab).book.lines[28]
    == Line { description: written("Tempest", "hearts:5-7"), pattern: book.lines[28].pattern }
  expect tab.is_focused("Edit Tempest")
  tab.click("Undo")
  expect saved_harbor(tab).book == book and tab.is_disabled("Undo")
}

test "a new name is a revision, and a save that changes nothing isn't" {
  tab = open_codebook(starter_plus_on_dashes(big_hearts))
  tab.click("Edit Big hearts")
  fill_draft(tab, " Big hearts ", "high:5-7,clubs:0-7,hearts:3-7")
  tab.click("Save")
  expect not tab.is_visible("Save") and tab.is_disabled("Undo") and tab.count(css(".pending")) == 0
  tab.click("Edit Big hearts")
  tab.type("Name", "Big Hearts")
  tab.click("Save")
  expect tab.is_enabled("Undo") and tab.count(css(".pending")) == 1
}

test "renaming a copy leaves the other sea's line alone" {
  tab = open_codebook(starter_plus_on_dashes(big_hearts))
  for step in ["Full Gale", "Replace with…", "Your code for Harbor Chop", "Edit Big hearts"] {
    tab.click(step)
  }

  tab.type("Name", "Tempest")
  tab.click("Save")
  expect saved_game(tab).station(:gale).book.lines[0].description.title() == "Tempest"
  expect saved_harbor(tab).book == starter_plus_on_dashes(big_hearts)
}

test "of two tabs that edit one line, the second to save is told, and keeps its draft" {
  set_time_limit(120s)
  (first, second) = (open_codebook(starter_plus_on_dashes(big_hearts)), open_tab("/"))
  first.click("Edit Big hearts")
  for step in ["Codebook", "Edit Big hearts"] { second.click(step) }
  second.type("Least hearts", "4")
  first.type("Name", "Tempest")
  first.click("Save")
  wait(100ms)
  second.click("Save")
  expect refusals(second) == [has_changed]
  expect second.value("Name") == "Big hearts"
    and second.texts(css(".range")) == ["4 to 7", "5 to 7"]
  expect saved_harbor(second).book
    == starter_plus_on_dashes(written("Tempest", "hearts:3-7,high:5-7"))
}

test "a draft is checked against another tab's code, whether or not this one has heard of it" {
  set_time_limit(120s)
  (opener, theirs, said) = each(
    ("Edit Big hearts", Codebook.starter(), has_changed),
    (
      "Write your own",
      starter_plus_on_dashes(written("Theirs", "clubs:2-3")),
      "Exactly the same hands fit “Theirs”.",
    ),
    ("Write your own", full_book(), "This code is full, at 30 lines. Remove one to add another."),
  )
  tab = open_codebook(starter_plus_on_dashes(big_hearts))
  tab.click(opener)
  fill_draft(tab, "Mine", "clubs:2-3")
  store_station(tab, dealt_under(theirs, big_hearts_deal()), is_heard: each(true, false))
  tab.click("Save")
  expect refusals(tab) == [said] and tab.value("Name") == "Mine"
  expect saved_harbor(tab).book == theirs
}

test "if it passes, it's added to that code, and Undo goes back no further" {
  tab = open_codebook(Codebook.starter())
  for step in ["Add Balanced", "Write your own"] { tab.click(step) }
  fill_draft(tab, "Mine", "clubs:2-3")
  theirs = starter_plus_on_dashes(big_hearts)
  store_station(tab, dealt_under(theirs, big_hearts_deal()), is_heard: each(true, false))
  tab.click("Save")
  expect lines_shown(tab)[..3] == ["Mine", "Big hearts", "Mostly high"]
  tab.click("Undo")
  expect saved_harbor(tab).book == theirs and tab.is_disabled("Undo")
}

test "a draft is saved in its own sea, though another tab has moved to one with the same line" {
  set_time_limit(120s)
  (first, second) = (open_codebook(starter_plus_on_dashes(big_hearts)), open_tab("/"))
  first.click("Edit Big hearts")
  first.type("Name", "Tempest")
  for step in ["Fog Bank", "Codebook", "Replace with…", "Your code for Harbor Chop"] {
    second.click(step)
  }

  wait(100ms)
  expect first.is_visible(
    "Another tab has moved to Fog Bank. This line will still be saved in Harbor Chop."
  )
  first.click("Save")
  expect saved_game(first).station(:fog).book == starter_plus_on_dashes(big_hearts)
  expect saved_harbor(first).book.lines[0].description.title() == "Tempest"
  for step in ["Harbor Chop", "Undo"] { first.click(step) }
  expect saved_harbor(first).book == starter_plus_on_dashes(big_hearts)
}

test "the keys alone can write a line, open it again and leave it as it was" {
  set_time_limit(120s)
  tab = open_codebook(Codebook.starter())
  tab.press_in("Write your own", "enter")
  expect tab.is_focused("Name")
  keys = "a tab down tab right right tab left tab enter tab right shift+tab shift+tab"
  for key in keys.words() { tab.press(key) }
  expect tab.is_focused("Remove the condition on hearts")
  tab.press_in("Name", "enter")
  mine = written("a", "spades:1-7,hearts:2-6")
  expect saved_harbor(tab).book.lines[0].description == mine and tab.is_focused("Edit a")
  for key in ["enter", "b", "escape"] { tab.press(key) }
  expect saved_harbor(tab).book.lines[0].description == mine and tab.is_focused("Edit a")
}
