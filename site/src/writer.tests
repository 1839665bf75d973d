// The form in which a player writes or edits a line of their own.
import test_tabs { BrowserTab, css, open_tab, wait }
import ./pages {
  fill_draft, lines_shown, open_codebook, saved_game, saved_harbor, store_station, write_line,
}
import ./rules/codebook { Codebook, Line }
import ./rules/helpers {
  big_hearts, big_hearts_deal, dealt_under, full_book, pattern, starter_plus,
  starter_plus_on_dashes, written,
}

with test_tabs

fn preview(tab: BrowserTab) -> List<Text> { tab.texts(css(".preview [role=status] p")) }

fn refusals(tab: BrowserTab) -> List<Text> { tab.texts(css(".writer .alert")) }

// Writing a new line.

test "a line is previewed, and once it's saved, it's on top like any other" {
  set_time_limit(120s)
  tab = open_codebook(Codebook.starter())
  wait(1s)
  tab.click("Write your own")
  fill_draft(tab, "Big hearts", "hearts:3-7,high:5-7")
  expect preview(tab)
    == ["3 or more hearts, 5 or more high cards", "4.3% of hands (145,496 of 3,365,856)"]
  expect Set.of(tab.texts(css(".example .sr-only"))).size == 7
  expect tab.count(css(".example .hearts")) >= 3 and tab.count(css(".example .crown")) >= 5
  expect saved_harbor(tab).book == Codebook.starter()
  tab.click("Save")
  wait(1s)
  expect saved_harbor(tab).book.lines[0] == Line { description: big_hearts, pattern: pattern(".") }
  expect tab.texts(css(".usage"))[..2] == ["4.3% of hands", "15.4% of hands"]
  expect tab.texts(css(".rating")) == ["93"] and tab.texts(css(".trial .points")) == ["+6"]
  expect tab.texts(css(".line .own")) == ["B♥"]
  tab.click("Undo")
  expect saved_harbor(tab).book == Codebook.starter() and tab.is_disabled("Undo")
  tab.click("Redo")
  tab.reload()
  for step in ["Full Gale", "Codebook", "Replace with…", "Your code for Harbor Chop"] {
    tab.click(step)
  }

  wait(1s)
  expect lines_shown(tab)[0] == "Big hearts" and tab.texts(css(".rating")) == ["63"]
}

test "the meaning is in the order of the counts, and a rare line's share isn't shown as zero" {
  tab = open_codebook(Codebook.starter())
  tab.click("Write your own")
  fill_draft(tab, "Rare", "high:4-4,clubs:0-1,hearts:2-3,spades:0-0")
  expect preview(tab) == [
    "no spades, 2 to 3 hearts, at most 1 club, exactly 4 high cards",
    "0.4% of hands (14,660 of 3,365,856)",
  ]
  expect not tab.is_visible("Add a condition")
  fill_draft(tab, "Rare", "spades:4-7,high:7-7")
  expect preview(tab)
    == ["4 or more spades, exactly 7 high cards", "<0.1% of hands (220 of 3,365,856)"]
  tab.click("Save")
  expect tab.texts(css(".usage"))[0] == "<0.1% of hands"
}

test "a refused draft gets its reason, and the code, Undo and the draft stay as they were" {
  set_time_limit(120s)
  (name, text, said) = each(
    ("A", "spades:5-7,high:7-7", "No hand fits these conditions."),
    ("A", "low:0-2", "Exactly the same hands fit “Mostly high”."),
    ("A", "hearts:0-7", "Exactly the same hands fit “Anything else”."),
    ("A", "hearts:3-7,low:0-2", "Exactly the same hands fit “Big hearts”."),
    (" balanced ", "clubs:2-3", "One of the game’s descriptions is named “Balanced”."),
    ("big HEARTS", "clubs:2-3", "Another line of this code is named “Big hearts”."),
    ("   ", "clubs:2-3", "Give it a name."),
    ("abcdefghijklmnopqrstuvwxy", "clubs:2-3", "A name can have at most 24 characters."),
  )
  tab = open_codebook(starter_plus_on_dashes(big_hearts))
  for step in ["Add Mostly red", "Undo", "Write your own"] { tab.click(step) }
  fill_draft(tab, name, text)
  shown = (tab.texts(css(".range")), preview(tab))
  tab.click("Save")
  expect refusals(tab) == [said]
  expect tab.value("Name") == name and (tab.texts(css(".range")), preview(tab)) == shown
  tab.click("Cancel")
  expect saved_harbor(tab).book == starter_plus_on_dashes(big_hearts)
  expect tab.is_disabled("Undo") and tab.is_enabled("Redo")
}

test "one of the twenty can't be added beside a line that fits just its hands" {
  tab = open_codebook(Codebook.starter())
  write_line(tab, "Flat", "spades:1-2,hearts:1-2,clubs:1-2,diamonds:1-2")
  expect tab.is_disabled("Add Balanced")
  expect tab.texts(css(".unused .caution")) == ["Exactly the same hands fit “Flat”."]
  for step in ["Remove Flat", "Add Balanced"] { tab.click(step) }
  expect saved_harbor(tab).book.lines[0].description == :balanced
  expect not tab.screen().contains("Flat")
}

test "a full code says so and takes no more, but is played and tried, and passes on a pattern" {
  set_time_limit(120s)
  var book = full_book()
  book.remove(big_hearts)
  tab = open_codebook(book)
  full = "This code is full, at 30 lines. Remove one to add another."
  expect not tab.is_visible(full)
  write_line(tab, "Big hearts", "hearts:3-7,high:5-7")
  wait(1s)
  expect saved_harbor(tab).book == full_book() and tab.count(css(".rating")) == 1
  expect tab.is_visible(full) and tab.is_disabled("Write your own")
  expect tab.count(css(".unused button")) == 13 and tab.count(css(".unused [disabled]")) == 13
  for step in [
    "Deal again with the new code",
    "Play",
    "Send Big hearts",
    "Codebook",
    "Remove Long in hearts",
  ] {
    tab.click(step)
  }

  expect saved_harbor(tab).log.map(round => round.meant) == [big_hearts]
  write_line(tab, "Last", "clubs:2-3")
  expect saved_harbor(tab).book.lines[0].pattern == pattern(".-")
}

test "no count can be chosen twice, and any condition but the last one left can be removed" {
  tab = open_codebook(Codebook.starter())
  tab.click("Write your own")
  expect tab.is_disabled("Remove the condition on spades")
  fill_draft(tab, "Mine", "red:1-3,clubs:2-2,low:0-4")
  expect tab.texts(css("#count-2 [disabled]")) == ["low cards", "red cards"]
  tab.click("Remove the condition on red cards")
  expect [tab.value("Count 1"), tab.value("Least clubs"), tab.value("Most low cards")]
    == ["clubs", "2", "4"]
  expect preview(tab)[0] == "exactly 2 clubs, at most 4 low cards"
}

test "a name is refused if only its spaces and invisible characters are new" {
  set_time_limit(120s)
  tab = open_codebook(starter_plus([big_hearts]))
  taken = "Another line of this code is named “Big hearts”."
  tab.click("Write your own")
  fill_draft(tab, "", "spades:5-7")
  for (name, said) in [
    ("Big  hearts", taken),
    ("Big\u{a0}hearts", taken),
    ("Big hearts\u{200b}", taken),
    ("Mostly\u{a0}high", "One of the game’s descriptions is named “Mostly high”."),
    ("\u{200b}", "Give it a name."),
  ] {
    tab.type("Name", name)
    tab.click("Save")
    expect saved_harbor(tab).book == starter_plus([big_hearts])
    expect refusals(tab) == [said]
  }
}

test "a name that's accepted is saved as it was typed" {
  set_time_limit(120s)
  name = each("Bighearts", "👩\u{200d}✈\u{fe0f}", "Five\u{a0} spades")
  tab = open_codebook(starter_plus([big_hearts]))
  write_line(tab, name, "spades:5-7")
  expect saved_harbor(tab).book == starter_plus([big_hearts, written(name, "spades:5-7")])
}

test "the keys alone can write a line, open it again and leave it as it was" {
  set_time_limit(120s)
  tab = open_codebook(Codebook.starter())
  tab.press_in("Write your own", "enter")
  expect tab.is_focused("Name")
  keys = "a tab down tab right right tab left tab enter tab right shift+tab shift+tab"
  for key in keys.words() { tab.press(key) }
  expect tab.is_focused("Remove the condition on hearts")
  tab.press_in("Name", "enter")
  mine = written("a", "spades:1-7,hearts:2-6")
  expect saved_harbor(tab).book.lines[0].description == mine and tab.is_focused("Edit a")
  for key in ["enter", "b", "escape"] { tab.press(key) }
  expect saved_harbor(tab).book.lines[0].description == mine and tab.is_focused("Edit a")
}

// Editing a line.

test "an edit keeps the line's place and pattern, even in a full code, and one Undo takes it back" {
  set_time_limit(120s)
  var book = full_book()
  book.move_above(big_hearts, :anything)
  tab = open_codebook(book)
  tab.click("Edit Big hearts")
  expect tab.value("Name") == "Big hearts" and tab.texts(css(".range")) == ["3 to 7", "5 to 7"]
  expect tab.value("Count 1") == "hearts"
  fill_draft(tab, "Tempest", "hearts:5-7")
  tab.click("Save")
  expect saved_harbor(tab).book.lines[28]
    == Line { description: written("Tempest", "hearts:5-7"), pattern: book.lines[28].pattern }
  expect tab.is_focused("Edit Tempest")
  tab.click("Undo")
  expect saved_harbor(tab).book == book and tab.is_disabled("Undo")
}

test "a new name is a revision, and a save that changes nothing isn't" {
  tab = open_codebook(starter_plus_on_dashes(big_hearts))
  tab.click("Edit Big hearts")
  fill_draft(tab, " Big hearts ", "high:5-7,clubs:0-7,hearts:3-7")
  tab.click("Save")
  expect not tab.is_visible("Save") and tab.is_disabled("Undo") and tab.count(css(".pending")) == 0
  tab.click("Edit Big hearts")
  tab.type("Name", "Big Hearts")
  tab.click("Save")
  expect tab.is_enabled("Undo") and tab.count(css(".pending")) == 1
}

test "renaming a line that came from another sea leaves that sea's line alone" {
  tab = open_codebook(starter_plus_on_dashes(big_hearts))
  for step in ["Full Gale", "Replace with…", "Your code for Harbor Chop", "Edit Big hearts"] {
    tab.click(step)
  }

  tab.type("Name", "Tempest")
  tab.click("Save")
  expect saved_game(tab).station(:gale).book.lines[0].description.title() == "Tempest"
  expect saved_harbor(tab).book == starter_plus_on_dashes(big_hearts)
}

// What becomes of a draft when another tab saves.

const has_changed =
  "This line has changed in another tab since you opened it, so your draft can’t replace it."

test "of two tabs that edit one line, the second to save is told, and keeps its draft" {
  set_time_limit(120s)
  (first, second) = (open_codebook(starter_plus_on_dashes(big_hearts)), open_tab("/"))
  first.click("Edit Big hearts")
  for step in ["Codebook", "Edit Big hearts"] { second.click(step) }
  second.type("Least hearts", "4")
  first.type("Name", "Tempest")
  first.click("Save")
  wait(100ms)
  second.click("Save")
  expect refusals(second) == [has_changed]
  expect second.value("Name") == "Big hearts"
    and second.texts(css(".range")) == ["4 to 7", "5 to 7"]
  expect saved_harbor(second).book
    == starter_plus_on_dashes(written("Tempest", "hearts:3-7,high:5-7"))
}

test "a draft is checked against another tab's code, whether or not this one has heard of it" {
  set_time_limit(120s)
  (opener, theirs, said) = each(
    ("Edit Big hearts", Codebook.starter(), has_changed),
    (
      "Write your own",
      starter_plus_on_dashes(written("Theirs", "clubs:2-3")),
      "Exactly the same hands fit “Theirs”.",
    ),
    ("Write your own", full_book(), "This code is full, at 30 lines. Remove one to add another."),
  )
  tab = open_codebook(starter_plus_on_dashes(big_hearts))
  tab.click(opener)
  fill_draft(tab, "Mine", "clubs:2-3")
  store_station(tab, dealt_under(theirs, big_hearts_deal()), is_heard: each(true, false))
  tab.click("Save")
  expect refusals(tab) == [said] and tab.value("Name") == "Mine"
  expect saved_harbor(tab).book == theirs
}

test "a draft is added to the code that another tab saved, and Undo goes back no further" {
  tab = open_codebook(Codebook.starter())
  for step in ["Add Balanced", "Write your own"] { tab.click(step) }
  fill_draft(tab, "Mine", "clubs:2-3")
  theirs = starter_plus_on_dashes(big_hearts)
  store_station(tab, dealt_under(theirs, big_hearts_deal()), is_heard: each(true, false))
  tab.click("Save")
  expect lines_shown(tab)[..3] == ["Mine", "Big hearts", "Mostly high"]
  tab.click("Undo")
  expect saved_harbor(tab).book == theirs and tab.is_disabled("Undo")
}

test "a draft is saved in its own sea, though another tab has moved to one with the same line" {
  set_time_limit(120s)
  (first, second) = (open_codebook(starter_plus_on_dashes(big_hearts)), open_tab("/"))
  first.click("Edit Big hearts")
  first.type("Name", "Tempest")
  for step in ["Fog Bank", "Codebook", "Replace with…", "Your code for Harbor Chop"] {
    second.click(step)
  }

  wait(100ms)
  expect first.is_visible(
    "Another tab has moved to Fog Bank. This line will still be saved in Harbor Chop."
  )
  first.click("Save")
  expect saved_game(first).station(:fog).book == starter_plus_on_dashes(big_hearts)
  expect saved_harbor(first).book.lines[0].description.title() == "Tempest"
  for step in ["Harbor Chop", "Undo"] { first.click(step) }
  expect saved_harbor(first).book == starter_plus_on_dashes(big_hearts)
}
