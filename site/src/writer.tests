import test_tabs { BrowserTab, css, wait }
import ./pages { fill_draft, lines_shown, open_codebook, saved_harbor, write_line }
import ./rules/codebook { Codebook, Line }
import ./rules/helpers { big_hearts, full_book, pattern, starter_plus_on_dashes }

with test_tabs

fn preview(tab: BrowserTab) -> List<Text> { tab.texts(css(".preview [role=status] p")) }

test "a line is previewed, and once it's saved, it's on top like any other" {
  set_time_limit(120s)
  tab = open_codebook(Codebook.starter())
  wait(1s)
  tab.click("Write your own")
  fill_draft(tab, "Big hearts", "hearts:3-7,high:5-7")
  expect preview(tab)
    == ["3 or more hearts, 5 or more high cards", "4.3% of hands (145,496 of 3,365,856)"]
  expect Set.of(tab.texts(css(".example .sr-only"))).size == 7
  expect tab.count(css(".example .hearts")) >= 3 and tab.count(css(".example .crown")) >= 5
  expect saved_harbor(tab).book == Codebook.starter()
  tab.click("Save")
  wait(1s)
  expect saved_harbor(tab).book.lines[0] == Line { description: big_hearts, pattern: pattern(".") }
  expect tab.texts(css(".usage"))[..2] == ["4.3% of hands", "15.4% of hands"]
  expect tab.texts(css(".rating")) == ["93"] and tab.texts(css(".trial .points")) == ["+6"]
  expect tab.texts(css(".line .own")) == ["B♥"]
  tab.click("Undo")
  expect saved_harbor(tab).book == Codebook.starter() and tab.is_disabled("Undo")
  tab.click("Redo")
  tab.reload()
  for step in ["Full Gale", "Codebook", "Replace with…", "Your code for Harbor Chop"] {
    tab.click(step)
  }

  wait(1s)
  expect lines_shown(tab)[0] == "Big hearts" and tab.texts(css(".rating")) == ["63"]
}

test "the meaning is in the order of the counts, and a rare line's share isn't shown as zero" {
  tab = open_codebook(Codebook.starter())
  tab.click("Write your own")
  fill_draft(tab, "Rare", "high:4-4,clubs:0-1,hearts:2-3,spades:0-0")
  expect preview(tab) == [
    "no spades, 2 to 3 hearts, at most 1 club, exactly 4 high cards",
    "0.4% of hands (14,660 of 3,365,856)",
  ]
  expect not tab.is_visible("Add a condition")
  fill_draft(tab, "Rare", "spades:4-7,high:7-7")
  expect preview(tab)
    == ["4 or more spades, exactly 7 high cards", "<0.1% of hands (220 of 3,365,856)"]
  tab.click("Save")
  expect tab.texts(css(".usage"))[0] == "<0.1% of hands"
}

test "a refusal gives its reason, and leaves the code, Undo and the draft as they were" {
  set_time_limit(120s)
  (name, text, said) = each(
    ("A", "spades:5-7,high:7-7", "No hand fits these conditions."),
    ("A", "low:0-2", "Exactly the same hands fit “Mostly high”."),
    ("A", "hearts:0-7", "Exactly the same hands fit “Anything else”."),
    ("A", "hearts:3-7,low:0-2", "Exactly the same hands fit “Big hearts”."),
    (" balanced ", "clubs:2-3", "One of the game’s descriptions is named “Balanced”."),
    ("big HEARTS", "clubs:2-3", "Another line of this code is named “Big hearts”."),
    ("   ", "clubs:2-3", "Give it a name."),
    ("abcdefghijklmnopqrstuvwxy", "clubs:2-3", "A name can have at most 24 characters."),
  )
  tab = open_codebook(starter_plus_on_dashes(big_hearts))
  for step in ["Add Mostly red", "Undo", "Write your own"] { tab.click(step) }
  fill_draft(tab, name, text)
  shown = (tab.texts(css(".range")), preview(tab))
  tab.click("Save")
  expect tab.texts(css(".writer .alert")) == [said]
  expect tab.value("Name") == name and (tab.texts(css(".range")), preview(tab)) == shown
  tab.click("Cancel")
  expect saved_harbor(tab).book == starter_plus_on_dashes(big_hearts)
  expect tab.is_disabled("Undo") and tab.is_enabled("Redo")
}

test "one of the twenty can't be added beside a line that fits just its hands" {
  tab = open_codebook(Codebook.starter())
  write_line(tab, "Flat", "spades:1-2,hearts:1-2,clubs:1-2,diamonds:1-2")
  expect tab.is_disabled("Add Balanced")
  expect tab.texts(css(".unused .caution")) == ["Exactly the same hands fit “Flat”."]
  for step in ["Remove Flat", "Add Balanced"] { tab.click(step) }
  expect saved_harbor(tab).book.lines[0].description == :balanced
  expect not tab.screen().contains("Flat")
}

test "a full code says so and takes no more, but is played and tried, and passes on a pattern" {
  set_time_limit(120s)
  var book = full_book()
  book.remove(big_hearts)
  tab = open_codebook(book)
  full = "This code is full, at 30 lines. Remove one to add another."
  expect not tab.is_visible(full)
  write_line(tab, "Big hearts", "hearts:3-7,high:5-7")
  wait(1s)
  expect saved_harbor(tab).book == full_book() and tab.count(css(".rating")) == 1
  expect tab.is_visible(full) and tab.is_disabled("Write your own")
  expect tab.count(css(".unused button")) == 13 and tab.count(css(".unused [disabled]")) == 13
  for step in [
    "Deal again with the new code",
    "Play",
    "Send Big hearts",
    "Codebook",
    "Remove Long in hearts",
  ] {
    tab.click(step)
  }

  expect saved_harbor(tab).log.map(round => round.meant) == [big_hearts]
  write_line(tab, "Last", "clubs:2-3")
  expect saved_harbor(tab).book.lines[0].pattern == pattern(".-")
}

test "no count can be chosen twice, and any condition but the last one left can be removed" {
  tab = open_codebook(Codebook.starter())
  tab.click("Write your own")
  expect tab.is_disabled("Remove the condition on spades")
  fill_draft(tab, "Mine", "red:1-3,clubs:2-2,low:0-4")
  expect tab.texts(css("#count-2 [disabled]")) == ["low cards", "red cards"]
  tab.click("Remove the condition on red cards")
  expect [tab.value("Count 1"), tab.value("Least clubs"), tab.value("Most low cards")]
    == ["clubs", "2", "4"]
  expect preview(tab)[0] == "exactly 2 clubs, at most 4 low cards"
}
