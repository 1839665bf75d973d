// Names that look the same, or look blank.
import test_tabs { css, wait }
import ./pages { fill_draft, open_codebook, saved_harbor, write_line }
import ./rules/helpers { big_hearts, starter_plus, written }

with test_tabs

test "a name is refused if only its spaces and invisible characters are new" {
  set_time_limit(120s)
  tab = open_codebook(starter_plus([big_hearts]))
  taken = "Another line of this code is named “Big hearts”."
  tab.click("Write your own")
  fill_draft(tab, "", "spades:5-7")
  for (name, said) in [
    ("Big  hearts", taken),
    ("Big\u{a0}hearts", taken),
    ("Big hearts\u{200b}", taken),
    ("Mostly\u{a0}high", "One of the game’s descriptions is named “Mostly high”."),
    ("\u{200b}", "Give it a name."),
  ] {
    tab.type("Name", name)
    tab.click("Save")
    expect saved_harbor(tab).book == starter_plus([big_hearts])
    expect tab.texts(css(".writer .alert")) == [said]
  }
}

test "a name that's accepted is saved as it was typed" {
  set_time_limit(120s)
  name = each("Bighearts", "👩\u{200d}✈\u{fe0f}", "Five\u{a0} spades")
  tab = open_codebook(starter_plus([big_hearts]))
  write_line(tab, name, "spades:5-7")
  expect saved_harbor(tab).book == starter_plus([big_hearts, written(name, "spades:5-7")])
}

test "a game that already has such names opens as it was, and its lines can be sent and renamed" {
  set_time_limit(120s)
  blank = written("\u{200b}", "clubs:5-7")
  kept = [big_hearts, written("Big\u{a0}hearts", "spades:5-7"), blank]
  tab = open_codebook(starter_plus(kept))
  expect tab.count(css(".line")) == 10 and saved_harbor(tab).book == starter_plus(kept)
  tab.click("Play")
  for row in [3, 2, 1] {
    tab.click(css(".radio li:nth-child({row}) button"))
    wait(3s)
    tab.click("Next deal")
    wait(1s)
  }

  expect saved_harbor(tab).log.map(round => round.meant) == kept
  for step in ["Codebook", css("#edit-line-1")] { tab.click(step) }
  tab.type("Name", "Five spades")
  tab.click("Save")
  expect saved_harbor(tab).book
    == starter_plus([big_hearts, written("Five spades", "spades:5-7"), blank])
}
