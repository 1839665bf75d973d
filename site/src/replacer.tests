// "Replace with…", and when it asks first.
import random
import test_tabs { BrowserTab, css }
import ./pages { open_codebook, replace_with, saved_game, saved_harbor, store_game, write_line }
import ./rules/codebook { Codebook }
import ./rules/descriptions { Description }
import ./rules/helpers {
  big_hearts, calm, starter_plus, starter_plus_on_dashes, with_code, written,
}
import ./rules/rounds { Call }
import ./rules/save { Save }

with test_tabs

const fog_code = "Your code for Fog Bank"

fn is_asking(tab: BrowserTab) -> Bool { tab.count(css("dialog")) > 0 }

fn warns_of_lines_going(tab: BrowserTab, lines: Int) -> Bool {
  tab.is_visible("{lines.with_noun("line", "lines")} of your own would go.")
}

fn open_with_copies() -> BrowserTab {
  tab = open_codebook(Codebook.starter())
  write_line(tab, "Big hearts", "hearts:3-7,high:5-7")
  tab.click("Copy for other suits: Big hearts")
  tab
}

test "replacing a code asks before lines of your own go, and a yes is one revision" {
  set_time_limit(120s)
  tab = open_with_copies()
  eleven = saved_harbor(tab).book
  replace_with(tab, "The starter code")
  expect eleven.lines.size == 11
    and saved_harbor(tab).book == eleven
    and warns_of_lines_going(tab, 4)
  tab.click("Replace")
  expect saved_harbor(tab).book == Codebook.starter() and tab.count(css(".line")) == 7
  tab.click("Undo")
  expect saved_harbor(tab).book == eleven
}

test "cancelling a replacement leaves the code and Undo as they were" {
  set_time_limit(120s)
  tab = open_with_copies()
  before = saved_game(tab)
  replace_with(tab, "The starter code")
  if each(true, false) { tab.click("Cancel") } else { tab.press("escape") }
  expect saved_game(tab) == before and not is_asking(tab) and tab.is_disabled("Redo")
  tab.click("Undo")
  expect saved_harbor(tab).book == starter_plus([big_hearts])
}

test "a line that the new code has on another pattern isn't counted as going" {
  set_time_limit(120s)
  tab = open_with_copies()
  store_game(tab, with_code(saved_game(tab), :fog, starter_plus_on_dashes(big_hearts)))
  replace_with(tab, fog_code)
  expect warns_of_lines_going(tab, 3)
}

test "a code with no line of your own is replaced with no question" {
  tab = open_codebook(starter_plus([:balanced]))
  replace_with(tab, "The starter code")
  expect saved_harbor(tab).book == Codebook.starter() and not is_asking(tab)
}

// Some share a name, their conditions or just their hands, and none is the same line as another.
const near_misses: List<Description> = [
  big_hearts,
  written("BIG HEARTS", "hearts:3-7,high:5-7"),
  written("Big hearts", "hearts:3-7,low:0-2"),
  written("Big hearts", "hearts:4-7"),
  written("Five spades", "spades:5-7"),
  written("Ruby", "red:5-7"),
  written("Level", "high:4-4"),
  :mostly_red,
  :balanced,
]

fn random_code(edit rng: random.Rng) -> Codebook {
  starter_plus(rng.sample(near_misses, rng.below(6)))
}

fn own_lines(book: Codebook) -> List<(Text, Text)> {
  book.lines
    .filter(line => line.description is :own(_))
    .map(line => (line.description.title(), line.description.meaning()))
}

test "replacing any code asks just when lines of your own would go, and they go on a yes" {
  set_time_limit(240s)
  tab = open_codebook(Codebook.starter())
  var rng = random.new(1)
  for _ in 0..30 {
    (mine, fog) = (random_code(edit rng), random_code(edit rng))
    store_game(tab, with_code(with_code(Save(1), :harbor, mine), :fog, fog))
    is_starter = rng.below(4) == 0
    wanted = if is_starter { Codebook.starter() } else { fog }
    going = own_lines(mine).count(line => not own_lines(wanted).has(line))
    replace_with(tab, if is_starter { "The starter code" } else { fog_code })
    expect is_asking(tab) == (going > 0)
    var is_agreed = true
    if going > 0 {
      expect warns_of_lines_going(tab, going) and saved_harbor(tab).book == mine
      is_agreed = rng.below(2) == 0
      tab.click(if is_agreed { "Replace" } else { "Cancel" })
    }

    expect saved_harbor(tab).book == if is_agreed { wanted } else { mine }
    expect saved_game(tab).station(:fog).book == fog
  }
}

type Meanwhile = this_code | that_code | sea | third_code | signal

fn after(change: Meanwhile, take saved: Save) -> Save {
  other = starter_plus([big_hearts, written("Five spades", "spades:5-7")])
  seen = saved.station(:harbor).seen()
  match change {
    :this_code => return with_code(saved, :harbor, other)
    :that_code => return with_code(saved, :fog, other)
    :third_code => return with_code(saved, :gale, other)
    :sea => saved.sea = :gale
    :signal => expect saved.send(seen, Call { line: seen.dealt_book.lines[0] }, calm)
  }

  saved
}

test "a yes only replaces while both codes and the sea are unchanged, even in a tab that's behind" {
  set_time_limit(120s)
  (change, is_heard) = (Meanwhile.all[each(0..5)], each(true, false))
  tab = open_codebook(starter_plus([big_hearts]))
  replace_with(tab, fog_code)
  theirs = after(change, saved_game(tab))
  store_game(tab, theirs, is_heard: is_heard)
  is_outdated = change is :this_code | :that_code | :sea

  // The question goes as soon as the tab hears that it's out of date.
  expect is_asking(tab) == not (is_heard and is_outdated)
  if is_asking(tab) { tab.click("Replace") }
  expect saved_game(tab)
    == if is_outdated { theirs } else { with_code(theirs, :harbor, Codebook.starter()) }
  expect tab.screen().contains("Nothing was replaced") == is_outdated
  for step in ["Log", "Codebook"] { tab.click(step) }
  expect not tab.screen().contains("Nothing was replaced")
}

test "a line that this tab hasn't heard of isn't dropped for want of a question" {
  tab = open_codebook(starter_plus([:balanced]))
  theirs = after(:this_code, saved_game(tab))
  store_game(tab, theirs, is_heard: false)
  replace_with(tab, each("The starter code", fog_code))
  expect saved_game(tab) == theirs
}
