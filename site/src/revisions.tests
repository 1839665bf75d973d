// Undo and Redo.
import random
import test_tabs { css, open_tab, wait }
import ./pages {
  hearts_station, lines_shown, open_at, open_codebook, replace_with, rewrite_line, saved_game,
  saved_harbor, store_game, write_line,
}
import ./rules/cards { Deal }
import ./rules/codebook { Codebook }
import ./rules/helpers { big_hearts, book_of, starter_plus, with_code }
import ./rules/seas { Sea }

with test_tabs

test "every kind of revision is one step, which Undo and Redo go through in order" {
  set_time_limit(120s)
  tab = open_codebook(Codebook.starter())
  tab.click("Add Balanced")
  write_line(tab, "Big hearts", "hearts:3-7,high:5-7")
  tab.click("Copy for other suits: Big hearts")
  rewrite_line(tab, "Big hearts", "Swell", "hearts:3-7,high:5-7")
  replace_with(tab, "The starter code")
  expect tab.is_visible("4 lines of your own would go.")
  tab.click("Replace")
  var later_codes = List<Codebook>()
  for (size, top) in [
    (12, "Swell"), (12, "Big hearts"), (9, "Big hearts"), (8, "Balanced"), (7, "Mostly high"),
  ] {
    later_codes.push(saved_harbor(tab).book)
    tab.click("Undo")
    expect (lines_shown(tab).size, lines_shown(tab)[0]) == (size, top)
  }

  expect tab.is_disabled("Undo")
  for book in later_codes.reversed() {
    tab.click("Redo")
    expect saved_harbor(tab).book == book
  }

  expect saved_harbor(tab).book == Codebook.starter() and tab.is_disabled("Redo")
}

test "a replacement that changes nothing isn't a revision, and a real one turns Redo off" {
  tab = open_codebook(Codebook.starter())
  for step in ["Add Balanced", "Undo"] { tab.click(step) }
  replace_with(tab, "The starter code")
  expect tab.count(css("dialog")) == 0 and tab.is_disabled("Undo") and tab.is_enabled("Redo")
  write_line(tab, "Five spades", "spades:5-7")
  expect tab.is_disabled("Redo")
  tab.click("Undo")
  expect saved_harbor(tab).book == Codebook.starter() and tab.is_disabled("Undo")
}

test "a code that was replaced can be brought back after a look at another sea, or a deal elsewhere" {
  set_time_limit(120s)
  var harbor = hearts_station()
  harbor.revise(book_of("mostly_red=-- long_hearts=.- anything=---"))
  tab = open_at(harbor)
  for step in ["Codebook", "Replace with…", "The starter code"] { tab.click(step) }
  if each(true, false) {
    for step in ["Fog Bank", "Harbor Chop"] { tab.click(step) }
  } else {
    open_tab("/").click("Send Long in hearts")
    wait(100ms)
  }

  expect tab.is_enabled("Undo")
  tab.click("Undo")
  expect saved_harbor(tab).book == harbor.book
}

test "a code can be copied to another sea, and Undo stays with its own sea" {
  tab = open_codebook(Codebook.starter())
  tab.click("Add Balanced")
  tab.click("Fog Bank")
  expect tab.is_disabled("Undo") and tab.count(css(".line")) == 7
  tab.click("Replace with…")
  tab.click("Your code for Harbor Chop")
  expect tab.count(css(".line")) == 8
  tab.click("Undo")
  expect tab.count(css(".line")) == 7 and saved_harbor(tab).book.lines.size == 8
  tab.click("Redo")
  expect tab.count(css(".line")) == 8
}

test "Undo can't erase another tab's work" {
  set_time_limit(120s)
  (first, second) = (open_codebook(Codebook.starter()), open_tab("/"))
  first.click("Add Balanced")
  expect first.is_enabled("Undo")
  wait(100ms)
  second.click("Codebook")
  second.click("Add Mostly red")
  wait(100ms)
  expect first.is_disabled("Undo")
  expect lines_shown(first)[..2] == ["Mostly red", "Balanced"]
}

test "no revision costs Undo a step, just after another tab has saved without changing the code" {
  set_time_limit(120s)
  tab = open_codebook(starter_plus([big_hearts]))
  tab.click("Add Balanced")
  store_game(tab, with_code(saved_game(tab), :fog, book_of("anything=-")), is_heard: false)
  match each("edit", "draft", "replacement") {
    "edit" => tab.click("Add Mostly red")
    "draft" => write_line(tab, "Five spades", "spades:5-7")
    else => {
      replace_with(tab, "The starter code")
      tab.click("Replace")
    }
  }

  for _ in 0..2 { tab.click("Undo") }
  expect saved_harbor(tab).book == starter_plus([big_hearts]) and tab.is_disabled("Undo")
}

// Every version of one sea's code that should be within reach, and which is in use.
data Trail { versions: List<Codebook>, at: Int = 0 }

fn with_first_mark_flipped(take book: Codebook, line: Int) -> Codebook {
  var changed = copy book.lines[line]
  changed.pattern[0] = changed.pattern[0].flipped()
  book.assign(changed.description, changed.pattern)
  book
}

test "each sea's Undo and Redo reach every version, until another tab changes that sea's code" {
  set_time_limit(120s)
  tab = open_at(hearts_station())
  tab.click("Codebook")
  var rng = random.new(each(0..3)), here = Sea.harbor
  var trails = List.filled(2, Trail { versions: [Codebook.starter()] })
  for _ in 0..80 {
    (there, line) = (Sea.all[rng.below(2)], rng.below(6))
    var elsewhere = saved_game(tab)
    match rng.below(10) {
      0..=2 => {
        tab.click(css(".lines li:nth-child({line + 1}) .key:first-child"))
        edit trail = trails[Int(here)]
        trail.versions.truncate(trail.at + 1)
        trail.versions.push(with_first_mark_flipped(trail.versions[trail.at], line))
        trail.at += 1
      }
      3 | 4 if tab.is_enabled("Undo") => {
        tab.click("Undo")
        trails[Int(here)].at -= 1
      }
      5 if tab.is_enabled("Redo") => {
        tab.click("Redo")
        trails[Int(here)].at += 1
      }
      6 => {
        elsewhere.clear_log(there, Deal.shuffled(edit rng))
        store_game(tab, elsewhere)
      }
      7 => {
        theirs = with_first_mark_flipped(elsewhere.station(there).book, line)
        store_game(tab, with_code(elsewhere, there, theirs))
        trails[Int(there)] = Trail { versions: [theirs] }
      }
      else => {
        tab.click(there.title)
        here = there
      }
    }

    expect saved_game(tab).stations[..2].map(it => it.book) == trails.map(it => it.versions[it.at])
    shown = trails[Int(here)]
    expect tab.is_enabled("Undo") == (shown.at > 0)
    expect tab.is_enabled("Redo") == (shown.at < shown.versions.size - 1)
  }
}
