// Tests that go through every screen.
import random
import test_tabs { css, open_tab, wait }
import ./pages {
  lines_shown, open_at, open_codebook, play_deal, read_ranking, rewrite_line, saved_game,
  saved_harbor, send_top_line, store_station,
}
import ./rules/codebook { Codebook }
import ./rules/helpers {
  big_hearts, big_hearts_deal, book_of, dealt_under, hearts_deal, random_book,
  starter_plus_on_dashes, written,
}
import ./rules/model { Holding, Model }
import ./rules/patterns { spoken }
import ./rules/seas { Sea }
import ./rules/descriptions

with test_tabs

test "a first visit goes as README.md's example says" {
  set_time_limit(120s)
  tab = open_tab("/")
  tab.click("Codebook")
  wait(1s)
  expect tab.texts(css(".rating")) == ["87"]
  for step in ["Lengthen Mostly high", "Shorten Mostly low", "Shorten Mostly low"] {
    tab.click(step)
  }

  wait(1s)
  expect tab.texts(css(".rating")) == ["116"] and tab.count(css(".seas .earned")) == 1
  for step in ["Deal again with the new code", "Play", css(".first-fit")] { tab.click(step) }
  wait(3s)
  expect tab.count(css(".received .marks")) == 1 and tab.count(css(".outcome .score")) == 1
  for step in ["Next deal", "Log"] { tab.click(step) }
  expect tab.count(css("tbody tr")) == 1
}

test "every screen fits a phone, where the rating stays in view of the editor" {
  set_time_limit(120s)
  tab = open_tab("/")
  tab.resize(360, 740)
  expect not tab.overflows_horizontally(css("html"))
  tab.click(css(".first-fit"))
  for screen in ["Play", "Log", "Revise the code"] {
    tab.click(screen)
    wait(3s)
    expect not tab.overflows_horizontally(css("html"))
  }

  expect tab.texts(css(".reminder")) == ["Sea trial: 87 a voyage"]
  expect tab.bounding_box(css(".reminder")).y < 740.0
}

test "the widest name and a long meaning fit a phone, where a refusal comes into view" {
  set_time_limit(120s)
  name = "W".repeat(24)
  tab = open_codebook(
    starter_plus_on_dashes(written(name, "hearts:3-7,high:5-7,black:1-7,red:2-7"))
  )
  tab.resize(360, 640)
  tab.click("Edit {name}")
  tab.type("Name", "")
  tab.press("enter")
  wait(1s)
  shown = tab.bounding_box(css(".writer .alert"))
  expect shown.y > 0.0 and shown.y + shown.height < 640.0
  expect not tab.overflows_horizontally(css("dialog"))
  for step in ["Cancel", "Play"] {
    tab.click(step)
    expect not tab.overflows_horizontally(css("html"))
  }

  expect not tab.overflows_horizontally(css(".radio ul"))
  send_top_line(tab)
  for step in ["Play", "Log"] {
    tab.click(step)
    expect not tab.overflows_horizontally(css("html"))
  }
}

test "a name that looks like markup is shown as it was typed, on every screen" {
  set_time_limit(120s)
  name = `<b>2♠</b> & "co"`
  tab = open_codebook(starter_plus_on_dashes(big_hearts))
  rewrite_line(tab, "Big hearts", name, "hearts:3-7,high:5-7")
  expect lines_shown(tab)[0] == name and tab.texts(css(".line .own")) == ["<♥"]
  expect tab.texts(css(".holders .sr-only")).has(name)
  store_station(tab, dealt_under(saved_harbor(tab).book, big_hearts_deal()))
  tab.click("Play")
  expect tab.texts(css(".radio .title"))[0] == name
  send_top_line(tab)
  expect tab.is_visible("You meant “{name}”.") and tab.texts(css(".readings .title"))[1] == name
  expect read_ranking(tab)[0] == "“{name}” read as “Mostly high”"
  expect tab.texts(css("tbody .title"))[0] == name
}

// The harbor gets a book of one line, the breakers twenty on one pattern, and the rest any book.
fn odd_book(here: Sea) -> Codebook {
  var odd = book_of("anything=-"), rng = random.new(Int(here))
  if here == :harbor { return odd }
  if here != :breakers { return random_book(edit rng) }
  for description in descriptions.presets {
    odd.add(description)
    odd.assign(description, [:dash, :dash, :dash, :dash])
  }

  odd
}

test "with an odd codebook, the page wagers as the plain model does, and every screen is drawn" {
  set_time_limit(120s)
  here = Sea.all[each(0..5)]
  start = dealt_under(odd_book(here), hearts_deal(), sea: here)
  (tab, lines, plain) = (open_at(start), start.book.lines, Model(start.book))
  for line in lines { play_deal(tab, meant: line.description) }
  log = copy saved_game(tab).station(here).log
  expect log.map(round => (round.meant, round.sent))
    == lines.map(line => (line.description, line.pattern))
  for round in log {
    rows = plain.rows(Holding.of(round.deal.partners))
    expect round.decision == model.decision(rows, here, round.received)
    expect round.understood_wager
      == rows.first_where(row => row.meant == round.meant)?.wager_if_told()
  }

  tab.click("Log")
  expect tab.texts(css("tbody .marks"))
    == log.reversed().flat_map(round => [spoken(round.sent), spoken(round.received)])
  tab.click("Codebook")
  wait(1s)
  expect tab.count(css(".line")) == lines.size and tab.count(css(".chart button")) == 30
  expect tab.count(css(".rating")) == 1
}

test "clicking about at random breaks nothing" {
  set_time_limit(180s)
  open_tab("/").run_random_steps(80)
}
