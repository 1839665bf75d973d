import test_tabs { css }
import ./pages {
  hearts_station, open_at, open_codebook, read_ranking, rewrite_line, saved_harbor, send_top_line,
}
import ./rules/cards { Deal }
import ./rules/codebook { Codebook }
import ./rules/helpers {
  big_hearts, calm, dealt_under, five_hearts_deal, flipping, hand, hearts_deal, pattern, send_line,
  starter_plus_on_dashes,
}
import ./rules/rounds { Call }
import ./rules/station { Station }

with test_tabs

// "Long in hearts" is sent four times, and arrives as clubs, as itself, and twice as spades.
fn weathered_station() -> Station {
  var harbor = hearts_station()
  (as_clubs, as_spades) = (flipping([:first, :second]), flipping([:second]))
  for at, waves in [as_clubs, calm, as_spades, as_spades] {
    send_line(edit harbor, :long_hearts, waves, is_doubled: at == 3)
    harbor.deal_next(hearts_deal())
  }

  harbor
}

test "the log adds up, and ranks the mix-ups" {
  tab = open_at(weathered_station())
  tab.click("Log")
  expect tab.texts(css(".totals dd")) == ["3 of 4", "+40", "+400", "None yet"]
  expect tab.texts(css(".story"))
    == ["“Long in hearts” read as “Long in spades”", "“Long in hearts” read as “Long in clubs”"]
  expect tab.texts(css(".mix-up .cost")) == ["300 lost", "60 lost"]
  expect tab.texts(css(".remark")) == ["2 times", "1 time"]
  expect (tab.attribute(css(".mix-up:last-child .bar > span"), "style") else "").contains("20%")
}

test "every signal is listed as it was sent and received, newest first" {
  tab = open_at(weathered_station())
  tab.click("Log")
  expect tab.texts(css("tbody td:nth-child(3) .marks")) == List.filled(4, "dot dash")
  expect tab.texts(css("tbody td:nth-child(4) .marks"))
    == ["dot dot", "dot dot", "dot dash", "dash dot"]
  expect tab.count(css("tbody .flipped")) == 4 and tab.count(css("tbody .dash")) == 6
  expect tab.texts(css("tbody td"))[..8] == [
    "4", "Long in hearts", "dot dash", "dot dot", "Long in spades", "5+ spades, doubled", "−40",
    "200",
  ]
}

test "the signals sort by cost either way, and each keeps its own marks" {
  tab = open_at(weathered_station())
  tab.click("Log")
  var rows: List<(Text, Text, Text)> = [
    ("2", "dot dash", "0"), ("1", "dash dot", "60"), ("3", "dot dot", "100"),
    ("4", "dot dot", "200"),
  ]
  for _ in 0..2 {
    tab.click(css("th button", text: "Cost of mix-up"))
    expect tab.texts(css("tbody td:nth-child(1)")) == rows.map(row => row.0)
    expect tab.texts(css("tbody td:nth-child(4) .marks")) == rows.map(row => row.1)
    expect tab.texts(css("tbody td:nth-child(8)")) == rows.map(row => row.2)
    rows.reverse()
  }
}

test "the log is only cleared after a yes" {
  tab = open_at(weathered_station())
  tab.click("Log")
  tab.click("Clear this log")
  tab.click("Cancel")
  expect saved_harbor(tab).log.size == 4
  tab.click("Clear this log")
  tab.click("Clear")
  expect tab.is_visible("Nothing in this sea’s log yet")
  tab.click("Play a deal")
  expect tab.is_visible("Deal 1 of 10")
}

test "revising a line leaves its old signals in the log" {
  tab = open_at(weathered_station())
  tab.click("Codebook")
  tab.click("Lengthen Long in hearts")
  tab.reload()
  tab.click("Log")
  expect tab.texts(css("tbody .marks"))[..2] == ["dot dash", "dot dot"]
  expect tab.texts(css(".remark"))[0] == "2 times, since revised"
}

test "the best voyage is the highest of those that were finished" {
  var harbor = hearts_station()
  for played in 0..31 {
    send_line(edit harbor, :long_hearts, calm, is_doubled: played == 15)
    harbor.deal_next(hearts_deal())
  }

  tab = open_at(harbor)
  tab.click("Log")
  expect tab.texts(css(".totals dd")) == ["0 of 31", "+2560", "+2560", "+880"]
}

// Every line has been sent through six kinds of waves.
fn battered_station() -> Station {
  var harbor = hearts_station()
  for line in copy harbor.book.lines {
    for waves in [
      calm,
      flipping([:first]),
      flipping([:second]),
      flipping([:third]),
      flipping([:first, :third]),
      flipping([:first, :second, :third, :fourth]),
    ] {
      expect harbor.send(Call { line }, waves)
      harbor.deal_next(hearts_deal())
    }
  }

  harbor
}

test "of many mix-ups, the six costliest are listed" {
  harbor = battered_station()
  losses = mix_ups.damage_by_kind(harbor.log).map(row => row.cost).filter(cost => cost > 0)
  expect losses.size > 6
  tab = open_at(harbor)
  tab.click("Log")
  expect tab.texts(css(".mix-up .cost")) == losses[..6].map(cost => "{cost} lost")
}

test "a signal that arrives intact but is doubted costs what it would have won" {
  var breakers = Station(:breakers, five_hearts_deal())
  send_line(edit breakers, :long_hearts, calm, is_doubled: true)
  tab = open_at(breakers)
  expect tab.texts(css(".readings .title"))[0] == "Long in hearts"
  expect tab.texts(css(".readings .number"))[0] == "32%" and tab.is_visible("Partner passes")
  tab.click("Log")
  expect tab.texts(css(".story")) == ["“Long in hearts” was put in doubt"]
  expect tab.texts(css(".mix-up .cost")) == ["40 lost"]
  expect tab.texts(css(".totals dd")) == ["0 of 1", "0", "+40", "None yet"]
}

// "Mostly high" has been sent on the pattern that it shares with "Mostly low", and no mark flipped.
fn shared_pattern_station() -> Station {
  var book = Codebook.starter()
  book.assign(:mostly_high, pattern("..."))
  deal = Deal { yours: hand("As Ks Ah Qh Kc Jd 8d"), partners: hand("Qs 9s Jh 8h Ac 7c Kd") }
  var harbor = dealt_under(book, deal)
  send_line(edit harbor, :mostly_high, calm)
  harbor
}

test "a line that's taken for another with the same pattern is a mix-up" {
  tab = open_at(shared_pattern_station())
  expect tab.texts(css(".readings .title"))[0] == "Mostly low"
  expect tab.texts(css(".readings .number"))[0] == "55%" and tab.is_visible("Partner passes")
  tab.click("Log")
  expect tab.texts(css(".story")) == ["“Mostly high” read as “Mostly low”"]
  expect tab.texts(css(".mix-up .cost")) == ["25 lost"]
}

test "a revised line's mix-up drops below a cheaper one, until Undo" {
  var harbor = shared_pattern_station()
  harbor.deal_next(five_hearts_deal())
  send_line(edit harbor, :long_hearts, flipping([:first]))
  tab = open_at(harbor)
  expect tab.is_visible("Partner wagers 5+ diamonds")
  tab.click("Log")
  expect tab.texts(css(".mix-up .cost")) == ["40 lost", "25 lost"]
  expect tab.texts(css(".totals dd")) == ["1 of 2", "−20", "+45", "None yet"]
  for step in ["Codebook", "Shorten Long in hearts", "Long in hearts, mark 1: dot", "Log"] {
    tab.click(step)
  }

  expect tab.texts(css(".mix-up .cost")) == ["25 lost", "40 lost"]
  expect tab.texts(css(".remark")) == ["1 time", "1 time, since revised"]
  expect (tab.attribute(css(".mix-up:first-child .bar > span"), "style") else "").contains("62%")
  expect (tab.attribute(css(".mix-up:last-child .bar > span"), "style") else "").contains("100%")

  // That change took two taps, and Undo takes back one at a time.
  for step in ["Codebook", "Undo", "Undo", "Log"] { tab.click(step) }
  expect tab.texts(css(".mix-up .cost")) == ["40 lost", "25 lost"]
}

test "revised lines get what's left of the ranking's six places" {
  var harbor = battered_station(), book = Codebook.starter()
  losses = mix_ups.damage_by_kind(harbor.log).filter(row => row.cost > 0)
  kept = losses[losses.size - 1].mix_up.meant
  for line in harbor.book.lines {
    if line.description != kept { book.assign(line.description, pattern("-")) }
  }

  harbor.revise(book)
  current = losses.filter(row => row.mix_up.meant == kept)
  listed = current + losses.filter(row => row.mix_up.meant != kept)[..6 - current.size]
  tab = open_at(harbor)
  tab.click("Log")
  expect tab.texts(css(".mix-up .cost")) == listed.map(row => "{row.cost} lost")
  expect tab.texts(css(".remark")).map(remark => remark.ends_with("since revised"))
    == List.filled_by(6, at => at >= current.size)
  expect current.size < 6
}

test "the ranking follows a line by its hands, and each signal keeps its own name and meaning" {
  set_time_limit(120s)
  tab = open_codebook(starter_plus_on_dashes(big_hearts))
  rewrite_line(tab, "Big hearts", "Tempest", "hearts:5-7")
  tab.reload()
  send_top_line(tab)
  rewrite_line(tab, "Tempest", "Tempest", "hearts:3-7,low:0-2")
  story = "“Tempest” read as “Mostly high”"
  expect read_ranking(tab) == [story, "1 time", "30 lost"]
  send_top_line(tab)
  tab.click("Play")
  expect tab.texts(css(".readings .number")) == ["76%", "12%", "11%"]
  expect read_ranking(tab) == [story, "2 times", "60 lost"]
  for step in ["Codebook", "Remove Tempest"] { tab.click(step) }
  expect read_ranking(tab) == [story, "2 times, since revised", "60 lost"]
  expect tab.texts(css("tbody td:nth-child(2) .title")) == ["Tempest", "Big hearts"]
  expect tab.texts(css("tbody small"))
    == ["3 or more hearts, at most 2 low cards", "3 or more hearts, 5 or more high cards"]
}

test "a mix-up's remark stands clear of its marks" {
  set_time_limit(120s)
  tab = open_at(weathered_station())
  tab.click("Log")
  marks = tab.bounding_box(css(".mix-up:last-child .marks"))
  expect tab.bounding_box(css(".mix-up:last-child .remark")).x > marks.x + marks.width + 10.0
}
