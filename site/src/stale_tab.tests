// Moves that are made in a tab before it has heard what another has saved.
import test_tabs { css, wait }
import ./pages { hearts_station, lines_shown, open_at, saved_harbor, store_station }
import ./rules/cards { Deal }
import ./rules/helpers { book_of, calm, dealt_under, hearts_deal, send_line }
import ./rules/station { Station }

with test_tabs

fn other_deal() -> Deal {
  Deal { yours: hearts_deal().partners, partners: hearts_deal().yours }
}

fn one_deal_on() -> Station {
  var harbor = hearts_station()
  send_line(edit harbor, :long_hearts, calm)
  harbor.deal_next(other_deal())
  harbor
}

fn recoded() -> Station {
  var harbor = hearts_station()
  harbor.revise(book_of("mostly_red=-- long_hearts=.- anything=---"))
  harbor
}

test "an edit doesn't erase a code that this tab hasn't heard of" {
  tab = open_at(hearts_station())
  tab.click("Codebook")
  store_station(tab, recoded(), is_heard: false)
  tab.click("Add Balanced")
  expect saved_harbor(tab).book == recoded().book
  expect lines_shown(tab) == ["Mostly red", "Long in hearts", "Anything else"]
}

test "a signal isn't sent for a hand that this tab hasn't shown" {
  tab = open_at(hearts_station())
  store_station(tab, one_deal_on(), is_heard: false)
  tab.click("Send Long in hearts")
  expect saved_harbor(tab).log.size == 1
  expect tab.is_visible("Deal 2 of 10") and tab.is_visible("Send one signal")
}

test "a signal isn't sent if the same cards have been dealt again under another code" {
  tab = open_at(hearts_station())
  store_station(tab, dealt_under(recoded().book, hearts_deal()), is_heard: false)
  tab.click("Send Long in hearts")
  expect saved_harbor(tab).log.is_empty() and tab.is_visible("Send Mostly red")
}

test "dealing again is dropped once another tab has sent a signal, dealt again or revised" {
  tab = open_at(recoded())
  var newest = each(one_deal_on(), Station(:harbor, other_deal()), recoded())
  newest.revise(if newest == recoded() { book_of("anything=-") } else { recoded().book })
  store_station(tab, newest, is_heard: false)
  tab.click("Deal again with the new code")
  expect saved_harbor(tab) == newest
}

// Each kind of move, as the clicks that lead up to it and then the one that makes it.
const moves: List<List<Text>> = [
  ["Send Long in hearts"],
  ["Double", "Send Long in hearts"],
  ["Send Long in hearts", "Next deal"],
  ["Codebook", "Add Balanced"],
  ["Codebook", "Remove Long in hearts"],
  ["Codebook", "Lengthen Long in hearts"],
  ["Codebook", "Add Balanced", "Undo"],
  ["Codebook", "Add Balanced", "Undo", "Redo"],
  ["Codebook", "Add Balanced", "Replace with…", "The starter code"],
  ["Codebook", "Add Balanced", "Replace with…", "Your code for Fog Bank"],
]

test "a move is made just when the code and the cards that it was chosen for are still there" {
  set_time_limit(120s)
  clicks = moves[each(0..10)]
  (is_recoded, is_redealt) = (each(false, true), each(false, true))
  tab = open_at(hearts_station())
  for click in clicks[..clicks.size - 1] {
    tab.click(click)
    if click.starts_with("Send") { wait(3s) }
  }

  var newest = saved_harbor(tab)
  if is_recoded { newest.revise(recoded().book) }
  if is_redealt { newest.clear_log(other_deal()) }
  store_station(tab, newest, is_heard: false)
  move = clicks[clicks.size - 1]
  tab.click(move)
  is_outdated = match move {
    "Send Long in hearts" | "Next deal" => is_redealt
    else => is_recoded
  }

  expect (saved_harbor(tab) == newest) == is_outdated
  if clicks[0] == "Codebook" {
    expect (tab.is_disabled("Undo") and tab.is_disabled("Redo")) == is_recoded
  }
}
