import json
import test_tabs { BrowserTab, css, open_blank_tab, open_tab, wait }
import ./pages { saved_game, store_game }
import ./rules/helpers { book_of, hearts_deal, with_code }
import ./rules/save { Save }

with test_tabs

// A test can't kill its browser, but :unsent is the one area that Stet restores after a crash.
test "a code is saved where it outlasts a crash" {
  tab = open_tab("/")
  for step in ["Codebook", "Add Balanced"] { tab.click(step) }
  expect tab.stored_keys(:unsent)
    .any(name => (tab.stored(:unsent, name) else "").contains("balanced"))
}

fn old_game() -> Save {
  var kept = with_code(Save(1), :harbor, book_of("mostly_red=. anything=--"))
  kept.clear_log(:harbor, hearts_deal())
  kept
}

test "a game that an earlier version saved is carried over" {
  tab = open_blank_tab()
  tab.store(:local, storage_key, json.encode(old_game()))
  tab.visit("/")
  expect tab.is_visible("Send Mostly red")
  expect saved_game(tab) == old_game() and tab.stored(:local, storage_key) is none
}

test "an earlier version's game is played on, and not lost, while storage is too full to move it" {
  tab = open_blank_tab()
  tab.store(:local, storage_key, json.encode(old_game()))
  tab.set_storage_full(true)
  tab.visit("/")
  expect tab.is_visible("Send Mostly red")
  tab.set_storage_full(false)
  tab.reload()
  expect saved_game(tab) == old_game()
}

test "what an earlier version saves later, from a tab left open, doesn't replace the game" {
  tab = open_tab("/")
  store_game(tab, Save(2))
  tab.store(:local, storage_key, json.encode(old_game()))
  tab.reload()
  expect saved_game(tab) == Save(2)
}

test "a reload can't swap the very first hand for another" {
  tab = open_tab("/")
  dealt = tab.texts(css(".yours .sr-only"))
  tab.reload()
  expect dealt.size == 7 and tab.texts(css(".yours .sr-only")) == dealt
}

test "at every point of a first visit, a second tab and a reload show the same table" {
  steps = [
    "Send Anything else", "Next deal", "Fog Bank", "Send Mostly low", "Log", "Clear this log",
    "Clear", "Play a deal",
  ]
  tab = open_tab("/")
  for step in steps[..each(0, 1, 2, 3, 4, 8)] {
    tab.click(step)
    wait(3s)
  }

  shown = tab.texts(css(".play"))
  expect shown.size == 1 and open_tab("/").texts(css(".play")) == shown
  tab.reload()
  expect tab.texts(css(".play")) == shown
}

fn warns_of_unreadable_save(tab: BrowserTab) -> Bool {
  tab.screen().contains("saved game couldn’t be read")
}

test "the page says so when it can't read the saved game" {
  tab = open_tab("/")
  tab.store(:unsent, storage_key, json.encode(old_game()).replace("mostly_red", "two_aces"))
  tab.reload()
  expect warns_of_unreadable_save(tab)
}

test "however a save is spoiled, you're warned, only a move replaces it, and its text is kept" {
  whole = json.encode(old_game())
  spoiled = [
    "junk",
    whole.first_bytes(whole.size / 2),
    whole.replace("mostly_red", "anything"),
    whole.replace(`"fog"`, `"gale"`),
    whole.replace(`["dot"]`, "[]"),
  ][each(0..5)]
  tab = open_tab("/")
  expect not warns_of_unreadable_save(tab)
  tab.store(:unsent, storage_key, spoiled)
  if each(true, false) { tab.reload() }
  wait(1s)
  expect warns_of_unreadable_save(tab) and tab.stored(:unsent, storage_key) == spoiled
  tab.click("Send Anything else")
  expect not warns_of_unreadable_save(tab) and saved_game(tab).station(:harbor).log.size == 1
  expect tab.stored(:unsent, "{storage_key}.unread") == spoiled
}
