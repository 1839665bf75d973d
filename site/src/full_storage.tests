// What a tab does with the changes that it couldn't save.
import json
import random
import test_tabs { BrowserTab, css, open_blank_tab, open_tab, wait }
import ./pages {
  hearts_station, lines_shown, open_at, open_codebook, play_deal, saved_game, saved_harbor,
  storage_key, store_station, write_line,
}
import ./rules/codebook { Codebook }
import ./rules/helpers { big_hearts, dealt_under, hearts_deal, starter_plus, with_code }
import ./rules/save { Save }
import ./rules/seas { Sea }

with test_tabs

fn warns_of_unsaved_changes(tab: BrowserTab) -> Bool {
  tab.is_visible("Your latest changes aren’t saved. Clearing a log makes room.")
}

fn warns_of_lost_changes(tab: BrowserTab) -> Bool {
  tab.is_visible("Another tab saved the game, so this tab’s unsaved changes were lost.")
}

fn write_five_spades(tab: BrowserTab) {
  tab.click("Codebook")
  write_line(tab, "Five spades", "spades:5-7")
}

fn clear_log(tab: BrowserTab) {
  for step in ["Log", "Clear this log", "Clear", "Play"] { tab.click(step) }
}

fn rounds_shown(tab: BrowserTab) -> Int {
  tab.click("Log")
  tab.count(css("tbody tr"))
}

test "play goes on when the browser's storage is full" {
  tab = open_at(hearts_station())
  tab.set_storage_full(true)
  tab.click("Send Long in hearts")
  wait(2s)
  tab.click("Next deal")
  expect tab.is_visible("Deal 2 of 10")
}

test "every screen warns of unsaved changes until there's room, and then they're all saved" {
  set_time_limit(120s)
  tab = open_at(hearts_station())
  expect not warns_of_unsaved_changes(tab)
  tab.set_storage_full(true)
  for _ in 0..2 {
    play_deal(tab)
    expect warns_of_unsaved_changes(tab) and not tab.is_visible("Dismiss")
  }

  write_five_spades(tab)
  for screen in ["Play", "Log", "Codebook"] {
    tab.click(screen)
    expect warns_of_unsaved_changes(tab)
  }

  tab.set_storage_full(false)
  expect warns_of_unsaved_changes(tab) and saved_harbor(tab) == hearts_station()
  tab.click("Add Balanced")
  expect not warns_of_unsaved_changes(tab) and not warns_of_lost_changes(tab)
  tab.reload()
  expect rounds_shown(tab) == 2
  tab.click("Codebook")
  expect lines_shown(tab)[..2] == ["Balanced", "Five spades"]
}

test "Undo works on unsaved changes, and a Redo saves them once there's room" {
  tab = open_codebook(Codebook.starter())
  tab.set_storage_full(true)
  tab.click("Add Balanced")
  write_five_spades(tab)
  tab.click("Undo")
  expect lines_shown(tab).size == 8 and lines_shown(tab)[0] == "Balanced"
  expect warns_of_unsaved_changes(tab)
  tab.set_storage_full(false)
  tab.click("Redo")
  expect not warns_of_unsaved_changes(tab)
  tab.reload()
  tab.click("Codebook")
  expect lines_shown(tab).size == 9 and lines_shown(tab)[..2] == ["Five spades", "Balanced"]
}

test "a tab can warn of both lost and unsaved changes, and each warning goes in its own way" {
  set_time_limit(120s)
  tab = open_codebook(Codebook.starter())
  starter = lines_shown(tab)
  tab.set_storage_full(true)
  tab.click("Add Balanced")
  tab.set_storage_full(false)
  other = open_tab("/")
  for step in ["Codebook", "Add Mostly red"] { other.click(step) }
  wait(100ms)
  expect lines_shown(tab)[0] == "Mostly red" and lines_shown(tab)[1..] == starter
  expect warns_of_lost_changes(tab) and tab.is_disabled("Undo") and tab.is_disabled("Redo")
  tab.set_storage_full(true)
  write_five_spades(tab)
  expect warns_of_lost_changes(tab) and warns_of_unsaved_changes(tab)
  tab.click("OK")
  expect not warns_of_lost_changes(tab) and warns_of_unsaved_changes(tab)
  tab.set_storage_full(false)
  tab.click("Undo")
  expect not warns_of_lost_changes(tab) and not warns_of_unsaved_changes(tab)
  expect saved_harbor(tab).book == starter_plus([:mostly_red])
  expect lines_shown(tab) == lines_shown(other)
}

// One round is saved, and the tab is holding a second. There's then room for another tab's move.
fn open_with_unsaved_round() -> BrowserTab {
  tab = open_at(hearts_station())
  play_deal(tab)
  tab.set_storage_full(true)
  play_deal(tab)
  tab.set_storage_full(false)
  tab
}

test "a tab that couldn't save follows another to its sea, says what it lost, and saves again" {
  set_time_limit(120s)
  tab = open_with_unsaved_round()
  open_tab("/").click("Fog Bank")
  tab.set_storage_full(true)
  wait(100ms)
  expect tab.attribute("Fog Bank", "aria-pressed") == "true"
  expect warns_of_lost_changes(tab) and not warns_of_unsaved_changes(tab)
  tab.click("Harbor Chop")
  expect rounds_shown(tab) == 1 and warns_of_unsaved_changes(tab)
  tab.set_storage_full(false)
  clear_log(tab)
  write_five_spades(tab)
  tab.click("Play")
  play_deal(tab)
  expect not warns_of_unsaved_changes(tab)
  tab.reload()
  expect rounds_shown(tab) == 1
  tab.click("Codebook")
  expect lines_shown(tab)[0] == "Five spades"
}

test "a tab that couldn't save takes the rounds that another has played, and adds to them" {
  set_time_limit(120s)
  (tab, other) = (open_with_unsaved_round(), open_tab("/"))
  clear_log(other)
  for _ in 0..3 { play_deal(other) }
  theirs = saved_harbor(other).log
  expect rounds_shown(tab) == 3 and warns_of_lost_changes(tab)
  write_five_spades(tab)
  tab.reload()
  expect saved_harbor(tab).log == theirs
  tab.click("Codebook")
  expect lines_shown(tab)[0] == "Five spades"
}

// What tells two versions of a game apart, in the two seas that these tests visit.
data Sketch {
  sea: Sea = :harbor,
  lines: List<Int> = [7, 7],
  rounds: List<Int> = [0, 0],
  clearings: Int = 0,
}

// What one tab is holding unsaved, and whether it has had to give any of that up.
data Holder { unsaved: Sketch? = none, has_lost: Bool = false }

fn make_random_move(tab: BrowserTab, edit game: Sketch, edit rng: random.Rng) {
  here = Int(game.sea)
  match rng.below(4) {
    0 if game.lines[here] < 20 => {
      for step in ["Codebook", css(".unused button:first-child")] { tab.click(step) }
      game.lines[here] += 1
    }
    1 if game.rounds[here] < 9 => {
      tab.click("Play")
      play_deal(tab)
      game.rounds[here] += 1
    }
    2 if game.rounds[here] > 0 => {
      clear_log(tab)
      game.rounds[here] = 0
      game.clearings += 1
    }
    else => {
      game.sea = Sea.all[1 - here]
      tab.click(game.sea.title)
    }
  }
}

test "however two tabs' moves and full storage mix, each shows the saved game or warns that it doesn't" {
  set_time_limit(240s)
  tabs = [open_at(hearts_station()), open_tab("/")]
  var rng = random.new(each(0..3)), is_full = false
  var saved = Sketch {}, holders = List.filled(2, Holder {})
  for _ in 0..20 {
    if rng.below(2) == 0 { is_full = not is_full }
    tabs[0].set_storage_full(is_full)
    mover = rng.below(2)
    var game = holders[mover].unsaved else saved
    make_random_move(tabs[mover], edit game, edit rng)
    wait(100ms)
    if not is_full and game != saved {
      saved = game
      edit other = holders[1 - mover]
      other = Holder { has_lost: other.has_lost or other.unsaved is not none }
    }

    holders[mover].unsaved = if game == saved { none } else { game }
    stored = saved_game(tabs[0])
    expect stored.sea == saved.sea
    expect stored.stations[..2].map(it => it.book.lines.size) == saved.lines
    expect stored.stations[..2].map(it => it.log.size) == saved.rounds
    for at, tab in tabs {
      shown = holders[at].unsaved else saved
      expect tab.attribute(shown.sea.title, "aria-pressed") == "true"
      tab.click("Codebook")
      expect lines_shown(tab).size == shown.lines[Int(shown.sea)]
      expect rounds_shown(tab) == shown.rounds[Int(shown.sea)]
      expect warns_of_unsaved_changes(tab) == (shown != saved)
        and warns_of_lost_changes(tab) == holders[at].has_lost
      if holders[at].has_lost and rng.below(2) == 0 {
        tab.click("OK")
        holders[at].has_lost = false
      }
    }
  }
}

test "no move overwrites a save that a tab with unsaved changes hasn't heard of" {
  set_time_limit(120s)
  tab = open_with_unsaved_round()
  clicks: List<Text> = each(
    ["Send Anything else"],
    ["Fog Bank"],
    ["Codebook", "Add Balanced"],
    ["Codebook", "Remove Long in hearts"],
  )
  theirs = dealt_under(starter_plus([big_hearts]), hearts_deal())
  store_station(tab, theirs, is_heard: false)
  for click in clicks { tab.click(click) }
  expect saved_harbor(tab) == theirs
    and warns_of_lost_changes(tab)
    and not warns_of_unsaved_changes(tab)
  for click in ["Harbor Chop", "Codebook", "Add Mostly red"] { tab.click(click) }
  expect saved_harbor(tab).book == starter_plus([big_hearts, :mostly_red])
}

test "unsaved changes don't replace a save that can't be read, and the warning stays" {
  tab = open_with_unsaved_round()
  tab.store(:unsent, storage_key, "junk", is_heard: each(true, false))
  tab.click("Fog Bank")
  expect tab.stored(:unsent, storage_key) == "junk"
    and warns_of_unsaved_changes(tab)
    and not warns_of_lost_changes(tab)
}

test "if room is made by erasing the save, the next move saves all that the tab has" {
  tab = open_with_unsaved_round()
  tab.store(:unsent, storage_key, none, is_heard: each(true, false))
  tab.click("Fog Bank")
  expect saved_harbor(tab).log.size == 2
    and not warns_of_unsaved_changes(tab)
    and not warns_of_lost_changes(tab)
}

test "a tab that had no room to move an earlier version's game follows it when another tab does" {
  set_time_limit(120s)
  tab = open_blank_tab()
  earlier = with_code(Save(1), :harbor, starter_plus([big_hearts]))
  tab.store(:local, storage_key, json.encode(earlier))
  tab.set_storage_full(true)
  tab.visit("/")
  is_holding = each(false, true)
  tab.set_storage_full(is_holding)
  play_deal(tab)
  tab.set_storage_full(false)
  if each(true, false) {
    _ = open_tab("/")
    wait(100ms)
  } else {
    tab.store(:unsent, storage_key, tab.stored(:local, storage_key), is_heard: false)
    tab.store(:local, storage_key, none, is_heard: false)
  }

  for step in ["Codebook", "Add Balanced"] { tab.click(step) }
  expect lines_shown(tab)[..2] == ["Balanced", "Big hearts"]
  expect warns_of_lost_changes(tab) == is_holding and not warns_of_unsaved_changes(tab)
  tab.reload()
  tab.click("Codebook")
  expect lines_shown(tab)[..2] == ["Balanced", "Big hearts"]
  expect rounds_shown(tab) == if is_holding { 0 } else { 1 }
}

test "the warning of unsaved changes stays in view as the page scrolls, and covers no control" {
  set_time_limit(120s)
  tab = open_with_unsaved_round()
  (width, height) = each((320, 480), (1280, 600))
  tab.resize(width, height)
  tab.click("Codebook")
  tab.scroll_by(css(".editor h2"), 0.0, -5000.0)
  wait(1s)
  warning = tab.bounding_box(css(".save-warnings"))
  expect warning.y == 0.0 and not tab.overflows_horizontally(css("html"))
  expect tab.bounding_boxes(css("button")).all(control => control.y >= warning.height)

  // Going backwards by the keys brings each control in from above, where the warning is.
  tab.focus("Add Balanced")
  for _ in 0..25 {
    tab.press("shift+tab")
    expect tab.bounding_box(css(".save-warnings")) == warning
    expect tab.bounding_box(css(":focus")).y >= warning.height
  }
}
