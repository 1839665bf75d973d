// What a tab does with the changes that it couldn't save.
import test_tabs { BrowserTab, css, open_tab, wait }
import ./pages { hearts_station, open_at, saved_harbor, write_line }

with test_tabs

fn is_warned(tab: BrowserTab) -> Bool {
  tab.is_visible("Your latest changes aren’t saved. Clearing a log makes room.")
}

fn tells_of_loss(tab: BrowserTab) -> Bool {
  tab.is_visible("Another tab saved the game, so this tab’s unsaved changes were lost.")
}

fn play_deal(tab: BrowserTab) {
  tab.click("Send Anything else")
  wait(3s)
  tab.click("Next deal")
  wait(1s)
}

fn write_five_spades(tab: BrowserTab) {
  tab.click("Codebook")
  write_line(tab, "Five spades", "spades:5-7")
}

fn clear_log(tab: BrowserTab) {
  for step in ["Log", "Clear this log", "Clear", "Play"] { tab.click(step) }
}

fn rounds_shown(tab: BrowserTab) -> Int {
  tab.click("Log")
  tab.count(css("tbody tr"))
}

fn lines_shown(tab: BrowserTab) -> List<Text> {
  tab.click("Codebook")
  tab.texts(css(".line .title"))
}

test "the warning stays on every screen until there's room, and then all that was held is saved" {
  set_time_limit(120s)
  tab = open_at(hearts_station())
  expect not is_warned(tab)
  tab.set_storage_full(true)
  for _ in 0..2 {
    play_deal(tab)
    expect is_warned(tab) and not tab.is_visible("Dismiss")
  }

  write_five_spades(tab)
  for screen in ["Play", "Log", "Codebook"] {
    tab.click(screen)
    expect is_warned(tab)
  }

  tab.set_storage_full(false)
  expect is_warned(tab) and saved_harbor(tab) == hearts_station()
  tab.click("Add Balanced")
  expect not is_warned(tab) and not tells_of_loss(tab)
  tab.reload()
  expect rounds_shown(tab) == 2 and lines_shown(tab)[..2] == ["Balanced", "Five spades"]
}

// One round is saved, and the tab is holding a second. There's then room for another tab's move.
fn open_with_unsaved_round() -> BrowserTab {
  tab = open_at(hearts_station())
  play_deal(tab)
  tab.set_storage_full(true)
  play_deal(tab)
  tab.set_storage_full(false)
  tab
}

test "a tab that couldn't save follows another to its sea, says what it lost, and saves again" {
  set_time_limit(120s)
  tab = open_with_unsaved_round()
  open_tab("/").click("Fog Bank")
  tab.set_storage_full(true)
  wait(100ms)
  expect tab.attribute("Fog Bank", "aria-pressed") == "true"
  expect tells_of_loss(tab) and not is_warned(tab)
  tab.click("Harbor Chop")
  expect rounds_shown(tab) == 1 and is_warned(tab)
  tab.set_storage_full(false)
  clear_log(tab)
  write_five_spades(tab)
  tab.click("Play")
  play_deal(tab)
  expect not is_warned(tab)
  tab.reload()
  expect rounds_shown(tab) == 1 and lines_shown(tab)[0] == "Five spades"
}

test "a tab that couldn't save takes the rounds that another has played, and adds to them" {
  set_time_limit(120s)
  (tab, other) = (open_with_unsaved_round(), open_tab("/"))
  clear_log(other)
  for _ in 0..3 { play_deal(other) }
  theirs = saved_harbor(other).log
  expect rounds_shown(tab) == 3 and tells_of_loss(tab)
  write_five_spades(tab)
  tab.reload()
  expect saved_harbor(tab).log == theirs and lines_shown(tab)[0] == "Five spades"
}
