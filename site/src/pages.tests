// Ways for page tests to start from a known game, make moves, and read what is shown or saved.
import json { Json }
import test_tabs { BrowserTab, css, open_tab, wait }
import ./rules/codebook { Codebook }
import ./rules/descriptions { Description }
import ./rules/helpers { big_hearts_deal, conditions_of, dealt_under, flipping, hearts_deal }
import ./rules/rounds { Call }
import ./rules/save { Save }
import ./rules/seas { Sea }
import ./rules/station { Station }

pub const storage_key = "bidding-through-static"

// What a Save is stored as. A real one doesn't let its stations be replaced.
data Staged is Json { sea: Sea, stations: List<Station> }

pub fn hearts_station() -> Station { Station(:harbor, hearts_deal()) }

// Saves a game in this station's sea, as another tab would. A tab that's asleep may not hear of it.
pub fn store_station(tab: BrowserTab, station: Station, is_heard: Bool = true) {
  var game = Staged { sea: station.sea, stations: Save(1).stations }
  game.stations[Int(station.sea)] = station
  tab.store(:unsent, storage_key, json.encode(game), is_heard: is_heard)
}

pub fn store_game(tab: BrowserTab, game: Save, is_heard: Bool = true) {
  tab.store(:unsent, storage_key, json.encode(game), is_heard: is_heard)
}

pub fn open_at(station: Station) -> BrowserTab {
  tab = open_tab("/")
  store_station(tab, station)
  tab.reload()
  tab
}

pub fn open_codebook(book: Codebook) -> BrowserTab {
  tab = open_at(dealt_under(book, big_hearts_deal()))
  tab.click("Codebook")
  tab
}

pub fn saved_game(tab: BrowserTab) -> Save {
  json.decode<Save>(tab.stored(:unsent, storage_key) else panic("nothing is saved"))
}

pub fn saved_harbor(tab: BrowserTab) -> Station { saved_game(tab).stations[0] }

// Sends a line, and goes on to the next deal, whose button has the focus by then.
pub fn play_deal(tab: BrowserTab, meant: Description = :anything) {
  tab.click("Send {meant.title()}")
  wait(3s)
  tab.press("enter")
  wait(1s)
}

// Whether the list of signals is scrolled to where the whole first fit shows.
pub fn shows_first_fit(tab: BrowserTab) -> Bool {
  (list, line) = (tab.bounding_box(css(".radio ul")), tab.bounding_box(css(".first-fit")))
  list.y <= line.y and line.y + line.height <= list.y + list.height
}

// The names of the lines on Codebook, which has to be showing.
pub fn lines_shown(tab: BrowserTab) -> List<Text> { tab.texts(css(".line .title")) }

// Fills in the open form, with conditions such as "hearts:3-7,high:5-7" in place of those it has.
pub fn fill_draft(tab: BrowserTab, name: Str, text: Str) {
  tab.type("Name", name)
  while tab.count(css(".condition")) > 1 {
    tab.press_in(css(".condition:last-of-type > button"), "enter")
  }

  for at, condition in conditions_of(text) {
    if at > 0 { tab.press_in("Add a condition", "enter") }
    noun = condition.count.plural
    tab.type("Count {at + 1}", noun)
    tab.type("Least {noun}", "0")
    tab.type("Most {noun}", "{condition.most}")
    tab.type("Least {noun}", "{condition.least}")
  }
}

pub fn write_line(tab: BrowserTab, name: Str, text: Str) {
  tab.click("Write your own")
  fill_draft(tab, name, text)
  tab.click("Save")
}

// Goes to Codebook, and gives the line of this name a new name and conditions.
pub fn rewrite_line(tab: BrowserTab, name: Str, new_name: Str, text: Str) {
  tab.click("Codebook")
  tab.click("Edit {name}")
  fill_draft(tab, new_name, text)
  tab.click("Save")
}

// Sends the top line on `big_hearts_deal`, through waves that flip just its first mark.
pub fn send_top_line(tab: BrowserTab) {
  var harbor = saved_harbor(tab)
  harbor.deal_next(big_hearts_deal())
  expect harbor.send(Call { line: harbor.dealt_book().lines[0] }, flipping([:first]))
  store_station(tab, harbor)
  wait(100ms)
}

// Goes to Log, and reads the ranking's stories, then their remarks, and then their costs.
pub fn read_ranking(tab: BrowserTab) -> List<Text> {
  tab.click("Log")
  tab.texts(css(".story")) + tab.texts(css(".remark")) + tab.texts(css(".mix-up .cost"))
}

pub fn replace_with(tab: BrowserTab, item: Str) {
  for step in ["Replace with…", item] { tab.click(step) }
}
