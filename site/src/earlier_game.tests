// Games that earlier versions of the page saved.
import test_tabs { BrowserTab, css, open_tab, wait }
import ./pages { open_codebook, saved_game, saved_harbor, storage_key }
import ./rules/helpers { big_hearts, starter_plus, written }

with test_tabs

// This was saved when a revision counted at once, and a cost counted only flips. In three seas,
// "Long in hearts" has been sent on `five_hearts_deal`.
const saved_text: Str = embed "earlier_game.json"

const caveat = "keep their costs, which count only flips"

fn open_earlier_game() -> BrowserTab {
  tab = open_tab("/")
  tab.store(:unsent, storage_key, saved_text)
  tab.reload()
  tab
}

test "an earlier game's waiting hand counts as dealt under its revised code, and stays so" {
  tab = open_earlier_game()
  expect tab.texts(css(".yours .sr-only")) == [
    "ace of spades", "jack of hearts", "ten of hearts", "nine of hearts", "king of clubs",
    "seven of clubs", "seven of diamonds",
  ]
  expect tab.texts(css(".first-fit .marks")) == ["dash"] and tab.count(css(".pending")) == 0
  for step in ["Codebook", "Lengthen Long in hearts", "Play"] { tab.click(step) }
  expect tab.texts(css(".first-fit .marks")) == ["dash"] and tab.count(css(".pending")) == 1
}

test "an earlier game's doubted round still costs nothing, even once it has been saved again" {
  tab = open_earlier_game()
  tab.click("Log")
  expect tab.texts(css("tbody td"))
    == ["1", "Long in hearts", "dot dash", "dot dash", "Long in hearts", "Pass, doubled", "0", "0"]
  expect tab.texts(css(".totals dt"))[1..3] == ["Points", "If understood"]
  expect tab.texts(css(".totals dd")) == ["0 of 1", "0", "0", "None yet"]
  for step in ["Play", "Send Long in hearts"] { tab.click(step) }
  [first, _] = saved_game(tab).station(:breakers).log else panic("two rounds were played")
  expect first.cost() == 0 and first.counts_only_flips
}

test "an earlier game's costs aren't passed off as those of being understood" {
  tab = open_earlier_game()
  tab.click("Full Gale")
  expect tab.texts(css(".blame")) == [
    "The mix-up cost you 20. On a clear signal, your partner would have wagered 5+ hearts, for +20.",
  ]
  tab.click("Harbor Chop")
  expect tab.texts(css(".blame")) == ["Every mark got through."]
  tab.click("Log")
  expect tab.screen().contains(caveat)
  for step in ["Fog Bank", "Play", "Send Anything else"] { tab.click(step) }
  wait(3s)
  tab.click("Log")
  expect tab.is_visible("Costliest mix-ups") and not tab.screen().contains(caveat)
}

test "an earlier game keeps names that would now be refused, and they can be sent and renamed" {
  set_time_limit(120s)
  blank = written("\u{200b}", "clubs:5-7")
  kept = [big_hearts, written("Big\u{a0}hearts", "spades:5-7"), blank]
  tab = open_codebook(starter_plus(kept))
  expect tab.count(css(".line")) == 10 and saved_harbor(tab).book == starter_plus(kept)
  tab.click("Play")
  for row in [3, 2, 1] {
    tab.click(css(".radio li:nth-child({row}) button"))
    wait(3s)
    tab.click("Next deal")
    wait(1s)
  }

  expect saved_harbor(tab).log.map(round => round.meant) == kept
  for step in ["Codebook", css("#edit-line-1")] { tab.click(step) }
  tab.type("Name", "Five spades")
  tab.click("Save")
  expect saved_harbor(tab).book
    == starter_plus([big_hearts, written("Five spades", "spades:5-7"), blank])
}

test "an edit of an earlier game's line is refused until it has a name that's allowed" {
  tab = open_codebook(starter_plus([big_hearts, written("Big\u{a0}hearts", "spades:5-7")]))
  tab.click(css("#edit-line-0"))
  tab.type("Least spades", "6")
  tab.click("Save")
  expect tab.texts(css(".writer .alert")) == ["Another line of this code is named “Big hearts”."]
  tab.type("Name", "Six spades")
  tab.click("Save")
  expect saved_harbor(tab).book == starter_plus([big_hearts, written("Six spades", "spades:6-7")])
  expect tab.texts(css(".line small"))[0] == "6 or more spades"
}
