import test_tabs { wait }
import ./pages { hearts_station, open_at }

test "sound starts off, and a deal plays through with it on" with test_tabs {
  tab = open_at(hearts_station())
  expect tab.attribute("Sound", "aria-pressed") == "false"
  tab.click("Sound")
  tab.click("Send Long in hearts")
  wait(2s)
  expect tab.attribute("Sound", "aria-pressed") == "true" and tab.is_visible("Next deal")
}
