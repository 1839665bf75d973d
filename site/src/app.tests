import test_tabs { css, open_tab, wait }
import ./pages {
  lines_shown, open_codebook, read_ranking, rewrite_line, saved_harbor, send_top_line,
  store_station,
}
import ./rules/helpers { big_hearts, big_hearts_deal, dealt_under, starter_plus_on_dashes, written }

with test_tabs

test "every screen fits a phone, where the rating stays in view of the editor" {
  set_time_limit(120s)
  tab = open_tab("/")
  tab.resize(360, 740)
  expect not tab.overflows_horizontally(css("html"))
  tab.click(css(".called"))
  for screen in ["Play", "Log", "Revise the code"] {
    tab.click(screen)
    wait(3s)
    expect not tab.overflows_horizontally(css("html"))
  }

  expect tab.texts(css(".reminder")) == ["Sea trial: 87 a voyage"]
  expect tab.bounding_box(css(".reminder")).y < 740.0
}

test "the widest name and a long meaning fit a phone, where a refusal comes into view" {
  set_time_limit(120s)
  name = "W".repeat(24)
  tab = open_codebook(
    starter_plus_on_dashes(written(name, "hearts:3-7,high:5-7,black:1-7,red:2-7"))
  )
  tab.resize(360, 640)
  tab.click("Edit {name}")
  tab.type("Name", "")
  tab.press("enter")
  wait(1s)
  shown = tab.bounding_box(css(".writer .alert"))
  expect shown.y > 0.0 and shown.y + shown.height < 640.0
  expect not tab.overflows_horizontally(css("dialog"))
  for step in ["Cancel", "Play"] {
    tab.click(step)
    expect not tab.overflows_horizontally(css("html"))
  }

  expect not tab.overflows_horizontally(css(".radio ul"))
  send_top_line(tab)
  for step in ["Play", "Log"] {
    tab.click(step)
    expect not tab.overflows_horizontally(css("html"))
  }
}

test "a name that looks like markup is shown as it was typed, on every screen" {
  set_time_limit(120s)
  name = `<b>2♠</b> & "co"`
  tab = open_codebook(starter_plus_on_dashes(big_hearts))
  rewrite_line(tab, "Big hearts", name, "hearts:3-7,high:5-7")
  expect lines_shown(tab)[0] == name and tab.texts(css(".line .own")) == ["<♥"]
  expect tab.texts(css(".holders .sr-only")).has(name)
  store_station(tab, dealt_under(saved_harbor(tab).book, big_hearts_deal()))
  tab.click("Play")
  expect tab.texts(css(".radio .title"))[0] == name
  send_top_line(tab)
  expect tab.is_visible("You meant “{name}”.") and tab.texts(css(".readings .title"))[1] == name
  expect read_ranking(tab)[0] == "“{name}” read as “Mostly high”"
  expect tab.texts(css("tbody .title"))[0] == name
}

test "clicking about at random breaks nothing" {
  set_time_limit(180s)
  open_tab("/").run_random_steps(80)
}
