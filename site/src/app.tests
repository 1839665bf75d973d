import test_tabs { css, open_tab, wait }

with test_tabs

test "every screen fits a phone, where the rating stays in view of the editor" {
  set_time_limit(120s)
  tab = open_tab("/")
  tab.resize(360, 740)
  expect not tab.overflows_horizontally(css("html"))
  tab.click(css(".called"))
  for screen in ["Play", "Log", "Revise the code"] {
    tab.click(screen)
    wait(3s)
    expect not tab.overflows_horizontally(css("html"))
  }

  expect tab.texts(css(".reminder")) == ["Sea trial: 87 a voyage"]
  expect tab.bounding_box(css(".reminder")).y < 740.0
}

test "clicking about at random breaks nothing" {
  set_time_limit(180s)
  open_tab("/").run_random_steps(80)
}
